# Reviews

## 2027-01-07, at e99bcaa
Tried on the built server:
- Some 50 odd check-ins: their headers, encodings, types, repeated names, depth and size.
- Odd labels, serials, numbers and cursors, and the wrong roles on withdrawals and lists.
- Four machines, two engineers and two inspectors at once, at random, with retries and 24 kills. No
  part or withdrawal that was acknowledged was lost, and no flag or trial was missed.
- Edits on a full service, after matching check-ins with fresh keys had begun to get 507. None was
  lost.
- Changes and withdrawals over 10,000, 10,001 and 1,000,001 parts, a second server on the same data,
  and a journal that was cut short.

### Bugs, worst first
1. **A withdrawn change can't be entered again once it has more than 10,000 made parts.**
   - Input: enter A from serial 1, and cut serials 1 to 10,001 with it. Withdraw change 1, which gets
     201. Enter the same change again.
   - Right: 201. The ticket and README.md both say "A withdrawal can't be undone, but the change can
     be entered again", and every part that it covers was cut with that very revision.
   - Seen: 409 `covers_too_many_parts`, even with both consent fields. With 10,000 parts it gets 201.
     A from 2 is taken, but A from 1 is still refused after it. So serials below the last 10,000 have
     no revision for good: `GET /program` gets 404 for serial 1, and after an order to rework it, a
     check-in gets `stop` with `no_revision`. The limit on a change is documented, but the withdrawal
     has none, and gives no warning that there's no way back.
2. **A fixture change in a refused check-in is lost if `fixtures` isn't one list.**
   - Input: a machine with fixtures `["F"]` has its trial accepted. It checks in with the same
     program and `"fixtures":"G"`, gets 400, and asks for its next part.
   - Right: no ordinary part before a new trial, as after `"fixtures":[7]`. Rule 11 and README.md say
     that a fixture change in a refused check-in still counts, and only list exceptions for edits.
   - Seen: 201, with `is_trial` false and `fixtures` `["F"]`. It's also let through after
     `"fixtures":["G"],"fixtures":["F"]`, though not after those two in the other order.
3. **An approved revision that's sent as a number with a fraction is taken for an edit.**
   - Input: enter revision `"1.1"`, and cut two parts with it. Check in with its own checksum and
     `"revision":1.1`.
   - Right: 400 and nothing more, as for `"revision":2`. NOTES.md says that a number for a label "is
     taken for what it means".
   - Seen: 400, but an edit is listed with the revision `(unreadable)`, the machine is stopped, and
     both parts are flagged for good. The same goes for `"2.0"` and `2.0`.
4. **An edit is lost if its program names two revisions, with the approved one last.**
   - Input: a check-in whose program has `"revision":"X"` and then `"revision":"A"`, with A's
     checksum. No engineer has entered X.
   - Right: an edit, as it is with the two in the other order. This isn't among the cases in which
     README.md says that an edit is lost.
   - Seen: 400, no flags, and the next part gets 201.

### Gaps for the owner to decide
Each was seen, and may be deliberate.
- **Withdrawing the wrong change is costly** (question 14). All 10,000 parts cut under it stayed open
  after it was entered again. If it wasn't the latest, it's worse. With A from 1 and B from 100,
  entering A again needs both consent fields, and flags the good parts that were cut with B too.
- **A mistyped checksum can't be put right.** After its change is withdrawn, the right checksum gets
  `revision_has_other_checksum`, so the revision needs a new name. The wrong one stays approved.
- **A planned revision can go without consent.** Take A from 1, C from 200, and a mistaken B from 100
  that cancels C. Enter the intended B from 150 and then withdraw the mistake, and C doesn't come
  back. Likewise, after C from 200 and C from 100, B from 150 takes serial 200 without being refused.
- **Parts that no report vouched for look like any other.** A machine cuts with A, reports only C,
  and then reports an edit at another operation. Its A parts are `free`, and no list shows them.
- **An empty report counts as restored.** After an edit, `"programs":[]` lets the machine be released.
- **Some parts are in doubt but not flagged:** those cut before a fixture change was reported, and one
  whose machine checked in during the cut and reported an edit next.
- **A part that was never cut can be on record for good.** Its 201 is lost, the machine checks in,
  and its retry gets `already_made`. It's `free`, and a rework gets `not_doubtful`. No route lets an
  inspector put a part in doubt.
- **A refused check-in doesn't unload a program.** After one that lists only B, a part with A gets
  201, and isn't a trial.
- **An edit is lost in a body that isn't quite JSON,** as with a `NaN` or a final NUL, or in one that's
  gzipped. The machine gets a 4xx, and its next part gets 201.
- **A withdrawal does have a limit.** One over 1,000,001 parts, from a machine with a 64-byte name,
  got 413 for passing 64 MiB. Nothing was saved, and it can't be sent in steps.
- **A journal that's cut short, as by a bad copy, opens with just a line in the log.** Cut in half, it
  had 270 of 499 parts, and no longer had the edit.
