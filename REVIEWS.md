# Reviews
Each describes the program as it was then. Their six bugs have since been fixed, and a withdrawal now
needs consent to flag a made part (question 14).

## 2027-01-07, at e99bcaa
Tried on the built server:
- Some 50 odd check-ins: their headers, encodings, types, repeated names, depth and size.
- Odd labels, serials, numbers and cursors, and the wrong roles on withdrawals and lists.
- Four machines, two engineers and two inspectors at once, at random, with retries and 24 kills. No
  part or withdrawal that was acknowledged was lost, and no flag or trial was missed.
- Edits on a full service, after matching check-ins with fresh keys had begun to get 507. None was
  lost.
- Changes and withdrawals over 10,000, 10,001 and 1,000,001 parts, a second server on the same data,
  and a journal that was cut short.

### Bugs, worst first
1. **A withdrawn change can't be entered again once it has more than 10,000 made parts.**
   - Input: enter A from serial 1, and cut serials 1 to 10,001 with it. Withdraw change 1, which gets
     201. Enter the same change again.
   - Right: 201. The ticket and README.md both say "A withdrawal can't be undone, but the change can
     be entered again", and every part that it covers was cut with that very revision.
   - Seen: 409 `covers_too_many_parts`, even with both consent fields. With 10,000 parts it gets 201.
     A from 2 is taken, but A from 1 is still refused after it. So serials below the last 10,000 have
     no revision for good: `GET /program` gets 404 for serial 1, and after an order to rework it, a
     check-in gets `stop` with `no_revision`. The limit on a change is documented, but the withdrawal
     has none, and gives no warning that there's no way back.
2. **A fixture change in a refused check-in is lost if `fixtures` isn't one list.**
   - Input: a machine with fixtures `["F"]` has its trial accepted. It checks in with the same
     program and `"fixtures":"G"`, gets 400, and asks for its next part.
   - Right: no ordinary part before a new trial, as after `"fixtures":[7]`. Rule 11 and README.md say
     that a fixture change in a refused check-in still counts, and only list exceptions for edits.
   - Seen: 201, with `is_trial` false and `fixtures` `["F"]`. It's also let through after
     `"fixtures":["G"],"fixtures":["F"]`, though not after those two in the other order.
3. **An approved revision that's sent as a number with a fraction is taken for an edit.**
   - Input: enter revision `"1.1"`, and cut two parts with it. Check in with its own checksum and
     `"revision":1.1`.
   - Right: 400 and nothing more, as for `"revision":2`. NOTES.md says that a number for a label "is
     taken for what it means".
   - Seen: 400, but an edit is listed with the revision `(unreadable)`, the machine is stopped, and
     both parts are flagged for good. The same goes for `"2.0"` and `2.0`.
4. **An edit is lost if its program names two revisions, with the approved one last.**
   - Input: a check-in whose program has `"revision":"X"` and then `"revision":"A"`, with A's
     checksum. No engineer has entered X.
   - Right: an edit, as it is with the two in the other order. This isn't among the cases in which
     README.md says that an edit is lost.
   - Seen: 400, no flags, and the next part gets 201.

### Gaps for the owner to decide
Each was seen, and may be deliberate.
- **Withdrawing the wrong change is costly** (question 14). All 10,000 parts cut under it stayed open
  after it was entered again. If it wasn't the latest, it's worse. With A from 1 and B from 100,
  entering A again needs both consent fields, and flags the good parts that were cut with B too.
- **A mistyped checksum can't be put right.** After its change is withdrawn, the right checksum gets
  `revision_has_other_checksum`, so the revision needs a new name. The wrong one stays approved.
- **A planned revision can go without consent.** Take A from 1, C from 200, and a mistaken B from 100
  that cancels C. Enter the intended B from 150 and then withdraw the mistake, and C doesn't come
  back. Likewise, after C from 200 and C from 100, B from 150 takes serial 200 without being refused.
- **Parts that no report vouched for look like any other.** A machine cuts with A, reports only C,
  and then reports an edit at another operation. Its A parts are `free`, and no list shows them.
- **An empty report counts as restored.** After an edit, `"programs":[]` lets the machine be released.
- **Some parts are in doubt but not flagged:** those cut before a fixture change was reported, and one
  whose machine checked in during the cut and reported an edit next.
- **A part that was never cut can be on record for good.** Its 201 is lost, the machine checks in,
  and its retry gets `already_made`. It's `free`, and a rework gets `not_doubtful`. No route lets an
  inspector put a part in doubt.
- **A refused check-in doesn't unload a program.** After one that lists only B, a part with A gets
  201, and isn't a trial.
- **An edit is lost in a body that isn't quite JSON,** as with a `NaN` or a final NUL, or in one that's
  gzipped. The machine gets a 4xx, and its next part gets 201.
- **A withdrawal does have a limit.** One over 1,000,001 parts, from a machine with a 64-byte name,
  got 413 for passing 64 MiB. Nothing was saved, and it can't be sent in steps.
- **A journal that's cut short, as by a bad copy, opens with just a line in the log.** Cut in half, it
  had 270 of 499 parts, and no longer had the edit.

## 2027-01-07, second review, at a4fb758
The code is the same as above, so those bugs are still open. Tried on the built server:
- Retries of parts, check-ins, decisions and the admin's writes: late, with long replies, with memory
  half full, and past 100,000 keys.
- Reworks that meet a later change, edit or withdrawal.
- Whole folders from four earlier versions, with kills at the start and retries across the upgrade.
  Each kept its holds and flags, and each earlier version refused the new data.
- Each filter of the parts, doubtful parts, edits and schedules against a model, with look-alike
  labels and names, pages of 1, 7 and 1,000, and restarts between pages. There was no difference.
- A change over 10,000 parts with the most fixtures and 999 earlier changes, which took 0.12 s, and a
  refused check-in with 250,000 entries.
- A kill or SIGTERM during an edit to 60,000 parts, a restart with the reserve spent, a disk that
  refuses writes, callers that hang up, and a data folder that's linked, removed or replaced.
- Who may read each list, and README.md's example as it's written.

### Bugs, worst first
1. **Once memory is half full, a machine with many fixtures can't retry a part.**
   - Input: with `STET_MEMORY=64M`, another machine cuts 1,200 parts with 200 fixtures of 99 bytes.
     Writes are still taken. mill-1 reports 16 fixtures of 100 bytes, or 200 like `F-0001`, and has
     its trial accepted. It asks for a part with an `Idempotency-Key`, and at once sends that again.
   - Right: 201 both times, as on an empty service or with one fixture. README.md says that a key
     makes a retry safe, and nothing has changed in between. It lists the reasons for refusing a part.
   - Seen: 201, and then 409 `already_done`, which isn't one of them. "409 means don't", so a machine
     that lost the first reply never cuts the part. It stays on record as made and `free`, its next
     operation gets 201, and a rework gets `not_doubtful`. A trial's retry is refused too. With
     ordinary parts and keys, this began at 36,000 parts, of the 56,700 that fitted.
2. **An unreadable checksum isn't an edit if that revision was entered with a checksum of zeros.**
   - Input: enter A with 64 zeros, as a placeholder might be, and cut a part with it. Check in with A
     and `"sha256":"abc"`.
   - Right: an edit, as with any other entered checksum. NOTES.md says that a program that can't be
     read is one, and this isn't among README.md's cases of a lost edit.
   - Seen: 400, no edit is listed, and the next part gets 201. It's unlikely in a real shop.

### Gaps for the owner to decide
Each was seen, and may be deliberate.
- **An order for rework outlasts the mistake that led to it.** A mistaken B flags a part that was cut
  with A, and an inspector orders a rework. After B is withdrawn, a machine is told to `run` A on that
  good part again. Nothing on such a record shows the withdrawal, and its `times_flagged` stays the
  same, so a `scrap` that was decided beforehand is still taken too.
- **A late retry of an edit's check-in is a second edit,** though its key shows that it was already
  taken. After a release, it got 409 `check_in_due`, stopped the machine again, and flagged the good
  parts cut since. A test asks for this, but README.md says "A retried check-in isn't a new report".
- **A check-in with no key vouches for parts that were cut after it was sent.** One stalls on its way,
  the machine sends it again and cuts a part, and then the first arrives. The next edit leaves that
  part `free`. With a key it's flagged, but nothing requires one.
- **A go-ahead is repeated after the part has moved on.** A retry for serial 2 at operation 10 got 201
  after that machine had been given serial 3, and another had been given serial 2 at operation 20.
- **A doubt about a replaced attempt can't lead to a rework.** If an edit flags attempt 1 after another
  machine has cut attempt 2, they get `already_reworked` and `not_doubtful`. The inspector can only
  pass the part or scrap it.
- **A mistaken `accepted` can't be taken back.** A second verdict gets `not_a_pending_trial`, a scrap
  gets `not_doubtful`, and no route lets an inspector stop the machine.
- **The admin can sign as any inspector,** by replacing their key. The verdict has just the inspector's
  name, and only the log shows that the key was replaced.
- **Fixtures that swap places need no trial,** nor does taking off one of two with the same name.
- **A filter that a list doesn't have is ignored.** `/parts?part_number=…&operation=20` lists other
  operations' records, and `/doubtful-parts?serial=1` lists other serials.
- **Two limits on keys aren't in README.md.** After 100,000 in a day, a machine's writes with a new
  key get 429, though an edit still counts. A retry of a decision on 1,000 records with a 600-byte
  note gets 409 `already_done`, and so does one that makes an account or a key.
- **`GET /healthz` says `ok` while nothing can be saved,** as when the disk refuses writes or the data
  folder is gone.
- **A data folder that's moved aside and replaced by a copy while in use goes unnoticed.** A part and
  an edit were then acknowledged, and after a restart the edit wasn't listed.
