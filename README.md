# Machining Programs by Serial

An HTTP service that tells machine tools which program revision applies to each part, holds them at
a trial part after a revision or fixture change, and traces the affected parts when one reports an
unapproved edit. A doubtful part is held until an inspector decides what becomes of it. It keeps each
program's SHA-256, and not its text. NOTES.md has the rules, and the decisions that were made where
SPEC.md is silent.

## Running it
Build it with `stet build`, and then:

    export ADMIN_TOKEN=$(openssl rand -hex 24)
    tmp/main &

It listens on `HOST` and `PORT` (127.0.0.1:8080), and saves to the folder `DATA` (data/). Once it's
on a network, set `HOSTS` to its names and put TLS in front of it. Data from an earlier version is
upgraded at the start. No earlier version can read what this one has saved, so take a backup first.

    post() { curl -s "127.0.0.1:8080$2" -H "Authorization: Bearer $1" --json "$3"; echo; }
    account() { post $ADMIN_TOKEN /accounts '{"name":"'$1'","role":"'$2'"}' | grep -oP '"key":"\K[^"]+'; }
    EVE=$(account eve engineer); IDA=$(account ida inspector); MILL=$(account mill-1 machine)

    JOB='"part_number":"BRKT-7","operation":"10"'
    program() { echo $JOB',"revision":"A","sha256":"'$(echo "$1" | sha256sum | cut -c1-64)'"'; }
    part() { echo '{'$JOB',"serial":'$1'}'; }
    check_in() { post $MILL /check-ins '{"programs":[{'$(program $1)'}],"fixtures":["F-12"],"next":'$(part $2)'}'; }

    post $EVE /changes '{'$(program G01X10)',"from_serial":100}'
    check_in G01X10 100                                                 # make_trial
    post $MILL /parts '{"part":'$(part 100)',"revision":"A"}'           # the trial part
    post $MILL /parts '{"part":'$(part 101)',"revision":"A"}'           # refused: trial_pending
    post $IDA /verdicts '{"part":'$(part 100)',"outcome":"accepted"}'
    post $MILL /parts '{"part":'$(part 101)',"revision":"A"}'
    check_in G01X11 102                                                 # stop: unapproved_edit
    curl -s 127.0.0.1:8080/doubtful-parts -H "Authorization: Bearer $IDA"   # 100 and 101
    check_in G01X10 102
    post $IDA /releases '{"machine":"mill-1","edit_number":1,"note":"feed restored"}'
    post $IDA /decisions '{"decision":"rework","note":"undersize","parts":[{"part":'$(part 101)',"times_flagged":1}]}'
    post $MILL /parts '{"part":'$(part 101)',"revision":"A"}'           # attempt 2

## Routes
A *part* is `{part_number, operation, serial}`, and a *program* is
`{part_number, operation, revision, sha256}`. A `?` marks what's optional. A *serial* is one piece of
a part number, through all its operations, and a *record* is one cut of it.

| Route | Who | What |
|-|-|-|
| `POST /accounts` | admin | `{name, role}`, where the role is `machine`, `engineer` or `inspector`. The reply has its `key`, once |
| `POST`, `DELETE /accounts/:name/key` | admin | Replaces or revokes a key |
| `GET /accounts` | admin | The accounts |
| `POST /changes` | engineer | A program's fields, `from_serial`, `flag_made_parts?` and `cancel_later_changes?` |
| `POST /withdrawals` | engineer | `{part_number, operation, change_number, note?, flag_made_parts?}` takes back a change, and replies with it |
| `POST /check-ins` | machine | `{programs, fixtures, next?}`: all that it has loaded and mounted, and its next part |
| `POST /parts` | machine | `{part, revision}`, before each cut. 201 means go, and 409 means don't |
| `POST /verdicts` | inspector | `{part, attempt?, outcome, note?}`, where a trial part's outcome is `accepted` or `rejected` |
| `POST /releases` | inspector | `{machine, edit_number, note?}` frees a machine after its latest edit |
| `POST /decisions` | inspector | `{decision, note, parts}` says what becomes of doubtful records |
| `GET /program` | any key | The program for `part_number`, `operation` and `serial` |
| `GET /schedules` | people | The ranges in force and every change, by `part_number?` |
| `GET /machines` | people | Each machine's setup and holds, by `held?` |
| `GET /parts` | people | The record of every attempt, by `part_number` and `serial?` |
| `GET /doubtful-parts` | people | The flagged records, by `part_number?`, `open?`, `machine?` and that machine's `edit_number?` |
| `GET /edits` | people | Unapproved edits and their releases, by `machine?` |
| `GET /healthz` | anyone | Whether it's up |

A change applies from its serial onward. If that would cancel another revision that's planned for a
higher serial, it gets 409 `cancels_later_change` unless `cancel_later_changes` is true.

Each change shows its `number`, which counts from 1 in its operation, and its `withdrawal`, which is
null or `{by, at, note}`. Any change can be withdrawn, and revisions are then worked out as if it had
never been entered. It stays in the list, and its revision stays approved. A withdrawal gets 404 if
there's no such change, and 409 `already_withdrawn` the second time. It can't be undone, but the
change can be entered again.

If a withdrawal alters a made part's revision to another than the part was cut with, or to none, the
part gets `superseded_revision` and is held for an inspector. So a withdrawal that would flag any
part, or flag one again, gets 409 `covers_made_parts` and changes nothing, unless `flag_made_parts`
is true. 404 and `already_withdrawn` come first.

A check-in is answered with `{action, reason, program, needs_trial}`, where `program` is the one for
the next part. The `action` is one of:
- `run` or `make_trial`: ask for the part. Its `is_trial` has the last word.
- `load`: load `program`, and check in again.
- `stop`: the `reason` is `unapproved_edit`, `trial_pending`, `no_revision`, `already_made`,
  `scrapped` or `part_on_hold`.
- `idle`: no next part was named.

A check-in that's refused, or that there's no room for, vouches for nothing, but an edit or a fixture
change in it still counts. It's read by these rules:
- A number stands for the label that's spelled just as it was sent, so `2.0` is "2.0", and `1.10`
  isn't "1.1". That goes for part numbers, operations, revisions and fixtures. A checksum has to be a
  string, in either case.
- It shows a fixture change unless every value that it gives for `fixtures` is a list of just the
  machine's present fixtures, with none left out, in any order. If it gives none, they stay as they
  were. After a change, a part gets `not_loaded` until the next check-in, and is then a trial.
- Every list that it gives for `programs` counts. A program can't be read if any of its four fields
  is missing or bad, or has two different values. One that can't be read is always an edit. The same
  value twice isn't a difference, even as `2` and `"2"`.
- A label is bad if it's empty, over 100 bytes, or neither a string nor a number. Bytes that aren't
  UTF-8 are read as U+FFFD, so a label in another encoding is taken for a different one.

An edit or a fixture change is only lost in these cases:
- The body can't be read at all. It isn't a JSON object, as when it has a `NaN` or a number like `01`
  or is compressed, or it's over 512 KiB.
- It isn't where it's looked for. Only `programs` and `fixtures` are read, spelled just so, at the
  body's top. A `programs` that isn't a list shows no edit, as when one program is sent as an object.
- Not even the stop can be saved, which takes up to 1 KB. The disk is full or failing, or memory's
  reserve is spent. Other writes get 507 once three quarters of `STET_MEMORY` is in use, and with 64M
  the reserve then took about 3,000 more edits. A full service may also lack the memory to read a
  long body: with 64M, one of 100 KB was read, and one of 150 KB with short labels wasn't.

A check-in that gets a 5xx or no answer may be such a case, so send it again before any other.

An edit's stop is saved first, and its flags follow before the reply. If there's no room for them,
they follow once there is, at the latest when the service starts with enough memory (`STET_MEMORY`).
Until then `GET /doubtful-parts` lacks them, and a release gets 409 `flags_pending`. A full service
may answer a long page with 503, so ask it for a short one.

A part can be refused for the six reasons to stop, or as `wrong_revision`, `not_loaded` or
`check_in_due`, which all mean "check in again". A part's `doubts` are any of `unapproved_edit`,
`rejected_trial` and `superseded_revision`.

**Inspectors:** `unapproved_edit` means that the part's own program may have been edited. Judge the
part that way, whichever program the edit names, since a second edit doesn't reopen its record.

A record also shows:
- `attempt`: 1, and one more for each rework of that operation. A request's `attempt` defaults to 1.
- `times_flagged`: the number of its doubts, plus one for each later change or withdrawal that flags
  it again and alters which revision applies to it.
- `decisions`: all of them, oldest first, each as `{decision, sign_off}`.
- `is_open`: it's flagged, no decision has named its present `times_flagged`, and it isn't scrapped.
- `standing`, which is its serial's: `scrapped`, `on_hold` or `free`.

A serial is on hold while any of its records is open, has an edit's flag still to come, is a trial
without a verdict, or awaits rework. No machine may cut one that's scrapped or on hold.

A decision's `parts` lists 1 to 1,000 different records, each as `{part, attempt?, times_flagged}`,
and its `note` can't be empty. The reply is `{items}`, with those records in the same order.
- `use_as_is` closes the record.
- `scrap` ends the whole serial for good.
- `rework` closes the record, and lets any machine cut that operation once more, when waiting reworks
  are all that hold the serial. A record *awaits rework* while it's the latest attempt and that's its
  latest decision.

A decision never removes a flag, releases a machine or stands in for a verdict. It's all or nothing,
and its first bad entry gets 404, or else 409 with the first that fits of `scrapped`, `not_doubtful`,
`flags_changed` and `already_reworked`.

Errors are `{error, message}`. Lists are `{items, next}`, and take `limit` (up to 1,000) and `from`,
which is the last page's `next`. Send a fresh `Idempotency-Key` with a write to make its retry safe.
Retry a part before checking in again. Its 201 is only repeated while the machine hasn't checked in
since, and may still cut it, however full the service is. A retried check-in isn't a new report, but
gets a fresh instruction. If it's refused or stopped as `check_in_due`, check in again with a new
key. A person's retry may get 409 `already_done`, which means that the write was saved and its reply
wasn't kept, as one of over 2,000 bytes isn't once memory is half full. A part's retry only gets it
if an earlier version allowed the part, and didn't keep its reply.

Serials are whole numbers of up to 15 digits, labels have up to 100 bytes, and checksums are
lower-case hex. A check-in lists up to 200 programs and 200 fixtures, and is due every 1,000 parts.
An operation has up to 1,000 changes, counting withdrawn ones. A change or a withdrawal may reach back
over any number of made parts, but is saved along with all its flags or not at all, and other writes
wait for it. That took 2 to 4 s for 600,000 flags. It gets 413 if they come to 64 MiB, as a million
did from a machine with a 64-byte name.
Records are kept for good and in memory, where 200,000 parts took about 140 MB. An edit's flags are
saved about 1,000 at a time, which took about 3 s for 600,000 parts. The largest decision took
about 1 s, as did a page of 1,000 records that all have the same serial. A decision saves its records'
earlier ones again, and gets 413 if they come to 64 MiB, so send it in smaller lists then.

## What's proved
In this section:
- A *report* is a check-in that was accepted, and it *matches* if all its programs are approved. If a
  check-in is refused, a program that it leaves out still counts as loaded, unless it shows an edit
  or other fixtures.
- An edit *catches* a part by flagging it, or by putting it in its machine's *backlog* of parts to
  flag.

The proofs take the store's word for what it saves and finds. They cover each write, and not rows
that an earlier version saved. They say nothing of a call that panics or is stopped at a limit, which
saves nothing. So a request that "is taken" below can still be refused for its size, or for lack of
room.

For every route:
- A part is only recorded if its machine's last report lists the program that applies to it. Its
  record has just the fixtures of that report. A part, a verdict or a release never counts as a
  report.
- No part is recorded while the machine's trial is pending, or while it's held for an edit. A trial
  ends only by a verdict on that part, and an edit's hold only by a release of its latest edit after
  a matching report.
- A part that isn't a trial needs the machine's latest trial accepted, and a trial of its own program
  that still counts. A trial stops counting once a report has other fixtures or lacks its program, or
  another revision of that operation is tried.
- Each part is *unconfirmed* from when it's cut until a matching report from its machine lists its
  own revision, or an edit catches it.
- A part that an edit has caught stays caught, and no machine is released while it has a backlog.
- No part, verdict, edit, release, change, withdrawal or decision is altered or removed, except that
  a change may gain its withdrawal. No doubt comes off a part.
- No part is recorded for a serial that's scrapped or on hold, unless it's a rework and waiting
  reworks are all that hold it.
- An operation is only recorded again while its last attempt awaits rework, and then as the next
  attempt.
- A decision names the `times_flagged` that its record has just then. That count never falls, and
  each new doubt raises it.

For the functions that make the decisions:
- **Revisions.** The one for a serial and operation is that of the latest change that covers it, just
  as if the withdrawn changes had never been entered. The ranges that are worked out for a schedule
  never overlap, and each names the revision that applies.
- **Check-ins.** An unapproved program holds the machine. It catches every part since that machine's
  last matching report, and its unconfirmed parts at the edited operation, and no others. A matching
  report catches none. It confirms just the machine's parts of the revisions that it lists, unless
  their operation is in the backlog. Working off a backlog flags only the parts in it. A check-in
  stops a trial from counting just when its program is gone, the fixtures differ or there's an edit.
- **Refused check-ins.** One confirms no part. An unapproved program that's found in it holds the
  machine, and catches every part that it would in any check-in. So does one that's found to be
  unreadable, for each operation that it may be for. If anything but the present fixtures is found,
  none of the machine's trials count any more. If neither is found, nothing changes. Reading its
  body, with its numbers and repeated fields, is only tested.
- **Instructions.** A machine is told the program that applies. It's told to stop just when there's
  a true reason, and otherwise to load just when it lacks that program. If nothing happens in
  between, it gets the part just when it was told `run` or `make_trial` and names that revision, and
  the part is a trial just when it was told so. After `load` or `stop`, it's refused for that reason.
- **Retries.** A machine is only told again to cut a part if:
  - its next edit would flag the part, and it isn't held for an edit or for another trial
  - the record has no next attempt, and its serial isn't scrapped
  - nothing holds the serial but this record's own wait for a verdict or, for a rework, other
    records' waiting reworks.

  Finding the record that a retry is about, that its revision and fixtures are still the same, and
  that a safe retry is allowed however full the service is, are only tested.
- **Changes.** A change flags only the parts that it covers and that were cut with another revision.
  If it finds any, it's refused without `flag_made_parts`, and with that field it flags them all. If
  it finds none, it doesn't need the field. A part that was superseded before has its `times_flagged`
  raised just if the change alters which revision applies to it. A change with the consent that it
  needs is taken, unless its operation has 1,000 changes or its revision has another checksum.
- **Planned changes.** Without `cancel_later_changes`, no change cancels an entry that starts at a
  higher serial, still applies there, and names another revision. It's only refused for that if it
  would, and the entry that's named is one that it would cancel.
- **Withdrawals.** One is taken just when its change exists and hasn't been withdrawn, and it has
  `flag_made_parts` or would flag no part. It's recorded on that change and no other, and a refused
  one changes nothing. It flags a made part, and raises its `times_flagged`, just when it alters which
  revision applies to the part, and the result isn't the one that it was cut with.
- **Consent.** Without `flag_made_parts`, neither a change nor a withdrawal touches any part's flags.
- **Verdicts.** One is taken just when its part is the machine's pending trial. A rejection flags
  that part and no other.
- **Decisions.** One is taken just when every entry names a flagged record by its present
  `times_flagged`, of a serial that isn't scrapped, and with no next attempt if it's `rework`. It's
  then the latest on each of those records, and nothing else changes. A refused one changes nothing.
  Which entry and reason a refusal gives is only tested.
- **Standing.** `standing` and `is_open` are worked out as they're described above.

**Checked on every write, and tested:**
- Only the admin changes accounts, and only an engineer enters or withdraws a change.
- Only an inspector gives a verdict, a release or a decision.
- A machine records only its own parts, and can't alter another's setup or holds.
- No two records are of the same attempt.

**Only tested:**
- That each route passes on what it was sent and replies with what was decided, and the lists.
- That a change finds all the made parts that it covers.
- That a change or a withdrawal raises `times_flagged` by no more than one.
- That a schedule's ranges leave out no serial.
- That each edit is recorded and numbered, and that a restored machine can be released.
- That a stop is saved when memory is full, that a backlog is worked off, and the edit's number on
  each flag.
- Signing in, revoking a key, who may read what, and that only a machine checks in.
- That what was acknowledged survives crashes and disk faults.
- Upgrading one row of the first version's data. A whole folder was only tried by hand.
- That data from before there were decisions or withdrawals opens, which test/data_before_decisions.py and
  test/data_before_withdrawals.py each try on a small folder.

src/model.tests compares the server with a plain model, and test/largest.py and the scripts in slow/
take it to its limits. test/full.py and test/full_drawn.py report edits with its memory full, and
test/retry.py and test/retry_drawn.py retry parts as it fills.
