# Machining Programs by Serial

This is an HTTP service for a machine shop that changes its machining programs from a given serial
number onward, so that several revisions are in force at once.

- **Engineers** enter which revision of a program applies from which serial.
- **Machines** report what they have loaded, and ask before they cut each part. The service tells
  them what to load, and holds them at a trial part after a revision or fixture change. If one
  reports a program that no engineer approved, the service stops it, and flags the parts that it may
  have spoiled.
- **Inspectors** judge trial parts, release stopped machines, and decide what becomes of flagged parts.

The service keeps each program's SHA-256, and not its text. Start with [the example](#an-example) and
[the basics](#the-basics), and then read the part for [the admin](#for-the-admin),
[engineers](#for-engineers), [inspectors](#for-inspectors) or
[connecting a machine](#connecting-a-machine). The last sections give [the limits](#limits), and say
[what's proved](#whats-proved) and [what's only tested](#whats-only-tested). NOTES.md has the rules
that must always hold, and the finer points that this page leaves out.

## An example
Run these steps in one bash shell, from the project's top. They need curl, jq and openssl. A line
that begins with `#>` shows what the step above it prints.

Build the service, start it on an empty folder with its log in server.log, and wait until it's up.

    stet build
    export ADMIN_TOKEN=$(openssl rand -hex 24)
    DATA=$(mktemp -d) tmp/main > server.log 2>&1 &
    SERVER=$!
    curl -s --retry 30 --retry-delay 1 --retry-connrefused -o /dev/null 127.0.0.1:8080/healthz

The admin makes accounts for an engineer, an inspector and a machine. The other helpers all work on
operation 10 of the part number BRKT-7, and `program` takes a revision and the program's text.

    get() { curl -s "127.0.0.1:8080$2" -H "Authorization: Bearer $1"; }
    post() { curl -s "127.0.0.1:8080$2" -H "Authorization: Bearer $1" --json "$3"; }
    account() { post $ADMIN_TOKEN /accounts '{"name":"'$1'","role":"'$2'"}' | jq -r .key; }
    EVE=$(account eve engineer); IDA=$(account ida inspector); MILL=$(account mill-1 machine)

    JOB='"part_number":"BRKT-7","operation":"10"'
    program() { echo $JOB',"revision":"'$1'","sha256":"'$(echo $2 | openssl sha256 -r | cut -c1-64)'"'; }
    part() { echo '{'$JOB',"serial":'$1'}'; }
    check_in() {
      post $MILL /check-ins '{"programs":[{'$1'}],"fixtures":["F-12"],"next":'$(part $2)'}' |
        jq -r '.action + " " + (.reason // .program.revision)'
    }
    ask() { post $MILL /parts '{"part":'$(part $1)',"revision":"'$2'"}' | jq -c '.error // {is_trial, attempt}'; }
    accept() { post $IDA /verdicts '{"part":'$(part $1)',"outcome":"accepted"}' | jq -r .verdict.outcome; }

The engineer enters revision A from serial 100, and B from serial 200. Both are then in force.

    A=$(program A G01X10); B=$(program B G01X12)
    post $EVE /changes '{'$A',"from_serial":100}' | jq .number
    #> 1
    post $EVE /changes '{'$B',"from_serial":200}' | jq .number
    #> 2
    get $EVE /schedules | jq -c '.items[].in_force[] | [.revision, .from_serial, .through_serial]'
    #> ["A",100,199]
    #> ["B",200,999999999999999]

The machine checks in with A. Its first part is a trial, and it gets no other until that's accepted.

    check_in $A 100
    #> make_trial A
    ask 100 A
    #> {"is_trial":true,"attempt":1}
    ask 101 A
    #> "trial_pending"
    accept 100
    #> accepted
    ask 101 A
    #> {"is_trial":false,"attempt":1}

Serial 200 needs B, so the machine is told to load it. The new revision takes a trial of its own.

    check_in $A 200
    #> load B
    check_in $B 200
    #> make_trial B
    ask 200 B
    #> {"is_trial":true,"attempt":1}
    accept 200
    #> accepted
    ask 201 B
    #> {"is_trial":false,"attempt":1}

Someone edits B at the machine. Its next check-in stops it, and flags the two parts that it has cut
since its last good one. Serials 100 and 101 are spared, because a check-in showed A intact after them.

    check_in $(program B G01X13) 202
    #> stop unapproved_edit
    get $IDA /doubtful-parts | jq -c '.items[] | [.part.serial, .doubts, .standing]'
    #> [200,["unapproved_edit"],"on_hold"]
    #> [201,["unapproved_edit"],"on_hold"]

B is restored, but the machine stays stopped until the inspector releases it. The inspector also has
serial 201 cut again, and that second attempt is the machine's new trial.

    check_in $B 202
    #> stop unapproved_edit
    post $IDA /releases '{"machine":"mill-1","edit_number":1,"note":"B restored"}' | jq -r .edit_hold
    #> clear
    post $IDA /decisions '{"decision":"rework","note":"oversize","parts":[{"part":'$(part 201)',"times_flagged":1}]}' |
      jq -r '.items[].decisions[].decision'
    #> rework
    ask 201 B
    #> {"is_trial":true,"attempt":2}
    kill $SERVER

## The basics
A *part* is `{part_number, operation, serial}`, and a *program* is
`{part_number, operation, revision, sha256}`. A *serial* is one piece of a part number, through all
its operations, and a *record* is one cut of it. Part numbers, operations, revisions and fixtures are
*labels*, which are compared exactly, including their case. In the tables, a `?` marks what's optional.

Send your key as `Authorization: Bearer KEY`. Bodies are JSON, and an error is `{error, message}`.

Send a fresh `Idempotency-Key` with a write to make its retry safe. If a retry gets 409
`already_done`, the write was saved but its reply wasn't kept.

Engineers, inspectors and the admin can all read the five lists below. A list is `{items, next}`. It
takes a `limit`, and a `from`, which is the last page's `next`.

| Route | What it shows |
|-|-|
| `GET /schedules` | The ranges in force and every change, by `part_number?` |
| `GET /machines` | Each machine's setup and holds, by `held?` |
| `GET /parts` | The record of every attempt, by `part_number` and `serial?` |
| `GET /doubtful-parts` | The flagged records, by `part_number?`, `open?`, `machine?` and that machine's `edit_number?` |
| `GET /edits` | Unapproved edits and their releases, by `machine?` |

With any key, `GET /program` gives the program for a `part_number`, an `operation` and a `serial`.
`GET /healthz` needs no key, and says whether the service is up.

## For the admin
The service reads these settings from its environment.

| Setting | What it is |
|-|-|
| `ADMIN_TOKEN` | The admin's key. Without one of at least 16 bytes, the service doesn't start |
| `HOST`, `PORT` | Where it listens, which is 127.0.0.1:8080 by default |
| `DATA` | The folder that it saves to, which is data/ by default |
| `HOSTS` | The names that it answers to. Once it's on a network, set this and put TLS in front of it |
| `STET_MEMORY` | How much memory it may use, such as `2G` |

Data from an earlier version is upgraded at the start. An earlier version may then be unable to read
it, so take a backup first.

| Route | What it does |
|-|-|
| `POST /accounts` | Takes `{name, role}`, where the role is `machine`, `engineer` or `inspector`. The reply has its `key`, once |
| `POST`, `DELETE /accounts/:name/key` | Replaces or revokes a key |
| `GET /accounts` | Lists the accounts |

An account keeps its name and its one role for good. The admin's own key can read everything, but
can't do the work of any role.

## For engineers
| Route | What it takes |
|-|-|
| `POST /changes` | A program's fields, `from_serial`, `flag_made_parts?` and `cancel_later_changes?` |
| `POST /withdrawals` | `{part_number, operation, change_number, note?, flag_made_parts?}` |

Both reply with the change. Each change shows its `number`, which counts from 1 in its operation, and
its `withdrawal`, which is null or `{by, at, note}`.

### Entering a change
A change applies from its serial onward, and overrides the changes that were entered before it. A
revision keeps its checksum in its operation for good, even if its change is withdrawn, so another
checksum gets 409 `revision_has_other_checksum`.

Two things are usually slips, so each needs your consent, and neither field stands in for the other.
- If the change covers parts that were made with another revision, it gets 409 `covers_made_parts`
  unless `flag_made_parts` is true. Those parts then get `superseded_revision`, and are held for an
  inspector.
- If it would cancel another revision that's planned for a higher serial, it gets 409
  `cancels_later_change` unless `cancel_later_changes` is true.

### Withdrawing a change
Any engineer can withdraw any change, and revisions are then worked out as if it had never been
entered. It stays in the list, its revision stays approved, and the parts that it flagged still need
a decision. A withdrawal gets 404 if there's no such change, and 409 `already_withdrawn` the second
time. It can't be undone, but the change can be entered again.

If a withdrawal alters a made part's revision to another than the part was cut with, or to none, the
part gets `superseded_revision` and is held for an inspector. So a withdrawal that would flag any
part, or flag one again, gets 409 `covers_made_parts` and changes nothing, unless `flag_made_parts`
is true. 404 and `already_withdrawn` come first.

## For inspectors
| Route | What it takes |
|-|-|
| `POST /verdicts` | `{part, attempt?, outcome, note?}`, where a trial part's outcome is `accepted` or `rejected` |
| `POST /releases` | `{machine, edit_number, note?}`, to free a machine after its latest edit |
| `POST /decisions` | `{decision, note, parts}`, to say what becomes of doubtful records |

`GET /machines?held=true` lists the machines that are waiting for you, and
`GET /doubtful-parts?open=true` lists the records.

### Trials and releases
A machine's first part with a program is a trial, and the machine waits for your verdict on it. It
can alternate between jobs that it has already tried. It makes a new trial of a program if it has
unloaded it, or has since tried another revision of that operation. It makes a new trial of every
program after a fixture change, a rejected trial or an edit.

After an edit, you can release a machine once it has made a check-in with no unapproved program, even
one that lists no programs. While some of the edit's flags are still to be saved,
`GET /doubtful-parts` lacks them, and a release gets 409 `flags_pending`.

### Reading a record
A record's `doubts` are any of `unapproved_edit`, `rejected_trial` and `superseded_revision`.

**`unapproved_edit` means that the part's own program may have been edited.** Judge the part that
way, whichever program the edit names, since a second edit doesn't reopen its record.

A record also has these fields.
- `attempt` is 1, and one more for each rework of that operation. In a request it defaults to 1.
- `times_flagged` is the number of its doubts, plus one for each later change or withdrawal that
  flags it again and alters which revision applies to it.
- `decisions` lists all of them, oldest first, each as `{decision, sign_off}`.
- `is_open` is true if it's flagged, no decision has named its present `times_flagged`, and it isn't
  scrapped.
- `standing` is its serial's, and is `scrapped`, `on_hold` or `free`.

A serial is on hold while any of its records is open, has an edit's flag still to come, is a trial
without a verdict, or awaits rework. No machine may cut one that's scrapped or on hold.

### Deciding on doubtful parts
A decision's `parts` lists one or more different records, each as `{part, attempt?, times_flagged}`,
and its `note` can't be empty. The reply is `{items}`, with those records in the same order.
- `use_as_is` closes the record.
- `scrap` ends the whole serial for good.
- `rework` closes the record, and lets any machine cut that operation once more, when waiting reworks
  are all that hold the serial. A record *awaits rework* while it's the latest attempt and that's its
  latest decision.

A decision never removes a flag, releases a machine or stands in for a verdict, even if it scraps a
trial part. It's all or nothing, and its first bad entry gets 404, or else 409 with the first that
fits of `scrapped`, `not_doubtful`, `flags_changed` and `already_reworked`.

## Connecting a machine
| Route | What it takes |
|-|-|
| `POST /check-ins` | `{programs, fixtures, next?}`, which are all that it has loaded and mounted, and its next part |
| `POST /parts` | `{part, revision}`, before each cut |

### Checking in
Check in between parts, and as soon as a program or a fixture changes. A check-in speaks for the parts
that were started before it, so if one is sent during a cut, an edit later in that cut isn't traced.

Any listed program that no engineer has entered with just those four fields is an *unapproved edit*,
even if the next part doesn't use it. A superseded or withdrawn revision isn't one.

A check-in is answered with `{action, reason, program, needs_trial}`, where `program` is the one for
the next part.

| `action` | What the machine does |
|-|-|
| `run`, `make_trial` | It asks for the part. That reply's `is_trial` has the last word |
| `load` | It loads `program`, and checks in again |
| `stop` | It stops. The `reason` is `unapproved_edit`, `trial_pending`, `no_revision`, `already_made`, `scrapped` or `part_on_hold` |
| `idle` | It does nothing, since it named no next part |

### Asking for a part
Ask before each cut, since a part that's cut without asking can't be traced. A 201 means go, and the
part counts as made from that moment. A 409 means don't. Its `error` is one of the six reasons to
stop, or else `wrong_revision`, `not_loaded` or `check_in_due`, which all mean "check in again".

### Retrying
Send a fresh `Idempotency-Key` with each request, and the same one with its retry.
- Retry a part before checking in again. Its 201 is only repeated while the machine hasn't checked in
  since, and may still cut it, however full the service is. It's then just the first reply, even if
  the record has changed.
- A retried check-in isn't a new report, but gets a fresh instruction. If it's refused or stopped as
  `check_in_due`, check in again with a new key.
- If a check-in gets a 5xx or no answer, send it again before any other, or an edit in it
  [may be lost](#when-an-edit-can-be-lost).

### A check-in that's refused
A check-in that's refused, or that there's no room for, vouches for nothing, but an edit or a fixture
change in it still counts. It's read by these rules:
- A number stands for the label that's spelled just as it was sent, so `2.0` is "2.0", and `1.10`
  isn't "1.1". That goes for part numbers, operations, revisions and fixtures. A checksum has to be a
  string, in either case.
- It shows a fixture change unless every value that it gives for `fixtures` is a list of just the
  machine's present fixtures, with none left out, in any order. If it gives none, they stay as they
  were. After a change, a part gets `not_loaded` until the next check-in, and is then a trial.
- Every list that it gives for `programs` counts. A program can't be read if any of its four fields
  is missing or bad, or has two different values. One that can't be read is always an edit. The same
  value twice isn't a difference, even as `2` and `"2"`.
- A label is bad if it's empty, over 100 bytes, or neither a string nor a number. Bytes that aren't
  UTF-8 are read as U+FFFD, so a label in another encoding is taken for a different one.

## Limits
### Sizes
- A serial is a whole number of up to 15 digits, and a checksum is 64 lower-case hex digits. A label
  has up to 100 bytes, and a note up to 2,000.
- A check-in lists up to 200 programs and 200 fixtures, and is due every 1,000 parts.
- An operation has up to 1,000 changes, counting withdrawn ones.
- A change or a withdrawal may reach back over any number of made parts, but is saved along with all
  its flags or not at all, and other writes wait for it. That took 2 to 4 s for 600,000 flags. It gets
  413 if they come to 64 MiB, as a million did from a machine with a 64-byte name.
- An edit's flags are saved about 1,000 at a time, which took about 3 s for 600,000 parts.
- A decision lists up to 1,000 records, and the largest took about 1 s. It saves its records' earlier
  decisions again, and gets 413 if they come to 64 MiB, so send it in smaller lists then.
- A page has up to 1,000 items. One of 1,000 records that all have the same serial took about 1 s.

### Memory and disk
- Records are kept for good and in memory, where 200,000 parts took about 140 MB.
- Once three quarters of `STET_MEMORY` is in use, the service is *full*. Writes then get 507, though a
  reserve is kept for stopping machines. A long page may get 503, so ask for a short one.
- An edit's stop is saved first, and its flags follow before the reply. If there's no room for them,
  they follow once there is, at the latest when the service starts with enough memory.
- `GET /healthz` says `ok` even while nothing can be saved, as when the disk refuses writes.
- A journal that's cut short, as by a bad copy, loses records, and opens with just a line in the log.
- A data folder that's replaced while it's in use loses records too. Writes are still acknowledged,
  but are gone after a restart.

### When an edit can be lost
An edit or a fixture change is only lost in these cases:
- The body can't be read at all. It isn't a JSON object, as when it has a `NaN` or a number like `01`
  or is compressed, or it's over 512 KiB.
- It isn't where it's looked for. Only `programs` and `fixtures` are read, spelled just so, at the
  body's top. A `programs` that isn't a list shows no edit, as when one program is sent as an object.
- Not even the stop can be saved, which takes up to 1 KB. The disk is full or failing, or memory's
  reserve is spent. With 64M, the reserve took about 3,000 edits. A full service may also lack the
  memory to read a long body: with 64M, one of 100 KB was read, and one of 150 KB with short labels
  wasn't.

### Late and repeated requests
- A late retry of a check-in that showed an edit can count as a new edit. If the machine has been
  released meanwhile, it's stopped again, and the parts since its last matching report are flagged.
- A check-in with no `Idempotency-Key` that's delayed on its way vouches for the parts that were cut
  meanwhile, so a later edit spares them.
- An idempotency key is kept for a day. After 100,000 keys in a day, a machine's writes with a new key
  get 429, though an edit in one still counts.
- A person's retry can get `already_done` if its reply had an account's key, or was too long to keep.
  Once memory is half full, that's anything over 2,000 bytes. A part's retry only gets it if an
  earlier version allowed the part, and didn't keep its reply.

### What the service doesn't do
- An order for rework outlasts the withdrawal of the change that led to it. Only another decision on
  that record takes it back.
- An inspector can't put a part in doubt, or take back an `accepted`.
- A list ignores a filter that it doesn't have, so `GET /parts` with an `operation` lists the other
  operations' records too.
- The admin can sign as anyone, by replacing their key. Only the log shows that it was replaced.

## What's proved
`stet prove` proves the rules below for every input, and `stet test --scripts` runs the tests. In
short, it's proved that a serial has at most one revision at each operation, that a machine gets no
part past its trial until that's accepted, and that an edit puts in doubt every part since the
machine's last matching report. Reading requests, writing replies, signing in and surviving a crash
are only tested.

This section uses two terms.
- A *report* is a check-in that was accepted, and it *matches* if all its programs are approved. If a
  check-in is refused, a program that it leaves out still counts as loaded, unless it shows an edit
  or other fixtures.
- An edit *catches* a part by flagging it, or by putting it in its machine's *backlog* of parts to
  flag.

The proofs take the store's word for what it saves and finds. They cover each write, and not rows
that an earlier version saved. They say nothing of a call that panics or is stopped at a limit, which
saves nothing. So a request that "is taken" below can still be refused for its size, or for lack of
room.

### Whichever route is called
- A part is only recorded if its machine's last report lists the program that applies to it. Its
  record has just the fixtures of that report. A part, a verdict or a release never counts as a
  report.
- No part is recorded while the machine's trial is pending, or while it's held for an edit. A trial
  ends only by a verdict on that part, and an edit's hold only by a release of its latest edit after
  a matching report.
- A part that isn't a trial needs the machine's latest trial accepted, and a trial of its own program
  that still counts. A trial stops counting once a report has other fixtures or lacks its program, or
  another revision of that operation is tried.
- Each part is *unconfirmed* from when it's cut until a matching report from its machine lists its
  own revision, or an edit catches it.
- A part that an edit has caught stays caught, and no machine is released while it has a backlog.
- No part, verdict, edit, release, change, withdrawal or decision is altered or removed, except that
  a change may gain its withdrawal. No doubt comes off a part.
- No part is recorded for a serial that's scrapped or on hold, unless it's a rework and waiting
  reworks are all that hold it.
- An operation is only recorded again while its last attempt awaits rework, and then as the next
  attempt.
- A decision names the `times_flagged` that its record has just then. That count never falls, and
  each new doubt raises it.

### In the functions that make the decisions
- **Revisions.** The one for a serial and operation is that of the latest change that covers it, just
  as if the withdrawn changes had never been entered. The ranges that are worked out for a schedule
  never overlap, and each names the revision that applies.
- **Check-ins.** An unapproved program holds the machine. It catches every part since that machine's
  last matching report, and its unconfirmed parts at the edited operation, and no others. A matching
  report catches none. It confirms just the machine's parts of the revisions that it lists, unless
  their operation is in the backlog. Working off a backlog flags only the parts in it. A check-in
  stops a trial from counting just when its program is gone, the fixtures differ or there's an edit.
- **Refused check-ins.** One confirms no part. An unapproved program that's found in it holds the
  machine, and catches every part that it would in any check-in. So does one that's found to be
  unreadable, for each operation that it may be for. If anything but the present fixtures is found,
  none of the machine's trials count any more. If neither is found, nothing changes. Reading its
  body, with its numbers and repeated fields, is only tested.
- **Instructions.** A machine is told the program that applies. It's told to stop just when there's
  a true reason, and otherwise to load just when it lacks that program. If nothing happens in
  between, it gets the part just when it was told `run` or `make_trial` and names that revision, and
  the part is a trial just when it was told so. After `load` or `stop`, it's refused for that reason.
- **Retries.** A machine is only told again to cut a part if:
  - its next edit would flag the part, and it isn't held for an edit or for another trial
  - the record has no next attempt, and its serial isn't scrapped
  - nothing holds the serial but this record's own wait for a verdict or, for a rework, other
    records' waiting reworks.

  Finding the record that a retry is about, that its revision and fixtures are still the same, and
  that a safe retry is allowed however full the service is, are only tested.
- **Changes.** A change flags only the parts that it covers and that were cut with another revision.
  If it finds any, it's refused without `flag_made_parts`, and with that field it flags them all. If
  it finds none, it doesn't need the field. A part that was superseded before has its `times_flagged`
  raised just if the change alters which revision applies to it. A change with the consent that it
  needs is taken, unless its operation has 1,000 changes or its revision has another checksum.
- **Planned changes.** Without `cancel_later_changes`, no change cancels an entry that starts at a
  higher serial, still applies there, and names another revision. It's only refused for that if it
  would, and the entry that's named is one that it would cancel.
- **Withdrawals.** One is taken just when its change exists and hasn't been withdrawn, and it has
  `flag_made_parts` or would flag no part. It's recorded on that change and no other, and a refused
  one changes nothing. It flags a made part, and raises its `times_flagged`, just when it alters which
  revision applies to the part, and the result isn't the one that it was cut with.
- **Consent.** Without `flag_made_parts`, neither a change nor a withdrawal touches any part's flags.
- **Verdicts.** One is taken just when its part is the machine's pending trial. A rejection flags
  that part and no other.
- **Decisions.** One is taken just when every entry names a flagged record by its present
  `times_flagged`, of a serial that isn't scrapped, and with no next attempt if it's `rework`. It's
  then the latest on each of those records, and nothing else changes. A refused one changes nothing.
  Which entry and reason a refusal gives is only tested.
- **Standing.** `standing` and `is_open` are worked out as they're described above.

## What's only tested
These rules aren't proved, but the service checks them on every write, and they're tested.
- Only the admin changes accounts, and only an engineer enters or withdraws a change.
- Only an inspector gives a verdict, a release or a decision.
- A machine records only its own parts, and can't alter another's setup or holds.
- No two records are of the same attempt.

Nothing but the tests checks the following.
- Each route passes on what it was sent and replies with what was decided, and the lists are right.
- A change finds all the made parts that it covers.
- A change or a withdrawal raises `times_flagged` by no more than one.
- A schedule's ranges leave out no serial.
- Each edit is recorded and numbered, and a restored machine can be released.
- A stop is saved when memory is full, a backlog is worked off, and each flag has its edit's number.
- A key signs its owner in until it's revoked, each role reads only what it may, and only a machine
  checks in.
- The service doesn't start without a long enough `ADMIN_TOKEN`.
- What was acknowledged survives crashes and disk faults.
- One row of the first version's data is upgraded. A whole folder was only tried by hand.
- Data from before there were decisions or withdrawals opens, which test/data_before_decisions.py and
  test/data_before_withdrawals.py each try on a small folder.

src/model.tests compares the server with a plain model. test/largest.py, test/reach_back.py and the
scripts in slow/ take it to its limits. test/full.py and test/full_drawn.py report edits with its
memory full, and test/retry.py and test/retry_drawn.py retry parts as it fills.
