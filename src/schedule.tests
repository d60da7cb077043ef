import ./state_helpers { epoch, sign_off }

fn change(revision: Label, from_serial: Serial, digit: Str = "0") -> Change {
  Change { from_serial, revision, sha256: digit.repeat(64), by: "eve", at: epoch }
}

fn schedule_of(changes: [Change]) -> Schedule {
  var schedule = Schedule.new()
  for each in changes { schedule.add(each) }
  schedule
}

fn Schedule.revisions_at(self, serials: [Serial]) -> Text {
  serials.map(serial => copy (@applicable(serial)?.revision else "-")).join(" ")
}

test "several revisions are valid at once, each from its serial onward" {
  schedule = schedule_of([change("A", 10), change("B", 100), change("C", 200)])
  expect schedule.revisions_at([0, 9, 10, 99, 100, 199, 200, max_serial]) == "- - A A B B C C"
  expect Schedule.new().revisions_at([0, max_serial]) == "- -"
}

test "a later change wins from its serial onward, even at the same serial or a lower one" {
  schedule = schedule_of([change("A", 1), change("B", 100), change("C", 100), change("D", 200)])
  expect schedule.revisions_at([99, 100, 200]) == "A C D"
  expect schedule_of(schedule.changes + [change("E", 50)]).revisions_at([49, 50, 200]) == "A E E"
  expect schedule.approves("B", "0".repeat(64)) and not schedule.approves("B", "1".repeat(64))
}

test "a revision can come back, but not with another text" {
  var schedule = schedule_of([change("A", 1), change("B", 10), change("A", 20)])
  expect schedule.revisions_at([1, 10, 20]) == "A B A"
  expect schedule.add(change("A", 30, digit: "1")) fails :revision_has_other_checksum
}

test "an operation has at most 1,000 changes" {
  var schedule = schedule_of(List.filled_by(1_000, serial => change("A", serial)))
  expect schedule.add(change("B", 0)) fails :too_many_changes
  _ = schedule.withdraw(1_000, sign_off)
  expect schedule.add(change("B", 0)) fails :too_many_changes
}

test "a change is withdrawn once, and its revision stays approved with its checksum" {
  var schedule = schedule_of([change("A", 1), change("B", 100)])
  expect schedule.withdraw(each(Int.min_value(), 0, 3), sign_off) fails :no_such_change
  expect schedule.withdraw(2, sign_off).revision == "B"
  expect schedule.withdraw(2, sign_off) fails :already_withdrawn
  expect schedule.revisions_at([100]) == "A" and schedule.approves("B", "0".repeat(64))
  expect schedule.add(change("B", 100, digit: "1")) fails :revision_has_other_checksum
}

test "what a withdrawn change cancelled doesn't come back under a later one" {
  var schedule = schedule_of([change("C", 200), change("B", 100), change("D", 150)])
  _ = schedule.withdraw(2, sign_off)
  expect schedule.revisions_at([100, 150, 200]) == "- D D"
}

type SmallSerial = Int where 0 <= it < 8
type Starts = List<SmallSerial> where it.size <= 12

test "lookups and spans agree with writing each change over a row of serials" (starts: Starts) {
  var schedule = Schedule.new(), row = List.filled(9, Text("-"))
  for number, from in starts {
    schedule.add(change("r{number}", from))
    for serial in from..9 { row[serial] = "r{number}" }
  }

  for serial, revision in row {
    expect schedule.revisions_at([serial]) == revision
    covering = schedule.spans().filter(span => span.from_serial <= serial <= span.through_serial)
    expect covering.map(span => span.revision) == if revision == "-" { [] } else { [revision] }
  }
}

type Entries = List<(SmallSerial, Bool)> where it.size <= 12

test "a schedule answers as if its withdrawn changes had never been entered" (entries: Entries) {
  var schedule = Schedule.new(), remaining = Schedule.new()
  for at, (from, _) in entries { schedule.add(change("r{at}", from)) }
  for at, (from, is_withdrawn) in entries {
    if is_withdrawn {
      _ = schedule.withdraw(at + 1, sign_off)
    } else {
      remaining.add(change("r{at}", from))
    }
  }

  expect schedule.spans() == remaining.spans()
  for serial in 0..9 {
    expect schedule.applicable(serial) == remaining.applicable(serial)
    new = change("new", serial)
    expect schedule.lowest_cancelled_by(new) == remaining.lowest_cancelled_by(new)
  }
}
