// Which revision of one operation's program applies to each serial number.
import json { Json }
import server/store
import ./names { Label, max_serial, Serial, Sha256 }
import ./records { SignOff }

pub const max_changes = 1_000

// An engineer's decision that a revision applies from a serial number onward.
pub data Change {
  from_serial: Serial,
  revision: Label,
  sha256: Sha256,
  by: Text,
  at: Moment,
  withdrawal: SignOff? = none,
}

// `changes` is in the order of entry. Each overrides the earlier ones from its serial onward,
// unless it has been withdrawn.
pub type Schedule { pub readonly changes: List<Change> = [] }
  // A revision's name always means the same program text.
  // allow(slow-guard): `add` stops at `max_changes`, and only our own store reads this type.
  claim every a in @changes {
    every b in @changes {
      if a.revision == b.revision { a.sha256 == b.sha256 }
    }
  }

pub Schedule is store.Row

pub fn Schedule.new() -> Schedule { Schedule {} }

pub type Refusal = revision_has_other_checksum | too_many_changes

pub fn Schedule.add(edit self, change: Change) {
  claim @changes == if succeeds { old @changes + [change] } else { old @changes }
  claim succeeds
    == ((old @changes).size < 1_000 and every other in old @changes {
      if other.revision == change.revision { other.sha256 == change.sha256 }
    })

  if @changes.any(other => other.revision == change.revision and other.sha256 != change.sha256) {
    fail Refusal.revision_has_other_checksum
  }

  if @changes.size >= max_changes { fail Refusal.too_many_changes }
  @changes.push(change)
}

pub type WithdrawalRefusal = no_such_change | already_withdrawn

// Changes are numbered from 1. Returns the change as it now stands.
pub fn Schedule.withdraw(edit self, number: Int, sign_off: SignOff) -> Change {
  spec earlier = old @changes
  claim fails WithdrawalRefusal.no_such_change == not (1 <= number <= earlier.size)
  claim succeeds == (1 <= number <= earlier.size and earlier[number - 1].withdrawal is none)
  claim if succeeds {
    result == Change { ..earlier[number - 1], withdrawal: sign_off }
  }

  claim @changes.size == earlier.size and every at in 0..earlier.size {
    @changes[at] == if succeeds and at == number - 1 { result } else { earlier[at] }
  }

  if number < 1 or number > @changes.size { fail WithdrawalRefusal.no_such_change }
  if @changes[number - 1].withdrawal is not none { fail WithdrawalRefusal.already_withdrawn }
  @changes[number - 1].withdrawal = sign_off
  @changes[number - 1]
}

spec fn covers(change: Change, serial: Int) -> Bool {
  change.withdrawal is none and change.from_serial <= serial
}

// Whether the change at this position covers the serial, and no later one does.
pub spec fn governs(changes: [Change], at: Int, serial: Int) -> Bool {
  0 <= at < changes.size
    and covers(changes[at], serial)
    and every later in at + 1..changes.size { not covers(changes[later], serial) }
}

pub fn Schedule.applicable(self, serial: Serial) -> Change? {
  claim (result is none) == every change in @changes { not covers(change, serial) }
  claim every at in 0..@changes.size {
    if governs(@changes, at, serial) { result == @changes[at] }
  }

  claim if result is some(change) { @changes.has(change) and covers(change, serial) }

  // It's what it would be if the withdrawn changes had never been entered.
  claim result == @changes
    .filter(change => change.withdrawal is none)
    .last_where(change => change.from_serial <= serial)

  at = @changes.find_last_where(
    change => change.withdrawal is none and change.from_serial <= serial
  )
  @changes[try at]
}

// The lowest serial that's covered by a change after this one, or else one past the highest.
pub fn Schedule.end_of(self, number: Int) -> Int {
  require 1 <= number <= @changes.size
  claim every serial: Serial {
    (serial < result)
      == every later in number..@changes.size { not covers(@changes[later], serial) }
  }

  var end = max_serial + 1
  for later in @changes[number..] {
    if later.withdrawal is none { end = min(end, later.from_serial) }
  }

  end
}

// Whether the change would cancel the entry at this position.
pub spec fn cancels(change: Change, changes: [Change], at: Int) -> Bool {
  0 <= at < changes.size
    and changes[at].from_serial > change.from_serial
    and governs(changes, at, changes[at].from_serial)
    and changes[at].revision != change.revision
}

// Of the entries that this change would cancel, the one that starts at the lowest serial.
pub fn Schedule.lowest_cancelled_by(self, change: Change) -> Change? {
  claim every at in 0..@changes.size {
    if cancels(change, @changes, at) {
      result is some(lowest) and lowest.from_serial <= @changes[at].from_serial
    }
  }

  claim if result is some(lowest) {
    any at in 0..@changes.size { cancels(change, @changes, at) and @changes[at] == lowest }
  }

  // `end` is where the later entries take over.
  var lowest: Change? = none, end = max_serial + 1
  for done, entry in reverse @changes {
    invariant every later in done..@changes.size { not covers(@changes[later], end - 1) }
    invariant end == max_serial + 1
      or any later in done..@changes.size { covers(@changes[later], end) }

    if entry.withdrawal is not none or entry.from_serial >= end { continue }
    end = entry.from_serial
    if entry.from_serial > change.from_serial and entry.revision != change.revision {
      lowest = entry
    }
  }

  lowest
}

// A revision stays approved after it has been superseded or withdrawn. To hold it is then not an
// edit.
pub fn Schedule.approves(self, revision: Str, sha256: Str) -> Bool {
  @changes.any(change => change.revision == revision and change.sha256 == sha256)
}

pub data Span is Json {
  from_serial: Serial,
  through_serial: Serial,
  revision: Label,
  sha256: Sha256,
}

// The ranges of serials that are in force, from the highest to the lowest.
pub fn Schedule.spans(self) -> List<Span> {
  // No serial is in two of them.
  claim every i in 0..result.size {
    every j in i + 1..result.size { result[j].through_serial < result[i].from_serial }
  }

  // Each names the revision that applies to all of its serials.
  claim every span in result { is_in_force(@changes, span) }

  var spans = List<Span>(), end = max_serial + 1
  for at, change in reverse @changes {
    invariant every later in at..@changes.size { not covers(@changes[later], end - 1) }
    invariant every span in spans { end <= span.from_serial and is_in_force(@changes, span) }

    if change.withdrawal is not none or change.from_serial >= end { continue }
    Change { from_serial, revision, sha256, .. } = change
    spans.push(Span { from_serial, through_serial: end - 1, revision, sha256 })
    end = from_serial
  }

  spans
}

spec fn is_in_force(changes: [Change], span: Span) -> Bool {
  any at in 0..changes.size {
    changes[at].revision == span.revision
      and changes[at].sha256 == span.sha256
      and governs(changes, at, span.from_serial)
      and governs(changes, at, span.through_serial)
  }
}
