// An engineer's changes and withdrawals, and the made parts that they supersede.
import ./flags { count_repeats, counts_new_doubts, Doubt, flag_all, has_doubt, repeats_in }
import ./names { Job, Label, Serial }
import ./records { MachineKey, SignOff }
import ./schedule { cancels, Change, governs, Schedule }
import ./state { State }

// What the engineer has agreed that a change or a withdrawal may do. A withdrawal cancels nothing,
// so it never needs `cancel_later_changes`.
pub data Consent { flag_made_parts: Bool = false, cancel_later_changes: Bool = false }

// These are the refusals for want of each kind of consent.
pub data CoversMadeParts {}
pub data CancelsLaterChange { revision: Label, from_serial: Serial }

fn Consent.must_allow_flagging(self, superseded: [MachineKey]) {
  if not superseded.is_empty() and not @flag_made_parts { fail CoversMadeParts {} }
}

// Saves the job's new schedule, and flags the parts that it supersedes. `altered` is those of them
// whose serial it gives another revision than it had, which count again if they're flagged already.
fn put_in_force(
  edit state: State,
  job: Job,
  take schedule: Schedule,
  superseded: [MachineKey],
  altered: [MachineKey],
) {
  count_repeats(edit state.flags, altered)
  flag_all(edit state.flags, superseded, :superseded_revision)
  state.schedules.put(job, schedule)
}

// Whether the change covers this part, which was cut with another revision.
spec fn is_superseded(state: State, key: MachineKey, job: Job, change: Change) -> Bool {
  state.parts.row(key) is some(part)
    and part.id.part_number == job.0
    and part.id.operation == job.1
    and part.id.serial >= change.from_serial
    and part.revision != change.revision
}

spec fn changes_in(state: State, job: Job) -> [Change] {
  if state.schedules.row(job) is some(schedule) { schedule.changes } else { [] }
}

// A change that covers parts made with another revision, or cancels a planned one, is usually a
// slip. So each takes the engineer's consent. Returns the change's number.
pub fn change_program(edit state: State, job: Job, change: Change, consent: Consent) -> Int {
  spec earlier = changes_in(old state, job)
  spec found = parts_from_serial(old state, job, change.from_serial)
  spec supersedes = any key in found { is_superseded(old state, key, job, change) }

  // It flags each superseded part that's found, and no other.
  claim every key: MachineKey {
    every doubt: Doubt {
      has_doubt(state.flags, key, doubt)
        == (has_doubt(old state.flags, key, doubt)
          or (succeeds
            and doubt is :superseded_revision
            and found.has(key)
            and is_superseded(old state, key, job, change)))
    }
  }

  // One that was superseded before is counted again just if another revision applied to it.
  claim counts_new_doubts((old state).flags, state.flags)
  claim every key: MachineKey {
    (was, now) = (repeats_in((old state).flags, key), repeats_in(state.flags, key))
    is_flagged_again = succeeds
      and found.has(key)
      and is_superseded(old state, key, job, change)
      and has_doubt(old state.flags, key, :superseded_revision)
      and (old state).parts.row(key) is some(part)
      and (old state).applicable(part.id)?.revision != change.revision
    if is_flagged_again { now > was } else { now == was }
  }

  // It needs the engineer's say-so just when there's such a part.
  claim if not consent.flag_made_parts { identical(state.flags, old state.flags) }
  claim if supersedes and not consent.flag_made_parts { fails }
  claim if fails CoversMadeParts {} { supersedes and not consent.flag_made_parts }

  // Without consent, each serial that an entry from a higher serial had keeps its revision.
  claim if succeeds and not consent.cancel_later_changes {
    every at in 0..earlier.size {
      every serial: Serial {
        if governs(earlier, at, serial) and earlier[at].from_serial > change.from_serial {
          earlier[at].revision == change.revision
        }
      }
    }
  }

  // It's only refused for that if it would cancel the entry that's named, and covers no made part
  // that it mustn't.
  claim if fails CancelsLaterChange { revision, from_serial } {
    not consent.cancel_later_changes
      and (consent.flag_made_parts or not supersedes)
      and any at in 0..earlier.size {
        cancels(change, earlier, at)
          and earlier[at].revision == revision
          and earlier[at].from_serial == from_serial
      }
  }

  // With the consent that it needs, it's taken unless the schedule itself has no place for it.
  claim if (consent.flag_made_parts or not supersedes)
      and (consent.cancel_later_changes
        or every at in 0..earlier.size { not cancels(change, earlier, at) })
      and earlier.size < 1_000
      and every other in earlier {
        other.revision != change.revision or other.sha256 == change.sha256
      } {
    succeeds
  }

  claim if fails { identical(state, old state) }
  claim if succeeds {
    changes_in(state, job) == earlier + [change] and result == earlier.size + 1
  }

  claim state.schedules.differs_only_at(old state.schedules, job)

  previous = state.schedules.get(job) else Schedule.new()
  cancelled = previous.lowest_cancelled_by(change)
  var schedule = copy previous
  schedule.add(change)

  // The serial is tested again, so that sparing the lower ones doesn't rest on the search.
  superseded = parts_from_serial(state, job, change.from_serial).filter(key => {
    state.parts.read(
      key,
      part => part.id.serial >= change.from_serial and part.revision != change.revision,
    ) == true
  })

  consent.must_allow_flagging(superseded)
  if cancelled is some(planned) and not consent.cancel_later_changes {
    fail CancelsLaterChange { revision: planned.revision, from_serial: planned.from_serial }
  }

  altered = superseded.filter(key => {
    state.parts.read(key, part => previous.applicable(part.id.serial)?.revision != change.revision)
      == true
  })

  put_in_force(edit state, job, schedule, superseded, altered)
  previous.changes.size + 1
}

// The job's parts from this serial onward. That it misses none is only tested, as no proof was
// found of what `from` keeps of this index.
fn parts_from_serial(state: State, job: Job, from_serial: Serial) -> List<MachineKey> {
  claim every key in result {
    state.parts.row(key) is some(part)
      and part.id.part_number == job.0
      and part.id.operation == job.1
  }

  made = state.parts.all_by(it => it.at_operation).under(job)
  made.from((job.0, job.1, from_serial)).keys()
}

// Whether the part's serial has gone to another revision or to none, and not to the part's own.
spec fn is_newly_superseded(before: State, after: State, key: MachineKey) -> Bool {
  before.parts.row(key) is some(part)
    and after.applicable(part.id)?.revision != before.applicable(part.id)?.revision
    and after.applicable(part.id)?.revision != part.revision
}

// Whether this change applies to the part, and without it the serial would have neither that
// revision nor the part's own.
spec fn would_supersede(state: State, job: Job, number: Int, key: MachineKey) -> Bool {
  part = state.parts.row(key) else return false
  changes = changes_in(state, job)
  part.id.job() == job
    and governs(changes, number - 1, part.id.serial)
    and every at in 0..number - 1 {
      if governs(changes[..number - 1], at, part.id.serial) {
        changes[at].revision != changes[number - 1].revision
          and changes[at].revision != part.revision
      }
    }
}

// Returns the change as it now stands. Like a change, it flags the made parts that it leaves with
// another revision than they were cut with, and that takes the engineer's consent.
pub fn withdraw_change(
  edit state: State,
  job: Job,
  number: Int,
  sign_off: SignOff,
  consent: Consent,
) -> Change {
  spec earlier = changes_in(old state, job)
  spec is_standing = 1 <= number <= earlier.size and earlier[number - 1].withdrawal is none
  spec supersedes = any key: MachineKey { would_supersede(old state, job, number, key) }

  claim succeeds == (is_standing and (consent.flag_made_parts or not supersedes))
  claim fails CoversMadeParts {} == (is_standing and supersedes and not consent.flag_made_parts)
  claim if not consent.flag_made_parts { identical(state.flags, old state.flags) }
  claim if fails { identical(state, old state) }

  // That change gets its withdrawal, and no other is touched.
  claim if succeeds {
    result == Change { ..earlier[number - 1], withdrawal: sign_off }
  }

  claim changes_in(state, job).size == earlier.size and every at in 0..earlier.size {
    changes_in(state, job)[at] == if succeeds and at == number - 1 { result } else { earlier[at] }
  }

  claim state.schedules.differs_only_at(old state.schedules, job)
  claim identical(state, State { ..old state, schedules: state.schedules, flags: state.flags })

  // It flags every part that it supersedes, and no other.
  claim every key: MachineKey {
    every doubt: Doubt {
      has_doubt(state.flags, key, doubt)
        == (has_doubt(old state.flags, key, doubt)
          or (doubt is :superseded_revision and is_newly_superseded(old state, state, key)))
    }
  }

  // One that was superseded before is counted again, so that no earlier decision covers it.
  claim counts_new_doubts((old state).flags, state.flags)
  claim every key: MachineKey {
    (was, now) = (repeats_in((old state).flags, key), repeats_in(state.flags, key))
    is_flagged_again = is_newly_superseded(old state, state, key)
      and has_doubt(old state.flags, key, :superseded_revision)
    if is_flagged_again { now > was } else { now == was }
  }

  var schedule = state.schedules.get(job) else Schedule.new()
  withdrawn = schedule.withdraw(number, sign_off)

  end = schedule.end_of(number)
  superseded = parts_at_any_serial(state, job).filter(key => {
    state.parts.read(key, part => {
      if part.id.serial < withdrawn.from_serial or part.id.serial >= end { return false }
      revision = schedule.applicable(part.id.serial)?.revision
      revision != withdrawn.revision and revision != part.revision
    }) == true
  })

  consent.must_allow_flagging(superseded)
  put_in_force(edit state, job, schedule, superseded, altered: superseded)
  withdrawn
}

// All of the job's parts. `parts_from_serial` is quicker, but isn't proved to miss none.
fn parts_at_any_serial(state: State, job: Job) -> List<MachineKey> {
  claim every key: MachineKey {
    result.has(key)
      == (state.parts.row(key) is some(part)
        and part.id.part_number == job.0
        and part.id.operation == job.1)
  }

  state.parts.all_by(it => it.at_operation).under(job).keys()
}
