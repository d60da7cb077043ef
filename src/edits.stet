// An unapproved edit: how it's recorded, the parts that it puts in doubt, and its release.
import ./backlog {
  backlog_in, is_caught, is_caught_at_job, keeps_caught, lists_job, lists_number, vouches_for_none,
}
import ./machine { Machine, ReleaseRefusal }
import ./names { Job, Program }
import ./records { Edit, SignOff }
import ./state { machine_in, State }
import ./unconfirmed { is_unconfirmed_at, number_of, UnconfirmedKey }

// Whether an engineer has entered this program, with just this checksum.
pub spec fn was_entered(state: State, program: Program) -> Bool {
  state.schedules.row((program.part_number, program.operation)) is some(schedule)
    and any change in schedule.changes {
      change.revision == program.revision and change.sha256 == program.sha256
    }
}

pub spec fn is_since_last_match(state: State, name: Text, number: Int) -> Bool {
  machine_in(state, name).matched_through < number <= machine_in(state, name).parts_made
}

pub fn record_edit(
  edit state: State,
  edit machine: Machine,
  name: Str,
  programs: [Program],
  now: Moment,
) {
  if machine.report_edit(programs) {
    state.edits.insert((name, machine.edits), Edit { programs, reported_at: now })
  }
}

// Adds to the backlog the parts that an edit to these jobs may have spoiled.
pub fn put_in_doubt(edit state: State, machine: Machine, name: Str, edited: [Job]) {
  claim identical(state, State {
    ..old state,
    backlog: state.backlog,
    unconfirmed: state.unconfirmed,
  })

  claim state.backlog.differs_only_at(old state.backlog, name)
  claim vouches_for_none(old state, state) and keeps_caught(old state, state)
  claim every number in machine.matched_through + 1..machine.parts_made + 1 {
    is_caught(state, (name, number))
  }

  claim every job in edited {
    every key: UnconfirmedKey {
      if is_unconfirmed_at(old state, name, job, key) { is_caught_at_job(state, key) }
    }
  }

  claim every number: Int {
    if lists_number(backlog_in(state, name), number) {
      lists_number(backlog_in(old state, name), number)
        or machine.matched_through < number <= machine.parts_made
        or any job in edited {
          any key: UnconfirmedKey {
            number_of(key) == number and is_unconfirmed_at(old state, name, job, key)
          }
        }
    }
  }

  claim every job: Job {
    if lists_job(backlog_in(state, name), job) {
      lists_job(backlog_in(old state, name), job) or edited.has(job)
    }
  }

  (first, last) = (machine.matched_through + 1, machine.parts_made)
  backlog.add_numbers(edit state, name, machine.edits, first, last)

  // A report that left a program out said nothing about its parts, even if it matched.
  for job in edited { backlog.add_job(edit state, name, machine.edits, job) }
}

pub fn release(edit state: State, name: Str, edit_number: Int, sign_off: SignOff) {
  claim if (old state).backlog.row(name) is not none { fails ReleaseRefusal.flags_pending }

  if state.backlog.has(name) { fail ReleaseRefusal.flags_pending }
  var machine = state.machine(name)
  machine.release(edit_number)
  state.machines.put(name, machine)
  state.releases.insert((name, edit_number), sign_off)
}
