// What a check-in does once it's accepted as the machine's report.
import ./backlog {
  backlog_in, is_caught, is_caught_at_job, lists_job, lists_number, vouches_for_none,
}
import ./edits { is_since_last_match, put_in_doubt, record_edit, was_entered }
import ./names { Job, Label, Program }
import ./state { machine_in, State }
import ./unconfirmed {
  is_unconfirmed_at, job_of, machine_of, number_of, UnconfirmedKey, was_cut_with,
}

spec fn all_match(state: State, programs: [Program]) -> Bool {
  every program in programs { was_entered(state, program) }
}

pub fn check_in(
  edit state: State,
  name: Str,
  programs: [Program],
  fixtures: Set<Label>,
  now: Moment,
) {
  spec was = machine_in(old state, name)
  spec matches = all_match(old state, programs)

  claim machine_in(state, name).programs == programs
    and machine_in(state, name).fixtures == fixtures

  // An edit stops the machine, and catches every part since its last matching report.
  claim if not matches {
    machine_in(state, name).edit_hold is :edited
      and every number in was.matched_through + 1..was.parts_made + 1 {
        is_caught(state, (name, number))
      }
  }

  // It also catches the edited job's parts that earlier reports left out.
  claim every program in programs {
    every key: UnconfirmedKey {
      if not was_entered(old state, program)
          and is_unconfirmed_at(old state, name, program.job(), key) {
        is_caught_at_job(state, key)
      }
    }
  }

  // Every other part is spared, and a matching report casts doubt on none.
  claim identical(state.flags, old state.flags)
  claim if matches { identical(state.backlog, old state.backlog) }
  claim state.backlog.differs_only_at(old state.backlog, name)
  claim every number: Int {
    if lists_number(backlog_in(state, name), number) {
      lists_number(backlog_in(old state, name), number)
        or is_since_last_match(old state, name, number)
        or any program in programs {
          not was_entered(old state, program) and any key: UnconfirmedKey {
            number_of(key) == number and is_unconfirmed_at(old state, name, program.job(), key)
          }
        }
    }
  }

  claim every job: Job {
    if lists_job(backlog_in(state, name), job) {
      lists_job(backlog_in(old state, name), job)
        or any program in programs { not was_entered(old state, program) and program.job() == job }
    }
  }

  // A matching report confirms just this machine's parts of the very revisions that it lists,
  // unless an edit has already put them in doubt.
  claim if matches {
    every key: UnconfirmedKey {
      (state.unconfirmed.row(key) is none)
        == ((old state).unconfirmed.row(key) is none
          or (machine_of(key) == name
            and was_cut_with(key, programs)
            and not lists_job(backlog_in(old state, name), job_of(key))))
    }
  }

  claim if not matches { vouches_for_none(old state, state) }

  // Only a matching report moves the mark that an edit flags from.
  claim machine_in(state, name).matched_through
    == if matches { was.parts_made } else { was.matched_through }

  // A trial stops counting once its program is unloaded, a fixture changes or there's an edit.
  claim every program: Program {
    machine_in(state, name).tried.has(program)
      == (was.tried.has(program) and programs.has(program) and fixtures == was.fixtures and matches)
  }

  var machine = state.machine(name)
  unapproved = programs.filter(program => not state.is_approved(program))
  if unapproved.is_empty() {
    machine.report_match()
    for program in programs {
      Program { part_number, operation, revision, .. } = program

      // It's too late to vouch for the parts that an edit has put in doubt.
      if backlog.has_job(state, name, program.job()) { continue }
      _ = state.unconfirmed.remove_range(:under((name, part_number, operation, revision)))
    }
  } else {
    record_edit(edit state, edit machine, name, unapproved, now)
    put_in_doubt(edit state, machine, name, unapproved.map(program => program.job()))
  }

  machine.set_up(programs, fixtures)
  state.machines.put(name, machine)
}
