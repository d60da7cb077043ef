// What a check-in still counts for if it's refused, or can't be saved.
import ./access { MachineTool }
import ./backlog { is_caught, is_caught_at_job, vouches_for_none }
import ./edits { put_in_doubt, record_edit, was_entered }
import ./flagging
import ./machine { max_programs }
import ./names { Job, Label, Program }
import ./room
import ./salvage { Salvage, Sighting }
import ./state { database, machine_in, State }
import ./unconfirmed { is_unconfirmed_at, job_of, UnconfirmedKey }

// Saves any edit or fixture change that the body shows, so that it isn't lost with its check-in.
// Returns whether there's an edit.
pub fn save(tool: MachineTool, body: [u8]) -> Bool {
  shown = salvage.read_check_in(body) else return false
  shows_edit = try_to_save(tool, shown, max_listed: max_programs) catch failure {
    if not room.is_services_fault(failure) { fail failure }
    try_to_save(tool, shown, max_listed: 1)  // A full store may have room for no more.
  }

  flagging.flag_parts_of(tool.caller.id)
  shows_edit
}

fn try_to_save(tool: MachineTool, shown: Salvage, max_listed: Size) -> Bool {
  room.attempt(() => database.change(tool.caller, (state, tx) => {
    tx.allow_when_full()
    heed(edit state, tx.user_id, shown.programs, shown.fixtures, tx.now, max_listed)
  }))
}

spec fn shows_match(state: State, sighting: Sighting) -> Bool {
  sighting is :readable(program) and was_entered(state, program)
}

spec fn may_be_for(sighting: Sighting, job: Job) -> Bool {
  match sighting {
    :readable(program) => program.job() == job
    :unreadable(garbled) => garbled.part_numbers.has(job.0) and garbled.operations.has(job.1)
  }
}

// Whether this is an unconfirmed part of the machine's, of a job that the program may be for.
spec fn is_left_out(state: State, name: Text, sighting: Sighting, key: UnconfirmedKey) -> Bool {
  may_be_for(sighting, job_of(key)) and is_unconfirmed_at(state, name, job_of(key), key)
}

fn is_edit(state: State, sighting: Sighting) -> Bool {
  :readable(program) = sighting else return true
  not state.is_approved(program)
}

// What a refused check-in shows can count against the machine, but never in its favor. An edit
// is recorded with the first `max_listed` of its programs. Returns whether there is one.
pub fn heed(
  edit state: State,
  name: Str,
  programs: [Sighting],
  fixtures: [Set<Label>?],
  now: Moment,
  max_listed: Size = max_programs,
) -> Bool {
  spec was = machine_in(old state, name)
  spec matches = every sighting in programs { shows_match(old state, sighting) }

  claim result == not matches

  // An edit stops the machine, and catches every part since its last matching report.
  claim if not matches {
    machine_in(state, name).edit_hold is :edited
      and every number in was.matched_through + 1..was.parts_made + 1 {
        is_caught(state, (name, number))
      }
  }

  // It also catches the left-out parts of every edited job, even one that isn't listed.
  claim every sighting in programs {
    every key: UnconfirmedKey {
      if not shows_match(old state, sighting) and is_left_out(old state, name, sighting, key) {
        is_caught_at_job(state, key)
      }
    }
  }

  // Without one, no part is put in doubt, and no hold begins or ends.
  claim identical(state.flags, old state.flags)
  claim if matches {
    identical(state.backlog, old state.backlog)
      and machine_in(state, name).edit_hold == was.edit_hold
  }

  // No trial outlasts a sign of other fixtures.
  spec keeps_fixtures = every shown in fixtures { shown is some(listed) and listed == was.fixtures }
  claim if not keeps_fixtures {
    every program: Program { not machine_in(state, name).tried.has(program) }
  }

  // If it shows just the approved setup, the State stays as it was.
  claim if matches and keeps_fixtures { identical(state, old state) }

  // It vouches for no part.
  claim machine_in(state, name).matched_through == was.matched_through
  claim vouches_for_none(old state, state)

  var machine = state.machine(name)
  unapproved = programs.filter(sighting => is_edit(state, sighting))
  if not unapproved.is_empty() {
    listed = unapproved.first_items(max_listed).map(sighting => sighting.recorded())
    record_edit(edit state, edit machine, name, listed, now)
    jobs = unapproved.flat_map(sighting => jobs_in_doubt(state, name, sighting))
    prove every sighting in unapproved {
      every key: UnconfirmedKey {
        if is_left_out(state, name, sighting, key) { jobs.has(job_of(key)) }
      }
    }

    put_in_doubt(edit state, machine, name, jobs)
    machine.set_up(listed, machine.fixtures)
    state.machines.put(name, machine)
  } else if fixtures.any(shown => shown != machine.fixtures) {
    // With nothing loaded, it can't cut until a check-in has said how it's set up.
    machine.set_up([], machine.fixtures)
    state.machines.put(name, machine)
  }

  not unapproved.is_empty()
}

// The jobs whose unconfirmed parts an edit to this program reaches. A body can name too many pairs
// of a part number and an operation to list them all, so this keeps to those that have such parts.
fn jobs_in_doubt(state: State, name: Str, sighting: Sighting) -> List<Job> {
  claim every job in result { may_be_for(sighting, job) }
  claim every key: UnconfirmedKey {
    if is_left_out(state, name, sighting, key) { result.has(job_of(key)) }
  }

  :unreadable(garbled) = sighting else return [sighting.recorded().job()]
  var jobs = List<Job>()
  for part_number in garbled.part_numbers {
    if state.unconfirmed.count_under((name, part_number)) == 0 { continue }
    for operation in garbled.operations {
      if state.unconfirmed.count_under((name, part_number, operation)) > 0 {
        jobs.push((part_number, operation))
      }
    }
  }

  jobs
}
