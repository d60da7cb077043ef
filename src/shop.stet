// What can happen in the shop, each as one change to the State. Decisions have a module of their
// own.
import ./backlog {
  backlog_in, is_caught, is_caught_at_job, keeps_caught, lists_job, lists_number, vouches_for_none,
}
import ./flags { Doubt, flag_all, has_doubt }
import ./instructions { instruction }
import ./machine { Machine, max_programs, Obstacle, ReleaseRefusal }
import ./names { Job, Label, PartId, Program }
import ./records { Edit, MachineKey, Part, SignOff, UnconfirmedKey, Verdict }
import ./salvage { Sighting }
import ./serials { has_attempt, is_held, was_scrapped }
import ./state { machine_in, State }

// Whether an engineer has entered this program, with just this checksum.
spec fn was_entered(state: State, program: Program) -> Bool {
  state.schedules.row((program.part_number, program.operation)) is some(schedule)
    and any change in schedule.changes {
      change.revision == program.revision and change.sha256 == program.sha256
    }
}

spec fn all_match(state: State, programs: [Program]) -> Bool {
  every program in programs { was_entered(state, program) }
}

spec fn is_since_last_match(state: State, name: Text, number: Int) -> Bool {
  machine_in(state, name).matched_through < number <= machine_in(state, name).parts_made
}

// Whether this is an unconfirmed part of the machine's, cut with any revision of this job.
spec fn is_unconfirmed_at(state: State, name: Text, job: Job, key: UnconfirmedKey) -> Bool {
  state.unconfirmed.row(key) is not none and key.0 == name and key.1 == job.0 and key.2 == job.1
}

spec fn was_cut_with(key: UnconfirmedKey, name: Text, programs: [Program]) -> Bool {
  key.0 == name and any program in programs {
    key.1 == program.part_number and key.2 == program.operation and key.3 == program.revision
  }
}

pub fn check_in(
  edit state: State,
  name: Str,
  programs: [Program],
  fixtures: Set<Label>,
  now: Moment,
) {
  spec was = machine_in(old state, name)
  spec matches = all_match(old state, programs)

  claim machine_in(state, name).programs == programs
    and machine_in(state, name).fixtures == fixtures

  // An edit stops the machine, and catches every part since its last matching report.
  claim if not matches {
    machine_in(state, name).edit_hold is :edited
      and every number in was.matched_through + 1..was.parts_made + 1 {
        is_caught(state, (name, number))
      }
  }

  // It also catches the edited job's parts that earlier reports left out.
  claim every program in programs {
    every key: UnconfirmedKey {
      if not was_entered(old state, program)
          and is_unconfirmed_at(old state, name, program.job(), key) {
        is_caught_at_job(state, key)
      }
    }
  }

  // Every other part is spared, and a matching report casts doubt on none.
  claim identical(state.flags, old state.flags)
  claim if matches { identical(state.backlog, old state.backlog) }
  claim state.backlog.differs_only_at(old state.backlog, name)
  claim every number: Int {
    if lists_number(backlog_in(state, name), number) {
      lists_number(backlog_in(old state, name), number)
        or is_since_last_match(old state, name, number)
        or any program in programs {
          not was_entered(old state, program) and any key: UnconfirmedKey {
            key.4 == number and is_unconfirmed_at(old state, name, program.job(), key)
          }
        }
    }
  }

  claim every job: Job {
    if lists_job(backlog_in(state, name), job) {
      lists_job(backlog_in(old state, name), job)
        or any program in programs { not was_entered(old state, program) and program.job() == job }
    }
  }

  // A matching report confirms just this machine's parts of the very revisions that it lists,
  // unless an edit has already put them in doubt.
  claim if matches {
    every key: UnconfirmedKey {
      (state.unconfirmed.row(key) is none)
        == ((old state).unconfirmed.row(key) is none
          or (was_cut_with(key, name, programs)
            and not lists_job(backlog_in(old state, name), (key.1, key.2))))
    }
  }

  claim if not matches { vouches_for_none(old state, state) }

  // Only a matching report moves the mark that an edit flags from.
  claim machine_in(state, name).matched_through
    == if matches { was.parts_made } else { was.matched_through }

  // A trial stops counting once its program is unloaded, a fixture changes or there's an edit.
  claim every program: Program {
    machine_in(state, name).tried.has(program)
      == (was.tried.has(program) and programs.has(program) and fixtures == was.fixtures and matches)
  }

  var machine = state.machine(name)
  unapproved = programs.filter(program => not state.is_approved(program))
  if unapproved.is_empty() {
    machine.report_match()
    for program in programs {
      Program { part_number, operation, revision, .. } = program

      // It's too late to vouch for the parts that an edit has put in doubt.
      if backlog.has_job(state, name, program.job()) { continue }
      _ = state.unconfirmed.remove_range(:under((name, part_number, operation, revision)))
    }
  } else {
    record_edit(edit state, edit machine, name, unapproved, now)
    put_in_doubt(edit state, machine, name, unapproved.map(program => program.job()))
  }

  machine.set_up(programs, fixtures)
  state.machines.put(name, machine)
}

spec fn shows_match(state: State, sighting: Sighting) -> Bool {
  sighting is :readable(program) and was_entered(state, program)
}

spec fn may_be_for(sighting: Sighting, job: Job) -> Bool {
  match sighting {
    :readable(program) => program.job() == job
    :unreadable(garbled) => garbled.part_numbers.has(job.0) and garbled.operations.has(job.1)
  }
}

// Whether this is an unconfirmed part of the machine's, of a job that the program may be for.
spec fn is_left_out(state: State, name: Text, sighting: Sighting, key: UnconfirmedKey) -> Bool {
  may_be_for(sighting, (key.1, key.2)) and is_unconfirmed_at(state, name, (key.1, key.2), key)
}

pub fn is_edit(state: State, sighting: Sighting) -> Bool {
  :readable(program) = sighting else return true
  not state.is_approved(program)
}

// What a refused check-in shows can count against the machine, but never in its favor. An edit
// is recorded with the first `max_listed` of its programs.
pub fn heed_refused_check_in(
  edit state: State,
  name: Str,
  programs: [Sighting],
  fixtures: [Set<Label>?],
  now: Moment,
  max_listed: Size = max_programs,
) {
  spec was = machine_in(old state, name)
  spec matches = every sighting in programs { shows_match(old state, sighting) }

  // An edit stops the machine, and catches every part since its last matching report.
  claim if not matches {
    machine_in(state, name).edit_hold is :edited
      and every number in was.matched_through + 1..was.parts_made + 1 {
        is_caught(state, (name, number))
      }
  }

  // It also catches the left-out parts of every edited job, even one that isn't listed.
  claim every sighting in programs {
    every key: UnconfirmedKey {
      if not shows_match(old state, sighting) and is_left_out(old state, name, sighting, key) {
        is_caught_at_job(state, key)
      }
    }
  }

  // Without one, no part is put in doubt, and no hold begins or ends.
  claim identical(state.flags, old state.flags)
  claim if matches {
    identical(state.backlog, old state.backlog)
      and machine_in(state, name).edit_hold == was.edit_hold
  }

  // No trial outlasts a sign of other fixtures.
  spec keeps_fixtures = every shown in fixtures { shown is some(listed) and listed == was.fixtures }
  claim if not keeps_fixtures {
    every program: Program { not machine_in(state, name).tried.has(program) }
  }

  // If it shows just the approved setup, nothing changes.
  claim if matches and keeps_fixtures { identical(state, old state) }

  // It vouches for no part.
  claim machine_in(state, name).matched_through == was.matched_through
  claim vouches_for_none(old state, state)

  var machine = state.machine(name)
  unapproved = programs.filter(sighting => is_edit(state, sighting))
  if not unapproved.is_empty() {
    listed = unapproved.first_items(max_listed).map(sighting => sighting.recorded())
    record_edit(edit state, edit machine, name, listed, now)
    jobs = unapproved.flat_map(sighting => jobs_in_doubt(state, name, sighting))
    prove every sighting in unapproved {
      every key: UnconfirmedKey {
        if is_left_out(state, name, sighting, key) { jobs.has((key.1, key.2)) }
      }
    }

    put_in_doubt(edit state, machine, name, jobs)
    machine.set_up(listed, machine.fixtures)
    state.machines.put(name, machine)
  } else if fixtures.any(shown => shown != machine.fixtures) {
    // With nothing loaded, it can't cut until a check-in has said how it's set up.
    machine.set_up([], machine.fixtures)
    state.machines.put(name, machine)
  }
}

// The jobs whose unconfirmed parts an edit to this program reaches. A body can name too many pairs
// of a part number and an operation to list them all, so this keeps to those that have such parts.
fn jobs_in_doubt(state: State, name: Str, sighting: Sighting) -> List<Job> {
  claim every job in result { may_be_for(sighting, job) }
  claim every key: UnconfirmedKey {
    if is_left_out(state, name, sighting, key) { result.has((key.1, key.2)) }
  }

  :unreadable(garbled) = sighting else return [sighting.recorded().job()]
  var jobs = List<Job>()
  for part_number in garbled.part_numbers {
    if state.unconfirmed.count_under((name, part_number)) == 0 { continue }
    for operation in garbled.operations {
      if state.unconfirmed.count_under((name, part_number, operation)) > 0 {
        jobs.push((part_number, operation))
      }
    }
  }

  jobs
}

fn record_edit(
  edit state: State,
  edit machine: Machine,
  name: Str,
  programs: [Program],
  now: Moment,
) {
  if machine.report_edit(programs) {
    state.edits.insert((name, machine.edits), Edit { programs, reported_at: now })
  }
}

// Adds to the backlog the parts that an edit to these jobs may have spoiled.
fn put_in_doubt(edit state: State, machine: Machine, name: Str, edited: [Job]) {
  claim identical(state, State {
    ..old state,
    backlog: state.backlog,
    unconfirmed: state.unconfirmed,
  })

  claim state.backlog.differs_only_at(old state.backlog, name)
  claim vouches_for_none(old state, state) and keeps_caught(old state, state)
  claim every number in machine.matched_through + 1..machine.parts_made + 1 {
    is_caught(state, (name, number))
  }

  claim every job in edited {
    every key: UnconfirmedKey {
      if is_unconfirmed_at(old state, name, job, key) { is_caught_at_job(state, key) }
    }
  }

  claim every number: Int {
    if lists_number(backlog_in(state, name), number) {
      lists_number(backlog_in(old state, name), number)
        or machine.matched_through < number <= machine.parts_made
        or any job in edited {
          any key: UnconfirmedKey {
            key.4 == number and is_unconfirmed_at(old state, name, job, key)
          }
        }
    }
  }

  claim every job: Job {
    if lists_job(backlog_in(state, name), job) {
      lists_job(backlog_in(old state, name), job) or edited.has(job)
    }
  }

  (first, last) = (machine.matched_through + 1, machine.parts_made)
  backlog.add_numbers(edit state, name, machine.edits, first, last)

  // A report that left a program out said nothing about its parts, even if it matched.
  for job in edited { backlog.add_job(edit state, name, machine.edits, job) }
}

// What stops this machine from cutting this part, if anything does.
pub fn obstacle(state: State, name: Str, part: PartId) -> Obstacle? {
  machine = state.machine(name)
  if machine.hold() is some(hold) { return hold }
  program = state.applicable(part) else return :no_revision
  attempt = serials.next_attempt(state, part) else return :already_made
  serials.obstacle(state, part, is_rework: attempt > 1) else machine.obstacle(program)
}

// Records a part that the machine is about to cut with `revision`, or fails if it mustn't. The
// machine names the revision, since another may have come to apply after it checked in.
pub fn start_part(
  edit state: State,
  name: Str,
  id: PartId,
  revision: Str,
  now: Moment,
) -> MachineKey {
  spec told = instruction(old state, name, id)

  // A machine gets the part just if it would be told to cut it, and names the revision it'd be
  // told.
  claim succeeds
    == (told.action is :run | :make_trial
      and told.program is some(named)
      and named.revision == revision)
  claim if told.action is :load { fails Obstacle.not_loaded }
  claim if told.reason is some(reason) { fails refusal and refusal == reason }
  claim if fails { identical(state, old state) }

  // The record is of that machine, part and program, and it's a trial just if it was to be one.
  claim if succeeds {
    result.0 == name
      and state.parts.row(result) is some(made)
      and made.id == id
      and told.program is some(named)
      and made.revision == named.revision
      and made.sha256 == named.sha256
      and made.is_trial == told.needs_trial
      and made.is_trial == (told.action is :make_trial)
  }

  if obstacle(state, name, id) is some(found) { fail found }
  program = state.applicable(id) else panic("a part with no revision has an obstacle")
  if program.revision != revision { fail Obstacle.wrong_revision }

  var machine = state.machine(name)
  is_trial = machine.start_part(program)
  key: MachineKey = (name, machine.parts_made)
  part = Part {
    id,
    revision: program.revision,
    sha256: program.sha256,
    fixtures: machine.fixtures.keys(),
    is_trial,
    started_at: now,
    attempt: serials.next_attempt(state, id) else panic("a part that's made has an obstacle"),
  }

  state.unconfirmed.put(part.unconfirmed_key(name, machine.parts_made), ())
  state.parts.insert(key, part)
  state.machines.put(name, machine)
  key
}

// What stops a machine that was allowed this part, but may not have heard, from being told again.
pub fn obstacle_to_retry(state: State, key: MachineKey) -> Obstacle? {
  // The machine's next edit would flag the part.
  claim if result is none { is_since_last_match(state, key.0, key.1) }

  // The machine isn't held, unless it's for this very part.
  claim if result is none {
    machine_in(state, key.0).edit_hold is :clear
      and if machine_in(state, key.0).trial is :pending(number) { number == key.1 } else { true }
  }

  // It's the latest attempt, and the serial is neither scrapped nor held against it.
  claim if result is none {
    state.parts.row(key) is some(part)
      and not has_attempt(state, part.id, part.attempt + 1)
      and not was_scrapped(state, part.id)
      and not is_held(state, part.id, is_rework: part.attempt > 1, retried: key)
  }

  if not may_still_cut(state, key) or serials.has_later_attempt(state, key) {
    return state.machine(key.0).hold() else :already_made
  }

  part = state.part(key)
  serials.obstacle(state, part.id, is_rework: part.attempt > 1, retried: key)
}

// Whether the machine and the part's program are still as they were when it was allowed.
fn may_still_cut(state: State, key: MachineKey) -> Bool {
  (name, number) = key
  (machine, part) = (state.machine(name), state.part(key))
  program = state.applicable(part.id) else return false
  machine.matched_through < number <= machine.parts_made
    and program.revision == part.revision
    and not machine.needs_trial(program)
    and machine.trial == if part.is_trial { :pending(number) } else { :accepted }
}

pub type VerdictRefusal = not_a_pending_trial

pub fn judge_trial(edit state: State, key: MachineKey, verdict: Verdict) {
  claim succeeds == (machine_in(old state, key.0).trial == :pending(key.1))
  claim if succeeds {
    state.verdicts.row(key) == some(verdict)
      and machine_in(state, key.0).trial
        == if verdict.outcome is :accepted { :accepted } else { :rejected }
  }

  // A rejection flags the trial part, and nothing else is flagged.
  claim every part: MachineKey {
    every doubt: Doubt {
      has_doubt(state.flags, part, doubt)
        == (has_doubt(old state.flags, part, doubt)
          or (succeeds
            and verdict.outcome is :rejected
            and part == key
            and doubt is :rejected_trial))
    }
  }

  (name, number) = key
  var machine = state.machine(name)
  if machine.trial != :pending(number) { fail VerdictRefusal.not_a_pending_trial }
  machine.judge_trial(verdict.outcome is :accepted)
  state.machines.put(name, machine)
  if verdict.outcome is :rejected { flag_all(edit state.flags, [key], :rejected_trial) }
  state.verdicts.insert(key, verdict)
}

pub fn release(edit state: State, name: Str, edit_number: Int, sign_off: SignOff) {
  claim if (old state).backlog.row(name) is not none { fails ReleaseRefusal.flags_pending }

  if state.backlog.has(name) { fail ReleaseRefusal.flags_pending }
  var machine = state.machine(name)
  machine.release(edit_number)
  state.machines.put(name, machine)
  state.releases.insert((name, edit_number), sign_off)
}
