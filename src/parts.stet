// Whether a machine may cut a part, and the record that's made when it does.
import ./edits { is_since_last_match }
import ./instructions { instruction }
import ./machine { Obstacle }
import ./names { PartId }
import ./records { MachineKey, Part }
import ./serials { has_attempt, is_held, was_scrapped }
import ./state { machine_in, State }
import ./unconfirmed { unconfirmed_key }

// What stops this machine from cutting this part, if anything does.
pub fn obstacle(state: State, name: Str, part: PartId) -> Obstacle? {
  machine = state.machine(name)
  if machine.hold() is some(hold) { return hold }
  program = state.applicable(part) else return :no_revision
  attempt = serials.next_attempt(state, part) else return :already_made
  serials.obstacle(state, part, is_rework: attempt > 1) else machine.obstacle(program)
}

// Records a part that the machine is about to cut with `revision`, or fails if it mustn't. The
// machine names the revision, since another may have come to apply after it checked in.
pub fn start_part(
  edit state: State,
  name: Str,
  id: PartId,
  revision: Str,
  now: Moment,
) -> MachineKey {
  spec told = instruction(old state, name, id)

  // A machine gets the part just if it would be told to cut it, and names the revision it'd be
  // told.
  claim succeeds
    == (told.action is :run | :make_trial
      and told.program is some(named)
      and named.revision == revision)
  claim if told.action is :load { fails Obstacle.not_loaded }
  claim if told.reason is some(reason) { fails refusal and refusal == reason }
  claim if fails { identical(state, old state) }

  // The record is of that machine, part and program, and it's a trial just if it was to be one.
  claim if succeeds {
    result.0 == name
      and state.parts.row(result) is some(made)
      and made.id == id
      and told.program is some(named)
      and made.revision == named.revision
      and made.sha256 == named.sha256
      and made.is_trial == told.needs_trial
      and made.is_trial == (told.action is :make_trial)
  }

  if obstacle(state, name, id) is some(found) { fail found }
  program = state.applicable(id) else panic("a part with no revision has an obstacle")
  if program.revision != revision { fail Obstacle.wrong_revision }

  var machine = state.machine(name)
  is_trial = machine.start_part(program)
  key: MachineKey = (name, machine.parts_made)
  part = Part {
    id,
    revision: program.revision,
    sha256: program.sha256,
    fixtures: machine.fixtures.keys(),
    is_trial,
    started_at: now,
    attempt: serials.next_attempt(state, id) else panic("a part that's made has an obstacle"),
  }

  state.unconfirmed.put(unconfirmed_key(part, name, machine.parts_made), ())
  state.parts.insert(key, part)
  state.machines.put(name, machine)
  key
}

// What stops a machine that was allowed this part, but may not have heard, from being told again.
pub fn obstacle_to_retry(state: State, key: MachineKey) -> Obstacle? {
  // The machine's next edit would flag the part.
  claim if result is none { is_since_last_match(state, key.0, key.1) }

  // The machine isn't held, unless it's for this very part.
  claim if result is none {
    machine_in(state, key.0).edit_hold is :clear
      and if machine_in(state, key.0).trial is :pending(number) { number == key.1 } else { true }
  }

  // It's the latest attempt, and the serial is neither scrapped nor held against it.
  claim if result is none {
    state.parts.row(key) is some(part)
      and not has_attempt(state, part.id, part.attempt + 1)
      and not was_scrapped(state, part.id)
      and not is_held(state, part.id, is_rework: part.attempt > 1, retried: key)
  }

  if not stands_as_when_allowed(state, key) or serials.has_later_attempt(state, key) {
    return state.machine(key.0).hold() else :already_made
  }

  part = state.part(key)
  serials.obstacle(state, part.id, is_rework: part.attempt > 1, retried: key)
}

// Whether the machine and the part's program are still as they were when it was allowed.
fn stands_as_when_allowed(state: State, key: MachineKey) -> Bool {
  (name, number) = key
  (machine, part) = (state.machine(name), state.part(key))
  program = state.applicable(part.id) else return false
  machine.matched_through < number <= machine.parts_made
    and program.revision == part.revision
    and not machine.needs_trial(program)
    and machine.trial == if part.is_trial { :pending(number) } else { :accepted }
}
