// What a machine is told when it checks in. The claims of `parts.start_part` keep that true.
import json { Json }
import ./machine { Obstacle }
import ./names { PartId, Program }
import ./parts
import ./serials { is_held, is_made, was_cut, was_scrapped }
import ./state { machine_in, State }

pub type Action = run | make_trial | load | stop | idle

// `program` is the one that applies to the next part, and `reason` says why the machine has to
// stop.
pub data Instruction { action: Action, reason: Obstacle?, program: Program?, needs_trial: Bool }
pub Instruction is Json { writes_null = true }

spec fn reason_to_stop(state: State, name: Text, next: PartId?) -> Obstacle? {
  machine = machine_in(state, name)
  if machine.edit_hold is not :clear { return :unapproved_edit }
  if machine.trial is :pending(_) { return :trial_pending }
  part = try next
  if state.applicable(part) is none { return :no_revision }
  if is_made(state, part) { return :already_made }
  if was_scrapped(state, part) { return :scrapped }
  if is_held(state, part, is_rework: was_cut(state, part), retried: none) { return :part_on_hold }
  if machine.parts_made >= machine.matched_through + 1_000 { :check_in_due } else { none }
}

pub fn instruction(state: State, name: Str, next: PartId?) -> Instruction {
  claim result.program == if next is some(id) { state.applicable(id) } else { none }
  claim result.needs_trial
    == (result.program is some(named) and not machine_in(state, name).tried.has(named))

  // A machine is only kept from its next part for a reason that's true.
  claim result.reason == reason_to_stop(state, name, next)
  claim (result.action is :stop) == (result.reason is not none)
  claim if result.action is not :stop {
    (result.action is :idle) == (next is none)
      and (result.action is :load)
        == (result.program is some(named) and not machine_in(state, name).programs.has(named))
  }

  machine = state.machine(name)
  part = next else {
    reason = machine.hold()
    action: Action = if reason is none { :idle } else { :stop }
    return Instruction { action, reason, program: none, needs_trial: false }
  }

  program = state.applicable(part)
  needs_trial = program is some(found) and machine.needs_trial(found)
  obstacle = parts.obstacle(state, name, part)
  action: Action = match obstacle {
    none => if needs_trial { :make_trial } else { :run }
    some(:not_loaded) => :load
    some(_) => :stop
  }

  Instruction {
    action,
    reason: if action is :stop { obstacle } else { none },
    program,
    needs_trial,
  }
}
