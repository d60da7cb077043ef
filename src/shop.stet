// Everything that can happen in the shop, each as one change to the State.
import ./machine { Obstacle }
import ./names { Job, Label, PartId, Program }
import ./schedule { Change, Schedule }
import ./state { State }

pub fn change_program(edit state: State, job: Job, change: Change) {
  var schedule = state.schedules.get(job) else Schedule.new()
  schedule.add(change)
  state.schedules.put(job, schedule)
}

pub fn check_in(edit state: State, name: Str, programs: [Program], fixtures: Set<Label>) {
  var machine = state.machine(name)
  machine.set_up(programs, fixtures)
  state.machines.put(name, machine)
}

// What stops this machine from cutting this part, if anything does.
pub fn obstacle(state: State, name: Str, part: PartId) -> Obstacle? {
  machine = state.machine(name)
  if machine.hold() is some(hold) { return hold }
  program = state.applicable(part) else return :no_revision
  machine.obstacle(program)
}
