// Everything that can happen in the shop, each as one change to the State.
import ./names { Job }
import ./schedule { Change, Schedule }
import ./state { State }

pub fn change_program(edit state: State, job: Job, change: Change) {
  var schedule = state.schedules.get(job) else Schedule.new()
  schedule.add(change)
  state.schedules.put(job, schedule)
}
