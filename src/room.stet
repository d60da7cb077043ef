// A service that's full stops any task that needs much memory, and skips its `catch` blocks.
import error
import tasks

// Runs `work` so that being stopped is a 5xx, which the caller can recover from.
pub fn attempt<R: Copy + Owned>(work: concurrent fn() -> R fails error.Error) -> R {
  tasks.isolated(count_frozen: false, work) catch tasks.StopReport(stop) {
    failure = if stop.reason is :memory {
      error.new(507, "{stop.reason}", code: "memory")
    } else {
      error.new(500, "{stop.reason}")
    }

    fail if stop.had_side_effect { failure.as_partly_done() } else { failure }
  }
}

// Whether the service failed, as for lack of room, and didn't refuse what it was asked.
pub fn is_services_fault(failure: error.Error) -> Bool { failure.status >= 500 }
