// Works off the backlog of flags: right after an edit's report, at the start, and then for as long
// as any is left.
import tasks
import server/rules
import ./backlog
import ./room
import ./state { database }

// If there's no room, the rest stay in the backlog.
pub fn flag_parts_of(name: Str) {
  while database.state().backlog.has(name) {
    room.attempt(() => database.change(rules.no_caller(), (state, tx) => {
      tx.allow_when_full()
      backlog.flag_batch(edit state, name)
    })) catch failure {
      Log.line("the parts that {name} put in doubt aren't all flagged yet: {failure}")
      return
    }
  }
}

pub fn flag_all_parts() {
  for name in database.state().backlog.keys_in(:all) { flag_parts_of(name) }
}

pub fn keep_trying() {
  while tasks.sleep(10s) is :woke { flag_all_parts() }
}
