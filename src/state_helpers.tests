// Helpers for the tests that work on a State or on plain values, with no server.
import ./backlog
import ./changes
import ./check_ins
import ./names { PartId }
import ./parts
import ./records { SignOff, Verdict }
import ./scenes { checksum, loaded }
import ./schedule { Change }
import ./state { State }
import ./verdicts

pub const epoch = Moment.epoch()
pub const sign_off = SignOff { by: "ida", at: epoch, note: "" }

pub fn part_id(serial: Int, operation: Str = "10") -> PartId {
  PartId { part_number: "bracket", operation, serial }
}

pub fn add_change(edit state: State, operation: Str = "10", from_serial: Int = 1) {
  change = Change { from_serial, revision: "A", sha256: checksum("A"), by: "eve", at: epoch }
  _ = changes.change_program(edit state, ("bracket", operation), change, changes.Consent {})
}

pub fn flag_the_rest(edit state: State) {
  while state.backlog.has("mill") { backlog.flag_batch(edit state, "mill") }
}

pub fn report(edit state: State, revision: Str) {
  check_ins.check_in(edit state, "mill", [loaded(revision)], Set(), epoch)
  flag_the_rest(edit state)
}

pub fn accept(edit state: State, number: Int = 1) {
  verdicts.judge_trial(edit state, ("mill", number), Verdict { outcome: :accepted, sign_off })
}

// The mill has cut one part, and each stage goes on from the one before.
pub type Stage = trial_pending | running | edited | restored

pub fn state_at(stage: Stage) -> State {
  var state = State {}
  add_change(edit state)
  report(edit state, "A")
  _ = parts.start_part(edit state, "mill", part_id(1), "A", epoch)
  if Int(stage) >= Int(Stage.running) { accept(edit state) }
  if Int(stage) >= Int(Stage.edited) { report(edit state, "Z") }
  if stage is :restored { report(edit state, "A") }
  state
}
