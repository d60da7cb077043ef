import server/saved_state
import ./state_helpers { epoch, state_at }

test "a part that was unconfirmed before the upgrade is listed under its own revision after it" {
  var before = state_at(:running)
  old_key = with_unknown_revision(("mill", "bracket", "10", 1)) else panic("every key is upgraded")
  before.unconfirmed.clear()
  before.unconfirmed.put(old_key, ())

  var after = copy before, tx = saved_state.fake_tx("", epoch, 0)
  fill_in_revision(edit after, old_key)
  expect after.unconfirmed.keys_in(:all) == [("mill", "bracket", "10", "A", 1)]
  saved_state.run_rules(before, after, edit tx)
  expect tx.broken_rule is none
}
