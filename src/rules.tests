// These break each rule on purpose. The routes never do, so nothing else would notice if one were
// weakened.
import ./backlog
import ./changes
import ./check_ins
import ./edits
import ./flags { Flags }
import ./machine { Machine }
import ./parts
import ./records { Decision, Edit, Part, SignOff, Verdict }
import ./scenes { checksum, loaded }
import ./schedule { Change, Schedule }
import ./state { Account }
import ./state_helpers { accept, add_change, epoch, part_id, report, sign_off, Stage, state_at }

fn part(revision: Str, is_trial: Bool) -> Part {
  Part {
    id: part_id(2),
    revision,
    sha256: checksum(revision),
    fixtures: [],
    is_trial,
    started_at: epoch,
  }
}

// Returns the name of the rule that refuses this edit, or "" if none does.
fn broken(stage: Stage, user: Str, role: Role, make_edit: fn(edit State)) -> Text {
  before = state_at(stage)
  var after = copy before, tx = saved_state.fake_tx(user, epoch, role.code)
  make_edit(edit after)
  saved_state.run_rules(before, after, edit tx)
  if tx.broken_rule is some(rule) { rule.text() } else { "" }
}

fn broken_by_mill(stage: Stage, make_edit: fn(edit State)) -> Text {
  broken(stage, "mill", :machine, make_edit)
}

fn pass_part(edit state: State, times_flagged: Int) {
  state.decisions.put(("mill", 1), [Decision { disposition: :use_as_is, times_flagged, sign_off }])
}

test "each role does only its own work" {
  rule = "each role does only its own work"
  expect broken(:edited, "eve", :engineer, state => pass_part(edit state, 1)) == rule
  expect broken(:trial_pending, "ida", :inspector, state => accept(edit state)) == ""
  expect broken_by_mill(:trial_pending, state => accept(edit state)) == rule
  expect broken_by_mill(:restored, state => edits.release(edit state, "mill", 1, sign_off)) == rule
  expect broken_by_mill(:running, state => add_change(edit state)) == rule
  expect broken(:running, "lathe", :machine, state => report(edit state, "A")) == rule
  expect broken(
    :running,
    "lathe",
    :machine,
    state => state.parts.put(("mill", 2), part("A", false)),
  ) == rule
  expect broken(
    :running,
    "mill",
    :engineer,
    state => state.parts.put(("mill", 2), part("A", false)),
  ) == rule
  account = Account { role: :inspector, key_hash: none }
  expect broken_by_mill(:running, state => state.accounts.put("mill", account)) == rule
}

test "history is only added to" {
  rule = "history is only added to"
  expect broken_by_mill(:edited, state => state.parts.remove(("mill", 1))) == rule
  expect broken_by_mill(:edited, state => state.edits.remove(("mill", 1))) == rule
  expect broken_by_mill(:edited, state => state.flags.remove(("mill", 1))) == rule
  expect broken_by_mill(:edited, state => state.flags.put(("mill", 1), Flags {})) == rule
  expect broken(:edited, "ida", :inspector, state => state.verdicts.remove(("mill", 1))) == rule
  var before = state_at(:edited), after = copy before
  _ = before.flags.update(("mill", 1), flags => flags.repeats = 1)
  expect not history_is_kept(before, after)
  job = ("bracket", "10")
  expect broken(:edited, "eve", :engineer, state => state.schedules.put(job, Schedule.new()))
    == rule
}

fn withdraw_change(edit state: State, note: Str = "") {
  _ = changes.withdraw_change(
    edit state,
    ("bracket", "10"),
    1,
    SignOff { ..sign_off, note },
    changes.Consent { flag_made_parts: true },
  )
}

test "only an engineer withdraws a change" {
  expect broken(:running, "eve", :engineer, state => withdraw_change(edit state)) == ""
  expect broken(
    :running,
    "ida",
    each(Role.inspector, :machine),
    state => withdraw_change(edit state),
  ) == "each role does only its own work"
}

test "neither a change nor its withdrawal is lost or rewritten" {
  entered = state_at(:running)
  var withdrawn = copy entered, reworded = copy entered
  withdraw_change(edit withdrawn)
  withdraw_change(edit reworded, "another reason")
  expect history_is_kept(entered, withdrawn)
  expect not history_is_kept(withdrawn, entered) and not history_is_kept(withdrawn, reworded)

  first = Change { from_serial: 1, revision: "A", sha256: checksum("A"), by: "eve", at: epoch }
  expect not changes_are_kept([first], [Change { ..first, from_serial: 2, withdrawal: sign_off }])
}

test "a part is cut with the program that applies to it" {
  expect broken_by_mill(:running, state => {
    _ = parts.start_part(edit state, "mill", part_id(2), "A", epoch)
  }) == ""

  expect broken_by_mill(:running, state => state.parts.put(("mill", 2), part("B", false)))
    == "a part is cut with the program that applies to it"

  good = part("A", false)
  bad = each(
    Part { ..good, id: part_id(0) },
    Part { ..good, revision: "B" },
    Part { ..good, sha256: checksum("A", "faster") },
  )
  expect broken_by_mill(:running, state => state.parts.put(("mill", 2), bad))
    == "a part is cut with the program that applies to it"

  // At this stage, the mill's last report didn't list revision A.
  expect broken_by_mill(:edited, state => state.parts.put(("mill", 2), good))
    == "a part is cut with the program that applies to it"
}

test "a part's record has the fixtures that its machine last reported" {
  on_chuck = Part { ..part("A", false), fixtures: ["chuck"] }
  expect broken_by_mill(:running, state => state.parts.put(("mill", 2), on_chuck))
    == "a part's record has the fixtures that its machine last reported"

  var before = state_at(:running)
  check_ins.check_in(edit before, "mill", [loaded("A")], Set.of(["chuck", "clamp"]), epoch)
  var after = copy before
  after.parts.put(("mill", 2), on_chuck)
  expect not parts_have_their_fixtures(before, after)
}

test "a machine goes no further than its trial part until that's accepted" {
  rule = "a machine goes no further than its trial part until that's accepted"
  next = part("A", each(true, false))
  expect broken_by_mill(:trial_pending, state => state.parts.put(("mill", 2), next)) == rule
  expect broken_by_mill(:trial_pending, state => state.machines.put("mill", Machine.new())) == rule
  expect broken_by_mill(:trial_pending, state => {
    _ = state.machines.update("mill", machine => machine.judge_trial(true))
  }) == rule
}

test "an edit stops a machine until it's released" {
  rule = "an edit stops a machine until it's released"
  unheld = Edit { programs: [], reported_at: epoch }
  expect broken_by_mill(:running, state => state.edits.put(("mill", 1), unheld)) == rule
  expect broken_by_mill(:restored, state => {
    _ = state.machines.update("mill", machine => machine.release(1))
  }) == rule

  // The rule on trials would refuse this part first, so this asks the rule itself.
  before = state_at(:restored)
  var after = copy before
  after.parts.put(("mill", 2), part("A", false))
  expect not edits_hold_machines(before, after)
}

test "a machine isn't freed with flags pending, and a free one is given none" {
  rule = "an edit stops a machine until it's released"
  expect broken_by_mill(:running, state => backlog.add_numbers(edit state, "mill", 1, 1, 1)) == rule

  var before = state_at(:restored), after = copy before
  edits.release(edit after, "mill", 1, sign_off)
  expect edits_hold_machines(before, after)
  backlog.add_numbers(edit before, "mill", 1, 1, 1)
  backlog.add_numbers(edit after, "mill", 1, 1, 1)
  expect not edits_hold_machines(before, after)
}

test "a part after a fixture change can't skip its trial" {
  var before = state_at(:running)
  check_ins.check_in(edit before, "mill", [loaded("A")], Set.of(["chuck"]), epoch)
  var after = copy before
  after.parts.put(("mill", 2), part("A", false))
  expect not trials_hold_machines(before, after)
}

test "each part is counted" {
  expect broken_by_mill(:running, state => state.parts.put(("mill", 2), part("A", false)))
    == "each part is counted"
}

test "a decision covers only the doubts that its inspector saw" {
  rule = "a decision covers only the doubts that its inspector saw"
  expect broken(:edited, "ida", :inspector, state => pass_part(edit state, 1)) == ""
  expect broken(:edited, "ida", :inspector, state => pass_part(edit state, 2)) == rule
  expect broken(:running, "ida", :inspector, state => pass_part(edit state, each(0, 1))) == rule

  // Nor can one be made again once its count is out of date.
  var before = state_at(:edited)
  pass_part(edit before, 1)
  _ = before.flags.update(("mill", 1), flags => flags.repeats = 1)
  var after = copy before
  _ = after.decisions.update(("mill", 1), all => all.push(all[0]))
  expect not decisions_cover_what_was_seen(before, after)
}

test "a decision is never lost or rewritten" {
  var before = state_at(:edited), after = copy before
  pass_part(edit before, 1)
  expect not history_is_kept(before, after)
  pass_part(edit after, 2)
  expect not history_is_kept(before, after)
}
