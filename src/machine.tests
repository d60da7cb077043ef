fn program(operation: Label, revision: Label) -> Program {
  Program { part_number: "bracket", operation, revision, sha256: "0".repeat(64) }
}

const rough_a = program("10", "A")
const rough_b = program("10", "B")
const finish_a = program("20", "A")
const all_programs: List<Program> = [rough_a, rough_b, finish_a]

fn fixtures(names: [Label]) -> Set<Label> { Set.of(names) }

fn Machine.pass_trial(edit self, with_program: Program) {
  expect @start_part(with_program)
  @judge_trial(true)
}

fn running_machine() -> Machine {
  var machine = Machine.new()
  machine.set_up(all_programs, fixtures(["vise", "clamp"]))
  for each in [rough_a, finish_a] { machine.pass_trial(each) }
  machine
}

test "a machine's first part is a trial, and it waits there" {
  var machine = Machine.new()
  expect machine.start_part(rough_a) fails :not_loaded
  machine.set_up(all_programs, fixtures([]))
  expect machine.start_part(rough_a)
  for each in all_programs { expect machine.start_part(each) fails :trial_pending }

  machine.set_up([], fixtures(["vise"]))
  expect machine.hold() == :trial_pending
}

test "a machine alternates between tried jobs, with its fixtures listed in any order" {
  var machine = running_machine()
  machine.set_up(all_programs.reversed(), fixtures(["clamp", "vise", "clamp"]))
  for each in [rough_a, finish_a, rough_a] { expect not machine.start_part(each) }
}

test "each revision change takes a trial, even a change back" {
  var machine = running_machine()
  for each in [rough_b, rough_a] { machine.pass_trial(each) }
  expect not machine.needs_trial(finish_a)
}

test "a fixture change takes a trial, even if it's undone before the next part" {
  var machine = running_machine()
  machine.set_up(all_programs, fixtures(["vise"]))
  machine.set_up(all_programs, fixtures(["vise", "clamp"]))
  expect all_programs.all(each => machine.needs_trial(each))
}

test "accepting a trial doesn't cover fixtures that were changed while it waited" {
  var machine = running_machine()
  expect machine.start_part(rough_b)
  machine.set_up(all_programs, fixtures(["chuck"]))
  machine.judge_trial(true)
  expect machine.start_part(rough_b)
}

test "a program that's unloaded and loaded again takes a trial" {
  var machine = running_machine()
  machine.set_up([finish_a], fixtures(["vise", "clamp"]))
  machine.set_up(all_programs, fixtures(["vise", "clamp"]))
  expect machine.needs_trial(rough_a) and not machine.needs_trial(finish_a)
}

test "after a rejected trial, only another trial can be cut" {
  var machine = running_machine()
  expect machine.start_part(rough_b)
  machine.judge_trial(false)
  expect machine.hold() is none and all_programs.all(each => machine.needs_trial(each))
}

test "a machine has to report again after 1,000 parts" {
  var machine = running_machine()
  machine.report_match()
  for _ in 0..1_000 { _ = machine.start_part(rough_a) }
  expect machine.start_part(rough_a) fails :check_in_due
  machine.report_match()
  expect not machine.start_part(rough_a)
}
