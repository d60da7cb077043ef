import ./check_ins
import ./edits
import ./parts
import ./refused_check_ins
import ./scenes { loaded }
import ./state_helpers { accept, add_change, epoch, flag_the_rest, part_id, sign_off }

table Operation | label: Str {
  first         | "1"
  second        | "10"
  third         | "2"
}

type Count = Int where 1 <= it <= 12
type Operations = List<Operation> where it.size <= 3

type Step =
  | cut_parts(Operation, Count)
  | report(Operations)
  | report_edit(Operations, is_refused: Bool)
  | release
  | flag(Count)

fn take_step(edit state: State, step: Step) {
  match step {
    :cut_parts(operation, count) => if state.machine("mill").hold() is none {
      take_step(edit state, :report([operation]))
      for _ in 0..count {
        serial = state.machine("mill").parts_made
        id = part_id(serial, operation.label)
        (_, number) = parts.start_part(edit state, "mill", id, "A", epoch)
        accept(edit state, number) catch _ {}
      }
    }
    :report(kept) =>
      check_ins.check_in(edit state, "mill", kept.map(it => loaded("A", it.label)), Set(), epoch)
    :report_edit(edited, is_refused) => {
      programs = edited.map(it => loaded("A", it.label, "faster"))
      if is_refused {
        _ = refused_check_ins.heed(edit state, "mill", programs.map(it => :readable(it)), [], epoch)
      } else {
        check_ins.check_in(edit state, "mill", programs, Set(), epoch)
      }
    }
    :release => edits.release(edit state, "mill", state.machine("mill").edits, sign_off) catch _ {}
    :flag(limit) => flag_batch(edit state, "mill", limit)
  }
}

type Steps = List<Step> where 30 <= it.size <= 80

// src/model.tests says which flags are right when they're saved at once.
test "flags that come late, and in small batches, are those that would have come at once" (
  steps: Steps,
) {
  var late = State {}
  for operation in Operation.all { add_change(edit late, operation.label, from_serial: 0) }

  var prompt = copy late
  for step in steps {
    is_pending = late.backlog.has("mill")
    take_step(edit late, step)
    if not (step is :release and is_pending) { take_step(edit prompt, step) }
    flag_the_rest(edit prompt)

    var caught_up = copy late
    flag_the_rest(edit caught_up)
    expect caught_up.flags.all().to_list() == prompt.flags.all().to_list()
    for key in late.parts.keys_in(:all) {
      expect has_flag_to_come(late, key) == (late.flags_of(key) != prompt.flags_of(key))
    }

    expect late.machine("mill").edit_hold == prompt.machine("mill").edit_hold
  }
}
