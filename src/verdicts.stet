// An inspector's verdict on a trial part.
import ./flags { Doubt, flag_all, has_doubt }
import ./records { MachineKey, Verdict }
import ./state { machine_in, State }

pub type VerdictRefusal = not_a_pending_trial

pub fn judge_trial(edit state: State, key: MachineKey, verdict: Verdict) {
  claim succeeds == (machine_in(old state, key.0).trial == :pending(key.1))
  claim if succeeds {
    state.verdicts.row(key) == some(verdict)
      and machine_in(state, key.0).trial
        == if verdict.outcome is :accepted { :accepted } else { :rejected }
  }

  // A rejection flags the trial part, and nothing else is flagged.
  claim every part: MachineKey {
    every doubt: Doubt {
      has_doubt(state.flags, part, doubt)
        == (has_doubt(old state.flags, part, doubt)
          or (succeeds
            and verdict.outcome is :rejected
            and part == key
            and doubt is :rejected_trial))
    }
  }

  (name, number) = key
  var machine = state.machine(name)
  if machine.trial != :pending(number) { fail VerdictRefusal.not_a_pending_trial }
  machine.judge_trial(verdict.outcome is :accepted)
  state.machines.put(name, machine)
  if verdict.outcome is :rejected { flag_all(edit state.flags, [key], :rejected_trial) }
  state.verdicts.insert(key, verdict)
}
