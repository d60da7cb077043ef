// An inspector's decision on what becomes of some doubtful parts.
import json { Json }
import ./flags { times_flagged_in }
import ./names { PartId }
import ./records { Decision, Disposition, MachineKey, SignOff }
import ./serials { has_attempt, was_scrapped }
import ./state { decisions_in, State }

// A record as the inspector saw it, so that a late decision can't cover a newer doubt.
pub data Seen is Json { part: PartId, attempt: Int = 1, times_flagged: Int }

pub table Reason   | status: u16 | meaning: Str {
  not_found        | 404         | "has no such record"
  scrapped         | 409         | "has been scrapped"
  not_doubtful     | 409         | "has no flag"
  flags_changed    | 409         | "has been flagged another number of times"
  already_reworked | 409         | "has already been reworked"
}

pub data Refusal { seen: Seen, reason: Reason }

spec fn is_record(state: State, key: MachineKey, seen: Seen) -> Bool {
  state.parts.row(key) is some(part) and part.id == seen.part and part.attempt == seen.attempt
}

// Whether the entry names this record as it is, and it may be given this decision.
spec fn is_good(state: State, key: MachineKey, seen: Seen, disposition: Disposition) -> Bool {
  is_record(state, key, seen)
    and not was_scrapped(state, seen.part)
    and 0 < times_flagged_in(state.flags, key) == seen.times_flagged
    and not (disposition is :rework and has_attempt(state, seen.part, seen.attempt + 1))
}

fn record_to_decide(state: State, seen: Seen, disposition: Disposition) -> MachineKey {
  claim if succeeds { is_good(state, result, seen, disposition) }
  claim if fails {
    every key: MachineKey { not is_good(state, key, seen, disposition) }
  }

  (key, _) = state.find_part(seen.part, seen.attempt) else fail Refusal { seen, reason: :not_found }
  if serials.is_scrapped(state, seen.part) { fail Refusal { seen, reason: :scrapped } }
  times_flagged = state.flags_of(key).times_flagged()
  if times_flagged == 0 { fail Refusal { seen, reason: :not_doubtful } }
  if times_flagged != seen.times_flagged { fail Refusal { seen, reason: :flags_changed } }
  if disposition is :rework and serials.has_later_attempt(state, key) {
    fail Refusal { seen, reason: :already_reworked }
  }

  key
}

// Judges every entry before it decides any, and returns their records in the same order.
pub fn add(
  edit state: State,
  entries: [Seen],
  disposition: Disposition,
  sign_off: SignOff,
) -> List<MachineKey> {
  claim identical(state, State { ..old state, decisions: state.decisions })
  claim if fails { identical(state, old state) }

  // It's taken just if every entry is good.
  claim if fails {
    any seen in entries {
      every key: MachineKey { not is_good(old state, key, seen, disposition) }
    }
  }

  claim if succeeds {
    result.size == entries.size
      and every at in 0..entries.size { is_good(old state, result[at], entries[at], disposition) }
  }

  // It's then the latest decision of each record that it names, and no other record gets it.
  claim if succeeds {
    every key: MachineKey {
      if result.has(key) {
        decisions_in(state, key).last() is some(latest)
          and latest.disposition == disposition
          and latest.sign_off == sign_off
      } else {
        state.decisions.row(key) == (old state).decisions.row(key)
      }
    }
  }

  keys = entries.map(seen => record_to_decide(state, seen, disposition))
  for at, key in keys {
    decision = Decision { disposition, times_flagged: entries[at].times_flagged, sign_off }
    state.decisions.put(key, state.decisions_on(key) + [decision])
  }

  keys
}
