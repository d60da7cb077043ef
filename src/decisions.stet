// An inspector's decision on what becomes of some doubtful parts.
import json { Json }
import ./names { PartId }
import ./records { Decision, Disposition, MachineKey, SignOff }
import ./serials
import ./state { State }

// A record as the inspector saw it, so that a late decision can't cover a newer doubt.
pub data Seen is Json { part: PartId, attempt: Int = 1, times_flagged: Int }

pub table Reason   | status: u16 | meaning: Str {
  not_found        | 404         | "has no such record"
  scrapped         | 409         | "has been scrapped"
  not_doubtful     | 409         | "has no flag"
  flags_changed    | 409         | "has been flagged another number of times"
  already_reworked | 409         | "has already been reworked"
}

pub data Refusal { seen: Seen, reason: Reason }

fn record_to_decide(state: State, seen: Seen, disposition: Disposition) -> MachineKey {
  (key, _) = state.find_part(seen.part, seen.attempt) else fail Refusal { seen, reason: :not_found }
  if serials.is_scrapped(state, seen.part) { fail Refusal { seen, reason: :scrapped } }
  times_flagged = state.flags_of(key).times_flagged()
  if times_flagged == 0 { fail Refusal { seen, reason: :not_doubtful } }
  if times_flagged != seen.times_flagged { fail Refusal { seen, reason: :flags_changed } }
  if disposition is :rework and serials.has_later_attempt(state, key) {
    fail Refusal { seen, reason: :already_reworked }
  }

  key
}

// Judges every entry before it decides any, and returns their records in the same order.
pub fn add(
  edit state: State,
  entries: [Seen],
  disposition: Disposition,
  sign_off: SignOff,
) -> List<MachineKey> {
  keys = entries.map(seen => record_to_decide(state, seen, disposition))
  for at, key in keys {
    decision = Decision { disposition, times_flagged: entries[at].times_flagged, sign_off }
    state.decisions.put(key, state.decisions_on(key) + [decision])
  }

  keys
}
