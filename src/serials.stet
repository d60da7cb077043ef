// How a serial stands. That's one piece of a part number, with its records at every operation.
import ./backlog { is_caught_unflagged }
import ./flags { times_flagged_in }
import ./machine { Obstacle }
import ./names { PartId }
import ./records { Attempt, MachineKey }
import ./state { decisions_in, State }

pub type Standing = free | on_hold | scrapped

pub spec fn is_of_serial(state: State, key: MachineKey, id: PartId) -> Bool {
  state.parts.row(key) is some(part)
    and part.id.part_number == id.part_number
    and part.id.serial == id.serial
}

pub spec fn is_cut_of(state: State, key: MachineKey, id: PartId) -> Bool {
  state.parts.row(key) is some(part) and part.id == id
}

pub spec fn has_attempt(state: State, id: PartId, attempt: Int) -> Bool {
  any key: MachineKey {
    state.parts.row(key) is some(part) and part.id == id and part.attempt == attempt
  }
}

pub spec fn was_cut(state: State, id: PartId) -> Bool {
  any key: MachineKey { is_cut_of(state, key, id) }
}

pub spec fn was_scrapped(state: State, id: PartId) -> Bool {
  any key: MachineKey {
    is_of_serial(state, key, id)
      and any decision in decisions_in(state, key) { decision.disposition is :scrap }
  }
}

spec fn has_unseen_flag(state: State, key: MachineKey) -> Bool {
  times = times_flagged_in(state.flags, key)
  times > 0 and every decision in decisions_in(state, key) { decision.times_flagged != times }
}

pub spec fn has_standing_order(state: State, key: MachineKey) -> Bool {
  decisions_in(state, key).last()?.disposition == :rework
    and state.parts.row(key) is some(part)
    and not has_attempt(state, part.id, part.attempt + 1)
}

// Whether a record of the serial keeps this cut waiting.
pub spec fn is_held(state: State, id: PartId, is_rework: Bool, retried: MachineKey?) -> Bool {
  any key: MachineKey {
    is_of_serial(state, key, id)
      and (has_unseen_flag(state, key)
        or is_caught_unflagged(state, key)
        or (state.parts.row(key)?.is_trial == true
          and state.verdicts.row(key) is none
          and retried != key)
        or (has_standing_order(state, key) and (not is_rework or retried == key)))
  }
}

fn records_of(state: State, id: PartId) -> List<MachineKey> {
  claim every key: MachineKey { result.has(key) == is_of_serial(state, key, id) }

  state.parts.all_by(it => it.serial).under((id.part_number, id.serial)).keys()
}

fn attempts_at(state: State, id: PartId) -> List<MachineKey> {
  claim every key: MachineKey { result.has(key) == is_cut_of(state, key, id) }

  state.parts.all_by(it => it.at_operation).under((id.part_number, id.operation, id.serial)).keys()
}

pub fn is_scrapped(state: State, id: PartId) -> Bool {
  claim result == was_scrapped(state, id)

  records_of(state, id).any(key => {
    state.decisions.read(key, all => all.any(decision => decision.disposition is :scrap)) == true
  })
}

// Whether the record is flagged, and no decision has named its present count.
fn is_undecided(state: State, key: MachineKey) -> Bool {
  claim result == has_unseen_flag(state, key)

  times = state.flags_of(key).times_flagged()
  times > 0
    and state.decisions.read(key, all => all.any(decision => decision.times_flagged == times))
      != true
}

pub fn is_open(state: State, key: MachineKey) -> Bool {
  claim result
    == (has_unseen_flag(state, key)
      and state.parts.row(key) is some(part)
      and not was_scrapped(state, part.id))

  is_undecided(state, key) and state.parts.read(key, part => is_scrapped(state, part.id)) == false
}

fn lacks_verdict(state: State, key: MachineKey) -> Bool {
  state.parts.read(key, part => part.is_trial) == true and not state.verdicts.has(key)
}

pub fn has_later_attempt(state: State, key: MachineKey) -> Bool {
  claim result
    == (state.parts.row(key) is some(part) and has_attempt(state, part.id, part.attempt + 1))

  state.parts.read(key, part => state.find_part(part.id, part.attempt + 1) is not none) == true
}

fn awaits_rework(state: State, key: MachineKey) -> Bool {
  claim if state.parts.row(key) is not none { result == has_standing_order(state, key) }

  state.decisions.read(key, all => all.last()?.disposition == :rework) == true
    and not has_later_attempt(state, key)
}

// Whether the operation has been cut, and no order to rework it is waiting.
pub spec fn is_made(state: State, id: PartId) -> Bool {
  was_cut(state, id) and every key: MachineKey {
    not (is_cut_of(state, key, id) and has_standing_order(state, key))
  }
}

// Whether this attempt is the first, or else comes right after one whose rework is waiting.
pub spec fn is_due(state: State, id: PartId, attempt: Int) -> Bool {
  if attempt == 1 { return not was_cut(state, id) }
  any key: MachineKey {
    is_cut_of(state, key, id)
      and has_standing_order(state, key)
      and state.parts.row(key)?.attempt == attempt - 1
  }
}

// The attempt that a new cut of this part would be, or none if it's already made.
pub fn next_attempt(state: State, id: PartId) -> Attempt? {
  claim (result is none) == is_made(state, id)
  claim if result is some(attempt) {
    is_due(state, id, attempt) and (attempt > 1) == was_cut(state, id)
  }

  attempts = attempts_at(state, id)
  if attempts.is_empty() { return 1 }
  state.part(try attempts.first_where(key => awaits_rework(state, key))).attempt + 1
}

// What the serial's records have against a cut. `retried` is the cut's own record, if it's asked
// for again. That doesn't wait for its own verdict, but an order to rework it is for a new cut.
pub fn obstacle(
  state: State,
  id: PartId,
  is_rework: Bool,
  retried: MachineKey? = none,
) -> Obstacle? {
  claim result
    == if was_scrapped(state, id) {
      some(Obstacle.scrapped)
    } else if is_held(state, id, is_rework, retried) {
      some(Obstacle.part_on_hold)
    } else {
      none
    }

  if is_scrapped(state, id) { return :scrapped }
  must_wait = records_of(state, id).any(key => {
    is_undecided(state, key)
      or backlog.has_flag_to_come(state, key)
      or (lacks_verdict(state, key) and retried != key)
      or (awaits_rework(state, key) and (not is_rework or retried == key))
  })

  if must_wait { :part_on_hold } else { none }
}

pub fn standing(state: State, id: PartId) -> Standing {
  claim (result is :scrapped) == was_scrapped(state, id)
  claim (result is :free) == not (was_scrapped(state, id) or is_held(state, id, false, none))

  match obstacle(state, id, is_rework: false) {
    none => :free
    some(:scrapped) => :scrapped
    some(_) => :on_hold
  }
}
