// How a serial stands. That's one piece of a part number, with its records at every operation.
import ./backlog
import ./machine { Obstacle }
import ./names { PartId }
import ./records { MachineKey }
import ./state { State }

pub type Standing = free | on_hold | scrapped

fn records_of(state: State, id: PartId) -> List<MachineKey> {
  state.parts.all_by(it => it.serial).under((id.part_number, id.serial)).keys()
}

pub fn is_scrapped(state: State, id: PartId) -> Bool {
  records_of(state, id).any(key => {
    state.decisions.read(key, all => all.any(decision => decision.disposition is :scrap)) == true
  })
}

// Whether the record is flagged, and no decision has named its present count.
fn is_undecided(state: State, key: MachineKey) -> Bool {
  times = state.flags_of(key).times_flagged()
  times > 0
    and state.decisions.read(key, all => all.any(decision => decision.times_flagged == times))
      != true
}

pub fn is_open(state: State, key: MachineKey) -> Bool {
  is_undecided(state, key) and state.parts.read(key, part => is_scrapped(state, part.id)) == false
}

fn is_in_doubt(state: State, key: MachineKey) -> Bool {
  is_undecided(state, key) or backlog.has_flag_to_come(state, key)
}

fn lacks_verdict(state: State, key: MachineKey) -> Bool {
  state.parts.read(key, part => part.is_trial) == true and not state.verdicts.has(key)
}

pub fn has_later_attempt(state: State, key: MachineKey) -> Bool {
  state.parts.read(key, part => state.find_part(part.id, part.attempt + 1) is not none) == true
}

fn awaits_rework(state: State, key: MachineKey) -> Bool {
  state.decisions.read(key, all => all.last()?.disposition == :rework) == true
    and not has_later_attempt(state, key)
}

// The attempt that a new cut of this part would be, or none if it's already made.
pub fn next_attempt(state: State, id: PartId) -> Int? {
  all = state.parts.all_by(it => it.at_operation)
  attempts = all.under((id.part_number, id.operation, id.serial)).keys()
  if attempts.is_empty() { return 1 }
  state.part(try attempts.first_where(key => awaits_rework(state, key))).attempt + 1
}

// What the serial's records have against a cut. `retried` is the cut's own record, if it's asked
// for again. That doesn't wait for its own verdict, but an order to rework it is for a new cut.
pub fn obstacle(
  state: State,
  id: PartId,
  is_rework: Bool,
  retried: MachineKey? = none,
) -> Obstacle? {
  if is_scrapped(state, id) { return :scrapped }
  is_held = records_of(state, id).any(key => {
    is_in_doubt(state, key)
      or (lacks_verdict(state, key) and retried != key)
      or (awaits_rework(state, key) and (not is_rework or retried == key))
  })

  if is_held { :part_on_hold } else { none }
}

pub fn standing(state: State, id: PartId) -> Standing {
  match obstacle(state, id, is_rework: false) {
    none => :free
    some(:scrapped) => :scrapped
    some(_) => :on_hold
  }
}
