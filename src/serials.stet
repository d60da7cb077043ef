// How a serial stands. That's one piece of a part number, with its records at every operation.
import ./backlog
import ./machine { Obstacle }
import ./names { PartId }
import ./records { MachineKey }
import ./state { State }

pub type Standing = free | on_hold | scrapped

fn records_of(state: State, id: PartId) -> List<MachineKey> {
  state.parts.all_by(it => it.serial).under((id.part_number, id.serial)).keys()
}

pub fn is_scrapped(state: State, id: PartId) -> Bool {
  records_of(state, id).any(key => {
    state.decisions.read(key, all => all.any(decision => decision.disposition is :scrap)) == true
  })
}

// Whether the record is flagged, and no decision has named its present count. It's *open* unless
// its serial is scrapped.
pub fn is_undecided(state: State, key: MachineKey) -> Bool {
  times = state.flags_of(key).times_flagged()
  times > 0
    and state.decisions.read(key, all => all.any(decision => decision.times_flagged == times))
      != true
}

fn is_in_doubt(state: State, key: MachineKey) -> Bool {
  is_undecided(state, key) or backlog.has_flag_to_come(state, key)
}

fn lacks_verdict(state: State, key: MachineKey) -> Bool {
  state.parts.read(key, part => part.is_trial) == true and not state.verdicts.has(key)
}

// `retried` is the record of a cut that's asked for again, which isn't held by its own wait for a
// verdict.
pub fn obstacle(state: State, id: PartId, retried: MachineKey? = none) -> Obstacle? {
  if is_scrapped(state, id) { return :scrapped }
  is_held = records_of(state, id).any(key => {
    is_in_doubt(state, key) or (lacks_verdict(state, key) and retried != key)
  })

  if is_held { :part_on_hold } else { none }
}

pub fn standing(state: State, id: PartId) -> Standing {
  match obstacle(state, id) {
    none => :free
    some(:scrapped) => :scrapped
    some(_) => :on_hold
  }
}
