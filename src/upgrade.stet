// Brings up to date the data that was saved before `State.unconfirmed` had revisions in its keys.
import server/rules
import ./records { UnconfirmedKey }
import ./state { database, State }

// No revision has this name, since a label can't be empty.
pub const unknown_revision = ""

// The store upgrades each key by itself, so the revision has to be looked up afterward.
pub fn with_unknown_revision(key: (Text, Text, Text, Int)) -> UnconfirmedKey? {
  (name, part_number, operation, number) = key
  (name, part_number, operation, unknown_revision, number)
}

// Call this before serving. If it's cut short, the next start does the rest.
pub fn fill_in_revisions() {
  keys = database.state().unconfirmed.keys_in(:all).filter(key => key.3 == unknown_revision)
  for batch in keys.chunks(5_000) {
    database.change(rules.no_caller(), (state, _) => {
      for key in batch { fill_in_revision(edit state, key) }
    })
  }
}

fn fill_in_revision(edit state: State, key: UnconfirmedKey) {
  (name, _, _, revision, number) = key
  if revision != unknown_revision or not state.unconfirmed.has(key) { return }
  if state.backlog.has(name) { panic("the upgrade ends before any report is taken") }
  state.unconfirmed.remove(key)
  state.unconfirmed.put(state.part((name, number)).unconfirmed_key(name, number), ())
}
