// Brings up to date the data that was saved before `State.unconfirmed` had revisions in its keys.
import server/rules
import ./state { database, State }
import ./unconfirmed { part_of, revision_of, unconfirmed_key, UnconfirmedKey }

// No revision has this name, since a label can't be empty.
pub const unknown_revision = ""

// The store upgrades each key by itself, so the revision has to be looked up afterward.
pub fn with_unknown_revision(key: (Text, Text, Text, Int)) -> UnconfirmedKey? {
  (name, part_number, operation, number) = key
  (name, part_number, operation, unknown_revision, number)
}

// Call this before serving. If it's cut short, the next start does the rest.
pub fn fill_in_revisions() {
  keys =
    database.state().unconfirmed.keys_in(:all).filter(key => revision_of(key) == unknown_revision)
  for batch in keys.chunks(5_000) {
    database.change(rules.no_caller(), (state, _) => {
      for key in batch { fill_in_revision(edit state, key) }
    })
  }
}

fn fill_in_revision(edit state: State, key: UnconfirmedKey) {
  (name, number) = part_of(key)
  if revision_of(key) != unknown_revision or not state.unconfirmed.has(key) { return }
  if state.backlog.has(name) { panic("the upgrade ends before any report is taken") }
  state.unconfirmed.remove(key)
  state.unconfirmed.put(unconfirmed_key(state.part((name, number)), name, number), ())
}
