// The stored data, and the rules that every write to it has to pass.
import error
import server/saved_state { Tx }
import server/store
import ./backlog
import ./flags { counts_new_doubts, Flags, FlagTable }
import ./machine { Machine }
import ./names { Job, PartId, Program }
import ./records { Decision, Edit, MachineKey, Part, PartIndexes, SignOff, Verdict }
import ./rules
import ./schedule { Change, Schedule }
import ./unconfirmed { UnconfirmedKey }
import ./upgrade

// Names are lower case, so none can be mistaken for the admin's, which is ADMIN_TOKEN.
pub type Name = Text
  where 1 <= it.size <= 64 and is_plain_name(it), "must be 1 to 64 of a-z, 0-9, - and _"

fn is_plain_name(name: Str) -> Bool { name.bytes.all(b => b is 'a'..='z' | '0'..='9' | '-' | '_') }

// `code` is the role as the server library carries it. No role includes another.
pub table Role | code: Int {
  machine      | 1
  engineer     | 2
  inspector    | 3
}

pub const admin_code = 4

// A person or a machine. `key_hash` is the SHA-256 of its key, or none if that has been revoked.
pub data Account { role: Role, key_hash: Text? }

pub data AccountIndexes { key_hash: store.Index<Text> }

pub AccountIndexes is store.Indexes<Text, Account> {
  fn add_keys(edit self, _name: Text, account: Account) {
    if account.key_hash is some(hash) { @key_hash.add_unique(hash) }
  }
}

pub type State {
  pub accounts: store.Table<Text, Account, store.InMemory, AccountIndexes> = store.Table(),
  pub schedules: store.Table<Job, Schedule> = store.Table(),
  pub machines: store.Table<Text, Machine> = store.Table(),
  pub parts: store.Table<MachineKey, Part, store.InMemory, PartIndexes> = store.Table(),
  pub verdicts: store.Table<MachineKey, Verdict> = store.Table(),  // by the trial part's key
  pub flags: FlagTable = store.Table(),                            // by the doubtful part's key
  pub edits: store.Table<MachineKey, Edit> = store.Table(),
  pub releases: store.Table<MachineKey, SignOff> = store.Table(),  // by the edit's key

  // The parts that no matching report with their own program has followed yet. One that an edit
  // has put in doubt is taken out.
  pub unconfirmed: store.Table<UnconfirmedKey, ()> = store.Table(),

  // What's still to be flagged, by machine. A machine with nothing has no row.
  pub backlog: store.Table<Text, List<backlog.Entry>> = store.Table(),

  // By the doubtful part's key, and oldest first.
  pub decisions: store.Table<MachineKey, List<Decision>> = store.Table(),
}

pub State is store.Tables {
  unconfirmed as store.key_version(2, by: upgrade.with_unknown_revision)
}

pub const database = saved_state.Database<State>.new()

pub fn State.applicable(self, part: PartId) -> Program? {
  claim match @schedules.row((part.part_number, part.operation))?.applicable(part.serial) {
    some(change) => result == Program {
      part_number: part.part_number,
      operation: part.operation,
      revision: change.revision,
      sha256: change.sha256,
    }
    none => result is none
  }

  change = try (try @schedules.read(part.job(), schedule => schedule.applicable(part.serial)))
  Change { revision, sha256, .. } = change
  Program { part_number: part.part_number, operation: part.operation, revision, sha256 }
}

pub fn State.is_approved(self, program: Program) -> Bool {
  @schedules.read(program.job(), it => it.approves(program.revision, program.sha256)) == true
}

// A machine has no row until it first checks in.
pub fn State.machine(self, name: Str) -> Machine { @machines.get(name) else Machine.new() }

pub spec fn machine_in(state: State, name: Text) -> Machine {
  state.machines.row(name) else Machine.new()
}

pub fn State.part(self, key: MachineKey) -> Part {
  @parts.get(key) else panic("every number that a machine has used has its part")
}

pub fn State.flags_of(self, key: MachineKey) -> Flags { @flags.get(key) else Flags {} }

pub spec fn decisions_in(state: State, key: MachineKey) -> [Decision] {
  if state.decisions.row(key) is some(all) { all } else { [] }
}

pub fn State.decisions_on(self, key: MachineKey) -> List<Decision> { @decisions.get(key) else [] }

pub fn State.find_part(self, id: PartId, attempt: Int) -> (MachineKey, Part)? {
  @parts.find(it => it.at_operation, (id.part_number, id.operation, id.serial, attempt))
}

pub State is saved_state.Stored {
  // A key may be revoked while a request that used it is still on its way.
  fn check_caller(self, user: saved_state.AppUser, _now: Moment) {
    hash = user.key_hash else return
    if @accounts.get(user.id)?.key_hash != some(hash) { fail error.new(401, code: "key_revoked") }
  }

  fn rules(before: State, after: State, edit tx: Tx) {
    // A new table won't compile until it's listed here. Give it a rule, or say why it needs none.
    State {
      accounts: _,
      schedules: _,
      machines: _,
      parts: _,
      verdicts: _,
      flags: _,
      edits: _,
      releases: _,
      unconfirmed: _,
      backlog: _,
      decisions: _,
    } = after

    tx.guard_rule("each role does only its own work", rules.roles_are_kept(before, after, tx))

    kept_history = tx.keeps_rule("history is only added to", rules.history_is_kept(before, after))
    proved require kept_history

    kept_revisions = tx.keeps_rule(
      "a part is cut with the program that applies to it",
      rules.parts_use_their_revision(before, after),
    )

    proved require kept_revisions

    kept_fixtures = tx.keeps_rule(
      "a part's record has the fixtures that its machine last reported",
      rules.parts_have_their_fixtures(before, after),
    )

    proved require kept_fixtures

    kept_trials = tx.keeps_rule(
      "a machine goes no further than its trial part until that's accepted",
      rules.trials_hold_machines(before, after),
    )

    proved require kept_trials

    kept_edits = tx.keeps_rule(
      "an edit stops a machine until it's released",
      rules.edits_hold_machines(before, after),
    )

    proved require kept_edits

    kept_count = tx.keeps_rule("each part is counted", rules.parts_are_counted(before, after))
    proved require kept_count

    kept_decisions = tx.keeps_rule(
      "a decision covers only the doubts that its inspector saw",
      rules.decisions_cover_what_was_seen(before, after),
    )

    proved require kept_decisions

    // What follows is proved and never run, as it would slow the largest writes down.
    if not tx.skips_proof {
      proved require rules.parts_wait_for_their_report(before, after)
      proved require backlog.keeps_caught(before, after)
      proved require rules.only_reports_change_setups(before, after)
      proved require rules.trials_cover_one_setup(before, after)
      proved require rules.held_serials_are_not_cut(before, after)
      proved require rules.cuts_are_repeated_only_on_order(before, after)
      proved require counts_new_doubts(before.flags, after.flags)
    }
  }
}
