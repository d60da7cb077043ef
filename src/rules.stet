// The tests that `State.rules` puts to every write, whichever route makes it.
import server/saved_state { Tx }
import ./backlog { is_caught }
import ./names { PartId, Program }
import ./records { MachineKey }
import ./schedule { Change }
import ./serials { has_attempt, is_due, is_held, was_cut, was_scrapped }
import ./state { admin_code, machine_in, Role, State }
import ./unconfirmed { listing_of, machine_of, part_of, revision_of, UnconfirmedKey, was_cut_with }
import ./upgrade { unknown_revision }

pub fn roles_are_kept(before: State, after: State, tx: Tx) -> Bool {
  is_inspector = tx.role == Role.inspector.code
  is_machine = tx.role == Role.machine.code
  after.accounts.all_changes(before.accounts, (_, _, _) => tx.role == admin_code)
    and after.schedules.all_changes(before.schedules, (_, _, _) => tx.role == Role.engineer.code)
    and after.verdicts.all_changes(before.verdicts, (_, _, _) => is_inspector)
    and after.releases.all_changes(before.releases, (_, _, _) => is_inspector)
    and after.decisions.all_changes(before.decisions, (_, _, _) => is_inspector)
    and after.parts.all_changes(
      before.parts,
      ((name, _), _, _) => is_machine and tx.user_id == name,
    )
    and after.machines.all_changes(before.machines, (name, _, _) => {
      is_inspector or (is_machine and tx.user_id == name)
    })
}

pub fn history_is_kept(before: State, after: State) -> Bool {
  after.parts.all_old_rows(before.parts, _ => false)
    and after.verdicts.all_old_rows(before.verdicts, _ => false)
    and after.edits.all_old_rows(before.edits, _ => false)
    and after.releases.all_old_rows(before.releases, _ => false)
    and after.schedules.all_changes(before.schedules, (_, was, now) => {
      earlier = was else return true
      now is some(later) and changes_are_kept(earlier.changes, later.changes)
    })
    and after.decisions.all_changes(before.decisions, (_, was, now) => {
      earlier = was else return true
      now is some(later) and later.first_items(earlier.size) == earlier
    })
    and after.flags.all_changes(before.flags, (_, was, now) => {
      earlier = was else return true
      later = now else return false
      earlier.doubts.all(doubt => later.doubts.has(doubt)) and earlier.repeats <= later.repeats
    })
}

// Each change keeps its number, and all that can happen to it is to be withdrawn once.
fn changes_are_kept(earlier: [Change], later: [Change]) -> Bool {
  earlier.size <= later.size and every at in 0..earlier.size {
    later[at] == earlier[at] or Change { ..later[at], withdrawal: none } == earlier[at]
  }
}

pub fn parts_use_their_revision(before: State, after: State) -> Bool {
  after.parts.all_changes(before.parts, ((name, _), _, now) => {
    part = now else return true
    program = before.applicable(part.id) else return false
    part.revision == program.revision
      and part.sha256 == program.sha256
      and before.machine(name).programs.has(program)
  })
}

pub fn parts_have_their_fixtures(before: State, after: State) -> Bool {
  after.parts.all_changes(before.parts, ((name, _), _, now) => {
    part = now else return true
    before.machines.read(name, machine => Set.of(part.fixtures) == machine.fixtures) == true
  })
}

pub fn trials_hold_machines(before: State, after: State) -> Bool {
  parts_wait = after.parts.all_changes(before.parts, ((name, number), _, now) => {
    part = now else return true
    if part.is_trial {
      before.machine(name).trial is not :pending(_)
        and after.machine(name).trial == :pending(number)
    } else {
      PartId { part_number, operation, .. } = part.id
      program = Program { part_number, operation, revision: part.revision, sha256: part.sha256 }
      before.machine(name).trial is :accepted and before.machine(name).tried.has(program)
    }
  })

  // A trial only ends by a verdict on its own part, and nothing else makes one accepted.
  parts_wait and after.machines.all_changes(before.machines, (name, _, _) => {
    (was, now) = (before.machine(name).trial, after.machine(name).trial)
    if now == was { return true }
    :pending(number) = was else return now is :pending(_)
    if before.verdicts.has((name, number)) { return false }
    verdict = after.verdicts.get((name, number)) else return false
    now == if verdict.outcome is :accepted { :accepted } else { :rejected }
  })
}

pub fn edits_hold_machines(before: State, after: State) -> Bool {
  after.edits.all_changes(
    before.edits,
    ((name, _), _, _) => after.machine(name).edit_hold is :edited,
  )
    and after.backlog.all_changes(before.backlog, (name, was, now) => {
      was is not none or now is none or after.machine(name).edit_hold is :edited
    })
    and after.parts.all_changes(
      before.parts,
      ((name, _), _, _) => before.machine(name).edit_hold is :clear,
    )
    and after.machines.all_changes(before.machines, (name, _, _) => {
      (was, now) = (before.machine(name), after.machine(name))
      is_freed = was.edit_hold is not :clear and now.edit_hold is :clear
      is_released =
        after.releases.has((name, was.edits)) and not before.releases.has((name, was.edits))
      not is_freed or (was.edit_hold is :restored and is_released and not after.backlog.has(name))
    })
}

// An edit flags parts by their numbers, so it would miss one that was numbered out of turn.
pub fn parts_are_counted(before: State, after: State) -> Bool {
  after.parts.all_changes(before.parts, ((name, number), _, _) => {
    (was, now) = (before.machine(name), after.machine(name))
    was.parts_made < number
      and number == now.parts_made
      and now.matched_through == was.matched_through
  })
    and after.machines.all_changes(before.machines, (name, _, _) => {
      after.machine(name).parts_made >= before.machine(name).parts_made
    })
}

// A count that a record hasn't reached yet would close it as soon as it did.
pub fn decisions_cover_what_was_seen(before: State, after: State) -> Bool {
  after.decisions.all_changes(before.decisions, (key, was, now) => {
    seen = before.flags_of(key).times_flagged()
    later = now else return true
    added = later.last_items(max(later.size - (was?.size else 0), 0))
    added.all(decision => seen > 0 and decision.times_flagged == seen)
  })
}

// An edit finds the parts that a report left out in `unconfirmed`. So each part goes in there when
// it's cut, and stays until a matching report lists its program or an edit catches it.
pub spec fn parts_wait_for_their_report(before: State, after: State) -> Bool {
  are_listed = every key: MachineKey {
    if before.parts.row(key) is none and after.parts.row(key) is not none { is_listed(after, key) }
  }

  are_listed and every key: UnconfirmedKey {
    match (before.unconfirmed.row(key), after.unconfirmed.row(key)) {
      (none, some(_)) =>
        listing_of(after, part_of(key)) == some(key) and awaits_listing(before, part_of(key))
      (some(_), none) => is_caught(after, part_of(key))
        or if revision_of(key) == unknown_revision {
          is_listed(after, part_of(key))
        } else {
          is_vouched_for(after, key)
        }
      else => true
    }
  }
}

spec fn is_listed(state: State, key: MachineKey) -> Bool {
  listing_of(state, key) is some(listing) and state.unconfirmed.row(listing) is not none
}

// Whether this part is new, or is listed as it was before the upgrade.
spec fn awaits_listing(state: State, part: MachineKey) -> Bool {
  state.parts.row(part) is none or any key: UnconfirmedKey {
    part_of(key) == part
      and revision_of(key) == unknown_revision
      and state.unconfirmed.row(key) is not none
  }
}

// Whether the machine's last report matched, listed this part's program, and came after every part.
spec fn is_vouched_for(state: State, key: UnconfirmedKey) -> Bool {
  state.machines.row(machine_of(key)) is some(machine)
    and machine.edit_hold is not :edited
    and machine.matched_through == machine.parts_made
    and was_cut_with(key, machine.programs)
}

// The other rules take a machine's row for what it last reported, so a part, a verdict or a release
// mustn't pass for a report.
pub spec fn only_reports_change_setups(before: State, after: State) -> Bool {
  every key: MachineKey {
    is_added = (before.parts.row(key) is none and after.parts.row(key) is not none)
      or (before.verdicts.row(key) is none and after.verdicts.row(key) is not none)
      or (before.releases.row(key) is none and after.releases.row(key) is not none)
    (was, now) = (machine_in(before, key.0), machine_in(after, key.0))
    if is_added {
      now.programs == was.programs
        and now.fixtures == was.fixtures
        and now.matched_through == was.matched_through
    }
  }
}

// `trials_hold_machines` lets a machine run any program in `tried`. Only a trial part puts one
// there, and it doesn't outlast its fixtures, its unloading or a trial of another revision.
pub spec fn trials_cover_one_setup(before: State, after: State) -> Bool {
  every name: Text {
    (was, now) = (machine_in(before, name), machine_in(after, name))
    new_part = if now.parts_made > was.parts_made {
      after.parts.row((name, now.parts_made))
    } else {
      none
    }

    every program in now.tried {
      if new_part is some(part) and part.is_trial and part.id.job() == program.job() {
        part.revision == program.revision and part.sha256 == program.sha256
      } else {
        was.tried.has(program)
          and now.fixtures == was.fixtures
          and (now.programs.has(program) or now.programs == was.programs)
      }
    }
  }
}

pub spec fn held_serials_are_not_cut(before: State, after: State) -> Bool {
  every key: MachineKey {
    if before.parts.row(key) is none and after.parts.row(key) is some(part) {
      not was_scrapped(before, part.id)
        and not is_held(before, part.id, is_rework: was_cut(before, part.id), retried: none)
    }
  }
}

// An order is for the next attempt, and no attempt is made twice.
pub spec fn cuts_are_repeated_only_on_order(before: State, after: State) -> Bool {
  every key: MachineKey {
    if before.parts.row(key) is none and after.parts.row(key) is some(part) {
      is_due(before, part.id, part.attempt) and not has_attempt(before, part.id, part.attempt)
    }
  }
}
