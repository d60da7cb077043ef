// Marks parts as doubtful. Nothing takes a mark off.
import server/store
import ./records { MachineKey }

pub type Doubt = unapproved_edit | rejected_trial | superseded_revision

// Why a part is doubtful. `edit_number` is the first of its machine's edits that flagged it, and
// `repeats` counts the changes and withdrawals that superseded it again, and altered which revision
// applies to it.
pub data Flags { doubts: List<Doubt> = [], edit_number: Int? = none, repeats: Size = 0 }

pub fn Flags.times_flagged(self) -> Int { @doubts.size + @repeats }

pub type FlagTable = store.Table<MachineKey, Flags>

pub spec fn has_doubt(flagged: FlagTable, key: MachineKey, doubt: Doubt) -> Bool {
  flagged.row(key) is some(flags) and flags.doubts.has(doubt)
}

pub spec fn times_flagged_in(flagged: FlagTable, key: MachineKey) -> Int {
  if flagged.row(key) is some(flags) { flags.doubts.size + flags.repeats } else { 0 }
}

pub spec fn repeats_in(flagged: FlagTable, key: MachineKey) -> Int {
  flagged.row(key)?.repeats else 0
}

// Whether no row is gone and no count has fallen, and each new doubt has raised its part's count.
// Otherwise an old decision could name the count that a new doubt leaves.
pub spec fn counts_new_doubts(before: FlagTable, after: FlagTable) -> Bool {
  every key: MachineKey {
    (was, now) = (times_flagged_in(before, key), times_flagged_in(after, key))
    (before.row(key) is none or after.row(key) is not none) and was <= now and every doubt: Doubt {
      if has_doubt(after, key, doubt) and not has_doubt(before, key, doubt) { was < now }
    }
  }
}

pub fn flag_all(
  edit flagged: FlagTable,
  keys: [MachineKey],
  doubt: Doubt,
  edit_number: Int? = none,
) {
  claim every key: MachineKey {
    every other: Doubt {
      has_doubt(flagged, key, other)
        == (has_doubt(old flagged, key, other) or (other == doubt and keys.has(key)))
    }
  }

  claim if keys.is_empty() { identical(flagged, old flagged) }
  claim counts_new_doubts(old flagged, flagged)
  claim every key: MachineKey { repeats_in(flagged, key) == repeats_in(old flagged, key) }

  for done, next in keys {
    invariant every key: MachineKey {
      every other: Doubt {
        has_doubt(flagged, key, other)
          == (has_doubt(old flagged, key, other) or (other == doubt and keys[..done].has(key)))
      }
    }

    var flags = flagged.get(next) else Flags {}
    if flags.doubts.has(doubt) { continue }
    flags.doubts.push(doubt)
    if flags.edit_number is none { flags.edit_number = edit_number }
    flagged.put(next, flags)
  }
}

// Counts one more flag for each of these parts that's already superseded.
pub fn count_repeats(edit flagged: FlagTable, keys: [MachineKey]) {
  claim if keys.is_empty() { identical(flagged, old flagged) }
  claim every key: MachineKey { flagged.row(key)?.doubts == (old flagged).row(key)?.doubts }
  claim every key: MachineKey {
    (was, now) = (repeats_in(old flagged, key), repeats_in(flagged, key))
    if keys.has(key) and has_doubt(old flagged, key, :superseded_revision) {
      now > was
    } else {
      now == was
    }
  }

  for next in keys {
    var flags = flagged.get(next) else continue
    if not flags.doubts.has(:superseded_revision) { continue }
    flags.repeats += 1
    flagged.put(next, flags)
  }
}
