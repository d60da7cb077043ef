// Marks parts as doubtful. Nothing takes a mark off.
import server/store
import ./records { MachineKey }

pub type Doubt = unapproved_edit | rejected_trial | superseded_revision

// Why a part is doubtful. `edit_number` is the first of its machine's edits that flagged it, and
// `repeats` counts the changes that superseded it again, and altered which revision applies to it.
pub data Flags { doubts: List<Doubt> = [], edit_number: Int? = none, repeats: Size = 0 }

pub fn Flags.times_flagged(self) -> Int { @doubts.size + @repeats }

pub type FlagTable = store.Table<MachineKey, Flags>

pub spec fn has_doubt(flagged: FlagTable, key: MachineKey, doubt: Doubt) -> Bool {
  flagged.row(key) is some(flags) and flags.doubts.has(doubt)
}

pub fn flag_all(
  edit flagged: FlagTable,
  keys: [MachineKey],
  doubt: Doubt,
  edit_number: Int? = none,
) {
  claim every key: MachineKey {
    every other: Doubt {
      has_doubt(flagged, key, other)
        == (has_doubt(old flagged, key, other) or (other == doubt and keys.has(key)))
    }
  }

  for done, next in keys {
    invariant every key: MachineKey {
      every other: Doubt {
        has_doubt(flagged, key, other)
          == (has_doubt(old flagged, key, other) or (other == doubt and keys[..done].has(key)))
      }
    }

    var flags = flagged.get(next) else Flags {}
    if flags.doubts.has(doubt) { continue }
    flags.doubts.push(doubt)
    if flags.edit_number is none { flags.edit_number = edit_number }
    flagged.put(next, flags)
  }
}

// Counts one more flag for each of these parts that's already superseded.
pub fn count_repeats(edit flagged: FlagTable, keys: [MachineKey]) {
  for key in keys {
    var flags = flagged.get(key) else continue
    if not flags.doubts.has(:superseded_revision) { continue }
    flags.repeats += 1
    flagged.put(key, flags)
  }
}
