// What's kept for tracing parts.
import json { Json }
import server/store
import ./names { Label, PartId, Program, Sha256 }

// A machine's name, and a number that counts from 1 on that machine.
pub type MachineKey = (Text, Int)

// It counts from 1, and is one more for each rework of the operation.
pub type Attempt = Int where it >= 1

// One cut of a part at one operation, with the conditions that it was cut under.
pub data Part {
  id: PartId,
  revision: Label,
  sha256: Sha256,
  fixtures: List<Label>,
  is_trial: Bool,
  started_at: Moment,
  attempt: Attempt = 1,
}

pub data PartIndexes {
  at_operation: store.Index<(Text, Text, Int, Int)>,  // part number, operation, serial and attempt
  serial: store.Index<(Text, Int, Text, Int)>,        // part number, serial, operation and attempt
}

pub PartIndexes is store.Indexes<MachineKey, Part> {
  fn add_keys(edit self, _key: MachineKey, part: Part) {
    PartId { part_number, operation, serial } = part.id
    @at_operation.add_unique((part_number, operation, serial, part.attempt))
    @serial.add((part_number, serial, operation, part.attempt))
  }
}

pub type Note = Text where it.size <= 2_000

// Who decided something, when, and why.
pub data SignOff is Json { by: Text, at: Moment, note: Note }

pub type Outcome = accepted | rejected
pub data Verdict is Json { outcome: Outcome, sign_off: SignOff }

pub type Disposition = use_as_is | scrap | rework

// What's to become of a doubtful part. `times_flagged` is the count that the inspector saw.
pub data Decision { disposition: Disposition, times_flagged: Int, sign_off: SignOff }

// A report of programs that no engineer has approved.
pub data Edit { programs: List<Program>, reported_at: Moment }
