// How `State.unconfirmed` lists the parts that wait for a matching report of their own program.
import ./names { Job, Program }
import ./records { MachineKey, Part }
import ./state { State }

// A machine's name, a part number, an operation, a revision, and the machine's number for a part.
// It's a tuple because the store only searches a tuple by its first fields. Read it through the
// functions below.
pub type UnconfirmedKey = (Text, Text, Text, Text, Int)

pub fn unconfirmed_key(part: Part, name: Str, number: Int) -> UnconfirmedKey {
  // The code and its claims both read keys by these functions, so this holds them to their names.
  claim machine_of(result) == name and number_of(result) == number
  claim part_of(result).0 == name and part_of(result).1 == number
  claim job_of(result) == part.id.job() and revision_of(result) == part.revision

  (name, part.id.part_number, part.id.operation, part.revision, number)
}

pub fn machine_of(key: UnconfirmedKey) -> Str { key.0 }
pub fn job_of(key: UnconfirmedKey) -> Job { (key.1, key.2) }
pub fn revision_of(key: UnconfirmedKey) -> Str { key.3 }
pub fn number_of(key: UnconfirmedKey) -> Int { key.4 }
pub fn part_of(key: UnconfirmedKey) -> MachineKey { (key.0, key.4) }

// The key that this part is listed under for as long as it's unconfirmed.
pub spec fn listing_of(state: State, key: MachineKey) -> UnconfirmedKey? {
  part = try state.parts.row(key)
  (name, number) = key
  (name, part.id.part_number, part.id.operation, part.revision, number)
}

// Whether this is an unconfirmed part of the machine's, cut with any revision of this job.
pub spec fn is_unconfirmed_at(state: State, name: Text, job: Job, key: UnconfirmedKey) -> Bool {
  state.unconfirmed.row(key) is not none and machine_of(key) == name and job_of(key) == job
}

pub spec fn was_cut_with(key: UnconfirmedKey, programs: [Program]) -> Bool {
  any program in programs {
    job_of(key) == program.job() and revision_of(key) == program.revision
  }
}
