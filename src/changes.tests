import ./names { PartId }
import ./records { Part }
import ./scenes { checksum }
import ./state_helpers { epoch }

// One label begins another, so that a search by prefix would find too much.
table Name | label: Str {
  short    | "1"
  long     | "10"
  last     | "2"
}

table Position | serial: Serial {
  lowest       | 0
  low          | 255
  high         | 256
  highest      | 999_999_999_999_999
}

data Made { machine: Name, part_number: Name, operation: Name, at: Position }

test "the search for a change's parts finds just those that reading every part does" (
  made: List<Made>,
) {
  var state = State {}
  for number, each in made {
    id = PartId {
      part_number: each.part_number.label,
      operation: each.operation.label,
      serial: each.at.serial,
    }

    if state.find_part(id, 1) is not none { continue }
    part = Part {
      id,
      revision: "A",
      sha256: checksum("A"),
      fixtures: [],
      is_trial: false,
      started_at: epoch,
    }

    state.parts.insert((each.machine.label, number), part)
  }

  for part_number in Name.all {
    for operation in Name.all {
      job: Job = (part_number.label, operation.label)
      for from in Position.all {
        expected = state.parts.keys_in(:all).filter(key => {
          part = state.part(key)
          part.id.job() == job and part.id.serial >= from.serial
        })

        expect parts_from_serial(state, job, from.serial).sorted() == expected
        if from is :lowest { expect parts_at_any_serial(state, job).sorted() == expected }
      }
    }
  }
}
