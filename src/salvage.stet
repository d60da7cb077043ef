// Reads what it can from the body of a check-in that was refused.
import json
import ./names { Label, Program, Sha256 }

// `fixtures` has an item for each value that the body gives, which is none unless it's a list of
// labels.
pub data Salvage { programs: List<Sighting>, fixtures: List<Set<Label>?> }

// An entry in a list of programs. It can only be read if each of its fields has one good value.
pub type Sighting = readable(Program) | unreadable(Garbled)

// It may be for any of these part numbers, at any of these operations. `recorded` has a stand-in
// for each field that can't be read.
pub data Garbled { recorded: Program, part_numbers: List<Text>, operations: List<Text> }

// An engineer may have entered a stand-in too, so this can't tell whether there's an edit.
pub fn Sighting.recorded(self) -> Program {
  match self {
    :readable(program) => program
    :unreadable(garbled) => garbled.recorded
  }
}

pub fn read_check_in(body: [u8]) -> Salvage? {
  lenient = json.Options { allow_duplicates: true, keep_deeper_raw: true }
  report = json.parse_with(body.utf8_lossy(), lenient) catch _ { return none }
  lists = values_of(report.root(), "programs").filter_map(value => value.as_list())
  Salvage {
    programs: lists.flat_map(items => items.map(program_in)),
    fixtures: values_of(report.root(), "fixtures").map(fixtures_in),
  }
}

// If a name is repeated, any of its values might be the one that shows a change.
fn values_of(object: json.Node, name: Str) -> List<json.Node> {
  members = (object.as_object() else json.no_members).list()
  members.filter(member => member.name == name).map(member => member.value)
}

const unreadable_label: Label = "(unreadable)"
const unreadable_checksum: Sha256 = "0".repeat(64)

fn program_in(entry: json.Node) -> Sighting {
  part_numbers = values_of(entry, "part_number").map(label_in)
  operations = values_of(entry, "operation").map(label_in)
  (part_number, operation) = (agreed(part_numbers), agreed(operations))
  revision = agreed(values_of(entry, "revision").map(label_in))
  sha256 = agreed(values_of(entry, "sha256").map(checksum_in))
  is_readable = (part_number, operation, revision, sha256) is (some(_), some(_), some(_), some(_))
  program = Program {
    part_number: part_number else unreadable_label,
    operation: operation else unreadable_label,
    revision: revision else unreadable_label,
    sha256: sha256 else unreadable_checksum,
  }

  if is_readable { return :readable(program) }
  :unreadable(Garbled {
    recorded: program,
    part_numbers: distinct(part_numbers),
    operations: distinct(operations),
  })
}

// A field's value, if it has any and they're all the same.
fn agreed<T: Equal + Copy>(values: [T?]) -> T? {
  first = try values.first()
  if values.all(value => value == first) { first } else { none }
}

fn distinct(labels: [Label?]) -> List<Text> {
  Set.of(labels.filter_map(label => Text(try label))).keys()
}

fn fixtures_in(value: json.Node) -> Set<Label>? {
  var fixtures = Set<Label>()
  for item in try value.as_list() { fixtures.add(try label_in(item)) }
  fixtures
}

// An approved setup mustn't pass for a change just because of how it's written, so these take a
// number for the label that's spelled the same, and a checksum in upper case.
fn label_in(field: json.Node) -> Label? {
  Label.of(if field.value() is :number(spelling) { spelling } else { try field.as_text() })
}

fn checksum_in(field: json.Node) -> Sha256? { Sha256.of((try field.as_text()).lower_ascii()) }
