// Reads what it can from the body of a check-in that was refused.
import json
import ./names { Label, Program, Sha256 }

// `fixtures` has an item for each value that the body gives, which is none unless it's a list of
// labels.
pub data Salvage { programs: List<Program>, fixtures: List<Set<Label>?> }

pub fn read_check_in(body: [u8]) -> Salvage? {
  lenient = json.Options { allow_duplicates: true, keep_deeper_raw: true }
  report = json.parse_with(body.utf8_lossy(), lenient) catch _ { return none }
  lists = values_of(report.root(), "programs").filter_map(value => value.as_list())
  Salvage {
    programs: lists.flat_map(items => items.map(program_in)),
    fixtures: values_of(report.root(), "fixtures").map(fixtures_in),
  }
}

// If a name is repeated, any of its values might be the one that shows a change.
fn values_of(object: json.Node, name: Str) -> List<json.Node> {
  members = (object.as_object() else json.no_members).list()
  members.filter(member => member.name == name).map(member => member.value)
}

// These stand in for a field that can't be read. No engineer has entered a program that has one.
const unreadable_label: Label = "(unreadable)"
const unreadable_checksum: Sha256 = "0".repeat(64)

// An approved program mustn't pass for an edit just because of how it's written, so this takes a
// checksum in upper case, and a number for the label that's spelled the same.
fn program_in(entry: json.Node) -> Program {
  checksums = values_of(entry, "sha256").map(value => (value.as_text() else "").lower_ascii())
  checksum = if Set.of(checksums).size == 1 { copy checksums[0] } else { "" }
  Program {
    part_number: label_in(entry.at("part_number")) else unreadable_label,
    operation: label_in(entry.at("operation")) else unreadable_label,
    revision: label_in(entry.at("revision")) else unreadable_label,
    sha256: Sha256.of(checksum) else unreadable_checksum,
  }
}

fn fixtures_in(value: json.Node) -> Set<Label>? {
  var fixtures = Set<Label>()
  for item in try value.as_list() { fixtures.add(try label_in(item)) }
  fixtures
}

fn label_in(field: json.Node) -> Label? {
  text = if field.value() is :number(spelling) { spelling } else { field.as_text() else "" }
  Label.of(text)
}
