// Reads what it can from the body of a check-in that was refused.
import json
import ./names { Label, Program, Sha256 }

// `fixtures` is none if the body has no list of them.
pub data Salvage { programs: List<Program>, fixtures: Set<Label>? }

pub fn read_check_in(body: [u8]) -> Salvage? {
  lenient = json.Options { allow_duplicates: true, keep_deeper_raw: true }
  report = json.parse_with(body.utf8_lossy(), lenient) catch _ { return none }
  lists = values_of(report.root(), "programs").filter_map(value => value.as_list())
  Salvage {
    programs: lists.flat_map(items => items.map(program_in)),
    fixtures: report.at("fixtures").as_list().map(items => Set.of(items.map(label_in))),
  }
}

// If a name is repeated, any of its values might be the one that shows an edit.
fn values_of(object: json.Node, name: Str) -> List<json.Node> {
  members = (object.as_object() else json.no_members).list()
  members.filter(member => member.name == name).map(member => member.value)
}

// These stand in for a field that can't be read. No engineer has entered a program that has one.
const unreadable_label: Label = "(unreadable)"
const unreadable_checksum: Sha256 = "0".repeat(64)

// An approved program mustn't pass for an edit just because of how it's written, so this takes a
// checksum in upper case, and a number for the label that's spelled the same.
fn program_in(entry: json.Node) -> Program {
  checksums = values_of(entry, "sha256").map(value => (value.as_text() else "").lower_ascii())
  checksum = if Set.of(checksums).size == 1 { copy checksums[0] } else { "" }
  Program {
    part_number: label_in(entry.at("part_number")),
    operation: label_in(entry.at("operation")),
    revision: label_in(entry.at("revision")),
    sha256: Sha256.of(checksum) else unreadable_checksum,
  }
}

fn label_in(field: json.Node) -> Label {
  text = if field.value() is :number(spelling) { spelling } else { field.as_text() else "" }
  Label.of(text) else unreadable_label
}
