// Reads what it can from the body of a check-in that was refused.
import json
import ./names { Label, Program, Sha256 }

// `fixtures` is none if the body has no list of them.
pub data Salvage { programs: List<Program>, fixtures: Set<Label>? }

pub fn read_check_in(body: [u8]) -> Salvage? {
  report = json.parse(body.utf8_lossy()) catch _ { return none }
  Salvage {
    programs: (report.at("programs").as_list() else json.no_items).map(program_in),
    fixtures: report.at("fixtures").as_list().map(items => Set.of(items.map(label_in))),
  }
}

// These stand in for a field that can't be read. No engineer has entered a program that has one.
const unreadable_label: Label = "(unreadable)"
const unreadable_checksum: Sha256 = "0".repeat(64)

// An approved program mustn't pass for an edit just because of how it's written, so this takes a
// checksum in upper case, and a number for a label.
fn program_in(entry: json.Node) -> Program {
  checksum = (entry.at("sha256").as_text() else "").lower_ascii()
  Program {
    part_number: label_in(entry.at("part_number")),
    operation: label_in(entry.at("operation")),
    revision: label_in(entry.at("revision")),
    sha256: Sha256.of(checksum) else unreadable_checksum,
  }
}

fn label_in(field: json.Node) -> Label {
  text: Text = if field.as_int() is some(number) { "{number}" } else { field.as_text() else "" }
  Label.of(text) else unreadable_label
}
