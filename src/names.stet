// How parts and programs are identified. Labels are compared exactly, as they're spelled.
import json { Json }

// The most that every JSON reader keeps exact.
pub const max_serial = 999_999_999_999_999

pub type Serial = Int where 0 <= it <= max_serial
pub type Label = Text where 1 <= it.size <= 100

pub type Sha256 = Text where it.size == 64 and is_lower_hex(it), "must be 64 lower-case hex digits"

fn is_lower_hex(text: Str) -> Bool { text.bytes.all(b => b is '0'..='9' | 'a'..='f') }

// A part number and one of its operations. Each job has its own program.
pub type Job = (Text, Text)

pub data Program is Json { part_number: Label, operation: Label, revision: Label, sha256: Sha256 }

pub fn Program.job(self) -> Job { (@part_number, @operation) }

// One physical part at one operation.
pub data PartId is Json { part_number: Label, operation: Label, serial: Serial }

pub fn PartId.job(self) -> Job { (@part_number, @operation) }
