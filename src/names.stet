// How parts and programs are identified. Labels are compared exactly, as they're spelled.

// The most that every JSON reader keeps exact.
pub const max_serial = 999_999_999_999_999

pub type Serial = Int where 0 <= it <= max_serial
pub type Label = Text where 1 <= it.size <= 100

pub type Sha256 = Text where it.size == 64 and is_lower_hex(it), "must be 64 lower-case hex digits"

fn is_lower_hex(text: Str) -> Bool { text.bytes.all(b => b is '0'..='9' | 'a'..='f') }
