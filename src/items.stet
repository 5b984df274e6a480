// The terms that the journal and the snapshot share. An item is a file or a folder.

// Only one item has a number at a time, but the number may be reused once that item is deleted.
pub type Number = u64

pub const root: Number = 0

// Entries are numbered below this, which leaves room for a snapshot after the last of them.
pub const sequence_limit = 1 << 62

// The journal has no clock, so a time is the sequence number of an entry.
pub type Time = Int where 0 <= it <= sequence_limit

// The times from `first` to `last`, including both.
pub data Span { first: Time, last: Time } where first <= last

pub fn Span.has(self, at: Int) -> Bool { @first <= at <= @last }

// Where an item is: the folder that holds it, and its name there.
pub data Place { parent: Number, name: Text }

pub fn is_name(text: Str) -> Bool {
  text != "" and text != "." and text != ".." and not text.has('/') and not text.has(0)
}

expect is_name("plan v2.txt") and is_name("...")
test "a name is one part of a path" { expect not is_name(each("", ".", "..", "a/b", "a\0")) }
