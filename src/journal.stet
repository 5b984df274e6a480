// Reads the server's binary journal, whose layout is in FORMATS.md.
must not panic

import crc
import cursor
import ./items { Number, Place, Time }

const magic = "CHGJRNL1"
const marker: u8 = 0xFE

pub table Action | code: u8 | label: Str {
  created        | 1        | "created"
  changed        | 2        | "changed"
  moved_from     | 3        | "moved-from"
  moved_to       | 4        | "moved-to"
  deleted        | 5        | "deleted"
}

pub data Entry { at: Time, action: Action, item: Number, place: Place }

// A run of bytes that holds no valid entry.
pub data Damage { offset: Int, size: Int }

pub data Journal { entries: List<Entry>, damage: List<Damage> }

pub type Error = not_a_journal | out_of_order(earlier: Time, later: Time)

Error is Shown {
  fn text(self) -> LogLine {
    match self {
      :not_a_journal => "this isn't a change journal"
      :out_of_order(earlier, later) => "entry {later} is out of order, after entry {earlier}"
    }
  }
}

type InvalidEntry {}

// Returns the entry at the start of `bytes`, and its size.
fn read_entry(bytes: [u8]) -> (Entry, Size) {
  claim if succeeds { 0 < result.1 <= bytes.size }

  var input = cursor.new(bytes)
  if input.u8() != marker { fail InvalidEntry {} }
  sequence = input.le64()
  item = input.le64()
  parent = input.le64()
  code = input.u8()
  action = Action.all.first_where(known => known.code == code) else fail InvalidEntry {}
  name_size = input.le16()
  name = input.bytes(name_size).utf8() else fail InvalidEntry {}
  if sequence >= items.sequence_limit or item == items.root or not items.is_name(name) {
    fail InvalidEntry {}
  }

  checksum = crc.crc32(0, bytes[..bytes.size - input.remaining()])
  if input.le32() != checksum { fail InvalidEntry {} }

  entry = Entry { at: Int(sequence), action, item, place: Place { parent, name } }
  (entry, bytes.size - input.remaining())
}

// Skips damaged bytes and lists them. The entries that they held then show as a gap.
pub fn decode(bytes: [u8]) -> Journal {
  if not bytes.starts_with(magic) { fail Error.not_a_journal }

  var entries = List<Entry>(), damage = List<Damage>()
  var offset = magic.size, valid_until = magic.size
  while offset < bytes.size {
    (entry, size) = read_entry(bytes[offset..]) catch _ {
      offset += 1
      continue
    }

    if entries.last() is some(previous) and previous.at >= entry.at {
      fail Error.out_of_order(previous.at, entry.at)
    }

    if valid_until < offset {
      damage.push(Damage { offset: valid_until, size: offset - valid_until })
    }

    entries.push(entry)
    offset += size
    valid_until = offset
  }

  if valid_until < offset {
    damage.push(Damage { offset: valid_until, size: offset - valid_until })
  }

  Journal { entries, damage }
}
