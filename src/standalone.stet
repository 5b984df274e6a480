// A journal that needs no snapshot, because it's saved with the stays that its paths are read from.
import bytes
import crc
import ./timeline { Timeline }

const magic = "FOLDJRN1"
const header_size = magic.size + 4

pub data Damaged {}

Damaged is Shown {
  fn text(self) -> LogLine { "this standalone journal is damaged, so extract it again" }
}

pub fn has_magic(file: [u8]) -> Bool { file.starts_with(magic) }

pub fn encode(known: Timeline) -> List<u8> {
  body = bytes.encode(known)
  var file = copy magic.bytes
  file.put_le32(crc.crc32(0, body))
  file.extend(body)
  file
}

// An excerpt skips entries on purpose, so a lost one wouldn't show as a gap. That's why any damage
// refuses the whole file.
pub fn decode(file: [u8]) -> Timeline {
  if not has_magic(file) or file.size < header_size { fail Damaged {} }
  body = file[header_size..]
  if file.le32(magic.size) != crc.crc32(0, body) { fail Damaged {} }
  bytes.try_decode<Timeline>(body) else fail Damaged {}
}

pub proof fn reads_back(known: Timeline) { claim decode(encode(known)) == known }
