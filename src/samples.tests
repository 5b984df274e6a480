// Builds the files that a server would write.
import crc
import ./items { Number, Place, Time }
import ./journal { Action, Entry }
import ./snapshot { Listed, Snapshot }

pub fn entry(at: Time, action: Action, item: Number, parent: Number, name: Str) -> Entry {
  Entry { at, action, item, place: Place { parent, name } }
}

// An item's number, its parent's and its name.
pub type Row = (Number, Number, Str)

pub fn snapshot_of(last_entry: Time, rows: [Row]) -> Snapshot {
  Snapshot {
    last_entry,
    items: rows.map(((number, parent, name)) => Listed { number, parent, name }),
  }
}

pub fn journal_file(entries: [Entry]) -> List<u8> {
  var file = copy "CHGJRNL1".bytes
  for written in entries {
    start = file.size
    file.push(0xFE)
    file.put_le64(u64(written.at))
    file.put_le64(written.item)
    file.put_le64(written.place.parent)
    file.push(written.action.code)
    file.put_le16(u16(written.place.name.size))
    file.extend(written.place.name)
    file.put_le32(crc.crc32(0, file[start..]))
  }

  file
}
