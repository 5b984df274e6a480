import ./model { Change, Record }
import ./report

fn history_of(known: Timeline, record: Record) -> History {
  history.at(known, record.entry.item, record.entry.at) else panic("an entry's item has no history")
}

fn identities_on_path(record: Record, number: Number) -> List<Int> {
  model.path_in(record.tree, number).map(item => item.identity)
}

// Whether the record's item is the folder or is beneath it, or else is above it and is moving.
fn touches(record: Record, folder: Int) -> Bool {
  path = identities_on_path(record, record.entry.item)
  chosen = record.tree.first_where(item => item.identity == folder) else return false
  is_above = identities_on_path(record, chosen.number).has(path[0])
  path.has(folder) or (is_above and record.entry.action is :moved_from | :moved_to)
}

test "with no gap, an excerpt has just the folder's events" (changes: List<Change>, pick: u8) {
  server = model.run(changes)
  records = server.records
  if records.is_empty() { return }
  chosen = records[Int(pick) % records.size]
  folder = identities_on_path(chosen, chosen.entry.item)[0]

  var expected = List<Int>()
  for index, record in records {
    other_half = match record.entry.action {
      :moved_from => index + 1
      :moved_to => index - 1
      else => index
    }

    if touches(record, folder) or touches(records[other_half], folder) {
      expected.push(record.entry.at)
    }
  }

  (known, _) = timeline.build(server.journal([]), server.snapshot())
  expect of_folder(known, history_of(known, chosen)).events.map(event => Int(event.at)) == expected
}

test "whatever is lost, an excerpt has the same paths, marks and gaps" (
  changes: List<Change>,
  lost: List<u8>,
  pick: u8,
) {
  server = model.run(changes)
  records = server.kept(lost)
  if records.is_empty() { return }
  chosen = records[Int(pick) % records.size]
  (known, _) = timeline.build(server.journal(lost), server.snapshot())
  folder = history_of(known, chosen)

  small = of_folder(known, folder)
  expect small.gaps == known.gaps
  expect small.has_event(chosen.entry.at, chosen.entry.action, chosen.entry.item)
  for event in small.events {
    expect report.path_text(small.route(event.item, event.at))
      == report.path_text(known.route(event.item, event.at))
  }

  // The folder can be followed in its excerpt just as it could before.
  expect history_of(small, chosen) == folder
  expect of_folder(small, folder) == small
}
