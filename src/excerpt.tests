import ./drawn
import ./journal { Entry }
import ./model { Change, Record, Trial }
import ./report

fn history_of(known: Timeline, record: Record) -> History {
  history.at(known, record.entry.item, record.entry.at) else panic("an entry's item has no history")
}

fn identities_on_path(record: Record, number: Number) -> List<Int> {
  model.path_in(record.tree, number).map(item => item.identity)
}

// Whether the record's item is the folder or is beneath it, or else is above it and is moving.
fn touches(record: Record, folder: Int) -> Bool {
  path = identities_on_path(record, record.entry.item)
  chosen = record.tree.first_where(item => item.identity == folder) else return false
  is_above = identities_on_path(record, chosen.number).has(path[0])
  path.has(folder) or (is_above and record.entry.action is :moved_from | :moved_to)
}

test "with no gap, an excerpt has just the folder's events" (changes: List<Change>, pick: u8) {
  server = model.run(changes)
  records = server.records
  if records.is_empty() { return }
  chosen = records[Int(pick) % records.size]
  folder = identities_on_path(chosen, chosen.entry.item)[0]

  var expected = List<Int>()
  for index, record in records {
    other_half = match record.entry.action {
      :moved_from => index + 1
      :moved_to => index - 1
      else => index
    }

    if touches(record, folder) or touches(records[other_half], folder) {
      expected.push(record.entry.at)
    }
  }

  (known, _) = timeline.build(server.journal([]), server.snapshot())
  expect of_folder(known, history_of(known, chosen)).events.map(event => Int(event.at)) == expected
}

// The numbers on an item's path. They're the true ones if its route is whole and unmarked.
fn numbers_on_path(known: Timeline, record: Record, item: Number) -> List<Number> {
  route = known.route(item, record.entry.at)
  if report.path_text(route).has('?') { return route.parts.map(part => part.item) }
  model.path_in(record.tree, item).map(each => each.number)
}

test "whatever is lost, an excerpt has all of the folder's events and no others" (seed: u64) {
  for Trial { server, lost } in model.trials(seed) {
    records = server.kept(lost)
    (known, _) = timeline.build(server.journal(lost), server.snapshot())
    for folder in drawn.histories(known) {
      var times = Set<Int>()
      for record in records.filter(each => folder.span.has(each.entry.at)) {
        Entry { at, action, item, .. } = record.entry
        is_beneath = numbers_on_path(known, record, item).has(folder.item)
        is_above = numbers_on_path(known, record, folder.item).has(item)
        match action {
          :moved_from => if is_beneath or is_above { times.extend([at, at + 1]) }
          :moved_to => if is_beneath or is_above { times.extend([at - 1, at]) }
          :created | :changed | :deleted => if is_beneath { times.add(at) }
        }
      }

      expected = server.journal(lost).filter(entry => times.has(entry.at))
      small = of_folder(known, folder)
      expect history.at(small, folder.item, folder.span.first) == folder
      expect small.events
        == expected.map(entry => Event { at: entry.at, action: entry.action, item: entry.item })
    }
  }
}

test "an excerpt names only its own items, and the folders that have held them" (seed: u64) {
  for Trial { server, .. } in model.trials(seed) {
    records = server.records
    chosen = records.get(Int(seed % 8)) else continue
    folder = identities_on_path(chosen, chosen.entry.item)[0]
    (known, _) = timeline.build(server.journal([]), server.snapshot())
    small = of_folder(known, history_of(known, chosen))

    var expected = Set<Int>()
    for event in small.events {
      expected.add(identities_on_path(records[event.at - 1], event.item)[0])
    }

    for tree in records.map(record => record.tree) {
      for item in tree {
        if model.path_in(tree, item.number).any(each => each.identity == folder) {
          expected.add(item.identity)
        }
      }
    }

    paths = records.map(record => identities_on_path(record, record.entry.item))
    while paths.first_where(each => expected.has(each[0]) and not each.all(id => expected.has(id)))
        is some(path) {
      expected.extend(path)
    }

    var named = Set<Int>()
    for index, record in records {
      if small.stay_at(record.entry.item, record.entry.at) is not none {
        named.add(paths[index][0])
      }
    }

    expect named == expected
  }
}

test "whatever is lost, an excerpt has the same paths, marks and gaps" (
  changes: List<Change>,
  lost: List<u8>,
  pick: u8,
) {
  server = model.run(changes)
  records = server.kept(lost)
  if records.is_empty() { return }
  chosen = records[Int(pick) % records.size]
  (known, _) = timeline.build(server.journal(lost), server.snapshot())
  folder = history_of(known, chosen)

  small = of_folder(known, folder)
  expect small.gaps == known.gaps
  expect small.events.has(Event {
    at: chosen.entry.at,
    action: chosen.entry.action,
    item: chosen.entry.item,
  })

  for event in small.events {
    expect report.path_text(small.route(event.item, event.at))
      == report.path_text(known.route(event.item, event.at))
  }

  // The folder can be followed in its excerpt just as it could before.
  expect history_of(small, chosen) == folder
  expect of_folder(small, folder) == small
}

// What `find` says of an id, short of its lead to another item that had the number.
fn answer(known: Timeline, item: Number, at: Time) -> List<Text>? {
  found = try history.at(known, item, at)
  text = report.match_text(known, history.Match { history: found, at })
  own_lines = text.lines().filter(line => not line.starts_with("  same number"))
  [own_lines.join("\n")] + report.history_warnings(known, found)
}

test "whatever is lost, an excerpt says of each of its items what the server's journal does" (
  seed: u64,
) {
  for Trial { server, lost } in model.trials(seed) {
    records = server.kept(lost)
    chosen = records.get(Int(seed % 8)) else continue
    (known, _) = timeline.build(server.journal(lost), server.snapshot())
    small = of_folder(known, history_of(known, chosen))
    for event in small.events { expect answer(small, event.item, event.at) is not none }
    for item, _ in small.stays {
      for at in server.times(lost) {
        lines = answer(small, item, at) else continue
        expect lines == answer(known, item, at)
        if known.gaps.is_empty() {
          expect not lines.any(line => line.has('?') or line.contains("lost"))
        }
      }
    }
  }
}

// Each number and time at which a path has the folder in it, with marks or without.
fn sightings_inside(known: Timeline, folder: History) -> List<(Number, Time)> {
  var found = List<(Number, Time)>()
  for at in drawn.times(known).filter(time => folder.span.has(time)) {
    for item, _ in known.stays {
      if known.route(item, at).parts.any(part => part.item == folder.item) {
        found.push((item, at))
      }
    }
  }

  found
}

test "an excerpt finds whatever was ever in its folder, as the server's journal does" (seed: u64) {
  set_time_limit(120s)
  for known in drawn.timelines(seed) {
    for folder in drawn.histories(known) {
      small = of_folder(known, folder)
      for (item, at) in sightings_inside(known, folder) {
        expect answer(small, item, at) is some(lines) and lines == answer(known, item, at)

        route = known.route(item, at)
        if not route.is_whole() { continue }
        names = route.parts.reversed().map(part => part.stay.place.name[..])
        wanted = history.at(known, item, at)
        expect history.with_path(small, names).filter(found => found.history == wanted)
          == history.with_path(known, names).filter(found => found.history == wanted)
      }
    }
  }
}

test "an excerpt names nothing but what was in its folder, and the folders that held it" (
  seed: u64,
) {
  set_time_limit(120s)
  for known in drawn.timelines(seed) {
    for folder in drawn.histories(known) {
      small = of_folder(known, folder)
      seen = sightings_inside(known, folder) + small.events.map(event => (event.item, event.at))
      lives = seen.map(((item, at)) => (item, known.stay_at(item, at)?.life else panic("no stay")))
      expect small.stays == kept_stays(known, with_folders_above(known, lives))
    }
  }
}
