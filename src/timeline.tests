import ./model { Change, Trial }
import ./samples { entry }

test "with no gap, every path is the true one, and unmarked" (changes: List<Change>, skipped: u8) {
  set_time_limit(120s)
  server = model.run(changes)
  records = server.records[Int(skipped) % (server.records.size + 1)..]
  (timeline, conflicts) = build(records.map(record => record.entry), server.snapshot())
  expect conflicts == [] and timeline.gaps == []
  for record in records {
    for item in record.tree {
      route = timeline.route(item.number, record.entry.at)
      expect route.is_whole() and not route.parts.any(part => part.is_doubtful)
      expect route.parts.map(part => (part.item, part.stay.place.name))
        == model.path_in(record.tree, item.number).map(each => (each.number, each.name))
    }
  }
}

test "whatever is lost, each unmarked part is true" (changes: List<Change>, lost: List<u8>) {
  server = model.run(changes)
  (timeline, conflicts) = build(server.journal(lost), server.snapshot())
  expect conflicts == []
  for record in server.kept(lost) {
    route = timeline.route(record.entry.item, record.entry.at)
    truth = model.path_in(record.tree, record.entry.item)
    sure = route.parts.filter(part => not part.is_doubtful)
    expect sure.size >= 1
    expect sure.map(part => (part.item, part.stay.place.name))
      == truth.first_items(sure.size).map(each => (each.number, each.name))

    is_unmarked = route.is_whole() and sure.size == route.parts.size
    expect is_unmarked == (sure.size == truth.size)
    if timeline.gaps.all(gap => gap.last < record.entry.at) { expect is_unmarked }
  }
}

test "the gaps are just the missing entries" (changes: List<Change>, lost: List<u8>) {
  server = model.run(changes)
  entries = server.journal(lost)
  (timeline, _) = build(entries, server.snapshot())
  for at in 0..server.records.size + 3 {
    is_missing = at <= server.records.size
      and entries.any(each => each.at < at)
      and not entries.any(each => each.at == at)
    expect timeline.gaps.any(gap => gap.has(at)) == is_missing
  }
}

test "a guess isn't put in an earlier owner of its parent's number" {
  entries = [entry(1, :changed, 9, 8, "file"), entry(2, :deleted, 7, 0, "old")]
  listing = [
    snapshot.Listed { number: 7, parent: 0, name: "new" },
    snapshot.Listed { number: 8, parent: 7, name: "b" },
  ]
  (timeline, _) = build(entries, Snapshot { last_entry: 9, items: listing })
  route = timeline.route(9, 1)
  expect route.top == 7 and route.parts.map(part => part.item) == [9, 8]
}

test "a path that runs in a circle is cut there" {
  listing = [
    snapshot.Listed { number: 7, parent: 0, name: "a" },
    snapshot.Listed { number: 8, parent: 7, name: "b" },
  ]
  (timeline, _) = build([entry(1, :changed, 7, 8, "a")], Snapshot { last_entry: 9, items: listing })
  route = timeline.route(7, 1)
  expect route.top == 7 and route.parts.map(part => part.item) == [7, 8]
}

expect build([entry(5, :deleted, 7, 0, "a")], Snapshot {
  last_entry: 4,
  items: [],
}) fails StaleSnapshot { snapshot_entry: 4, journal_entry: 5 }

test "whatever is lost, a number isn't guessed at in a stretch that has an entry for it" (
  seed: u64,
) {
  for Trial { server, lost } in model.trials(seed) {
    entries = server.journal(lost)
    (timeline, _) = build(entries, server.snapshot())
    for at in server.times(lost) {
      for item, _ in timeline.stays {
        // The snapshot speaks for every number, even by leaving it out.
        seen = entries.filter(each => each.item == item).map(each => Int(each.at))
          + [timeline.snapshot_at]
        is_settled = seen.any(time => {
          not timeline.gaps.any(gap => min(time, at) < gap.first < max(time, at))
        })

        if not is_settled { continue }
        truth = server.owner(item, at)
        stay = timeline.stay_at(item, at)
        expect stay?.place == truth.map(each => Place { parent: each.parent, name: each.name })
        expect stay?.is_guess != true
      }
    }
  }
}

// What walks through an item's past takes a step for each of these times, so they have to be few.
test "whatever is lost, a path is looked at again only after a gap or a change of place" (
  seed: u64,
) {
  for Trial { server, lost } in model.trials(seed) {
    entries = server.journal(lost)
    (timeline, _) = build(entries, server.snapshot())
    for item, stays in timeline.stays {
      span = Span { first: stays[0].span.first, last: timeline.snapshot_at }
      for at in timeline.path_times(item, span).filter(time => time > span.first) {
        expect timeline.gap_at(at - 1) is not none or entries.any(each => {
          (each.at == at and each.action is :created | :moved_to)
            or (each.at == at - 1 and each.action == :deleted)
        })
      }
    }
  }
}
