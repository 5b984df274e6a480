import ./journal { Entry }
import ./model { Change, Item, Name }
import ./samples { entry }
import ./snapshot { Listed, Snapshot }

fn owner(server: model.Server, number: Number, time: Int) -> Item? {
  tree = server.records.get(time - 1)?.tree else server.tree
  tree.first_where(item => item.number == number)
}

test "with no gap, a path finds each item that had it, with all its life and no more" (
  changes: List<Change>,
  top: Name,
  inner: Name?,
) {
  names: List<Str> = if inner is some(name) { [top.name, name.name] } else { [top.name] }
  server = model.run(changes)
  var expected = Set<Int>()
  for record in server.records {
    for item in record.tree {
      path = model.path_in(record.tree, item.number).reversed()
      if path.map(each => each.name).join("/") == names.join("/") { expected.add(item.identity) }
    }
  }

  (known, _) = timeline.build(server.journal([]), server.snapshot())
  var identities = List<Int>()
  for found in with_path(known, names) {
    item = owner(server, found.history.item, found.at) else panic("there was no such item")
    identities.push(item.identity)
    for time in 1..=known.snapshot_at {
      expect found.history.span.has(time)
        == (owner(server, item.number, time)?.identity == item.identity)
    }

    is_present = server.tree.any(each => each.identity == item.identity)
    expect found.history.fate(known) == if is_present { :present } else { :deleted }
  }

  expect identities.sorted() == expected.keys().sorted()
}

test "whatever is lost, two items share a history only if a gap hides all that differs" (
  changes: List<Change>,
  lost: List<u8>,
) {
  server = model.run(changes)
  entries = server.journal(lost)
  (known, _) = timeline.build(entries, server.snapshot())
  for earlier in entries {
    later =
      entries.first_where(each => each.item == earlier.item and each.at > earlier.at) else continue
    found = at(known, earlier.item, earlier.at) else panic("an entry's item has no history")
    is_linked = found.span.has(later.at)
    is_same = owner(server, earlier.item, earlier.at)?.identity
      == owner(server, later.item, later.at)?.identity
    if known.gaps.any(gap => earlier.at < gap.first < later.at) {
      if is_linked {
        expect earlier.place == later.place
          and earlier.action != :deleted
          and later.action != :created
      }
    } else {
      expect is_linked == is_same
    }
  }
}

fn timeline_of(entries: [Entry], rows: [(Number, Number, Str)]) -> Timeline {
  listing = rows.map(((number, parent, name)) => Listed { number, parent, name })
  timeline.build(entries, Snapshot { last_entry: 9, items: listing }).0
}

test "a history stops at a gap in which a whole tree's numbers may have been reused" {
  known = timeline_of(
    [entry(1, :created, 1, 0, "old"), entry(2, :created, 2, 1, "src")],
    [(1, 0, "new"), (2, 1, "src")],
  )
  [before] = with_path(known, ["old", "src"]) else panic("expected one match")
  [after] = with_path(known, ["new", "src"]) else panic("expected one match")
  expect before.history.span == Span { first: 2, last: 2 }
    and before.history.fate(known) == :lost(10)
  expect after.history.span == Span { first: 10, last: 10 }
}

test "a folder with no entry of its own is found by a path that its parent's move ended" {
  known = timeline_of(
    [entry(8, :moved_from, 1, 0, "old"), entry(9, :moved_to, 1, 0, "new")],
    [(1, 0, "new"), (2, 1, "src")],
  )
  expect with_path(known, ["old", "src"])
    == [Match { history: History { item: 2, span: Span { first: 8, last: 10 } }, at: 8 }]
}
