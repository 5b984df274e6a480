import random
import ./drawn
import ./journal { Entry }
import ./model { Change, Name, Trial }
import ./report
import ./samples { entry }

test "with no gap, a path finds each item that had it, with all its life and no more" (
  changes: List<Change>,
  top: Name,
  inner: Name?,
) {
  set_time_limit(120s)
  names: List<Str> = if inner is some(name) { [top.name, name.name] } else { [top.name] }
  server = model.run(changes)
  var expected = Set<Int>()
  for record in server.records {
    for item in record.tree {
      path = model.path_in(record.tree, item.number).reversed()
      if path.map(each => each.name).join("/") == names.join("/") { expected.add(item.identity) }
    }
  }

  (known, _) = timeline.build(server.journal([]), server.snapshot())
  var identities = List<Int>()
  for found in with_path(known, names) {
    item = server.owner(found.history.item, found.at) else panic("there was no such item")
    identities.push(item.identity)
    for time in 1..=known.snapshot_at {
      expect found.history.span.has(time)
        == (server.owner(item.number, time)?.identity == item.identity)
    }

    is_present = server.tree.any(each => each.identity == item.identity)
    expect found.history.fate(known) == if is_present { :present } else { :deleted }
  }

  expect identities.sorted() == expected.keys().sorted()
}

test "whatever is lost, two items share a history only if a gap hides all that differs" (
  changes: List<Change>,
  lost: List<u8>,
) {
  server = model.run(changes)
  entries = server.journal(lost)
  (known, _) = timeline.build(entries, server.snapshot())
  for earlier in entries {
    later =
      entries.first_where(each => each.item == earlier.item and each.at > earlier.at) else continue
    found = at(known, earlier.item, earlier.at) else panic("an entry's item has no history")
    is_linked = found.span.has(later.at)
    is_same = server.owner(earlier.item, earlier.at)?.identity
      == server.owner(later.item, later.at)?.identity
    if known.gaps.any(gap => earlier.at < gap.first < later.at) {
      if is_linked {
        expect earlier.place == later.place
          and earlier.action != :deleted
          and later.action != :created
      }
    } else {
      expect is_linked == is_same
    }
  }
}

fn true_path(server: model.Server, number: Number, time: Int) -> List<(Number, Text)> {
  model.path_in(server.tree_at(time), number).map(item => (item.number, item.name))
}

test "a history crosses a gap just if the full path is the same on both sides" (seed: u64) {
  for Trial { server, lost } in model.trials(seed) {
    entries = server.journal(lost)
    (known, _) = timeline.build(entries, server.snapshot())
    for gap in known.gaps {
      (earlier, later) = (gap.first - 1, gap.last + 1)

      // The entries beside the gap may show that something didn't stay through it.
      unsettled = entries.filter(each => {
        (each.at == earlier and each.action == :deleted)
          or (each.at == later and each.action is :created | :moved_to)
      })

      for number, _ in known.stays {
        is_crossed = (at(known, number, earlier) else continue).span.has(later)
        route = known.route(number, earlier)
        is_settled = not route.parts.any(part => unsettled.any(each => each.item == part.item))
        before = report.path_text(route)
        after = report.path_text(known.route(number, later))
        if is_crossed {
          expect before.starts_with("/") and before.replace("?", "") == after.replace("?", "")
          expect is_settled
        }

        if not before.has('?') and not after.has('?') {
          is_same_path = true_path(server, number, earlier) == true_path(server, number, later)
          expect is_crossed == (is_same_path and is_settled)
        }
      }
    }
  }
}

test "whatever is lost, a history has two items only with a warning" (seed: u64) {
  for Trial { server, lost } in model.trials(seed) {
    (known, _) = timeline.build(server.journal(lost), server.snapshot())
    times = server.times(lost)
    for Entry { at: asked, item, .. } in server.journal(lost) {
      found = at(known, item, asked) else panic("an entry's item has no history")
      for time in times.filter(each => found.span.has(each)) {
        expect at(known, item, time) == found
        if server.owner(item, time)?.identity != server.owner(item, asked)?.identity {
          expect report.crossing_warning(known, found) is not none
        }
      }
    }
  }
}

test "whatever is lost, each unmarked path finds the item that had it" (seed: u64) {
  for Trial { server, lost } in model.trials(seed) {
    (known, _) = timeline.build(server.journal(lost), server.snapshot())
    for Entry { at: time, item, .. } in server.journal(lost) {
      path = report.path_text(known.route(item, time))
      if path.has('?') { continue }
      found = with_path(known, path[1..].split('/').list())
      expect found.count(each => each.history == drawn.history_slowly(known, item, time)) == 1
    }
  }
}

fn timeline_by_hand(entries: [Entry], rows: [samples.Row]) -> Timeline {
  timeline.build(entries, samples.snapshot_of(9, rows)).0
}

test "a history stops at a gap in which a whole tree's numbers may have been reused" {
  known = timeline_by_hand(
    [entry(1, :created, 1, 0, "old"), entry(2, :created, 2, 1, "src")],
    [(1, 0, "new"), (2, 1, "src")],
  )
  [before] = with_path(known, ["old", "src"]) else panic("expected one match")
  [after] = with_path(known, ["new", "src"]) else panic("expected one match")
  expect before.history.span == Span { first: 2, last: 2 }
    and before.history.fate(known) == :lost(10)
  expect after.history.span == Span { first: 10, last: 10 }
}

test "a folder with no entry of its own is found by a path that its parent's move ended" {
  known = timeline_by_hand(
    [entry(8, :moved_from, 1, 0, "old"), entry(9, :moved_to, 1, 0, "new")],
    [(1, 0, "new"), (2, 1, "src")],
  )
  expect with_path(known, ["old", "src"])
    == [Match { history: History { item: 2, span: Span { first: 8, last: 10 } }, at: 8 }]
}

test "a history stops at a gap if a folder above is known to be new, though its path is the same" {
  known = timeline_by_hand(
    [
      entry(1, :created, 1, 0, "a"),
      entry(2, :created, 2, 1, "file"),
      entry(5, :created, 1, 0, "a"),
    ],
    [(1, 0, "a"), (2, 1, "file")],
  )
  expect at(known, 2, 2)?.span == Span { first: 2, last: 2 }
}

test "whatever is lost, a lost trail leads to the item's next sighting" (seed: u64) {
  for Trial { server, lost } in model.trials(seed) {
    entries = server.journal(lost)
    (known, _) = timeline.build(entries, server.snapshot())
    for Entry { at: asked, item, .. } in entries {
      found = at(known, item, asked) else panic("an entry's item has no history")
      :lost(lead) = found.fate(known) else continue

      next = entries.first_where(each => each.item == item and each.at > found.span.last)
      seen_at = next?.at else known.snapshot_at
      if server.owner(item, seen_at) is none or next?.action == :created {
        // Whatever has the number then is known to be another item.
        if lead is some(time) {
          expect time < seen_at and known.route(item, time).parts[0].is_doubtful
        }
      } else {
        time = lead else panic("the number is seen again, but there's no lead")
        expect found.span.last < time <= seen_at
        expect at(known, item, time) == at(known, item, seen_at)
        expect not known.route(item, time).parts[0].is_doubtful
      }
    }
  }
}

test "an id has the history that comparing its paths at each gap gives" (seed: u64) {
  set_time_limit(120s)
  for known in drawn.with_ragged(seed) {
    for item in [items.root] + known.stays.keys() {
      for time in -1..=known.snapshot_at + 1 {
        expect at(known, item, time) == drawn.history_slowly(known, item, time)
      }
    }
  }
}

// Those that are only a guess are joined, until another history of the life comes between.
fn histories_one_by_one(known: Timeline) -> List<History> {
  var found = List<History>()
  for next in drawn.histories(known) {
    if edit found.last() is some(last)
        and last.item == next.item
        and known.life_span(last.item, last.span.last) == known.life_span(next.item, next.span.last)
        and drawn.is_only_guess(known, last)
        and drawn.is_only_guess(known, next) {
      last.span.last = next.span.last
    } else {
      found.push(next)
    }
  }

  found
}

test "histories that are found together are those that are found one by one" (seed: u64) {
  set_time_limit(120s)
  var rng = random.new(seed)
  for known in drawn.with_ragged(seed) {
    // What's remembered of a folder depends on which items came first.
    var lives = known.all_lives()
    rng.shuffle(edit lives)
    together = of_lives(known, Set.of(lives))
    one_by_one = histories_one_by_one(known)
    expect Set.of(together) == Set.of(one_by_one) and together.size == one_by_one.size
  }
}

// An account holds all of these in memory, and searches through each.
test "however many gaps there are, a life has few more histories than certain stays" (seed: u64) {
  for known in drawn.with_ragged(seed) {
    for (item, life) in Set.of(known.all_lives()) {
      certain = known.life_stays(item, life).count(stay => not stay.is_guess)
      expect of_lives(known, Set.of([(item, life)])).size <= 2 * certain + 1
    }
  }
}

test "histories that are found together stop at a gap if their folders run in a circle" {
  known = timeline_by_hand(
    [1, 5].flat_map(first => [
      entry(first, :changed, 1, 2, "a"),
      entry(first + 1, :changed, 2, 1, "b"),
      entry(first + 2, :changed, 3, 2, "file"),
    ]),
    [],
  )
  expect at(known, 3, 3)?.span == Span { first: 1, last: 3 }
  expect Set.of(of_lives(known, Set.of(known.all_lives()))) == drawn.histories(known)
}

// Looks at the route of every item at every time. A match is at the last time that the item had the
// path in other stays than just before.
fn with_path_slowly(known: Timeline, names: [Str]) -> List<Match> {
  var found = Map<History, Time>()
  times = drawn.times(known)
  for item, _ in known.stays {
    for index, time in times {
      route = known.route(item, time)
      if not route.is_whole() or names_on(route) != names { continue }
      if index > 0 and known.route(item, times[index - 1]) == route { continue }

      followed = drawn.history_slowly(known, item, time) else panic("it has a path but no history")
      found[followed] = time
    }
  }

  found.map((history, time) => Match { history, at: time }).sorted_by(each => each.at)
}

fn names_on(route: Route) -> List<Str> {
  route.parts.reversed().map(part => part.stay.place.name[..])
}

test "a path finds each history that had it, with marks or without, and no other" (seed: u64) {
  set_time_limit(120s)
  for known in drawn.with_ragged(seed) {
    for names in Set.of(known.events.map(event => {
      names_on(known.route(event.item, event.at)).map(name => "{name}")
    })) {
      path = names.map(name => name[..])
      expect with_path(known, path) == with_path_slowly(known, path)
    }
  }
}
