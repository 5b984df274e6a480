import random
import ./excerpt
import ./history
import ./journal { Action, Entry }
import ./items { Place }
import ./model { Trial }
import ./report
import ./samples { entry }
import ./snapshot { Listed, Snapshot }

// What's known at one time. A number is none if it's unused, and is left out if nothing says.
type Tree = Map<Number, Place?>

// Whether no item is inside an unused number, or inside itself.
fn could_be_tree(tree: Tree) -> Bool {
  for _, start in tree {
    var place = start else continue
    for depth in 0..=tree.size {
      above = tree.get(place.parent) else break
      place = above else return false
      if depth == tree.size { return false }
    }
  }

  true
}

// Returns false if no server could have written this entry next.
fn replay(edit tree: Tree, next: Entry, previous: Entry?) -> Bool {
  if previous is some(before) {
    if (before.action == :moved_from) != (next.action == :moved_to) { return false }
    if next.action == :moved_to and before.item != next.item { return false }
  }

  fits = match next.action {
    :created => tree[next.item] is none
    :moved_to => true
    :changed | :moved_from | :deleted => tree[next.item] == next.place
  }

  tree[next.item] = if next.action == :deleted { none } else { next.place }
  fits and could_be_tree(tree)
}

// Plays entries with no gap forward, from where each number is first seen. `last` is how they end.
fn could_be_stretch(entries: [Entry], last: Tree) -> Bool {
  var tree = copy last
  for each in reverse entries {
    tree[each.item] = if each.action == :created { none } else { each.place }
  }

  if not could_be_tree(tree) { return false }
  for index, each in entries {
    if not replay(edit tree, each, entries.get(index - 1)) { return false }
  }

  last.all((number, place) => tree[number] == place)
}

// A plain version of the search for conflicts, which is written from FORMATS.md.
fn could_have_happened(entries: [Entry], latest: Snapshot) -> Bool {
  var last = Tree()
  for each in entries {
    for number in [each.item, each.place.parent] {
      if number != 0 { last[number] = none }
    }
  }

  for row in latest.items {
    last[row.number] = Place { parent: row.parent, name: row.name }
  }

  var start = 0
  for index, each in entries {
    if entries.get(index + 1)?.at == each.at + 1 { continue }
    ending = if each.at == latest.last_entry { last } else { Tree() }
    if not could_be_stretch(entries[start..index + 1], ending) { return false }
    start = index + 1
  }

  true
}

test "a conflict is reported just if no server could have written the journal" (seed: u64) {
  var rng = random.new(seed)
  for trial in model.trials(seed) {
    entries = trial.falsified_journal(edit rng)
    latest = trial.server.snapshot()
    expect timeline.build(entries, latest).1.is_empty() == could_have_happened(entries, latest)
  }
}

fn entries_at(at: Time) -> List<Entry> {
  var all = List<Entry>()
  for action in Action.all {
    for item in 1..=2 {
      for parent in 0..=2 { all.push(entry(at, action, u64(item), u64(parent), "a")) }
    }
  }

  all
}

test "every journal of three entries and two numbers is reported, or else true and unmarked" {
  set_time_limit(120s)
  trees: List<List<(Number, Number)>> = [[], [(1, 0)], [(1, 0), (2, 0)], [(1, 0), (2, 1)]]
  listing = trees[each(0..4)].map(((number, parent)) => Listed { number, parent, name: "a" })
  latest = Snapshot { last_entry: each(3, 4), items: listing }
  for first in entries_at(1) {
    for second in entries_at(2) {
      for third in entries_at(3) {
        (known, found) = timeline.build([first, second, third], latest)
        expect found.is_empty() == could_have_happened([first, second, third], latest)
        if found.is_empty() and known.gaps.is_empty() {
          expect not known.events.any(
            event => report.path_text(known.route(event.item, event.at)).has('?')
          )
        }
      }
    }
  }
}

test "a journal that contradicts itself can still be followed and extracted from" (seed: u64) {
  var rng = random.new(seed)
  for trial in model.trials(seed) {
    (known, _) = timeline.build(trial.falsified_journal(edit rng), trial.server.snapshot())
    for chosen in known.events {
      folder =
        history.at(known, chosen.item, chosen.at) else panic("an entry's item has no history")
      small = excerpt.of_folder(known, folder)
      expect small.events.has(chosen) and history.at(small, chosen.item, chosen.at) == folder
      for event in small.events {
        expect report.path_text(small.route(event.item, event.at))
          == report.path_text(known.route(event.item, event.at))
      }
    }
  }
}

test "the next owner of an orphan's number isn't an orphan" {
  entries = [
    entry(1, :deleted, 1, 0, "old"),
    entry(2, :created, 1, 0, "new"),
    entry(3, :deleted, 2, 1, "file"),
    entry(4, :created, 2, 1, "file"),
  ]
  (known, found) = timeline.build(entries, Snapshot { last_entry: 9, items: [] })
  expect found == [Conflict { at: 1, item: 2, kind: :orphaned(1) }]
  expect report.path_text(known.route(2, 3)) == "#1?/file"
  expect report.path_text(known.route(2, 4)) == "/new/file"
}

test "a circle is found even if it begins just after a gap" {
  entries = [
    entry(1, :deleted, 3, 0, "c"),
    entry(4, :changed, 1, 2, "a"),
    entry(5, :changed, 2, 1, "b"),
  ]
  (_, found) = timeline.build(entries, Snapshot { last_entry: 9, items: [] })
  expect found == [Conflict { at: 4, item: 2, kind: :inside_itself }]
}
