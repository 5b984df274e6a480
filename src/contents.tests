import random
import ./drawn
import ./samples { entry }
import ./snapshot { Snapshot }

// Looks at the path of every item at every time.
fn last_beneath_slowly(known: Timeline, folder: History) -> Map<History, Time> {
  var found = Map<History, Time>()
  for at in drawn.times(known).filter(time => folder.span.has(time)) {
    for item, _ in known.stays {
      followed = drawn.history_slowly(known, item, at) else continue
      if drawn.is_only_guess(known, followed) { continue }

      above = known.route(item, at).parts[1..]
      if folder.item == items.root or above.any(part => part.item == folder.item) {
        found[followed] = at
      }
    }
  }

  found
}

test "each item that was beneath a folder is found, at the last time that it was" (seed: u64) {
  set_time_limit(120s)
  var rng = random.new(seed)
  for known in drawn.with_ragged(seed) {
    for whole in drawn.choices(known) {
      var later = whole
      later.span.first = rng.between(whole.span.first, whole.span.last)
      for folder in [whole, later] {
        expect last_beneath(known, folder) == last_beneath_slowly(known, folder)
      }
    }
  }
}

test "a folder in a circle isn't beneath itself" {
  entries = [
    entry(1, :deleted, 3, 0, "c"),
    entry(2, :changed, 1, 2, "a"),
    entry(3, :changed, 2, 1, "b"),
  ]
  (known, _) = timeline.build(entries, Snapshot { last_entry: 9, items: [] })
  span = Span { first: 1, last: 3 }
  expect last_beneath(known, History { item: 1, span })
    == Map.of_pairs([(History { item: 2, span }, Time(3))])
}
