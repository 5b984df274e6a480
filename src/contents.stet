// Finds every item that was ever beneath a folder, in one pass forward through time.
//
// A folder's move takes along items that have no entry, but to list them at each move would be too
// slow. So an item that isn't found yet is flagged in its parent, and that in its own, and so on
// upward. Only flags are followed down, and each is followed once.
import ./history { History }
import ./items { Number, Span, Time }
import ./timeline { LifeKey, Timeline }

// An item comes into a folder.
data Arrival { at: Time, item: Number, life: Time }

// The first time in `during` that each stay is held by its parent, outside the gaps. Oldest first.
fn arrivals(known: Timeline, during: Span) -> List<Arrival> {
  var found = List<Arrival>()
  for item, stays in known.stays {
    for stay in stays {
      held = known.held_span(item, stay) else continue
      first = max(held.first, during.first)
      at = if known.gap_at(first) is some(gap) { gap.last + 1 } else { first }
      if held.has(at) and during.has(at) { found.push(Arrival { at, item, life: stay.life }) }
    }
  }

  found.sort_by_int(arrival => arrival.at)
  found
}

data Search {
  found: Set<LifeKey>,
  flagged: Map<Number, List<Number>> = Map(),  // Each folder's children that may lead to more.
}

// Flags an item and the folders above it. One that already has flags is itself flagged.
fn Search.flag(edit self, known: Timeline, start: Number, at: Time) {
  var item = start
  while known.held_stay(item, at) is some(stay) {
    parent = stay.place.parent
    had_flags = @flagged.has(parent)
    @flagged.get_or_insert(parent, []).push(item)
    if had_flags { break }
    item = parent
  }
}

// Finds the flagged items that are beneath the folder at this time, and clears their flags.
fn Search.collect(edit self, known: Timeline, folder: Number, at: Time) {
  claim every key in old @found { @found.has(key) }

  var pending: List<Number> = [folder]
  while pending.pop() is some(parent) {
    children = @flagged.swap_remove(parent) else continue
    for child in children {
      // One that has left since it was flagged has been flagged again, wherever it went.
      if known.held_stay(child, at) is some(stay) and stay.place.parent == parent {
        @found.add((child, stay.life))
        pending.push(child)
      }
    }
  }
}

// Adds to `lives` each item whose path had the folder in it, at any time outside the gaps.
pub fn with_all_beneath(known: Timeline, folder: History, lives: [LifeKey]) -> List<LifeKey> {
  require folder.item != items.root
  claim every key in lives { result.has(key) }

  var search = Search { found: Set.of(lives) }
  for Arrival { at, item, life } in arrivals(known, folder.span) {
    invariant every key in lives { search.found.has(key) }

    if search.found.has((item, life)) and not search.flagged.has(item) { continue }
    search.flag(known, item, at)
    search.collect(known, folder.item, at)
  }

  search.found.keys()
}
