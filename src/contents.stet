// Finds every item that was ever beneath a folder, in one pass forward through time.
//
// A folder's move takes along items that have no entry, but to list them at each move would be too
// slow. So an item that isn't found yet is flagged in its parent, and that in its own, and so on
// upward. Only flags are followed down, and each is followed once.
part departures

import ./history { History }
import ./items { Number, Span, Time }
import ./rewind { Stay }
import ./timeline { LifeKey, Route, Timeline }

// An item comes into a folder.
data Arrival { at: Time, item: Number, stay: read Stay }

// The first time in `during` that each stay is held by its parent, outside the gaps. Oldest first.
fn arrivals(known: Timeline, during: Span) -> List<Arrival> {
  claim every later in 0..result.size {
    every earlier in 0..later { result[earlier].at <= result[later].at }
  }

  claim every arrival in result { is_held(known, arrival.item, arrival.stay, arrival.at) }
  claim every item, stays in known.stays {
    every stay in stays { has_arrival(result, known, during, item, stay) }
  }

  var found = List<Arrival>()
  for item, stays in known.stays {
    invariant every each in found { is_held(known, each.item, each.stay, each.at) }
    invariant every number, track in known.stays {
      _rest.has(number) or every each in track { has_arrival(found, known, during, number, each) }
    }

    spec before = found
    for index, stay in stays {
      invariant every each in found { is_held(known, each.item, each.stay, each.at) }
      invariant every each in before { found.has(each) }
      invariant every done in stays[..index] { has_arrival(found, known, during, item, done) }

      held = known.held_span(item, stay) else continue
      first = max(held.first, during.first)
      at = if known.gap_at(first) is some(gap) { gap.last + 1 } else { first }
      if held.has(at) and during.has(at) { found.push(Arrival { at, item, stay }) }
    }
  }

  found.sort_by_int(arrival => arrival.at)
  found
}

// Each folder's children that may lead to an item that isn't found yet.
data Flags { children: Map<Number, List<Number>> = Map() }

fn Flags.are_in(self, folder: Number) -> Bool { @children.has(folder) }

// Flags an item and the folders above it. One that already has flags is itself flagged.
fn Flags.raise(edit self, known: Timeline, start: Number, at: Time) {
  claim every item: Number {
    if item == start
        or (old self).lead_to(known, item, at)
        or (@are_in(item) and not (old self).are_in(item)) {
      @lead_to(known, item, at)
    }
  }

  var item = start
  while known.stay_at(item, at) is some(stay) and known.may_climb(item, stay, at) {
    invariant every other: Number {
      if other != item
          and (other == start
            or (old self).lead_to(known, other, at)
            or (@are_in(other) and not (old self).are_in(other))) {
        @lead_to(known, other, at)
      }
    }

    parent = stay.place.parent
    had_flags = @are_in(parent)
    @children.get_or_insert(parent, []).push(item)
    if had_flags { break }
    item = parent
  }
}

// Returns the flagged items that are beneath the folder at this time, and clears their flags.
fn Flags.collect(edit self, known: Timeline, folder: Number, at: Time) -> List<LifeKey> {
  claim every (item, _) in result { is_anywhere_beneath(known, folder, item, at) }
  claim not @are_in(folder)
  claim every item: Number { (old self).are_in(item) or not @are_in(item) }
  claim every item: Number {
    if (old self).lead_to(known, item, at) {
      @lead_to(known, item, at) or (is_among(result, known, item, at) and not @are_in(item))
    }
  }

  var reached = List<LifeKey>(), pending: List<Number> = [folder]
  while pending.pop() is some(parent) {
    invariant every (item, _) in reached {
      is_beneath_in_levels(known, folder, item, at, reached.size)
    }

    invariant every item in pending {
      item == folder or is_beneath_in_levels(known, folder, item, at, reached.size)
    }

    invariant pending.has(folder) or not @are_in(folder)
    invariant every item: Number { (old self).are_in(item) or not @are_in(item) }
    invariant every item: Number {
      if (old self).lead_to(known, item, at) {
        @lead_to(known, item, at)
          or (is_among(reached, known, item, at) and (pending.has(item) or not @are_in(item)))
      }
    }

    children = @children.swap_remove(parent) else continue
    for index, child in children {
      invariant parent == folder or is_beneath_in_levels(known, folder, parent, at, reached.size)
      invariant every (item, _) in reached {
        is_beneath_in_levels(known, folder, item, at, reached.size)
      }

      invariant every item in pending {
        item == folder or is_beneath_in_levels(known, folder, item, at, reached.size)
      }

      invariant pending.has(folder) or not @are_in(folder)
      invariant every item: Number {
        if (old self).lead_to(known, item, at) {
          @lead_to(known, item, at)
            or (is_among(reached, known, item, at) and (pending.has(item) or not @are_in(item)))
            or (children[index..].has(item) and known.stay_at(item, at)?.place.parent == parent)
        }
      }

      // One that has left since it was flagged has been flagged again, wherever it went.
      if known.stay_at(child, at) is some(stay)
          and stay.place.parent == parent
          and known.may_climb(child, stay, at) {
        proof children_are_beneath(known, folder, child, stay, at, reached.size)
        reached.push((child, stay.life))
        pending.push(child)
      }
    }
  }

  reached
}

data Search { found: Set<LifeKey>, flags: Flags = Flags {} }

// Adds to `lives` each item whose path had the folder in it, at any time outside the gaps.
pub fn with_all_beneath(known: Timeline, folder: History, lives: [LifeKey]) -> Set<LifeKey> {
  require folder.item != items.root
  claim every key in lives { result.has(key) }
  claim every at: Int {
    if is_watched(known, folder.span, at) { has_all_beneath(result, known, folder.item, at) }
  }

  var search = Search { found: Set.of(lives) }
  arrived = arrivals(known, folder.span)
  spec var now = 0
  for index, Arrival { at, item, stay } in arrived {
    invariant now == (arrived.get(index - 1)?.at else 0)
    invariant not search.flags.are_in(folder.item) or arrived.get(index)?.at == now
    invariant every done in arrived[..index] {
      if is_held(known, done.item, done.stay, now) { search.tracks(known, done.item, now) }
    }

    invariant every time in 0..now {
      if is_watched(known, folder.span, time) {
        has_all_beneath(search.found, known, folder.item, time)
      }
    }

    prove every time in now..at {
      if is_watched(known, folder.span, time) {
        has_all_beneath(search.found, known, folder.item, time)
      }
    } by {
      nothing_is_missed(search, known, folder, arrived, index, now, time)
    }

    spec now = at
    may_lead_to_more = not search.found.has((item, stay.life)) or search.flags.are_in(item)
    if may_lead_to_more { search.flags.raise(known, item, at) }

    // A whole tree may arrive at once, and its items then share the flags on their folders.
    if arrived.get(index + 1)?.at != at {
      search.found.extend(search.flags.collect(known, folder.item, at))
    }
  }

  prove every time in now..=folder.span.last {
    if is_watched(known, folder.span, time) {
      has_all_beneath(search.found, known, folder.item, time)
    }
  } by {
    nothing_is_missed(search, known, folder, arrived, arrived.size, now, time)
  }

  search.found
}

// ## Nothing is missed

// The times that have paths to look at.
pub spec fn is_watched(known: Timeline, during: Span, at: Int) -> Bool {
  during.has(at) and not known.is_in_gap(at)
}

// The item is in this stay, and a route may climb from it.
spec fn is_held(known: Timeline, item: Number, stay: Stay, at: Int) -> Bool {
  known.stay_at(item, at) == stay and known.may_climb(item, stay, at)
}

spec fn has_arrival(
  arrived: [Arrival],
  known: Timeline,
  during: Span,
  item: Number,
  stay: Stay,
) -> Bool {
  every at: Int {
    if is_watched(known, during, at) and is_held(known, item, stay, at) {
      any arrival in arrived {
        arrival.item == item and arrival.stay == stay and arrival.at <= at
      }
    }
  }
}

// As `is_in_lives`, for a list.
spec fn is_among(lives: [LifeKey], known: Timeline, item: Number, at: Int) -> Bool {
  known.stay_at(item, at) is some(stay) and lives.has((item, stay.life))
}

// The item is flagged in its parent, if it's held by one.
spec fn Flags.lead_to(self, known: Timeline, item: Number, at: Int) -> Bool {
  stay = known.stay_at(item, at) else return true
  not is_held(known, item, stay, at)
    or (@children.get(stay.place.parent) is some(flagged) and flagged.has(item))
}

// The item is flagged, or else it's found and has no flags of its own.
spec fn Search.tracks(self, known: Timeline, item: Number, at: Int) -> Bool {
  @flags.lead_to(known, item, at)
    or (known.is_in_lives(@found, item, at) and not @flags.are_in(item))
}

// The folder is this many levels above the item, or fewer.
pub spec fn is_beneath(known: Timeline, folder: Number, item: Number, at: Int, depth: Int) -> Bool {
  stay = known.stay_at(item, at) else return false
  depth > 0
    and is_held(known, item, stay, at)
    and (stay.place.parent == folder or is_beneath(known, folder, stay.place.parent, at, depth - 1))
}

pub spec fn is_anywhere_beneath(known: Timeline, folder: Number, item: Number, at: Int) -> Bool {
  any depth: Int { is_beneath(known, folder, item, at, depth) }
}

// The item was beneath the folder at this time, which is in the folder's history and not in a gap.
// This goes by parents alone, so it's no use for the root, and a folder in a circle is beneath
// itself.
pub spec fn is_beneath_in_history(known: Timeline, folder: History, item: Number, at: Int) -> Bool {
  is_watched(known, folder.span, at) and is_anywhere_beneath(known, folder.item, item, at)
}

// As `is_anywhere_beneath`, with a bound that a loop can keep.
spec fn is_beneath_in_levels(
  known: Timeline,
  folder: Number,
  item: Number,
  at: Int,
  levels: Int,
) -> Bool {
  any depth in 0..=levels { is_beneath(known, folder, item, at, depth) }
}

proof fn children_are_beneath(
  known: Timeline,
  folder: Number,
  child: Number,
  stay: Stay,
  at: Int,
  levels: Size,
) {
  require is_held(known, child, stay, at)
  require stay.place.parent == folder
    or is_beneath_in_levels(known, folder, stay.place.parent, at, levels)
  claim is_beneath_in_levels(known, folder, child, at, levels + 1)

  prove every depth in 0..=levels {
    if is_beneath(known, folder, stay.place.parent, at, depth) {
      is_beneath(known, folder, child, at, depth + 1)
    }
  }
}

pub spec fn has_all_beneath(found: Set<LifeKey>, known: Timeline, folder: Number, at: Int) -> Bool {
  every item: Number {
    every depth: Int {
      if is_beneath(known, folder, item, at, depth) { known.is_in_lives(found, item, at) }
    }
  }
}

proof fn flags_lead_down(
  search: Search,
  known: Timeline,
  folder: Number,
  item: Number,
  at: Int,
  depth: Int,
) {
  require not search.flags.are_in(folder), every each: Number { search.tracks(known, each, at) }
  claim if is_beneath(known, folder, item, at, depth) {
    known.is_in_lives(search.found, item, at) and not search.flags.are_in(item)
  }

  if depth > 0 and known.stay_at(item, at) is some(stay) {
    flags_lead_down(search, known, folder, stay.place.parent, at, depth - 1)
  }
}

// The first `count` arrivals have been dealt with by `now`, and no other comes by `at`.
proof fn nothing_is_missed(
  search: Search,
  known: Timeline,
  folder: History,
  arrived: [Arrival],
  count: Size,
  now: Int,
  at: Int,
) {
  require count <= arrived.size, now <= at, is_watched(known, folder.span, at)
  require not search.flags.are_in(folder.item)
  require every item, stays in known.stays {
    every stay in stays { has_arrival(arrived, known, folder.span, item, stay) }
  }

  require every later in arrived[count..] { at < later.at }
  require every done in arrived[..count] {
    done.at <= now
      and is_held(known, done.item, done.stay, done.at)
      and if is_held(known, done.item, done.stay, now) { search.tracks(known, done.item, now) }
  }

  claim has_all_beneath(search.found, known, folder.item, at)

  prove every done in arrived[..count] {
    if is_held(known, done.item, done.stay, at) { search.tracks(known, done.item, at) }
  }

  prove every item: Number { search.tracks(known, item, at) }
  prove every item: Number {
    every depth: Int {
      if is_beneath(known, folder.item, item, at, depth) {
        known.is_in_lives(search.found, item, at)
      }
    }
  } by {
    flags_lead_down(search, known, folder.item, item, at, depth)
  }
}

// Whatever has the folder in its route is beneath it.
pub proof fn routes_are_held(
  known: Timeline,
  item: Number,
  at: Int,
  route: Route,
  low: Size,
  high: Size,
) {
  require known.is_route(item, at, route), low < high < route.parts.size
  claim is_beneath(known, route.parts[high].item, route.parts[low].item, at, high - low)
  decreases high - low

  if low + 1 < high { routes_are_held(known, item, at, route, low + 1, high) }
}
