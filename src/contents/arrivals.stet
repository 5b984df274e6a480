// The pass forward through time, which finds each life that was ever beneath a folder.
part of contents

// An item comes into a folder.
data Arrival { at: Time, item: Number, stay: read Stay }

// The first time in `during` that each stay is held by its parent, outside the gaps. Oldest first.
fn arrivals(known: Timeline, during: Span) -> List<Arrival> {
  claim every later in 0..result.size {
    every earlier in 0..later { result[earlier].at <= result[later].at }
  }

  claim every arrival in result { is_held(known, arrival.item, arrival.stay, arrival.at) }
  claim every item, stays in known.stays {
    every stay in stays { has_arrival(result, known, during, item, stay) }
  }

  var found = List<Arrival>()
  for item, stays in known.stays {
    invariant every each in found { is_held(known, each.item, each.stay, each.at) }
    invariant every number, track in known.stays {
      _rest.has(number) or every each in track { has_arrival(found, known, during, number, each) }
    }

    spec before = found
    for index, stay in stays {
      invariant every each in found { is_held(known, each.item, each.stay, each.at) }
      invariant every each in before { found.has(each) }
      invariant every done in stays[..index] { has_arrival(found, known, during, item, done) }

      held = known.held_span(item, stay) else continue
      watched = known.trimmed(max(held.first, during.first), min(held.last, during.last))
      if watched is some(span) { found.push(Arrival { at: span.first, item, stay }) }
    }
  }

  found.sort_by_int(arrival => arrival.at)
  found
}

// The lives that have been found beneath the folder so far.
data LifeSearch { found: Set<LifeKey>, flags: Flags = Flags {} }

// Adds to `lives` each item whose path had the folder in it, at any time outside the gaps.
pub fn with_all_beneath(known: Timeline, folder: History, lives: [LifeKey]) -> Set<LifeKey> {
  require folder.item != items.root
  claim every key in lives { result.has(key) }
  claim every at: Int {
    if is_watched(known, folder.span, at) { has_all_beneath(result, known, folder.item, at) }
  }

  var search = LifeSearch { found: Set.of(lives) }
  arrived = arrivals(known, folder.span)
  spec var now = 0
  for index, Arrival { at, item, stay } in arrived {
    invariant now == (arrived.get(index - 1)?.at else 0)
    invariant not search.flags.are_in(folder.item) or arrived.get(index)?.at == now
    invariant every done in arrived[..index] {
      if is_held(known, done.item, done.stay, now) { search.tracks(known, done.item, now) }
    }

    invariant every time in 0..now {
      if is_watched(known, folder.span, time) {
        has_all_beneath(search.found, known, folder.item, time)
      }
    }

    prove every time in now..at {
      if is_watched(known, folder.span, time) {
        has_all_beneath(search.found, known, folder.item, time)
      }
    } by {
      every_life_is_found(search, known, folder, arrived, index, now, time)
    }

    spec now = at
    may_lead_to_more = not search.found.has((item, stay.life)) or search.flags.are_in(item)
    if may_lead_to_more { search.flags.raise(known, item, at) }

    // A whole tree may arrive at once, and its items then share the flags on their folders.
    if arrived.get(index + 1)?.at != at {
      search.found.extend(search.flags.collect(known, folder.item, at))
    }
  }

  prove every time in now..=folder.span.last {
    if is_watched(known, folder.span, time) {
      has_all_beneath(search.found, known, folder.item, time)
    }
  } by {
    every_life_is_found(search, known, folder, arrived, arrived.size, now, time)
  }

  search.found
}

// ## Every life is found

spec fn has_arrival(
  arrived: [Arrival],
  known: Timeline,
  during: Span,
  item: Number,
  stay: Stay,
) -> Bool {
  every at: Int {
    if is_watched(known, during, at) and is_held(known, item, stay, at) {
      any arrival in arrived {
        arrival.item == item and arrival.stay == stay and arrival.at <= at
      }
    }
  }
}

spec fn has_all_beneath(found: Set<LifeKey>, known: Timeline, folder: Number, at: Int) -> Bool {
  every item: Number {
    every depth: Int {
      if is_beneath(known, folder, item, at, depth) { known.is_in_lives(found, item, at) }
    }
  }
}

// The item is flagged, or else it's found and has no flags of its own.
spec fn LifeSearch.tracks(self, known: Timeline, item: Number, at: Int) -> Bool {
  @flags.lead_to(known, item, at)
    or (known.is_in_lives(@found, item, at) and not @flags.are_in(item))
}

proof fn flags_lead_to_lives(
  search: LifeSearch,
  known: Timeline,
  folder: Number,
  item: Number,
  at: Int,
  depth: Int,
) {
  require not search.flags.are_in(folder), every each: Number { search.tracks(known, each, at) }
  claim if is_beneath(known, folder, item, at, depth) {
    known.is_in_lives(search.found, item, at) and not search.flags.are_in(item)
  }

  if depth > 0 and known.stay_at(item, at) is some(stay) {
    flags_lead_to_lives(search, known, folder, stay.place.parent, at, depth - 1)
  }
}

// The first `count` arrivals have been dealt with by `now`, and no other comes by `at`.
proof fn every_life_is_found(
  search: LifeSearch,
  known: Timeline,
  folder: History,
  arrived: [Arrival],
  count: Size,
  now: Int,
  at: Int,
) {
  require count <= arrived.size, now <= at, is_watched(known, folder.span, at)
  require not search.flags.are_in(folder.item)
  require every item, stays in known.stays {
    every stay in stays { has_arrival(arrived, known, folder.span, item, stay) }
  }

  require every later in arrived[count..] { at < later.at }
  require every done in arrived[..count] {
    done.at <= now
      and is_held(known, done.item, done.stay, done.at)
      and if is_held(known, done.item, done.stay, now) { search.tracks(known, done.item, now) }
  }

  claim has_all_beneath(search.found, known, folder.item, at)

  prove every done in arrived[..count] {
    if is_held(known, done.item, done.stay, at) { search.tracks(known, done.item, at) }
  }

  prove every item: Number { search.tracks(known, item, at) }
  prove every item: Number {
    every depth: Int {
      if is_beneath(known, folder.item, item, at, depth) {
        known.is_in_lives(search.found, item, at)
      }
    }
  } by {
    flags_lead_to_lives(search, known, folder.item, item, at, depth)
  }
}
