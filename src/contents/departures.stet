// The pass backward through time, which finds when each history was last beneath a folder.
part of contents

// An item is about to leave a folder, or its history is about to end.
data Departure { at: Time, leaving: History }

// The last time in `during` that each stay of this history is held by its parent, outside the gaps.
fn departures_of(known: Timeline, leaving: History, during: Span) -> List<Departure> {
  claim every each in result { each.leaving == leaving and is_timely(known, during, each) }
  claim has_departures(result, known, during, leaving)

  History { item, span } = leaving
  stays = known.stays_during(item, span)
  var found = List<Departure>()
  for index, stay in stays {
    invariant every done in stays[..index] {
      every at: Int {
        if is_watched(known, during, at) and span.has(at) and is_held(known, item, done, at) {
          any each in found { precedes(known, each, at) }
        }
      }
    }

    held = known.held_span(item, stay) else continue
    first = max(held.first, max(span.first, during.first))
    last = min(held.last, min(span.last, during.last))
    if known.trimmed(first, last) is some(watched) {
      found.push(Departure { at: watched.last, leaving })
    }
  }

  found
}

// Latest first.
fn departures(known: Timeline, histories: [History], during: Span) -> List<Departure> {
  claim every later in 0..result.size {
    every earlier in 0..later { result[earlier].at >= result[later].at }
  }

  claim every each in result {
    histories.has(each.leaving) and is_timely(known, during, each)
  }

  claim every each in histories { has_departures(result, known, during, each) }

  var found = List<Departure>()
  for index, leaving in histories {
    invariant every done in histories[..index] { has_departures(found, known, during, done) }

    found += departures_of(known, leaving, during)
  }

  found.sort_by_int(departure => -departure.at)
  found
}

// The histories that have been found so far, each with its last time beneath the folder.
data LastTimeSearch {
  found: Map<History, Time> = Map(),
  owners: Map<Number, History> = Map(),  // The history that the search last came to.
  flags: Flags = Flags {},
}

fn LastTimeSearch.come_to(edit self, known: Timeline, departure: Departure) {
  claim @found == old @found
  claim every item, owner in @owners {
    (old @owners).get(item) == owner or (owner == departure.leaving and owner.item == item)
  }

  claim @tracks(known, departure.leaving, departure.at)
  claim every other: History {
    if other.item != departure.leaving.item and (old self).tracks(known, other, departure.at) {
      @tracks(known, other, departure.at)
    }
  }

  Departure { at, leaving } = departure
  @owners[leaving.item] = leaving
  may_lead_to_more = not @found.has(leaving) or @flags.are_in(leaving.item)
  if may_lead_to_more { @flags.raise(known, leaving.item, at) }
}

fn LastTimeSearch.collect(edit self, known: Timeline, folder: Number, at: Time) {
  claim @owners == old @owners and not @flags.are_in(folder)
  claim every each, time in old @found { @found.get(each) == time }
  claim every each, time in @found {
    (old @found).get(each) == time or (time == at and @is_reached(known, folder, each, at))
  }

  claim every each: History {
    if each.span.has(at) and (old self).tracks(known, each, at) { @tracks(known, each, at) }
  }

  reached = @flags.collect(known, folder, at)
  for index, (item, _) in reached {
    invariant every each, time in old @found { @found.get(each) == time }
    invariant every each, time in @found {
      (old @found).get(each) == time or (time == at and @is_reached(known, folder, each, at))
    }

    invariant every (done, _) in reached[..index] {
      if @owners.get(done) is some(owner) and owner.span.has(at) { @found.has(owner) }
    }

    if @owners.get(item) is some(owner) and owner.span.has(at) and not @found.has(owner) {
      @found[owner] = at
    }
  }
}

// The last time at which each of these histories was beneath the folder, if it ever was. They have
// to include all that were, since the search only goes down through them.
fn last_times(known: Timeline, folder: History, histories: [History]) -> Map<History, Time> {
  proved require history.are_all_disjoint(histories), has_all_histories(histories, known, folder)
  claim every each, at in result {
    histories.has(each) and is_owner_beneath(known, folder, each, at)
  }

  claim every at: Int { has_all_at(result, known, folder, histories, at) }

  var search = LastTimeSearch {}
  departed = departures(known, histories, folder.span)
  spec var now = items.sequence_limit
  for index, departure in departed {
    invariant now == (departed.get(index - 1)?.at else items.sequence_limit)
    invariant not search.flags.are_in(folder.item) or departed.get(index)?.at == now
    invariant every item, owner in search.owners { owner.item == item and histories.has(owner) }
    invariant every each, at in search.found {
      histories.has(each) and is_owner_beneath(known, folder, each, at) and at >= now
    }

    invariant every done in departed[..index] {
      if precedes(known, done, now) { search.tracks(known, done.leaving, now) }
    }

    invariant every time: Int {
      time <= now or has_all_at(search.found, known, folder, histories, time)
    }

    prove every time in departure.at + 1..=now {
      has_all_at(search.found, known, folder, histories, time)
    } by {
      every_last_time_is_found(search, known, folder, histories, departed, index, now, time)
    }

    prove every done in departed[..index] {
      if precedes(known, done, departure.at) { search.tracks(known, done.leaving, departure.at) }
    } by {
      tracking_goes_back(search, known, done, now, departure.at)
    }

    spec now = departure.at
    search.come_to(known, departure)
    if departed.get(index + 1)?.at != departure.at {
      search.collect(known, folder.item, departure.at)
    }
  }

  prove every time in 0..=now { has_all_at(search.found, known, folder, histories, time) } by {
    every_last_time_is_found(search, known, folder, histories, departed, departed.size, now, time)
  }

  search.found
}

// ## Each is found at its last time

// The number was beneath the folder at this time, when it was this history's.
spec fn is_owner_beneath(known: Timeline, folder: History, owner: History, at: Int) -> Bool {
  owner.span.has(at) and is_beneath_in_history(known, folder, owner.item, at)
}

spec fn is_timely(known: Timeline, during: Span, departure: Departure) -> Bool {
  is_watched(known, during, departure.at) and departure.leaving.span.has(departure.at)
}

// From this time until it departs, the item is held in one stay.
spec fn precedes(known: Timeline, departure: Departure, at: Int) -> Bool {
  item = departure.leaving.item
  at <= departure.at
    and departure.leaving.span.has(at)
    and known.stay_at(item, at) is some(stay)
    and is_held(known, item, stay, at)
    and is_held(known, item, stay, departure.at)
}

spec fn has_departures(
  departed: [Departure],
  known: Timeline,
  during: Span,
  each: History,
) -> Bool {
  every at: Int {
    if is_watched(known, during, at)
        and each.span.has(at)
        and known.stay_at(each.item, at) is some(stay)
        and is_held(known, each.item, stay, at) {
      any departure in departed { departure.leaving == each and precedes(known, departure, at) }
    }
  }
}

spec fn has_all_histories(histories: [History], known: Timeline, folder: History) -> Bool {
  every item: Number {
    every at: Int {
      if is_beneath_in_history(known, folder, item, at) { history.has_time(histories, item, at) }
    }
  }
}

spec fn has_all_at(
  found: Map<History, Time>,
  known: Timeline,
  folder: History,
  histories: [History],
  at: Int,
) -> Bool {
  every each in histories {
    if is_owner_beneath(known, folder, each, at) { found.get(each) is some(last) and at <= last }
  }
}

// The history is flagged, or else it's found and has no flags of its own.
spec fn LastTimeSearch.tracks(self, known: Timeline, each: History, at: Int) -> Bool {
  @owners.get(each.item) == each
    and (@flags.lead_to(known, each.item, at)
      or (@found.has(each) and not @flags.are_in(each.item)))
}

spec fn LastTimeSearch.is_reached(
  self,
  known: Timeline,
  folder: Number,
  each: History,
  at: Int,
) -> Bool {
  each.span.has(at) and any item, owner in @owners {
    owner == each and is_anywhere_beneath(known, folder, item, at)
  }
}

proof fn tracking_goes_back(
  search: LastTimeSearch,
  known: Timeline,
  done: Departure,
  now: Int,
  at: Int,
) {
  require at <= now <= done.at, done.leaving.span.has(done.at)
  require if precedes(known, done, now) { search.tracks(known, done.leaving, now) }
  claim if precedes(known, done, at) { search.tracks(known, done.leaving, at) }
}

proof fn flags_lead_to_histories(
  search: LastTimeSearch,
  known: Timeline,
  folder: History,
  histories: [History],
  item: Number,
  at: Int,
  depth: Int,
) {
  require is_watched(known, folder.span, at), has_all_histories(histories, known, folder)
  require not search.flags.are_in(folder.item)
  require every each in histories {
    if is_owner_beneath(known, folder, each, at) { search.tracks(known, each, at) }
  }

  claim if is_beneath(known, folder.item, item, at, depth) {
    not search.flags.lead_to(known, item, at) and not search.flags.are_in(item)
  }

  if depth > 0 and known.stay_at(item, at) is some(stay) {
    flags_lead_to_histories(search, known, folder, histories, stay.place.parent, at, depth - 1)
  }
}

// The first `count` departures have been dealt with by `now`, and no other comes as late as `at`.
proof fn every_last_time_is_found(
  search: LastTimeSearch,
  known: Timeline,
  folder: History,
  histories: [History],
  departed: [Departure],
  count: Size,
  now: Int,
  at: Int,
) {
  require count <= departed.size, at <= now, has_all_histories(histories, known, folder)
  require not search.flags.are_in(folder.item), every _, time in search.found { time >= now }
  require every each in histories { has_departures(departed, known, folder.span, each) }
  require every earlier in departed[count..] { earlier.at < at }
  require every done in departed[..count] {
    now <= done.at
      and done.leaving.span.has(done.at)
      and if precedes(known, done, now) { search.tracks(known, done.leaving, now) }
  }

  claim has_all_at(search.found, known, folder, histories, at)

  if not is_watched(known, folder.span, at) { return }

  // Nothing has departed since `now`, so whatever is held at `at` is still tracked.
  prove every done in departed[..count] {
    if precedes(known, done, at) { search.tracks(known, done.leaving, at) }
  }

  // That covers all that's beneath the folder.
  prove every each in histories {
    if is_owner_beneath(known, folder, each, at) { search.tracks(known, each, at) }
  }

  prove every item: Number {
    every depth: Int {
      if is_beneath(known, folder.item, item, at, depth) {
        not search.flags.lead_to(known, item, at)
      }
    }
  } by {
    flags_lead_to_histories(search, known, folder, histories, item, at, depth)
  }
}
