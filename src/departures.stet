// Finds when each item was last beneath a folder, by following the flags backward through time.
part of contents

// An item is about to leave a folder, or its history is about to end.
data Departure { at: Time, leaving: History }

// The last time in `during` that each stay of these histories is held by its parent, outside the
// gaps. Latest first.
fn departures(known: Timeline, histories: [History], during: Span) -> List<Departure> {
  var found = List<Departure>()
  for leaving in histories {
    History { item, span } = leaving
    for stay in known.stays_during(item, span) {
      held = known.held_span(item, stay) else continue
      first = max(held.first, max(span.first, during.first))
      last = min(held.last, min(span.last, during.last))
      if known.trimmed(first, last) is some(watched) {
        found.push(Departure { at: watched.last, leaving })
      }
    }
  }

  found.sort_by_int(departure => -departure.at)
  found
}

data BackwardSearch {
  found: Map<History, Time> = Map(),
  waiting: Map<Number, History> = Map(),  // Those that the search has come to, but not found.
  flags: Flags = Flags {},
}

fn BackwardSearch.come_to(edit self, known: Timeline, departure: Departure) {
  Departure { at, leaving } = departure
  is_found = @found.has(leaving)
  if not is_found { @waiting[leaving.item] = leaving }
  if not is_found or @flags.are_in(leaving.item) { @flags.raise(known, leaving.item, at) }
}

fn BackwardSearch.collect(edit self, known: Timeline, folder: Number, at: Time) {
  for (item, _) in @flags.collect(known, folder, at) {
    if @waiting.get(item) is some(reached) and reached.span.has(at) {
      @found[reached] = at
      _ = @waiting.swap_remove(item)
    }
  }
}

// The last time at which each of these histories was beneath the folder, if it ever was. They have
// to include all that were, since the search only goes down through them.
fn last_times(known: Timeline, folder: History, histories: [History]) -> Map<History, Time> {
  var search = BackwardSearch {}
  departed = departures(known, histories, folder.span)
  for index, departure in departed {
    search.come_to(known, departure)
    if departed.get(index + 1)?.at != departure.at {
      search.collect(known, folder.item, departure.at)
    }
  }

  search.found
}

// Each item that was beneath the folder in `folder.span`, and the last time that it was.
pub fn last_beneath(known: Timeline, folder: History) -> Map<History, Time> {
  if folder.item == items.root { return last_beneath_root(known, folder.span) }

  histories = history.of_lives(known, with_all_beneath(known, folder, []))
  var found = last_times(known, folder, histories)

  // Guesses from different times can put a folder inside itself.
  found.retain((each, _) => each.item != folder.item)
  found
}

// Everything is beneath the root, even if its trail is lost.
fn last_beneath_root(known: Timeline, during: Span) -> Map<History, Time> {
  var found = Map<History, Time>()
  for each in history.of_lives(known, Set.of(known.all_lives())) {
    watched = known.trimmed(max(each.span.first, during.first), min(each.span.last, during.last))
    if watched is some(span) { found[each] = span.last }
  }

  found
}
