// Finds what was ever beneath a folder. There are two ways in:
// - `with_all_beneath` says which lives were, for an excerpt. It's one pass forward through time,
//   in contents/arrivals.stet.
// - `last_beneath` says when each history last was, for an account.
//
// An account needs two passes. A pass meets each item only once, so it takes one that goes
// backward, in contents/departures.stet, to meet it at its last time. That one works on histories,
// and it would be slow to split every life on the server into those. So the pass forward first
// picks the lives.
part contents/arrivals, contents/departures, contents/flags

import ./history { History }
import ./items { Number, Span, Time }
import ./rewind { Stay }
import ./timeline { LifeKey, Route, Timeline }

// Each item that was beneath the folder in `folder.span`, and the last time that it was. A trail
// that's only a guess is left out, though what it held may be in.
pub fn last_beneath(known: Timeline, folder: History) -> Map<History, Time> {
  claim every each, at in result {
    history.is_full_history(known, each)
      and not history.is_only_guess(known, each)
      and each.span.has(at)
      and is_watched(known, folder.span, at)
      and (folder.item == items.root or belongs_in_account(known, folder, each.item, at))
  }

  claim every item: Number {
    every at: Int {
      if belongs_in_account(known, folder, item, at) and history.is_ever_sure(known, item, at) {
        any each, last in result { each.item == item and each.span.has(at) and at <= last }
      }
    }
  }

  claim every each, last in result {
    every at: Int {
      if each.span.has(at) and belongs_in_account(known, folder, each.item, at) { at <= last }
    }
  }

  claim has_disjoint_keys(result)

  var found = if folder.item == items.root {
    last_beneath_root(known, folder.span)
  } else {
    last_beneath_folder(known, folder)
  }

  found.retain((each, _) => each.first_certain(known) is not none)
  found
}

fn last_beneath_folder(known: Timeline, folder: History) -> Map<History, Time> {
  require folder.item != items.root
  claim every each, at in result {
    history.is_full_or_guessed(known, each)
      and each.span.has(at)
      and belongs_in_account(known, folder, each.item, at)
  }

  claim every item: Number {
    every at: Int {
      if belongs_in_account(known, folder, item, at) {
        any each, last in result { each.item == item and each.span.has(at) and at <= last }
      }
    }
  }

  claim has_disjoint_keys(result)

  histories = history.of_lives(known, with_all_beneath(known, folder, []))
  var found = last_times(known, folder, histories)
  prove has_disjoint_keys(found)
  prove every item: Number {
    every at: Int {
      if belongs_in_account(known, folder, item, at) {
        any each, last in found { each.item == item and each.span.has(at) and at <= last }
      }
    }
  } by {
    prove history.has_time(histories, item, at)
  }

  // Guesses from different times can put a folder inside itself.
  found.retain((each, _) => each.item != folder.item)
  found
}

// Everything is beneath the root, even if its trail is lost.
fn last_beneath_root(known: Timeline, during: Span) -> Map<History, Time> {
  claim every each, at in result {
    history.is_full_or_guessed(known, each) and each.span.has(at) and is_watched(known, during, at)
  }

  claim every item: Number {
    every at: Int {
      if is_watched(known, during, at) and known.stay_at(item, at) is not none {
        any each, last in result { each.item == item and each.span.has(at) and at <= last }
      }
    }
  }

  claim has_disjoint_keys(result)

  histories = history.of_lives(known, Set.of(known.all_lives()))
  var found = Map<History, Time>()
  for index, each in histories {
    invariant every done, at in found {
      histories.has(done) and done.span.has(at) and is_watched(known, during, at)
    }

    invariant every done in histories[..index] {
      every at: Int {
        if is_watched(known, during, at) and done.span.has(at) {
          found.get(done) is some(last) and at <= last
        }
      }
    }

    watched = known.trimmed(max(each.span.first, during.first), min(each.span.last, during.last))
    if watched is some(span) { found[each] = span.last }
  }

  found
}

// ## What the claims mean

// The times that have paths to look at.
pub spec fn is_watched(known: Timeline, during: Span, at: Int) -> Bool {
  during.has(at) and not known.is_in_gap(at)
}

// The item is in this stay, and a route may climb from it.
spec fn is_held(known: Timeline, item: Number, stay: Stay, at: Int) -> Bool {
  known.stay_at(item, at) == stay and known.may_climb(item, stay, at)
}

// The folder is this many levels above the item, or fewer.
pub spec fn is_beneath(known: Timeline, folder: Number, item: Number, at: Int, depth: Int) -> Bool {
  stay = known.stay_at(item, at) else return false
  depth > 0
    and is_held(known, item, stay, at)
    and (stay.place.parent == folder or is_beneath(known, folder, stay.place.parent, at, depth - 1))
}

pub spec fn is_anywhere_beneath(known: Timeline, folder: Number, item: Number, at: Int) -> Bool {
  any depth: Int { is_beneath(known, folder, item, at, depth) }
}

// The item was beneath the folder at this time, which is in the folder's history and not in a gap.
// This goes by parents alone, so it's no use for the root, and a folder in a circle is beneath
// itself.
pub spec fn is_beneath_in_history(known: Timeline, folder: History, item: Number, at: Int) -> Bool {
  is_watched(known, folder.span, at) and is_anywhere_beneath(known, folder.item, item, at)
}

// The root's account has whatever has a place, even if its trail is lost. No folder is in its own.
pub spec fn belongs_in_account(known: Timeline, folder: History, item: Number, at: Int) -> Bool {
  if folder.item == items.root {
    is_watched(known, folder.span, at) and known.stay_at(item, at) is not none
  } else {
    item != folder.item and is_beneath_in_history(known, folder, item, at)
  }
}

pub spec fn has_disjoint_keys(found: Map<History, Time>) -> Bool {
  every one, _ in found {
    every other, _ in found { one == other or history.are_disjoint(one, other) }
  }
}

// Whatever has the folder in its route is beneath it.
pub proof fn routes_are_held(
  known: Timeline,
  item: Number,
  at: Int,
  route: Route,
  low: Size,
  high: Size,
) {
  require known.is_route(item, at, route), low < high < route.parts.size
  claim is_beneath(known, route.parts[high].item, route.parts[low].item, at, high - low)
  decreases high - low

  if low + 1 < high { routes_are_held(known, item, at, route, low + 1, high) }
}
