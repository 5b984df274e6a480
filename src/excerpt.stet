// Cuts a timeline down to what concerns one folder.
//
// The excerpt keeps whole lives and never rewrites one, so each item that it knows has the same
// paths, doubts and fate as in the timeline that it came from.
part excerpt/same_paths

import ./contents
import ./history { History }
import ./items { Number, Span, Time }
import ./rewind { Stay }
import ./timeline { Event, LifeKey, Route, StayKey, Timeline, is_one_move }

fn passes_through(known: Timeline, item: Number, at: Time, folder: Number) -> Bool {
  folder == items.root or known.route(item, at).parts.any(part => part.item == folder)
}

// Whether the item was the folder, or beneath it, at this time.
fn is_inside(known: Timeline, folder: History, item: Number, at: Time) -> Bool {
  folder.span.has(at) and passes_through(known, item, at, folder.item)
}

// A timeline has all of an item's events if the item was always inside the timeline's own folder.
pub fn has_all_events(known: Timeline, chosen: History) -> Bool {
  folder = known.folder else return false
  folder.span.has(chosen.span.last)
    and known.path_times(chosen.item, chosen.span)
      .all(at => is_inside(known, folder, chosen.item, at))
}

// The move of a folder above concerns this one too, since it takes this one along.
fn concerns(known: Timeline, folder: History, event: Event) -> Bool {
  is_move_above = event.action is :moved_from | :moved_to
    and folder.span.has(event.at)
    and passes_through(known, folder.item, event.at, event.item)
  is_move_above or is_inside(known, folder, event.item, event.at)
}

// No event is made up, and none is left out whose path has the folder in it during its history.
spec fn has_events(kept: [Event], known: Timeline, folder: History) -> Bool {
  (every event in kept { known.events.has(event) }) and every event in known.events {
    if folder.span.has(event.at)
        and (folder.item == items.root
          or known.route(event.item, event.at).parts.any(part => part.item == folder.item)) {
      kept.has(event)
    }
  }
}

// A move into or out of the folder keeps both its entries, to show where from or where to.
fn events_of(known: Timeline, folder: History) -> List<Event> {
  claim has_events(result, known, folder)

  events = known.events
  is_concerned = events.map(event => concerns(known, folder, event))
  var kept = List<Event>()
  for index, event in events {
    leaves = index > 0 and is_concerned[index - 1] and is_one_move(events[index - 1], event)
    enters =
      index + 1 < events.size and is_concerned[index + 1] and is_one_move(event, events[index + 1])
    if is_concerned[index] or leaves or enters { kept.push(event) }
  }

  kept
}

// The root's excerpt has every item at every time, even in a gap.
spec fn belongs_in_excerpt(known: Timeline, folder: History, item: Number, at: Int) -> Bool {
  folder.item == items.root or contents.is_beneath_in_history(known, folder, item, at)
}

// The folder, the items that have these events, and all others that were ever beneath the folder.
fn lives_seen(known: Timeline, folder: History, events: [Event]) -> List<LifeKey> {
  claim every event in events {
    if known.stay_at(event.item, event.at) is some(stay) { result.has((event.item, stay.life)) }
  }

  claim every item: Number {
    every at: Int {
      if belongs_in_excerpt(known, folder, item, at) and known.stay_at(item, at) is some(stay) {
        result.has((item, stay.life))
      }
    }
  }

  // Everything is beneath the root, even if its trail is lost.
  if folder.item == items.root { return known.all_lives() }

  var seen = events.map(event => (event.item, event.at))
  seen.push((folder.item, folder.span.first))
  lives = seen.filter_map(((item, at)) => known.stay_at(item, at).map(stay => (item, stay.life)))
  prove every event in events {
    if known.stay_at(event.item, event.at) is some(stay) { lives.has((event.item, stay.life)) }
  }

  contents.with_all_beneath(known, folder, lives).keys()
}

spec fn may_hold(folder: Stay, child: Stay) -> Bool {
  if child.is_guess { return folder.span.has(child.seen_at) }
  folder.span.first <= child.span.last and child.span.first <= folder.span.last
}

// The lives of the parent's number to keep with this stay: any that a route may climb to, and any
// that it's refused, as an orphan's is.
fn parent_lives(known: Timeline, child: Stay) -> List<Time> {
  claim if known.stays.get(child.place.parent) is some(track) {
    every folder in track {
      if may_hold(folder, child) { result.has(folder.life) }
    }
  }

  proof timeline.stays_are_sorted(known, child.place.parent)
  span = if child.is_guess {
    Span { first: child.seen_at, last: child.seen_at }
  } else {
    child.span
  }

  stays = known.stays.get(child.place.parent) else return []
  var lives = List<Time>(), index = stays.partition_point(each => each.span.last < span.first)
  while stays.get(index) is some(stay) and stay.span.first <= span.last {
    invariant every done in 0..index {
      stays[done].span.last < span.first or lives.has(stays[done].life)
    }

    lives.push(stay.life)
    index = stays.partition_point(each => each.life <= stay.life)
  }

  lives
}

// Each folder that may hold this stay is kept, or is waiting to be.
spec fn has_holders(known: Timeline, stay: Stay, kept: Set<LifeKey>, pending: [LifeKey]) -> Bool {
  parent = stay.place.parent
  track = known.stays.get(parent) else return true
  every folder in track {
    if may_hold(folder, stay) {
      kept.has((parent, folder.life)) or pending.has((parent, folder.life))
    }
  }
}

spec fn is_closed(known: Timeline, kept: Set<LifeKey>, pending: [LifeKey]) -> Bool {
  every item, track in known.stays {
    every stay in track {
      if kept.has((item, stay.life)) { has_holders(known, stay, kept, pending) }
    }
  }
}

fn holders_of(known: Timeline, item: Number, life: Time) -> List<LifeKey> {
  claim if known.stays.get(item) is some(track) {
    every stay in track {
      if stay.life == life { has_holders(known, stay, Set(), result) }
    }
  }

  var holders = List<LifeKey>()
  stays = known.life_stays(item, life)
  for index, stay in stays {
    invariant every done in stays[..index] { has_holders(known, done, Set(), holders) }

    holders += parent_lives(known, stay).map(each => (stay.place.parent, each))
  }

  holders
}

// These items, the folders that have ever held them, and so on upward.
fn with_folders_above(known: Timeline, take lives: List<LifeKey>) -> Set<LifeKey> {
  claim every key in lives { result.has(key) }
  claim is_closed(known, result, [])

  var kept = Set<LifeKey>(), pending = lives
  while pending.pop() is some((item, life)) {
    invariant every key in old lives { kept.has(key) or pending.has(key) }
    invariant is_closed(known, kept, pending)

    if kept.has((item, life)) { continue }
    kept.add((item, life))
    pending += holders_of(known, item, life)
  }

  kept
}

spec fn has_stay(stays: Map<Number, List<Stay>>, item: Number, stay: Stay) -> Bool {
  stays.get(item) is some(track) and track.has(stay)
}

spec fn has_stays(stays: Map<Number, List<Stay>>, known: Timeline, kept: Set<LifeKey>) -> Bool {
  every item: Number {
    every stay: Stay {
      has_stay(stays, item, stay)
        == (has_stay(known.stays, item, stay) and kept.has((item, stay.life)))
    }
  }
}

fn kept_stays(known: Timeline, kept: Set<LifeKey>) -> Map<Number, List<Stay>> {
  claim has_stays(result, known, kept)

  var stays = Map<Number, List<Stay>>()
  for item, track in known.stays {
    invariant every number: Number {
      every stay: Stay {
        has_stay(stays, number, stay)
          == (not _rest.has(number)
            and has_stay(known.stays, number, stay)
            and kept.has((number, stay.life)))
      }
    }

    wanted = track.filter(stay => kept.has((item, stay.life)))
    if not wanted.is_empty() { stays[item] = wanted }
  }

  stays
}

spec fn has_orphans(orphaned: Map<StayKey, Time>, known: Timeline, kept: Set<LifeKey>) -> Bool {
  every key: StayKey {
    if known.is_in_lives(kept, key.0, key.1) { orphaned.get(key) == known.orphaned.get(key) }
  }
}

fn kept_orphans(known: Timeline, kept: Set<LifeKey>) -> Map<StayKey, Time> {
  claim has_orphans(result, known, kept)

  var orphaned = copy known.orphaned
  orphaned.retain(
    ((item, at), _) => known.stay_at(item, at) is some(stay) and kept.has((item, stay.life))
  )
  orphaned
}

pub fn of_folder(known: Timeline, folder: History) -> Timeline {
  claim has_events(result.events, known, folder) and result.gaps == known.gaps
  claim result.flaws == known.flaws and result.start == known.start and result.folder == folder
  claim agrees(result, known)
  claim every event in result.events {
    result.stay_at(event.item, event.at) == known.stay_at(event.item, event.at)
  }

  claim every item: Number {
    every at: Int {
      if belongs_in_excerpt(known, folder, item, at) {
        result.stay_at(item, at) == known.stay_at(item, at)
      }
    }
  }

  events = events_of(known, folder)
  kept = with_folders_above(known, lives_seen(known, folder, events))
  var small = Timeline {
    events,
    gaps: known.gaps,  // Any gap may have hidden an event in the folder, or put a path in doubt.
    stays: kept_stays(known, kept),
    snapshot_at: known.snapshot_at,
    unlisted: Set(),
    orphaned: kept_orphans(known, kept),
    folder,
    flaws: known.flaws,  // These can't be narrowed to the folder, since any path may rest on them.
    start: known.start,  // The folder's own first event may be much later.
  }

  small.unlisted = unlisted_ends(known, small)
  proof closed_excerpts_agree(small, known, kept)
  small
}

// The creations and deletions of the excerpt's items that happened outside the folder.
fn unlisted_ends(known: Timeline, small: Timeline) -> Set<Event> {
  Set.of((known.events + known.unlisted.keys()).filter(event => {
    event.action is :created | :deleted
      and small.stay_at(event.item, event.at) is not none
      and not small.has_event(event.at, event.action, event.item)
  }))
}
