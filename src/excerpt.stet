// Cuts a timeline down to what concerns one folder.
//
// The excerpt keeps whole lives and never rewrites one, so each item that it knows has the same
// paths, doubts and fate as in the timeline that it came from.
import ./history { History }
import ./items { Number, Time }
import ./rewind { Stay }
import ./timeline { Event, Timeline, is_one_move }

fn passes_through(known: Timeline, item: Number, at: Time, folder: Number) -> Bool {
  folder == items.root or known.route(item, at).parts.any(part => part.item == folder)
}

// Whether the item was the folder, or beneath it, at this time.
fn is_inside(known: Timeline, folder: History, item: Number, at: Time) -> Bool {
  folder.span.has(at) and passes_through(known, item, at, folder.item)
}

// The move of a folder above concerns this one too, since it takes this one along.
fn concerns(known: Timeline, folder: History, event: Event) -> Bool {
  is_move_above = event.action is :moved_from | :moved_to
    and folder.span.has(event.at)
    and passes_through(known, folder.item, event.at, event.item)
  is_move_above or is_inside(known, folder, event.item, event.at)
}

// A move into or out of the folder keeps both its entries, to show where from or where to.
fn events_of(known: Timeline, folder: History) -> List<Event> {
  events = known.events
  is_concerned = events.map(event => concerns(known, folder, event))
  var kept = List<Event>()
  for index, event in events {
    leaves = index > 0 and is_concerned[index - 1] and is_one_move(events[index - 1], event)
    enters =
      index + 1 < events.size and is_concerned[index + 1] and is_one_move(event, events[index + 1])
    if is_concerned[index] or leaves or enters { kept.push(event) }
  }

  kept
}

// An item is known by its number and its life.
type LifeKey = (Number, Time)

// The folder, the items that have these events, and those that the snapshot has in the folder.
fn lives_seen(known: Timeline, folder: History, events: [Event]) -> List<LifeKey> {
  var seen = events.map(event => (event.item, event.at))
  seen.push((folder.item, folder.span.first))
  for item, _ in known.stays {
    if is_inside(known, folder, item, known.snapshot_at) { seen.push((item, known.snapshot_at)) }
  }

  seen.filter_map(((item, at)) => known.stay_at(item, at).map(stay => (item, stay.life)))
}

// These items, the folders that have ever held them, and so on upward.
fn with_folders_above(known: Timeline, take lives: List<LifeKey>) -> Set<LifeKey> {
  var kept = Set<LifeKey>(), pending = lives
  while pending.pop() is some((item, life)) {
    if kept.has((item, life)) { continue }
    kept.add((item, life))
    for stay in known.life_stays(item, life) {
      for parent_life in known.parent_lives(stay) { pending.push((stay.place.parent, parent_life)) }
    }
  }

  kept
}

pub fn of_folder(known: Timeline, folder: History) -> Timeline {
  events = events_of(known, folder)
  kept = with_folders_above(known, lives_seen(known, folder, events))

  var stays = Map<Number, List<Stay>>()
  for item, track in known.stays {
    wanted = track.filter(stay => kept.has((item, stay.life)))
    if not wanted.is_empty() { stays[item] = wanted }
  }

  var orphaned = copy known.orphaned
  orphaned.retain(
    ((item, at), _) => known.stay_at(item, at) is some(stay) and kept.has((item, stay.life))
  )

  // Any gap may have hidden an event in the folder, or put a path in doubt.
  var small = Timeline {
    events,
    gaps: known.gaps,
    stays,
    snapshot_at: known.snapshot_at,
    unlisted: Set(),
    orphaned,
  }

  small.unlisted = unlisted_ends(known, small)
  small
}

// The creations and deletions of the excerpt's items that happened outside the folder.
fn unlisted_ends(known: Timeline, small: Timeline) -> Set<Event> {
  Set.of((known.events + known.unlisted.keys()).filter(event => {
    event.action is :created | :deleted
      and small.stay_at(event.item, event.at) is not none
      and not small.has_event(event.at, event.action, event.item)
  }))
}
