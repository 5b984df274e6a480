// Cuts a timeline down to what concerns one folder.
//
// The excerpt keeps whole stays and never rewrites one, so it has the same paths and the same
// doubts as the timeline that it came from.
import ./history { History }
import ./items { Number, Time }
import ./rewind { Stay }
import ./timeline { Event, Timeline }

fn passes_through(known: Timeline, item: Number, at: Time, folder: Number) -> Bool {
  folder == items.root or known.route(item, at).parts.any(part => part.item == folder)
}

// Whether the item was the folder, or beneath it, at this time.
fn is_inside(known: Timeline, folder: History, item: Number, at: Time) -> Bool {
  folder.span.has(at) and passes_through(known, item, at, folder.item)
}

// The move of a folder above concerns this one too, since it takes this one along.
fn concerns(known: Timeline, folder: History, event: Event) -> Bool {
  is_move_above = event.action is :moved_from | :moved_to
    and folder.span.has(event.at)
    and passes_through(known, folder.item, event.at, event.item)
  is_move_above or is_inside(known, folder, event.item, event.at)
}

fn is_one_move(from: Event, to: Event) -> Bool {
  from.action == :moved_from
    and to.action == :moved_to
    and to.item == from.item
    and to.at == from.at + 1
}

// A move into or out of the folder keeps both its entries, to show where from or where to.
fn events_of(known: Timeline, folder: History) -> List<Event> {
  events = known.events
  is_concerned = events.map(event => concerns(known, folder, event))
  var kept = List<Event>()
  for index, event in events {
    leaves = index > 0 and is_concerned[index - 1] and is_one_move(events[index - 1], event)
    enters =
      index + 1 < events.size and is_concerned[index + 1] and is_one_move(event, events[index + 1])
    if is_concerned[index] or leaves or enters { kept.push(event) }
  }

  kept
}

// A stay is known by its number and its start.
type StayKey = (Number, Time)

// Adds every stay that `Timeline.route` needs to give this route again.
fn keep_route(edit kept: Set<StayKey>, known: Timeline, item: Number, at: Time) {
  parts = known.route(item, at).parts
  for index, part in parts {
    kept.add((part.item, part.stay.span.first))
    if part.stay.is_guess and parts.get(index + 1) is some(parent) {
      witness = known.stay_at(parent.item, part.stay.seen_at) else panic("the route checked this")
      kept.add((parent.item, witness.span.first))
    }
  }
}

pub fn of_folder(known: Timeline, folder: History) -> Timeline {
  events = events_of(known, folder)
  var kept = Set<StayKey>()
  for event in events { keep_route(edit kept, known, event.item, event.at) }

  // So that they can still be found, keep each path that the folder had and all that was seen in
  // it.
  for at in known.path_times(folder.item, folder.span) {
    keep_route(edit kept, known, folder.item, at)
  }

  for item, stays in known.stays {
    for stay in stays {
      if not is_inside(known, folder, item, stay.seen_at) { continue }
      kept.add((item, stay.span.first))
      keep_route(edit kept, known, item, stay.seen_at)
    }
  }

  var kept_stays = Map<Number, List<Stay>>()
  for item, stays in known.stays {
    wanted = stays.filter(stay => kept.has((item, stay.span.first)))
    if not wanted.is_empty() { kept_stays[item] = wanted }
  }

  // Any gap may have hidden an event in the folder, or put a path in doubt.
  Timeline { events, gaps: known.gaps, stays: kept_stays, snapshot_at: known.snapshot_at }
}
