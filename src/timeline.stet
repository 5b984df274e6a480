// Where every item was at every time. This file has the type, which a standalone journal saves, and
// its parts build one, look things up in it and read paths off it.
part timeline/build, timeline/lookups, timeline/routes

import bytes { Bytes }
import ./conflicts { Conflict }
import ./history { History }
import ./items { Number, Place, Span, Time }
import ./journal { Action, Entry }
import ./rewind { Sighting, Stay }
import ./snapshot { Snapshot }
import ./truth { Past, is_certain, is_complete, is_missing }

pub data Event { at: Time, action: Action, item: Number }

pub fn is_one_move(from: Event, to: Event) -> Bool {
  from.action == :moved_from
    and to.action == :moved_to
    and to.item == from.item
    and to.at == from.at + 1
}

// A stay is known by its number and its start.
pub type StayKey = (Number, Time)

// An item is known by its number and its life, which is all the stays of one owner of that number.
pub type LifeKey = (Number, Time)

// What was wrong with the server's journal, in all.
pub data Flaws { damaged_bytes: Size = 0, contradictions: Size = 0 }

// Each list is oldest first, which the binary searches rely on.
pub data Timeline {
  events: List<Event>,
  gaps: List<Span>,
  stays: Map<Number, List<Stay>>,
  snapshot_at: Time,
  unlisted: Set<Event> = Set(),  // In an excerpt, how its items began or ended outside the folder.
  orphaned: Map<StayKey, Time> = Map(),  // From this time on, the journal contradicts its parent.
  folder: History? = none,  // Whose events these are. The earliest standalone journals don't say.
  flaws: Flaws = Flaws {},  // Older standalone journals don't say, and so count as having none.
  // The server's first entry, or else the snapshot. Older ones don't say that either.
  start: Time = 0,
}
  where every index in 1..events.size { events[index - 1].at < events[index].at },
    every index in 1..gaps.size { gaps[index - 1].last + 1 < gaps[index].first },
    gaps.all(gap => gap.last < snapshot_at),
    stays.all((_, track) => is_in_order(track, snapshot_at))

pub Timeline is Bytes { is_saved = true }

fn is_in_order(stays: [Stay], snapshot_at: Time) -> Bool {
  stays.all(stay => stay.span.last <= snapshot_at) and every index in 1..stays.size {
    stays[index - 1].span.last < stays[index].span.first
      and stays[index - 1].life <= stays[index].life
  }
}

// ## The order that the binary searches rely on

pub spec fn are_sorted(stays: [Stay]) -> Bool {
  every later in 0..stays.size {
    every earlier in 0..later {
      stays[earlier].span.last < stays[later].span.first
        and stays[earlier].life <= stays[later].life
    }
  }
}

pub proof fn stays_are_sorted(known: Timeline, item: Number) {
  claim if known.stays.get(item) is some(stays) { are_sorted(stays) }
}

pub spec fn are_ascending(spans: [Span]) -> Bool {
  every later in 0..spans.size {
    every earlier in 0..later { spans[earlier].last < spans[later].first }
  }
}

pub proof fn gaps_are_apart(known: Timeline) {
  claim are_ascending(known.gaps)

  // No two gaps touch.
  claim every later in 0..known.gaps.size {
    every earlier in 0..later { known.gaps[earlier].last + 1 < known.gaps[later].first }
  }
}
