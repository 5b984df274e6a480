// Finds where a journal contradicts itself or the snapshot, with no gap to blame.
import ./items { Number, Time }
import ./timeline { Event, Timeline }

pub type Kind =
  | unexplained  // What's next known of the item disagrees with this entry.
  | half_move    // The entry beside this one should be the other half of its move.
  | inside_itself

pub data Conflict { at: Time, item: Number, kind: Kind }

pub fn half_moves(events: [Event]) -> List<Conflict> {
  var found = List<Conflict>()
  for index in 1..events.size {
    (from, to) = (events[index - 1], events[index])
    if to.at != from.at + 1 or timeline.is_one_move(from, to) { continue }
    if from.action == :moved_from {
      found.push(Conflict { at: from.at, item: from.item, kind: :half_move })
    }

    if to.action == :moved_to {
      found.push(Conflict { at: to.at, item: to.item, kind: :half_move })
    }
  }

  found
}

// A circle can only form when a folder begins a stay. These are those folders, oldest first.
fn folder_arrivals(known: Timeline) -> List<(Time, Number)> {
  var folders = Set<Number>(), arrivals = List<(Time, Number)>()
  for _, stays in known.stays {
    for stay in stays { folders.add(stay.place.parent) }
  }

  for folder in folders {
    stays = known.stays.get(folder) else continue
    for stay in stays { arrivals.push((stay.span.first, folder)) }
  }

  arrivals.sort_by_int(((at, _)) => at)
  arrivals
}

// Finds one folder in each circle that has no guess in it.
pub fn circles(known: Timeline) -> List<Conflict> {
  // The arrival whose climb last passed each folder. Another at the same time can stop there.
  var passed_by = Map<Number, (Time, Number)>(), found = List<Conflict>()
  for (at, start) in folder_arrivals(known) {
    var item = start
    while known.stay_at(item, at) is some(stay) and not stay.is_guess {
      if passed_by.get(item) is some((time, climber)) and time == at {
        if climber == start { found.push(Conflict { at, item, kind: :inside_itself }) }
        break
      }

      passed_by[item] = (at, start)
      item = stay.place.parent
    }
  }

  found
}
