// Finds where a journal contradicts itself or the snapshot, with no gap to blame.
import ./items { Number, Span, Time }
import ./rewind { Sighting, Stay }
import ./timeline { Event, StayKey, Timeline }

pub type Kind =
  | unexplained  // What's next known of the item disagrees with this entry.
  | half_move    // The entry beside this one should be the other half of its move.
  | inside_itself
  | orphaned(parent: Number)

pub data Conflict { at: Time, item: Number, kind: Kind }

pub fn half_moves(events: [Event]) -> List<Conflict> {
  var found = List<Conflict>()
  for index in 1..events.size {
    (from, to) = (events[index - 1], events[index])
    if to.at != from.at + 1 or timeline.is_one_move(from, to) { continue }
    if from.action == :moved_from {
      found.push(Conflict { at: from.at, item: from.item, kind: :half_move })
    }

    if to.action == :moved_to {
      found.push(Conflict { at: to.at, item: to.item, kind: :half_move })
    }
  }

  found
}

// Whether the item was certainly in the same folder just before this stay.
fn is_continued(stays: [Stay], index: Int) -> Bool {
  before = stays.get(index - 1) else return false
  not before.is_guess
    and before.life == stays[index].life
    and before.place.parent == stays[index].place.parent
}

fn first_overlap(vacancies: [Span], span: Span) -> Time? {
  vacancy = try vacancies.get(vacancies.partition_point(each => each.last < span.first))
  if vacancy.first <= span.last { max(vacancy.first, span.first) } else { none }
}

// An item is orphaned when it's in a folder that has to be empty or doesn't exist. It remains so
// until it leaves, even if another folder takes that number. Returns the time from which each such
// stay is orphaned, and a conflict for each time that it begins.
pub fn orphans(
  stays: Map<Number, List<Stay>>,
  sightings: Map<Number, List<Sighting>>,
  final_stretch: Span,
) -> (Map<StayKey, Time>, List<Conflict>) {
  var vacancies = Map<Number, List<Span>>()
  var orphaned = Map<StayKey, Time>(), found = List<Conflict>()
  for item, track in stays {
    for index, stay in track {
      parent = stay.place.parent
      if stay.is_guess or parent == items.root { continue }

      if is_continued(track, index) and orphaned.has((item, track[index - 1].span.first)) {
        orphaned[(item, stay.span.first)] = stay.span.first
        continue
      }

      vacant = vacancies.get_or_insert_by(
        parent,
        () => rewind.vacancies(sightings.get(parent) else [], final_stretch),
      )
      at = first_overlap(vacant, stay.span) else continue
      orphaned[(item, stay.span.first)] = at
      found.push(Conflict { at, item, kind: :orphaned(parent) })
    }
  }

  (orphaned, found)
}

// A circle can only form when a folder arrives somewhere. These are those folders, oldest first.
fn folder_arrivals(known: Timeline) -> List<(Time, Number)> {
  var folders = Set<Number>(), arrivals = List<(Time, Number)>()
  for _, stays in known.stays {
    for stay in stays { folders.add(stay.place.parent) }
  }

  for folder in folders {
    stays = known.stays.get(folder) else continue
    for index, stay in stays {
      if not is_continued(stays, index) { arrivals.push((stay.span.first, folder)) }
    }
  }

  arrivals.sort_by_int(((at, _)) => at)
  arrivals
}

// Finds one folder in each circle that has no guess in it.
pub fn circles(known: Timeline) -> List<Conflict> {
  // The arrival whose climb last passed each folder. Another at the same time can stop there.
  var passed_by = Map<Number, (Time, Number)>(), found = List<Conflict>()
  for (at, start) in folder_arrivals(known) {
    var item = start
    while known.stay_at(item, at) is some(stay) and not stay.is_guess {
      if passed_by.get(item) is some((time, climber)) and time == at {
        if climber == start { found.push(Conflict { at, item, kind: :inside_itself }) }
        break
      }

      passed_by[item] = (at, start)
      item = stay.place.parent
    }
  }

  found
}
