// Works backward through the sightings of one number, to find where it was at every time.
//
// A sighting tells where an item is for as long as no gap and no other sighting comes between. Past
// a gap it's only a guess, because the missing entries may have moved the item or reused its
// number.
import ./items { Place, Span, Time }
import ./journal { Action }

// An entry for the number, or its row in the snapshot, which counts as `changed`. `stretch` is all
// the time around it that has no gap.
pub data Sighting { at: Time, action: Action, place: Place, stretch: Span }
  where stretch.first <= at <= stretch.last

// A time that an item spent in one place.
pub data Stay {
  span: Span,
  place: Place,
  is_guess: Bool,
  seen_at: Time,  // The first sighting that this rests on.
  life: Time,     // When the item was last seen, which tells apart the items that had one number.
}

pub data Track {
  stays: List<Stay>,      // Oldest first.
  conflicts: List<Time>,  // The sightings that the next one contradicts, with no gap to blame.
}

// What a sighting says of the number just before it.
type Before = unused | somewhere | at(Place)

fn Sighting.before(self) -> Before {
  match @action {
    :created => :unused
    :moved_to => :somewhere
    :changed | :moved_from | :deleted => :at(@place)
  }
}

// The next thing that's known of the number after a sighting.
data Next { at: Int, stretch_start: Time, before: Before, life: Time } where stretch_start <= at

fn has_gap_between(sighting: Sighting, next: Next) -> Bool { sighting.at < next.stretch_start }

fn is_same_item(sighting: Sighting, next: Next) -> Bool {
  if sighting.action == :deleted { return false }
  match next.before {
    :unused => false
    :somewhere => not has_gap_between(sighting, next)
    :at(place) => place == sighting.place
  }
}

fn is_conflict(sighting: Sighting, next: Next) -> Bool {
  stays_deleted = sighting.action == :deleted and next.before == :unused
  not (has_gap_between(sighting, next) or is_same_item(sighting, next) or stays_deleted)
}

// The stay that a sighting makes certain. Only the first sighting in a stretch speaks for the time
// before it.
fn sure_stay(sighting: Sighting, is_first_in_stretch: Bool, next: Next) -> Stay {
  require sighting.at < next.at

  reaches_back = is_first_in_stretch and sighting.before() is :at(_)
  ends_here = sighting.action == :deleted or is_conflict(sighting, next)
  Stay {
    span: Span {
      first: if reaches_back { sighting.stretch.first } else { sighting.at },
      last: if ends_here { sighting.at } else { min(sighting.stretch.last, next.at - 1) },
    },
    place: sighting.place,
    is_guess: false,
    seen_at: sighting.at,
    life: if is_same_item(sighting, next) { next.life } else { sighting.at },
  }
}

// Guesses that the item was also where `known` has it from `first` to `last`, if that's any time.
fn add_guess(edit stays: List<Stay>, known: Stay, first: Int, last: Int) {
  if first <= last {
    stays.push(Stay { ..known, span: Span { first, last }, is_guess: true })
  }
}

// What follows the last sighting. If that's the snapshot's, anything may. Otherwise the snapshot
// says that the number is unused.
fn ending(sightings: [Sighting], final_stretch: Span) -> Next {
  end = final_stretch.last
  if sightings.last()?.at == end {
    Next { at: end + 1, stretch_start: final_stretch.first, before: :somewhere, life: end }
  } else {
    Next { at: end, stretch_start: final_stretch.first, before: :unused, life: end }
  }
}

// `sightings` are oldest first. The journal begins at `start`, and `final_stretch` ends with the
// snapshot.
pub fn track(sightings: [Sighting], start: Time, final_stretch: Span) -> Track {
  require every index in 1..sightings.size { sightings[index - 1].at < sightings[index].at }
  require every sighting in sightings { sighting.at <= final_stretch.last }

  claim every stay in result.stays { stay.is_guess or is_backed(stay, sightings) }

  // Not everything is a guess: each sighting is certain for its own time.
  claim every sighting in sightings {
    any stay in result.stays { not stay.is_guess and stay.span.has(sighting.at) }
  }

  // No stay and no life reaches across a deletion or a creation, so two owners of the number never
  // share one.
  claim every stay in result.stays { keeps_apart(stay, sightings) }

  var stays = List<Stay>(), conflicts = List<Time>()
  var next = ending(sightings, final_stretch)
  for index, sighting in reverse sightings {
    invariant if sightings.get(index) is some(done) {
      next.at == done.at
        and next.before == done.before()
        and stays.last() is some(earliest)
        and not earliest.is_guess
        and earliest.life == next.life
        and earliest.span.has(done.at)
    } else {
      next == ending(sightings, final_stretch)
    }

    invariant next.life >= min(next.at, final_stretch.last)
    invariant every stay in stays { stay.is_guess or is_backed(stay, sightings) }
    invariant every stay in stays { keeps_apart(stay, sightings) }
    invariant every done in sightings[index..] {
      any stay in stays { not stay.is_guess and stay.span.has(done.at) }
    }

    is_first_in_stretch = index == 0 or sightings[index - 1].at < sighting.stretch.first
    sure = sure_stay(sighting, is_first_in_stretch, next)

    // The other sightings lie outside this stay. The proof is slow without these steps.
    prove every other in 0..index { sightings[other].at < sure.span.first }

    prove every other in index + 1..sightings.size { sure.span.last < sightings[other].at }
    prove is_backed(sure, sightings)

    if is_conflict(sighting, next) { conflicts.push(sighting.at) }

    if next.before is :at(_) and stays.last() is some(later) {
      // If the two disagree, the number may have changed hands at any time between them, and a
      // guess could put one item's entries in the other's history. A guess starts no sooner than
      // the next gap, since a deleted number is known to be unused until then.
      if sighting.action == :deleted or is_same_item(sighting, next) {
        add_guess(edit stays, later, sighting.stretch.last + 1, later.span.first - 1)
      }
    } else if sighting.action != :deleted {
      gone_by = if has_gap_between(sighting, next) { next.stretch_start } else { next.at }
      add_guess(edit stays, sure, sure.span.last + 1, gone_by - 1)
    }

    // An entry that finds the item where it was, with no gap before it, doesn't begin a new stay.
    if next.before is :at(_)
        and is_same_item(sighting, next)
        and edit stays.last() is some(later)
        and sighting.stretch.has(later.span.last) {
      later = Stay { ..sure, span: Span { first: sure.span.first, last: later.span.last } }
    } else {
      stays.push(sure)
    }

    next = Next {
      at: sighting.at,
      stretch_start: sighting.stretch.first,
      before: sighting.before(),
      life: sure.life,
    }
  }

  if next.before is :at(_) and stays.last() is some(earliest) {
    prove every sighting in sightings {
      sighting.at >= earliest.span.first
        and (sighting.action != :created or sighting.at > earliest.span.first)
    }

    add_guess(edit stays, earliest, start, earliest.span.first - 1)
  }

  stays.reverse()
  Track { stays, conflicts }
}

// The times at which the number is known to hold nothing, oldest first: while it's unused, and as
// it's created or deleted.
pub fn vacancies(sightings: [Sighting], final_stretch: Span) -> List<Span> {
  var spans = List<Span>()
  for index, sighting in sightings {
    Sighting { at, action, stretch, .. } = sighting
    if action == :created {
      is_first_in_stretch = index == 0 or sightings[index - 1].at < stretch.first
      spans.push(Span { first: if is_first_in_stretch { stretch.first } else { at }, last: at })
    } else if action == :deleted {
      next_at = sightings.get(index + 1)?.at else stretch.last + 1
      spans.push(Span { first: at, last: min(stretch.last, next_at - 1) })
    }
  }

  if not (sightings.last() is some(last) and final_stretch.has(last.at)) {
    spans.push(final_stretch)
  }

  spans
}

// All that `track` claims, for callers to pass on.
pub spec fn follows(stays: [Stay], sightings: [Sighting]) -> Bool {
  (every stay in stays {
    (stay.is_guess or is_backed(stay, sightings)) and keeps_apart(stay, sightings)
  })
    and every sighting in sightings {
      any stay in stays { not stay.is_guess and stay.span.has(sighting.at) }
    }
}

// ## A stay that isn't a guess rests on a sighting

// Whether this sighting changes the number's place between `at` and `at + 1`.
spec fn changes_after(sighting: Sighting, at: Int) -> Bool {
  match sighting.action {
    :deleted => sighting.at == at
    :created | :moved_to => sighting.at == at + 1
    :changed | :moved_from => false
  }
}

// The stay was seen, and neither a gap nor a change falls inside it.
pub spec fn is_backed(stay: Stay, sightings: [Sighting]) -> Bool {
  was_seen = any sighting in sightings {
    stay.span.has(sighting.at)
      and sighting.place == stay.place
      and sighting.stretch.has(stay.span.first)
      and sighting.stretch.has(stay.span.last)
  }

  was_seen and every sighting in sightings {
    every at in stay.span.first..stay.span.last { not changes_after(sighting, at) }
  }
}

// ## A reused number is a new life

spec fn is_on_one_side(stay: Stay, boundary: Int) -> Bool {
  if stay.life < boundary { stay.span.last < boundary } else { stay.span.first >= boundary }
}

spec fn keeps_apart(stay: Stay, sightings: [Sighting]) -> Bool {
  every sighting in sightings {
    match sighting.action {
      :created => is_on_one_side(stay, sighting.at)
      :deleted => is_on_one_side(stay, sighting.at + 1)
      :changed | :moved_from | :moved_to => true
    }
  }
}
