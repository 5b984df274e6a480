// Reads an item's path off its folders as they were at that time. No path is stored, which is how a
// folder's move reaches everything beneath it.
part of timeline

// One name in a path.
pub data Part { item: Number, stay: read Stay, is_doubtful: Bool }

// An item's path, from the item itself upward. `top` is the folder above the last part: the root,
// or else the number at which the trail was lost.
pub data Route { parts: List<Part>, top: Number }

pub fn Route.is_whole(self) -> Bool { @top == items.root }

// When a route may climb from this stay to its parent's number. This is the only code that decides
// that, and its claims judge it by `stay_above`.
pub fn Timeline.held_span(self, item: Number, stay: Stay) -> Span? {
  claim if result is some(held) { stay.span.has(held.first) and stay.span.has(held.last) }
  claim if stay.place.parent == items.root { result == stay.span }
  claim every at: Int {
    if stay.span.has(at) and @stay_above(item, stay, at) is not none {
      result is some(held) and held.has(at)
    }
  }

  claim every at: Int {
    if result is some(held) and held.has(at) and stay.place.parent != items.root {
      @stay_above(item, stay, at) == @stay_at(stay.place.parent, at)
    }
  }

  proof stays_are_sorted(self, stay.place.parent)
  folders: [Stay] = if stay.is_guess { @stays.get(stay.place.parent) else [] } else { [] }
  @held_span_given(item, stay, folders)
}

// The body of `held_span`. For a guess, `folders` has to be the stays of its parent's number. A
// route has those in hand, and to look them up again would slow it by some 5%.
fn Timeline.held_span_given(self, item: Number, stay: Stay, folders: [Stay]) -> Span? {
  proved require are_sorted(folders)
  claim never panics

  // The root holds whatever names it, though it has no stay of its own.
  if stay.place.parent == items.root { return stay.span }

  // A guess names its parent as of another time, and the number may have had another owner since.
  limit = if stay.is_guess { try life_span_in(folders, stay.seen_at) } else { stay.span }
  first = max(stay.span.first, limit.first)
  var last: Int = min(stay.span.last, limit.last)

  // An orphan's parent is gone, so whatever has its number now is another folder. Nearly every
  // journal has no orphans, and hashing the key for each part of a route would slow it down.
  if not @orphaned.is_empty() and @orphaned.get((item, stay.span.first)) is some(since) {
    last = min(last, since - 1)
  }

  if first <= last { Span { first, last } } else { none }
}

pub fn Timeline.may_climb(self, item: Number, stay: Stay, at: Int) -> Bool {
  @held_span(item, stay) is some(held) and held.has(at)
}

pub fn Timeline.route(self, item: Number, at: Int) -> Route {
  claim @climbs(item, at, result.parts, result.top)
  claim marks_guesses(result.parts)
  claim @is_linked(at, result.parts)
  claim @must_end(at, result.parts, result.top)

  var parts = List<Part>(), top = item, is_doubtful = false, visited = Set<Number>()
  parts.reserve(32)  // Room for most paths, since growing the list would slow every route.
  while top != items.root {
    invariant is_doubtful == parts.any(part => part.stay.is_guess)
    invariant @climbs(item, at, parts, top)
    invariant @is_linked(at, parts)
    invariant every number: Number {
      visited.has(number) == parts.any(part => part.item == number)
    }

    // Guesses from different times can put a folder inside itself.
    if not visited.add(top) { break }
    proof stays_are_sorted(self, top)
    track = @stays.get(top) else break
    stay = stay_in(track, at) else break
    prove @stay_at(top, at) == stay
    if parts.last() is some(child) {
      held = @held_span_given(child.item, child.stay, track)
      prove held == @held_span(child.item, child.stay)
      if not (held is some(span) and span.has(at)) { break }
    }

    // If a folder may have been elsewhere, then all that's above it is in doubt too.
    is_doubtful = is_doubtful or stay.is_guess
    parts.push(Part { item: top, stay, is_doubtful })
    top = stay.place.parent
  }

  Route { parts, top }
}

// The next time after `at` when one of this number's stays begins or ends.
fn Timeline.next_change(self, item: Number, at: Int) -> Int? {
  stays = try @stays.get(item)
  stay = try stays.get(stays.partition_point(each => each.span.last < at))
  if stay.span.has(at) { stay.span.last + 1 } else { stay.span.first }
}

// Enough times in `span` to see every route that the item had then, outside the gaps.
pub fn Timeline.path_times(self, item: Number, span: Span) -> List<Time> {
  var times = List<Time>(), at: Int = span.first
  while at <= span.last {
    if @gap_at(at) is some(gap) {
      at = gap.last + 1
      continue
    }

    times.push(at)
    route = @route(item, at)
    numbers = route.parts.map(part => part.item) + [route.top]
    at = numbers.filter_map(number => @next_change(number, at)).min() else break
  }

  times
}

// ## What the claims mean

spec fn Timeline.is_orphaned(self, item: Number, stay: Stay, at: Int) -> Bool {
  @orphaned.get((item, stay.span.first)) is some(since) and since <= at
}

// The stay of the folder that holds this item, if that's known.
pub spec fn Timeline.stay_above(self, item: Number, stay: Stay, at: Int) -> Stay? {
  folder = try @stay_at(stay.place.parent, at)
  is_other_owner = stay.is_guess and @stay_at(stay.place.parent, stay.seen_at)?.life != folder.life
  if is_other_owner or @is_orphaned(item, stay, at) { none } else { folder }
}

// Each part is the parent of the one before, and is named as it was at that very time.
spec fn Timeline.climbs(self, item: Number, at: Int, parts: [Part], top: Number) -> Bool {
  top == (parts.last()?.stay.place.parent else item) and every index, part in parts {
    part.item == (if index == 0 { item } else { parts[index - 1].stay.place.parent })
      and part.stay.span.has(at)
      and @stays.get(part.item) is some(track)
      and track.has(part.stay)
  }
}

// A part is marked just if it, or a part below it, is a guess.
spec fn marks_guesses(parts: [Part]) -> Bool {
  every index, part in parts {
    part.is_doubtful == any below in 0..=index { parts[below].stay.is_guess }
  }
}

// Each part is the one that's known to hold the part before, and none is repeated.
spec fn Timeline.is_linked(self, at: Int, parts: [Part]) -> Bool {
  every index, part in parts {
    part.item != items.root
      and @stay_at(part.item, at) == part.stay
      and (index == 0 or @stay_above(parts[index - 1].item, parts[index - 1].stay, at) == part.stay)
      and every below in 0..index { parts[below].item != part.item }
  }
}

// A route only ends at the root, in a circle, or where nothing more is known.
spec fn Timeline.must_end(self, at: Int, parts: [Part], top: Number) -> Bool {
  top == items.root
    or parts.any(part => part.item == top)
    or if parts.last() is some(last) {
      @stay_above(last.item, last.stay, at) is none
    } else {
      @stay_at(top, at) is none
    }
}

pub spec fn Timeline.is_route(self, item: Number, at: Int, route: Route) -> Bool {
  @climbs(item, at, route.parts, route.top)
    and marks_guesses(route.parts)
    and @is_linked(at, route.parts)
    and @must_end(at, route.parts, route.top)
}
