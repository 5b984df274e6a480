// Where every item was at every time, and the paths that follow from that.
//
// No path is stored. Each is read off its item's folders as they were at that time, which is how a
// folder's move reaches everything beneath it.
part build

import bytes { Bytes }
import ./conflicts { Conflict }
import ./history { History }
import ./items { Number, Place, Span, Time }
import ./journal { Action, Entry }
import ./rewind { Sighting, Stay }
import ./snapshot { Snapshot }
import ./truth { Past, is_certain, is_complete, is_missing }

pub data Event { at: Time, action: Action, item: Number }

pub fn is_one_move(from: Event, to: Event) -> Bool {
  from.action == :moved_from
    and to.action == :moved_to
    and to.item == from.item
    and to.at == from.at + 1
}

// A stay is known by its number and its start.
pub type StayKey = (Number, Time)

// An item is known by its number and its life.
pub type LifeKey = (Number, Time)

// What was wrong with the server's journal, in all.
pub data Flaws { damaged_bytes: Size = 0, contradictions: Size = 0 }

// Each list is oldest first, which the binary searches below rely on.
pub data Timeline {
  events: List<Event>,
  gaps: List<Span>,
  stays: Map<Number, List<Stay>>,
  snapshot_at: Time,
  unlisted: Set<Event> = Set(),  // In an excerpt, how its items began or ended outside the folder.
  orphaned: Map<StayKey, Time> = Map(),  // From this time on, the journal contradicts its parent.
  folder: History? = none,  // Whose events these are. The earliest standalone journals don't say.
  flaws: Flaws = Flaws {},  // Older standalone journals don't say, and so count as having none.
  // The server's first entry, or else the snapshot. Older ones don't say that either.
  start: Time = 0,
}
  where every index in 1..events.size { events[index - 1].at < events[index].at },
    every index in 1..gaps.size { gaps[index - 1].last + 1 < gaps[index].first },
    gaps.all(gap => gap.last < snapshot_at),
    stays.all((_, track) => is_in_order(track, snapshot_at))

pub Timeline is Bytes { is_saved = true }

fn is_in_order(stays: [Stay], snapshot_at: Time) -> Bool {
  stays.all(stay => stay.span.last <= snapshot_at) and every index in 1..stays.size {
    stays[index - 1].span.last < stays[index].span.first
      and stays[index - 1].life <= stays[index].life
  }
}

pub fn Timeline.stay_at(self, item: Number, at: Int) -> read Stay? {
  claim if result is some(found) {
    found.span.has(at) and @stays.get(item) is some(track) and track.has(found)
  }

  claim if @stays.get(item) is some(track) {
    every each in track {
      if each.span.has(at) { result == each }
    }
  }

  proof stays_are_sorted(self, item)
  stay_in(try @stays.get(item), at)
}

fn stay_in(stays: [Stay], at: Int) -> read Stay? {
  stay = try stays.get(stays.partition_point(each => each.span.last < at))
  if stay.span.has(at) { stay } else { none }
}

// The number's first stay that isn't a guess, and isn't over by this time.
pub fn Timeline.next_sure_stay(self, item: Number, at: Int) -> read Stay? {
  stays = try @stays.get(item)
  stays[stays.partition_point(each => each.span.last < at)..].first_where(each => not each.is_guess)
}

// The number's last stay that isn't a guess, and is over by this time.
pub fn Timeline.last_sure_stay(self, item: Number, at: Int) -> read Stay? {
  stays = try @stays.get(item)
  stays[..stays.partition_point(each => each.span.last < at)].last_where(each => not each.is_guess)
}

pub fn Timeline.gap_at(self, at: Int) -> Span? {
  claim if result is some(found) {
    found.has(at) and @gaps.has(found)
  } else {
    not @gaps.any(each => each.has(at))
  }

  proof gaps_are_apart(self)
  gap = try @gaps.get(@gaps.partition_point(each => each.last < at))
  if gap.has(at) { gap } else { none }
}

pub spec fn Timeline.is_in_gap(self, at: Int) -> Bool { @gaps.any(gap => gap.has(at)) }

// What's left of the times from `first` to `last`, once neither end is in a gap.
pub fn Timeline.trimmed(self, first: Int, last: Int) -> Span? {
  claim if result is some(span) {
    first <= span.first
      and span.last <= last
      and not @is_in_gap(span.first)
      and not @is_in_gap(span.last)
  }

  claim every at in first..=last { @is_in_gap(at) or (result is some(span) and span.has(at)) }

  proof gaps_are_apart(self)
  from = if @gap_at(first) is some(gap) { gap.last + 1 } else { first }
  to = if @gap_at(last) is some(gap) { gap.first - 1 } else { last }
  if from <= to { Span { first: from, last: to } } else { none }
}

pub fn Timeline.has_event(self, at: Int, action: Action, item: Number) -> Bool {
  event = Event { at, action, item }
  @events.get(@events.partition_point(each => each.at < at)) == event or @unlisted.has(event)
}

// All the stays of one item, oldest first.
pub fn Timeline.life_stays(self, item: Number, life: Time) -> [Stay] {
  claim every stay in result {
    stay.life == life and @stays.get(item) is some(track) and track.has(stay)
  }

  claim if @stays.get(item) is some(track) {
    every stay in track { stay.life != life or result.has(stay) }
  }

  claim are_sorted(result)

  proof stays_are_sorted(self, item)
  stays_of_life(@stays.get(item) else return [], life)
}

fn stays_of_life(stays: [Stay], life: Time) -> [Stay] {
  // Most numbers have only one life, and a route asks this for each of its guesses.
  if stays.first()?.life == life and stays.last()?.life == life { return stays }

  first = stays.partition_point(stay => stay.life < life)
  stays[first..stays.partition_point(stay => stay.life <= life)]
}

// The number's stays that overlap this span, oldest first.
pub fn Timeline.stays_during(self, item: Number, span: Span) -> [Stay] {
  claim every at in span.first..=span.last {
    if @stay_at(item, at) is some(stay) { result.has(stay) }
  }

  claim every stay in result { @stays.get(item) is some(track) and track.has(stay) }
  claim are_sorted(result)

  proof stays_are_sorted(self, item)
  stays = @stays.get(item) else return []
  first = stays.partition_point(stay => stay.span.last < span.first)
  stays[first..stays.partition_point(stay => stay.span.first <= span.last)]
}

// A life comes once for each of its stays.
pub fn Timeline.all_lives(self) -> List<LifeKey> {
  claim every item, track in @stays {
    every stay in track { result.has((item, stay.life)) }
  }

  var lives = List<LifeKey>()
  for item, stays in @stays {
    for stay in stays { lives.push((item, stay.life)) }
  }

  lives
}

pub spec fn Timeline.is_in_one_life(self, item: Number, span: Span) -> Bool {
  @stays.get(item) is some(track) and any earlier in track {
    any later in track {
      earlier.life == later.life
        and earlier.span.first <= span.first
        and span.last <= later.span.last
    }
  }
}

// From the first to the last stay of the item that had this number at this time.
pub fn Timeline.life_span(self, item: Number, at: Int) -> Span? {
  claim (result is none) == (@stay_at(item, at) is none)
  claim if result is some(span) { span.has(at) and @is_in_one_life(item, span) }

  proof stays_are_sorted(self, item)
  track = try @stays.get(item)
  stays = stays_of_life(track, (try stay_in(track, at)).life)
  Span { first: stays[0].span.first, last: stays[stays.size - 1].span.last }
}

pub spec fn may_hold(folder: Stay, child: Stay) -> Bool {
  if child.is_guess { return folder.span.has(child.seen_at) }
  folder.span.first <= child.span.last and child.span.first <= folder.span.last
}

// The lives of the folders that a route may climb to from this stay.
pub fn Timeline.parent_lives(self, child: Stay) -> List<Time> {
  claim if @stays.get(child.place.parent) is some(track) {
    every folder in track {
      if may_hold(folder, child) { result.has(folder.life) }
    }
  }

  proof stays_are_sorted(self, child.place.parent)
  span = if child.is_guess {
    Span { first: child.seen_at, last: child.seen_at }
  } else {
    child.span
  }

  stays = @stays.get(child.place.parent) else return []
  var lives = List<Time>(), index = stays.partition_point(each => each.span.last < span.first)
  while stays.get(index) is some(stay) and stay.span.first <= span.last {
    invariant every done in 0..index {
      stays[done].span.last < span.first or lives.has(stays[done].life)
    }

    lives.push(stay.life)
    index = stays.partition_point(each => each.life <= stay.life)
  }

  lives
}

// One name in a path.
pub data Part { item: Number, stay: read Stay, is_doubtful: Bool }

// An item's path, from the item itself upward. `top` is the folder above the last part: the root,
// or else the number at which the trail was lost.
pub data Route { parts: List<Part>, top: Number }

pub fn Route.is_whole(self) -> Bool { @top == items.root }

// When a route may climb from this stay to its parent's number. This is the only code that decides
// that, and its claims judge it by `stay_above`.
pub fn Timeline.held_span(self, item: Number, stay: Stay) -> Span? {
  claim if result is some(held) { stay.span.has(held.first) and stay.span.has(held.last) }
  claim if stay.place.parent == items.root { result == stay.span }
  claim every at: Int {
    if stay.span.has(at) and @stay_above(item, stay, at) is not none {
      result is some(held) and held.has(at)
    }
  }

  claim every at: Int {
    if result is some(held) and held.has(at) and stay.place.parent != items.root {
      @stay_above(item, stay, at) == @stay_at(stay.place.parent, at)
    }
  }

  proof stays_are_sorted(self, stay.place.parent)

  // The root holds whatever names it, though it has no stay of its own.
  if stay.place.parent == items.root { return stay.span }

  // A guess names its parent as of another time, and the number may have had another owner since.
  limit = if stay.is_guess { try @life_span(stay.place.parent, stay.seen_at) } else { stay.span }
  first = max(stay.span.first, limit.first)
  var last: Int = min(stay.span.last, limit.last)

  // An orphan's parent is gone, so whatever has its number now is another folder. Nearly every
  // journal has no orphans, and hashing the key for each part of a route would slow it down.
  if not @orphaned.is_empty() and @orphaned.get((item, stay.span.first)) is some(since) {
    last = min(last, since - 1)
  }

  if first <= last { Span { first, last } } else { none }
}

pub fn Timeline.may_climb(self, item: Number, stay: Stay, at: Int) -> Bool {
  @held_span(item, stay) is some(held) and held.has(at)
}

// Each part is the parent of the one before, and is named as it was at that very time.
spec fn Timeline.climbs(self, item: Number, at: Int, parts: [Part], top: Number) -> Bool {
  top == (parts.last()?.stay.place.parent else item) and every index, part in parts {
    part.item == (if index == 0 { item } else { parts[index - 1].stay.place.parent })
      and part.stay.span.has(at)
      and @stays.get(part.item) is some(track)
      and track.has(part.stay)
  }
}

// A part is marked just if it, or a part below it, is a guess.
spec fn marks_guesses(parts: [Part]) -> Bool {
  every index, part in parts {
    part.is_doubtful == any below in 0..=index { parts[below].stay.is_guess }
  }
}

pub spec fn Timeline.is_orphaned(self, item: Number, stay: Stay, at: Int) -> Bool {
  @orphaned.get((item, stay.span.first)) is some(since) and since <= at
}

// The stay of the folder that holds this item, if that's known.
pub spec fn Timeline.stay_above(self, item: Number, stay: Stay, at: Int) -> Stay? {
  folder = try @stay_at(stay.place.parent, at)
  is_other_owner = stay.is_guess and @stay_at(stay.place.parent, stay.seen_at)?.life != folder.life
  if is_other_owner or @is_orphaned(item, stay, at) { none } else { folder }
}

// Each part is the one that's known to hold the part before, and none is repeated.
spec fn Timeline.is_linked(self, at: Int, parts: [Part]) -> Bool {
  every index, part in parts {
    part.item != items.root
      and @stay_at(part.item, at) == part.stay
      and (index == 0 or @stay_above(parts[index - 1].item, parts[index - 1].stay, at) == part.stay)
      and every below in 0..index { parts[below].item != part.item }
  }
}

// A route only ends at the root, in a circle, or where nothing more is known.
spec fn Timeline.must_end(self, at: Int, parts: [Part], top: Number) -> Bool {
  top == items.root
    or parts.any(part => part.item == top)
    or if parts.last() is some(last) {
      @stay_above(last.item, last.stay, at) is none
    } else {
      @stay_at(top, at) is none
    }
}

pub fn Timeline.route(self, item: Number, at: Int) -> Route {
  claim @climbs(item, at, result.parts, result.top)
  claim marks_guesses(result.parts)
  claim @is_linked(at, result.parts)
  claim @must_end(at, result.parts, result.top)

  var parts = List<Part>(), top = item, is_doubtful = false, visited = Set<Number>()
  parts.reserve(32)  // Room for most paths, since growing the list would slow every route.
  while top != items.root {
    invariant is_doubtful == parts.any(part => part.stay.is_guess)
    invariant @climbs(item, at, parts, top)
    invariant @is_linked(at, parts)
    invariant every number: Number {
      visited.has(number) == parts.any(part => part.item == number)
    }

    // Guesses from different times can put a folder inside itself.
    if not visited.add(top) { break }
    stay = @stay_at(top, at) else break
    if parts.last() is some(child) and not @may_climb(child.item, child.stay, at) { break }

    // If a folder may have been elsewhere, then all that's above it is in doubt too.
    is_doubtful = is_doubtful or stay.is_guess
    parts.push(Part { item: top, stay, is_doubtful })
    top = stay.place.parent
  }

  Route { parts, top }
}

// The next time after `at` when one of this number's stays begins or ends.
fn Timeline.next_change(self, item: Number, at: Int) -> Int? {
  stays = try @stays.get(item)
  stay = try stays.get(stays.partition_point(each => each.span.last < at))
  if stay.span.has(at) { stay.span.last + 1 } else { stay.span.first }
}

// Enough times in `span` to see every route that the item had then, outside the gaps.
pub fn Timeline.path_times(self, item: Number, span: Span) -> List<Time> {
  var times = List<Time>(), at: Int = span.first
  while at <= span.last {
    if @gap_at(at) is some(gap) {
      at = gap.last + 1
      continue
    }

    times.push(at)
    route = @route(item, at)
    numbers = route.parts.map(part => part.item) + [route.top]
    at = numbers.filter_map(number => @next_change(number, at)).min() else break
  }

  times
}

// ## Two timelines that give the same routes

// Wherever `small` has an item, `known` has it too, and in the same folder.
pub spec fn agrees(small: Timeline, known: Timeline) -> Bool {
  every item: Number {
    every at: Int {
      if small.stay_at(item, at) is some(stay) {
        known.stay_at(item, at) == stay
          and small.stay_above(item, stay, at) == known.stay_above(item, stay, at)
      }
    }
  }
}

pub spec fn Timeline.is_route(self, item: Number, at: Int, route: Route) -> Bool {
  @climbs(item, at, route.parts, route.top)
    and marks_guesses(route.parts)
    and @is_linked(at, route.parts)
    and @must_end(at, route.parts, route.top)
}

proof fn parts_agree(
  small: Timeline,
  known: Timeline,
  item: Number,
  at: Int,
  ours: Route,
  theirs: Route,
  index: Size,
) {
  require agrees(small, known), small.is_route(item, at, ours), known.is_route(item, at, theirs)
  require index < ours.parts.size, index < theirs.parts.size
  claim ours.parts[index].item == theirs.parts[index].item
  claim ours.parts[index].stay == theirs.parts[index].stay

  if index > 0 { parts_agree(small, known, item, at, ours, theirs, index - 1) }
}

pub proof fn routes_agree(
  small: Timeline,
  known: Timeline,
  item: Number,
  at: Int,
  ours: Route,
  theirs: Route,
) {
  require agrees(small, known), small.is_route(item, at, ours), known.is_route(item, at, theirs)
  require small.stay_at(item, at) is not none
  claim ours == theirs

  shared_size = min(ours.parts.size, theirs.parts.size)
  prove every index in 0..shared_size {
    ours.parts[index].item == theirs.parts[index].item
      and ours.parts[index].stay == theirs.parts[index].stay
  } by {
    parts_agree(small, known, item, at, ours, theirs, index)
  }

  prove ours.parts.size <= theirs.parts.size
  prove ours.parts.size >= theirs.parts.size
  prove every index in 0..shared_size {
    ours.parts[index].is_doubtful == theirs.parts[index].is_doubtful
  }
}

// ## An item that's held all the way up has a whole route

// The item's parent, if a route may climb to it.
pub spec fn Timeline.holder(self, item: Number, at: Int) -> Number? {
  stay = try @stay_at(item, at)
  if @may_climb(item, stay, at) { stay.place.parent } else { none }
}

// The root is just this many levels above the item.
pub spec fn Timeline.has_depth(self, item: Number, at: Int, depth: Int) -> Bool {
  if item == items.root { return depth == 0 }
  depth > 0 and @holder(item, at) is some(parent) and @has_depth(parent, at, depth - 1)
}

pub proof fn depths_are_unique(known: Timeline, item: Number, at: Int, one: Int, other: Int) {
  require known.has_depth(item, at, one), known.has_depth(item, at, other)
  claim one == other

  if item != items.root and known.holder(item, at) is some(parent) {
    depths_are_unique(known, parent, at, one - 1, other - 1)
  }
}

proof fn parts_have_depths(
  known: Timeline,
  item: Number,
  at: Int,
  depth: Int,
  route: Route,
  index: Size,
) {
  require known.has_depth(item, at, depth),
    known.is_route(item, at, route),
    index < route.parts.size
  claim known.has_depth(route.parts[index].item, at, depth - index)

  if index > 0 { parts_have_depths(known, item, at, depth, route, index - 1) }
}

pub proof fn held_routes_are_whole(
  known: Timeline,
  item: Number,
  at: Int,
  depth: Int,
  route: Route,
) {
  require known.has_depth(item, at, depth), known.is_route(item, at, route)
  claim route.top == items.root and route.parts.size == depth

  size = route.parts.size
  if size > 0 { parts_have_depths(known, item, at, depth, route, size - 1) }
  prove every index, part in route.parts { part.item != route.top } by {
    parts_have_depths(known, item, at, depth, route, index)
    if part.item == route.top {
      depths_are_unique(known, route.top, at, depth - index, depth - size)
    }
  }

  if size > 0 and route.top != items.root {
    held_items_are_linked(known, route.parts[size - 1].item, route.top, at)
  }
}

proof fn held_items_are_linked(known: Timeline, item: Number, parent: Number, at: Int) {
  require known.holder(item, at) == parent,
    parent != items.root,
    known.stay_at(parent, at) is not none
  claim known.stay_at(item, at) is some(stay) and known.stay_above(item, stay, at) is not none

  stays_are_sorted(known, parent)
}

// ## The order that the binary searches rely on

pub spec fn are_sorted(stays: [Stay]) -> Bool {
  every later in 0..stays.size {
    every earlier in 0..later {
      stays[earlier].span.last < stays[later].span.first
        and stays[earlier].life <= stays[later].life
    }
  }
}

pub proof fn stays_are_sorted(known: Timeline, item: Number) {
  claim if known.stays.get(item) is some(stays) { are_sorted(stays) }
}

pub spec fn are_apart(spans: [Span]) -> Bool {
  every later in 0..spans.size {
    every earlier in 0..later { spans[earlier].last < spans[later].first }
  }
}

pub proof fn gaps_are_apart(known: Timeline) {
  claim are_apart(known.gaps)

  // No two gaps touch.
  claim every later in 0..known.gaps.size {
    every earlier in 0..later { known.gaps[earlier].last + 1 < known.gaps[later].first }
  }
}
