// Where every item was at every time, and the paths that follow from that.
//
// No path is stored. Each is read off its item's folders as they were at that time, which is how a
// folder's move reaches everything beneath it.
import bytes { Bytes }
import ./conflicts { Conflict }
import ./items { Number, Place, Span, Time }
import ./journal { Action, Entry }
import ./rewind { Sighting, Stay }
import ./snapshot { Snapshot }
import ./truth { Past, is_certain, is_complete, is_missing }

pub data Event { at: Time, action: Action, item: Number }

pub fn is_one_move(from: Event, to: Event) -> Bool {
  from.action == :moved_from
    and to.action == :moved_to
    and to.item == from.item
    and to.at == from.at + 1
}

// A stay is known by its number and its start.
pub type StayKey = (Number, Time)

// Each list is oldest first, which the binary searches below rely on.
pub data Timeline {
  events: List<Event>,
  gaps: List<Span>,
  stays: Map<Number, List<Stay>>,
  snapshot_at: Time,
  unlisted: Set<Event> = Set(),  // In an excerpt, how its items began or ended outside the folder.
  orphaned: Map<StayKey, Time> = Map(),  // From this time on, the journal contradicts its parent.
}
  where every index in 1..events.size { events[index - 1].at < events[index].at },
    every index in 1..gaps.size { gaps[index - 1].last + 1 < gaps[index].first },
    gaps.all(gap => gap.last < snapshot_at),
    stays.all((_, track) => is_in_order(track, snapshot_at))

pub Timeline is Bytes { is_saved = true }

fn is_in_order(stays: [Stay], snapshot_at: Time) -> Bool {
  stays.all(stay => stay.span.last <= snapshot_at) and every index in 1..stays.size {
    stays[index - 1].span.last < stays[index].span.first
      and stays[index - 1].life <= stays[index].life
  }
}

pub data StaleSnapshot { snapshot_entry: Time, journal_entry: Time }

StaleSnapshot is Shown {
  fn text(self) -> LogLine {
    "the snapshot was taken at entry {@snapshot_entry}, but the journal goes on to {@journal_entry}"
  }
}

pub spec fn are_apart(spans: [Span]) -> Bool {
  every later in 0..spans.size {
    every earlier in 0..later { spans[earlier].last < spans[later].first }
  }
}

// Splits the time from the first entry to the snapshot into runs with no entry missing.
fn stretches_of(entries: [Entry], snapshot_at: Time) -> List<Span> {
  require every index in 1..entries.size { entries[index - 1].at < entries[index].at }
  require entries.is_empty() or entries[entries.size - 1].at < snapshot_at

  claim result.size > 0 and result[result.size - 1].last == snapshot_at
  claim result[0].first == (entries.first()?.at else snapshot_at)
  claim are_apart(result)
  claim every stretch in result { is_complete(stretch, entries, snapshot_at) }
  claim every entry in entries {
    any stretch in result { stretch.has(entry.at) }
  }

  var stretches = List<Span>(), current = Span { first: snapshot_at, last: snapshot_at }
  for index, entry in reverse entries {
    invariant current.first == (entries.get(index)?.at else snapshot_at)
    invariant (stretches.first() else current).last == snapshot_at
    invariant every stretch in stretches { current.last < stretch.first }
    invariant every later in 0..stretches.size {
      every earlier in later + 1..stretches.size {
        stretches[earlier].last < stretches[later].first
      }
    }

    invariant is_complete(current, entries, snapshot_at)
    invariant every stretch in stretches { is_complete(stretch, entries, snapshot_at) }
    invariant every done in entries[index..] {
      current.has(done.at) or any stretch in stretches { stretch.has(done.at) }
    }

    if entry.at + 1 == current.first {
      current.first = entry.at
    } else {
      stretches.push(current)
      current = Span { first: entry.at, last: entry.at }
    }
  }

  stretches.push(current)
  stretches.reverse()
  stretches
}

fn gaps_between(stretches: [Span]) -> List<Span> {
  require stretches.size > 0
  proved require are_apart(stretches)

  claim every at: Int {
    result.any(gap => gap.has(at))
      == (stretches[0].first <= at <= stretches[stretches.size - 1].last
        and not stretches.any(stretch => stretch.has(at)))
  }

  var gaps = List<Span>()
  for index in 1..stretches.size {
    invariant every at: Int {
      gaps.any(gap => gap.has(at))
        == (stretches[0].first <= at <= stretches[index - 1].last
          and not stretches.any(stretch => stretch.has(at)))
    }

    gaps.push(Span { first: stretches[index - 1].last + 1, last: stretches[index].first - 1 })
  }

  gaps
}

// The sighting is one of the item's entries, or its row in the snapshot.
spec fn is_genuine(item: Number, sighting: Sighting, entries: [Entry], latest: Snapshot) -> Bool {
  (sighting.at == latest.last_entry + 1 and truth.is_listed(latest, item, sighting.place))
    or any entry in entries {
      entry.item == item and entry.at == sighting.at and entry.place == sighting.place
    }
}

spec fn is_sighted(entry: Entry, own: [Sighting]) -> Bool {
  any sighting in own { sighting.at == entry.at and sighting.action == entry.action }
}

fn sightings_of(
  take entries: List<Entry>,
  take latest: Snapshot,
  stretches: [Span],
) -> Map<Number, List<Sighting>> {
  require stretches.size > 0 and stretches[stretches.size - 1].last == latest.time()

  // No sighting is made up, and no entry is left out.
  claim every item, own in result {
    every sighting in own {
      stretches.has(sighting.stretch) and is_genuine(item, sighting, entries, latest)
    }
  }

  claim every entry in entries {
    result.get(entry.item) is some(own) and is_sighted(entry, own)
  }

  var sightings = Map<Number, List<Sighting>>()
  for index, entry in take entries {
    invariant every number, own in sightings {
      every sighting in own {
        stretches.has(sighting.stretch) and is_genuine(number, sighting, old entries, latest)
      }
    }

    invariant every done in (old entries)[..index] {
      sightings.get(done.item) is some(own) and is_sighted(done, own)
    }

    Entry { at, action, item, place } = take entry
    stretch = stretches[stretches.partition_point(each => each.last < at)]
    sightings.get_or_insert(item, []).push(Sighting { at, action, place, stretch })
  }

  stretch = stretches[stretches.size - 1]
  for listed in latest.items {
    invariant every number, own in sightings {
      every each in own {
        stretches.has(each.stretch) and is_genuine(number, each, old entries, latest)
      }
    }

    invariant every done in old entries {
      sightings.get(done.item) is some(own) and is_sighted(done, own)
    }

    place = Place { parent: listed.parent, name: listed.name }
    sighting = Sighting { at: stretch.last, action: :changed, place, stretch }
    sightings.get_or_insert(listed.number, []).push(sighting)
  }

  sightings
}

fn stays_of(
  sightings: Map<Number, List<Sighting>>,
  start: Time,
  final_stretch: Span,
) -> (Map<Number, List<Stay>>, List<Conflict>) {
  claim every item, track in result.0 {
    sightings.get(item) is some(own) and rewind.follows(track, own)
  }

  claim every item, _ in sightings { result.0.has(item) }

  var stays = Map<Number, List<Stay>>(), found = List<Conflict>()
  for item, own in sightings {
    track = rewind.track(own, start, final_stretch)
    for at in track.conflicts { found.push(Conflict { at, item, kind: :unexplained }) }
    stays[item] = track.stays
  }

  (stays, found)
}

// These are all of the item's sightings, and their stretches have no entry missing.
spec fn are_sightings_of(
  item: Number,
  own: [Sighting],
  entries: [Entry],
  latest: Snapshot,
) -> Bool {
  (every entry in entries { entry.item != item or is_sighted(entry, own) })
    and every sighting in own {
      is_genuine(item, sighting, entries, latest)
        and is_complete(sighting.stretch, entries, latest.last_entry + 1)
    }
}

proof fn backed_stays_are_certain(
  item: Number,
  stay: Stay,
  own: [Sighting],
  entries: [Entry],
  latest: Snapshot,
) {
  require are_sightings_of(item, own, entries, latest), rewind.is_backed(stay, own)
  claim is_certain(item, stay, entries, latest)

  prove truth.was_seen(item, stay, entries, latest)
  prove is_complete(stay.span, entries, latest.last_entry + 1)
  prove truth.is_undisturbed(item, stay.span, entries)
}

spec fn keeps_owners_apart(item: Number, track: [Stay], entries: [Entry]) -> Bool {
  every earlier in track {
    every later in track {
      earlier.life != later.life
        or truth.has_one_owner(item, earlier.span.first, later.span.last, entries)
    }
  }
}

proof fn lives_have_one_owner(item: Number, track: [Stay], own: [Sighting], entries: [Entry]) {
  require every entry in entries { entry.item != item or is_sighted(entry, own) }
  require rewind.follows(track, own)
  claim keeps_owners_apart(item, track, entries)
}

// `entries` are in order of time.
pub fn build(take entries: List<Entry>, take latest: Snapshot) -> (Timeline, List<Conflict>) {
  claim fails == (entries.last() is some(last) and last.at > latest.last_entry)

  // The gaps are just the missing entries.
  claim if succeeds {
    every at: Int {
      result.0.gaps.any(gap => gap.has(at)) == is_missing(entries, latest.last_entry + 1, at)
    }
  }

  claim if succeeds {
    every item, track in result.0.stays {
      every stay in track { stay.is_guess or is_certain(item, stay, entries, latest) }
    }
  }

  // Not everything is a guess: each entry is certain for its own item.
  claim if succeeds {
    every entry in entries {
      result.0.stays.get(entry.item) is some(track)
        and any stay in track { not stay.is_guess and stay.span.has(entry.at) }
    }
  }

  claim if succeeds {
    every item, track in result.0.stays { keeps_owners_apart(item, track, entries) }
  }

  if entries.last() is some(last) and last.at > latest.last_entry {
    fail StaleSnapshot { snapshot_entry: latest.last_entry, journal_entry: last.at }
  }

  snapshot_at = latest.time()
  events = entries.map(entry => Event { at: entry.at, action: entry.action, item: entry.item })
  stretches = stretches_of(entries, snapshot_at)
  gaps = gaps_between(stretches)
  final_stretch = stretches[stretches.size - 1]
  sightings = sightings_of(entries, latest, stretches)
  (stays, unexplained) = stays_of(sightings, stretches[0].first, final_stretch)
  prove every item, own in sightings { are_sightings_of(item, own, old entries, old latest) }
  prove every item, track in stays {
    every stay in track {
      if not stay.is_guess { is_certain(item, stay, old entries, old latest) }
    }
  } by {
    backed_stays_are_certain(item, stay, sightings[item], old entries, old latest)
  }

  prove every item, track in stays { keeps_owners_apart(item, track, old entries) } by {
    lives_have_one_owner(item, track, sightings[item], old entries)
  }

  (orphaned, orphan_conflicts) = conflicts.orphans(stays, sightings, final_stretch)
  known = Timeline { events, gaps, stays, snapshot_at, orphaned }
  var found =
    unexplained + orphan_conflicts + conflicts.half_moves(known.events) + conflicts.circles(known)
  found.sort_by_int(conflict => conflict.at)
  (known, found)
}

pub spec fn are_sorted(stays: [Stay]) -> Bool {
  every later in 0..stays.size {
    every earlier in 0..later {
      stays[earlier].span.last < stays[later].span.first
        and stays[earlier].life <= stays[later].life
    }
  }
}

proof fn stay_follows(stays: [Stay], snapshot_at: Time, earlier: Int, later: Int) {
  require is_in_order(stays, snapshot_at), 0 <= earlier < later < stays.size
  claim stays[earlier].span.last < stays[later].span.first
    and stays[earlier].life <= stays[later].life

  if earlier + 1 < later { stay_follows(stays, snapshot_at, earlier, later - 1) }
}

pub proof fn stays_are_sorted(known: Timeline, item: Number) {
  claim if known.stays.get(item) is some(stays) { are_sorted(stays) }

  if known.stays.get(item) is some(stays) {
    prove every later in 0..stays.size {
      every earlier in 0..later {
        stays[earlier].span.last < stays[later].span.first
          and stays[earlier].life <= stays[later].life
      }
    } by {
      stay_follows(stays, known.snapshot_at, earlier, later)
    }
  }
}

pub proof fn gaps_are_apart(known: Timeline) { claim are_apart(known.gaps) }

pub fn Timeline.stay_at(self, item: Number, at: Int) -> read Stay? {
  claim if result is some(found) {
    found.span.has(at) and @stays.get(item) is some(track) and track.has(found)
  }

  claim if @stays.get(item) is some(track) {
    every each in track {
      if each.span.has(at) { result == each }
    }
  }

  proof stays_are_sorted(self, item)
  stays = try @stays.get(item)
  stay = try stays.get(stays.partition_point(each => each.span.last < at))
  if stay.span.has(at) { stay } else { none }
}

pub fn Timeline.gap_at(self, at: Int) -> Span? {
  claim if result is some(found) {
    found.has(at) and @gaps.has(found)
  } else {
    not @gaps.any(each => each.has(at))
  }

  proof gaps_are_apart(self)
  gap = try @gaps.get(@gaps.partition_point(each => each.last < at))
  if gap.has(at) { gap } else { none }
}

pub fn Timeline.has_event(self, at: Int, action: Action, item: Number) -> Bool {
  event = Event { at, action, item }
  @events.get(@events.partition_point(each => each.at < at)) == event or @unlisted.has(event)
}

// All the stays of one item, oldest first.
pub fn Timeline.life_stays(self, item: Number, life: Time) -> [Stay] {
  claim every stay in result {
    stay.life == life and @stays.get(item) is some(track) and track.has(stay)
  }

  claim if @stays.get(item) is some(track) {
    every stay in track { stay.life != life or result.has(stay) }
  }

  claim are_sorted(result)

  proof stays_are_sorted(self, item)
  stays = @stays.get(item) else return []
  first = stays.partition_point(stay => stay.life < life)
  stays[first..stays.partition_point(stay => stay.life <= life)]
}

pub spec fn Timeline.is_in_one_life(self, item: Number, span: Span) -> Bool {
  @stays.get(item) is some(track) and any earlier in track {
    any later in track {
      earlier.life == later.life
        and earlier.span.first <= span.first
        and span.last <= later.span.last
    }
  }
}

// From the first to the last stay of the item that had this number at this time.
pub fn Timeline.life_span(self, item: Number, at: Int) -> Span? {
  claim (result is none) == (@stay_at(item, at) is none)
  claim if result is some(span) { span.has(at) and @is_in_one_life(item, span) }

  stays = @life_stays(item, (try @stay_at(item, at)).life)
  Span { first: stays[0].span.first, last: stays[stays.size - 1].span.last }
}

// The lives of the folders that a route may climb to from this stay.
pub fn Timeline.parent_lives(self, child: Stay) -> List<Time> {
  span = if child.is_guess {
    Span { first: child.seen_at, last: child.seen_at }
  } else {
    child.span
  }

  stays = @stays.get(child.place.parent) else return []
  var lives = List<Time>(), index = stays.partition_point(each => each.span.last < span.first)
  while stays.get(index) is some(stay) and stay.span.first <= span.last {
    lives.push(stay.life)
    index = stays.partition_point(each => each.life <= stay.life)
  }

  lives
}

// One name in a path.
pub data Part { item: Number, stay: read Stay, is_doubtful: Bool }

// An item's path, from the item itself upward. `top` is the folder above the last part: the root,
// or else the number at which the trail was lost.
pub data Route { parts: List<Part>, top: Number }

pub fn Route.is_whole(self) -> Bool { @top == items.root }

// A guess names its parent as of another time, and the number may have had another owner then. An
// orphan's parent is gone, so whatever has its number now is another folder.
fn Timeline.is_parent(self, folder: Stay, child: Part, at: Int) -> Bool {
  stay = child.stay
  if @orphaned.get((child.item, stay.span.first)) is some(since) and since <= at { return false }
  not stay.is_guess or @stay_at(stay.place.parent, stay.seen_at)?.life == folder.life
}

// Each part is the parent of the one before, and is named as it was at that very time.
spec fn Timeline.climbs(self, item: Number, at: Int, parts: [Part], top: Number) -> Bool {
  top == (parts.last()?.stay.place.parent else item) and every index, part in parts {
    part.item == (if index == 0 { item } else { parts[index - 1].stay.place.parent })
      and part.stay.span.has(at)
      and @stays.get(part.item) is some(track)
      and track.has(part.stay)
  }
}

// A part is marked just if it, or a part below it, is a guess.
spec fn marks_guesses(parts: [Part]) -> Bool {
  every index, part in parts {
    part.is_doubtful == any below in 0..=index { parts[below].stay.is_guess }
  }
}

pub fn Timeline.route(self, item: Number, at: Int) -> Route {
  claim @climbs(item, at, result.parts, result.top)
  claim marks_guesses(result.parts)

  var parts = List<Part>(), top = item, is_doubtful = false

  // Guesses from different times can put a folder inside itself.
  var visited = Set<Number>()
  while top != items.root and not visited.has(top) {
    invariant is_doubtful == parts.any(part => part.stay.is_guess)

    stay = @stay_at(top, at) else break
    if parts.last() is some(child) and not @is_parent(stay, child, at) { break }

    // If a folder may have been elsewhere, then all that's above it is in doubt too.
    is_doubtful = is_doubtful or stay.is_guess
    parts.push(Part { item: top, stay, is_doubtful })
    visited.add(top)
    top = stay.place.parent
  }

  Route { parts, top }
}

// Rule 1 of NOTES.md, from the entries to the route. Whatever really happened on the server, a part
// that isn't doubtful has the name and the parent that its item had at that time.
pub proof fn undoubted_parts_are_true(
  past: Past,
  entries: List<Entry>,
  latest: Snapshot,
  item: Number,
  at: Time,
) {
  require truth.could_explain(past, entries, latest)
  claim if build(entries, latest) returns (known, _) {
    every part in known.route(item, at).parts {
      part.is_doubtful or past.place_of(part.item, at) == part.stay.place
    }
  }

  if build(entries, latest) returns (known, _) {
    prove every part in known.route(item, at).parts {
      if not part.is_doubtful { past.place_of(part.item, at) == part.stay.place }
    } by {
      truth.certain_stays_are_true(past, entries, latest, part.item, part.stay)
    }
  }
}

// The next time after `at` when one of this number's stays begins or ends.
fn Timeline.next_change(self, item: Number, at: Int) -> Int? {
  stays = try @stays.get(item)
  stay = try stays.get(stays.partition_point(each => each.span.last < at))
  if stay.span.has(at) { stay.span.last + 1 } else { stay.span.first }
}

// Enough times in `span` to see every route that the item had then, outside the gaps.
pub fn Timeline.path_times(self, item: Number, span: Span) -> List<Time> {
  var times = List<Time>(), at: Int = span.first
  while at <= span.last {
    if @gap_at(at) is some(gap) {
      at = gap.last + 1
      continue
    }

    times.push(at)
    route = @route(item, at)
    numbers = route.parts.map(part => part.item) + [route.top]
    at = numbers.filter_map(number => @next_change(number, at)).min() else break
  }

  times
}
