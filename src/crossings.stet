// Finds the histories of many items at once. To ask `at` for each would climb to the root twice for
// every item and gap, so this climbs from a folder only once for each gap.
part of history

// The item's parent, if the item is in the same life and place on both sides of the gap, and a
// route may climb from it on both.
fn steady_parent(known: Timeline, item: Number, gap: Span) -> Number? {
  claim if result is some(parent) { is_steady(known, item, parent, gap) }

  before = try known.stay_at(item, gap.first - 1)
  after = try known.stay_at(item, gap.last + 1)
  if before.life != after.life or before.place != after.place { return none }

  parent = before.place.parent
  if parent == items.root { return parent }
  is_held = (try known.held_span(item, before)).has(gap.first - 1)
    and (try known.held_span(item, after)).has(gap.last + 1)
  if is_held { parent } else { none }
}

// Whether each folder that's been climbed from crosses one gap.
data Crossings { gap: Span, folders: Map<Number, Bool> = Map() }

// The same answer as `crosses`.
fn Crossings.allow(edit self, known: Timeline, item: Number) -> Bool {
  proved require @are_sound(known)
  claim @are_sound(known) and @gap == old @gap
  claim if result { has_same_path(known, item, @gap) }

  var climbed = List<Number>()
  var folder = steady_parent(known, item, @gap) else return false
  proof steady_children_are_rooted(known, item, folder, @gap)
  while folder != items.root and not @folders.has(folder) {
    invariant @are_sound(known)
    invariant if is_rooted(known, folder, @gap) {
      is_rooted(known, item, @gap) and every each in climbed { is_rooted(known, each, @gap) }
    }

    @folders[folder] = false  // Until the root is reached, which a circle never does.
    climbed.push(folder)
    parent = steady_parent(known, folder, @gap) else return false
    proof steady_children_are_rooted(known, folder, parent, @gap)
    folder = parent
  }

  if folder != items.root and not @folders[folder] { return false }
  proof rooted_paths_agree(known, item, @gap)
  for each in climbed { @folders[each] = true }

  true
}

// One life as a history, before any gap has cut it in two.
fn uncut(known: Timeline, item: Number, life: Time) -> History? {
  claim if result is some(whole) {
    whole.item == item and is_of_life(known, whole, life) and is_piece(known, whole, 0)
  }

  claim every at: Int {
    if known.stay_at(item, at)?.life == life and not known.is_in_gap(at) {
      result is some(whole) and whole.span.has(at)
    }
  }

  proof timeline.stays_are_sorted(known, item)
  stays = known.life_stays(item, life)
  span = try known.trimmed((try stays.first()).span.first, (try stays.last()).span.last)
  History { item, span }
}

fn all_uncut(known: Timeline, lives: Set<LifeKey>) -> List<History> {
  claim are_distinct(result) and covers(result, known, lives)
  claim every each in result { is_piece(known, each, 0) }

  var histories = List<History>()
  for (item, life) in lives {
    invariant are_distinct(histories)
    invariant every each in histories {
      is_piece(known, each, 0) and any done: Time {
        not _rest.has((each.item, done)) and is_of_life(known, each, done)
      }
    }

    invariant every number: Number {
      every at: Int {
        if is_wanted(known, lives, number, at)
            and known.stay_at(number, at) is some(stay)
            and not _rest.has((number, stay.life)) {
          has_time(histories, number, at)
        }
      }
    }

    proof timeline.stays_are_sorted(known, item)
    if uncut(known, item, life) is some(whole) { histories.push(whole) }
  }

  histories
}

// Cuts in two each history that reaches across the gap at this index, but doesn't cross it.
fn cut_at(edit histories: List<History>, known: Timeline, gap_index: Size) {
  proved require gap_index < known.gaps.size, are_distinct(histories)
  proved require every each in histories { is_piece(known, each, gap_index) }
  claim are_distinct(histories) and has_times(histories, known, old histories)
  claim every each in histories { is_piece(known, each, gap_index + 1) }

  gap = known.gaps[gap_index]
  var crossings = Crossings { gap }
  count = histories.size
  for index in 0..count {
    invariant every position, each in histories {
      is_piece(known, each, if index <= position < count { gap_index } else { gap_index + 1 })
    }

    History { item, span } = histories[index]
    if span.first < gap.first and gap.last < span.last and not crossings.allow(known, item) {
      earlier = History { item, span: Span { first: span.first, last: gap.first - 1 } }
      later = History { item, span: Span { first: gap.last + 1, last: span.last } }
      proof cuts_leave_pieces(known, histories[index], gap_index, earlier, later)
      histories[index] = earlier
      histories.push(later)
    }
  }
}

// Every history that `at` finds in these lives, once each.
pub fn of_lives(known: Timeline, lives: Set<LifeKey>) -> List<History> {
  claim are_distinct(result) and covers(result, known, lives)
  claim every each in result { is_whole(known, each) }

  var histories = all_uncut(known, lives)
  for index in 0..known.gaps.size { cut_at(edit histories, known, index) }

  histories
}

// ## Each time of each life is in one history

// No two have the same number at the same time.
pub spec fn are_distinct(histories: [History]) -> Bool {
  every later in 0..histories.size {
    every earlier in 0..later { are_apart(histories[earlier], histories[later]) }
  }
}

pub spec fn are_apart(one: History, other: History) -> Bool {
  one.item != other.item or one.span.last < other.span.first or other.span.last < one.span.first
}

pub spec fn has_time(histories: [History], item: Number, at: Int) -> Bool {
  any each in histories { each.item == item and each.span.has(at) }
}

spec fn has_times(histories: [History], known: Timeline, others: [History]) -> Bool {
  every item: Number {
    every at: Int {
      if has_time(others, item, at) and not known.is_in_gap(at) { has_time(histories, item, at) }
    }
  }
}

spec fn is_wanted(known: Timeline, lives: Set<LifeKey>, item: Number, at: Int) -> Bool {
  not known.is_in_gap(at) and known.stay_at(item, at) is some(stay) and lives.has((item, stay.life))
}

pub spec fn covers(histories: [History], known: Timeline, lives: Set<LifeKey>) -> Bool {
  every item: Number {
    every at: Int {
      if is_wanted(known, lives, item, at) { has_time(histories, item, at) }
    }
  }
}

spec fn is_of_life(known: Timeline, found: History, life: Time) -> Bool {
  known.stays.get(found.item) is some(track)
    and (any earlier in track {
      earlier.life == life and earlier.span.first <= found.span.first
    })
    and any later in track { later.life == life and found.span.last <= later.span.last }
}

// Only a gap cuts a life short.
spec fn is_uncut_at(known: Timeline, found: History, beyond: Int) -> Bool {
  known.is_in_gap(beyond) or every at in found.span.first..=found.span.last {
    if known.stay_at(found.item, at) is some(stay) {
      known.stay_at(found.item, beyond)?.life != stay.life
    }
  }
}

// A part of one life that has been cut, where it had to be, at this many gaps.
spec fn is_piece(known: Timeline, found: History, gap_count: Int) -> Bool {
  History { item, span } = found
  known.is_in_one_life(item, span)
    and not known.is_in_gap(span.first)
    and not known.is_in_gap(span.last)
    and is_uncut_at(known, found, span.first - 1)
    and is_uncut_at(known, found, span.last + 1)
    and every index, gap in known.gaps { index >= gap_count or respects(known, item, span, gap) }
}

// It's one item, and all of that item's life as far as a gap.
pub spec fn is_whole(known: Timeline, found: History) -> Bool {
  is_one_item(known, found) and is_piece(known, found, known.gaps.size)
}

proof fn cuts_leave_pieces(
  known: Timeline,
  found: History,
  index: Size,
  earlier: History,
  later: History,
) {
  require index < known.gaps.size, is_piece(known, found, index)
  require earlier.item == found.item, later.item == found.item
  require earlier.span.first == found.span.first, earlier.span.last == known.gaps[index].first - 1
  require later.span.first == known.gaps[index].last + 1, later.span.last == found.span.last
  claim is_piece(known, earlier, index + 1) and is_piece(known, later, index + 1)

  timeline.gaps_are_apart(known)
}

// The two times are in one life, and no gap between them changes anything on the item's path.
spec fn is_one_trail(known: Timeline, item: Number, one: Int, other: Int) -> Bool {
  known.stay_at(item, one) is some(stay)
    and known.stay_at(item, other)?.life == stay.life
    and every gap in known.gaps {
      if min(one, other) < gap.first and gap.last < max(one, other) { is_rooted(known, item, gap) }
    }
}

// The item's own name is unmarked somewhere on the trail that it's on at this time.
pub spec fn is_ever_sure(known: Timeline, item: Number, at: Int) -> Bool {
  any time: Int {
    is_sure(known, item, time) and not known.is_in_gap(time) and is_one_trail(known, item, at, time)
  }
}

// ## A history only crosses a gap with the same full path

spec fn Crossings.are_sound(self, known: Timeline) -> Bool {
  every folder, is_crossed in @folders { not is_crossed or is_rooted(known, folder, @gap) }
}

spec fn is_steady(known: Timeline, item: Number, parent: Number, gap: Span) -> Bool {
  known.holder(item, gap.first - 1) == parent
    and known.holder(item, gap.last + 1) == parent
    and known.stay_at(item, gap.first - 1)?.place == known.stay_at(item, gap.last + 1)?.place
}

// The item is steady, and so is each of this many folders up to the root.
spec fn is_rooted_at(known: Timeline, item: Number, gap: Span, depth: Int) -> Bool {
  if item == items.root { return depth == 0 }
  depth > 0
    and known.holder(item, gap.first - 1) is some(parent)
    and is_steady(known, item, parent, gap)
    and is_rooted_at(known, parent, gap, depth - 1)
}

// Unlike an Int, this has no limit in a claim.
spec data Depth { levels: Int }

spec fn is_rooted(known: Timeline, item: Number, gap: Span) -> Bool {
  any depth: Depth { is_rooted_at(known, item, gap, depth.levels) }
}

proof fn depth_shows_rooted(known: Timeline, item: Number, gap: Span, depth: Depth) {
  require is_rooted_at(known, item, gap, depth.levels)
  claim is_rooted(known, item, gap)
}

proof fn steady_children_are_rooted(known: Timeline, item: Number, parent: Number, gap: Span) {
  require is_steady(known, item, parent, gap)
  claim is_rooted(known, items.root, gap)
  claim if is_rooted(known, parent, gap) { is_rooted(known, item, gap) }

  depth_shows_rooted(known, items.root, gap, Depth { levels: 0 })
  if item == items.root { return }
  prove every depth: Depth {
    if is_rooted_at(known, parent, gap, depth.levels) { is_rooted(known, item, gap) }
  } by {
    depth_shows_rooted(known, item, gap, Depth { levels: depth.levels + 1 })
  }
}

proof fn rooted_items_have_depths(known: Timeline, item: Number, gap: Span, depth: Int) {
  require is_rooted_at(known, item, gap, depth)
  claim known.has_depth(item, gap.first - 1, depth) and known.has_depth(item, gap.last + 1, depth)

  if item != items.root and known.holder(item, gap.first - 1) is some(parent) {
    rooted_items_have_depths(known, parent, gap, depth - 1)
  }
}

proof fn rooted_parts_agree(
  known: Timeline,
  item: Number,
  gap: Span,
  depth: Int,
  before: Route,
  after: Route,
  index: Size,
) {
  require is_rooted_at(known, item, gap, depth), index < before.parts.size, index < after.parts.size
  require known.is_route(item, gap.first - 1, before), known.is_route(item, gap.last + 1, after)
  claim is_rooted_at(known, before.parts[index].item, gap, depth - index)
  claim before.parts[index].item == after.parts[index].item
  claim before.parts[index].stay.place == after.parts[index].stay.place

  if index > 0 {
    rooted_parts_agree(known, item, gap, depth, before, after, index - 1)
  }
}

proof fn rooted_routes_agree(
  known: Timeline,
  item: Number,
  gap: Span,
  depth: Int,
  before: Route,
  after: Route,
) {
  require is_rooted_at(known, item, gap, depth)
  require known.is_route(item, gap.first - 1, before), known.is_route(item, gap.last + 1, after)
  claim is_same_path(before, after)

  rooted_items_have_depths(known, item, gap, depth)
  timeline.held_routes_are_whole(known, item, gap.first - 1, depth, before)
  timeline.held_routes_are_whole(known, item, gap.last + 1, depth, after)
  prove every index, part in before.parts {
    part.item == after.parts[index].item and part.stay.place == after.parts[index].stay.place
  } by {
    rooted_parts_agree(known, item, gap, depth, before, after, index)
  }
}

proof fn rooted_paths_agree(known: Timeline, item: Number, gap: Span) {
  require is_rooted(known, item, gap)
  claim has_same_path(known, item, gap)

  if known.route(item, gap.first - 1) returns before
      and known.route(item, gap.last + 1) returns after {
    prove every depth: Depth {
      if is_rooted_at(known, item, gap, depth.levels) { is_same_path(before, after) }
    } by {
      rooted_routes_agree(known, item, gap, depth.levels, before, after)
    }
  }
}
