// Finds which gaps an item's history crosses. To compare its paths at each would climb to the root
// twice for every item and gap. So this takes a whole run of gaps in one step, and remembers the
// runs that each folder crosses.
part of history

// Gaps that come one after another, by their indexes.
data Run { first: Size, last: Size } where first <= last

fn Run.has(self, index: Int) -> Bool { @first <= index <= @last }

// On both sides of each gap in the run, the item has one life and one place, and a route may climb
// from it to this parent.
data Step { item: Number, parent: Number, run: Run }

// The step whose run has the gap at this index, if there is one.
fn step_up(known: Timeline, item: Number, index: Size) -> Step? {
  require index < known.gaps.size
  claim if result is some(step) {
    step.item == item and step.run.has(index) and step.is_sound(known)
  } else {
    every parent: Number { not is_steady(known, item, parent, known.gaps[index]) }
  }

  proof timeline.gaps_are_apart(known)
  gap = known.gaps[index]
  before = try known.stay_at(item, gap.first - 1)
  after = try known.stay_at(item, gap.last + 1)
  if before.life != after.life or before.place != after.place { return none }

  parent = before.place.parent
  held = try known.span_in_parent(item, before)
  if not held.has(gap.first - 1) { return none }
  if held.has(gap.last + 1) {
    first = known.gaps.partition_point(each => each.first <= held.first)
    last = known.gaps.partition_point(each => each.last < held.last) - 1
    return Step { item, parent, run: Run { first, last } }
  }

  if not (try known.span_in_parent(item, after)).has(gap.last + 1) { return none }
  Step { item, parent, run: Run { first: index, last: index } }
}

// The runs that each folder has been found to cross, oldest first.
data Crossings { folders: Map<Number, List<Run>> = Map() }

fn Crossings.recall(self, known: Timeline, folder: Number, index: Size) -> Run? {
  proved require @are_sound(known), index < known.gaps.size
  claim if result is some(run) { run.has(index) and is_rooted_over(known, folder, run) }
  claim result is not none or folder != items.root

  if folder == items.root { return Run { first: 0, last: known.gaps.size - 1 } }
  runs = try @folders.get(folder)
  run = try runs.get(runs.partition_point(each => each.last < index))
  if run.has(index) { run } else { none }
}

// Returns the run, joined to those that it touches.
fn Crossings.remember(edit self, known: Timeline, folder: Number, run: Run) -> Run {
  proved require @are_sound(known), is_rooted_over(known, folder, run)
  claim @are_sound(known) and is_rooted_over(known, folder, result)
  claim result.first <= run.first and run.last <= result.last

  edit runs = @folders.get_or_insert(folder, [])
  position = runs.partition_point(each => each.last + 1 < run.first)
  var joined = run
  while runs.get(position) is some(next)
      and next.first <= joined.last + 1
      and joined.first <= next.last + 1 {
    invariant @are_sound(known) and is_rooted_over(known, folder, joined)

    joined = Run { first: min(joined.first, next.first), last: max(joined.last, next.last) }
    _ = runs.remove(position)
  }

  runs.insert(position, joined)
  joined
}

// If the item crosses the gap at this index, a run around it that it crosses too.
fn Crossings.run_at(edit self, known: Timeline, item: Number, index: Size) -> Run? {
  proved require @are_sound(known), index < known.gaps.size
  claim @are_sound(known)
  claim if result is some(run) {
    run.has(index) and is_rooted_over(known, item, run)
  } else {
    not is_rooted(known, item, known.gaps[index])
  }

  var climbed = List<Step>(), top = item

  // Guesses from different times can put a folder inside itself.
  var visited = Set<Number>()
  var above = @recall(known, top, index)
  while above is none {
    invariant is_climb(known, item, top, climbed, index)
    invariant every number in visited { climbed.any(step => step.item == number) }
    invariant if above is some(run) {
      run.has(index) and is_rooted_over(known, top, run)
    } else {
      top != items.root
    }

    proof rooted_climbs_go_on(known, item, top, climbed, index)
    if visited.has(top) { return none }
    step = try step_up(known, top, index)
    climbed.push(step)
    visited.add(top)
    top = step.parent
    above = @recall(known, top, index)
  }

  var run = try above
  for position, step in reverse climbed {
    invariant is_rooted_over(known, climbed.get(position)?.item else top, run)

    run = Run { first: max(run.first, step.run.first), last: min(run.last, step.run.last) }
    prove every other, each in known.gaps {
      if run.has(other) { is_rooted(known, step.item, each) }
    } by {
      if run.has(other) {
        steady_children_are_rooted(known, step.item, step.parent, each)
      }
    }

    if step.item != item { run = @remember(known, step.item, run) }
  }

  run
}

// The history at this time, which is in a piece of one life.
fn Crossings.follow(edit self, known: Timeline, piece: History, time: Time) -> History {
  proved require @are_sound(known), is_piece(known, piece)
  proved require piece.span.has(time), not known.is_in_gap(time)
  claim @are_sound(known)
  claim is_whole(known, result) and is_cut_from(known, result, piece) and result.span.has(time)

  proof timeline.gaps_are_apart(known)
  item = piece.item
  split = known.gaps.partition_point(gap => gap.last < time)
  var span = piece.span, earlier = split - 1, later = split
  while known.gaps.get(earlier) is some(gap) and span.first < gap.first {
    invariant @are_sound(known) and span == piece.span and earlier < split
    invariant every index, done in known.gaps {
      if earlier < index < split { is_rooted(known, item, done) }
    }

    run = @run_at(known, item, earlier) else {
      span.first = gap.last + 1
      break
    }

    earlier = run.first - 1
  }

  spec start = span.first
  while known.gaps.get(later) is some(gap) and gap.last < span.last {
    invariant @are_sound(known) and span.first == start and span.last == piece.span.last
    invariant split <= later
    invariant every index, done in known.gaps {
      if split <= index < later { is_rooted(known, item, done) }
    }

    run = @run_at(known, item, later) else {
      span.last = gap.first - 1
      break
    }

    later = run.last + 1
  }

  prove every gap in known.gaps { respects(known, item, span, gap) } by {
    if is_rooted(known, item, gap) { rooted_paths_agree(known, item, gap) }
  }

  History { item, span }
}

// One life as a history, before any gap has cut it in two.
fn uncut(known: Timeline, item: Number, life: Time) -> History? {
  claim if result is some(whole) {
    whole.item == item and is_of_life(known, whole, life) and is_piece(known, whole)
  }

  claim every at: Int {
    if known.stay_at(item, at)?.life == life and not known.is_in_gap(at) {
      result is some(whole) and whole.span.has(at)
    }
  }

  proof timeline.stays_are_sorted(known, item)
  stays = known.life_stays(item, life)
  span = try known.trimmed((try stays.first()).span.first, (try stays.last()).span.last)
  History { item, span }
}

fn all_uncut(known: Timeline, lives: Set<LifeKey>) -> List<History> {
  claim are_distinct(result) and covers(result, known, lives)
  claim every each in result { is_piece(known, each) }

  var histories = List<History>()
  for (item, life) in lives {
    invariant are_distinct(histories)
    invariant every each in histories {
      is_piece(known, each) and any done: Time {
        not _rest.has((each.item, done)) and is_of_life(known, each, done)
      }
    }

    invariant every number: Number {
      every at: Int {
        if is_wanted(known, lives, number, at)
            and known.stay_at(number, at) is some(stay)
            and not _rest.has((number, stay.life)) {
          has_time(histories, number, at)
        }
      }
    }

    proof timeline.stays_are_sorted(known, item)
    if uncut(known, item, life) is some(whole) { histories.push(whole) }
  }

  histories
}

// The history of the item that had this number at this time, unless that's the root.
fn Crossings.history_at(edit self, known: Timeline, item: Number, time: Time) -> History? {
  proved require @are_sound(known)
  claim @are_sound(known)
  claim (result is none) == (known.is_in_gap(time) or known.stay_at(item, time) is none)
  claim if result is some(found) {
    found.item == item and found.span.has(time) and is_whole(known, found)
  }

  claim if known.gaps.is_empty() { result?.span == known.life_span(item, time) }

  if known.gap_at(time) is not none { return none }
  @follow(known, try uncut(known, item, (try known.stay_at(item, time)).life), time)
}

// Cuts out each history that's more than a guess. What's left between them stays in one piece.
fn Crossings.cut(edit self, known: Timeline, life: History) -> List<History> {
  proved require @are_sound(known), is_piece(known, life)
  claim @are_sound(known)
  claim are_distinct(result) and has_times(result, known, [life])
  claim every each in result { is_within(each, life) and is_cut(known, each) }

  item = life.item
  var pieces = List<History>(), rest = life
  while rest.first_certain(known) is some(time) {
    invariant @are_sound(known) and is_piece(known, rest) and is_within(rest, life)
    invariant are_distinct(pieces)
    invariant every each in pieces {
      is_within(each, life) and is_cut(known, each) and each.span.last < rest.span.first
    }

    invariant every at in life.span.first..rest.span.first {
      known.is_in_gap(at) or has_time(pieces, item, at)
    }

    found = @follow(known, rest, time)
    if known.trimmed(rest.span.first, found.span.first - 1) is some(span) {
      proof remains_are_pieces(known, rest, found, History { item, span })
      proof pieces_are_cut(known, History { item, span })
      pieces.push(History { item, span })
    }

    pieces.push(found)
    span = known.trimmed(found.span.last + 1, rest.span.last) else return pieces
    proof remains_are_pieces(known, rest, found, History { item, span })
    rest.span = span
  }

  proof pieces_are_cut(known, rest)
  pieces.push(rest)
  pieces
}

// Every history in these lives, once each. But those that are only a guess are
// joined where they're next to each other, since there may be one for every gap.
pub fn of_lives(known: Timeline, lives: Set<LifeKey>) -> List<History> {
  claim are_distinct(result) and covers(result, known, lives)
  claim every each in result { is_cut(known, each) }

  var histories = List<History>(), crossings = Crossings {}
  uncut_lives = all_uncut(known, lives)
  for index, life in uncut_lives {
    invariant has_times(histories, known, uncut_lives[..index])
    invariant every each in histories {
      is_cut(known, each) and any done in 0..index { is_within(each, uncut_lives[done]) }
    }

    histories += crossings.cut(known, life)
  }

  histories
}

// ## Each time of each life is in one history

// No two have the same number at the same time.
pub spec fn are_distinct(histories: [History]) -> Bool {
  every later in 0..histories.size {
    every earlier in 0..later { are_apart(histories[earlier], histories[later]) }
  }
}

pub spec fn are_apart(one: History, other: History) -> Bool {
  one.item != other.item or one.span.last < other.span.first or other.span.last < one.span.first
}

pub spec fn has_time(histories: [History], item: Number, at: Int) -> Bool {
  any each in histories { each.item == item and each.span.has(at) }
}

spec fn has_times(histories: [History], known: Timeline, others: [History]) -> Bool {
  every item: Number {
    every at: Int {
      if has_time(others, item, at) and not known.is_in_gap(at) { has_time(histories, item, at) }
    }
  }
}

spec fn is_wanted(known: Timeline, lives: Set<LifeKey>, item: Number, at: Int) -> Bool {
  not known.is_in_gap(at) and known.stay_at(item, at) is some(stay) and lives.has((item, stay.life))
}

pub spec fn covers(histories: [History], known: Timeline, lives: Set<LifeKey>) -> Bool {
  every item: Number {
    every at: Int {
      if is_wanted(known, lives, item, at) { has_time(histories, item, at) }
    }
  }
}

spec fn is_of_life(known: Timeline, found: History, life: Time) -> Bool {
  known.stays.get(found.item) is some(track)
    and (any earlier in track {
      earlier.life == life and earlier.span.first <= found.span.first
    })
    and any later in track { later.life == life and found.span.last <= later.span.last }
}

// Only a gap cuts a life short.
spec fn is_uncut_at(known: Timeline, found: History, beyond: Int) -> Bool {
  known.is_in_gap(beyond) or every at in found.span.first..=found.span.last {
    if known.stay_at(found.item, at) is some(stay) {
      known.stay_at(found.item, beyond)?.life != stay.life
    }
  }
}

spec fn is_within(inner: History, outer: History) -> Bool {
  inner.item == outer.item
    and outer.span.first <= inner.span.first
    and inner.span.last <= outer.span.last
}

// Each end of `inner` is one of `outer`'s, or is at a gap.
spec fn is_cut_from(known: Timeline, inner: History, outer: History) -> Bool {
  is_within(inner, outer)
    and (inner.span.first == outer.span.first or known.is_in_gap(inner.span.first - 1))
    and (inner.span.last == outer.span.last or known.is_in_gap(inner.span.last + 1))
}

// No trail of this number leads from before this time to it, or beyond it.
spec fn is_break(known: Timeline, item: Number, at: Int) -> Bool {
  every earlier: Int {
    every later: Int {
      if earlier < at <= later and not known.is_in_gap(earlier) and not known.is_in_gap(later) {
        not is_one_trail(known, item, earlier, later)
      }
    }
  }
}

// A part of one life that has been cut only where it had to be.
spec fn is_piece(known: Timeline, found: History) -> Bool {
  History { item, span } = found
  known.is_in_one_life(item, span)
    and not known.is_in_gap(span.first)
    and not known.is_in_gap(span.last)
    and is_uncut_at(known, found, span.first - 1)
    and is_uncut_at(known, found, span.last + 1)
    and is_break(known, item, span.first)
    and is_break(known, item, span.last + 1)
}

// It's one item, and all of that item's life as far as a gap that it can't cross.
pub spec fn is_whole(known: Timeline, found: History) -> Bool {
  is_one_item(known, found) and is_piece(known, found)
}

// It's a whole history, or else nothing in it is ever more than a guess.
pub spec fn is_cut(known: Timeline, found: History) -> Bool {
  if is_only_guess(known, found) {
    every at in found.span.first..=found.span.last {
      known.is_in_gap(at) or not is_ever_sure(known, found.item, at)
    }
  } else {
    is_whole(known, found)
  }
}

// All that's outside the gaps from `first` to `last` is in the span, and nothing else is.
spec fn is_trimmed(known: Timeline, span: Span, first: Int, last: Int) -> Bool {
  first <= span.first
    and span.last <= last
    and not known.is_in_gap(span.first)
    and not known.is_in_gap(span.last)
    and every at in first..=last { known.is_in_gap(at) or span.has(at) }
}

// What's left before or after one piece of another is a piece too.
proof fn remains_are_pieces(known: Timeline, outer: History, inner: History, left: History) {
  require is_piece(known, outer), is_piece(known, inner), is_cut_from(known, inner, outer)
  require left.item == outer.item
  require is_trimmed(known, left.span, outer.span.first, inner.span.first - 1)
    or is_trimmed(known, left.span, inner.span.last + 1, outer.span.last)
  claim is_piece(known, left)
}

// No trail leaves a piece, so if the piece is only a guess then so is each trail in it.
proof fn pieces_are_cut(known: Timeline, piece: History) {
  require is_piece(known, piece), is_only_guess(known, piece)
  claim is_cut(known, piece)
}

// The two times are in one life, and no gap between them changes anything on the item's path.
spec fn is_one_trail(known: Timeline, item: Number, one: Int, other: Int) -> Bool {
  known.stay_at(item, one) is some(stay)
    and known.stay_at(item, other)?.life == stay.life
    and every gap in known.gaps {
      if min(one, other) < gap.first and gap.last < max(one, other) { is_rooted(known, item, gap) }
    }
}

// The item's own name is unmarked somewhere on the trail that it's on at this time.
pub spec fn is_ever_sure(known: Timeline, item: Number, at: Int) -> Bool {
  any time: Int {
    is_sure(known, item, time) and not known.is_in_gap(time) and is_one_trail(known, item, at, time)
  }
}

// ## A history only crosses a gap with the same full path

spec fn Crossings.are_sound(self, known: Timeline) -> Bool {
  every folder, runs in @folders {
    every run in runs { is_rooted_over(known, folder, run) }
  }
}

spec fn Step.is_sound(self, known: Timeline) -> Bool {
  every index, gap in known.gaps {
    if @run.has(index) { is_steady(known, @item, @parent, gap) }
  }
}

// The steps lead from the item up to `top`, at the gap that has this index.
spec fn is_climb(known: Timeline, item: Number, top: Number, steps: [Step], index: Int) -> Bool {
  item == (steps.first()?.item else top) and every position, step in steps {
    step.item != items.root
      and step.parent == (steps.get(position + 1)?.item else top)
      and step.run.has(index)
      and step.is_sound(known)
  }
}

spec fn is_rooted_over(known: Timeline, item: Number, run: Run) -> Bool {
  every index, gap in known.gaps {
    if run.has(index) { is_rooted(known, item, gap) }
  }
}

spec fn is_steady(known: Timeline, item: Number, parent: Number, gap: Span) -> Bool {
  known.holder(item, gap.first - 1) == parent
    and known.holder(item, gap.last + 1) == parent
    and known.stay_at(item, gap.first - 1)?.place == known.stay_at(item, gap.last + 1)?.place
    and known.stay_at(item, gap.first - 1)?.life == known.stay_at(item, gap.last + 1)?.life
}

// The item is steady, and so is each of this many folders up to the root.
spec fn is_rooted_at(known: Timeline, item: Number, gap: Span, depth: Int) -> Bool {
  if item == items.root { return depth == 0 }
  depth > 0
    and known.holder(item, gap.first - 1) is some(parent)
    and is_steady(known, item, parent, gap)
    and is_rooted_at(known, parent, gap, depth - 1)
}

// Unlike an Int, this has no limit in a claim.
spec data Depth { levels: Int }

spec fn is_rooted(known: Timeline, item: Number, gap: Span) -> Bool {
  any depth: Depth { is_rooted_at(known, item, gap, depth.levels) }
}

proof fn depth_shows_rooted(known: Timeline, item: Number, gap: Span, depth: Depth) {
  require is_rooted_at(known, item, gap, depth.levels)
  claim is_rooted(known, item, gap)
}

proof fn steady_children_are_rooted(known: Timeline, item: Number, parent: Number, gap: Span) {
  require is_steady(known, item, parent, gap)
  claim is_rooted(known, items.root, gap)
  claim if is_rooted(known, parent, gap) { is_rooted(known, item, gap) }

  depth_shows_rooted(known, items.root, gap, Depth { levels: 0 })
  if item == items.root { return }
  prove every depth: Depth {
    if is_rooted_at(known, parent, gap, depth.levels) { is_rooted(known, item, gap) }
  } by {
    depth_shows_rooted(known, item, gap, Depth { levels: depth.levels + 1 })
  }
}

proof fn rooted_items_have_depths(known: Timeline, item: Number, gap: Span, depth: Int) {
  require is_rooted_at(known, item, gap, depth)
  claim known.has_depth(item, gap.first - 1, depth) and known.has_depth(item, gap.last + 1, depth)

  if item != items.root and known.holder(item, gap.first - 1) is some(parent) {
    rooted_items_have_depths(known, parent, gap, depth - 1)
  }
}

proof fn rooted_parts_agree(
  known: Timeline,
  item: Number,
  gap: Span,
  depth: Int,
  before: Route,
  after: Route,
  index: Size,
) {
  require is_rooted_at(known, item, gap, depth), index < before.parts.size, index < after.parts.size
  require known.is_route(item, gap.first - 1, before), known.is_route(item, gap.last + 1, after)
  claim is_rooted_at(known, before.parts[index].item, gap, depth - index)
  claim before.parts[index].item == after.parts[index].item
  claim before.parts[index].stay.place == after.parts[index].stay.place

  if index > 0 {
    rooted_parts_agree(known, item, gap, depth, before, after, index - 1)
  }
}

proof fn rooted_routes_agree(
  known: Timeline,
  item: Number,
  gap: Span,
  depth: Int,
  before: Route,
  after: Route,
) {
  require is_rooted_at(known, item, gap, depth)
  require known.is_route(item, gap.first - 1, before), known.is_route(item, gap.last + 1, after)
  claim is_same_path(before, after)

  rooted_items_have_depths(known, item, gap, depth)
  timeline.held_routes_are_whole(known, item, gap.first - 1, depth, before)
  timeline.held_routes_are_whole(known, item, gap.last + 1, depth, after)
  prove every index, part in before.parts {
    part.item == after.parts[index].item and part.stay.place == after.parts[index].stay.place
  } by {
    rooted_parts_agree(known, item, gap, depth, before, after, index)
  }
}

proof fn rooted_paths_agree(known: Timeline, item: Number, gap: Span) {
  require is_rooted(known, item, gap)
  claim has_same_path(known, item, gap)

  if known.route(item, gap.first - 1) returns before
      and known.route(item, gap.last + 1) returns after {
    prove every depth: Depth {
      if is_rooted_at(known, item, gap, depth.levels) { is_same_path(before, after) }
    } by {
      rooted_routes_agree(known, item, gap, depth.levels, before, after)
    }
  }
}

// ## A history only stops at a gap that it can't cross

proof fn steps_have_depths(
  known: Timeline,
  item: Number,
  top: Number,
  steps: [Step],
  index: Size,
  depth: Int,
  count: Size,
) {
  require index < known.gaps.size, is_climb(known, item, top, steps, index), count <= steps.size
  require is_rooted_at(known, item, known.gaps[index], depth)
  claim is_rooted_at(known, steps.get(count)?.item else top, known.gaps[index], depth - count)

  if count > 0 {
    steps_have_depths(known, item, top, steps, index, depth, count - 1)
  }
}

// From an item that crosses the gap, a climb meets no folder twice, and none that isn't steady.
proof fn rooted_climbs_go_on(
  known: Timeline,
  item: Number,
  top: Number,
  steps: [Step],
  index: Size,
) {
  require index < known.gaps.size, is_climb(known, item, top, steps, index)
  claim if is_rooted(known, item, known.gaps[index]) and top != items.root {
    (every step in steps { step.item != top })
      and any parent: Number { is_steady(known, top, parent, known.gaps[index]) }
  }

  gap = known.gaps[index]
  prove every depth: Depth {
    if is_rooted_at(known, item, gap, depth.levels) and top != items.root {
      (every step in steps { step.item != top })
        and any parent: Number { is_steady(known, top, parent, gap) }
    }
  } by {
    levels = depth.levels
    steps_have_depths(known, item, top, steps, index, levels, steps.size)
    rooted_items_have_depths(known, top, gap, levels - steps.size)
    prove every count, step in steps { step.item != top } by {
      steps_have_depths(known, item, top, steps, index, levels, count)
      if step.item == top {
        timeline.depths_are_unique(known, top, gap.first - 1, levels - count, levels - steps.size)
      }
    }
  }
}
