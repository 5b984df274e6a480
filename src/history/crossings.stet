// Finds which gaps an item's history crosses. To compare its paths at each would climb to the root
// twice for every item and gap. So this takes a whole run of gaps in one step, and remembers the
// runs that each folder crosses.
part of history

// Gaps that come one after another, by their indexes.
data Run { first: Size, last: Size } where first <= last

fn Run.has(self, index: Int) -> Bool { @first <= index <= @last }

// On both sides of each gap in the run, the item has one life and one place, and a route may climb
// from it to this parent.
data Step { item: Number, parent: Number, run: Run }

// The step whose run has the gap at this index, if there is one.
fn step_up(known: Timeline, item: Number, index: Size) -> Step? {
  require index < known.gaps.size
  claim if result is some(step) {
    step.item == item and step.run.has(index) and step.is_sound(known)
  } else {
    every parent: Number { not is_steady(known, item, parent, known.gaps[index]) }
  }

  proof timeline.gaps_are_apart(known)
  gap = known.gaps[index]
  before = try known.stay_at(item, gap.first - 1)
  after = try known.stay_at(item, gap.last + 1)
  if before.life != after.life or before.place != after.place { return none }

  parent = before.place.parent
  held = try known.held_span(item, before)
  if not held.has(gap.first - 1) { return none }
  if held.has(gap.last + 1) {
    first = known.gaps.partition_point(each => each.first <= held.first)
    last = known.gaps.partition_point(each => each.last < held.last) - 1
    return Step { item, parent, run: Run { first, last } }
  }

  if not (try known.held_span(item, after)).has(gap.last + 1) { return none }
  Step { item, parent, run: Run { first: index, last: index } }
}

// The runs that each folder has been found to cross, oldest first.
data Crossings { folders: Map<Number, List<Run>> = Map() }

fn Crossings.recall(self, known: Timeline, folder: Number, index: Size) -> Run? {
  proved require @are_sound(known), index < known.gaps.size
  claim if result is some(run) { run.has(index) and is_rooted_over(known, folder, run) }
  claim result is not none or folder != items.root

  if folder == items.root { return Run { first: 0, last: known.gaps.size - 1 } }
  runs = try @folders.get(folder)
  run = try runs.get(runs.partition_point(each => each.last < index))
  if run.has(index) { run } else { none }
}

// Returns the run, joined to those that it touches.
fn Crossings.remember(edit self, known: Timeline, folder: Number, run: Run) -> Run {
  proved require @are_sound(known), is_rooted_over(known, folder, run)
  claim @are_sound(known) and is_rooted_over(known, folder, result)
  claim result.first <= run.first and run.last <= result.last

  edit runs = @folders.get_or_insert(folder, [])
  position = runs.partition_point(each => each.last + 1 < run.first)
  var joined = run
  while runs.get(position) is some(next)
      and next.first <= joined.last + 1
      and joined.first <= next.last + 1 {
    invariant @are_sound(known) and is_rooted_over(known, folder, joined)

    joined = Run { first: min(joined.first, next.first), last: max(joined.last, next.last) }
    _ = runs.remove(position)
  }

  runs.insert(position, joined)
  joined
}

// If the item crosses the gap at this index, a run around it that it crosses too.
fn Crossings.run_at(edit self, known: Timeline, item: Number, index: Size) -> Run? {
  proved require @are_sound(known), index < known.gaps.size
  claim @are_sound(known)
  claim if result is some(run) {
    run.has(index) and is_rooted_over(known, item, run)
  } else {
    not is_rooted(known, item, known.gaps[index])
  }

  var climbed = List<Step>(), top = item

  // Guesses from different times can put a folder inside itself.
  var visited = Set<Number>()
  var above = @recall(known, top, index)
  while above is none {
    invariant is_climb(known, item, top, climbed, index)
    invariant every number in visited { climbed.any(step => step.item == number) }
    invariant if above is some(run) {
      run.has(index) and is_rooted_over(known, top, run)
    } else {
      top != items.root
    }

    proof rooted_climbs_go_on(known, item, top, climbed, index)
    if visited.has(top) { return none }
    step = try step_up(known, top, index)
    climbed.push(step)
    visited.add(top)
    top = step.parent
    above = @recall(known, top, index)
  }

  var run = try above
  for position, step in reverse climbed {
    invariant is_rooted_over(known, climbed.get(position)?.item else top, run)

    run = Run { first: max(run.first, step.run.first), last: min(run.last, step.run.last) }
    prove every other, each in known.gaps {
      if run.has(other) { is_rooted(known, step.item, each) }
    } by {
      if run.has(other) {
        steady_children_are_rooted(known, step.item, step.parent, each)
      }
    }

    if step.item != item { run = @remember(known, step.item, run) }
  }

  run
}

// The history at this time, which is in a piece of one life.
fn Crossings.follow(edit self, known: Timeline, piece: History, time: Time) -> History {
  proved require @are_sound(known), is_piece(known, piece)
  proved require piece.span.has(time), not known.is_in_gap(time)
  claim @are_sound(known)
  claim is_full_history(known, result)
    and is_part_between_gaps(known, result, piece)
    and result.span.has(time)

  proof timeline.gaps_are_apart(known)
  item = piece.item
  split = known.gaps.partition_point(gap => gap.last < time)
  var span = piece.span, earlier = split - 1, later = split
  while known.gaps.get(earlier) is some(gap) and span.first < gap.first {
    invariant @are_sound(known) and span == piece.span and earlier < split
    invariant every index, done in known.gaps {
      if earlier < index < split { is_rooted(known, item, done) }
    }

    run = @run_at(known, item, earlier) else {
      span.first = gap.last + 1
      break
    }

    earlier = run.first - 1
  }

  spec start = span.first
  while known.gaps.get(later) is some(gap) and gap.last < span.last {
    invariant @are_sound(known) and span.first == start and span.last == piece.span.last
    invariant split <= later
    invariant every index, done in known.gaps {
      if split <= index < later { is_rooted(known, item, done) }
    }

    run = @run_at(known, item, later) else {
      span.last = gap.first - 1
      break
    }

    later = run.last + 1
  }

  prove every gap in known.gaps { respects(known, item, span, gap) } by {
    if is_rooted(known, item, gap) { rooted_paths_agree(known, item, gap) }
  }

  History { item, span }
}

// The history of the item that had this number at this time, unless that's the root.
fn Crossings.history_at(edit self, known: Timeline, item: Number, time: Time) -> History? {
  proved require @are_sound(known)
  claim @are_sound(known)
  claim (result is none) == (known.is_in_gap(time) or known.stay_at(item, time) is none)
  claim if result is some(found) {
    found.item == item and found.span.has(time) and is_full_history(known, found)
  }

  claim if known.gaps.is_empty() { result?.span == known.life_span(item, time) }

  if known.gap_at(time) is not none { return none }
  @follow(known, try life_as_piece(known, item, (try known.stay_at(item, time)).life), time)
}

// ## What the claims mean

spec fn Crossings.are_sound(self, known: Timeline) -> Bool {
  every folder, runs in @folders {
    every run in runs { is_rooted_over(known, folder, run) }
  }
}

spec fn Step.is_sound(self, known: Timeline) -> Bool {
  every index, gap in known.gaps {
    if @run.has(index) { is_steady(known, @item, @parent, gap) }
  }
}

// The steps lead from the item up to `top`, at the gap that has this index.
spec fn is_climb(known: Timeline, item: Number, top: Number, steps: [Step], index: Int) -> Bool {
  item == (steps.first()?.item else top) and every position, step in steps {
    step.item != items.root
      and step.parent == (steps.get(position + 1)?.item else top)
      and step.run.has(index)
      and step.is_sound(known)
  }
}

spec fn is_rooted_over(known: Timeline, item: Number, run: Run) -> Bool {
  every index, gap in known.gaps {
    if run.has(index) { is_rooted(known, item, gap) }
  }
}
