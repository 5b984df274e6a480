// Proves that the runs of crossings.stet follow the rule at the top of history.stet.
part of history

// ## An item that's held all the way up has a whole route

// The root is just this many levels above the item.
spec fn has_depth(known: Timeline, item: Number, at: Int, depth: Int) -> Bool {
  if item == items.root { return depth == 0 }
  depth > 0 and holder(known, item, at) is some(parent) and has_depth(known, parent, at, depth - 1)
}

proof fn depths_are_unique(known: Timeline, item: Number, at: Int, one: Int, other: Int) {
  require has_depth(known, item, at, one), has_depth(known, item, at, other)
  claim one == other

  if item != items.root and holder(known, item, at) is some(parent) {
    depths_are_unique(known, parent, at, one - 1, other - 1)
  }
}

proof fn parts_have_depths(
  known: Timeline,
  item: Number,
  at: Int,
  depth: Int,
  route: Route,
  index: Size,
) {
  require has_depth(known, item, at, depth),
    known.is_route(item, at, route),
    index < route.parts.size
  claim has_depth(known, route.parts[index].item, at, depth - index)

  if index > 0 { parts_have_depths(known, item, at, depth, route, index - 1) }
}

proof fn held_routes_are_whole(known: Timeline, item: Number, at: Int, depth: Int, route: Route) {
  require has_depth(known, item, at, depth), known.is_route(item, at, route)
  claim route.top == items.root and route.parts.size == depth

  size = route.parts.size
  if size > 0 { parts_have_depths(known, item, at, depth, route, size - 1) }
  prove every index, part in route.parts { part.item != route.top } by {
    parts_have_depths(known, item, at, depth, route, index)
    if part.item == route.top {
      depths_are_unique(known, route.top, at, depth - index, depth - size)
    }
  }
}

// ## A history only crosses a gap with the same full path

proof fn depth_shows_rooted(known: Timeline, item: Number, gap: Span, depth: Depth) {
  require is_rooted_at(known, item, gap, depth.levels)
  claim is_rooted(known, item, gap)
}

proof fn steady_children_are_rooted(known: Timeline, item: Number, parent: Number, gap: Span) {
  require is_steady(known, item, parent, gap)
  claim is_rooted(known, items.root, gap)
  claim if is_rooted(known, parent, gap) { is_rooted(known, item, gap) }

  depth_shows_rooted(known, items.root, gap, Depth { levels: 0 })
  if item == items.root { return }
  prove every depth: Depth {
    if is_rooted_at(known, parent, gap, depth.levels) { is_rooted(known, item, gap) }
  } by {
    depth_shows_rooted(known, item, gap, Depth { levels: depth.levels + 1 })
  }
}

proof fn rooted_items_have_depths(known: Timeline, item: Number, gap: Span, depth: Int) {
  require is_rooted_at(known, item, gap, depth)
  claim has_depth(known, item, gap.first - 1, depth) and has_depth(known, item, gap.last + 1, depth)

  if item != items.root and holder(known, item, gap.first - 1) is some(parent) {
    rooted_items_have_depths(known, parent, gap, depth - 1)
  }
}

proof fn rooted_parts_agree(
  known: Timeline,
  item: Number,
  gap: Span,
  depth: Int,
  before: Route,
  after: Route,
  index: Size,
) {
  require is_rooted_at(known, item, gap, depth), index < before.parts.size, index < after.parts.size
  require known.is_route(item, gap.first - 1, before), known.is_route(item, gap.last + 1, after)
  claim is_rooted_at(known, before.parts[index].item, gap, depth - index)
  claim before.parts[index].item == after.parts[index].item
  claim before.parts[index].stay.place == after.parts[index].stay.place

  if index > 0 {
    rooted_parts_agree(known, item, gap, depth, before, after, index - 1)
  }
}

proof fn rooted_routes_agree(
  known: Timeline,
  item: Number,
  gap: Span,
  depth: Int,
  before: Route,
  after: Route,
) {
  require is_rooted_at(known, item, gap, depth)
  require known.is_route(item, gap.first - 1, before), known.is_route(item, gap.last + 1, after)
  claim is_same_path(before, after)

  rooted_items_have_depths(known, item, gap, depth)
  held_routes_are_whole(known, item, gap.first - 1, depth, before)
  held_routes_are_whole(known, item, gap.last + 1, depth, after)
  prove every index, part in before.parts {
    part.item == after.parts[index].item and part.stay.place == after.parts[index].stay.place
  } by {
    rooted_parts_agree(known, item, gap, depth, before, after, index)
  }
}

proof fn rooted_paths_agree(known: Timeline, item: Number, gap: Span) {
  require is_rooted(known, item, gap)
  claim has_same_path(known, item, gap)

  if known.route(item, gap.first - 1) returns before
      and known.route(item, gap.last + 1) returns after {
    prove every depth: Depth {
      if is_rooted_at(known, item, gap, depth.levels) { is_same_path(before, after) }
    } by {
      rooted_routes_agree(known, item, gap, depth.levels, before, after)
    }
  }
}

// ## A history only stops at a gap that it can't cross

proof fn steps_have_depths(
  known: Timeline,
  item: Number,
  top: Number,
  steps: [Step],
  index: Size,
  depth: Int,
  count: Size,
) {
  require index < known.gaps.size, is_climb(known, item, top, steps, index), count <= steps.size
  require is_rooted_at(known, item, known.gaps[index], depth)
  claim is_rooted_at(known, steps.get(count)?.item else top, known.gaps[index], depth - count)

  if count > 0 {
    steps_have_depths(known, item, top, steps, index, depth, count - 1)
  }
}

// From an item that crosses the gap, a climb meets no folder twice, and none that isn't steady.
proof fn rooted_climbs_go_on(
  known: Timeline,
  item: Number,
  top: Number,
  steps: [Step],
  index: Size,
) {
  require index < known.gaps.size, is_climb(known, item, top, steps, index)
  claim if is_rooted(known, item, known.gaps[index]) and top != items.root {
    (every step in steps { step.item != top })
      and any parent: Number { is_steady(known, top, parent, known.gaps[index]) }
  }

  gap = known.gaps[index]
  prove every depth: Depth {
    if is_rooted_at(known, item, gap, depth.levels) and top != items.root {
      (every step in steps { step.item != top })
        and any parent: Number { is_steady(known, top, parent, gap) }
    }
  } by {
    levels = depth.levels
    steps_have_depths(known, item, top, steps, index, levels, steps.size)
    rooted_items_have_depths(known, top, gap, levels - steps.size)
    prove every count, step in steps { step.item != top } by {
      steps_have_depths(known, item, top, steps, index, levels, count)
      if step.item == top {
        depths_are_unique(known, top, gap.first - 1, levels - count, levels - steps.size)
      }
    }
  }
}
