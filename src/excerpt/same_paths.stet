// Proves that an excerpt has the same paths as the timeline that it came from.
part of excerpt

// Wherever `small` has an item, `known` has it too, and in the same folder.
spec fn agrees(small: Timeline, known: Timeline) -> Bool {
  every item: Number {
    every at: Int {
      if small.stay_at(item, at) is some(stay) {
        known.stay_at(item, at) == stay
          and small.stay_above(item, stay, at) == known.stay_above(item, stay, at)
      }
    }
  }
}

proof fn parts_agree(
  small: Timeline,
  known: Timeline,
  item: Number,
  at: Int,
  ours: Route,
  theirs: Route,
  index: Size,
) {
  require agrees(small, known), small.is_route(item, at, ours), known.is_route(item, at, theirs)
  require index < ours.parts.size, index < theirs.parts.size
  claim ours.parts[index].item == theirs.parts[index].item
  claim ours.parts[index].stay == theirs.parts[index].stay

  if index > 0 { parts_agree(small, known, item, at, ours, theirs, index - 1) }
}

proof fn routes_agree(
  small: Timeline,
  known: Timeline,
  item: Number,
  at: Int,
  ours: Route,
  theirs: Route,
) {
  require agrees(small, known), small.is_route(item, at, ours), known.is_route(item, at, theirs)
  require small.stay_at(item, at) is not none
  claim ours == theirs

  shared_size = min(ours.parts.size, theirs.parts.size)
  prove every index in 0..shared_size {
    ours.parts[index].item == theirs.parts[index].item
      and ours.parts[index].stay == theirs.parts[index].stay
  } by {
    parts_agree(small, known, item, at, ours, theirs, index)
  }

  prove ours.parts.size <= theirs.parts.size
  prove ours.parts.size >= theirs.parts.size
  prove every index in 0..shared_size {
    ours.parts[index].is_doubtful == theirs.parts[index].is_doubtful
  }
}

proof fn closed_excerpts_agree(small: Timeline, known: Timeline, kept: Set<LifeKey>) {
  require is_closed(known, kept, []),
    has_stays(small.stays, known, kept),
    has_orphans(small.orphaned, known, kept)
  claim agrees(small, known)
  claim every item: Number {
    every at: Int {
      if known.is_in_lives(kept, item, at) { small.stay_at(item, at) == known.stay_at(item, at) }
    }
  }

  prove every item: Number {
    every at: Int {
      small.stay_at(item, at)
        == if known.is_in_lives(kept, item, at) { known.stay_at(item, at) } else { none }
    }
  }
}

// Rule 5 of NOTES.md. It covers each of the excerpt's events, and every path that `find` prints.
pub proof fn paths_are_kept(known: Timeline, folder: History, item: Number, at: Time) {
  claim if of_folder(known, folder) returns small {
    if small.stay_at(item, at) is not none { small.route(item, at) == known.route(item, at) }
  }

  if of_folder(known, folder) returns small and small.stay_at(item, at) is not none {
    routes_agree(small, known, item, at, small.route(item, at), known.route(item, at))
  }
}

// Rule 8 of NOTES.md. Whatever has the folder above it, with marks or without, has the same route.
pub proof fn contents_are_kept(
  known: Timeline,
  folder: History,
  item: Number,
  at: Time,
  depth: Size,
) {
  require folder.span.has(at), not known.is_in_gap(at), depth > 0
  claim if of_folder(known, folder) returns small {
    if known.route(item, at).parts.get(depth)?.item == folder.item
        or (folder.item == items.root and known.stay_at(item, at) is not none) {
      small.route(item, at) == known.route(item, at)
    }
  }

  route = known.route(item, at)
  if depth < route.parts.size { contents.routes_are_held(known, item, at, route, 0, depth) }
  paths_are_kept(known, folder, item, at)
}
