// What the claims about histories mean, here and in the modules that make an account.
part of history

// ## Where a history may begin and end

// The item's parent, if a route may climb to it.
spec fn holder(known: Timeline, item: Number, at: Int) -> Number? {
  stay = try known.stay_at(item, at)
  if known.may_climb(item, stay, at) { stay.place.parent } else { none }
}

// On both sides of the gap, the item has one life and one place, and is held by this parent.
spec fn is_steady(known: Timeline, item: Number, parent: Number, gap: Span) -> Bool {
  holder(known, item, gap.first - 1) == parent
    and holder(known, item, gap.last + 1) == parent
    and known.stay_at(item, gap.first - 1)?.place == known.stay_at(item, gap.last + 1)?.place
    and known.stay_at(item, gap.first - 1)?.life == known.stay_at(item, gap.last + 1)?.life
}

// The item is steady, and so is each of this many folders up to the root.
spec fn is_rooted_at(known: Timeline, item: Number, gap: Span, depth: Int) -> Bool {
  if item == items.root { return depth == 0 }
  depth > 0
    and holder(known, item, gap.first - 1) is some(parent)
    and is_steady(known, item, parent, gap)
    and is_rooted_at(known, parent, gap, depth - 1)
}

// Unlike an Int, this has no limit in a claim.
spec data Depth { levels: Int }

// Nothing on the item's path changes across the gap, so its history goes on.
spec fn is_rooted(known: Timeline, item: Number, gap: Span) -> Bool {
  any depth: Depth { is_rooted_at(known, item, gap, depth.levels) }
}

// The two times are in one life, and no gap between them changes anything on the item's path.
spec fn is_one_trail(known: Timeline, item: Number, one: Int, other: Int) -> Bool {
  known.stay_at(item, one) is some(stay)
    and known.stay_at(item, other)?.life == stay.life
    and every gap in known.gaps {
      if min(one, other) < gap.first and gap.last < max(one, other) { is_rooted(known, item, gap) }
    }
}

// No trail of this number leads from before this time to it, or beyond it.
spec fn is_break(known: Timeline, item: Number, at: Int) -> Bool {
  every earlier: Int {
    every later: Int {
      if earlier < at <= later and not known.is_in_gap(earlier) and not known.is_in_gap(later) {
        not is_one_trail(known, item, earlier, later)
      }
    }
  }
}

// The time `beyond` is in a gap, or else outside the life that the history is in.
spec fn is_gap_or_other_life(known: Timeline, found: History, beyond: Int) -> Bool {
  known.is_in_gap(beyond) or every at in found.span.first..=found.span.last {
    if known.stay_at(found.item, at) is some(stay) {
      known.stay_at(found.item, beyond)?.life != stay.life
    }
  }
}

// One or more histories of a life, in a row. Each end is the life's own, or at a gap that it can't
// cross.
spec fn is_piece(known: Timeline, found: History) -> Bool {
  History { item, span } = found
  known.is_in_one_life(item, span)
    and not known.is_in_gap(span.first)
    and not known.is_in_gap(span.last)
    and is_gap_or_other_life(known, found, span.first - 1)
    and is_gap_or_other_life(known, found, span.last + 1)
    and is_break(known, item, span.first)
    and is_break(known, item, span.last + 1)
}

// It's one item, and all of that item's life as far as a gap that it can't cross.
pub spec fn is_full_history(known: Timeline, found: History) -> Bool {
  is_one_item(known, found) and is_piece(known, found)
}

spec fn is_part_of(inner: History, outer: History) -> Bool {
  inner.item == outer.item
    and outer.span.first <= inner.span.first
    and inner.span.last <= outer.span.last
}

// Each end of `inner` is one of `outer`'s, or is at a gap.
spec fn is_part_between_gaps(known: Timeline, inner: History, outer: History) -> Bool {
  is_part_of(inner, outer)
    and (inner.span.first == outer.span.first or known.is_in_gap(inner.span.first - 1))
    and (inner.span.last == outer.span.last or known.is_in_gap(inner.span.last + 1))
}

// ## Trails that are only a guess

pub spec fn is_sure(known: Timeline, item: Number, time: Int) -> Bool {
  known.stay_at(item, time) is some(stay) and not stay.is_guess
}

// The item's own name is marked from start to end.
pub spec fn is_only_guess(known: Timeline, found: History) -> Bool {
  every time in found.span.first..=found.span.last {
    known.is_in_gap(time) or not is_sure(known, found.item, time)
  }
}

// The item's own name is unmarked somewhere on the trail that it's on at this time.
pub spec fn is_ever_sure(known: Timeline, item: Number, at: Int) -> Bool {
  any time: Int {
    is_sure(known, item, time) and not known.is_in_gap(time) and is_one_trail(known, item, at, time)
  }
}

// It's a full history, or else every trail in it is only a guess.
pub spec fn is_full_or_guessed(known: Timeline, found: History) -> Bool {
  if is_only_guess(known, found) {
    every at in found.span.first..=found.span.last {
      known.is_in_gap(at) or not is_ever_sure(known, found.item, at)
    }
  } else {
    is_full_history(known, found)
  }
}

// ## Several histories

pub spec fn are_disjoint(one: History, other: History) -> Bool {
  one.item != other.item or one.span.last < other.span.first or other.span.last < one.span.first
}

// No two have the same number at the same time.
pub spec fn are_all_disjoint(histories: [History]) -> Bool {
  every later in 0..histories.size {
    every earlier in 0..later { are_disjoint(histories[earlier], histories[later]) }
  }
}

pub spec fn has_time(histories: [History], item: Number, at: Int) -> Bool {
  any each in histories { each.item == item and each.span.has(at) }
}
