// Lets either pass find what's beneath a folder, without listing it all at each move.
//
// A folder's move takes along items that have no entry, but to list them each time would be too
// slow. So an item that isn't found yet is flagged in its parent, and that in its own, and so on
// upward. Only flags are followed down, and each is followed once.
part of contents

// Each folder's children that may lead to an item that isn't found yet.
data Flags { children: Map<Number, List<Number>> = Map() }

fn Flags.are_in(self, folder: Number) -> Bool { @children.has(folder) }

// Flags an item and the folders above it. One that already has flags is itself flagged.
fn Flags.raise(edit self, known: Timeline, start: Number, at: Time) {
  claim every item: Number {
    if item == start
        or (old self).lead_to(known, item, at)
        or (@are_in(item) and not (old self).are_in(item)) {
      @lead_to(known, item, at)
    }
  }

  var item = start
  while known.stay_at(item, at) is some(stay) and known.may_climb(item, stay, at) {
    invariant every other: Number {
      if other != item
          and (other == start
            or (old self).lead_to(known, other, at)
            or (@are_in(other) and not (old self).are_in(other))) {
        @lead_to(known, other, at)
      }
    }

    parent = stay.place.parent
    had_flags = @are_in(parent)
    @children.get_or_insert(parent, []).push(item)
    if had_flags { break }
    item = parent
  }
}

// Returns the flagged items that are beneath the folder at this time, and clears their flags.
fn Flags.collect(edit self, known: Timeline, folder: Number, at: Time) -> List<LifeKey> {
  claim every (item, _) in result { is_anywhere_beneath(known, folder, item, at) }
  claim not @are_in(folder)
  claim every item: Number { (old self).are_in(item) or not @are_in(item) }
  claim every item: Number {
    if (old self).lead_to(known, item, at) {
      @lead_to(known, item, at) or (is_among(result, known, item, at) and not @are_in(item))
    }
  }

  var reached = List<LifeKey>(), pending: List<Number> = [folder]
  while pending.pop() is some(parent) {
    invariant every (item, _) in reached {
      is_beneath_in_levels(known, folder, item, at, reached.size)
    }

    invariant every item in pending {
      item == folder or is_beneath_in_levels(known, folder, item, at, reached.size)
    }

    invariant pending.has(folder) or not @are_in(folder)
    invariant every item: Number { (old self).are_in(item) or not @are_in(item) }
    invariant every item: Number {
      if (old self).lead_to(known, item, at) {
        @lead_to(known, item, at)
          or (is_among(reached, known, item, at) and (pending.has(item) or not @are_in(item)))
      }
    }

    children = @children.swap_remove(parent) else continue
    for index, child in children {
      invariant parent == folder or is_beneath_in_levels(known, folder, parent, at, reached.size)
      invariant every (item, _) in reached {
        is_beneath_in_levels(known, folder, item, at, reached.size)
      }

      invariant every item in pending {
        item == folder or is_beneath_in_levels(known, folder, item, at, reached.size)
      }

      invariant pending.has(folder) or not @are_in(folder)
      invariant every item: Number {
        if (old self).lead_to(known, item, at) {
          @lead_to(known, item, at)
            or (is_among(reached, known, item, at) and (pending.has(item) or not @are_in(item)))
            or (children[index..].has(item) and known.stay_at(item, at)?.place.parent == parent)
        }
      }

      // One that has left since it was flagged has been flagged again, wherever it went.
      if known.stay_at(child, at) is some(stay)
          and stay.place.parent == parent
          and known.may_climb(child, stay, at) {
        proof children_are_beneath(known, folder, child, stay, at, reached.size)
        reached.push((child, stay.life))
        pending.push(child)
      }
    }
  }

  reached
}

// ## What the claims mean

// As `is_in_lives`, for a list.
spec fn is_among(lives: [LifeKey], known: Timeline, item: Number, at: Int) -> Bool {
  known.stay_at(item, at) is some(stay) and lives.has((item, stay.life))
}

// The item is flagged in its parent, if it's held by one.
spec fn Flags.lead_to(self, known: Timeline, item: Number, at: Int) -> Bool {
  stay = known.stay_at(item, at) else return true
  not is_held(known, item, stay, at)
    or (@children.get(stay.place.parent) is some(flagged) and flagged.has(item))
}

// As `is_anywhere_beneath`, with a bound that a loop can keep.
spec fn is_beneath_in_levels(
  known: Timeline,
  folder: Number,
  item: Number,
  at: Int,
  levels: Int,
) -> Bool {
  any depth in 0..=levels { is_beneath(known, folder, item, at, depth) }
}

proof fn children_are_beneath(
  known: Timeline,
  folder: Number,
  child: Number,
  stay: Stay,
  at: Int,
  levels: Size,
) {
  require is_held(known, child, stay, at)
  require stay.place.parent == folder
    or is_beneath_in_levels(known, folder, stay.place.parent, at, levels)
  claim is_beneath_in_levels(known, folder, child, at, levels + 1)

  prove every depth in 0..=levels {
    if is_beneath(known, folder, stay.place.parent, at, depth) {
      is_beneath(known, folder, child, at, depth + 1)
    }
  }
}
