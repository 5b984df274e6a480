// Finds the histories of many items at once. To ask `at` for each would climb to the root twice for
// every item and gap, so this climbs from a folder only once for each gap.
part of history

// The item's parent, if the item is in the same life and place on both sides of the gap, and a
// route may climb from it on both.
fn steady_parent(known: Timeline, item: Number, gap: Span) -> Number? {
  before = try known.stay_at(item, gap.first - 1)
  after = try known.stay_at(item, gap.last + 1)
  if before.life != after.life or before.place != after.place { return none }

  parent = before.place.parent
  if parent == items.root { return parent }
  is_held = (try known.held_span(item, before)).has(gap.first - 1)
    and (try known.held_span(item, after)).has(gap.last + 1)
  if is_held { parent } else { none }
}

// Whether each folder that's been climbed from crosses one gap.
data Crossings { gap: Span, folders: Map<Number, Bool> }

fn Crossings.new(gap: Span) -> Crossings {
  Crossings { gap, folders: Map.of_pairs([(items.root, true)]) }
}

// The same answer as `crosses`.
fn Crossings.allow(edit self, known: Timeline, item: Number) -> Bool {
  var climbed = List<Number>()
  var folder = steady_parent(known, item, @gap) else return false
  while not @folders.has(folder) {
    @folders[folder] = false  // Until the root is reached, which a circle never does.
    climbed.push(folder)
    folder = steady_parent(known, folder, @gap) else return false
  }

  if not @folders[folder] { return false }
  for each in climbed { @folders[each] = true }
  true
}

// One life as a history, before any gap has cut it in two.
fn uncut(known: Timeline, item: Number, life: Time) -> History? {
  stays = known.life_stays(item, life)
  span = try known.trimmed((try stays.first()).span.first, (try stays.last()).span.last)
  History { item, span }
}

// Every history that `at` finds in these lives, once each.
pub fn of_lives(known: Timeline, lives: Set<LifeKey>) -> List<History> {
  var latest = lives.filter_map(((item, life)) => uncut(known, item, life))
  var earlier = List<History>()
  for gap in known.gaps {
    var crossings = Crossings.new(gap)
    for edit each in latest {
      History { item, span } = each
      if span.first < gap.first and gap.last < span.last and not crossings.allow(known, item) {
        earlier.push(History { item, span: Span { first: span.first, last: gap.first - 1 } })
        each.span.first = gap.last + 1
      }
    }
  }

  earlier + latest
}
