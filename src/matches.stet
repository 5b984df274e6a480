// Finds the items that have had a path. It works down from the root, to when each folder had its
// part of the path, so it needn't look at an item's route again after every gap.
part of history

// An item, and a time at which it had the path that was asked for.
pub data Match { history: History, at: Time }

pub spec fn Match.is_sound(self, known: Timeline) -> Bool {
  is_one_item(known, @history) and @history.span.has(@at)
}

// When each number had one path, oldest first. No span begins or ends in a gap.
type Holders = Map<Number, List<Span>>

// A stay with one of the path's names, and when a route may climb from it to its parent.
data Candidate { item: Number, parent: Number, span: Span }

fn candidates(known: Timeline, names: [Str]) -> Map<Text, List<Candidate>> {
  var by_name = Map<Text, List<Candidate>>()
  for name in names { by_name[name] = [] }
  for item, stays in known.stays {
    for stay in stays {
      edit named = by_name.get(stay.place.name) else continue
      held = known.span_in_parent(item, stay) else continue
      span = known.trimmed(held.first, held.last) else continue
      named.push(Candidate { item, parent: stay.place.parent, span })
    }
  }

  by_name
}

// The spans in which the candidate's parent had the path, that overlap this window.
fn spans_of_parent(folders: Holders, child: Candidate, window: Span) -> [Span] {
  spans = folders.get(child.parent) else return []
  first = spans.partition_point(span => span.last < window.first)
  spans[first..spans.partition_point(span => span.first <= window.last)]
}

// When each candidate was in one of the folders.
fn holders_beneath(known: Timeline, folders: Holders, named: [Candidate]) -> Holders {
  var holders: Holders = Map()
  for child in named {
    for held in spans_of_parent(folders, child, child.span) {
      span = Span {
        first: max(held.first, child.span.first),
        last: min(held.last, child.span.last),
      }

      edit spans = holders.get_or_insert(child.item, [])
      if edit spans.last() is some(last) and known.trimmed(last.last + 1, span.first - 1) is none {
        last.last = span.last
      } else {
        spans.push(span)
      }
    }
  }

  holders
}

// From the first to the last time in `first..=last` that the candidate was in one of the folders.
fn times_beneath(
  known: Timeline,
  folders: Holders,
  child: Candidate,
  first: Int,
  last: Int,
) -> Span? {
  claim if result is some(span) { first <= span.first and span.last <= last }

  window = try known.trimmed(max(first, child.span.first), min(last, child.span.last))
  spans = spans_of_parent(folders, child, window)
  Span {
    first: max(window.first, (try spans.first()).first),
    last: min(window.last, (try spans.last()).last),
  }
}

// The last time in the span at which the item, or a folder above it, began a stay.
fn last_arrival(known: Timeline, item: Number, span: Span) -> Time {
  claim span.has(result)

  var first = span.first
  for part in known.route(item, span.last).parts { first = max(first, part.stay.span.first) }
  (known.trimmed(first, span.last) else panic("the span doesn't end in a gap")).first
}

// Every item that ever had the path with these names, in the order of their matches' times.
pub fn with_path(known: Timeline, names: [Str]) -> List<Match> {
  claim every each in result { each.is_sound(known) }

  root = of_root(known.snapshot_at)
  own_name = names.last() else return [Match { history: root, at: known.snapshot_at }]
  by_name = candidates(known, names)
  var folders: Holders = Map.of_pairs([(root.item, [root.span])])
  for name in names[..names.size - 1] { folders = holders_beneath(known, folders, by_name[name]) }

  var found = List<Match>(), crossings = Crossings {}
  for child in by_name[own_name] {
    invariant crossings.are_sound(known) and every each in found { each.is_sound(known) }

    var next: Int = child.span.first
    while times_beneath(known, folders, child, next, child.span.last) is some(ahead) {
      // The item's earlier stays may have had the path too.
      is_found = found.last() is some(last)
        and last.history.item == child.item
        and last.history.span.has(ahead.first)
      if not is_found {
        history = crossings.history_at(known, child.item, ahead.first)
          else panic("an item that has a path has a history")
        found.push(Match { history, at: ahead.first })
      }

      edit latest = found[found.size - 1]
      span = times_beneath(known, folders, child, ahead.first, latest.history.span.last)
        else panic("it had the path at the start")
      latest.at = last_arrival(known, child.item, span)
      next = latest.history.span.last + 1
    }
  }

  found.sort_by_int(each => each.at)
  found
}
