// Finds the items that have had a path. It works down from the root, to when each folder had its
// part of the path, so it needn't look at an item's route again after every gap.
part of history

// An item, and a time at which it had the path that was asked for. `find` prints them as its id.
pub data Match { history: History, at: Time }

pub spec fn Match.is_sound(self, known: Timeline) -> Bool {
  is_one_item(known, @history) and @history.span.has(@at)
}

// When each number had one path, oldest first. No span begins or ends in a gap.
type Holders = Map<Number, List<Span>>

// A stay with one of the path's names, and when a route may climb from it to its parent.
data Candidate { item: Number, parent: Number, span: Span }

// Under each name, a number's candidates are side by side, oldest first.
fn candidates(known: Timeline, names: [Str]) -> Map<Text, List<Candidate>> {
  var by_name = Map<Text, List<Candidate>>()
  for name in names { by_name[name] = [] }
  for item, stays in known.stays {
    for stay in stays {
      edit named = by_name.get(stay.place.name) else continue
      held = known.held_span(item, stay) else continue
      span = known.trimmed(held.first, held.last) else continue
      named.push(Candidate { item, parent: stay.place.parent, span })
    }
  }

  by_name
}

// The spans in which the candidate's parent had the path, that overlap this window.
fn spans_of_parent(folders: Holders, child: Candidate, window: Span) -> [Span] {
  spans = folders.get(child.parent) else return []
  first = spans.partition_point(span => span.last < window.first)
  spans[first..spans.partition_point(span => span.first <= window.last)]
}

// When each candidate was in one of the folders.
fn holders_beneath(known: Timeline, folders: Holders, named: [Candidate]) -> Holders {
  var holders: Holders = Map()
  for child in named {
    for held in spans_of_parent(folders, child, child.span) {
      span = Span {
        first: max(held.first, child.span.first),
        last: min(held.last, child.span.last),
      }

      edit spans = holders.get_or_insert(child.item, [])
      if edit spans.last() is some(last) and known.trimmed(last.last + 1, span.first - 1) is none {
        last.last = span.last
      } else {
        spans.push(span)
      }
    }
  }

  holders
}

// From the first to the last time in the window that the candidate was in one of the folders.
fn times_beneath(known: Timeline, folders: Holders, child: Candidate, window: Span) -> Span? {
  claim if result is some(span) { window.first <= span.first and span.last <= window.last }

  both = try known.trimmed(max(window.first, child.span.first), min(window.last, child.span.last))
  spans = spans_of_parent(folders, child, both)
  Span {
    first: max(both.first, (try spans.first()).first),
    last: min(both.last, (try spans.last()).last),
  }
}

// Those of one number's candidates that overlap the window.
fn overlapping(own: [Candidate], window: Span) -> [Candidate] {
  first = own.partition_point(each => each.span.last < window.first)
  own[first..own.partition_point(each => each.span.first <= window.last)]
}

// The first time, from `start` on, at which one number's candidates had the path.
fn next_time_with_path(known: Timeline, folders: Holders, own: [Candidate], start: Int) -> Time? {
  window = try known.trimmed(start, known.snapshot_at)
  for child in overlapping(own, window) {
    if times_beneath(known, folders, child, window) is some(span) { return span.first }
  }

  none
}

// The time in the id that `find` prints. It's when the history last came to have the path, or when
// a part of that path last began or ceased to be a guess.
fn id_time(known: Timeline, folders: Holders, own: [Candidate], found: History) -> Time {
  claim found.span.has(result)

  for child in reverse overlapping(own, found.span) {
    span = times_beneath(known, folders, child, found.span) else continue
    var first = span.first
    for part in known.route(found.item, span.last).parts {
      first = max(first, part.stay.span.first)
    }

    return (known.trimmed(first, span.last) else panic("the span doesn't end in a gap")).first
  }

  panic("the history had the path")
}

// Every item that ever had the path with these names, in the order of their matches' times.
pub fn with_path(known: Timeline, names: [Str]) -> List<Match> {
  claim every each in result { each.is_sound(known) }

  root = of_root(known.snapshot_at)
  own_name = names.last() else return [Match { history: root, at: known.snapshot_at }]
  by_name = candidates(known, names)
  var folders: Holders = Map.of_pairs([(root.item, [root.span])])
  for name in names[..names.size - 1] { folders = holders_beneath(known, folders, by_name[name]) }

  var found = List<Match>(), crossings = Crossings {}
  for own in by_name[own_name].chunks_by(child => child.item) {
    invariant crossings.are_sound(known) and every each in found { each.is_sound(known) }

    var start = 0
    while next_time_with_path(known, folders, own, start) is some(time) {
      history = crossings.history_at(known, own[0].item, time)
        else panic("an item that has a path has a history")
      found.push(Match { history, at: id_time(known, folders, own, history) })
      start = history.span.last + 1
    }
  }

  found.sort_by_int(each => each.at)
  found
}
