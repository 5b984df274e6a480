// The text that the commands print.
import ./account { Account, Outcome, Row }
import ./conflicts { Conflict }
import ./history { History, Match }
import ./items { Number, Span, Time }
import ./timeline { Event, Flaws, Part, Route, Timeline }

const plain = ascii_set_where(c => c is ' '..='~' and c is not '?' | '/' | '\\')

// A path's slashes and question marks, which is all that shows which of its parts are marked.
spec fn outline(text: [u8]) -> [u8] { text.filter(byte => byte is '/' | '?') }

// Anyone can name a file, so a name mustn't be able to fake a mark or a line, or drive a terminal.
fn add_name(edit text: Text, name: Str) {
  claim outline(text) == outline(old text)

  if name.skip(0, plain) == name.size { return text.add(name) }

  for char in name.chars { add_char(edit text, char) }
}

fn add_char(edit text: Text, char: Char) {
  claim outline(text) == outline(old text)

  if char.is_unsafe_to_print() or char is '?' | '/' | '\\' {
    code = Int(char).hex(1)
    prove every byte in code.bytes { byte is not '/' | '?' }
    text.add("\\u\{{code}}")
  } else {
    text.push_char(char)
  }
}

spec fn outline_of(part: Part) -> [u8] {
  if part.is_doubtful { "/?".bytes } else { "/".bytes }
}

// A doubtful part ends in "?". If the trail is lost at folder 7, the path begins with "#7?".
pub fn path_text(route: Route) -> Text {
  // Just the doubtful parts are marked, and a lost trail, whatever the names are.
  claim route.parts.is_empty()
    or outline(result) == (if route.is_whole() { "" } else { "?" }).bytes + outlines(route.parts)

  if route.parts.is_empty() and route.is_whole() { return "/" }

  var text = if route.is_whole() { "" } else { "#{route.top}?" }
  add_parts(edit text, route.parts)
  text
}

fn add_parts(edit text: Text, parts: [Part]) {
  claim outline(text) == outline(old text) + outlines(parts)

  for part in reverse parts {
    text.push('/')
    add_name(edit text, part.stay.place.name)
    if part.is_doubtful { text.push('?') }
  }
}

spec fn outlines(parts: [Part]) -> [u8] {
  claim result.has('?') == parts.any(part => part.is_doubtful)

  lowest = parts.first() else return []
  outlines(parts[1..]) + outline_of(lowest)
}

// How many of the route's parts are below this folder, if it leads up to the folder.
fn depth_below(route: Route, folder: Number) -> Size? {
  claim if result is some(depth) {
    (route.parts.get(depth)?.item else route.top) == folder and depth <= route.parts.size
  } else {
    not route.parts.any(part => part.item == folder)
      and not (folder == items.root and route.is_whole())
  }

  if folder == items.root and route.is_whole() { return route.parts.size }
  route.parts.find_where(part => part.item == folder)
}

// The folder's own path is shortened to ".", which takes over any mark that it had. A route that
// doesn't lead up to the folder keeps its full path.
fn relative_text(route: Route, folder: Number) -> Text {
  // Below the folder, just the doubtful parts are marked, whatever the names are.
  claim if depth_below(route, folder) is some(depth) {
    outline(result) == own_mark(route, depth) + outlines(route.parts[..depth])
  }

  // Shortening never makes a doubtful path look certain, or a certain one doubtful.
  claim route.parts.is_empty()
    or outline(result).has('?')
      == (not route.is_whole() or route.parts.any(part => part.is_doubtful))

  depth = depth_below(route, folder) else return path_text(route)
  is_sure = route.is_whole() and not route.parts[depth..].any(part => part.is_doubtful)
  var text = if is_sure { "." } else { ".?" }
  add_parts(edit text, route.parts[..depth])
  text
}

spec fn own_mark(route: Route, depth: Int) -> [u8] {
  is_marked = route.top != items.root
    or any index in depth..route.parts.size { route.parts[index].is_doubtful }
  if is_marked { "?".bytes } else { [] }
}

fn event_line(known: Timeline, event: Event) -> Text {
  at = "{event.at}".pad_end(7)
  item = "#{event.item}".pad_end(8)
  path = path_text(known.route(event.item, event.at))
  "{at} {event.action.label.pad_end(11)} {item} {path}\n"
}

fn gap_line(gap: Span) -> Text {
  if gap.first == gap.last { return "gap     entry {gap.first} is missing\n" }
  "gap     entries {gap.first} to {gap.last} are missing\n"
}

// Prints a line for each event and each gap, oldest first.
pub fn print_events<E>(known: Timeline, print: fn(Str) fails E) {
  var next_gap = 0
  for event in known.events {
    while known.gaps.get(next_gap) is some(gap) and gap.last < event.at {
      print(gap_line(gap))
      next_gap += 1
    }

    print(event_line(known, event))
  }

  for gap in known.gaps[next_gap..] { print(gap_line(gap)) }
}

// An item's id, which is NUMBER@ENTRY, its path at that entry, and then what became of it.
pub fn match_text(known: Timeline, found: Match) -> Text {
  item = found.history.item
  end = found.history.span.last
  last_path = path_text(known.route(item, end))
  fate = found.history.fate(known)
  ending = match fate {
    :present => "now at {last_path}"
    :deleted => "deleted at entry {end} from {last_path}"
    :lost(_) => "trail lost after entry {end} at {last_path}"
  }

  var text = "{item}@{found.at} {path_text(known.route(item, found.at))}\n  {ending}\n"
  if fate is :lost(_) and found.history.last_certain(known) is some(at) {
    text.add("  last certain at entry {at} as {path_text(known.route(item, at))}\n")
  }

  if fate is :lost(some(next)) {
    text.add(
      "  same number, but perhaps another item: {item}@{next} {path_text(known.route(item, next))}\n"
    )
  }

  text
}

// The item's path, from `base` down if it was beneath that folder at this time.
fn path_from(known: Timeline, base: History?, item: Number, at: Time) -> Text {
  route = known.route(item, at)

  // Outside the folder's history, its number may be another folder's.
  if base is some(folder) and folder.span.has(at) { return relative_text(route, folder.item) }
  path_text(route)
}

// A row, and its item's full path when it was last beneath the folder.
data Line { row: read Row, path: Text }

fn Line.is_doubtful(self) -> Bool { @row.crosses_gap or @path.has('?') }

fn Line.text(self, known: Timeline, base: History?) -> Text {
  Row { followed, at, outcome, outcome_at, crosses_gap } = @row
  mark = if crosses_gap { "?" } else { "" }
  when = if outcome is :inside | :moved { "now" } else { "{outcome_at}" }
  path = if base is none { @path } else { path_from(known, base, followed.item, at) }
  path_then = if outcome_at == at {
    path
  } else {
    path_from(known, base, followed.item, outcome_at)
  }

  "{outcome.name}{mark}\t{followed.item}@{at}\t{path}\t{when}\t{path_then}\n"
}

fn totals_line(lines: [Line]) -> Text {
  counts = Outcome.all.map(outcome => {
    "{lines.count(line => line.row.outcome == outcome).with_commas()} {outcome.name}"
  })

  doubtful = lines.count(line => line.is_doubtful())
  "{lines.size.with_noun("item")}: {counts.join(", ")}; {doubtful.with_commas()} doubtful\n"
}

// Prints a line for each row, and then the totals. Paths are given from `base` down, if there is
// one, but the order and the totals always go by the full paths.
pub fn print_account<E>(known: Timeline, held: Account, base: History?, print: fn(Str) fails E) {
  var lines = List<Line>()
  for row in held.rows {
    lines.push(Line { row, path: path_text(known.route(row.followed.item, row.at)) })
  }

  lines.sort_by(line => (line.row.at, line.path[..], line.row.followed.item))
  for line in lines { print(line.text(known, base)) }
  print(totals_line(lines))
}

pub fn hiding_warning(held: Account) -> Text? {
  if held.gaps_that_count == 0 { return none }
  "{held.gaps_that_count.with_noun("gap")} may hide other items"
}

// What came before the journal's start isn't a gap, so nothing else says that it's missing.
pub fn start_warning(known: Timeline, since: Time) -> Text? {
  if not 0 < since < known.start { return none }
  "the journal has nothing before entry {known.start}"
}

// A history that crosses a gap rests on an assumption, which the user has to be told of.
pub fn crossing_warning(known: Timeline, followed: History) -> Text? {
  claim if history.is_one_item(known, followed) and followed.item != items.root {
    (result is none) == every gap in known.gaps {
      gap.last < followed.span.first or followed.span.last < gap.first
    }
  }

  proof timeline.gaps_are_apart(known)
  History { item, span } = followed
  next_gap = try known.gaps.get(known.gaps.partition_point(gap => gap.first < span.first))
  if item == items.root or not span.has(next_gap.first) { return none }
  "#{item} is followed across a gap, in which it may have been replaced"
}

// How gaps may have made a history too long or too short.
pub fn history_warnings(known: Timeline, followed: History) -> List<Text> {
  History { item, span } = followed
  var warnings = List<Text>()
  if known.gap_at(span.first - 1) is some(gap) and not known.has_event(span.first, :created, item) {
    warnings.push("#{item} can't be followed back across the gap that ends at entry {gap.last}")
  }

  if crossing_warning(known, followed) is some(warning) { warnings.push(warning) }
  if followed.fate(known) is :lost(_) {
    warnings.push("#{item} can't be followed past entry {span.last}")
  }

  warnings
}

// Why an excerpt can't vouch for all of this item's events.
pub fn lack_warning(known: Timeline, item: Number) -> Text {
  reason = if known.folder is none {
    "since it's too old to say which folder it's for"
  } else {
    "which wasn't always inside its folder"
  }

  "this standalone journal may lack events of #{item}, {reason}"
}

// What a standalone journal has to say of the server's.
pub fn flaw_warnings(flaws: Flaws) -> List<Text> {
  counts = [(flaws.damaged_bytes, "damaged byte"), (flaws.contradictions, "contradiction")]
  counts.filter_map(((count, noun)) => {
    if count == 0 { none } else { "the server's journal had {count.with_noun(noun)}" }
  })
}

pub fn conflict_text(conflict: Conflict) -> Text {
  Conflict { at, item, kind } = conflict
  match kind {
    :unexplained => "no entry or gap explains what became of #{item} after entry {at}"
    :half_move => "entry {at} is only half of a move of #{item}, and no gap explains that"
    :inside_itself => "#{item} would have been inside itself at entry {at}"
    :orphaned(parent) => {
      "#{item} would have been inside #{parent} at entry {at}, when that was empty or didn't exist"
    }
  }
}
