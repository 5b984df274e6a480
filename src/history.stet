// Follows one item through time, and says what became of it.
//
// An item's history is its life, as far as the first gap on each side that it can't cross. A gap
// can hide a deletion and the reuse of its number, or of a whole tree's numbers. So a history only
// crosses one if the full path is the same on both sides, and nothing on it begins a new life.
//
// `Crossings.follow` applies that rule for every command: through `at` for an id, `with_path` for a
// path and `of_lives` for an account. The tests judge it by a plain version,
// `drawn.history_slowly`.
part history/crossings, history/crossing_proofs, history/lives, history/matches, history/terms

import ./items { Number, Span, Time }
import ./journal { Entry }
import ./snapshot { Snapshot }
import ./timeline { LifeKey, Route, Timeline }
import ./truth

// One item, which had the number `item` throughout `span`.
pub data History { item: Number, span: Span }

pub fn of_root(snapshot_at: Time) -> History {
  History { item: items.root, span: Span { first: 0, last: snapshot_at } }
}

// Whether both routes reach the root, through the same numbers and names.
spec fn is_same_path(before: Route, after: Route) -> Bool {
  before.top == items.root
    and after.top == items.root
    and before.parts.size == after.parts.size
    and every index, part in before.parts {
      part.item == after.parts[index].item
        and part.stay.place.name == after.parts[index].stay.place.name
    }
}

// A history keeps clear of a gap, unless it has the same full path on both sides.
spec fn respects(known: Timeline, item: Number, span: Span, gap: Span) -> Bool {
  gap.last < span.first
    or span.last < gap.first
    or (span.first < gap.first and gap.last < span.last and has_same_path(known, item, gap))
}

// It says nothing of a route that's too long to fit in memory.
spec fn has_same_path(known: Timeline, item: Number, gap: Span) -> Bool {
  opaque
  if known.route(item, gap.first - 1) returns before
      and known.route(item, gap.last + 1) returns after {
    is_same_path(before, after)
  }
}

pub spec fn is_one_item(known: Timeline, found: History) -> Bool {
  found.item == items.root
    or (known.is_in_one_life(found.item, found.span)
      and every gap in known.gaps { respects(known, found.item, found.span, gap) })
}

// The history of the item that had this number at this time.
pub fn at(known: Timeline, item: Number, time: Int) -> History? {
  claim if result is some(found) {
    found.item == item and found.span.has(time) and is_one_item(known, found)
  }

  // Whatever has a place outside the gaps has a history.
  claim result is not none or known.stay_at(item, time) is none or known.is_in_gap(time)

  // Only a gap cuts a history short.
  claim if known.gaps.is_empty() and item != items.root {
    result?.span == known.life_span(item, time)
  }

  if known.gap_at(time) is not none or not 0 <= time <= known.snapshot_at { return none }
  if item == items.root { return of_root(known.snapshot_at) }

  var crossings = Crossings {}
  crossings.history_at(known, item, time)
}

// Rule 2 of NOTES.md, from the entries to the history that a command follows.
pub proof fn histories_have_one_owner(entries: List<Entry>, latest: Snapshot, found: History) {
  require found.item != items.root
  claim if timeline.build(entries, latest) returns (known, _) {
    if is_one_item(known, found) {
      truth.has_one_owner(found.item, found.span.first, found.span.last, entries)
    }
  }
}

// How a history ends. After `lost`, the lead may be to the same item or to another.
pub type Fate = present | deleted | lost(lead_at: Time?)

pub fn History.fate(self, known: Timeline) -> Fate {
  if @span.last >= known.snapshot_at { return :present }
  if known.has_event(@span.last, :deleted, @item) { return :deleted }

  :lost(lead(known, @item, (known.gap_at(@span.last + 1)?.last else @span.last) + 1))
}

// The first time in the history when the item's own place isn't a guess.
pub fn History.first_certain(self, known: Timeline) -> Time? {
  claim (result is none) == is_only_guess(known, self)
  claim if result is some(time) {
    @span.has(time) and not known.is_in_gap(time) and is_sure(known, @item, time)
  }

  claim if result is some(time) {
    every earlier in @span.first..time {
      known.is_in_gap(earlier) or not is_sure(known, @item, earlier)
    }
  }

  for stay in known.stays_during(@item, @span) {
    if stay.is_guess { continue }
    sure = known.trimmed(max(stay.span.first, @span.first), min(stay.span.last, @span.last))
    if sure is some(span) { return span.first }
  }

  none
}

// If the history ends in a guess, the last time in it when the item's own place wasn't one.
pub fn History.last_certain(self, known: Timeline) -> Time? {
  claim if result is some(time) {
    @span.has(time)
      and is_sure(known, @item, time)
      and every later in time + 1..=@span.last { not is_sure(known, @item, later) }
  }

  claim if known.stay_at(@item, @span.last) is some(end) {
    (result is none)
      == (not end.is_guess
        or every time in @span.first..@span.last { not is_sure(known, @item, time) })
  }

  proof timeline.stays_are_sorted(known, @item)
  if known.stay_at(@item, @span.last)?.is_guess != true { return none }
  time = (try known.last_sure_stay(@item, @span.last)).span.last
  if @span.has(time) { time } else { none }
}

// Rule 9 of NOTES.md, from the entries to the route that's printed for the last certain entry.
pub proof fn last_certain_is_true(
  past: truth.Past,
  entries: List<Entry>,
  latest: Snapshot,
  found: History,
) {
  require truth.could_explain(past, entries, latest), found.item != items.root
  claim if timeline.build(entries, latest) returns (known, _) {
    if found.last_certain(known) is some(time) {
      known.route(found.item, time).parts.first() is some(own)
        and not own.is_doubtful
        and past.place_of(found.item, time) == own.stay.place
    }
  }

  if timeline.build(entries, latest) returns (known, _)
      and found.last_certain(known) is some(time) {
    timeline.undoubted_parts_are_true(past, entries, latest, found.item, time)
  }
}

// Where to pick up a trail from `next` on: where the number is next seen, unless it's created
// there, or else at a guess.
fn lead(known: Timeline, item: Number, next: Time) -> Time? {
  current = known.stay_at(item, next)
  if known.next_sure_stay(item, next) is some(seen)
      and not known.has_event(seen.span.first, :created, item) {
    // An excerpt leaves out other items, and one of them may have had the number in between.
    if known.folder?.item == items.root or current?.life == seen.life { return seen.span.first }
  }

  if current?.is_guess == true { next } else { none }
}
