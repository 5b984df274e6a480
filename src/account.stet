// What became of everything that a folder held.
import ./contents
import ./history { History }
import ./items { Number, Span, Time }
import ./journal { Entry }
import ./snapshot { Snapshot }
import ./timeline { Timeline }
import ./truth

pub type Outcome = inside | moved | deleted | lost

pub data Row {
  followed: History,
  at: Time,  // The last time that it was beneath the folder.
  outcome: Outcome,
  outcome_at: Time,
  crosses_gap: Bool,  // Just the gaps that count.
}

// The rows are in no particular order.
pub data Account { rows: List<Row>, gaps_that_count: Size }

// A gap that's over before the account or the folder begins can't have hidden anything in it.
fn gaps_that_count(known: Timeline, folder: History, since: Time) -> [Span] {
  claim timeline.are_ascending(result)
  claim every gap in result { known.gaps.has(gap) and counts(known, folder, since, gap) }
  claim every gap in known.gaps { result.has(gap) or not counts(known, folder, since, gap) }

  proof timeline.gaps_are_apart(known)
  is_created = known.has_event(folder.span.first, :created, folder.item)
  start = if is_created { max(since, folder.span.first) } else { since }
  known.gaps[known.gaps.partition_point(gap => gap.last < start)..]
}

fn crosses_any(span: Span, gaps: [Span]) -> Bool {
  proved require timeline.are_ascending(gaps)
  claim result == gaps.any(gap => overlap(span, gap))

  gaps.get(gaps.partition_point(gap => gap.last < span.first)) is some(gap)
    and gap.first <= span.last
}

fn row_of(known: Timeline, followed: History, at: Time, gaps: [Span]) -> Row {
  proved require timeline.are_ascending(gaps)
  claim result.followed == followed and result.at == at and has_right_outcome(known, result)
  claim result.crosses_gap == gaps.any(gap => overlap(followed.span, gap))

  end = followed.span.last
  (outcome, outcome_at) = match followed.fate(known) {
    :present => (if at == end { Outcome.inside } else { Outcome.moved }, end)
    :deleted => (Outcome.deleted, end)
    :lost(_) => (Outcome.lost, followed.last_certain(known) else end)
  }

  Row { followed, at, outcome, outcome_at, crosses_gap: crosses_any(followed.span, gaps) }
}

pub fn of_folder(known: Timeline, folder: History, since: Time) -> Account {
  // Whatever was beneath the folder has a row, for that time or a later one, unless its whole trail
  // is a guess.
  claim every item: Number {
    every at: Int {
      if since <= at
          and contents.belongs_in_account(known, folder, item, at)
          and history.is_ever_sure(known, item, at) {
        any row in result.rows {
          row.followed.item == item and row.followed.span.has(at) and at <= row.at
        }
      }
    }
  }

  // No row is for a trail that's only a guess.
  claim every row in result.rows { not history.is_only_guess(known, row.followed) }

  // Nothing has two.
  claim every later in 0..result.rows.size {
    every earlier in 0..later {
      history.are_disjoint(result.rows[earlier].followed, result.rows[later].followed)
    }
  }

  claim every row in result.rows {
    is_due(known, folder, since, row) and has_right_outcome(known, row)
  }

  claim every row in result.rows {
    row.crosses_gap == known.gaps.any(
      gap => counts(known, folder, since, gap) and overlap(row.followed.span, gap)
    )
  }

  claim (result.gaps_that_count > 0) == known.gaps.any(gap => counts(known, folder, since, gap))

  claim every row in result.rows {
    if row.outcome is :inside | :moved
        and row.outcome_at == known.snapshot_at
        and folder.item != items.root {
      (row.outcome == :inside)
        == contents.belongs_in_account(known, folder, row.followed.item, known.snapshot_at)
    }
  }

  // No gap can have hidden what became of an item, unless its outcome is marked.
  claim every row in result.rows {
    row.crosses_gap or every at in row.at..=row.followed.span.last { not known.is_in_gap(at) }
  }

  gaps = gaps_that_count(known, folder, since)
  if since > folder.span.last { return Account { rows: [], gaps_that_count: gaps.size } }

  during = Span { first: max(since, folder.span.first), last: folder.span.last }
  held = contents.last_beneath(known, History { item: folder.item, span: during })
  rows = held.map((followed, at) => row_of(known, followed, at, gaps))
  Account { rows, gaps_that_count: gaps.size }
}

// Rule 11 of NOTES.md. From a row's id to its unmarked outcome, no entry is missing and none gives
// the number to another item. It then lasts until the snapshot, or an entry deletes it.
pub proof fn unmarked_outcomes_are_true(
  entries: List<Entry>,
  latest: Snapshot,
  folder: History,
  since: Time,
  row: Row,
) {
  require not row.crosses_gap, row.outcome != :lost
  claim if timeline.build(entries, latest) returns (known, _) {
    if of_folder(known, folder, since) returns held {
      if held.rows.has(row) {
        truth.has_one_owner(row.followed.item, row.at, row.outcome_at, entries)
          and (every at in row.at..=row.outcome_at {
            not truth.is_missing(entries, latest.last_entry + 1, at)
          })
          and if row.outcome == :deleted {
            any entry in entries {
              entry.item == row.followed.item
                and entry.at == row.outcome_at
                and entry.action == :deleted
            }
          } else {
            row.outcome_at == latest.last_entry + 1
          }
      }
    }
  }

  if timeline.build(entries, latest) returns (known, _)
      and of_folder(known, folder, since) returns held
      and held.rows.has(row) {
    History { item, span } = row.followed
    prove known.is_in_one_life(item, span)
    prove truth.has_one_owner(item, span.first, span.last, entries)
    prove span.last <= known.snapshot_at
    prove row.outcome != :deleted
      or known.events.has(timeline.Event { at: span.last, action: :deleted, item })
  }
}

// Rule 14 of NOTES.md. Leaving out the guesses loses nothing that the server wrote down.
pub proof fn whatever_was_seen_has_a_row(
  entries: List<Entry>,
  latest: Snapshot,
  item: Number,
  at: Time,
) {
  require entries.any(entry => entry.item == item and entry.at == at)
    or (at == latest.last_entry + 1 and latest.items.any(listed => listed.number == item))
  claim if timeline.build(entries, latest) returns (known, _) {
    if of_folder(known, history.of_root(known.snapshot_at), 0) returns held {
      any row in held.rows { row.followed.item == item and row.followed.span.has(at) }
    }
  }

  if timeline.build(entries, latest) returns (known, _) {
    prove history.is_sure(known, item, at) and not known.is_in_gap(at)
    prove history.is_ever_sure(known, item, at)
    prove contents.belongs_in_account(known, history.of_root(known.snapshot_at), item, at)
  }
}

// ## What the claims mean

spec fn counts(known: Timeline, folder: History, since: Time, gap: Span) -> Bool {
  precedes_creation =
    gap.last < folder.span.first and known.has_event(folder.span.first, :created, folder.item)
  not (gap.last < since or precedes_creation)
}

spec fn overlap(one: Span, other: Span) -> Bool {
  one.first <= other.last and other.first <= one.last
}

// The row is for one item, at a time when it was beneath the folder.
spec fn is_due(known: Timeline, folder: History, since: Time, row: Row) -> Bool {
  history.is_full_history(known, row.followed)
    and row.followed.span.has(row.at)
    and since <= row.at
    and contents.is_watched(known, folder.span, row.at)
    and (folder.item == items.root
      or contents.belongs_in_account(known, folder, row.followed.item, row.at))
}

spec fn has_right_outcome(known: Timeline, row: Row) -> Bool {
  History { item, span } = row.followed
  is_present = span.last >= known.snapshot_at
  is_deleted = not is_present and known.has_event(span.last, :deleted, item)
  match row.outcome {
    :inside => is_present and row.outcome_at == span.last and row.at == span.last
    :moved => is_present and row.outcome_at == span.last and row.at != span.last
    :deleted => is_deleted and row.outcome_at == span.last
    :lost => not is_present and not is_deleted
  }
}
