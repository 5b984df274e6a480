// What became of everything that a folder held.
import ./contents
import ./history { History }
import ./items { Span, Time }
import ./timeline { Timeline }

pub type Outcome = inside | moved | deleted | lost

pub data Row {
  followed: History,
  at: Time,  // The last time that it was beneath the folder.
  outcome: Outcome,
  outcome_at: Time,
  crosses_gap: Bool,  // Just the gaps that count.
}

// The rows are in no particular order.
pub data Account { rows: List<Row>, gaps_that_count: Size }

// A gap that's over before the account or the folder begins can't have hidden anything in it.
fn gaps_that_count(known: Timeline, folder: History, since: Time) -> [Span] {
  is_created = known.has_event(folder.span.first, :created, folder.item)
  start = if is_created { max(since, folder.span.first) } else { since }
  known.gaps[known.gaps.partition_point(gap => gap.last < start)..]
}

fn crosses_any(span: Span, gaps: [Span]) -> Bool {
  gaps.get(gaps.partition_point(gap => gap.last < span.first)) is some(gap)
    and gap.first <= span.last
}

fn row_of(known: Timeline, followed: History, at: Time, gaps: [Span]) -> Row {
  end = followed.span.last
  (outcome, outcome_at) = match followed.fate(known) {
    :present => (if at == end { Outcome.inside } else { Outcome.moved }, end)
    :deleted => (Outcome.deleted, end)
    :lost(_) => (Outcome.lost, followed.last_certain(known) else end)
  }

  Row { followed, at, outcome, outcome_at, crosses_gap: crosses_any(followed.span, gaps) }
}

pub fn of_folder(known: Timeline, folder: History, since: Time) -> Account {
  gaps = gaps_that_count(known, folder, since)
  if since > folder.span.last { return Account { rows: [], gaps_that_count: gaps.size } }

  during = Span { first: max(since, folder.span.first), last: folder.span.last }
  held = contents.last_beneath(known, History { item: folder.item, span: during })
  rows = held.map((followed, at) => row_of(known, followed, at, gaps))
  Account { rows, gaps_that_count: gaps.size }
}
