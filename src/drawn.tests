// Timelines to test with, and slow ways to list what's in one.
import random
import ./history { History }
import ./items { Number, Span, Time }
import ./model { Trial }
import ./timeline { Timeline }

// The journal may begin late, so that many items have no entry, and may contradict itself.
fn draw_timeline(trial: Trial, edit rng: random.Rng) -> Timeline {
  entries = trial.true_or_falsified_journal(edit rng)
  timeline.build(entries[rng.below(entries.size / 2 + 1)..], trial.server.snapshot()).0
}

pub fn timelines(seed: u64) -> List<Timeline> {
  var rng = random.new(seed)
  model.trials(seed).map(trial => draw_timeline(trial, edit rng))
}

// The same, and some longer ones with many gaps.
pub fn with_ragged(seed: u64) -> List<Timeline> {
  var rng = random.new(seed)
  timelines(seed) + List.filled_by(3, _ => draw_timeline(model.ragged_trial(edit rng), edit rng))
}

pub fn times(known: Timeline) -> List<Time> {
  known.events.map(event => event.at) + [known.snapshot_at]
}

// Whether the item's full path is the same on both sides of the gap, and in the same lives.
fn crosses(known: Timeline, item: Number, gap: Span) -> Bool {
  before = known.route(item, gap.first - 1)
  after = known.route(item, gap.last + 1)
  before.is_whole()
    and before.parts.size == after.parts.size
    and every index, part in before.parts {
      part.stay.place == after.parts[index].stay.place
        and part.stay.life == after.parts[index].stay.life
    }
}

// A plain version of `history.at`, which compares two routes at each gap. The tests judge every
// history by it, so it mustn't call the code that follows one.
pub fn history_slowly(known: Timeline, item: Number, time: Int) -> History? {
  if known.gap_at(time) is not none or not 0 <= time <= known.snapshot_at { return none }
  if item == items.root { return history.of_root(known.snapshot_at) }

  var span = try known.life_span(item, time)
  split = known.gaps.partition_point(gap => gap.last < time)
  for gap in reverse known.gaps[..split] {
    if gap.last < span.first { break }
    if gap.first <= span.first or not crosses(known, item, gap) { span.first = gap.last + 1 }
  }

  for gap in known.gaps[split..] {
    if gap.first > span.last { break }
    if gap.last >= span.last or not crosses(known, item, gap) { span.last = gap.first - 1 }
  }

  History { item, span }
}

pub fn histories(known: Timeline) -> Set<History> {
  var found = Set<History>()
  for item, _ in known.stays {
    found.extend(times(known).filter_map(at => history_slowly(known, item, at)))
  }

  found
}

// Whatever a user could choose as a folder.
pub fn choices(known: Timeline) -> List<History> {
  histories(known).keys() + [history.of_root(known.snapshot_at)]
}

pub fn is_only_guess(known: Timeline, found: History) -> Bool {
  times(known).all(at => not found.span.has(at) or known.route(found.item, at).parts[0].is_doubtful)
}
