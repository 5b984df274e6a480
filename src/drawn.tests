// Timelines to test with, and slow ways to list what's in one.
import random
import ./history { History }
import ./items { Time }
import ./model { Trial }
import ./timeline { Timeline }

// The journal may begin late, so that many items have no entry, and may contradict itself.
fn timeline_of(trial: Trial, edit rng: random.Rng) -> Timeline {
  entries = trial.true_or_falsified_journal(edit rng)
  timeline.build(entries[rng.below(entries.size / 2 + 1)..], trial.server.snapshot()).0
}

pub fn timelines(seed: u64) -> List<Timeline> {
  var rng = random.new(seed)
  model.trials(seed).map(trial => timeline_of(trial, edit rng))
}

// The same, and some longer ones with many gaps.
pub fn with_ragged(seed: u64) -> List<Timeline> {
  var rng = random.new(seed)
  timelines(seed) + List.filled_by(3, _ => timeline_of(model.ragged_trial(edit rng), edit rng))
}

pub fn times(known: Timeline) -> List<Time> {
  known.events.map(event => event.at) + [known.snapshot_at]
}

pub fn histories(known: Timeline) -> Set<History> {
  var found = Set<History>()
  for item, _ in known.stays {
    found.extend(times(known).filter_map(at => history.at(known, item, at)))
  }

  found
}

pub fn is_only_guess(known: Timeline, found: History) -> Bool {
  times(known).all(at => not found.span.has(at) or known.route(found.item, at).parts[0].is_doubtful)
}
