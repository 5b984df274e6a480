// Timelines to test with, and slow ways to list what's in one.
import random
import ./history { History }
import ./items { Time }
import ./model
import ./timeline { Timeline }

// Journals that may begin late, so that many items have no entry, and may contradict themselves.
pub fn timelines(seed: u64) -> List<Timeline> {
  var rng = random.new(seed)
  model.trials(seed).map(trial => {
    entries = trial.true_or_falsified_journal(edit rng)
    timeline.build(entries[rng.below(entries.size / 2 + 1)..], trial.server.snapshot()).0
  })
}

pub fn times(known: Timeline) -> List<Time> {
  known.events.map(event => event.at) + [known.snapshot_at]
}

pub fn histories(known: Timeline) -> Set<History> {
  var found = Set<History>()
  for item, _ in known.stays {
    found.extend(times(known).filter_map(at => history.at(known, item, at)))
  }

  found
}

pub fn is_only_guess(known: Timeline, found: History) -> Bool {
  times(known).all(at => not found.span.has(at) or known.route(found.item, at).parts[0].is_doubtful)
}
