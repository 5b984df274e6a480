// These tests judge an account by the model server, which knows each item's true identity.
import random
import ./drawn
import ./items { Number }
import ./model { Item, Server, Trial }

fn identity_of(server: Server, row: Row) -> Int {
  server.owner(row.followed.item, row.at)?.identity else panic("nothing had that number")
}

// The folder is given by its identity, or is none for the root.
fn is_beneath(tree: [Item], item: Item, folder: Int?) -> Bool {
  folder is none or model.path_in(tree, item.parent).any(above => above.identity == folder)
}

fn true_outcome(server: Server, identity: Int, folder: Int?) -> (Outcome, Int) {
  if server.tree.first_where(item => item.identity == identity) is some(item) {
    return (
      if is_beneath(server.tree, item, folder) { :inside } else { :moved },
      server.records.size + 1,
    )
  }

  last = server.records.last_where(record => record.identity() == identity) else panic("no entry")
  (:deleted, last.entry.at)
}

// One account, and what it was asked for.
data Case {
  server: Server,
  times: List<Int>,  // Those that it covers.
  folder: Int?,
  account: Account,
}

// The root's and each item's accounts, from journals that may begin late.
fn drawn_cases(seed: u64) -> List<Case> {
  var rng = random.new(seed), cases = List<Case>()
  for Trial { server, lost } in model.trials(seed) {
    skipped = rng.below(server.kept(lost).size / 2 + 1)
    (known, _) = timeline.build(server.journal(lost)[skipped..], server.snapshot())
    for chosen in drawn.choices(known) {
      // A history that's a guess may be of nothing, and one that crosses a gap may be of two items.
      folder = server.owner(chosen.item, chosen.span.last)
      if folder is none and chosen.item != items.root { continue }

      for since in [0, rng.between(0, known.snapshot_at)] {
        times = server.times(lost)[skipped..].filter(at => at >= since and chosen.span.has(at))
        cases.push(Case {
          server,
          times,
          folder: folder?.identity,
          account: of_folder(known, chosen, since),
        })
      }
    }
  }

  cases
}

test "if no gap counts, each item that was beneath the folder has one row, and no other has any" (
  seed: u64,
) {
  set_time_limit(120s)
  for Case { server, times, folder, account } in drawn_cases(seed) {
    if account.gaps_that_count > 0 { continue }

    var last_times = Map<Int, Int>()
    for at in times {
      tree = server.tree_at(at)
      for item in tree.filter(each => is_beneath(tree, each, folder)) {
        last_times[item.identity] = at
      }
    }

    listed = account.rows.map(row => (identity_of(server, row), Int(row.at)))
    expect listed.sorted() == last_times.map((identity, at) => (identity, at)).sorted()
    expect account.rows.all(row => not row.crosses_gap and row.outcome != :lost)
  }
}

test "whatever is lost, an unmarked outcome is what really became of the item" (seed: u64) {
  set_time_limit(120s)
  for Case { server, folder, account, .. } in drawn_cases(seed) {
    for row in account.rows.filter(each => not each.crosses_gap and each.outcome != :lost) {
      identity = identity_of(server, row)
      expect (row.outcome, Int(row.outcome_at)) == true_outcome(server, identity, folder)
    }
  }
}

test "the root has a row for each item that's in an entry or the snapshot, and for no other" (
  seed: u64,
) {
  var rng = random.new(seed)
  for trial in model.trials(seed) {
    whole = trial.true_or_falsified_journal(edit rng)
    entries = whole[rng.below(whole.size / 2 + 1)..]
    latest = trial.server.snapshot()
    (known, _) = timeline.build(entries, latest)
    seen = entries.map(entry => (entry.item, entry.at))
      + latest.items.map(listed => (listed.number, latest.time()))

    rows = of_folder(known, history.of_root(known.snapshot_at), 0).rows
    for (item, at) in seen { expect rows.count(row => follows(row, item, at)) == 1 }
    for row in rows { expect seen.any(((item, at)) => follows(row, item, at)) }
  }
}

fn follows(row: Row, item: Number, at: Int) -> Bool {
  row.followed.item == item and row.followed.span.has(at)
}
