import ./model { Trial }

// The proof of rule 1 would say nothing if no past met its condition, so the model's has to.
fn past_of(times: [Int], server: model.Server) -> Past {
  Past {
    trees: Map.of(times, at => {
      (
        Time(at),
        Map.of(
          server.tree_at(at),
          item => (item.number, Place { parent: item.parent, name: item.name }),
        ),
      )
    }),
  }
}

fn model_run(seed: u64) -> (Past, List<Entry>, Snapshot) {
  tested claim could_explain(result.0, result.1, result.2)

  Trial { server, lost } = model.trials(seed)[0]
  (past_of(server.times(lost), server), server.journal(lost), server.snapshot())
}

test "the model server's past explains its journal" (seed: u64) {
  expect model_run(seed).0.trees.size > 0
}
