import ./samples

fn file_of(rows: [samples.Row]) -> Text { json.encode(samples.snapshot_of(9, rows)) }

test "a child may be listed before its parent" {
  found = decode(
    `{"last_entry":20,"items":[{"number":7,"parent":1,"name":"b"},{"number":1,"parent":0,"name":"a"}]}`
  )
  expect found.time() == 21
  expect found.items
    == [Listed { number: 7, parent: 1, name: "b" }, Listed { number: 1, parent: 0, name: "a" }]
}

test "a listing that isn't a tree is refused" {
  expect decode(file_of([(0, 0, "a")])) fails Error { number: 0, fault: :is_root }
  expect decode(file_of([(1, 0, "a"), (1, 1, "b")])) fails Error { number: 1, fault: :listed_twice }
  expect decode(file_of([(1, 0, "a/b")])) fails Error { number: 1, fault: :bad_name }
  expect decode(file_of([(1, 2, "a")])) fails Error { number: 1, fault: :unreachable }
  expect decode(file_of([(1, 2, "a"), (2, 1, "b")])) fails Error { number: 1, fault: :unreachable }
}

test "a snapshot has to say when it was taken" {
  time = each("", `"last_entry":-1,`, `"last_entry":4611686018427387904,`)
  expect decode("\{{time}\"items\":[]}") fails json.Error { .. }
}
