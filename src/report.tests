import ./model { Trial }

fn shown(name: Str) -> Text {
  var text = ""
  add_name(edit text, name)
  text
}

expect shown("Résumé (2).txt") == "Résumé (2).txt"
expect shown("why?\n\\") == `why\u{3f}\u{a}\u{5c}`
expect shown("a/b") == `a\u{2f}b`

test "no name can fake a mark, or drive a terminal" (name: Text) {
  expect not shown(name).char_list().any(char => char == '?' or char.is_unsafe_to_print())
}

expect path_text(Route { parts: [], top: 0 }) == "/"
expect path_text(Route { parts: [], top: 7 }) == "#7?"

test "whatever is lost, what's printed after a path's last mark is true" (seed: u64) {
  for Trial { server, lost } in model.trials(seed) {
    (known, _) = timeline.build(server.journal(lost), server.snapshot())
    var lines = List<Text>()
    print_events(known, line => if not line.starts_with("gap") { lines.push(line) })

    records = server.kept(lost)
    expect lines.size == records.size
    for index, record in records {
      entry = record.entry
      [at, action, item, path] = lines[index].words().list() else panic("a line has four columns")
      expect at == "{entry.at}" and action == entry.action.label and item == "#{entry.item}"

      true_path =
        model.path_in(record.tree, entry.item).reversed().map(each => "/{each.name}").join("")
      if path.cut_last('?') is (_, some(unmarked)) {
        expect unmarked.starts_with("/") and true_path.ends_with(unmarked)
      } else {
        expect path == true_path
      }
    }
  }
}
