import random
import ./model { Trial }

fn shown(name: Str) -> Text {
  var text = ""
  add_name(edit text, name)
  text
}

expect shown("Résumé (2).txt") == "Résumé (2).txt"
expect shown("why?\n\\") == `why\u{3f}\u{a}\u{5c}`
expect shown("a/b") == `a\u{2f}b`

test "no name can fake a mark, or drive a terminal" (name: Text) {
  expect not shown(name).char_list().any(char => char == '?' or char.is_unsafe_to_print())
}

expect path_text(Route { parts: [], top: 0 }) == "/"
expect path_text(Route { parts: [], top: 7 }) == "#7?"

test "whatever is lost, what's printed after a path's last mark is true" (seed: u64) {
  for Trial { server, lost } in model.trials(seed) {
    (known, _) = timeline.build(server.journal(lost), server.snapshot())
    var lines = List<Text>()
    print_events(known, line => if not line.starts_with("gap") { lines.push(line) })

    records = server.kept(lost)
    expect lines.size == records.size
    for index, record in records {
      entry = record.entry
      [at, action, item, path] = lines[index].words().list() else panic("a line has four columns")
      expect at == "{entry.at}" and action == entry.action.label and item == "#{entry.item}"

      true_path =
        model.path_in(record.tree, entry.item).reversed().map(each => "/{each.name}").join("")
      if path.cut_last('?') is (_, some(unmarked)) {
        expect unmarked.starts_with("/") and true_path.ends_with(unmarked)
      } else {
        expect path == true_path
      }
    }
  }
}

test "whatever is lost, a lost trail says when its name was last unmarked, which is true" (
  seed: u64,
) {
  var rng = random.new(seed)
  for trial in model.trials(seed) {
    entries = trial.true_or_falsified_journal(edit rng)
    (known, _) = timeline.build(entries, trial.server.snapshot())
    times = trial.server.times(trial.lost)
    for item, _ in known.stays {
      for asked in times {
        found = history.at(known, item, asked) else continue
        text = match_text(known, Match { history: found, at: asked })
        lines = text.lines()
        unmarked = times.filter(at => {
          found.span.has(at) and not path_text(known.route(item, at)).ends_with("?")
        })

        is_guessed_end = lines[1].starts_with("  trail lost") and lines[1].ends_with("?")
        is_due = is_guessed_end and not unmarked.is_empty()
        expect lines.count(line => line.contains("last certain")) == if is_due { 1 } else { 0 }
        if not is_due { continue }

        at = unmarked[unmarked.size - 1]
        route = known.route(item, at)
        expect lines[2] == "  last certain at entry {at} as {path_text(route)}"
        expect entries.any(entry => entry.at == at)
        if entries == trial.server.journal(trial.lost) {
          real = model.path_in(trial.server.tree_at(at), item)[0]
          expect route.parts[0].stay.place == items.Place { parent: real.parent, name: real.name }
        }
      }
    }
  }
}
