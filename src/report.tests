import random
import ./drawn
import ./excerpt
import ./model { Trial }

fn shown(name: Str) -> Text {
  var text = ""
  add_name(edit text, name)
  text
}

expect shown("Résumé (2).txt") == "Résumé (2).txt"
expect shown("why?\n\\") == `why\u{3f}\u{a}\u{5c}`
expect shown("a/b") == `a\u{2f}b`

test "no name can fake a mark, or drive a terminal" (name: Text) {
  expect not shown(name).char_list().any(char => char == '?' or char.is_unsafe_to_print())
}

expect path_text(Route { parts: [], top: 0 }) == "/"
expect path_text(Route { parts: [], top: 7 }) == "#7?"

test "whatever is lost, what's printed after a path's last mark is true" (seed: u64) {
  for Trial { server, lost } in model.trials(seed) {
    (known, _) = timeline.build(server.journal(lost), server.snapshot())
    var lines = List<Text>()
    print_events(known, line => if not line.starts_with("gap") { lines.push(line) })

    records = server.kept(lost)
    expect lines.size == records.size
    for index, record in records {
      entry = record.entry
      [at, action, item, path] = lines[index].words().list() else panic("a line has four columns")
      expect at == "{entry.at}" and action == entry.action.label and item == "#{entry.item}"

      true_path =
        model.path_in(record.tree, entry.item).reversed().map(each => "/{each.name}").join("")
      if path.cut_last('?') is (_, some(unmarked)) {
        expect unmarked.starts_with("/") and true_path.ends_with(unmarked)
      } else {
        expect path == true_path
      }
    }
  }
}

test "whatever is lost, a lost trail says when its name was last unmarked, which is true" (
  seed: u64,
) {
  var rng = random.new(seed)
  for trial in model.trials(seed) {
    entries = trial.true_or_falsified_journal(edit rng)
    (known, _) = timeline.build(entries, trial.server.snapshot())
    times = trial.server.times(trial.lost)
    for item, _ in known.stays {
      for asked in times {
        found = history.at(known, item, asked) else continue
        text = match_text(known, Match { history: found, at: asked })
        lines = text.lines()
        unmarked = times.filter(at => {
          found.span.has(at) and not path_text(known.route(item, at)).ends_with("?")
        })

        is_guessed_end = lines[1].starts_with("  trail lost") and lines[1].ends_with("?")
        is_due = is_guessed_end and not unmarked.is_empty()
        expect lines.count(line => line.contains("last certain")) == if is_due { 1 } else { 0 }
        if not is_due { continue }

        at = unmarked[unmarked.size - 1]
        route = known.route(item, at)
        expect lines[2] == "  last certain at entry {at} as {path_text(route)}"
        expect entries.any(entry => entry.at == at)
        if entries == trial.server.journal(trial.lost) {
          real = model.path_in(trial.server.tree_at(at), item)[0]
          expect route.parts[0].stay.place == items.Place { parent: real.parent, name: real.name }
        }
      }
    }
  }
}

fn account_text(known: Timeline, folder: History, since: Int, base: History? = none) -> Text {
  held = account.of_folder(known, folder, since)
  var text = ""
  print_account(known, held, base, line => text.add(line))
  text + (hiding_warning(held) else "")
}

fn is_beneath(known: Timeline, item: Number, at: Int, folder: History) -> Bool {
  folder.span.has(at)
    and item != folder.item
    and (folder.item == 0 or known.route(item, at).parts.any(part => part.item == folder.item))
}

// The five fields of a row, short of its mark, from what `find` prints for the id.
fn fields_from_find(known: Timeline, found: Match, folder: History) -> List<Text> {
  lines = match_text(known, found).lines().map(line => line.words().list())
  (outcome, when, path) = match (lines[1], lines.get(2) else []) {
    (["now", "at", path], _) => {
      is_inside = is_beneath(known, found.history.item, known.snapshot_at, folder)
      (if is_inside { "inside" } else { "moved" }, "now", path)
    }
    (["deleted", _, _, at, _, path], _) => ("deleted", at, path)
    (_, ["last", "certain", _, _, at, _, path]) => ("lost", at, path)
    (["trail", "lost", _, _, at, _, path], _) => ("lost", at, path)
    else => panic("find printed something new")
  }

  [outcome, lines[0][0], lines[0][1], when, path]
}

// An account as one would make it by hand, with one `find` for each item.
fn account_slowly(known: Timeline, folder: History, since: Int) -> Text {
  creations = known.events.filter(event => {
    event.action == :created and event.item == folder.item and folder.span.has(event.at)
  })

  gaps = known.gaps.filter(gap => gap.last >= since and creations.all(each => gap.last >= each.at))
  var rows = List<(Int, Text, Number, List<Text>)>()
  for followed in drawn.histories(known) {
    History { item, span } = followed
    paths =
      drawn.times(known).filter(at => span.has(at)).map(at => path_text(known.route(item, at)))
    if paths.all(path => path.ends_with("?")) { continue }

    times = drawn.times(known).filter(at => at >= since and span.has(at))
    at = times.last_where(time => is_beneath(known, item, time, folder)) else continue
    var fields = fields_from_find(known, Match { history: followed, at }, folder)
    if gaps.any(gap => span.first < gap.first and gap.last < span.last) { fields[0].add("?") }
    rows.push((at, fields[2], item, fields))
  }

  table_rows = rows.sorted().map(row => row.3)
  counts = ["inside", "moved", "deleted", "lost"].map(word => {
    "{table_rows.count(fields => fields[0].starts_with(word))} {word}"
  })

  doubtful = table_rows.count(fields => fields[0].has('?') or fields[2].has('?'))
  table_rows.map(fields => "{fields.join("\t")}\n").join("")
    + "{rows.size.with_noun("item")}: {counts.join(", ")}; {doubtful} doubtful\n"
    + if gaps.is_empty() { "" } else { "{gaps.size.with_noun("gap")} may hide other items" }
}

test "an account says of each item what find does" (seed: u64) {
  set_time_limit(120s)
  var rng = random.new(seed)
  for known in drawn.timelines(seed) {
    for folder in drawn.choices(known) {
      since = if rng.below(2) == 0 { 0 } else { rng.between(0, known.snapshot_at) }
      expect account_text(known, folder, since) == account_slowly(known, folder, since)
    }
  }
}

test "an excerpt has the same account of its folder, and of whatever was always inside it" (
  seed: u64,
) {
  set_time_limit(120s)
  var rng = random.new(seed)
  for known in drawn.timelines(seed) {
    for folder in drawn.choices(known) {
      small = excerpt.of_folder(known, folder)
      expect excerpt.has_all_events(small, folder)
      for chosen in drawn.choices(known).filter(each => excerpt.has_all_events(small, each)) {
        since = if rng.below(2) == 0 { 0 } else { rng.between(0, known.snapshot_at) }
        expect account_text(small, chosen, since) == account_text(known, chosen, since)
        expect account_text(small, chosen, since, base: chosen)
          == account_text(known, chosen, since, base: chosen)
      }
    }
  }
}

// The fields of each line of an account.
fn account_fields(known: Timeline, held: Account, base: History?) -> List<List<Text>> {
  var lines = List<List<Text>>()
  print_account(known, held, base, line => {
    lines.push(line.trim_end().split('\t').map(field => "{field}"))
  })

  lines
}

// A full path as one would shorten it by hand, by cutting it after the folder's name.
fn shortened(known: Timeline, folder: History, item: Number, at: Int, full: Str) -> Text {
  if not is_beneath(known, item, at, folder) { return full }
  if folder.item == 0 {
    return if full.starts_with("/") { ".{full}" } else { full }
  }

  names = full.split('/').list()
  depth = known.route(item, at).parts.find_where(part => part.item == folder.item)
    else panic("it's beneath the folder")
  own = names[..names.size - depth].join("/")
  "{if own.has('?') { ".?" } else { "." }}{full[own.size..]}"
}

test "--relative changes nothing in an account but the folder's own path" (seed: u64) {
  set_time_limit(120s)
  var rng = random.new(seed)
  for known in drawn.timelines(seed) {
    for folder in drawn.choices(known) {
      since = if rng.below(2) == 0 { 0 } else { rng.between(0, known.snapshot_at) }
      held = account.of_folder(known, folder, since)
      var expected = account_fields(known, held, none)
      for edit fields in expected[..held.rows.size] {
        (number, some(entry)) = fields[1].cut('@') else panic("an id has an @")
        item = number.to_u64() else panic("an id begins with a number")
        at = entry.to_int() else panic("an id ends with an entry")
        then_at = fields[3].to_int() else known.snapshot_at
        fields[2] = shortened(known, folder, item, at, fields[2])
        fields[4] = shortened(known, folder, item, then_at, fields[4])
        expect fields[2].starts_with(".") or folder.item == 0
      }

      expect account_fields(known, held, folder) == expected
    }
  }
}

test "whatever is lost, an unmarked relative path leads from the folder to the item" (seed: u64) {
  set_time_limit(120s)
  for Trial { server, lost } in model.trials(seed) {
    (known, _) = timeline.build(server.journal(lost), server.snapshot())
    for folder in drawn.choices(known) {
      for row in account.of_folder(known, folder, 0).rows {
        for at in [row.at, row.outcome_at] {
          path = path_from(known, folder, row.followed.item, at)
          if path.has('?') { continue }

          upward = model.path_in(server.tree_at(at), row.followed.item)
          depth = upward.find_where(each => each.number == folder.item and folder.span.has(at))
          start = if depth is none and folder.item != 0 { "" } else { "." }
          names = upward[..(depth else upward.size)].reversed().map(each => "/{each.name}")
          expect path == start + names.join("")
        }
      }
    }
  }
}
