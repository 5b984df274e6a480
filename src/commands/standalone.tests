// What every command does with a standalone journal, and what it warns of.
import random
import server/scenarios { CommandResult, read_file_bytes, run_command, write_file }
import ../main {
  apollo_events, crossing_warning, prints, refuses, with_example, with_no_files, write_journal,
  write_server, write_snapshot,
}
import ../model { Trial }
import ../samples { entry, journal_file }

test "a standalone journal works with every command, and needs no snapshot" with scenarios {
  with_example(() => {
    expect run_command("extract j /Projects/Apollo -s s -o apollo")
      == CommandResult { stdout: "wrote 7 events to apollo\n", stderr: crossing_warning(3) }
    expect run_command("events apollo")
      == CommandResult { stdout: "{apollo_events}\n", stderr: crossing_warning(3) }
    expect read_file_bytes("apollo") is some(saved) and not saved.contains("Gemini")

    plan = "/Projects/Apollo/plan.txt"
    expect run_command("find apollo {plan}") == run_command("find j {plan} -s s")
    expect run_command("extract apollo {plan} -o plan").exit_code == 0
    expect run_command("events plan").stdout == run_command("events j -s s -f {plan}").stdout

    expect run_command("events apollo -s s")
      == refuses(2, "apollo: a standalone journal takes no --snapshot")
    expect run_command("events j") == refuses(2, "j: a server's journal needs --snapshot")
  })
}

test "a damaged standalone journal is refused" with scenarios {
  with_no_files(() => {
    write_file("x", "FOLDJRN1garbage")
    expect run_command("account x /Projects")
      == refuses(2, "x: this standalone journal is damaged, so extract it again")
  })
}

test "a standalone journal doesn't pass off part of a folder's events as all" with scenarios {
  lack = "this standalone journal may lack events of #1, which wasn't always inside its folder"
  with_example(() => {
    expect run_command("extract j /Projects/Gemini -s s -o gemini").exit_code == 0
    crossing = crossing_warning(1)
    expect run_command("events gemini -f /Projects") == CommandResult {
      stdout: run_command("events gemini").stdout,
      stderr: "{crossing}pathfinder: {lack}\n",
    }

    expect run_command("extract gemini /Projects -o out") == CommandResult {
      exit_code: 2,
      stderr: "{crossing}pathfinder: {lack}, so extract from the server's journal\n",
    }

    expect read_file_bytes("out") is none
  })
}

// Whether the first of these was the second, or beneath it, at every entry for which it existed.
fn was_always_inside(server: model.Server, item: model.Record, folder: model.Record) -> Bool {
  (inner, outer) = (item.identity(), folder.identity())
  server.records.all(record => {
    found = record.tree.first_where(each => each.identity == inner) else return true
    model.path_in(record.tree, found.number).any(each => each.identity == outer)
  })
}

test "whatever is chosen in a standalone journal, it gives all of its events or says so" (seed: u64)
    with scenarios {
  set_time_limit(120s)
  Trial { server, lost } = model.trials(seed)[0]
  records = server.kept(lost)
  folder = records.get(Int(seed % 8)) else return
  with_no_files(() => {
    write_journal(server.journal(lost))
    write_snapshot(server.snapshot())
    expect run_command("extract j {folder.id()} -s s -o small").exit_code == 0
    for index, record in records {
      ours = run_command("events small -f {record.id()}")
      if ours == refuses(3, "nothing is known as {record.id()}") { continue }

      is_partial = ours.stderr.contains("may lack events")
      if lost.is_empty() {
        expect is_partial == not was_always_inside(server, record, folder)
      }

      extracted = run_command("extract small {record.id()} -o out{index}")
      expect extracted.exit_code == if is_partial { 2 } else { 0 }
      if not is_partial {
        theirs = run_command("events j -s s -f {record.id()}")
        expect ours == theirs and run_command("events out{index}").stdout == theirs.stdout
      }
    }
  })
}

test "a standalone journal says that the server's had contradictions" with scenarios {
  with_no_files(() => {
    entries = [entry(1, :changed, 2, 1, "f"), entry(2, :created, 4, 1, "g")]
    write_server(entries, 2, [(1, 0, "Other"), (2, 1, "zzz")])
    expect run_command("extract j /Other -s s -o x").exit_code == 1
    expect run_command("events x") == CommandResult {
      exit_code: 1,
      stdout: "1       changed     #2       /Other/f\n2       created     #4       /Other/g\n",
      stderr: "pathfinder: the server's journal had 2 contradictions\n",
    }
  })
}

test "a standalone journal says that the server's was damaged, and so does one that's cut from it"
    with scenarios {
  stderr = "pathfinder: the server's journal had 7 damaged bytes\n"
  flawed = CommandResult { exit_code: 1, stderr }
  plan = "3@6 /Apollo/Sub/plan\n  now at /Apollo/Sub/plan\n"
  with_no_files(() => {
    write_server([], 5, [(1, 0, "Apollo"), (2, 1, "Sub"), (3, 2, "plan")])
    expect run_command("extract j /Apollo -s s -o sound") == prints("wrote 0 events to sound")
    expect run_command("find sound /Apollo/Sub/plan") == CommandResult { stdout: plan }

    write_file("j", "CHGJRNL1garbage")
    expect run_command("extract j /Apollo -s s -o x") == CommandResult {
      exit_code: 1,
      stdout: "wrote 0 events to x\n",
      stderr: "pathfinder: skipped 7 damaged bytes at offset 8\n",
    }

    expect run_command("events x") == flawed
    expect run_command("find x /Apollo/Sub/plan") == CommandResult { ..flawed, stdout: plan }
    expect run_command("extract x /Apollo/Sub -o y")
      == CommandResult { ..flawed, stdout: "wrote 0 events to y\n" }
    expect run_command("find y /Apollo/Sub/plan") == CommandResult { ..flawed, stdout: plan }
    expect run_command("find y /Gemini")
      == CommandResult { exit_code: 3, stderr: "{stderr}pathfinder: nothing is known as /Gemini\n" }
    expect run_command("extract y /Apollo/Sub -o x")
      == CommandResult { exit_code: 2, stderr: "{stderr}pathfinder: x: it already exists\n" }
  })
}

fn flaw_line(count: Int, noun: Str) -> Text {
  if count == 0 { return "" }
  "pathfinder: the server's journal had {count} {noun}{if count == 1 { "" } else { "s" }}\n"
}

test "whatever was wrong with the server's journal, each command on a standalone one says so first" (
  seed: u64,
) with scenarios {
  set_time_limit(120s)
  var rng = random.new(seed)
  trial = model.trials(seed)[0]
  entries = trial.true_or_falsified_journal(edit rng)
  chosen = rng.choice(entries) else return
  folder = "{chosen.item}@{chosen.at}"
  (leading, trailing) = (rng.below(2), rng.below(3))
  with_no_files(() => {
    var file = journal_file(entries)
    for _ in 0..leading { file.insert("CHGJRNL1".size, 0) }
    file.grow_by(trailing, 0)
    write_file("j", file)
    write_snapshot(trial.server.snapshot())
    source = run_command("events j -s s")
    contradictions = source.stderr.lines().count(line => not line.contains("skipped"))
    flaws =
      flaw_line(leading + trailing, "damaged byte") + flaw_line(contradictions, "contradiction")

    expect run_command("extract j {folder} -s s -o first").exit_code == source.exit_code
    expect run_command("extract first {folder} -o second").exit_code == source.exit_code
    for name in ["first", "second"] {
      commands: List<(Text, Int)> = [
        ("events {name}", source.exit_code),
        ("events {name} -f {folder}", source.exit_code),
        ("find {name} {folder}", source.exit_code),
        ("extract {name} {folder} -o {name}-again", source.exit_code),
        ("extract {name} {folder} -o j", 2),
        ("find {name} neither", 2),
        ("find {name} /nowhere", 3),
      ]
      for (command, exit_code) in commands {
        done = run_command(command)
        expect done.exit_code == exit_code
        expect done.stderr.strip_prefix(flaws) is some(rest) and not rest.contains("journal had")
      }
    }
  })
}

test "a standalone journal's events come with the warnings about its folder" with scenarios {
  warning = crossing_warning(1)
  lines = """
    1       changed     #2       /Public?/salaries
    gap     entries 2 to 8 are missing
    9       created     #3       /Public/menu
    """
  with_no_files(() => {
    entries = [entry(1, :changed, 2, 1, "salaries"), entry(9, :created, 3, 1, "menu")]
    write_server(entries, 9, [(1, 0, "Public"), (3, 1, "menu")])
    expect run_command("extract j /Public -s s -o x").stderr == warning
    expect run_command("events x") == CommandResult { stdout: "{lines}\n", stderr: warning }
    expect run_command("events x -f /Public") == run_command("events x")
    expect run_command("events x -f /Public/menu").stderr == ""
    expect run_command("events j -s s") == prints(lines)
  })
}

test "whatever is lost, a standalone journal's events come with each warning that extract gave" (
  seed: u64,
) with scenarios {
  set_time_limit(120s)
  var rng = random.new(seed)
  trial = model.trials(seed).first_where(each => not each.lost.is_empty()) else return
  entries = trial.true_or_falsified_journal(edit rng)
  with_no_files(() => {
    write_journal(entries)
    write_snapshot(trial.server.snapshot())
    for chosen in entries {
      id = "{chosen.item}@{chosen.at}"
      extracted = run_command("extract j {id} -s s -o out{chosen.at}")
      printed = run_command("events out{chosen.at}")
      expect printed.exit_code == extracted.exit_code
      expect printed.stderr.lines().filter(line => not line.contains("journal had"))
        == extracted.stderr.lines().filter(line => line.contains("followed"))
    }
  })
}
