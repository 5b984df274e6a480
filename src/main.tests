// These tests run the real main on a simulated machine. The journal is the file j, and the snapshot
// is s.
import server/scenarios {
  CommandResult, check_all_or_nothing, check_concurrent, read_file_bytes, run_command, write_file,
}
import json
import random
import ./items { Number, Time }
import ./journal { Entry }
import ./model { Trial }
import ./samples { Row, entry, journal_file, snapshot_of }
import ./snapshot { Snapshot }

const example_journal: [u8] = embed "../examples/server.journal"
const example_snapshot: [u8] = embed "../examples/snapshot.json"

fn with_no_files(scene: fn()) { scenarios.run(main, autostart: false, () => scene()) }

// For a test that writes a journal of its own, which ends by entry 12.
fn with_example_snapshot(scene: fn()) {
  with_no_files(() => {
    write_file("s", example_snapshot)
    scene()
  })
}

// README.md's example.
fn with_example(scene: fn()) {
  with_example_snapshot(() => {
    write_file("j", example_journal)
    scene()
  })
}

fn write_journal(entries: [Entry]) { write_file("j", journal_file(entries)) }

fn write_snapshot(latest: Snapshot) { write_file("s", json.encode(latest)) }

fn write_server(entries: [Entry], last_entry: Time, rows: [Row]) {
  write_journal(entries)
  write_snapshot(snapshot_of(last_entry, rows))
}

fn prints(lines: Str) -> CommandResult { CommandResult { stdout: "{lines}\n" } }

fn refuses(exit_code: u8, message: Str) -> CommandResult {
  CommandResult { exit_code, stderr: "pathfinder: {message}\n" }
}

fn crossing_warning(item: Number) -> Text {
  "pathfinder: #{item} is followed across a gap, in which it may have been replaced\n"
}

// The account of these numbers and paths, if nothing has happened and the snapshot counts as
// entry 6.
fn all_inside(rows: [(Number, Text)]) -> Text {
  rows.map(((number, path)) => "inside\t{number}@6\t{path}\tnow\t{path}\n").join("")
    + "{rows.size.with_noun("item")}: {rows.size} inside, 0 moved, 0 deleted, 0 lost; 0 doubtful\n"
}

test "events prints each path as it was at the time" with scenarios {
  expected = """
    1       created     #3       /Projects?/Apollo
    2       created     #4       /Projects?/Apollo/plan.txt
    gap     entries 3 to 5 are missing
    6       created     #5       /Projects/Apollo/budget.xls
    7       moved-from  #3       /Projects/Apollo
    8       moved-to    #3       /Archive/Apollo 2026
    9       changed     #4       /Archive/Apollo 2026/plan.txt
    10      deleted     #5       /Archive/Apollo 2026/budget.xls
    11      created     #5       /Projects/Gemini
    12      created     #6       /Projects/Gemini/notes.txt
    """
  with_example(() => { expect run_command("events j -s s") == prints(expected) })
}

test "damage is reported, and leaves a gap" with scenarios {
  with_example_snapshot(() => {
    file = journal_file([entry(11, :changed, 8, 9, "a"), entry(12, :deleted, 8, 9, "a")])
    write_file("j", file[..file.size - 1])
    expect run_command("events j -s s") == CommandResult {
      exit_code: 1,
      stdout: "11      changed     #8       #9?/a\ngap     entry 12 is missing\n",
      stderr: "pathfinder: skipped 32 damaged bytes at offset 41\n",
    }
  })
}

test "a snapshot that contradicts the journal is reported, and marked" with scenarios {
  with_example_snapshot(() => {
    write_journal([entry(11, :changed, 2, 0, "Attic"), entry(12, :deleted, 8, 2, "a")])
    expect run_command("events j -s s") == CommandResult {
      exit_code: 1,
      stdout: "11      changed     #2       /Attic\n12      deleted     #8       #2?/a\n",
      stderr: "pathfinder: no entry or gap explains what became of #2 after entry 11\n",
    }
  })
}

test "input that can't be used is refused" with scenarios {
  with_example(() => {
    expect run_command("events x -s s") == refuses(2, "x: no such file or folder")
    expect run_command("events s -s s") == refuses(2, "s: this isn't a change journal")
    write_snapshot(snapshot_of(11, []))
    expect run_command("events j -s s")
      == refuses(2, "s: the snapshot was taken at entry 11, but the journal goes on to 12")
    write_snapshot(snapshot_of(12, [(1, 0, "")]))
    expect run_command("events j -s s") == refuses(2, "s: item 1 has an invalid name")
  })
}

test "find says where an item went" with scenarios {
  with_example(() => {
    expect run_command("find j /Projects/Apollo -s s") == CommandResult {
      stdout: "3@6 /Projects/Apollo\n  now at /Archive/Apollo 2026\n",
      stderr: crossing_warning(3),
    }

    expect run_command("find j /Projects/Apollo/budget.xls -s s") == prints(
      "5@6 /Projects/Apollo/budget.xls\n  deleted at entry 10 from /Archive/Apollo 2026/budget.xls"
    )
    expect run_command("find j 5@11 -s s")
      == prints("5@11 /Projects/Gemini\n  now at /Projects/Gemini")
    expect run_command("find j / -s s") == prints("0@13 /\n  now at /")
    expect run_command("find j /Apollo -s s") == refuses(3, "nothing is known as /Apollo")
    expect run_command("find j 3@4 -s s") == refuses(3, "nothing is known as 3@4")
    expect run_command("find j Apollo -s s").exit_code == 2
  })
}

test "find gives a lead when a gap hides what happened" with scenarios {
  expected = """
    2@1 /Payroll
      trail lost after entry 1 at /Payroll
      same number, but perhaps another item: 2@13 /Archive
    """
  with_example_snapshot(() => {
    write_journal([entry(1, :created, 2, 0, "Payroll")])
    expect run_command("find j /Payroll -s s") == prints(expected)
  })
}

const apollo_events = """
  1       created     #3       /Projects?/Apollo
  2       created     #4       /Projects?/Apollo/plan.txt
  gap     entries 3 to 5 are missing
  6       created     #5       /Projects/Apollo/budget.xls
  7       moved-from  #3       /Projects/Apollo
  8       moved-to    #3       /Archive/Apollo 2026
  9       changed     #4       /Archive/Apollo 2026/plan.txt
  10      deleted     #5       /Archive/Apollo 2026/budget.xls
  """

test "a folder's events follow it through a move, by either path or its id" with scenarios {
  folder = each("/Projects/Apollo", "'/Archive/Apollo 2026'", "3@1")
  with_example(() => {
    expect run_command("events j -s s --folder {folder}")
      == CommandResult { stdout: "{apollo_events}\n", stderr: crossing_warning(3) }
  })
}

test "a folder's events leave out the last owner of its number" with scenarios {
  expected = """
    gap     entries 3 to 5 are missing
    11      created     #5       /Projects/Gemini
    12      created     #6       /Projects/Gemini/notes.txt
    """
  with_example(() => {
    expect run_command("events j -s s -f /Projects/Gemini") == prints(expected)
  })
}

test "a path that two items had has to be narrowed to one" with scenarios {
  expected = """
    2 items have had that path, so choose one by its id:
    2@11 /Archive
      deleted at entry 11 from /Archive
    2@12 /Archive
      now at /Archive
    """
  with_no_files(() => {
    entries = [entry(11, :deleted, 2, 0, "Archive"), entry(12, :created, 2, 0, "Archive")]
    write_server(entries, 12, [(2, 0, "Archive")])
    expect run_command("events j -s s -f /Archive") == refuses(3, expected)
    expect run_command("events j -s s -f 2@11") == prints("11      deleted     #2       /Archive")
  })
}

test "a standalone journal works with every command, and needs no snapshot" with scenarios {
  with_example(() => {
    expect run_command("extract j /Projects/Apollo -s s -o apollo")
      == CommandResult { stdout: "wrote 7 events to apollo\n", stderr: crossing_warning(3) }
    expect run_command("events apollo")
      == CommandResult { stdout: "{apollo_events}\n", stderr: crossing_warning(3) }
    expect read_file_bytes("apollo") is some(saved) and not saved.contains("Gemini")

    plan = "/Projects/Apollo/plan.txt"
    expect run_command("find apollo {plan}") == run_command("find j {plan} -s s")
    expect run_command("extract apollo {plan} -o plan").exit_code == 0
    expect run_command("events plan").stdout == run_command("events j -s s -f {plan}").stdout

    expect run_command("events apollo -s s")
      == refuses(2, "apollo: a standalone journal takes no --snapshot")
    expect run_command("events j") == refuses(2, "j: a server's journal needs --snapshot")
  })
}

test "the root's standalone journal has everything" with scenarios {
  with_example(() => {
    expect run_command("extract j / -s s -o all") == prints("wrote 9 events to all")
    expect run_command("events all") == run_command("events j -s s")
  })
}

test "extract never replaces a file" with scenarios {
  with_example(() => {
    expect run_command("extract j / -s s -o j") == refuses(2, "j: it already exists")
    expect read_file_bytes("j") == example_journal
  })
}

test "whatever fails, a standalone journal is whole or absent" with scenarios {
  with_example(() => check_all_or_nothing("extract j / -s s -o out", reads: ["events out"]))
}

test "two commands at once act as if one ran after the other" with scenarios {
  other = each("extract j /Projects/Gemini -s s -o out", "events out")
  with_example(() => check_concurrent("extract j / -s s -o out", other))
}

test "a history that a gap cuts short says so, and has nothing from the other side" with scenarios {
  gap = "gap     entries 2 to 11 are missing\n"
  with_example_snapshot(() => {
    write_journal([entry(1, :created, 2, 0, "Payroll"), entry(12, :changed, 2, 0, "Archive")])
    expect run_command("events j -s s -f /Payroll") == CommandResult {
      stdout: "1       created     #2       /Payroll\n{gap}",
      stderr: "pathfinder: #2 can't be followed past entry 1\n",
    }

    expect run_command("events j -s s -f /Archive") == CommandResult {
      stdout: "{gap}12      changed     #2       /Archive\n",
      stderr: "pathfinder: #2 can't be followed back across the gap that ends at entry 11\n",
    }
  })
}

test "every command says when it takes a history across a gap" with scenarios {
  wanted = each("4@1", "4@9", "/r")
  command = each("find j {wanted}", "events j -f {wanted}", "extract j {wanted} -o out")
  warning = crossing_warning(4)
  with_no_files(() => {
    write_server([entry(1, :created, 4, 0, "r"), entry(9, :changed, 4, 0, "r")], 9, [(4, 0, "r")])
    done = run_command("{command} -s s")
    expect done.exit_code == 0 and done.stderr == warning

    expect run_command("extract j / -s s -o all") == prints("wrote 2 events to all")
    expect run_command("find all {wanted}").stderr == warning
  })
}

test "a list of items to choose from says which were followed across a gap" with scenarios {
  expected = """
    2 items have had that path, so choose one by its id:
    3@1 /r
      deleted at entry 1 from /r
    4@10 /r
      now at /r
    """
  with_no_files(() => {
    write_server([entry(1, :deleted, 3, 0, "r"), entry(2, :created, 4, 0, "r")], 9, [(4, 0, "r")])
    expect run_command("events j -s s -f /r")
      == CommandResult { exit_code: 3, stderr: "{crossing_warning(4)}pathfinder: {expected}\n" }
  })
}

test "a standalone journal follows an item that has left the folder" with scenarios {
  (action, fate) =
    each((journal.Action.changed, "now at"), (journal.Action.deleted, "deleted at entry 5 from"))
  var rows: List<Row> = [(1, 0, "Apollo"), (2, 0, "Users")]
  if action == :changed { rows.push((3, 2, "plan")) }
  with_no_files(() => {
    entries = [
      entry(1, :moved_from, 3, 1, "plan"),
      entry(2, :moved_to, 3, 2, "plan"),
      entry(3, :moved_from, 2, 0, "Home"),
      entry(4, :moved_to, 2, 0, "Users"),
      entry(5, action, 3, 2, "plan"),
    ]
    write_server(entries, 5, rows)
    expect run_command("extract j /Apollo -s s -o apollo") == prints("wrote 2 events to apollo")
    expect run_command("find apollo /Apollo/plan")
      == prints("3@1 /Apollo/plan\n  {fate} /Users/plan")
    expect run_command("find apollo /Home") == prints("2@1 /Home\n  now at /Users")
  })
}

// The first version of the program extracted this for /Projects/Apollo.
const first_version: [u8] = embed "../examples/first-version.journal"

test "a standalone journal from the first version can still be read" with scenarios {
  with_no_files(() => {
    write_file("old", first_version)
    expect run_command("events old") == prints(apollo_events)

    lack = "pathfinder: this standalone journal may lack events of #3, "
      + "since it's too old to say which folder it's for"
    expect run_command("events old -f /Projects/Apollo")
      == CommandResult { stdout: "{apollo_events}\n", stderr: "{crossing_warning(3)}{lack}\n" }
    expect run_command("extract old /Projects/Apollo -o out").exit_code == 2
  })
}

// A later version extracted this for the same folder, from the example with 7 damaged bytes added.
const uncounted: [u8] = embed "../examples/uncounted.journal"

test "a standalone journal that names its folder but counts no flaws can still be read"
    with scenarios {
  with_no_files(() => {
    write_file("old", uncounted)
    expect run_command("extract old /Projects/Apollo -o new").exit_code == 0
    expect run_command("events {each("old", "new")}")
      == CommandResult { stdout: "{apollo_events}\n", stderr: crossing_warning(3) }
  })
}

test "a standalone journal whose folder is forged to outlast the snapshot doesn't crash events"
    with scenarios {
  folder = History { item: 3, span: items.Span { first: 0, last: items.sequence_limit } }
  with_no_files(() => {
    write_file("forged", standalone.encode(Timeline { ..standalone.decode(uncounted), folder }))
    expect run_command("events forged")
      == CommandResult { stdout: "{apollo_events}\n", stderr: crossing_warning(3) }
  })
}

test "a folder that's moved from inside its own child is reported, and marked" with scenarios {
  with_example_snapshot(() => {
    write_journal([
      entry(11, :moved_from, 1, 5, "Projects"),
      entry(12, :moved_to, 1, 0, "Projects"),
    ])
    expect run_command("events j -s s") == CommandResult {
      exit_code: 1,
      stdout: "11      moved-from  #1       #1?/Gemini/Projects\n12      moved-to    #1       /Projects\n",
      stderr: "pathfinder: #5 would have been inside itself at entry 11\n",
    }
  })
}

test "half of a move is reported, unless a gap may hide the rest" with scenarios {
  with_example_snapshot(() => {
    other = entry(12, :changed, 2, 0, "Archive")
    write_journal([entry(11, :moved_from, 1, 0, "Projects"), other])
    done = run_command("events j -s s")
    expect done.exit_code == 1
    expect done.stderr
      == "pathfinder: entry 11 is only half of a move of #1, and no gap explains that\n"

    write_journal([entry(10, :moved_from, 1, 0, "Projects"), other])
    expect run_command("events j -s s").exit_code == 0
  })
}

test "an entry whose parent never existed is reported, and marked" with scenarios {
  with_example_snapshot(() => {
    write_journal([entry(12, :deleted, 8, 9, "a")])
    expect run_command("events j -s s") == CommandResult {
      exit_code: 1,
      stdout: "12      deleted     #8       #9?/a\n",
      stderr: "pathfinder: #8 would have been inside #9 at entry 12, when that was empty or didn't exist\n",
    }
  })
}

test "a file whose folder was deleted isn't put in the next owner of that number" with scenarios {
  lines = """
    1       created     #1       /old
    2       created     #2       /old/file
    3       deleted     #1       /old
    4       created     #1       /new
    5       changed     #2       #1?/file
    """
  stderr =
    "pathfinder: #2 would have been inside #1 at entry 3, when that was empty or didn't exist\n"
  with_no_files(() => {
    entries = [
      entry(1, :created, 1, 0, "old"),
      entry(2, :created, 2, 1, "file"),
      entry(3, :deleted, 1, 0, "old"),
      entry(4, :created, 1, 0, "new"),
      entry(5, :changed, 2, 1, "file"),
    ]
    write_server(entries, 5, [(1, 0, "new"), (2, 1, "file")])
    expect run_command("events j -s s")
      == CommandResult { exit_code: 1, stdout: "{lines}\n", stderr }
    expect run_command("events j -s s -f /new").stdout == "4       created     #1       /new\n"
    expect run_command("find j /old/file -s s")
      == CommandResult { exit_code: 1, stdout: "2@2 /old/file\n  now at #1?/file\n", stderr }

    expect run_command("extract j /old/file -s s -o out").exit_code == 1
    expect run_command("events out") == CommandResult {
      exit_code: 1,
      stdout: "{lines.lines()[1]}\n{lines.lines()[4]}\n",
      stderr: "pathfinder: the server's journal had 1 contradiction\n",
    }
  })
}

test "a standalone journal names what only the snapshot has in the folder" with scenarios {
  with_example_snapshot(() => {
    write_journal([])
    expect run_command("extract j /Archive -s s -o out") == prints("wrote 0 events to out")
    expect run_command("find out 4@13")
      == prints("4@13 /Archive/Apollo 2026/plan.txt\n  now at /Archive/Apollo 2026/plan.txt")
    expect run_command("find out /Projects") == refuses(3, "nothing is known as /Projects")
  })
}

test "an item that's created just after a gap has no tie to its number's last owner"
    with scenarios {
  with_no_files(() => {
    entries = [entry(1, :created, 2, 0, "Archive"), entry(12, :created, 2, 0, "Archive")]
    write_server(entries, 12, [(2, 0, "Archive")])
    expect run_command("find j 2@1 -s s")
      == prints("2@1 /Archive\n  trail lost after entry 1 at /Archive")
    expect run_command("events j -s s -f 2@12")
      == prints("gap     entries 2 to 11 are missing\n12      created     #2       /Archive")
  })
}

test "a standalone journal doesn't pass off part of a folder's events as all" with scenarios {
  lack = "this standalone journal may lack events of #1, which wasn't always inside its folder"
  with_example(() => {
    expect run_command("extract j /Projects/Gemini -s s -o gemini").exit_code == 0
    crossing = crossing_warning(1)
    expect run_command("events gemini -f /Projects") == CommandResult {
      stdout: run_command("events gemini").stdout,
      stderr: "{crossing}pathfinder: {lack}\n",
    }

    expect run_command("extract gemini /Projects -o out") == CommandResult {
      exit_code: 2,
      stderr: "{crossing}pathfinder: {lack}, so extract from the server's journal\n",
    }

    expect read_file_bytes("out") is none
  })
}

// Whether the first of these was the second, or beneath it, at every entry for which it existed.
fn was_always_inside(server: model.Server, item: model.Record, folder: model.Record) -> Bool {
  (inner, outer) = (item.identity(), folder.identity())
  server.records.all(record => {
    found = record.tree.first_where(each => each.identity == inner) else return true
    model.path_in(record.tree, found.number).any(each => each.identity == outer)
  })
}

test "whatever is chosen in a standalone journal, it gives all of its events or says so" (seed: u64)
    with scenarios {
  set_time_limit(120s)
  Trial { server, lost } = model.trials(seed)[0]
  records = server.kept(lost)
  folder = records.get(Int(seed % 8)) else return
  with_no_files(() => {
    write_journal(server.journal(lost))
    write_snapshot(server.snapshot())
    expect run_command("extract j {folder.id()} -s s -o small").exit_code == 0
    for index, record in records {
      ours = run_command("events small -f {record.id()}")
      if ours == refuses(3, "nothing is known as {record.id()}") { continue }

      is_partial = ours.stderr.contains("may lack events")
      if lost.is_empty() {
        expect is_partial == not was_always_inside(server, record, folder)
      }

      extracted = run_command("extract small {record.id()} -o out{index}")
      expect extracted.exit_code == if is_partial { 2 } else { 0 }
      if not is_partial {
        theirs = run_command("events j -s s -f {record.id()}")
        expect ours == theirs and run_command("events out{index}").stdout == theirs.stdout
      }
    }
  })
}

test "an item isn't guessed to have existed while its number was unused" with scenarios {
  with_no_files(() => {
    entries = [
      entry(1, :deleted, 3, 0, "old"),
      entry(2, :moved_from, 1, 0, "A"),
      entry(3, :moved_to, 1, 0, "B"),
    ]
    write_server(entries, 9, [(1, 0, "B"), (3, 1, "new")])
    wanted = each("/A/new", "3@2")
    expect run_command("find j {wanted} -s s") == refuses(3, "nothing is known as {wanted}")
    expect run_command("events j -s s -f /B/new") == CommandResult {
      stdout: "gap     entries 4 to 9 are missing\n",
      stderr: "pathfinder: #3 can't be followed back across the gap that ends at entry 9\n",
    }
  })
}

test "find gives its lead even if other gaps come before the number is seen again" with scenarios {
  with_example_snapshot(() => {
    write_journal([
      entry(1, :created, 2, 0, "Payroll"),
      entry(2, :created, 3, 2, "Apollo 2026"),
      entry(7, :changed, 1, 0, "Projects"),
    ])
    lead = "  same number, but perhaps another item:"
    expect run_command("find j /Payroll -s s")
      == prints("2@1 /Payroll\n  trail lost after entry 2 at /Payroll\n{lead} 2@13 /Archive")
    expect run_command("find j 3@2 -s s").stdout.ends_with("{lead} 3@13 /Archive/Apollo 2026\n")
  })
}

test "a standalone journal gives no lead past an owner that it leaves out" with scenarios {
  with_example_snapshot(() => {
    write_journal([
      entry(1, :created, 4, 2, "old"),
      entry(5, :deleted, 4, 1, "elsewhere"),
      entry(12, :changed, 4, 3, "plan.txt"),
    ])
    lost = "4@1 /Archive?/old\n  trail lost after entry 1 at /Archive?/old"
    expect run_command("find j 4@1 -s s")
      == prints("{lost}\n  same number, but perhaps another item: 4@5 /Projects?/elsewhere")
    expect run_command("extract j /Archive -s s -o out").exit_code == 0
    expect run_command("find out 4@1") == prints(lost)
  })
}

test "a standalone journal says that the server's had contradictions" with scenarios {
  with_no_files(() => {
    entries = [entry(1, :changed, 2, 1, "f"), entry(2, :created, 4, 1, "g")]
    write_server(entries, 2, [(1, 0, "Other"), (2, 1, "zzz")])
    expect run_command("extract j /Other -s s -o x").exit_code == 1
    expect run_command("events x") == CommandResult {
      exit_code: 1,
      stdout: "1       changed     #2       /Other/f\n2       created     #4       /Other/g\n",
      stderr: "pathfinder: the server's journal had 2 contradictions\n",
    }
  })
}

test "a standalone journal says that the server's was damaged, and so does one that's cut from it"
    with scenarios {
  stderr = "pathfinder: the server's journal had 7 damaged bytes\n"
  flawed = CommandResult { exit_code: 1, stderr }
  plan = "3@6 /Apollo/Sub/plan\n  now at /Apollo/Sub/plan\n"
  with_no_files(() => {
    write_server([], 5, [(1, 0, "Apollo"), (2, 1, "Sub"), (3, 2, "plan")])
    expect run_command("extract j /Apollo -s s -o sound") == prints("wrote 0 events to sound")
    expect run_command("find sound /Apollo/Sub/plan") == CommandResult { stdout: plan }

    write_file("j", "CHGJRNL1garbage")
    expect run_command("extract j /Apollo -s s -o x") == CommandResult {
      exit_code: 1,
      stdout: "wrote 0 events to x\n",
      stderr: "pathfinder: skipped 7 damaged bytes at offset 8\n",
    }

    expect run_command("events x") == flawed
    expect run_command("find x /Apollo/Sub/plan") == CommandResult { ..flawed, stdout: plan }
    expect run_command("extract x /Apollo/Sub -o y")
      == CommandResult { ..flawed, stdout: "wrote 0 events to y\n" }
    expect run_command("find y /Apollo/Sub/plan") == CommandResult { ..flawed, stdout: plan }
    expect run_command("find y /Gemini")
      == CommandResult { exit_code: 3, stderr: "{stderr}pathfinder: nothing is known as /Gemini\n" }
    expect run_command("extract y /Apollo/Sub -o x")
      == CommandResult { exit_code: 2, stderr: "{stderr}pathfinder: x: it already exists\n" }
  })
}

fn flaw_line(count: Int, noun: Str) -> Text {
  if count == 0 { return "" }
  "pathfinder: the server's journal had {count} {noun}{if count == 1 { "" } else { "s" }}\n"
}

test "whatever was wrong with the server's journal, each command on a standalone one says so first" (
  seed: u64,
) with scenarios {
  set_time_limit(120s)
  var rng = random.new(seed)
  trial = model.trials(seed)[0]
  entries = trial.true_or_falsified_journal(edit rng)
  chosen = rng.choice(entries) else return
  folder = "{chosen.item}@{chosen.at}"
  (leading, trailing) = (rng.below(2), rng.below(3))
  with_no_files(() => {
    var file = journal_file(entries)
    for _ in 0..leading { file.insert("CHGJRNL1".size, 0) }
    file.grow_by(trailing, 0)
    write_file("j", file)
    write_snapshot(trial.server.snapshot())
    source = run_command("events j -s s")
    contradictions = source.stderr.lines().count(line => not line.contains("skipped"))
    flaws =
      flaw_line(leading + trailing, "damaged byte") + flaw_line(contradictions, "contradiction")

    expect run_command("extract j {folder} -s s -o first").exit_code == source.exit_code
    expect run_command("extract first {folder} -o second").exit_code == source.exit_code
    for name in ["first", "second"] {
      commands: List<(Text, Int)> = [
        ("events {name}", source.exit_code),
        ("events {name} -f {folder}", source.exit_code),
        ("find {name} {folder}", source.exit_code),
        ("extract {name} {folder} -o {name}-again", source.exit_code),
        ("extract {name} {folder} -o j", 2),
        ("find {name} neither", 2),
        ("find {name} /nowhere", 3),
      ]
      for (command, exit_code) in commands {
        done = run_command(command)
        expect done.exit_code == exit_code
        expect done.stderr.strip_prefix(flaws) is some(rest) and not rest.contains("journal had")
      }
    }
  })
}

test "a standalone journal's events come with the warnings about its folder" with scenarios {
  warning = crossing_warning(1)
  lines = """
    1       changed     #2       /Public?/salaries
    gap     entries 2 to 8 are missing
    9       created     #3       /Public/menu
    """
  with_no_files(() => {
    entries = [entry(1, :changed, 2, 1, "salaries"), entry(9, :created, 3, 1, "menu")]
    write_server(entries, 9, [(1, 0, "Public"), (3, 1, "menu")])
    expect run_command("extract j /Public -s s -o x").stderr == warning
    expect run_command("events x") == CommandResult { stdout: "{lines}\n", stderr: warning }
    expect run_command("events x -f /Public") == run_command("events x")
    expect run_command("events x -f /Public/menu").stderr == ""
    expect run_command("events j -s s") == prints(lines)
  })
}

test "whatever is lost, a standalone journal's events come with each warning that extract gave" (
  seed: u64,
) with scenarios {
  set_time_limit(120s)
  var rng = random.new(seed)
  trial = model.trials(seed).first_where(each => not each.lost.is_empty()) else return
  entries = trial.true_or_falsified_journal(edit rng)
  with_no_files(() => {
    write_journal(entries)
    write_snapshot(trial.server.snapshot())
    for chosen in entries {
      id = "{chosen.item}@{chosen.at}"
      extracted = run_command("extract j {id} -s s -o out{chosen.at}")
      printed = run_command("events out{chosen.at}")
      expect printed.exit_code == extracted.exit_code
      expect printed.stderr.lines().filter(line => not line.contains("journal had"))
        == extracted.stderr.lines().filter(line => line.contains("followed"))
    }
  })
}

test "a standalone journal knows a file that left with its subfolder, but not one made since"
    with scenarios {
  with_no_files(() => {
    moves = [entry(1, :moved_from, 2, 1, "Sub"), entry(2, :moved_to, 2, 4, "Sub")]
    rows: List<Row> = [(1, 0, "Apollo"), (4, 0, "Archive"), (2, 4, "Sub"), (3, 2, "plan")]
    if each(false, true) {
      write_server(moves + [entry(3, :created, 5, 2, "secret")], 3, rows + [(5, 2, "secret")])
    } else {
      write_server(moves, 2, rows)
    }

    expect run_command("extract j /Apollo -s s -o x") == prints("wrote 2 events to x")
    expect run_command("find x /Apollo/Sub/plan")
      == prints("3@1 /Apollo/Sub/plan\n  now at /Archive/Sub/plan")
    expect run_command("events x") == prints(
      "1       moved-from  #2       /Apollo/Sub\n2       moved-to    #2       /Archive/Sub"
    )
    expect read_file_bytes("x") is some(saved) and not saved.contains("secret")
  })
}

test "a lost trail that ends in a guess says when the item was last certain" with scenarios {
  crossing = crossing_warning(2)
  lines = """
    2@5 /A?/f?
      trail lost after entry 10 at /A?/f?
      last certain at entry 1 as /A?/f
    """
  with_no_files(() => {
    others = [5, 10, 15].map(at => entry(at, :changed, 3, 0, "g"))
    write_server([entry(1, :changed, 2, 1, "f")] + others, 15, [(1, 0, "A"), (3, 0, "g")])
    expected = CommandResult { stdout: "{lines}\n", stderr: crossing }
    expect run_command("find j /A/f -s s") == expected
    expect run_command("extract j /A -s s -o x").exit_code == 0
    expect run_command("find x /A/f") == expected
  })
}

test "the last certain entry comes before a lead, and in a list of items to choose from"
    with scenarios {
  lost = """
    2@5 /f?
      trail lost after entry 5 at /f?
      last certain at entry 1 as /f
      same number, but perhaps another item: 2@9 /h
    """
  with_no_files(() => {
    entries = [
      entry(1, :changed, 2, 0, "f"),
      entry(5, :changed, 3, 0, "g"),
      entry(9, :moved_to, 2, 0, "h"),
      entry(10, :created, 4, 0, "f"),
    ]
    write_server(entries, 10, [(2, 0, "h"), (3, 0, "g"), (4, 0, "f")])
    both = "{lost}\n4@10 /f\n  now at /f\n"
    expect run_command("find j /f -s s").stdout == both
    expect run_command("events j -s s -f /f").stderr.ends_with("choose one by its id:\n{both}")
  })
}

test "an account has what left with a subfolder, and not the next owner of a number"
    with scenarios {
  left = "moved\t4@1\t/Apollo/Specs\tnow\t/Archive/Specs\n"
    + "moved\t6@1\t/Apollo/Specs/api\tnow\t/Archive/Specs/api\n"
    + "deleted\t7@1\t/Apollo/Specs/old\t5\t/Archive/Specs/old\n"
  plan = "deleted\t5@3\t/Apollo/plan\t3\t/Apollo/plan\n"
  with_no_files(() => {
    entries = [
      entry(1, :moved_from, 4, 2, "Specs"),
      entry(2, :moved_to, 4, 9, "Specs"),
      entry(3, :deleted, 5, 2, "plan"),
      entry(4, :deleted, 2, 0, "Apollo"),
      entry(5, :deleted, 7, 4, "old"),
      entry(6, :created, 5, 4, "new"),
    ]
    write_server(entries, 6, [(9, 0, "Archive"), (4, 9, "Specs"), (6, 4, "api"), (5, 4, "new")])
    expect run_command("account j /Apollo -s s")
      == prints("{left}{plan}4 items: 0 inside, 2 moved, 2 deleted, 0 lost; 0 doubtful")
    expect run_command("account j /Apollo -s s --since 2")
      == prints("{plan}1 item: 0 inside, 0 moved, 1 deleted, 0 lost; 0 doubtful")
    expect run_command("account j /Apollo -s s --since 5") == prints(no_items)
  })
}

const no_items = "0 items: 0 inside, 0 moved, 0 deleted, 0 lost; 0 doubtful"

test "an account marks what crosses a gap, unless that ends before --since" with scenarios {
  crossing = crossing_warning(1)
  g = "\t3@11\t/A/g\tnow\t/A/g\n"
  with_no_files(() => {
    others = [5, 10].map(at => entry(at, :changed, 3, 1, "g"))
    write_server([entry(1, :changed, 2, 1, "f")] + others, 10, [(1, 0, "A"), (3, 1, "g")])
    expect run_command("account j /A -s s") == CommandResult {
      stdout: "lost?\t2@5\t/A?/f?\t1\t/A?/f\ninside?{g}"
        + "2 items: 1 inside, 0 moved, 0 deleted, 1 lost; 2 doubtful\n",
      stderr: "{crossing}pathfinder: 2 gaps may hide other items\n",
    }

    expect run_command("account j /A -s s --since {each(6, 9)}") == CommandResult {
      stdout: "inside?{g}1 item: 1 inside, 0 moved, 0 deleted, 0 lost; 1 doubtful\n",
      stderr: "{crossing}pathfinder: 1 gap may hide other items\n",
    }

    expect run_command("account j /A -s s --since 10") == CommandResult {
      stdout: "inside{g}1 item: 1 inside, 0 moved, 0 deleted, 0 lost; 0 doubtful\n",
      stderr: crossing,
    }
  })
}

test "a gap before the folder was created doesn't count, though one after it was deleted does"
    with scenarios {
  rows = "moved\t2@7\t/New/f\tnow\t/f\n1 item: 0 inside, 1 moved, 0 deleted, 0 lost; 0 doubtful"
  with_no_files(() => {
    entries = [
      entry(1, :changed, 2, 0, "f"),
      entry(4, :created, 1, 0, "New"),
      entry(5, :moved_from, 2, 0, "f"),
      entry(6, :moved_to, 2, 1, "f"),
      entry(7, :moved_from, 2, 1, "f"),
      entry(8, :moved_to, 2, 0, "f"),
      entry(9, :deleted, 1, 0, "New"),
    ]
    write_server(entries, 9, [(2, 0, "f")])
    expect run_command("account j /New -s s") == prints(rows)

    write_server(entries, 10, [(2, 0, "f")])
    expect run_command("account j /New -s s") == CommandResult {
      stdout: "moved?\t2@7\t/New/f\tnow\t/f\n1 item: 0 inside, 1 moved, 0 deleted, 0 lost; 1 doubtful\n",
      stderr: "pathfinder: 1 gap may hide other items\n",
    }
  })
}

fn write_projects() {
  write_server([], 5, [
    (1, 0, "Projects"),
    (2, 1, "Apollo"),
    (3, 2, "Sub"),
    (4, 3, "plan"),
    (5, 2, "Sub 2"),
    (6, 2, "a\tb?"),
    (10, 2, "Z"),
    (9, 2, "Z"),
    (7, 1, "Gemini"),
  ])
}

fn apollo_account() -> Text {
  rows: List<(Number, Str)> = [
    (3, "Sub"),
    (5, "Sub 2"),
    (4, "Sub/plan"),
    (9, "Z"),
    (10, "Z"),
    (6, `a\u{9}b\u{3f}`),
  ]
  all_inside(rows.map(((number, name)) => (number, "/Projects/Apollo/{name}")))
}

test "an account's rows are escaped, and in order of their bytes and then their numbers"
    with scenarios {
  with_no_files(() => {
    write_projects()
    expect run_command("account j /Projects/Apollo -s s")
      == CommandResult { stdout: apollo_account() }
    expect run_command("account j /Projects/Gemini -s s --since 0") == prints(no_items)

    ambiguous = run_command("account j /Projects/Apollo/Z -s s")
    expect ambiguous.exit_code == 3
      and ambiguous.stdout == ""
      and ambiguous.stderr.contains("choose")
    expect run_command("account j /Apollo -s s") == refuses(3, "nothing is known as /Apollo")
  })
}

test "--since is a whole number from 0 up to the snapshot" with scenarios {
  with_no_files(() => {
    write_projects()
    expect run_command("account j 3@6 -s s --since 6")
      == CommandResult { stdout: all_inside([(4, "/Projects/Apollo/Sub/plan")]) }
    expect run_command("account j {each("/Projects/Apollo", "/Apollo")} -s s --since 7")
      == refuses(2, "--since can't be past the snapshot, which counts as entry 6")

    for wrong in ["-1", "1.5", "1e0", "0x1", "x", "''", "99999999999999999999"] {
      done = run_command("account j 3@6 -s s --since {wrong}")
      expect done.exit_code == 2 and done.stdout == ""
    }
  })
}

test "a standalone journal gives its folder's account, and refuses one that it may lack"
    with scenarios {
  damage = "pathfinder: the server's journal had 7 damaged bytes\n"
  lack = "pathfinder: this standalone journal may lack events of"
  with_no_files(() => {
    write_projects()
    write_file("j", "CHGJRNL1garbage")
    expect run_command("account j /Projects/Apollo -s s") == CommandResult {
      exit_code: 1,
      stdout: apollo_account(),
      stderr: "pathfinder: skipped 7 damaged bytes at offset 8\n",
    }

    expect run_command("extract j /Projects/Apollo -s s -o x").exit_code == 1
    expect run_command("account x /Projects/Apollo")
      == CommandResult { exit_code: 1, stdout: apollo_account(), stderr: damage }

    outside = each("/Projects", "/")
    refused = run_command("account x {outside}")
    expect refused.exit_code == 2 and refused.stderr.starts_with("{damage}{lack}")
    expect refused == run_command("extract x {outside} -o y")
  })
}

test "an older standalone journal gives an account only if it says which folder it's for"
    with scenarios {
  with_example(() => {
    write_file("old", uncounted)
    expect run_command("account old /Projects/Apollo")
      == run_command("account j /Projects/Apollo -s s")

    write_file("old", first_version)
    refused = run_command("account old /Projects/Apollo")
    expect refused.exit_code == 2 and refused == run_command("extract old /Projects/Apollo -o out")
  })
}

test "--relative shortens the folder's path wherever it was, but no place outside" with scenarios {
  left = "moved\t4@4\t./Specs\tnow\t/Specs\n"
    + "moved\t6@4\t./Specs/api\tnow\t/Specs/api\n"
    + "deleted\t8@4\t./Specs/draft\t6\t/Specs/draft\n"
  expected = prints(
    "deleted\t5@1\t./plan\t1\t./plan\n{left}inside\t7@7\t./notes\tnow\t./notes\n"
      + "5 items: 1 inside, 2 moved, 2 deleted, 0 lost; 0 doubtful"
  )
  with_no_files(() => {
    entries = [
      entry(1, :deleted, 5, 2, "plan"),
      entry(2, :moved_from, 2, 0, "Apollo"),
      entry(3, :moved_to, 2, 9, "Old"),
      entry(4, :moved_from, 4, 2, "Specs"),
      entry(5, :moved_to, 4, 0, "Specs"),
      entry(6, :deleted, 8, 4, "draft"),
    ]
    rows: List<Row> = [
      (9, 0, "Archive"),
      (2, 9, "Old"),
      (4, 0, "Specs"),
      (6, 4, "api"),
      (7, 2, "notes"),
    ]
    write_server(entries, 6, rows)
    folder = each("/Apollo", "/Archive/Old", "2@1")
    expect run_command("account j {folder} -s s --relative") == expected
    expect run_command("extract j {folder} -s s -o x").exit_code == 0
    expect run_command("account x {folder} --relative") == expected
  })
}

fn write_nested_apollo() {
  write_server([], 5, [
    (1, 0, "Projects"),
    (2, 1, "Apollo"),
    (3, 2, "Specs"),
    (4, 3, "api"),
    (5, 2, "Apollo"),
    (6, 5, "why?"),
    (7, 1, "Apollo 2"),
    (8, 2, ".git"),
  ])
}

fn nested_apollo_account() -> Text {
  all_inside([
    (8, "./.git"),
    (5, "./Apollo"),
    (6, `./Apollo/why\u{3f}`),
    (3, "./Specs"),
    (4, "./Specs/api"),
  ])
}

test "--relative works for any folder, with an id and with --since" with scenarios {
  everything = all_inside([
    (1, "./Projects"),
    (2, "./Projects/Apollo"),
    (7, "./Projects/Apollo 2"),
    (8, "./Projects/Apollo/.git"),
    (5, "./Projects/Apollo/Apollo"),
    (6, `./Projects/Apollo/Apollo/why\u{3f}`),
    (3, "./Projects/Apollo/Specs"),
    (4, "./Projects/Apollo/Specs/api"),
  ])
  with_no_files(() => {
    write_nested_apollo()
    expect run_command("account j /Projects/Apollo -s s --relative")
      == CommandResult { stdout: nested_apollo_account() }
    expect run_command("account j / -s s --relative") == CommandResult { stdout: everything }
    expect run_command("account j 3@6 --relative -s s --since 6")
      == CommandResult { stdout: all_inside([(4, "./api")]) }
    expect run_command("account j '/Projects/Apollo 2' -s s --relative") == prints(no_items)
  })
}

test "--relative works on a standalone journal, with its warning and exit code" with scenarios {
  stderr = "pathfinder: the server's journal had 7 damaged bytes\n"
  with_no_files(() => {
    write_nested_apollo()
    write_file("j", "CHGJRNL1garbage")
    expect run_command("extract j /Projects/Apollo -s s -o x") == CommandResult {
      exit_code: 1,
      stdout: "wrote 0 events to x\n",
      stderr: "pathfinder: skipped 7 damaged bytes at offset 8\n",
    }

    expect run_command("account x /Projects/Apollo --relative")
      == CommandResult { exit_code: 1, stdout: nested_apollo_account(), stderr }
    expect run_command("account x /Projects/Apollo/Apollo --relative")
      == CommandResult { exit_code: 1, stdout: all_inside([(6, `./why\u{3f}`)]), stderr }
  })
}

test "--relative takes no value, and only account takes it" with scenarios {
  with_example(() => {
    line = each(
      "events j -s s --relative",
      "find j /Projects -s s --relative",
      "extract j /Projects -s s -o x --relative",
      "account j /Projects -s s --relative=true",
    )
    done = run_command(line)
    expect done.exit_code == 2 and done.stdout == "" and done.stderr.contains("relative")
    expect read_file_bytes("x") is none
  })
}

test "--relative doesn't pass off a guess at the folder as certain" with scenarios {
  with_no_files(() => {
    // In the gap, #1 may have gone from /Payroll to /Public.
    write_server([entry(1, :deleted, 2, 1, "salaries")], 5, [(1, 0, "Public")])
    totals = "1 item: 0 inside, 0 moved, 1 deleted, 0 lost; 1 doubtful\n"
    full = run_command("account j /Public -s s")
    expect full.stdout == "deleted\t2@1\t/Public?/salaries\t1\t/Public?/salaries\n{totals}"
    expect run_command("account j /Public -s s --relative")
      == CommandResult { ..full, stdout: "deleted\t2@1\t.?/salaries\t1\t.?/salaries\n{totals}" }
  })
}

test "--relative marks a doubt above the folder, and leaves a lost trail in / alone"
    with scenarios {
  with_no_files(() => {
    entries = [entry(1, :deleted, 3, 2, "f"), entry(2, :deleted, 2, 1, "B")]
    row = "deleted\t3@1\t.?/f\t1\t.?/f\n1 item: 0 inside, 0 moved, 1 deleted, 0 lost; 1 doubtful\n"
    write_server(entries, 5, [(1, 0, "A")])
    expect run_command("account j 2@1 -s s --relative").stdout == row

    write_server(entries, 5, [])
    expect run_command("account j 2@1 -s s --relative").stdout == row
    expect run_command("account j / -s s --relative").stdout
      == "deleted\t3@1\t#1?/B/f\t1\t#1?/B/f\ndeleted\t2@2\t#1?/B\t2\t#1?/B\n"
        + "2 items: 0 inside, 0 moved, 2 deleted, 0 lost; 2 doubtful\n"
  })
}

test "--relative keeps the full path in another folder that has the same number and name"
    with scenarios {
  with_no_files(() => {
    entries = [
      entry(1, :moved_from, 2, 1, "f"),
      entry(2, :moved_to, 2, 0, "f"),
      entry(3, :deleted, 1, 0, "A"),
      entry(4, :created, 1, 0, "A"),
      entry(5, :moved_from, 2, 0, "f"),
      entry(6, :moved_to, 2, 1, "f"),
    ]
    write_server(entries, 6, [(1, 0, "A"), (2, 1, "f")])
    expect run_command("account j 1@1 -s s --relative") == prints(
      "moved\t2@1\t./f\tnow\t/A/f\n1 item: 0 inside, 1 moved, 0 deleted, 0 lost; 0 doubtful"
    )
  })
}

test "--relative shortens a last certain path from before --since" with scenarios {
  with_no_files(() => {
    others = [5, 10].map(at => entry(at, :changed, 1, 0, "A"))
    write_server([entry(1, :changed, 2, 1, "f")] + others, 10, [(1, 0, "A")])
    expect run_command("account j /A -s s --since 5 --relative").stdout
      == "lost\t2@5\t.?/f?\t1\t.?/f\n1 item: 0 inside, 0 moved, 0 deleted, 1 lost; 1 doubtful\n"
  })
}

test "a file that's safe in the snapshot isn't also lost, once for each earlier gap"
    with scenarios {
  expected = CommandResult {
    stdout: "inside?\t2@8\t/New\tnow\t/New\ninside?\t3@8\t/New/f\tnow\t/New/f\n"
      + "inside?\t1@8\t/log\tnow\t/log\n"
      + "3 items: 3 inside, 0 moved, 0 deleted, 0 lost; 3 doubtful\n",
    stderr: "pathfinder: 3 gaps may hide other items\n",
  }

  with_no_files(() => {
    entries = [1, 3, 5].map(at => entry(at, :changed, 1, 0, "log"))
    write_server(entries + [entry(6, :created, 2, 0, "New")], 7, [
      (1, 0, "log"),
      (2, 0, "New"),
      (3, 2, "f"),
    ])
    expect run_command("account j / -s s") == expected
    expect run_command("extract j / -s s -o x").exit_code == 0
    expect run_command("account x /") == expected
    expect run_command("find j 3@1 -s s").stdout.starts_with("3@1 #2?/f?\n  trail lost")
  })
}

test "a folder that's renamed in a gap loses only what was seen in it before" with scenarios {
  with_no_files(() => {
    entries = [
      entry(1, :changed, 1, 0, "Old"),
      entry(2, :changed, 2, 1, "Sub"),
      entry(3, :changed, 3, 2, "seen"),
    ]
    write_server(entries, 5, [(1, 0, "New"), (2, 1, "Sub"), (3, 2, "seen"), (4, 2, "unseen")])
    expect run_command("account j /Old -s s").stdout
      == "lost\t2@3\t/Old/Sub\t3\t/Old/Sub\nlost\t3@3\t/Old/Sub/seen\t3\t/Old/Sub/seen\n"
        + "2 items: 0 inside, 0 moved, 0 deleted, 2 lost; 0 doubtful\n"
  })
}

fn nothing_before(entry: Int) -> Text {
  "pathfinder: the journal has nothing before entry {entry}\n"
}

test "--since says that the journal starts later, as the last warning" with scenarios {
  with_no_files(() => {
    write_server([entry(500, :deleted, 2, 1, "f")], 500, [(1, 0, "A")])
    whole = prints(
      "deleted\t2@500\t/A/f\t500\t/A/f\n1 item: 0 inside, 0 moved, 1 deleted, 0 lost; 0 doubtful"
    )
    for since in [1, 100, 499] {
      expect run_command("account j /A -s s --since {since}")
        == CommandResult { ..whole, stderr: nothing_before(500) }
    }

    for since in [0, 500] {
      expect run_command("account j /A -s s --since {since}") == whole
    }

    write_server([entry(1500, :deleted, 2, 1, "f")], 1501, [(1, 0, "A")])
    expect run_command("account j /A -s s --since 100").stderr
      .ends_with("pathfinder: 1 gap may hide other items\n{nothing_before(1500)}")
  })
}

test "with no entry, the journal starts at the snapshot, and so do those that are cut from it"
    with scenarios {
  (sub, f) = ("inside\t2@501\t/A/Sub\tnow\t/A/Sub\n", "inside\t3@501\t/A/Sub/f\tnow\t/A/Sub/f\n")
  rest = "0 moved, 0 deleted, 0 lost; 0 doubtful"
  stderr = nothing_before(501)
  late = CommandResult { stdout: "{sub}{f}2 items: 2 inside, {rest}\n", stderr }
  with_no_files(() => {
    write_server([], 500, [(1, 0, "A"), (2, 1, "Sub"), (3, 2, "f"), (4, 0, "log")])
    expect run_command("account j /A -s s --since 100") == late
    expect run_command("account j /A -s s --since 500 --relative")
      == CommandResult { stdout: late.stdout.replace("/A", "."), stderr }
    expect run_command("account j / -s s --since 501") == prints(
      "inside\t1@501\t/A\tnow\t/A\n{sub}{f}inside\t4@501\t/log\tnow\t/log\n4 items: 4 inside, {rest}"
    )

    expect run_command("extract j /A -s s -o x") == prints("wrote 0 events to x")
    expect run_command("account x /A --since 100") == late
    expect run_command("extract x /A/Sub -o y") == prints("wrote 0 events to y")
    expect run_command("account y /A/Sub --since 1")
      == CommandResult { stdout: "{f}1 item: 1 inside, {rest}\n", stderr }

    write_file("j", "CHGJRNL1garbage")
    expect run_command("account j /A -s s --since 100") == CommandResult {
      exit_code: 1,
      stdout: late.stdout,
      stderr: "pathfinder: skipped 7 damaged bytes at offset 8\n{stderr}",
    }
  })
}

test "whatever is lost, an account warns if any entry since --since is missing" (seed: u64)
    with scenarios {
  set_time_limit(120s)
  var rng = random.new(seed)
  Trial { server, lost } = model.trials(seed)[0]
  kept = server.journal(lost)
  entries = kept[rng.below(kept.size + 1)..]
  end = server.snapshot().time()
  start = entries.first()?.at else end
  folder = rng.choice(entries).map(chosen => "{chosen.item}@{chosen.at}") else "/"
  with_no_files(() => {
    write_journal(entries)
    write_snapshot(server.snapshot())
    expect run_command("extract j {folder} -s s -o first").exit_code == 0
    expect run_command("extract first {folder} -o second").exit_code == 0
    for since in [0, start - 1, start, rng.between(1, end)] {
      if since > 0 {
        is_missing = (end - since) != entries.count(each => each.at >= since)
        expect (run_command("account j / -s s --since {since}").stderr != "") == is_missing
      }

      source = run_command("account j {folder} -s s --since {since}")
      expect source.stderr.ends_with(nothing_before(start)) == (0 < since < start)
      for name in ["first", "second"] {
        expect run_command("account {name} {folder} --since {since}") == source
      }
    }
  })
}

// A version that counted flaws extracted this from the same input as `uncounted`.
const startless: [u8] = embed "../examples/startless.journal"

test "a standalone journal that doesn't say where the server's starts can still be read"
    with scenarios {
  with_example(() => {
    write_file("old", startless)
    expect run_command("extract old /Projects/Apollo -o new").exit_code == 1
    source = run_command("account j /Projects/Apollo -s s --since 1")
    stderr = "pathfinder: the server's journal had 7 damaged bytes\n{source.stderr}"
    expect run_command("account {each("old", "new")} /Projects/Apollo --since 1")
      == CommandResult { ..source, exit_code: 1, stderr }
  })
}

test "a path is given without escapes, and has to match exactly" with scenarios {
  why = `/Projects/why\u{3f}`
  resume = `/Projects/a\u{5c}b/Résumé`
  with_no_files(() => {
    write_server([], 5, [
      (1, 0, "Projects"),
      (2, 1, `a\b`),
      (3, 1, "why?"),
      (4, 1, "why?"),
      (5, 2, "Résumé"),
    ])
    expect run_command("find j '/Projects/why?' -s s")
      == prints("3@6 {why}\n  now at {why}\n4@6 {why}\n  now at {why}")
    expect run_command("find j 5@6 -s s") == prints("5@6 {resume}\n  now at {resume}")
    expect run_command("find j /projects -s s") == refuses(3, "nothing is known as /projects")
    expect run_command("find j Projects -s s") == refuses(
      2,
      "expected a path such as /Projects/Apollo or an id such as 3@7, but got Projects",
    )
  })
}

test "extract doesn't replace the snapshot" with scenarios {
  with_no_files(() => {
    write_server([], 5, [(1, 0, "Projects")])
    before = read_file_bytes("s")
    expect run_command("extract j /Projects -s s -o s") == refuses(2, "s: it already exists")
    expect read_file_bytes("s") == before
  })
}

test "a snapshot whose folders run in a circle is refused" with scenarios {
  with_no_files(() => {
    write_server([], 5, [(1, 2, "a"), (2, 1, "b")])
    expect run_command("events j -s s") == refuses(
      2,
      "s: item 1 isn't beneath the root: a folder above it is missing, or is inside itself",
    )
  })
}

test "a server's journal is refused if its first 8 bytes are damaged" with scenarios {
  with_no_files(() => {
    write_server([], 5, [(1, 0, "Projects")])
    write_file("j", "XHGJRNL1")
    expect run_command("events j -s s") == refuses(2, "j: this isn't a change journal")
  })
}

test "a damaged standalone journal is refused" with scenarios {
  with_no_files(() => {
    write_file("x", "FOLDJRN1garbage")
    expect run_command("account x /Projects")
      == refuses(2, "x: this standalone journal is damaged, so extract it again")
  })
}
