// `extract`: how it writes a standalone journal, and what it puts in one.
import server/scenarios { check_all_or_nothing, check_concurrent, read_file_bytes, run_command }
import ../journal
import ../main {
  example_journal, prints, refuses, with_example, with_example_snapshot, with_no_files,
  write_journal, write_server,
}
import ../samples { Row, entry }

test "extract never replaces a file" with scenarios {
  with_example(() => {
    expect run_command("extract j / -s s -o j") == refuses(2, "j: it already exists")
    expect read_file_bytes("j") == example_journal
  })
}

test "extract doesn't replace the snapshot" with scenarios {
  with_no_files(() => {
    write_server([], 5, [(1, 0, "Projects")])
    before = read_file_bytes("s")
    expect run_command("extract j /Projects -s s -o s") == refuses(2, "s: it already exists")
    expect read_file_bytes("s") == before
  })
}

test "whatever fails, a standalone journal is whole or absent" with scenarios {
  with_example(() => check_all_or_nothing("extract j / -s s -o out", reads: ["events out"]))
}

test "two commands at once act as if one ran after the other" with scenarios {
  other = each("extract j /Projects/Gemini -s s -o out", "events out")
  with_example(() => check_concurrent("extract j / -s s -o out", other))
}

test "the root's standalone journal has everything" with scenarios {
  with_example(() => {
    expect run_command("extract j / -s s -o all") == prints("wrote 9 events to all")
    expect run_command("events all") == run_command("events j -s s")
  })
}

test "a standalone journal names what only the snapshot has in the folder" with scenarios {
  with_example_snapshot(() => {
    write_journal([])
    expect run_command("extract j /Archive -s s -o out") == prints("wrote 0 events to out")
    expect run_command("find out 4@13")
      == prints("4@13 /Archive/Apollo 2026/plan.txt\n  now at /Archive/Apollo 2026/plan.txt")
    expect run_command("find out /Projects") == refuses(3, "nothing is known as /Projects")
  })
}

test "a standalone journal follows an item that has left the folder" with scenarios {
  (action, fate) =
    each((journal.Action.changed, "now at"), (journal.Action.deleted, "deleted at entry 5 from"))
  var rows: List<Row> = [(1, 0, "Apollo"), (2, 0, "Users")]
  if action == :changed { rows.push((3, 2, "plan")) }
  with_no_files(() => {
    entries = [
      entry(1, :moved_from, 3, 1, "plan"),
      entry(2, :moved_to, 3, 2, "plan"),
      entry(3, :moved_from, 2, 0, "Home"),
      entry(4, :moved_to, 2, 0, "Users"),
      entry(5, action, 3, 2, "plan"),
    ]
    write_server(entries, 5, rows)
    expect run_command("extract j /Apollo -s s -o apollo") == prints("wrote 2 events to apollo")
    expect run_command("find apollo /Apollo/plan")
      == prints("3@1 /Apollo/plan\n  {fate} /Users/plan")
    expect run_command("find apollo /Home") == prints("2@1 /Home\n  now at /Users")
  })
}

test "a standalone journal knows a file that left with its subfolder, but not one made since"
    with scenarios {
  with_no_files(() => {
    moves = [entry(1, :moved_from, 2, 1, "Sub"), entry(2, :moved_to, 2, 4, "Sub")]
    rows: List<Row> = [(1, 0, "Apollo"), (4, 0, "Archive"), (2, 4, "Sub"), (3, 2, "plan")]
    if each(false, true) {
      write_server(moves + [entry(3, :created, 5, 2, "secret")], 3, rows + [(5, 2, "secret")])
    } else {
      write_server(moves, 2, rows)
    }

    expect run_command("extract j /Apollo -s s -o x") == prints("wrote 2 events to x")
    expect run_command("find x /Apollo/Sub/plan")
      == prints("3@1 /Apollo/Sub/plan\n  now at /Archive/Sub/plan")
    expect run_command("events x") == prints(
      "1       moved-from  #2       /Apollo/Sub\n2       moved-to    #2       /Archive/Sub"
    )
    expect read_file_bytes("x") is some(saved) and not saved.contains("secret")
  })
}

test "a standalone journal gives no lead past an owner that it leaves out" with scenarios {
  with_example_snapshot(() => {
    write_journal([
      entry(1, :created, 4, 2, "old"),
      entry(5, :deleted, 4, 1, "elsewhere"),
      entry(12, :changed, 4, 3, "plan.txt"),
    ])
    lost = "4@1 /Archive?/old\n  trail lost after entry 1 at /Archive?/old"
    expect run_command("find j 4@1 -s s")
      == prints("{lost}\n  same number, but perhaps another item: 4@5 /Projects?/elsewhere")
    expect run_command("extract j /Archive -s s -o out").exit_code == 0
    expect run_command("find out 4@1") == prints(lost)
  })
}

test "entries in a subfolder that's renamed in a gap may be in no folder but the root"
    with scenarios {
  with_no_files(() => {
    entries = [
      entry(1, :changed, 2, 1, "Old"),
      entry(3, :created, 3, 2, "f"),
      entry(4, :deleted, 3, 2, "f"),
    ]
    write_server(entries, 5, [(1, 0, "A"), (2, 1, "New")])
    expect run_command("extract j /A -s s -o x").stdout == "wrote 1 event to x\n"
    expect not run_command("account j /A -s s").stdout.contains("/f")
    expect run_command("account j / -s s").stdout.contains("deleted\t3@4\t#2?/f\t4\t#2?/f\n")
    expect run_command("events j -s s").stdout.contains("3       created     #3       #2?/f\n")
  })
}
