// What every command does with a server's files that are flawed or can't be used.
import server/scenarios { CommandResult, run_command, write_file }
import ../main {
  prints, refuses, with_example, with_example_snapshot, with_no_files, write_journal, write_server,
  write_snapshot,
}
import ../samples { entry, journal_file, snapshot_of }

test "input that can't be used is refused" with scenarios {
  with_example(() => {
    expect run_command("events x -s s") == refuses(2, "x: no such file or folder")
    expect run_command("events s -s s") == refuses(2, "s: this isn't a change journal")
    write_snapshot(snapshot_of(11, []))
    expect run_command("events j -s s")
      == refuses(2, "s: the snapshot was taken at entry 11, but the journal goes on to 12")
    write_snapshot(snapshot_of(12, [(1, 0, "")]))
    expect run_command("events j -s s") == refuses(2, "s: item 1 has an invalid name")
  })
}

test "a snapshot whose folders run in a circle is refused" with scenarios {
  with_no_files(() => {
    write_server([], 5, [(1, 2, "a"), (2, 1, "b")])
    expect run_command("events j -s s") == refuses(
      2,
      "s: item 1 isn't beneath the root: a folder above it is missing, or is inside itself",
    )
  })
}

test "a server's journal is refused if its first 8 bytes are damaged" with scenarios {
  with_no_files(() => {
    write_server([], 5, [(1, 0, "Projects")])
    write_file("j", "XHGJRNL1")
    expect run_command("events j -s s") == refuses(2, "j: this isn't a change journal")
  })
}

test "damage is reported, and leaves a gap" with scenarios {
  with_example_snapshot(() => {
    file = journal_file([entry(11, :changed, 8, 9, "a"), entry(12, :deleted, 8, 9, "a")])
    write_file("j", file[..file.size - 1])
    expect run_command("events j -s s") == CommandResult {
      exit_code: 1,
      stdout: "11      changed     #8       #9?/a\ngap     entry 12 is missing\n",
      stderr: "pathfinder: skipped 32 damaged bytes at offset 41\n",
    }
  })
}

test "a snapshot that contradicts the journal is reported, and marked" with scenarios {
  with_example_snapshot(() => {
    write_journal([entry(11, :changed, 2, 0, "Attic"), entry(12, :deleted, 8, 2, "a")])
    expect run_command("events j -s s") == CommandResult {
      exit_code: 1,
      stdout: "11      changed     #2       /Attic\n12      deleted     #8       #2?/a\n",
      stderr: "pathfinder: no entry or gap explains what became of #2 after entry 11\n",
    }
  })
}

test "a folder that's moved from inside its own child is reported, and marked" with scenarios {
  with_example_snapshot(() => {
    write_journal([
      entry(11, :moved_from, 1, 5, "Projects"),
      entry(12, :moved_to, 1, 0, "Projects"),
    ])
    expect run_command("events j -s s") == CommandResult {
      exit_code: 1,
      stdout: "11      moved-from  #1       #1?/Gemini/Projects\n12      moved-to    #1       /Projects\n",
      stderr: "pathfinder: #5 would have been inside itself at entry 11\n",
    }
  })
}

test "half of a move is reported, unless a gap may hide the rest" with scenarios {
  with_example_snapshot(() => {
    other = entry(12, :changed, 2, 0, "Archive")
    write_journal([entry(11, :moved_from, 1, 0, "Projects"), other])
    done = run_command("events j -s s")
    expect done.exit_code == 1
    expect done.stderr
      == "pathfinder: entry 11 is only half of a move of #1, and no gap explains that\n"

    write_journal([entry(10, :moved_from, 1, 0, "Projects"), other])
    expect run_command("events j -s s").exit_code == 0
  })
}

test "a snapshot between the halves of a move has to have the old place" with scenarios {
  with_no_files(() => {
    half = [entry(1, :moved_from, 1, 0, "A")]
    write_server(half, 1, [(1, 0, "A")])
    expect run_command("events j -s s") == prints("1       moved-from  #1       /A")

    write_server(half, 1, [(1, 0, "B")])
    expect run_command("events j -s s") == CommandResult {
      exit_code: 1,
      stdout: "1       moved-from  #1       /A\n",
      stderr: "pathfinder: no entry or gap explains what became of #1 after entry 1\n",
    }
  })
}

test "an entry whose parent never existed is reported, and marked" with scenarios {
  with_example_snapshot(() => {
    write_journal([entry(12, :deleted, 8, 9, "a")])
    expect run_command("events j -s s") == CommandResult {
      exit_code: 1,
      stdout: "12      deleted     #8       #9?/a\n",
      stderr: "pathfinder: #8 would have been inside #9 at entry 12, when that was empty or didn't exist\n",
    }
  })
}

test "a file whose folder was deleted isn't put in the next owner of that number" with scenarios {
  lines = """
    1       created     #1       /old
    2       created     #2       /old/file
    3       deleted     #1       /old
    4       created     #1       /new
    5       changed     #2       #1?/file
    """
  stderr =
    "pathfinder: #2 would have been inside #1 at entry 3, when that was empty or didn't exist\n"
  with_no_files(() => {
    entries = [
      entry(1, :created, 1, 0, "old"),
      entry(2, :created, 2, 1, "file"),
      entry(3, :deleted, 1, 0, "old"),
      entry(4, :created, 1, 0, "new"),
      entry(5, :changed, 2, 1, "file"),
    ]
    write_server(entries, 5, [(1, 0, "new"), (2, 1, "file")])
    expect run_command("events j -s s")
      == CommandResult { exit_code: 1, stdout: "{lines}\n", stderr }
    expect run_command("events j -s s -f /new").stdout == "4       created     #1       /new\n"
    expect run_command("find j /old/file -s s")
      == CommandResult { exit_code: 1, stdout: "2@2 /old/file\n  now at #1?/file\n", stderr }

    expect run_command("extract j /old/file -s s -o out").exit_code == 1
    expect run_command("events out") == CommandResult {
      exit_code: 1,
      stdout: "{lines.lines()[1]}\n{lines.lines()[4]}\n",
      stderr: "pathfinder: the server's journal had 1 contradiction\n",
    }
  })
}
