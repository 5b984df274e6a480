// `events`, and choosing a folder, which `extract` and `account` do in the same way.
import server/scenarios { CommandResult, run_command }
import ../main {
  apollo_events, crossing_warning, prints, refuses, with_example, with_example_snapshot,
  with_no_files, write_journal, write_server,
}
import ../samples { entry }

test "events prints each path as it was at the time" with scenarios {
  expected = """
    1       created     #3       /Projects?/Apollo
    2       created     #4       /Projects?/Apollo/plan.txt
    gap     entries 3 to 5 are missing
    6       created     #5       /Projects/Apollo/budget.xls
    7       moved-from  #3       /Projects/Apollo
    8       moved-to    #3       /Archive/Apollo 2026
    9       changed     #4       /Archive/Apollo 2026/plan.txt
    10      deleted     #5       /Archive/Apollo 2026/budget.xls
    11      created     #5       /Projects/Gemini
    12      created     #6       /Projects/Gemini/notes.txt
    """
  with_example(() => { expect run_command("events j -s s") == prints(expected) })
}

test "a folder's events follow it through a move, by either path or its id" with scenarios {
  folder = each("/Projects/Apollo", "'/Archive/Apollo 2026'", "3@1")
  with_example(() => {
    expect run_command("events j -s s --folder {folder}")
      == CommandResult { stdout: "{apollo_events}\n", stderr: crossing_warning(3) }
  })
}

test "a folder's events leave out the last owner of its number" with scenarios {
  expected = """
    gap     entries 3 to 5 are missing
    11      created     #5       /Projects/Gemini
    12      created     #6       /Projects/Gemini/notes.txt
    """
  with_example(() => {
    expect run_command("events j -s s -f /Projects/Gemini") == prints(expected)
  })
}

test "a path that two items had has to be narrowed to one" with scenarios {
  expected = """
    2 items have had that path, so choose one by its id:
    2@11 /Archive
      deleted at entry 11 from /Archive
    2@12 /Archive
      now at /Archive
    """
  with_no_files(() => {
    entries = [entry(11, :deleted, 2, 0, "Archive"), entry(12, :created, 2, 0, "Archive")]
    write_server(entries, 12, [(2, 0, "Archive")])
    expect run_command("events j -s s -f /Archive") == refuses(3, expected)
    expect run_command("events j -s s -f 2@11") == prints("11      deleted     #2       /Archive")
  })
}

test "a list of items to choose from says which were followed across a gap" with scenarios {
  expected = """
    2 items have had that path, so choose one by its id:
    3@1 /r
      deleted at entry 1 from /r
    4@10 /r
      now at /r
    """
  with_no_files(() => {
    write_server([entry(1, :deleted, 3, 0, "r"), entry(2, :created, 4, 0, "r")], 9, [(4, 0, "r")])
    expect run_command("events j -s s -f /r")
      == CommandResult { exit_code: 3, stderr: "{crossing_warning(4)}pathfinder: {expected}\n" }
  })
}

test "a history that a gap cuts short says so, and has nothing from the other side" with scenarios {
  gap = "gap     entries 2 to 11 are missing\n"
  with_example_snapshot(() => {
    write_journal([entry(1, :created, 2, 0, "Payroll"), entry(12, :changed, 2, 0, "Archive")])
    expect run_command("events j -s s -f /Payroll") == CommandResult {
      stdout: "1       created     #2       /Payroll\n{gap}",
      stderr: "pathfinder: #2 can't be followed past entry 1\n",
    }

    expect run_command("events j -s s -f /Archive") == CommandResult {
      stdout: "{gap}12      changed     #2       /Archive\n",
      stderr: "pathfinder: #2 can't be followed back across the gap that ends at entry 11\n",
    }
  })
}

test "every command says when it takes a history across a gap" with scenarios {
  wanted = each("4@1", "4@9", "/r")
  command = each("find j {wanted}", "events j -f {wanted}", "extract j {wanted} -o out")
  warning = crossing_warning(4)
  with_no_files(() => {
    write_server([entry(1, :created, 4, 0, "r"), entry(9, :changed, 4, 0, "r")], 9, [(4, 0, "r")])
    done = run_command("{command} -s s")
    expect done.exit_code == 0 and done.stderr == warning

    expect run_command("extract j / -s s -o all") == prints("wrote 2 events to all")
    expect run_command("find all {wanted}").stderr == warning
  })
}
