// `find`, on the server's journal.
import server/scenarios { CommandResult, run_command }
import ../main {
  crossing_warning, prints, refuses, with_example, with_example_snapshot, with_no_files,
  write_journal, write_server,
}
import ../samples { entry }

test "find says where an item went" with scenarios {
  with_example(() => {
    expect run_command("find j /Projects/Apollo -s s") == CommandResult {
      stdout: "3@6 /Projects/Apollo\n  now at /Archive/Apollo 2026\n",
      stderr: crossing_warning(3),
    }

    expect run_command("find j /Projects/Apollo/budget.xls -s s") == prints(
      "5@6 /Projects/Apollo/budget.xls\n  deleted at entry 10 from /Archive/Apollo 2026/budget.xls"
    )
    expect run_command("find j 5@11 -s s")
      == prints("5@11 /Projects/Gemini\n  now at /Projects/Gemini")
    expect run_command("find j / -s s") == prints("0@13 /\n  now at /")
    expect run_command("find j /Apollo -s s") == refuses(3, "nothing is known as /Apollo")
    expect run_command("find j 3@4 -s s") == refuses(3, "nothing is known as 3@4")
    expect run_command("find j Apollo -s s").exit_code == 2
  })
}

test "a path is given without escapes, and has to match exactly" with scenarios {
  why = `/Projects/why\u{3f}`
  resume = `/Projects/a\u{5c}b/Résumé`
  with_no_files(() => {
    write_server([], 5, [
      (1, 0, "Projects"),
      (2, 1, `a\b`),
      (3, 1, "why?"),
      (4, 1, "why?"),
      (5, 2, "Résumé"),
    ])
    expect run_command("find j '/Projects/why?' -s s")
      == prints("3@6 {why}\n  now at {why}\n4@6 {why}\n  now at {why}")
    expect run_command("find j 5@6 -s s") == prints("5@6 {resume}\n  now at {resume}")
    expect run_command("find j /projects -s s") == refuses(3, "nothing is known as /projects")
    expect run_command("find j Projects -s s") == refuses(
      2,
      "expected a path such as /Projects/Apollo or an id such as 3@7, but got Projects",
    )
  })
}

test "a name that can't be given in a path is found by its id" with scenarios {
  (name, shown) = each(("\u{10fe80}", `\u{10fe80}`), ("\u{10feff}", `\u{10feff}`))
  with_no_files(() => {
    write_server([], 0, [(1, 0, name)])
    expect run_command("find j 1@1 -s s") == prints("1@1 /{shown}\n  now at /{shown}")
  })
}

test "find gives a lead when a gap hides what happened" with scenarios {
  expected = """
    2@1 /Payroll
      trail lost after entry 1 at /Payroll
      same number, but perhaps another item: 2@13 /Archive
    """
  with_example_snapshot(() => {
    write_journal([entry(1, :created, 2, 0, "Payroll")])
    expect run_command("find j /Payroll -s s") == prints(expected)
  })
}

test "find gives its lead even if other gaps come before the number is seen again" with scenarios {
  with_example_snapshot(() => {
    write_journal([
      entry(1, :created, 2, 0, "Payroll"),
      entry(2, :created, 3, 2, "Apollo 2026"),
      entry(7, :changed, 1, 0, "Projects"),
    ])
    lead = "  same number, but perhaps another item:"
    expect run_command("find j /Payroll -s s")
      == prints("2@1 /Payroll\n  trail lost after entry 2 at /Payroll\n{lead} 2@13 /Archive")
    expect run_command("find j 3@2 -s s").stdout.ends_with("{lead} 3@13 /Archive/Apollo 2026\n")
  })
}

test "a lost trail that ends in a guess says when the item was last certain" with scenarios {
  crossing = crossing_warning(2)
  lines = """
    2@5 /A?/f?
      trail lost after entry 10 at /A?/f?
      last certain at entry 1 as /A?/f
    """
  with_no_files(() => {
    others = [5, 10, 15].map(at => entry(at, :changed, 3, 0, "g"))
    write_server([entry(1, :changed, 2, 1, "f")] + others, 15, [(1, 0, "A"), (3, 0, "g")])
    expected = CommandResult { stdout: "{lines}\n", stderr: crossing }
    expect run_command("find j /A/f -s s") == expected
    expect run_command("extract j /A -s s -o x").exit_code == 0
    expect run_command("find x /A/f") == expected
  })
}

test "the last certain entry comes before a lead, and in a list of items to choose from"
    with scenarios {
  lost = """
    2@5 /f?
      trail lost after entry 5 at /f?
      last certain at entry 1 as /f
      same number, but perhaps another item: 2@9 /h
    """
  with_no_files(() => {
    entries = [
      entry(1, :changed, 2, 0, "f"),
      entry(5, :changed, 3, 0, "g"),
      entry(9, :moved_to, 2, 0, "h"),
      entry(10, :created, 4, 0, "f"),
    ]
    write_server(entries, 10, [(2, 0, "h"), (3, 0, "g"), (4, 0, "f")])
    both = "{lost}\n4@10 /f\n  now at /f\n"
    expect run_command("find j /f -s s").stdout == both
    expect run_command("events j -s s -f /f").stderr.ends_with("choose one by its id:\n{both}")
  })
}

test "an item that's created just after a gap has no tie to its number's last owner"
    with scenarios {
  with_no_files(() => {
    entries = [entry(1, :created, 2, 0, "Archive"), entry(12, :created, 2, 0, "Archive")]
    write_server(entries, 12, [(2, 0, "Archive")])
    expect run_command("find j 2@1 -s s")
      == prints("2@1 /Archive\n  trail lost after entry 1 at /Archive")
    expect run_command("events j -s s -f 2@12")
      == prints("gap     entries 2 to 11 are missing\n12      created     #2       /Archive")
  })
}

test "an item isn't guessed to have existed while its number was unused" with scenarios {
  with_no_files(() => {
    entries = [
      entry(1, :deleted, 3, 0, "old"),
      entry(2, :moved_from, 1, 0, "A"),
      entry(3, :moved_to, 1, 0, "B"),
    ]
    write_server(entries, 9, [(1, 0, "B"), (3, 1, "new")])
    wanted = each("/A/new", "3@2")
    expect run_command("find j {wanted} -s s") == refuses(3, "nothing is known as {wanted}")
    expect run_command("events j -s s -f /B/new") == CommandResult {
      stdout: "gap     entries 4 to 9 are missing\n",
      stderr: "pathfinder: #3 can't be followed back across the gap that ends at entry 9\n",
    }
  })
}
