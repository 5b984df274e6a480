// `account`: its rows, marks and totals. Its options are in since.tests and relative.tests.
import server/scenarios { CommandResult, run_command, write_file }
import ../items { Number }
import ../main {
  all_inside, crossing_warning, no_items, prints, refuses, with_no_files, write_server,
}
import ../samples { entry }

pub fn write_projects() {
  write_server([], 5, [
    (1, 0, "Projects"),
    (2, 1, "Apollo"),
    (3, 2, "Sub"),
    (4, 3, "plan"),
    (5, 2, "Sub 2"),
    (6, 2, "a\tb?"),
    (10, 2, "Z"),
    (9, 2, "Z"),
    (7, 1, "Gemini"),
  ])
}

fn apollo_account() -> Text {
  rows: List<(Number, Str)> = [
    (3, "Sub"),
    (5, "Sub 2"),
    (4, "Sub/plan"),
    (9, "Z"),
    (10, "Z"),
    (6, `a\u{9}b\u{3f}`),
  ]
  all_inside(rows.map(((number, name)) => (number, "/Projects/Apollo/{name}")))
}

test "an account has what left with a subfolder, and not the next owner of a number"
    with scenarios {
  left = "moved\t4@1\t/Apollo/Specs\tnow\t/Archive/Specs\n"
    + "moved\t6@1\t/Apollo/Specs/api\tnow\t/Archive/Specs/api\n"
    + "deleted\t7@1\t/Apollo/Specs/old\t5\t/Archive/Specs/old\n"
  plan = "deleted\t5@3\t/Apollo/plan\t3\t/Apollo/plan\n"
  with_no_files(() => {
    entries = [
      entry(1, :moved_from, 4, 2, "Specs"),
      entry(2, :moved_to, 4, 9, "Specs"),
      entry(3, :deleted, 5, 2, "plan"),
      entry(4, :deleted, 2, 0, "Apollo"),
      entry(5, :deleted, 7, 4, "old"),
      entry(6, :created, 5, 4, "new"),
    ]
    write_server(entries, 6, [(9, 0, "Archive"), (4, 9, "Specs"), (6, 4, "api"), (5, 4, "new")])
    expect run_command("account j /Apollo -s s")
      == prints("{left}{plan}4 items: 0 inside, 2 moved, 2 deleted, 0 lost; 0 doubtful")
    expect run_command("account j /Apollo -s s --since 2")
      == prints("{plan}1 item: 0 inside, 0 moved, 1 deleted, 0 lost; 0 doubtful")
    expect run_command("account j /Apollo -s s --since 5") == prints(no_items)
  })
}

test "an account's rows are escaped, and in order of their bytes and then their numbers"
    with scenarios {
  with_no_files(() => {
    write_projects()
    expect run_command("account j /Projects/Apollo -s s")
      == CommandResult { stdout: apollo_account() }
    expect run_command("account j /Projects/Gemini -s s --since 0") == prints(no_items)

    ambiguous = run_command("account j /Projects/Apollo/Z -s s")
    expect ambiguous.exit_code == 3
      and ambiguous.stdout == ""
      and ambiguous.stderr.contains("choose")
    expect run_command("account j /Apollo -s s") == refuses(3, "nothing is known as /Apollo")
  })
}

test "an account marks what crosses a gap, unless that ends before --since" with scenarios {
  crossing = crossing_warning(1)
  g = "\t3@11\t/A/g\tnow\t/A/g\n"
  with_no_files(() => {
    others = [5, 10].map(at => entry(at, :changed, 3, 1, "g"))
    write_server([entry(1, :changed, 2, 1, "f")] + others, 10, [(1, 0, "A"), (3, 1, "g")])
    expect run_command("account j /A -s s") == CommandResult {
      stdout: "lost?\t2@5\t/A?/f?\t1\t/A?/f\ninside?{g}"
        + "2 items: 1 inside, 0 moved, 0 deleted, 1 lost; 2 doubtful\n",
      stderr: "{crossing}pathfinder: 2 gaps may hide other items\n",
    }

    expect run_command("account j /A -s s --since {each(6, 9)}") == CommandResult {
      stdout: "inside?{g}1 item: 1 inside, 0 moved, 0 deleted, 0 lost; 1 doubtful\n",
      stderr: "{crossing}pathfinder: 1 gap may hide other items\n",
    }

    expect run_command("account j /A -s s --since 10") == CommandResult {
      stdout: "inside{g}1 item: 1 inside, 0 moved, 0 deleted, 0 lost; 0 doubtful\n",
      stderr: crossing,
    }
  })
}

test "a gap before the folder was created doesn't count, though one after it was deleted does"
    with scenarios {
  rows = "moved\t2@7\t/New/f\tnow\t/f\n1 item: 0 inside, 1 moved, 0 deleted, 0 lost; 0 doubtful"
  with_no_files(() => {
    entries = [
      entry(1, :changed, 2, 0, "f"),
      entry(4, :created, 1, 0, "New"),
      entry(5, :moved_from, 2, 0, "f"),
      entry(6, :moved_to, 2, 1, "f"),
      entry(7, :moved_from, 2, 1, "f"),
      entry(8, :moved_to, 2, 0, "f"),
      entry(9, :deleted, 1, 0, "New"),
    ]
    write_server(entries, 9, [(2, 0, "f")])
    expect run_command("account j /New -s s") == prints(rows)

    write_server(entries, 10, [(2, 0, "f")])
    expect run_command("account j /New -s s") == CommandResult {
      stdout: "moved?\t2@7\t/New/f\tnow\t/f\n1 item: 0 inside, 1 moved, 0 deleted, 0 lost; 1 doubtful\n",
      stderr: "pathfinder: 1 gap may hide other items\n",
    }
  })
}

test "a file that's safe in the snapshot isn't also lost, once for each earlier gap"
    with scenarios {
  expected = CommandResult {
    stdout: "inside?\t2@8\t/New\tnow\t/New\ninside?\t3@8\t/New/f\tnow\t/New/f\n"
      + "inside?\t1@8\t/log\tnow\t/log\n"
      + "3 items: 3 inside, 0 moved, 0 deleted, 0 lost; 3 doubtful\n",
    stderr: "pathfinder: 3 gaps may hide other items\n",
  }

  with_no_files(() => {
    entries = [1, 3, 5].map(at => entry(at, :changed, 1, 0, "log"))
    write_server(entries + [entry(6, :created, 2, 0, "New")], 7, [
      (1, 0, "log"),
      (2, 0, "New"),
      (3, 2, "f"),
    ])
    expect run_command("account j / -s s") == expected
    expect run_command("extract j / -s s -o x").exit_code == 0
    expect run_command("account x /") == expected
    expect run_command("find j 3@1 -s s").stdout.starts_with("3@1 #2?/f?\n  trail lost")
  })
}

test "a folder that's renamed in a gap loses only what was seen in it before" with scenarios {
  with_no_files(() => {
    entries = [
      entry(1, :changed, 1, 0, "Old"),
      entry(2, :changed, 2, 1, "Sub"),
      entry(3, :changed, 3, 2, "seen"),
    ]
    write_server(entries, 5, [(1, 0, "New"), (2, 1, "Sub"), (3, 2, "seen"), (4, 2, "unseen")])
    expect run_command("account j /Old -s s").stdout
      == "lost\t2@3\t/Old/Sub\t3\t/Old/Sub\nlost\t3@3\t/Old/Sub/seen\t3\t/Old/Sub/seen\n"
        + "2 items: 0 inside, 0 moved, 0 deleted, 2 lost; 0 doubtful\n"
  })
}

test "a standalone journal gives its folder's account, and refuses one that it may lack"
    with scenarios {
  damage = "pathfinder: the server's journal had 7 damaged bytes\n"
  lack = "pathfinder: this standalone journal may lack events of"
  with_no_files(() => {
    write_projects()
    write_file("j", "CHGJRNL1garbage")
    expect run_command("account j /Projects/Apollo -s s") == CommandResult {
      exit_code: 1,
      stdout: apollo_account(),
      stderr: "pathfinder: skipped 7 damaged bytes at offset 8\n",
    }

    expect run_command("extract j /Projects/Apollo -s s -o x").exit_code == 1
    expect run_command("account x /Projects/Apollo")
      == CommandResult { exit_code: 1, stdout: apollo_account(), stderr: damage }

    outside = each("/Projects", "/")
    refused = run_command("account x {outside}")
    expect refused.exit_code == 2 and refused.stderr.starts_with("{damage}{lack}")
    expect refused == run_command("extract x {outside} -o y")
  })
}
