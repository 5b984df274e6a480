// `account --relative`.
import server/scenarios { CommandResult, read_file_bytes, run_command, write_file }
import ../main { all_inside, no_items, prints, with_example, with_no_files, write_server }
import ../samples { Row, entry }

fn write_nested_apollo() {
  write_server([], 5, [
    (1, 0, "Projects"),
    (2, 1, "Apollo"),
    (3, 2, "Specs"),
    (4, 3, "api"),
    (5, 2, "Apollo"),
    (6, 5, "why?"),
    (7, 1, "Apollo 2"),
    (8, 2, ".git"),
  ])
}

fn nested_apollo_account() -> Text {
  all_inside([
    (8, "./.git"),
    (5, "./Apollo"),
    (6, `./Apollo/why\u{3f}`),
    (3, "./Specs"),
    (4, "./Specs/api"),
  ])
}

test "--relative shortens the folder's path wherever it was, but no place outside" with scenarios {
  left = "moved\t4@4\t./Specs\tnow\t/Specs\n"
    + "moved\t6@4\t./Specs/api\tnow\t/Specs/api\n"
    + "deleted\t8@4\t./Specs/draft\t6\t/Specs/draft\n"
  expected = prints(
    "deleted\t5@1\t./plan\t1\t./plan\n{left}inside\t7@7\t./notes\tnow\t./notes\n"
      + "5 items: 1 inside, 2 moved, 2 deleted, 0 lost; 0 doubtful"
  )
  with_no_files(() => {
    entries = [
      entry(1, :deleted, 5, 2, "plan"),
      entry(2, :moved_from, 2, 0, "Apollo"),
      entry(3, :moved_to, 2, 9, "Old"),
      entry(4, :moved_from, 4, 2, "Specs"),
      entry(5, :moved_to, 4, 0, "Specs"),
      entry(6, :deleted, 8, 4, "draft"),
    ]
    rows: List<Row> = [
      (9, 0, "Archive"),
      (2, 9, "Old"),
      (4, 0, "Specs"),
      (6, 4, "api"),
      (7, 2, "notes"),
    ]
    write_server(entries, 6, rows)
    folder = each("/Apollo", "/Archive/Old", "2@1")
    expect run_command("account j {folder} -s s --relative") == expected
    expect run_command("extract j {folder} -s s -o x").exit_code == 0
    expect run_command("account x {folder} --relative") == expected
  })
}

test "--relative works for any folder, with an id and with --since" with scenarios {
  everything = all_inside([
    (1, "./Projects"),
    (2, "./Projects/Apollo"),
    (7, "./Projects/Apollo 2"),
    (8, "./Projects/Apollo/.git"),
    (5, "./Projects/Apollo/Apollo"),
    (6, `./Projects/Apollo/Apollo/why\u{3f}`),
    (3, "./Projects/Apollo/Specs"),
    (4, "./Projects/Apollo/Specs/api"),
  ])
  with_no_files(() => {
    write_nested_apollo()
    expect run_command("account j /Projects/Apollo -s s --relative")
      == CommandResult { stdout: nested_apollo_account() }
    expect run_command("account j / -s s --relative") == CommandResult { stdout: everything }
    expect run_command("account j 3@6 --relative -s s --since 6")
      == CommandResult { stdout: all_inside([(4, "./api")]) }
    expect run_command("account j '/Projects/Apollo 2' -s s --relative") == prints(no_items)
  })
}

test "--relative works on a standalone journal, with its warning and exit code" with scenarios {
  stderr = "pathfinder: the server's journal had 7 damaged bytes\n"
  with_no_files(() => {
    write_nested_apollo()
    write_file("j", "CHGJRNL1garbage")
    expect run_command("extract j /Projects/Apollo -s s -o x") == CommandResult {
      exit_code: 1,
      stdout: "wrote 0 events to x\n",
      stderr: "pathfinder: skipped 7 damaged bytes at offset 8\n",
    }

    expect run_command("account x /Projects/Apollo --relative")
      == CommandResult { exit_code: 1, stdout: nested_apollo_account(), stderr }
    expect run_command("account x /Projects/Apollo/Apollo --relative")
      == CommandResult { exit_code: 1, stdout: all_inside([(6, `./why\u{3f}`)]), stderr }
  })
}

test "--relative takes no value, and only account takes it" with scenarios {
  with_example(() => {
    line = each(
      "events j -s s --relative",
      "find j /Projects -s s --relative",
      "extract j /Projects -s s -o x --relative",
      "account j /Projects -s s --relative=true",
    )
    done = run_command(line)
    expect done.exit_code == 2 and done.stdout == "" and done.stderr.contains("relative")
    expect read_file_bytes("x") is none
  })
}

test "--relative doesn't pass off a guess at the folder as certain" with scenarios {
  with_no_files(() => {
    // In the gap, #1 may have gone from /Payroll to /Public.
    write_server([entry(1, :deleted, 2, 1, "salaries")], 5, [(1, 0, "Public")])
    totals = "1 item: 0 inside, 0 moved, 1 deleted, 0 lost; 1 doubtful\n"
    full = run_command("account j /Public -s s")
    expect full.stdout == "deleted\t2@1\t/Public?/salaries\t1\t/Public?/salaries\n{totals}"
    expect run_command("account j /Public -s s --relative")
      == CommandResult { ..full, stdout: "deleted\t2@1\t.?/salaries\t1\t.?/salaries\n{totals}" }
  })
}

test "--relative marks a doubt above the folder, and leaves a lost trail in / alone"
    with scenarios {
  with_no_files(() => {
    entries = [entry(1, :deleted, 3, 2, "f"), entry(2, :deleted, 2, 1, "B")]
    row = "deleted\t3@1\t.?/f\t1\t.?/f\n1 item: 0 inside, 0 moved, 1 deleted, 0 lost; 1 doubtful\n"
    write_server(entries, 5, [(1, 0, "A")])
    expect run_command("account j 2@1 -s s --relative").stdout == row

    write_server(entries, 5, [])
    expect run_command("account j 2@1 -s s --relative").stdout == row
    expect run_command("account j / -s s --relative").stdout
      == "deleted\t3@1\t#1?/B/f\t1\t#1?/B/f\ndeleted\t2@2\t#1?/B\t2\t#1?/B\n"
        + "2 items: 0 inside, 0 moved, 2 deleted, 0 lost; 2 doubtful\n"
  })
}

test "--relative keeps the full path in another folder that has the same number and name"
    with scenarios {
  with_no_files(() => {
    entries = [
      entry(1, :moved_from, 2, 1, "f"),
      entry(2, :moved_to, 2, 0, "f"),
      entry(3, :deleted, 1, 0, "A"),
      entry(4, :created, 1, 0, "A"),
      entry(5, :moved_from, 2, 0, "f"),
      entry(6, :moved_to, 2, 1, "f"),
    ]
    write_server(entries, 6, [(1, 0, "A"), (2, 1, "f")])
    expect run_command("account j 1@1 -s s --relative") == prints(
      "moved\t2@1\t./f\tnow\t/A/f\n1 item: 0 inside, 1 moved, 0 deleted, 0 lost; 0 doubtful"
    )
  })
}

test "--relative shortens a last certain path from before --since" with scenarios {
  with_no_files(() => {
    others = [5, 10].map(at => entry(at, :changed, 1, 0, "A"))
    write_server([entry(1, :changed, 2, 1, "f")] + others, 10, [(1, 0, "A")])
    expect run_command("account j /A -s s --since 5 --relative").stdout
      == "lost\t2@5\t.?/f?\t1\t.?/f\n1 item: 0 inside, 0 moved, 0 deleted, 1 lost; 1 doubtful\n"
  })
}
