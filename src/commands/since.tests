// `account --since`.
import random
import server/scenarios { CommandResult, run_command, write_file }
import ../main {
  all_inside, prints, refuses, with_no_files, write_journal, write_server, write_snapshot,
}
import ../model { Trial }
import ../samples { entry }
import ./account { write_projects }

test "--since is a whole number from 0 up to the snapshot" with scenarios {
  with_no_files(() => {
    write_projects()
    expect run_command("account j 3@6 -s s --since 6")
      == CommandResult { stdout: all_inside([(4, "/Projects/Apollo/Sub/plan")]) }
    expect run_command("account j {each("/Projects/Apollo", "/Apollo")} -s s --since 7")
      == refuses(2, "--since can't be past the snapshot, which counts as entry 6")

    for wrong in ["-1", "1.5", "1e0", "0x1", "x", "''", "99999999999999999999"] {
      done = run_command("account j 3@6 -s s --since {wrong}")
      expect done.exit_code == 2 and done.stdout == ""
    }
  })
}

fn nothing_before(entry: Int) -> Text {
  "pathfinder: the journal has nothing before entry {entry}\n"
}

test "--since says that the journal starts later, as the last warning" with scenarios {
  with_no_files(() => {
    write_server([entry(500, :deleted, 2, 1, "f")], 500, [(1, 0, "A")])
    whole = prints(
      "deleted\t2@500\t/A/f\t500\t/A/f\n1 item: 0 inside, 0 moved, 1 deleted, 0 lost; 0 doubtful"
    )
    for since in [1, 100, 499] {
      expect run_command("account j /A -s s --since {since}")
        == CommandResult { ..whole, stderr: nothing_before(500) }
    }

    for since in [0, 500] {
      expect run_command("account j /A -s s --since {since}") == whole
    }

    write_server([entry(1500, :deleted, 2, 1, "f")], 1501, [(1, 0, "A")])
    expect run_command("account j /A -s s --since 100").stderr
      .ends_with("pathfinder: 1 gap may hide other items\n{nothing_before(1500)}")
  })
}

test "with no entry, the journal starts at the snapshot, and so do those that are cut from it"
    with scenarios {
  (sub, f) = ("inside\t2@501\t/A/Sub\tnow\t/A/Sub\n", "inside\t3@501\t/A/Sub/f\tnow\t/A/Sub/f\n")
  rest = "0 moved, 0 deleted, 0 lost; 0 doubtful"
  stderr = nothing_before(501)
  late = CommandResult { stdout: "{sub}{f}2 items: 2 inside, {rest}\n", stderr }
  with_no_files(() => {
    write_server([], 500, [(1, 0, "A"), (2, 1, "Sub"), (3, 2, "f"), (4, 0, "log")])
    expect run_command("account j /A -s s --since 100") == late
    expect run_command("account j /A -s s --since 500 --relative")
      == CommandResult { stdout: late.stdout.replace("/A", "."), stderr }
    expect run_command("account j / -s s --since 501") == prints(
      "inside\t1@501\t/A\tnow\t/A\n{sub}{f}inside\t4@501\t/log\tnow\t/log\n4 items: 4 inside, {rest}"
    )

    expect run_command("extract j /A -s s -o x") == prints("wrote 0 events to x")
    expect run_command("account x /A --since 100") == late
    expect run_command("extract x /A/Sub -o y") == prints("wrote 0 events to y")
    expect run_command("account y /A/Sub --since 1")
      == CommandResult { stdout: "{f}1 item: 1 inside, {rest}\n", stderr }

    write_file("j", "CHGJRNL1garbage")
    expect run_command("account j /A -s s --since 100") == CommandResult {
      exit_code: 1,
      stdout: late.stdout,
      stderr: "pathfinder: skipped 7 damaged bytes at offset 8\n{stderr}",
    }
  })
}

test "whatever is lost, an account warns if any entry since --since is missing" (seed: u64)
    with scenarios {
  set_time_limit(120s)
  var rng = random.new(seed)
  Trial { server, lost } = model.trials(seed)[0]
  kept = server.journal(lost)
  entries = kept[rng.below(kept.size + 1)..]
  end = server.snapshot().time()
  start = entries.first()?.at else end
  folder = rng.choice(entries).map(chosen => "{chosen.item}@{chosen.at}") else "/"
  with_no_files(() => {
    write_journal(entries)
    write_snapshot(server.snapshot())
    expect run_command("extract j {folder} -s s -o first").exit_code == 0
    expect run_command("extract first {folder} -o second").exit_code == 0
    for since in [0, start - 1, start, rng.between(1, end)] {
      if since > 0 {
        is_missing = (end - since) != entries.count(each => each.at >= since)
        expect (run_command("account j / -s s --since {since}").stderr != "") == is_missing
      }

      source = run_command("account j {folder} -s s --since {since}")
      expect source.stderr.ends_with(nothing_before(start)) == (0 < since < start)
      for name in ["first", "second"] {
        expect run_command("account {name} {folder} --since {since}") == source
      }
    }
  })
}
