// Standalone journals that older versions of the program wrote.
import server/scenarios { CommandResult, run_command, write_file }
import ../history { History }
import ../items
import ../main { apollo_events, crossing_warning, prints, with_example, with_no_files }
import ../standalone
import ../timeline { Timeline }

// The first version of the program extracted this for /Projects/Apollo.
const first_version: [u8] = embed "../../examples/first-version.journal"

// A later version extracted this for the same folder, from the example with 7 damaged bytes added.
const uncounted: [u8] = embed "../../examples/uncounted.journal"

// A version that counted flaws extracted this from the same input as `uncounted`.
const startless: [u8] = embed "../../examples/startless.journal"

test "a standalone journal from the first version can still be read" with scenarios {
  with_no_files(() => {
    write_file("old", first_version)
    expect run_command("events old") == prints(apollo_events)

    lack = "pathfinder: this standalone journal may lack events of #3, "
      + "since it's too old to say which folder it's for"
    expect run_command("events old -f /Projects/Apollo")
      == CommandResult { stdout: "{apollo_events}\n", stderr: "{crossing_warning(3)}{lack}\n" }
    expect run_command("extract old /Projects/Apollo -o out").exit_code == 2
  })
}

test "a standalone journal that names its folder but counts no flaws can still be read"
    with scenarios {
  with_no_files(() => {
    write_file("old", uncounted)
    expect run_command("extract old /Projects/Apollo -o new").exit_code == 0
    expect run_command("events {each("old", "new")}")
      == CommandResult { stdout: "{apollo_events}\n", stderr: crossing_warning(3) }
  })
}

test "a standalone journal whose folder is forged to outlast the snapshot doesn't crash events"
    with scenarios {
  folder = History { item: 3, span: items.Span { first: 0, last: items.sequence_limit } }
  with_no_files(() => {
    write_file("forged", standalone.encode(Timeline { ..standalone.decode(uncounted), folder }))
    expect run_command("events forged")
      == CommandResult { stdout: "{apollo_events}\n", stderr: crossing_warning(3) }
  })
}

test "an older standalone journal gives an account only if it says which folder it's for"
    with scenarios {
  with_example(() => {
    write_file("old", uncounted)
    expect run_command("account old /Projects/Apollo")
      == run_command("account j /Projects/Apollo -s s")

    write_file("old", first_version)
    refused = run_command("account old /Projects/Apollo")
    expect refused.exit_code == 2 and refused == run_command("extract old /Projects/Apollo -o out")
  })
}

test "a standalone journal that doesn't say where the server's starts can still be read"
    with scenarios {
  with_example(() => {
    write_file("old", startless)
    expect run_command("extract old /Projects/Apollo -o new").exit_code == 1
    source = run_command("account j /Projects/Apollo -s s --since 1")
    stderr = "pathfinder: the server's journal had 7 damaged bytes\n{source.stderr}"
    expect run_command("account {each("old", "new")} /Projects/Apollo --since 1")
      == CommandResult { ..source, exit_code: 1, stderr }
  })
}
