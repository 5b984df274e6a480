// Helpers for the tests in commands/, which run the real main on a simulated machine. The journal
// is the file j, and the snapshot is s.
import json
import server/scenarios { CommandResult, write_file }
import ./items { Number, Time }
import ./journal { Entry }
import ./samples { Row, journal_file, snapshot_of }
import ./snapshot { Snapshot }

pub const example_journal: [u8] = embed "../examples/server.journal"
const example_snapshot: [u8] = embed "../examples/snapshot.json"

pub fn with_no_files(scene: fn()) { scenarios.run(main, autostart: false, () => scene()) }

// For a test that writes a journal of its own, which ends by entry 12.
pub fn with_example_snapshot(scene: fn()) {
  with_no_files(() => {
    write_file("s", example_snapshot)
    scene()
  })
}

// README.md's example.
pub fn with_example(scene: fn()) {
  with_example_snapshot(() => {
    write_file("j", example_journal)
    scene()
  })
}

pub fn write_journal(entries: [Entry]) { write_file("j", journal_file(entries)) }

pub fn write_snapshot(latest: Snapshot) { write_file("s", json.encode(latest)) }

pub fn write_server(entries: [Entry], last_entry: Time, rows: [Row]) {
  write_journal(entries)
  write_snapshot(snapshot_of(last_entry, rows))
}

pub fn prints(lines: Str) -> CommandResult { CommandResult { stdout: "{lines}\n" } }

pub fn refuses(exit_code: u8, message: Str) -> CommandResult {
  CommandResult { exit_code, stderr: "pathfinder: {message}\n" }
}

pub fn crossing_warning(item: Number) -> Text {
  "pathfinder: #{item} is followed across a gap, in which it may have been replaced\n"
}

// The account of these numbers and paths, if nothing has happened and the snapshot counts as
// entry 6.
pub fn all_inside(rows: [(Number, Text)]) -> Text {
  rows.map(((number, path)) => "inside\t{number}@6\t{path}\tnow\t{path}\n").join("")
    + "{rows.size.with_noun("item")}: {rows.size} inside, 0 moved, 0 deleted, 0 lost; 0 doubtful\n"
}

// The events of /Projects/Apollo in the example.
pub const apollo_events = """
  1       created     #3       /Projects?/Apollo
  2       created     #4       /Projects?/Apollo/plan.txt
  gap     entries 3 to 5 are missing
  6       created     #5       /Projects/Apollo/budget.xls
  7       moved-from  #3       /Projects/Apollo
  8       moved-to    #3       /Archive/Apollo 2026
  9       changed     #4       /Archive/Apollo 2026/plan.txt
  10      deleted     #5       /Archive/Apollo 2026/budget.xls
  """

pub const no_items = "0 items: 0 inside, 0 moved, 0 deleted, 0 lost; 0 doubtful"
