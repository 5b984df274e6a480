// The command line. Only this module reads or writes anything.
import cli
import io
import ./account
import ./excerpt
import ./history { History, Match }
import ./items { Time }
import ./journal
import ./report
import ./snapshot
import ./standalone
import ./target { Target }
import ./timeline { Flaws, Timeline }

// Recovers the full path that each file had at every entry of a change journal.
// A part of a path that ends in ? is a guess, which a gap in the journal has made doubtful.
// PATH and FOLDER are a path that the item had at any time, or an id that `find` prints.
type Command =
  | events(journal: cli.File, Events)  // print each event, with its path at the time
  | find(journal: cli.File, path: Text, Find)  // say what became of each item that had a path
  | extract(journal: cli.File, folder: Text, Extract)  // write a folder's standalone journal
  | account(journal: cli.File, folder: Text, Account)  // say what became of all that a folder held

data Events {
  snapshot: cli.File?,  // the later snapshot, unless the journal is a standalone one
  folder: Text?,        // print only what concerns this folder, given by a path or an id
}

data Find {
  snapshot: cli.File?,  // the later snapshot, unless the journal is a standalone one
}

data Extract {
  snapshot: cli.File?,  // the later snapshot, unless the journal is a standalone one
  out: cli.File,        // the file to write, which mustn't exist yet
}

data Account {
  snapshot: cli.File?,  // the later snapshot, unless the journal is a standalone one
  since: Time = 0,      // leave out the entries before this one
  relative: Bool,       // shorten the folder's own path to . (or to .? if it's doubtful)
}

Command is cli.Cli
Find is cli.Cli { snapshot as "-s --snapshot FILE" }
Extract is cli.Cli { snapshot as "-s --snapshot FILE", out as "-o --out FILE" }
Account is cli.Cli { snapshot as "-s --snapshot FILE", since as "--since ENTRY" }

Events is cli.Cli {
  snapshot as "-s --snapshot FILE", folder as "-f --folder FOLDER"
}

table Exit        | code: u8 {
  ok              | 0
  flawed_input    | 1
  failed          | 2
  no_single_match | 3
}

data Failure { exit: Exit, message: Text }

fn bad_file(file: cli.File, reason: Str) -> Failure {
  Failure { exit: :failed, message: "{file}: {reason}" }
}

fn tell(message: Str) { io.print_error("pathfinder: {message}") }

// Damage and conflicts don't stop the command, but each is reported, and counted.
fn rewind_from(snapshot_file: cli.File, take found: journal.Journal) -> Timeline {
  listing = io.read(snapshot_file.path())
  latest = snapshot.decode(listing) catch e { fail bad_file(snapshot_file, "{e}") }
  journal.Journal { entries, damage } = take found
  (known, conflicts) = timeline.build(entries, latest) catch e {
    fail bad_file(snapshot_file, "{e}")
  }

  for run in damage {
    tell("skipped {run.size.with_noun("damaged byte", "damaged bytes")} at offset {run.offset}")
  }

  for conflict in conflicts { tell(report.conflict_text(conflict)) }

  flaws = Flaws { damaged_bytes: damage.sum(run => run.size), contradictions: conflicts.size }
  Timeline { ..known, flaws }
}

fn exit_after(known: Timeline) -> Exit {
  if known.flaws == Flaws {} { :ok } else { :flawed_input }
}

fn load(journal_file: cli.File, snapshot_file: cli.File?) -> Timeline {
  contents = io.read(journal_file.path())
  if standalone.has_magic(contents) {
    if snapshot_file is not none {
      fail bad_file(journal_file, "a standalone journal takes no --snapshot")
    }

    known = standalone.decode(contents) catch e { fail bad_file(journal_file, "{e}") }
    for warning in report.flaw_warnings(known.flaws) { tell(warning) }
    return known
  }

  found = journal.decode(contents) catch e { fail bad_file(journal_file, "{e}") }
  later = snapshot_file else fail bad_file(journal_file, "a server's journal needs --snapshot")
  rewind_from(later, found)
}

fn parse_target(text: Str) -> Target {
  target.parse(text) else fail Failure {
    exit: :failed,
    message: "expected a path such as /Projects/Apollo or an id such as 3@7, but got {text}",
  }
}

fn matches(known: Timeline, wanted: Str) -> List<Match> {
  found = parse_target(wanted).matches(known)
  if found.is_empty() {
    fail Failure { exit: :no_single_match, message: "nothing is known as {wanted}" }
  }

  found
}

fn warn_of_crossings(known: Timeline, found: [Match]) {
  for each_match in found {
    if report.crossing_warning(known, each_match.history) is some(warning) { tell(warning) }
  }
}

fn warn_of_gaps(known: Timeline, followed: History) {
  for warning in report.history_warnings(known, followed) { tell(warning) }
}

// Items that had the same path are never merged, so the user has to choose one.
fn choose(known: Timeline, folder: Str) -> History {
  found = matches(known, folder)
  if found.size > 1 {
    warn_of_crossings(known, found)
    choices = found.map(choice => report.match_text(known, choice)).join("")
    message =
      "{found.size} items have had that path, so choose one by its id:\n{choices.trim_suffix("\n")}"
    fail Failure { exit: :no_single_match, message }
  }

  chosen = found[0].history
  warn_of_gaps(known, chosen)
  chosen
}

fn excerpt_to_print(known: Timeline, folder: Str) -> Timeline {
  chosen = choose(known, folder)
  if not excerpt.has_all_events(known, chosen) { tell(report.lack_warning(known, chosen.item)) }
  excerpt.of_folder(known, chosen)
}

// Whoever reads a saved file or a table later will take it for the whole, so a warning won't do.
fn choose_whole(known: Timeline, folder: Str) -> History {
  chosen = choose(known, folder)
  if not excerpt.has_all_events(known, chosen) {
    message = "{report.lack_warning(known, chosen.item)}, so extract from the server's journal"
    fail Failure { exit: :failed, message }
  }

  chosen
}

fn print_events(journal_file: cli.File, options: Events) -> Exit {
  known = load(journal_file, options.snapshot)
  if options.folder is none and known.folder is some(own) { warn_of_gaps(known, own) }
  shown = if options.folder is some(folder) { excerpt_to_print(known, folder) } else { known }
  io.with_stdout(add => report.print_events(shown, line => add(line)))
  exit_after(shown)
}

fn find(journal_file: cli.File, wanted: Str, options: Find) -> Exit {
  known = load(journal_file, options.snapshot)
  found = matches(known, wanted)
  warn_of_crossings(known, found)
  io.with_stdout(add => for each_match in found { add(report.match_text(known, each_match)) })
  exit_after(known)
}

fn extract(journal_file: cli.File, folder: Str, options: Extract) -> Exit {
  known = load(journal_file, options.snapshot)
  saved = excerpt.of_folder(known, choose_whole(known, folder))
  io.save_new(options.out.path(), standalone.encode(saved))
  count = saved.events.size.with_noun("event", "events")
  io.with_stdout(add => add("wrote {count} to {options.out}\n"))
  exit_after(saved)
}

fn print_account(journal_file: cli.File, folder: Str, options: Account) -> Exit {
  known = load(journal_file, options.snapshot)
  if options.since > known.snapshot_at {
    message = "--since can't be past the snapshot, which counts as entry {known.snapshot_at}"
    fail Failure { exit: :failed, message }
  }

  chosen = choose_whole(known, folder)
  held = account.of_folder(known, chosen, options.since)
  if report.hiding_warning(held) is some(warning) { tell(warning) }
  if report.start_warning(known, options.since) is some(warning) { tell(warning) }

  base: History? = if options.relative { chosen } else { none }
  io.with_stdout(add => report.print_account(known, held, base, line => add(line)))
  exit_after(known)
}

fn run() -> Exit {
  command = cli.read<Command>("pathfinder", prints_help: false) catch e {
    if e.reason != :help { fail e }
    io.with_stdout(add => for line in e.help { add("{line}\n") })
    return :ok
  }

  match command {
    :events(journal_file, options) => print_events(journal_file, options)
    :find(journal_file, path, options) => find(journal_file, path, options)
    :extract(journal_file, folder, options) => extract(journal_file, folder, options)
    :account(journal_file, folder, options) => print_account(journal_file, folder, options)
  }
}

fn main() -> u8 {
  // No existing file is changed: `save_new` only writes under a name that's free.
  claim never uses files except [files.read, io.save_new]

  // `with_stdout` fails if its output is lost, where a plain print would exit with 101.
  claim never uses Stdout except [io.with_stdout, cli.read, cli.report]

  exit = run() catch e {
    failure = match e {
      cli.Error(wrong) => return cli.report(wrong)
      Failure(failure) => failure
      io.Error(reason) => Failure { exit: :failed, message: "{reason.unquoted()}" }
    }

    tell(failure.message)
    failure.exit
  }

  exit.code
}
