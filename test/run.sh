#!/bin/sh
# Tests the output and exit codes of the built program, $PROGRAM. It runs in an empty folder.
set -eu

# Runs a command, saves what it prints in the files out and err, and checks its exit code.
expect_exit() {
  expected_code=$1
  shift
  code=0
  "$@" > out 2> err || code=$?
  if [ "$code" != "$expected_code" ]; then
    echo "$*: expected exit code $expected_code, but got $code: $(cat err)"
    exit 1
  fi
}

expect_text() {
  grep -qF -- "$2" "$1" || { echo "expected '$2' in $1, but got: $(cat "$1")"; exit 1; }
}

examples=$(dirname "$0")/../examples
cp "$examples/server.journal" "$examples/snapshot.json" .
for name in server lost; do
  python3 "$examples/make_journal.py" $name | cmp - "$examples/$name.journal"
done

expect_exit 0 "$PROGRAM" events server.journal -s snapshot.json
expect_text out '/Projects?/Apollo/plan.txt'
expect_text out '/Archive/Apollo 2026/plan.txt'

head -n 8 out > expected
expect_exit 0 "$PROGRAM" extract server.journal /Projects/Apollo -s snapshot.json -o apollo.journal
expect_exit 0 "$PROGRAM" events apollo.journal
diff expected out

expect_exit 2 "$PROGRAM" events missing -s snapshot.json
expect_text err 'no such file or folder'

expect_exit 0 "$PROGRAM" --help
expect_text out usage

# Runs the program with no room for its standard output.
expect_full() {
  expect_exit 2 sh -c '"$0" "$@" > /dev/full' "$PROGRAM" "$@"
  [ "$(tail -n 1 err)" = 'pathfinder: standard output: the disk is full' ] || { cat err; exit 1; }
}

expect_full events server.journal -s snapshot.json
expect_full find server.journal /Projects -s snapshot.json
expect_full account server.journal /Projects -s snapshot.json
expect_full extract server.journal /Projects/Apollo -s snapshot.json -o kept.journal
cmp apollo.journal kept.journal
expect_full --help
