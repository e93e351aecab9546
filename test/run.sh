#!/bin/sh
# Tests the output and exit codes of the built program, $PROGRAM. It runs in an empty folder.
set -eu

# Runs a command, saves what it prints in the files out and err, and checks its exit code.
expect_exit() {
  expected_code=$1
  shift
  code=0
  "$@" > out 2> err || code=$?
  if [ "$code" != "$expected_code" ]; then
    echo "$*: expected exit code $expected_code, but got $code: $(cat err)"
    exit 1
  fi
}

expect_text() {
  grep -qF -- "$2" "$1" || { echo "expected '$2' in $1, but got: $(cat "$1")"; exit 1; }
}

printf 'N30E 45SE\n030 45SE\n45/120\n' > in
printf '45/120\n45/120\n45/120\n' > expected
expect_exit 0 "$PROGRAM" in
diff expected out

printf 'N30E 45NE\n' >> in
expect_exit 1 "$PROGRAM" in
expect_text err "in:4:8: a plane can't dip along its own strike"

expect_exit 2 "$PROGRAM" missing
expect_text err 'no such file or folder'

# A failed read or write exits with 2, even if a line was flagged.
expect_exit 2 sh -c '"$PROGRAM" < .'
expect_text err 'standard input'
expect_exit 2 sh -c '"$PROGRAM" in >&-'
expect_text err 'standard output'

expect_exit 0 "$PROGRAM" --help
expect_text out usage
