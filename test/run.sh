#!/bin/sh
# Runs the built program, $PROGRAM, on real files. It starts in an empty folder.
set -eu

# Runs the program, saves what it prints in the files out and err, and checks its exit code.
expect_exit() {
  expected_code=$1
  shift
  code=0
  "$PROGRAM" "$@" > out 2> err || code=$?
  if [ "$code" != "$expected_code" ]; then
    echo "$*: expected exit code $expected_code, but got $code: $(cat out err)"
    exit 1
  fi
}

expect_text() {
  grep -qF -- "$2" "$1" || { echo "expected '$2' in $1, but got: $(cat "$1")"; exit 1; }
}

example=$(dirname "$0")/../example
expect_exit 1 "$example/helpers.txt" "$example/recorder"
diff "$example/expected.txt" out

{ grep -v '^pair' "$example/helpers.txt"; echo 'pair EncodeFrame DecodeFrame 1'; } > table
expect_exit 0 table "$example/recorder"
expect_text out 'EncodeFrame and DecodeFrame: agree'

# README.md shows this example's table, its functions and what it prints.
expect_exit 1 "$example/fix/table.txt" "$example/fix"
readme=$(sed 's/^    //' "$example/../README.md")
for shown in "$example/fix/table.txt" "$example/fix/fix.go" out; do
  case $readme in
    *"$(cat "$shown")"*) ;;
    *) echo "README.md doesn't show $shown as it is: $(cat "$shown")"; exit 1 ;;
  esac
done

expect_exit 2 table missing
expect_text err 'no such file or folder'

expect_exit 0 --help
expect_text out usage
