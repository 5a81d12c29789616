#!/bin/sh
# Tests the output and exit codes of the built program, $PROGRAM. It runs in an empty folder.
# Inputs and outputs that are the same file or pipe are tried in aliases.py.
set -eu

# Runs a command, saves what it prints in the files out and err, and checks its exit code.
expect_exit() {
  expected_code=$1
  shift
  code=0
  "$@" > out 2> err || code=$?
  if [ "$code" != "$expected_code" ]; then
    echo "$*: expected exit code $expected_code, but got $code: $(cat err)"
    exit 1
  fi
}

expect_text() {
  grep -qF -- "$2" "$1" || { echo "expected '$2' in $1, but got: $(cat "$1")"; exit 1; }
}

printf 'open\nopen\nannounce 10.0.0.0/8 next-hop=192.0.2.1 path=64500\n' > session
expect_exit 0 "$PROGRAM" table session
expect_text out '10.0.0.0/8 next-hop=192.0.2.1 path=64500 origin=igp'

expect_exit 2 "$PROGRAM" table missing
expect_text err 'no such file or folder'

expect_exit 0 "$PROGRAM" --help
expect_text out usage

# A program that fails leaves its pipe empty.
"$PROGRAM" table missing 2> /dev/null | expect_exit 1 "$PROGRAM" diff session --plan -
expect_text err --allow-empty-plan
test ! -s out
