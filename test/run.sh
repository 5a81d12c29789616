#!/bin/sh
# Tests the output and exit codes of the built program, $PROGRAM. It runs in an empty folder.
set -eu

# Runs a command, saves what it prints in the files out and err, and checks its exit code.
expect_exit() {
  expected_code=$1
  shift
  code=0
  "$@" > out 2> err || code=$?
  if [ "$code" != "$expected_code" ]; then
    echo "$*: expected exit code $expected_code, but got $code: $(cat err)"
    exit 1
  fi
}

expect_text() {
  grep -qF -- "$2" "$1" || { echo "expected '$2' in $1, but got: $(cat "$1")"; exit 1; }
}

printf 'open\nopen\nannounce 10.0.0.0/8 next-hop=192.0.2.1 path=64500\n' > session
expect_exit 0 "$PROGRAM" table session
expect_text out '10.0.0.0/8 next-hop=192.0.2.1 path=64500 origin=igp'

expect_exit 2 "$PROGRAM" table missing
expect_text err 'no such file or folder'

expect_exit 0 "$PROGRAM" --help
expect_text out usage

# The second read of one pipe would find an empty plan.
cat session | expect_exit 2 "$PROGRAM" diff - --plan /dev/stdin
expect_text err 'a pipe can be only one of the inputs'

printf '11.0.0.0/8 next-hop=192.0.2.1 path=64500\n' > plan
expect_exit 2 "$PROGRAM" diff session --plan - --out plan < plan
expect_text plan '11.0.0.0/8'

# A program that fails leaves its pipe empty.
"$PROGRAM" table missing 2> /dev/null | expect_exit 1 "$PROGRAM" diff session --plan -
expect_text err --allow-empty-plan
test ! -s out

# Runs a command that should be refused as a wrong command line, wherever its output goes.
expect_wrong() {
  code=0
  "$@" 2> err || code=$?
  [ "$code" = 2 ] || { echo "$*: expected exit code 2, but got $code: $(cat err)" >&2; exit 1; }
}

# Appending to a session's file keeps it up to date.
expect_exit 0 "$PROGRAM" diff session --plan plan -o sent.bgp
printf '12.0.0.0/8 next-hop=192.0.2.1 path=64500 origin=igp\n' > plan
"$PROGRAM" diff session sent.bgp --plan plan -o - >> sent.bgp 2> err
"$PROGRAM" table session sent.bgp | tail -n +2 | cmp - plan

# The shell empties sent.bgp before the program can read it.
cp sent.bgp kept.bgp
expect_wrong "$PROGRAM" diff session sent.bgp --plan plan -o - > sent.bgp
test ! -s sent.bgp
cp kept.bgp sent.bgp
expect_wrong "$PROGRAM" table session sent.bgp > sent.bgp
test ! -s sent.bgp
expect_exit 0 "$PROGRAM" table session sent.bgp

cp plan kept
expect_wrong "$PROGRAM" diff session --plan plan -o - >> plan
cmp plan kept
