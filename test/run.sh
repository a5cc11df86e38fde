#!/bin/sh
# Tests the output and exit codes of the built program, $PROGRAM. It runs in an empty folder.
set -eu

# Runs a command, saves what it prints in the files out and err, and checks its exit code.
expect_exit() {
  expected_code=$1
  shift
  code=0
  "$@" > out 2> err || code=$?
  if [ "$code" != "$expected_code" ]; then
    echo "$*: expected exit code $expected_code, but got $code: $(cat err)"
    exit 1
  fi
}

expect_text() {
  grep -qF -- "$2" "$1" || { echo "expected '$2' in $1, but got: $(cat "$1")"; exit 1; }
}

printf 'Leak: all of\n  Valve sticks\n  Switch fails\n' > tree
expect_exit 0 "$PROGRAM" tree
expect_text out 'P1  [F1] Valve sticks  +  [F2] Switch fails'

printf 'Leak: all of\n' > broken
expect_exit 1 "$PROGRAM" broken
expect_text err 'line 1: "Leak" has no causes below it'

expect_exit 2 "$PROGRAM" missing
expect_text err 'no such file or folder'

expect_exit 3 sh -c '"$PROGRAM" tree > /dev/full'
expect_text err 'the output is incomplete'

# A warning that can't be written changes neither the report nor the exit code.
printf 'Leak: all of\n  Valve sticks\n  Valve stikcs\n' > slip
expect_exit 0 "$PROGRAM" slip
expect_text err 'warning: line 3: "Valve stikcs" is close to "Valve sticks" on line 2'
mv out report
expect_exit 0 sh -c '"$PROGRAM" slip 2> /dev/full'
cmp out report
expect_exit 0 python3 -c '
import os, subprocess, sys
reader, writer = os.pipe()
os.close(reader)
sys.exit(subprocess.run([os.environ["PROGRAM"], "slip"], stderr=writer).returncode)'
cmp out report

expect_exit 0 "$PROGRAM" --help
expect_text out usage
