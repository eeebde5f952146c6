#!/bin/sh
# Tests the output and exit codes of the built program, $PROGRAM. It runs in an empty folder.
set -eu

# Runs a command, saves what it prints in the files out and err, and checks its exit code.
expect_exit() {
  expected_code=$1
  shift
  code=0
  "$@" > out 2> err || code=$?
  if [ "$code" != "$expected_code" ]; then
    echo "$*: expected exit code $expected_code, but got $code: $(cat err)"
    exit 1
  fi
}

expect_text() {
  grep -qF -- "$2" "$1" || { echo "expected '$2' in $1, but got: $(cat "$1")"; exit 1; }
}

example=$(dirname "$0")/../example

expect_exit 0 "$PROGRAM" post ledger.json "$example/account.json" --on 2025-01-31
expect_exit 0 "$PROGRAM" return ledger.json CHK-101 --on 2025-02-24 --reason "insufficient funds"
diff "$example/return.txt" out

expect_exit 1 "$PROGRAM" return ledger.json CHK-101 --on 2025-02-25
expect_text err 'already returned'

expect_exit 0 "$PROGRAM" show ledger.json
expect_text out '1080.45 owed'

expect_exit 0 "$PROGRAM" remit ledger.json "$example/advice.json" --on 2025-02-25
expect_text out '1050.00 owed'

expect_exit 0 "$PROGRAM" waive ledger.json 17 --on 2025-02-25 --reason "bank's error"
diff "$example/waive.txt" out

expect_exit 2 "$PROGRAM" show missing
expect_text err 'no such file or folder'
