#!/bin/sh
# Tests the output and exit codes of the built program, $PROGRAM. It runs in an empty folder.
set -eu

# Runs a command, saves what it prints in the files out and err, and checks its exit code.
expect_exit() {
  expected_code=$1
  shift
  code=0
  "$@" > out 2> err || code=$?
  if [ "$code" != "$expected_code" ]; then
    echo "$*: expected exit code $expected_code, but got $code: $(cat err)"
    exit 1
  fi
}

expect_text() {
  grep -qF -- "$2" "$1" || { echo "expected '$2' in $1, but got: $(cat "$1")"; exit 1; }
}

cat > village.json <<'END'
{"standards": [{"name": "wire", "price": 10}],
 "owners": [{"name": "Ann", "requires": "wire"}, {"name": "Bob", "requires": "wire"}],
 "plots": [{"owner": "Ann", "outline": [[0, 0], [3, 4], [0, 4]]},
           {"owner": "Bob", "outline": [[0, 0], [3, 4], [3, 0]]}]}
END
expect_exit 0 "$PROGRAM" village.json --json
expect_text out '{"cost":50.00,"granted":0.00,'

expect_exit 0 "$PROGRAM" village.json --owner Bob
expect_text out 'from (1.50, 2.00) to (3.00, 4.00)'

sed 's/"owner": "Bob"/"owner": "Rob"/' village.json > misspelled.json
expect_exit 1 "$PROGRAM" < misspelled.json
expect_text err '"Rob" isn'"'"'t one of the owners'

expect_exit 2 "$PROGRAM" missing
expect_text err 'no such file or folder'

expect_exit 0 "$PROGRAM" --help
expect_text out usage
