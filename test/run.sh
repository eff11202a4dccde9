#!/bin/sh
# Tests the output and exit codes of the built program, $PROGRAM. It runs in an empty folder.
# redirects.py covers a report that goes to the output file.
set -eu

# Runs a command, saves what it prints in the files out and err, and checks its exit code.
expect_exit() {
  expected_code=$1
  shift
  code=0
  "$@" > out 2> err || code=$?
  if [ "$code" != "$expected_code" ]; then
    echo "$*: expected exit code $expected_code, but got $code: $(cat err)"
    exit 1
  fi
}

expect_text() {
  grep -qF -- "$2" "$1" || { echo "expected '$2' in $1, but got: $(cat "$1")"; exit 1; }
}

echo '{"pipelines": [{"name": "shop", "jobs": [{"name": "build", "minutes": 9}]}]}' > old.json
expect_exit 0 "$PROGRAM" old.json new.json
expect_text new.json '"stages"'

ln -s old.json link.json
expect_exit 2 "$PROGRAM" old.json link.json
expect_text err 'would overwrite the input'

expect_exit 1 "$PROGRAM" new.json newer.json
test ! -e newer.json

expect_exit 2 "$PROGRAM" missing new.json
expect_text err 'no such file or folder'

expect_exit 3 sh -c '"$PROGRAM" old.json unreported.json > /dev/full'
expect_text err 'the report is incomplete'
expect_text unreported.json '"stages"'

expect_exit 0 "$PROGRAM" --help
expect_text out usage
