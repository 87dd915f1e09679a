#!/bin/sh
# Tests the output and exit codes of the built program, $PROGRAM. It runs in an empty folder.
set -eu
examples=$(dirname "$0")/../examples

# Runs a command, saves what it prints in the files out and err, and checks its exit code.
expect_exit() {
  expected_code=$1
  shift
  code=0
  "$@" > out 2> err || code=$?
  if [ "$code" != "$expected_code" ]; then
    echo "$*: expected exit code $expected_code, but got $code: $(cat err)"
    exit 1
  fi
}

expect_text() {
  grep -qF -- "$2" "$1" || { echo "expected '$2' in $1, but got: $(cat "$1")"; exit 1; }
}

expect_exit 0 "$PROGRAM" print "$examples/simple.json"
cmp out "$examples/simple.tickets"

expect_exit 0 "$PROGRAM" compare "$examples/simple.json"
expect_text out 'same bytes as the old printer: 4 tickets'

"$PROGRAM" print "$examples/shirts.json" > tickets 2> notices
expect_text notices 'bundle 5: HOLD'
expect_exit 0 "$PROGRAM" trace - --job "$examples/shirts.json" < tickets
expect_text out 'cut C1042, roll R-102, shade A: 25 pieces, in bundles 3, 8-9'

expect_exit 2 "$PROGRAM" print missing
expect_text err 'no such file or folder'

expect_exit 3 sh -c '"$PROGRAM" print "$1" > /dev/full' sh "$examples/simple.json"
expect_text err 'the output is incomplete'

expect_exit 3 sh -c '"$PROGRAM" trace tickets > /dev/full'
expect_text err 'the output is incomplete'

# Standard error only matters if the job has notices for the cutter.
expect_exit 3 sh -c '"$PROGRAM" print "$1" 2> /dev/full' sh "$examples/shirts.json"
expect_exit 0 sh -c '"$PROGRAM" print "$1" 2> /dev/full' sh "$examples/simple.json"

# More of shade B releases the held bundle, and amending again then changes nothing.
sed 's/"spare": 300/"spare": 740/' "$examples/shirts.json" > more.json
"$PROGRAM" amend more.json tickets > amended 2> notices
expect_text notices 'bundle 5: recut 01-023-02 BACK from 740 mm of R-205'
expect_exit 0 "$PROGRAM" amend more.json - < amended
cmp out amended
expect_exit 3 sh -c '"$PROGRAM" amend more.json tickets --new > /dev/full'
expect_exit 3 sh -c '"$PROGRAM" amend more.json tickets 2> /dev/full'

expect_exit 0 "$PROGRAM" --help
expect_text out usage
