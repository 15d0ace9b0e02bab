#!/bin/sh
# Tests the output and exit codes of the built program, $PROGRAM. It runs in an empty folder.
set -eu

# Runs a command, saves what it prints in the files out and err, and checks its exit code.
expect_exit() {
  expected_code=$1
  shift
  code=0
  "$@" > out 2> err || code=$?
  if [ "$code" != "$expected_code" ]; then
    echo "$*: expected exit code $expected_code, but got $code: $(cat err)"
    exit 1
  fi
}

expect_text() {
  grep -qF -- "$2" "$1" || { echo "expected '$2' in $1, but got: $(cat "$1")"; exit 1; }
}

sample=$(dirname "$0")/../sample
expect_exit 0 "$PROGRAM" "$sample/ceilings.csv" "$sample/day.csv"
diff "$sample/report.txt" out

expect_exit 1 "$PROGRAM" "$sample/day.csv" "$sample/ceilings.csv"
expect_text err 'the header has no column ceiling'

if [ -e /dev/full ]; then
  expect_exit 3 sh -c '"$@" > /dev/full' sh "$PROGRAM" "$sample/ceilings.csv" "$sample/day.csv"
  expect_text err 'the report is incomplete'
fi

# One id of 64 KB among 20,000 calls that are still up adds just its own row.
printf 'account,trunk,ceiling\na,,99999\na,t,99999\n' > ceilings.csv
echo time,switch,event,call,account,trunk > day.csv
seq 20000 | sed 's/.*/2027-01-06T13:00:00Z,lon,setup,c&,a,t/' >> day.csv
expect_exit 0 "$PROGRAM" ceilings.csv day.csv
row=$(printf '%065536d  a        t      lon     2027-01-06T14:00:00.000Z' 0)
expected_size=$(($(wc -c < out) + ${#row} + 1))
printf '2027-01-06T14:00:00Z,lon,setup,%065536d,a,t\n' 0 >> day.csv
expect_exit 0 "$PROGRAM" ceilings.csv day.csv
[ "$(wc -c < out)" -eq "$expected_size" ] || { echo "the report has $(wc -c < out) bytes"; exit 1; }
[ "$(sed -n '/^00000/p' out)" = "$row" ] || { echo "the long id's row is wrong"; exit 1; }

expect_exit 2 "$PROGRAM" missing
expect_text err 'no such file or folder'

expect_exit 0 "$PROGRAM" --help
expect_text out usage
