#!/bin/sh
# Tests the output and exit codes of the built program, $PROGRAM. It runs in an empty folder.
set -eu

# Runs a command, saves what it prints in the files out and err, and checks its exit code.
expect_exit() {
  expected_code=$1
  shift
  code=0
  "$@" > out 2> err || code=$?
  if [ "$code" != "$expected_code" ]; then
    echo "$*: expected exit code $expected_code, but got $code: $(cat err)"
    exit 1
  fi
}

expect_text() {
  grep -qF -- "$2" "$1" || { echo "expected '$2' in $1, but got: $(cat "$1")"; exit 1; }
}

examples=$(dirname "$0")/../examples

expect_exit 1 "$PROGRAM" "$examples/cast.csv" --limits "$examples/limits.json" --grades grades.csv
diff "$examples/report.txt" out
expect_text grades.csv 'descent,rejected,spike in temperature_1'
[ "$(wc -l < grades.csv)" = "$(wc -l < "$examples/cast.csv")" ]

# Saving the profile changes neither the report nor the grades.
expect_exit 1 "$PROGRAM" "$examples/cast.csv" --limits "$examples/limits.json" \
  --grades again.csv --profile profile.csv
diff "$examples/report.txt" out
diff grades.csv again.csv

# A link to the grades is refused, even one that saving them would break, or would first complete.
cp grades.csv old.csv
ln old.csv link-to-old.csv
ln -s new.csv link-to-new.csv
for name in old.csv new.csv; do
  expect_exit 2 "$PROGRAM" "$examples/cast.csv" --limits "$examples/limits.json" \
    --grades "$name" --profile "link-to-$name"
  expect_text err '--profile names the same file as --grades'
  diff grades.csv "link-to-$name"
done

# README.md shows this option, and warns that ignoring either diverging twin keeps the drop.
for twin in temperature_1 temperature_2; do
  expect_exit 0 "$PROGRAM" "$examples/cast.csv" --limits "$examples/limits.json" \
    --ignore salinity_2:165:178 --ignore "$twin:220:229"
  expect_text out 'salinity_1     89.4 to 103.09 dbar  165 to 178 s  12 samples'
done

expect_exit 2 "$PROGRAM" missing --limits "$examples/limits.json"
expect_text err 'no such file or folder'

# Advice that nobody could read is neither a keep nor a repeat.
if [ -w /dev/full ]; then
  expect_exit 3 sh -c '"$@" > /dev/full' sh "$PROGRAM" "$examples/cast.csv" --limits "$examples/limits.json"
  expect_text err 'the report is incomplete'
fi

expect_exit 0 "$PROGRAM" --help
expect_text out usage
