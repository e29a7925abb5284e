#!/bin/sh
# Tests the output and exit codes of the built program, $PROGRAM. It runs in an empty folder.
set -e
set -u

# Runs a command, saves what it prints in the files out and err, and checks its exit code.
expect_exit() {
  expected_code=$1
  shift
  code=0
  "$@" > out 2> err || code=$?
  if [ "$code" != "$expected_code" ]; then
    echo "$*: expected exit code $expected_code, but got $code: $(cat err)"
    exit 1
  fi
}

expect_text() {
  grep -qF -- "$2" "$1" || { echo "expected '$2' in $1, but got: $(cat "$1")"; exit 1; }
}

# A parked truck loses 50 liters. The files have Windows line endings and byte-order marks.
mkdir -p fleet/levels fleet/engine
printf 'shape;height_mm;liters\r\nbox;0;0\r\nbox;700;700\r\n' > fleet/shapes.csv
printf 'truck;tank;shape;accuracy_mm\r\nWGM 1;main;box;2,5\r\n' > fleet/tanks.csv
printf 'receipt;truck;time;liters\r\n' > fleet/receipts.csv
printf 'time,used_ml\r\n' > 'fleet/engine/WGM 1.csv'
{
  printf '\357\273\277time,speed_kmh,main\r\n'
  for minute in 0 1 2 3 4; do printf '2027-01-04T01:0%s:00Z,0,400\r\n' $minute; done
  for minute in 0 1 2 3 4; do printf '2027-01-04T06:0%s:00Z,0,350\r\n' $minute; done
} > 'fleet/levels/WGM 1.csv'
expect_exit 0 "$PROGRAM" fleet
expect_text out '50.000  350.000        5.400  LOSS'

if [ -w /dev/full ]; then
  expect_exit 3 sh -c '"$0" fleet > /dev/full' "$PROGRAM"
  expect_text err 'the report is incomplete'
fi

expect_exit 2 "$PROGRAM" missing
expect_text err 'no such file or folder'

expect_exit 0 "$PROGRAM" --help
expect_text out usage
