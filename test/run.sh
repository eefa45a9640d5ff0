#!/bin/sh
# Tests the output and exit codes of the built program, $PROGRAM. It runs in an empty folder.
set -eu

# Runs a command, saves what it prints in the files out and err, and checks its exit code.
expect_exit() {
  expected_code=$1
  shift
  code=0
  "$@" > out 2> err || code=$?
  if [ "$code" != "$expected_code" ]; then
    echo "$*: expected exit code $expected_code, but got $code: $(cat err)"
    exit 1
  fi
}

expect_text() {
  grep -qF -- "$2" "$1" || { echo "expected '$2' in $1, but got: $(cat "$1")"; exit 1; }
}

cat > log.csv <<'LOG'
kind,id,height,horizontal,zenith,distance,east,north,elevation
marker,S,,,,,0,0,50
marker,M,,,,,0,10,50
setup,S,1.5,,,,,,
backsight,M,1.5,0,90,10,,,
find,F1,1.5,91,90,4,,,
check,M,1.5,1,90,10,,,
LOG
expect_exit 0 "$PROGRAM" --csv log.csv
expect_text out 'F1,1.5,91,90,4,3.999,-0.070,50.000,doubtful,4.000,0.000,50.000'

expect_exit 3 sh -c '"$1" log.csv > /dev/full' sh "$PROGRAM"
expect_text err 'the output is incomplete'

echo 'find,F2,tall,91,90,4,,,' >> log.csv
expect_exit 1 "$PROGRAM" log.csv
expect_text err 'line 8: height should be a number'

expect_exit 2 "$PROGRAM" missing
expect_text err 'no such file or folder'

expect_exit 0 "$PROGRAM" --help
expect_text out usage
