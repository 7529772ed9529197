#!/bin/sh
# Tests the output and exit codes of the built program, $PROGRAM. It runs in an empty folder.
set -eu

# Runs a command, saves what it prints in the files out and err, and checks its exit code.
expect_exit() {
  expected_code=$1
  shift
  code=0
  "$@" > out 2> err || code=$?
  if [ "$code" != "$expected_code" ]; then
    echo "$*: expected exit code $expected_code, but got $code: $(cat err)"
    exit 1
  fi
}

expect_text() {
  grep -qF -- "$2" "$1" || { echo "expected '$2' in $1, but got: $(cat "$1")"; exit 1; }
}

printf 'G21 G90 G0 X0 Y0 Z5\nG1 Z-1 F90 (ONE HOLE, DRILLED SLOWLY)\nZ5\nG0 X9\nG1 Z-1 (AND ANOTHER)\nG0 Z5\nM30\n' > job.nc
printf '(SECTION 2)\nG21\nG90\nG0 Z5\nX9 Y0\nF90\nG1 Z-1 (AND ANOTHER)\nG0 Z5\nM30\n' > expected
mkdir empty
for folder in new empty new-with-slash/; do
  expect_exit 0 "$PROGRAM" job.nc --out $folder --memory 95 --clearance 5mm --whole-units
  diff expected $folder/section-002.nc
done

expect_exit 3 "$PROGRAM" job.nc --out new --memory 999 --clearance 5mm
diff expected new/section-002.nc

expect_exit 1 "$PROGRAM" job.nc --out refused --memory 20 --clearance 5mm
expect_text err 'needs a memory of at least'
test ! -e refused

expect_exit 2 "$PROGRAM" missing --out refused --memory 95 --clearance 5mm
expect_text err 'no such file or folder'

expect_exit 0 "$PROGRAM" --help
expect_text out usage
expect_text out 'the controller holds (at least 1) (required)'
