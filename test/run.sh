#!/bin/sh
# Tests the output and exit codes of the built program, $PROGRAM. It runs in an empty folder.
set -eu
. "$(dirname "$0")/helpers.sh"

expect_text() {
  grep -qF -- "$2" "$1" || { echo "expected '$2' in $1, but got: $(cat "$1")"; exit 1; }
}

echo 'Fe + O2 -> Fe2O3' > sheet
expect_exit 0 "$PROGRAM" sheet
expect_text out 'Balanced: 4 Fe + 3 O2 -> 2 Fe2O3'

echo 'C + O2 -> CO + CO2' >> sheet
expect_exit 1 "$PROGRAM" < sheet
expect_text out 'No single answer'
expect_text err '1 of 2'

expect_exit 2 "$PROGRAM" missing
expect_text err 'no such file or folder'

expect_exit 0 "$PROGRAM" --help
expect_text out usage
