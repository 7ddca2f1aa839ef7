#!/bin/sh
# Tests the output and exit codes of the built program, $PROGRAM. It runs in an empty folder.
set -eu
. "$(dirname "$0")/helpers.sh"

printf 'A/B//C\n' > packets
expect_exit 0 "$PROGRAM" show --file packets
expect_text out '├─ seed: A/B'

expect_exit 1 "$PROGRAM" show A/B/C
expect_text err ambiguous

expect_exit 2 "$PROGRAM" show --file missing
expect_text err 'no such file or folder'

expect_exit 0 "$PROGRAM" --help
expect_text out usage
