#!/bin/sh
# Tests the built program, $PROGRAM. It runs in an empty folder.
set -eu

echo '{"width": 101.6, "height": 152.4}' > design.json
"$PROGRAM" design.json --dot 0.084667 --spread 0 --format raw > rows
test "$(wc -c < rows)" -eq $((150 * 1800))
