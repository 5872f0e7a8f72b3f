#!/bin/sh
# Runs the built program, $PROGRAM, on a label with as many dots as are allowed.
set -eu

repeat() { yes "$1" | head -n "$2" | tr -d '\n'; }

cat > design.json <<END
{"width": 8192, "height": 8192,
 "codes": [
  {"kind": "bar", "data": "$(repeat ab12 300)",
   "box": {"x": 0, "y": 0, "width": 8192, "height": 3000}},
  {"kind": "square", "data": "$(repeat x 100000)",
   "box": {"x": 0, "y": 3000, "width": 4000, "height": 4000}}],
 "texts": [
  {"text": "$(repeat 'keep this side up ' 20000)",
   "box": {"x": 0, "y": 0, "width": 8192, "height": 8192}}]}
END

rows() { "$PROGRAM" design.json --dot 0.125 --spread 0.05 --turn 90 --format raw 2> report; }

size=$(rows | wc -c)
cat report
test "$size" -eq $((65536 * 65536 / 8))
test "$(grep -c 'reads back' report)" -eq 2

# The codes alone take over half of the label, and about half of each is black.
test "$(rows | tr -d '\000' | wc -c)" -gt $((size / 5))

# A true 203 dpi is a little coarser, and gives 65,471 dots a side.
size=$("$PROGRAM" design.json --dpi 203 --spread 0.05 --format raw 2> report | wc -c)
test "$size" -eq $((65471 * 8184))
test "$(grep -c 'reads back' report)" -eq 2

# Dividers fill the left half, and run down every gap between the letters of the right half.
down() { seq -f "{\"x\": %g, \"y\": 0, \"width\": 0.125, \"height\": 8192}," "$@"; }
cat > design.json <<END
{"width": 8192, "height": 8192,
 "texts": [
  {"text": "$(repeat 'keep this side up ' 25000)", "size": 7,
   "box": {"x": 4096, "y": 0, "width": 4096, "height": 8192}}],
 "dividers": [$(down 4101 6 8191) {"x": 0, "y": 0, "width": 4096, "height": 8192}]}
END

# The turn puts the left half on top.
half=$((65536 * 65536 / 16))
test "$(rows | head -c $half | tr -cd '\377' | wc -c)" -eq $half
