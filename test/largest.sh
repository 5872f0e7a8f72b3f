#!/bin/sh
# Runs the built program, $PROGRAM, on a label with as many dots as are allowed.
set -eu

repeat() { yes "$1" | head -n "$2" | tr -d '\n'; }

cat > design.json <<END
{"width": 8192, "height": 8192,
 "codes": [
  {"kind": "bar", "data": "$(repeat ab12 300)",
   "box": {"x": 0, "y": 0, "width": 8192, "height": 3000}},
  {"kind": "square", "data": "$(repeat x 100000)",
   "box": {"x": 0, "y": 3000, "width": 4000, "height": 4000}}],
 "texts": [
  {"text": "$(repeat 'keep this side up ' 20000)",
   "box": {"x": 0, "y": 0, "width": 8192, "height": 8192}}]}
END

rows() { "$PROGRAM" design.json --dot 0.125 --spread 0.05 --turn 90 --format raw 2> report; }

size=$(rows | wc -c)
cat report
test "$size" -eq $((65536 * 65536 / 8))
test "$(grep -c 'reads back' report)" -eq 2

# The codes alone take over half of the label, and about half of each is black.
test "$(rows | tr -d '\000' | wc -c)" -gt $((size / 5))

# A true 203 dpi is a little coarser, and gives 65,471 dots a side.
size=$("$PROGRAM" design.json --dpi 203 --spread 0.05 --format raw 2> report | wc -c)
test "$size" -eq $((65471 * 8184))
test "$(grep -c 'reads back' report)" -eq 2

# Dividers fill the left half, and run down every gap between the letters of the right half.
down() { seq -f "{\"x\": %.3f, \"y\": 0, \"width\": 0.125, \"height\": 8192}," "$@"; }
cat > design.json <<END
{"width": 8192, "height": 8192,
 "texts": [
  {"text": "$(repeat 'keep this side up ' 25000)", "size": 7,
   "box": {"x": 4096.125, "y": 0, "width": 4095.875, "height": 8192}}],
 "dividers": [$(down 4101.125 6 8191) {"x": 0, "y": 0, "width": 4096, "height": 8192}]}
END

# The turn puts the left half on top.
half=$((65536 * 65536 / 16))
test "$(rows | head -c $half | tr -cd '\377' | wc -c)" -eq $half

# Two texts lie side by side for 500,000 lines, and then one above the other for 1,600,000 letters.
# No letters meet, which would take hours to find if each were compared with all of the others.
cat > design.json <<END
{"width": 0.1, "height": 10000, "texts": [
  {"text": "$(repeat 'H\n.\n' 250000)", "size": 0.007, "align": "right",
   "box": {"x": 0, "y": 0, "width": 0.05, "height": 10000}},
  {"text": "$(repeat '.\n!\n' 250000)", "size": 0.007,
   "box": {"x": 0.05, "y": 0, "width": 0.05, "height": 10000}}]}
END
"$PROGRAM" design.json --dot 0.001 --spread 0 > /dev/null

cat > design.json <<END
{"width": 10000, "height": 0.018, "texts": [
  {"text": "$(repeat g 1600000)", "box": {"x": 0, "y": 0, "width": 10000, "height": 0.009}},
  {"text": "$(repeat a 1600000)", "box": {"x": 0, "y": 0.009, "width": 10000, "height": 0.009}}]}
END
"$PROGRAM" design.json --dot 0.001 --spread 0 > /dev/null
