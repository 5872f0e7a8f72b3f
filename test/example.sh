#!/bin/sh
# Runs the built program, $PROGRAM, on the files in examples/. It starts in an empty folder.
set -eu

examples=$(dirname "$0")/../examples
parcel() { "$PROGRAM" "$examples/parcel.json" "$examples/parcel-data.json" "$@"; }

for grid in --dot=0.125 --dot=0.084667 --dot=0.042333 --dpi=300 --dpi=600; do
  for turn in 0 90 180 270; do
    parcel $grid --spread 0.03 --turn $turn -o label.pbm 2> report
    test "$(grep -c 'reads back' report)" -eq 2
  done
done

# A PBM file is the raw rows behind a header.
parcel --dot 0.125 --spread 0.03 -o label.pbm
parcel --dot 0.125 --spread 0.03 --format raw > rows
test "$(wc -c < rows)" -eq $((100 * 480))
{ printf 'P4\n800 480\n'; cat rows; } | cmp - label.pbm

# Standard output gets the same bytes as a file, however it's turned, and they aren't blank.
for turn in 0 90 180 270; do
  parcel --dot 0.042333 --spread 0.03 --turn $turn --format raw -o rows
  parcel --dot 0.042333 --spread 0.03 --turn $turn --format raw | cmp - rows
  test "$(tr -d '\000' < rows | wc -c)" -gt 0
done

# The bar code gets two dots a module here, so only one of the two that it gains can be trimmed.
code=0
parcel --dot 0.25 --spread 0.25 -o rejected.pbm 2> report || code=$?
test $code -eq 1
test ! -e rejected.pbm
grep -q "code 2 doesn't read back" report

# This is the single label that README.md shows.
parcel --dpi 300 --spread 0.03 -o label.pbm 2> report
cmp - report <<END
1181 x 709 dots, 148 bytes a row
code 1 reads back at 13 dots a module, trimmed by 1
code 2 reads back at 8 dots a module, trimmed by 1
END

# This is the run that README.md shows.
code=0
"$PROGRAM" "$examples/parcel.json" --table "$examples/day.csv" --rejects rejects.csv \
  --dpi 300 --spread 0.03 -o labels.pbm 2> report || code=$?
test $code -eq 4
cmp - report <<END
record 3 (line 5): code 2 has no data
1181 x 709 dots, 148 bytes a row
2 of 3 records printed
END
