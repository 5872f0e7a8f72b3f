#!/bin/sh
# Runs the built program, $PROGRAM, on 10,000 of the example at 300 dpi, which make 1 GB.
set -eu

parcel() { "$PROGRAM" "$(dirname "$0")/../examples/parcel.json" --dpi 300 --spread 0.03 "$@"; }

note='Fragile glass. Keep it upright and dry, and ring twice (bell #2) before leaving.'
{
  echo name,address,postcode,weight,tracking,note
  echo Nobody,,,,,
  seq -f "Mara Quigley,14 Juniper Wharf,EH7 4QX,2.4kg,PX48200%05g,\"$note\"" 10000
} > day.csv

parcel - -o last.pbm <<END
{"name": "Mara Quigley", "address": "14 Juniper Wharf", "postcode": "EH7 4QX", "weight": "2.4kg",
 "tracking": "PX4820010000", "note": "$note"}
END

# All that comes after 9,999 labels is the last record's.
size=$(wc -c < last.pbm)
{ parcel --table day.csv --rejects again.csv 2> report || echo $? > code; } \
  | tail -c +$((9999 * size + 1)) | cmp - last.pbm
cat report
test "$(cat code)" -eq 4
test "$(tail -n 1 report)" = '10000 of 10001 records printed'
printf 'name,address,postcode,weight,tracking,note\r\nNobody,,,,,\r\n' | cmp - again.csv
