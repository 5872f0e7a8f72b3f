#!/bin/sh
# Measures the peak memory of the built program, $PROGRAM, on 10,000 of the example with 1,018 more
# columns. That depends on the machine and needs GNU time, so it's run by hand.
set -eu

examples=$(cd "$(dirname "$0")/../examples" && pwd)
work=$(mktemp -d)
trap 'rm -r "$work"' EXIT

columns() { yes ",$1" | head -n 1018 | tr -d '\n'; }

# Takes the extra columns' names and their cells, the tracking number and the expected exit code.
measure() {
  note='Fragile glass. Keep it upright and dry, and ring twice (bell #2) before leaving.'
  {
    printf 'name,address,postcode,weight,tracking,note%s\r\n' "$1"
    seq -f "Parcel %g,14 Juniper Wharf,EH7 4QX,2.4kg,$3,\"$note\"$2$(printf '\r')" 10000
  } > "$work/day.csv"

  code=0
  /usr/bin/time -q -f %M -o "$work/peak" "$PROGRAM" "$examples/parcel.json" --dpi 300 --spread 0.03 \
    --table "$work/day.csv" --rejects "$work/again.csv" > /dev/null 2> "$work/report" || code=$?
  bytes=$(($(cat "$work/peak") * 1024))
  echo "$(tail -n 1 "$work/report"), in $((bytes / 1000000)) MB"
  test $code -eq "$4"
  test $bytes -lt 100000000
}

measure "$(columns '')" "$(columns '')" PX4820017735 0

# If all are set aside, the rejects are the table again.
measure "$(columns '')" "$(columns '')" '' 4
cmp "$work/day.csv" "$work/again.csv"

# Memory goes by the table's bytes and not its cells, whatever they're called and whatever they hold.
measure "$(seq -f ,c%g 1018 | tr -d '\n')" "$(columns '')" PX4820017735 0
measure "$(columns '""')" "$(columns '""')" '' 4
measure "$(columns '')" "$(columns x)" '' 4
cmp "$work/day.csv" "$work/again.csv"
