#!/bin/sh
# Runs the built program, $PROGRAM, with each way to send its labels and its rejects to one place.
# Each has to be refused, with nothing written.
set -eu

echo '{"width": 9, "height": 9, "texts": [
  {"text": "{a}", "box": {"x": 0, "y": 0, "width": 9, "height": 9}}]}' > design
printf 'a\nA\nWW\n' > table
labels() { "$PROGRAM" design --table table --dot 1 --spread 0 "$@" 2> report; }

refused() {
  echo "trying $*" >&2
  code=0
  labels "$@" || code=$?
  test $code -eq 2
  grep -q -e '--rejects names the same file' report
}

mkdir folder
ln -s . here
ln -s out soft
ln -s ../soft folder/softer

# The file doesn't exist yet.
for name in out ./out "$PWD/out" folder/../out here/out soft folder/softer; do
  refused --rejects "$name" -o out
  refused --rejects out -o "$name"
  test ! -e out
done

echo yesterday > out
ln out hard
for name in out soft hard /dev/stdout; do
  refused --rejects $name -o out >> out
  refused --rejects out -o $name >> out
  refused --rejects $name >> out
  test "$(cat out)" = yesterday
done

test "$(refused --rejects /dev/stdout && echo 'an empty pipe')" = 'an empty pipe'

# The same name in another folder is another file, and either output may be a stream.
rm out
labels --rejects folder/out -o out || test $? -eq 4
labels --rejects /dev/stdout -o /dev/null | cmp - folder/out
labels --rejects /dev/null | cmp - out
