#!/bin/sh
# Runs the built program, $PROGRAM, with each way to reach an input and each way to write a file.
# A run has to be refused just when the two are one file. The simulated machine can't show this,
# since its standard streams aren't files.
set -eu

echo '{"width": 9, "height": 9, "texts": [
  {"text": "{a}", "box": {"x": 0, "y": 0, "width": 9, "height": 9}}]}' > design
echo '{"a": "A"}' > data
printf 'a\nA\n' > table
label() { "$PROGRAM" --dot 1 --spread 0 "$@"; }
after_a_line() { read -r _ && "$@"; }
label design data > expected 2> report

failures=0
complain() { echo "$1: $command" >&2 && failures=$((failures + 1)); }

# $1 is the input that's copied to `in`, and $2 is a command that reads it from there.
# $3 is the option that names the output, if it isn't for the label.
try_outputs() {
  { echo && cat "$1"; } > original
  reader=$2
  if [ $# -eq 3 ]; then
    set -- "$3" "$3 /dev/stdout >>"
  else
    set -- '-o' '>>' '1<>' '-o /dev/stdout >>'
  fi

  for way_out; do
    case $way_out in
      -*) refusal='names one of the inputs' ;;
      *) refusal='standard output is one of the inputs' ;;
    esac

    for target in in ./in soft hard other; do
      rm -f in soft hard && cp original in && ln -s in soft && ln in hard && : > other
      command="$reader $way_out $target" code=0
      eval "$command" 2> report || code=$?
      if ! cmp -s in original; then
        complain "changed its input"
      elif [ $target = other ]; then
        [ $code -eq 0 ] && cmp -s other expected || complain "didn't write its output"
      else
        [ $code -eq 2 ] && grep -q "$refusal" report || complain "wasn't refused"
      fi
    done
  done
}

try_outputs design 'label in data'
try_outputs design 'label soft data'
try_outputs design 'label /dev/stdin data < in'
try_outputs data 'label design in'
try_outputs data 'label design /dev/fd/3 3< in'
try_outputs data 'label design - < in'
try_outputs data 'label design - <> in'
try_outputs data 'after_a_line label design - < in'
try_outputs design 'label in --table table'
try_outputs table 'label design --table in'
try_outputs table 'label design --table - --rejects again < in'

# An output that's new or a pipe can't be an input, and an input that's a pipe can't be an output.
label design - -o new < data 2> report
cmp new expected
label design - -o /dev/stdout < data 2> report | cmp - expected
: > other
cat data | label design - -o other 2> report
cmp other expected

printf 'a\r\n' > expected
try_outputs design 'label in --table table -o labels' --rejects
try_outputs table 'label design --table in -o labels' --rejects
try_outputs table 'label design --table - -o labels < in' --rejects

echo "$failures failures"
test $failures -eq 0
