#!/bin/sh
# Runs the built program, $PROGRAM, in an empty folder.
set -eu
examples=$(dirname "$0")/../examples

for name in island undersea; do
  "$PROGRAM" "$examples/$name.txt" > out
  diff "$examples/$name.out" out
done

# README.md's indented lines are the first example, the commands that run it, and its report.
printf 'stet build\ntmp/main examples/island.txt\n' > commands
grep -h . "$examples/island.txt" commands "$examples/island.out" > expected
sed -n 's/^    //p' "$examples/../README.md" | diff expected -

code=0
echo 'station A' | "$PROGRAM" > out 2> err || code=$?
test "$code" = 2
test ! -s out
grep -qxF 'clockloops: no station is the reference' err

"$PROGRAM" --help > out
grep -q usage out
