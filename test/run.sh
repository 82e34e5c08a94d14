#!/bin/sh
# Runs the built program, $PROGRAM, in an empty folder.
set -eu
examples=$(dirname "$0")/../examples

"$PROGRAM" "$examples/undersea.txt" > out
diff "$examples/undersea.out" out

code=0
echo 'station A' | "$PROGRAM" > out 2> err || code=$?
test "$code" = 2
test ! -s out
grep -qxF 'clockloops: no station is the reference' err

"$PROGRAM" --help > out
grep -q usage out
