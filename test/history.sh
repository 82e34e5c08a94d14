#!/bin/sh
# Runs the built program on a long history of changes. That should take a few seconds.
set -eu
grep '^station\|^link' "$(dirname "$0")/../examples/undersea.txt" > network

# A day of one fiber's delays, measured once a second.
cp network day
awk 'BEGIN {
  for (i = 0; i < 86400; i++) print "reroute sea1 at=" i "s delay=" 2900 + i % 7 "us"
}' >> day
timeout 60 "$PROGRAM" day > out
grep -qxF 'No change through round 86400.' out
