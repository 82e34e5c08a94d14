#!/bin/sh
# Runs the built program on a long history of changes. That should take a few seconds.
set -eu
grep '^station\|^link' "$(dirname "$0")/../examples/undersea.txt" > network

# A day of one fiber's delays, measured once a second.
cp network day
awk 'BEGIN {
  for (i = 0; i < 86400; i++) print "reroute sea1 at=" i "s delay=" 2900 + i % 7 "us"
}' >> day
timeout 60 "$PROGRAM" day > out
grep -qxF 'No change through round 86400.' out

# And a day of brief outages, of a link and of a station, with the latest listed first.
cp network day
awk 'BEGIN {
  for (i = 86399; i >= 0; i--) {
    print "outage ferry from=" i ".9s until=" i ".95s"
    print "outage Wind from=" i ".9s until=" i ".95s"
  }
}' >> day
echo 'run until=86400s' >> day
timeout 60 "$PROGRAM" day > out
grep -qx '    Wind  *down' out
test "$(grep -c '^Round' out)" = 1
grep -qxF 'No change through round 86400.' out
