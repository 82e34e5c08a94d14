#!/bin/sh
# Runs the built program on two networks of 400 stations, each of which may take 20 seconds. The
# limit is on processor time, so that a busy machine doesn't count against it.
set -eu
ulimit -t 20
awk 'BEGIN {
  for (i = 0; i < 400; i++) print "station s" i, (i ? "" : "reference"), "drift-bound=2ppm"
}' > stations

# A doubled ring with one rerouted cable, on which the search uses all of its trials.
cp stations ring
awk 'BEGIN {
  for (i = 0; i < 400; i++) for (fiber = 1; fiber <= 2; fiber++) {
    print "link f" i "_" fiber, "s" i, "s" (i + 1) % 400, "delay=100us jitter=200ns"
  }
  print "reroute f5_1 at=0s out=500us\nreroute f5_2 at=0s out=500us"
}' >> ring
"$PROGRAM" ring > out
grep -q '^    any of f0_1, .* f399_2 (too many faults to narrow down)$' out
test "$(cksum < out)" = '1004589722 554024'

# Two hubs, with a loop for every two of the other stations.
cp stations hubs
awk 'BEGIN {
  for (hub = 0; hub < 2; hub++) for (i = hub + 1; i < 400; i++) {
    print "link f" hub "_" i, "s" hub, "s" i, "delay=100us jitter=200ns"
  }
}' >> hubs
"$PROGRAM" hubs > out
grep -qxF '  Loops: 79401 probed, 0 flagged' out
test "$(cksum < out)" = '2900472538 19853'
