#!/bin/sh
# Runs the built program on two networks of 400 stations, each of which may take 20 seconds. The
# limit is on processor time, so that a busy machine doesn't count against it.
set -eu
ulimit -t 20
. "$(dirname "$0")/networks.sh"

# A doubled ring with one rerouted cable, on which the search uses all of its trials.
network ring 0 > ring
printf 'reroute %s at=0s out=500us\n' f5_1 f5_2 >> ring
"$PROGRAM" ring > out
grep -q '^    any of f0_1, .* f399_2 (too many faults to narrow down)$' out
test "$(cksum < out)" = '1004589722 554024'

# Two hubs, with a loop for every two of the other stations.
network hubs 0 > hubs
"$PROGRAM" hubs > out
grep -qxF '  Loops: 79401 probed, 0 flagged' out
test "$(cksum < out)" = '2900472538 19853'
