#!/bin/sh
# A round takes at most 20 seconds for 400 stations, in networks of many shapes, with or without
# faults. The limit is on processor time, so that a busy machine doesn't count against it.
set -eu
ulimit -t 20
. "$(dirname "$0")/networks.sh"

for shape in ring hubs ladder grid mesh; do
  for faults in 0 2; do
    echo "$shape, with $faults cables rerouted"
    network "$shape" "$faults" > scenario
    "$PROGRAM" scenario > out
    test "$(grep -c ' true bias ' out)" = 399
    test "$(grep -c 'Suspect links: none' out)" = $((faults == 0))
  done
done
