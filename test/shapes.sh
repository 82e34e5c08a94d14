#!/bin/sh
# A round takes at most 20 seconds for 400 stations, in networks of many shapes, with or without
# faults. The limit is on processor time, so that a busy machine doesn't count against it.
set -eu
ulimit -t 20

# Prints a network of shape $1, in which $2 cables are rerouted. A cable is the fibers of one span.
network() {
  awk -v shape="$1" -v faults="$2" '
    function below(limit) { seed = seed * 16807 % 2147483647; return seed % limit }
    function span(from, to, count,    fiber) {
      fibers[++spans] = count
      for (fiber = 0; fiber < count; fiber++) {
        print "link f" spans "_" fiber, "s" from, "s" to, "delay=100us jitter=200ns"
      }
    }
    BEGIN {
      n = 400; seed = 12345 + faults
      for (i = 0; i < n; i++) print "station s" i, (i ? "" : "reference"), "drift-bound=2ppm"
      for (i = 1; i < n; i++) {
        if (shape == "ring") { span(i - 1, i, 2); if (i == n - 1) span(i, 0, 2) }
        if (shape == "hubs") { span(0, i, 1); if (i > 1) span(1, i, 1) }
        if (shape == "ladder") { if (i % 2) span(i - 1, i, 1); if (i > 1) span(i - 2, i, 1) }
        if (shape == "grid") { if (i % 20) span(i - 1, i, 1); if (i >= 20) span(i - 20, i, 1) }
        if (shape == "mesh") { span(below(i), i, 1); span(below(i), i, 1) }
      }
      for (i = 1; i <= faults; i++) {
        cable = 1 + below(spans)
        for (fiber = 0; fiber < fibers[cable]; fiber++) {
          print "reroute f" cable "_" fiber, "at=0s out=" 100 + 400 * i "us"
        }
      }
    }'
}

for shape in ring hubs ladder grid mesh; do
  for faults in 0 2; do
    echo "$shape, with $faults cables rerouted"
    network "$shape" "$faults" > scenario
    "$PROGRAM" scenario > out
    test "$(grep -c ' true bias ' out)" = 399
    test "$(grep -c 'Suspect links: none' out)" = $((faults == 0))
  done
done
