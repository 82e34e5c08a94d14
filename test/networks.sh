# The networks that speed.sh and shapes.sh run. They read this file, and it isn't a test itself.

# Prints 400 stations in shape $1, in which $2 random cables are rerouted. A cable is the fibers of
# one span. In the ring, f5_1 and f5_2 go on from s5. In the others, f1_5 goes from s1 to s5.
network() {
  awk -v shape="$1" -v faults="$2" '
    function below(limit) { seed = seed * 16807 % 2147483647; return seed % limit }
    function fiber(name, from, to) {
      names[spans, ++fibers[spans]] = name
      print "link " name, "s" from, "s" to, "delay=100us jitter=200ns"
    }
    function span(prefix, from, to) { spans++; fiber(prefix from "_" to, from, to) }
    function doubled_span(from, to) {
      spans++; fiber("f" from "_1", from, to); fiber("f" from "_2", from, to)
    }
    BEGIN {
      n = 400; seed = 12345 + faults
      for (i = 0; i < n; i++) print "station s" i, (i ? "" : "reference"), "drift-bound=2ppm"
      if (shape == "ring") for (i = 0; i < n; i++) doubled_span(i, (i + 1) % n)
      if (shape == "hubs") for (hub = 0; hub < 2; hub++) {
        for (i = hub + 1; i < n; i++) span("f", hub, i)
      }
      for (i = 1; i < n; i++) {
        if (shape == "ladder") { if (i % 2) span("f", i - 1, i); if (i > 1) span("f", i - 2, i) }
        if (shape == "grid") { if (i % 20) span("f", i - 1, i); if (i >= 20) span("f", i - 20, i) }
        if (shape == "mesh") { span("f", below(i), i); span("g", below(i), i) }
      }
      for (i = 1; i <= faults; i++) {
        cable = 1 + below(spans)
        for (at = 1; at <= fibers[cable]; at++) {
          print "reroute " names[cable, at], "at=0s out=" 100 + 400 * i "us"
        }
      }
    }'
}
