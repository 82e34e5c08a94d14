# An undersea power link from Shore to Island, with two fibers in its cable and a longer way round
# by the coast.
station Grid   reference drift-bound=0.01ppm
station Shore  offset=3ms    drift-bound=2ppm
station Coast  offset=-41ms  drift-bound=2ppm
station Island offset=1.2s   drift-bound=2ppm
station Wind   offset=-650us drift-bound=20ppm

link feeder Grid   Shore  delay=400us jitter=100ns
link inland Grid   Coast  delay=900us jitter=200ns
link beach  Shore  Coast  delay=600us jitter=200ns
link sea1   Shore  Island delay=2.9ms jitter=200ns
link sea2   Shore  Island delay=2.9ms jitter=300ns
link ferry  Coast  Island delay=4.1ms jitter=1us
link spur   Island Wind   delay=150us jitter=100ns

reroute sea1 at=2s out=3.3ms     # One direction is now 400us slower.
outage ferry from=4s until=6s
run until=10s
