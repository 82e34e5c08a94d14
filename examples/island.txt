# Three fibers join the ends of a power link. Island would rather use the one that it owns.
station Shore reference
station Island offset=1.2s drift-bound=2ppm
link leased Shore Island delay=3ms tolerance=100ns
link owned  Shore Island delay=3ms tolerance=200ns
link spare  Shore Island delay=4ms tolerance=300ns
prefer Island owned
protect hvdc Shore Island limit=10us
reroute owned at=1s out=3.4ms  # One direction is now 400us slower.
outage spare from=2s
run until=3s
