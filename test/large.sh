#!/bin/sh
# Runs the built program on a large network, and at the limits of every number.
set -eu

# A grid of 225 stations and 420 links, six of them rerouted.
awk 'BEGIN {
  side = 15
  for (i = 0; i < side * side; i++) {
    print "station s" i, (i == 0 ? "reference" : ""), "offset=" i "ms drift-bound=2ppm"
  }
  for (i = 0; i < side * side; i++) {
    if (i % side < side - 1) print "link east" i, "s" i, "s" i + 1, "delay=100us jitter=200ns"
    if (i < side * (side - 1)) print "link south" i, "s" i, "s" i + side, "delay=100us jitter=200ns"
  }
}' > grid
for link in east1 south16 east17 east100 east115 south200; do
  echo "reroute $link at=0s out=500us" >> grid
done

# east1 and south16 are two of the four links that leave the corner, so opposite faults on the other
# two would look the same. One of those then pairs with east17 in the same way, around s17.
cat > expected <<'END'
    at least 3 of east1, south2, south15, east16, south16, east17, south17 (can't be told apart)
    east100
    east115
    south200
END
"$PROGRAM" grid > out
sed -n '/Suspect links/,/Unverifiable links/p' out | grep '^    ' | diff expected -
# The reference is in that corner, so no station outside it has a checked path.
test "$(grep -c ' checked  *true bias 0s ' out)" = 3
test "$(grep -c ' suspect  *true bias ' out)" = 221

# Once those three faults differ in size, each is singled out and every station gets around them.
echo 'reroute east1 at=0s out=700us' >> grid
echo 'reroute east17 at=0s out=1200us' >> grid
printf '    %s\n' east1 south16 east17 east100 east115 south200 > expected
"$PROGRAM" grid > out
sed -n '/Suspect links/,/Unverifiable links/p' out | grep '^    ' | diff expected -
test "$(grep -c ' checked  *true bias 0s ' out)" = 224

# Every station is paired with the one opposite, and each pair finds its witnesses.
awk 'BEGIN {
  for (i = 0; i < 225; i++) if (i != 112) print "protect p" i, "s" i, "s" 224 - i, "limit=50us"
}' >> grid
"$PROGRAM" grid > protected
test "$(grep -c '^  Protection p[0-9]*: run, ' protected)" = 224
grep -v '^  Protection ' protected | diff out -

# 104 of the even stations prefer to set out away from the reference. All of them do, but for the two
# whose links are suspect, and no other path changes.
awk 'BEGIN { for (i = 2; i < 210; i += 2) print "prefer s" i, "south" i }' >> grid
"$PROGRAM" grid > preferred
test "$(grep -c ' checked  *true bias 0s  s\([0-9]*[02468]\) -south\1- ' preferred)" = 102
test "$(grep -c '^  Protection p[0-9]*: run, ' preferred)" = 224
grep -v '^    s[0-9]*[02468] ' out > expected
grep -v -e '^    s[0-9]*[02468] ' -e '^  Protection ' preferred | diff expected -

cat > limits <<'END'
run period=10000000s until=31536000s
station A reference offset=31536000s drift=10000ppm drift-bound=10000ppm
station B offset=-31536000s drift=-10000ppm drift-bound=10000ppm
link x A B delay=3600s jitter=3600s tolerance=3600s
link y A B out=3600s back=0s tolerance=3600s
protect p A B limit=31536000s
END
"$PROGRAM" limits --seed 18446744073709551615 > out
grep -qxF '  Loops: 1 probed, 0 flagged' out
grep -qxF 'No change through round 4.' out
grep -q '^  Protection p: run, bound 40[0-9]\{4\}\.[0-9]*s, ' out
