# Reviews

## 2027-01-07, at a6aeba1

### What I tried
- 10,000 random runs of eight rounds against a separate model that tries every route and every set
  of faults: totals, suspects, caught links, paths, preferences and pairs. All agreed, though 130
  stopped early at a tie that the rules leave open. They had up to six stations, no jitter or drift,
  and tolerances in steps of 20ns, so they couldn't show bug 2.
- 10,000 more with jitter, drift at its bounds, clocks two years apart, short periods, and changes
  in mid-round. There was no panic, false alarm, broken bound or station visited twice, and pairs,
  cables and preferences changed nothing that they shouldn't.
- Odd numbers and names, CR LF, bad `prefer` lines, a scenario given twice, a report as input, pipes,
  a linked file and a full disk. All were read or refused as they should be.
- Grids, meshes, rings and trees of up to 1,000 stations, 96 parallel fibers, and a day of rounds.

### Bugs
**1. One rerouted cable on a doubled ring takes minutes for a single round.** Both fibers of one span
get 400us slower one way:

    awk -v n=200 'BEGIN {
      for (i = 0; i < n; i++) print "station s" i, (i ? "" : "reference"), "drift-bound=2ppm"
      for (i = 0; i < n; i++) for (f = 1; f <= 2; f++)
        print "link f" i "_" f, "s" i, "s" (i + 1) % n, "delay=100us jitter=200ns"
      print "reroute f5_1 at=0s out=500us\nreroute f5_2 at=0s out=500us"
    }' | tmp/main

| Stations | One fiber rerouted | Both |
|-|-|-|
| 100 | not timed | 12 s |
| 200 | 0.5 s | 80 s |
| 400 | 5 s | no output when I stopped it, after 9 minutes |

It should take seconds. README.md gives under a second for 100 stations with a few faults, and 20
seconds for 400, which my grids met. It warns that a doubled ring of 400 takes over two minutes with
eight faults, but this is two faults from one ordinary event, and is far slower. The runs that
finished then said "too many faults to narrow down", as a ring of 60 does. With `out=700us` on the
second fiber, 400 stations got the right two suspects, in 165 s.

**2. Ties between paths don't always go to the least jitter and tolerance, and then the fewest hops.**

    station R reference
    station S
    station A
    station B
    station X
    station Y
    station Z
    link a S A delay=1ms tolerance=100ns
    link b A B delay=1ms tolerance=100ns
    link c B R delay=1ms tolerance=100ns
    link w S X out=1000074ns back=1ms tolerance=75ns
    link x X Y out=1000074ns back=1ms tolerance=75ns
    link y Y Z out=1000074ns back=1ms tolerance=75ns
    link z Z R out=1000074ns back=1ms tolerance=75ns

Both of S's paths are checked and total 300ns, so by NOTES.md it should take `a b c`, with three hops.
It takes `w x y z`. Add `link d S R delay=1ms tolerance=303ns`, and it takes `d`, though 300ns is
less.

The totals are only nanoseconds apart, but witnesses are chosen in the same way, so it can block a
pair. Add these two lines instead:

    link d S R delay=1ms
    protect p S R limit=200ns

The witness should be `a b c`, which gives `run, bound 153ns`, as it does once `w x y z` are removed.
The program says `blocked (bound would be 300ns)`.

### Gaps for the owner to decide
README.md or NOTES.md names each of these, and the program does as they say. R is the reference, and
links join R to S unless I say otherwise.

1. **Rule 7 and the rule for sizing a fault clash, and not just when the fault is close to the
   allowance.** Here `a` is 10us out, and `b` and `c` are healthy throughout:

       station R reference
       station S
       link a R S out=1.02ms back=1ms
       link b R S out=1ms back=1.99ms tolerance=1ms
       link c R S out=1ms back=1.99ms tolerance=1ms
       reroute b at=1s delay=1ms
       reroute c at=1s delay=1ms

   Round 1 catches `a`, with a total of 505us. In round 2, a loop that allows 500us, 50 times the
   fault, clears it unmended. S goes back to it, and the report no longer names it. Should rule 7
   speak of the remembered size, or should that size leave out what the other links may have added?
2. **One faulty cable can take a station back to a link that it caught.** Put `a` and `b` in
   `cable=sea`, and `c` outside it. Slow `a` by 400us one way, and then `b` alike a round later. The
   healthy `c` is blamed, `a` is cleared, and S's path is "checked" and 200us out. A pair is safe, and
   holds over. Should suspects take account of cables, now that a scenario names them?
3. **Two faulty cables break a bound with no warning.** With the same two faults and no `cable=`, a
   pair with a 10us limit gets `run, bound 1ns, true error -200us`. So does one whose scenario spells
   the cable's name in two ways, since the second spelling declares another cable.
4. **A restart loses what a station caught.** S catches `a`, which is 200us out, and moves to a loose
   radio link when the other fibers go out. After a round down, it's back on `a`, labeled checked,
   while the same report says `Caught earlier: a`, since R remembers.
5. **A preference can add a caught link.** If every checked path has one, the preferred path wins
   even with more of them. In a network of four, S took its preferred, caught link and then another
   caught one, and was "checked" and 400us out, when it knew a checked path that was 200us out.
6. **A loose preferred link costs accuracy and protection.** Preferring a healthy radio link with
   `tolerance=1ms` over three good fibers put S 200us out, and blocked a pair with a 10us limit.
7. **A brief outage can put a station on a suspect link.** W hangs off S by a spur, which is out from
   0.45s to 0.6s, so W misses the results. It goes over the faulty `a`, 200us out, though `b` and `c`
   are checked. The report does say `suspect (it believes unverifiable)`.

I also saw the false alarm from a reroute in mid-exchange, the path to a reference that's down, and
the bias that was just mended. Each lasts one round, and the owner has settled them already.

## 2027-01-07, a second review, at caeb65a
The code is the same as above, so those bugs and gaps still stand.

### What I tried
- 60,000 random rounds of up to ten stations and three faults, against a model that tries every set
  of faults. Two thirds had an outage while the probes were out, and the rest were run again with
  their lines shuffled. There was no panic and no missed suspect, but ten shuffles changed the groups
  (bug 1). Two rounds that lost probes kept links together that only an unprobed loop tells apart,
  as README.md says they will.
- 20,000 runs of twelve rounds with drift and up to four steady faults. Two showed bug 1. The rest
  were run again with the faults mended, which always cleared the caught links at once.
- Times for 100 and 400 stations in ladders, rings of rings, nearest-neighbor maps and networks with
  two hubs (bug 2), and for smaller rings with up to 36 fibers in a span.
- Links too slow for the period, a pair whose reference is down, wide and right-to-left names, `#` in
  a name, and bad options. All went as README.md and NOTES.md say.

### Bugs
Neither one hides a fault or breaks a bound.

**1. Separate faults are reported as "can't be told apart", and which ones depends on the order of
the lines.** One fiber on each side of a doubled triangle is slower one way:

    station R reference
    station A
    station B
    link ra1 R A out=1.4ms back=1ms tolerance=10ns
    link ra2 R A delay=1ms tolerance=80ns
    link ab1 A B out=1.4ms back=1ms tolerance=20ns
    link ab2 A B delay=1ms tolerance=320ns
    link rb1 R B out=1.4ms back=1ms tolerance=40ns
    link rb2 R B delay=1ms tolerance=160ns

The smallest explanations are `ra1 ab1 rb1`, `ra1 ab2 rb2` and `ra2 ab1 rb2`. Each has exactly one
fault on each side, so the blame can't move between sides, and by README.md there should be three
groups of two links. The program prints:

    at least 1 of ra1, ra2 (can't be told apart)
    at least 2 of ab1, ab2, rb1, rb2 (can't be told apart)

Swap the first two lines, and it joins `rb1, rb2` to `ra1, ra2` instead, from the same readings.

The groups decide what's distrusted, so this can change a path. Add `outage ra2 until=1s`. In round 2,
the distrusted `ab1` and `rb2` account for their sides, and `ra1` and `ra2` become distrusted, so A
should take `ab2 rb1`. It does as the lines stand, but with the first two swapped it takes `ra1`.

With drift, the groups can also change from round to round while the network stays the same, and each
change prints the round.

**2. A healthy network with two hubs takes a minute or more for a round.** Each station has one link
to each hub:

    awk -v n=400 'BEGIN {
      for (i = 0; i < n; i++) print "station s" i, (i ? "" : "reference"), "drift-bound=2ppm"
      for (h = 0; h < 2; h++) for (i = h + 1; i < n; i++)
        print "link f" h "_" i, "s" h, "s" i, "delay=100us jitter=200ns"
    }' | tmp/main

| Stations | One round | Memory |
|-|-|-|
| 200 | 2 s | 160 MB |
| 400 | 48 s and 59 s, in two runs | 1.1 GB |
| 600 | 180 s | 3.3 GB |

The answers are right. README.md gives about 20 seconds for 400 stations with a few faults, and only
excepts long chains of parallel fibers. This has no fault and no parallel fibers. A grid of 400, with
nearly as many links and eight faults, took 21 s.

### Gaps for the owner to decide
These are also named in README.md or NOTES.md, and the program does as they say.

8. **A witness is chosen without regard to drift, so adding healthy links can block a pair.**

       station R reference
       station S
       station X drift-bound=1000ppm
       link a R S delay=1ms
       link b R S delay=1ms jitter=100ns
       link c R X delay=10ms
       link d X S delay=10ms
       protect p R S limit=1us

   Without X and its links, that's `run, bound 88ns`. With them, the witness goes past X's poor clock,
   and it's `blocked (bound would be 1.154us)`. That figure reaches 40us in later rounds, so with a 10us
   limit the pair held over in nine rounds of twenty. Should the witness with the least margin count?
9. **The 2,000 trials can run out on a small network.** A ring of nine stations, with four fibers in
   each span, gets "too many faults" when one span's fibers are rerouted alike. On a doubled ring of
   twelve, with unequal faults on one fiber of nine spans, all nine are found and every bias is 0s.
   With a tenth, all 24 links are suspect, and a station goes 5ms out, on a path labeled suspect.
10. **One loose loop is enough to call a link checked.** If `a` is 400us slower one way, and the only
    other link has `tolerance=1ms`, S is "checked" and 200us out, and nothing says how loose the check
    was unless `--loops` is given. A pair with a 10us limit is safe, and is blocked.
