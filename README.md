# Clock errors around loops

The two ends of a power link compare measurements that were taken at the same instant, so its
protection can trip falsely if their clocks disagree. If the fiber that carries the time is slower
one way than the other, the clocks disagree by half of the difference, and no exchange over that
fiber can show it. Around a loop, though, the true offsets add up to zero.

This command simulates substations that send probes around loops, and share the results. You give it
a scenario, which describes a network and what goes wrong in it. It tells you which links are
suspect, which can't be checked, which path each station takes its time over, and whether protection
may run.

## An example
This scenario is in examples/island.txt:

    # Three fibers join the ends of a power link. Island would rather use the one that it owns.
    station Shore reference
    station Island offset=1.2s drift-bound=2ppm
    link leased Shore Island delay=3ms tolerance=100ns
    link owned  Shore Island delay=3ms tolerance=200ns
    link spare  Shore Island delay=4ms tolerance=300ns
    prefer Island owned
    protect hvdc Shore Island limit=10us
    reroute owned at=1s out=3.4ms  # One direction is now 400us slower.
    outage spare from=2s
    run until=3s

Build the program, and run it on that file:

    stet build
    tmp/main examples/island.txt

It prints this report:

    Round 1, at 0s
      Loops: 2 probed, 0 flagged
      Suspect links: none
      Unverifiable links: none
      Timing paths to Shore:
        Island  checked  true bias 0s  Island -owned- Shore
      Protection hvdc: run, bound 4.102us, true error 82ns

    Round 2, at 1s
      Loops: 2 probed, 1 flagged
        flagged  total 200us  allowance 163ns  Shore -owned- Island -leased- Shore
      Suspect links:
        owned
      Unverifiable links: none
      Timing paths to Shore:
        Island  checked  true bias 0s  Island -leased- Shore
      Protection hvdc: run, bound 4.158us, true error 81ns

    Round 3, at 2s
      Loops: 1 probed, 1 flagged
        flagged  total 200us  allowance 157ns  Shore -owned- Island -leased- Shore
      Suspect links:
        at least 1 of leased, owned (can't be told apart)
      Unverifiable links:
        spare  didn't answer
      Caught earlier: owned
      Timing paths to Shore:
        Island  suspect  true bias 0s  Island -leased- Shore
      Protection hvdc: holdover, bound 6.158us, true error 163ns (no witness for leased)

In round 1, Island takes its time over the link that it prefers. In round 2, the loops single that
link out, so Island moves to another. In round 3, the one loop that's left can't say which of its
two links is at fault, but Island remembers which one it caught. No trusted route is left to compare
`leased` with, so the protection carries on with the offset that it last measured.

examples/undersea.txt is a larger scenario. With no file, the command reads standard input. A round
is only printed if its conclusions have changed, unless you give `--loops`, which prints every loop
of every round. `--seed N` picks other random numbers. The exit code is 0 whatever is found, 2 for
bad input, and 3 if output was lost.

## Writing a scenario
Each line is one of these. `#` starts a comment, and a name has to be declared before it's used.
Stations, links, pairs and named cables can't share a name.

| Line | Settings, each written as `key=value` |
|-|-|
| `station NAME`, with `reference` after exactly one | `offset` (0s), `drift-bound` (0ppm), and `drift` (random, within the bound) |
| `link NAME A B` | `delay` both ways, or `out` from A and `back` from B. A trip takes up to `jitter` (0s) longer, and a healthy link's two ways may differ by `tolerance` (0s). `cable` names the cable that it's in, and declares it if it's new |
| `protect NAME A B` | `limit`, the greatest bound with which the pair may run or hold over |
| `prefer STATION LINK` | None. The link has to end at the station. A station may have one such line, and the reference none |
| `reroute LINK` | `at`, and the new `delay`, `out` or `back` |
| `outage NAME`, of a link or a station | `from` (0s) and `until` (never) |
| `run` | `period` of a round (1s), and `until` (one round past the last change) |

Times are in `ns`, `us`, `ms` or `s`, up to a year, or an hour for a link's. Rates are in `ppb` or
`ppm`, up to 1%. A period is at least 1ms. A probe has a quarter of it to get around its loop, and
the report says so if that's too short.

A station knows its drift bound, and its own links' jitter and tolerance, but no delay, offset or
outage.

With a few faults, a round takes under a second to simulate for 100 stations, and up to about five
seconds for 400. It can take longer if late or lost messages leave many stations with different
results. Every round is simulated, so give a scenario that spans months a long period.

## Reading the report
NOTES.md has the exact rules behind these words.

### Links
Each link is measured once in a round. That *reading* says how far one end's clock is ahead of the
other's, and its *allowance* is the most that it can be wrong by while the link is healthy. A loop
is *flagged* if its readings add up to more than their allowances do.

- **Suspect** links are those in any smallest set of faults that would explain the totals. Links
  that the evidence can't tell apart share a line, even if they're in different places, and a link
  with a line to itself is a *lone suspect*. If there are too many faults to work that out, the
  report says so, and every link in that part of the network is suspect.
- **Unverifiable** links are on no loop that a probe got around.
- **Checked** links are the rest. A bias that's within the allowances can still hide on one, and so
  can faults that cancel, or that look just like fewer faults elsewhere, as when two fibers in one
  cable are rerouted alike.
- **Caught earlier** names the links that a running station remembers as lone suspects, unless
  they're lone suspects in this round too. A station clears such a link once it's checked, on a loop
  that's tight enough to have shown the fault. A link can still be cleared unmended if it was caught
  on a loose loop, if its fault is close to a loop's allowance, or if a second, equal fault hides
  it.

### Timing paths
A timing path leads from a station to the reference, and has the worst label of its links. Its
**true bias** is how far ahead it would put the station's clock as the round starts, which only the
simulator knows. A round with a change in it may show a bias that was just mended, or a path to a
reference that's down.

A station takes the tightest of the paths that it trusts most. With a `prefer` line, it takes a
checked path that begins with that link instead, however long or loose, and otherwise the preference
only breaks ties. **A preference doesn't take a station over a link that it caught,** if it knows a
checked path without one.

The report pools the evidence of all running stations, but each chooses by what it has heard itself.
One that missed some results can take a path that the report calls suspect, even when there's a
checked one, and its line then says what it believes.

### Protection
A `protect` line declares a *pair*, the two ends of a power link. The pair's *offset*, how far B is
ahead of A, is read along its *chain*, which is both ends' timing paths less what they share. So a
loose preferred link can block a pair. Each cable in the chain needs a *witness*, a route from A to
B that avoids it. The *bound* covers the offset's error whichever one cable is faulty, and what the
clocks can drift until the next round ends.

- **Run** means that the bound is at most the limit, and the pair adopts the offset.
- **Holdover** means that it can't run, but keeps its last offset, whose bound grows by a round's
  drift.
- **Blocked** means that an end is down, or that it can't run and has no last offset whose bound is
  still within the limit.
- **True error** is how far B is really ahead of A as the next round starts, less the pair's offset.
  Only the simulator knows it.

A change of decision or reason prints the round, and a change in these times alone doesn't.

**Two faulty cables can break a bound,** since a chain and its witness may then be wrong alike. So
give links that may fail together the same `cable=`. Any other link is a cable by itself.

## What's proved, and what's only tested
These rules are proved for every input. That the program never panics or hangs is only tested.

- **Alarms.** If a link keeps within its jitter and tolerance, and its clocks within their drift
  bounds, its reading is *healthy*, which is to say within its allowance. A loop is flagged exactly
  when its total exceeds its allowance. A loop of healthy readings is never flagged, and one with a
  single bias of more than twice its allowance always is. If no loop is flagged, no link is suspect.
- **Unverifiable links.** A link that's on no loop of the scenario is always unverifiable, whatever
  goes out or comes late. The proof relies on a check that's made as each probe comes home, that it
  ended where it began and crossed no link twice.
- **Suspects.** If a loop is flagged, and only one link's readings are unhealthy, that link is
  suspect. Links that lie on just the same probed loops get the same label and the same group.
- **Caught links.** A station catches each of its lone suspects. It only clears one if a loop
  through it allows less than the fault's size as it was measured, which can be far more than the
  real fault.
- **Timing paths.** A path leads to the reference over real links, and visits no station twice. A
  station calls it checked exactly when all of its links are. If it knows a checked path it takes
  one, and one without a caught link if it can. Within that rule, it takes a checked path that
  begins with its preferred link whenever it knows one.
- **Protection.** A pair never runs or holds over with a bound above its limit, or with an end down.
  If all readings outside one cable are healthy when it runs, its real error stays within the bound
  for two periods from when its ends joined the round. Each holdover's bound lasts one period more.
  A witness is found whenever the rules allow one, and no other route ranks better.
- **Agreement.** Stations that heard the same results, in any order, label the links alike.

The rest is only tested, mostly against slow models on random networks of up to twelve stations:

- Scenarios are read correctly, the simulated clocks, delays and outages follow them, and the report
  says what was found, with no station's evidence left out.
- Each station gets the preference that the scenario names, and links that name one cable count as
  one.
- Stations measure with the right timestamps, every probe in a round gets the same reading of a
  link, and the allowances aren't needlessly large.
- If nothing is late and no outage begins or ends in a round, every link on a working loop is
  probed, and connected stations agree.
- The suspects are no more than the smallest sets of faults call for, they're grouped by the rules,
  and each fault's size is measured on the tightest loop that avoids the others.
- Stations and pairs carry what they remember from round to round, and a station that's down
  forgets.
- Of the paths that a station trusts alike, it takes the tightest.
- A pair gets a bound whenever the rules give one, and it's no larger than they say.
- Pairs and cables change nothing that the stations do, and a preference changes no label or other
  path.

## Working on the code
`stet prove --thorough` checks the proofs, and `stet test --thorough --scripts` runs the tests.

Start at src/station.stet, which has the rules that one station follows. It labels links with
findings.stet, remembers them with memory.stet, and chooses its path with timing.stet.
simulation.stet runs the stations, and protection.stet decides for the pairs. Claims sit with their
functions, and the longer proofs are in src/proofs/.

A module's tests are beside it, and src/rounds.tests tries the rules on random runs. src/cases/ runs
the whole command, in a file for each topic, and compares its output with src/cases/reports/. The
helpers that tests share are in src/testing/, and the scripts in test/ try the built program.
