# Clock errors around loops

If a fiber is slower one way than the other, the clocks at its ends disagree by half of the
difference, and no exchange over that fiber can show it. Around a loop, though, true offsets add up
to zero. This command simulates substations that send probes around loops, share the results,
isolate the suspect links, and choose timing paths that avoid them. It also says when a power link's
protection may run.

    stet build
    tmp/main examples/undersea.txt

In that example, one direction of `sea1` gets 400us slower after two seconds:

    Round 3, at 2s
      Loops: 4 probed, 3 flagged, including
        flagged  total -200.089us  allowance 285ns  Shore -sea2- Island -sea1- Shore
      Suspect links:
        sea1
      Unverifiable links:
        spur  on no loop
      Timing paths to Grid:
        Shore   checked       true bias 0s  Shore -feeder- Grid
        Coast   checked       true bias 0s  Coast -inland- Grid
        Island  checked       true bias 0s  Island -sea2- Shore -feeder- Grid
        Wind    unverifiable  true bias 0s  Wind -spur- Island -sea2- Shore -feeder- Grid

A round is printed when its conclusions change, and `--loops` prints every loop of every round.
`--seed N` picks other random numbers. With no file, the scenario is read from standard input. The
exit code is 0 whatever is found, 2 for bad input, and 3 if output was lost.

- **Suspect** links are those in any smallest set of faults that would explain the totals. Links
  that the evidence can't tell apart share a line. Such a group may hold faults in different places,
  if which link is to blame in one place depends on which is in another. If there are too many faults
  to work that out, the report says so, and every link in that part of the network is suspect.
- **Unverifiable** links are on no loop that a probe got around.
- **Checked** links are the rest. A bias that's within the allowances can still hide on one, and so
  can faults that cancel, or that look just like fewer faults elsewhere, as when two fibers in one
  cable are rerouted alike.
- **Caught earlier** names the links that a running station has found to be lone suspects, and
  hasn't cleared, unless they're lone suspects in this round too. A station clears a link once it's
  checked, on a passed loop whose allowance is less than the fault's size. Until then it prefers any
  checked path without such a link, but takes a checked path over one before an unchecked path. The
  size comes from the tightest loop around the other faults, and is only as exact as that loop, so
  a fault that was caught on a loose loop, or is close to a loop's allowance, can be cleared
  unmended. A second, equal fault can clear a caught link too, and a station that goes down forgets
  what it caught.
- **True bias** is how far ahead a path would put the station's clock, as the round starts. Only
  the simulator knows it. A round with a change isn't marked, and may show a bias that was just
  mended, or a path to a reference that's down.

## Preferred links
A station takes the tightest path that it trusts. A line such as `prefer Island owned` has it take a
checked path that begins with that link instead, however long or loose. If it knows no such path,
the preference only breaks a tie between paths that it trusts alike. A route that would come back
through the station isn't a path, so preferring a dead end has no effect.

**A preference doesn't take a station over a link that it holds as caught,** if it knows a checked
path without one.

Other stations choose as before, even if their paths run through this one. A pair's chain follows
the paths that its ends took, so a loose preferred link can widen its bound, and even block it.

## Protection
A power link's protection trips falsely if the clocks at its ends disagree. A `protect` line declares
such a pair, A and B, and the most that they may disagree by. Each pair gets a line in the report:

    Protection hvdc: run, bound 4.51us, true error 10ns
    Protection hvdc: holdover, bound 6.51us, true error 20ns (no witness for sea)
    Protection hvdc: blocked (no witness for sea)

The pair's *offset*, how far B is ahead of A, is read along its *chain*: both ends' timing paths,
less what they share. Each cable in the chain needs a *witness*, a route from A to B that avoids it.
The *bound* covers the offset's error whichever one cable is faulty, and what the clocks can drift
until the next round ends. NOTES.md has the rules.

- **Run** means that the bound is at most the limit, and the pair adopts the offset.
- **Holdover** means that it keeps its last offset, and its bound grows by a round's drift.
- **Blocked** means that it can't run, and that an end is down, or it has no last offset whose bound
  is still within the limit.
- **True error** is how far B is really ahead of A as the next round starts, less the pair's offset.
  Only the simulator knows it.

A change of decision or reason prints the round, and a change in these lines' times alone doesn't.

**Two faulty cables can break a bound,** since a chain and its witness may then be wrong alike. So
give links that may fail together the same `cable=`. Any other link is a cable by itself.

## Scenarios
Each line is one of these. `#` starts a comment, and a name has to be declared before it's used.
Stations, links, pairs and named cables can't share a name.

| Line | Settings, each written as `key=value` |
|-|-|
| `station NAME`, with `reference` after exactly one | `offset` (0s), `drift-bound` (0ppm), and `drift` (random, within the bound) |
| `link NAME A B` | `delay` both ways, or `out` from A and `back` from B. A trip takes up to `jitter` (0s) longer, and a healthy link's two ways may differ by `tolerance` (0s). `cable` names the cable that it's in, and declares it if it's new |
| `protect NAME A B` | `limit`, the greatest bound with which the pair may run or hold over |
| `prefer STATION LINK` | None. The link has to end at the station. A station may have one such line, and the reference none |
| `reroute LINK` | `at`, and the new `delay`, `out` or `back` |
| `outage NAME`, of a link or a station | `from` (0s) and `until` (never) |
| `run` | `period` of a round (1s), and `until` (one round past the last change) |

Times are in `ns`, `us`, `ms` or `s`, up to a year, or an hour for a link's. Rates are in `ppb` or
`ppm`, up to 1%. A period is at least 1ms. A probe has a quarter of it to get around its loop, and
the report says so if that's too short.

A station knows its drift bound, and its own links' jitter and tolerance, but no delay, offset or
outage. src/station.stet has the rules that it follows. With a few faults, a round takes under a
second to simulate for 100 stations, and up to about five seconds for 400. It can take longer if late
or lost messages leave many stations with different results, since each set is worked through
separately. Every round is simulated, even if nothing changes, so give a scenario that spans months a
long period.

## What's proved, and what's tested
The proofs cover every call that returns. That the program never panics or hangs is only tested.

A station's *findings* are the loops that it has heard of when it decides, and the labels that they
give each link. The report pools the findings of all running stations. That the pooling leaves
nothing out is only tested.

**Alarms**
- Proved: if both clocks keep within their drift bounds, and a link's trips differ by no more than
  its jitter and tolerance, its reading is within its allowance of the true offset. Such a reading
  is called healthy below.
- Proved: a loop is flagged exactly when the size of its readings' total exceeds the sum of their
  allowances. A loop of healthy readings is never flagged, and one that's healthy but for one
  biased link always is, if the bias is more than twice the loop's allowance.
- Proved: if no loop is flagged, no link is suspect.
- Only tested: stations give those functions the right stamps and readings, and every probe in a
  round gets the same reading of a link.
- Only tested: the allowances aren't needlessly large. Unless an outage begins or ends in the round,
  a link's is at most half of its jitter and tolerance, plus about what its two clocks can drift in
  one round trip, however long the period is.

**Unverifiable links**
- Proved: in every round, whatever goes out or comes late, each loop in anyone's findings is made of
  the scenario's links. A link that's on no loop of the scenario is unverifiable, both to each
  station and in the pooled findings that are reported.
- Proved: the findings keep a result for each loop that they're given, and add none. A link is
  unverifiable exactly when it's on none of those loops.
- Checked at run time, for every probe that counts: it ends where it began, and crosses no link
  twice. The proofs above rely on that check.
- Only tested: if no message is late and no outage begins or ends in a round, every link that's on a
  loop of working links is probed.

**Suspects**
- Proved: if a loop in the findings is flagged, and all of their readings but one link's are
  healthy, that link is suspect, even if the search runs out of trials.
- Proved: links that lie on exactly the same loops of the findings get the same label, and a group
  of suspects that has one of them has them all.
- Only tested: the suspects are just the links of the smallest explanations, so a lone fault is
  narrowed as far as it can be. The groups are those that NOTES.md's rule gives, in whatever order
  the explanations are found. Each group's number of faults is right, and no link is in two groups. A
  search that runs out of trials clears no link that a full one would suspect.

**Caught links**
- Proved: a station holds each of its lone suspects as caught, and only clears a caught link if some
  loop through it allows less than the size that it remembers. That size is a loop's total, and can
  be far more than the real fault. So a link that was caught on loose loops can be cleared unmended.
- Proved of the function that updates the caught links: it catches and clears just as NOTES.md says,
  and remembers the size that the findings give each fault.
- Proved: the links chosen for "Caught earlier" are just those that a running station holds as
  caught, apart from the lone suspects of the pooled findings.
- Only tested: a fault's size comes from the tightest loop around the other faults. A station carries
  its caught links from round to round until it's down, and the report prints their names, in order.

**Timing paths**

These go by the links that a station has heard of, and by its own findings. One that missed some
results can take a path that the report calls suspect, even when there's a checked one. A path is
*safer* if it ranks better by the five kinds of link in NOTES.md, such as caught and suspect.

- Proved: a station's path leads from it to the reference, over the scenario's links, and visits no
  station twice. The station labels it checked exactly when all of its links are, and suspect
  exactly when one is.
- Proved: if a station knows a checked path, it takes one. If it knows a checked path with no link
  that it holds as caught, it takes one of those.
- Proved: if it knows a checked path that begins with its preferred link, it takes such a path,
  unless they all have a caught link and another checked path has none.
- Proved: if the paths that begin with its preferred link are all unchecked, it still takes one,
  unless another path is safer. Whenever it takes that link, it takes the safest path that begins so.
- Proved of the function that chooses a path: it finds one whenever the known links have one. No
  other path is safer, unless it chose a checked path that begins with the preferred link.
- Proved of the function that updates the distrusted links: it does just what NOTES.md says, and
  never leaves a checked link among them.
- Only tested: stations hear of the links that work, give those two functions what they remember,
  and forget it when they're down.
- Only tested: a station's other ties go to the least exact total of jitter and tolerance, and then
  the fewest hops.
- Only tested: each station is given the preference that the scenario names, and that changes no
  loop, suspect or caught link, and no other station's path.

**Protection**
- Proved: a pair never runs or holds over with a bound above its limit, or with an end that's down.
- Proved: if a pair runs, and all of the pooled readings outside one cable are healthy, its real
  error stays within the bound for two periods from when its ends joined the round, however their
  clocks wander within their drift bounds. Each holdover keeps the offset, and gives a bound that
  lasts one period longer.
- Proved of the function that decides: given a round's bound and the growth, a pair runs exactly
  when its limit allows. If it ran or held over last round, it's only blocked if an end is down or
  the grown bound is over the limit.
- Proved of the function that chooses a cable's witness: it finds a route that the rules allow,
  whenever the scenario has one. No other such route has fewer suspects, or as few and is narrower,
  or ties on both and has fewer hops.
- Only tested: the chain, the margins, the growth and the reason are just those that the rules
  give, so a bound is found whenever there is one, and isn't needlessly large. Each decision is
  carried into the next round, and the true error is right.
- Only tested: links that name the same cable count as one cable. Pairs and cables change no loop,
  suspect, caught link or timing path.

**Agreement**
- Proved: a station's findings come from all of the results that it has heard when it decides, and
  don't depend on the order in which it heard them. The simulator works them out once for stations
  that heard the same results, and each gets just what it would have found alone.
- Only tested: if no outage begins or ends in a round, connected stations agree, or else the report
  says that messages came too late.

Reading scenarios, the simulated clocks, delays and outages, and the wording of the report are only
tested. Most of the tests above compare with slow models, on generated runs of eight rounds and up
to twelve stations (src/rounds.tests) or on networks of five. The longer proofs are in src/proofs/.
