# Notes

## Open questions
None.

## Rules that must always hold
1. A loop is flagged exactly when its total exceeds its measurement and drift allowance, so healthy
   links and clocks never raise an alarm.
2. A link on no loop is always labeled unverifiable, and so is one that no probe got around.
3. If one link is faulty and a loop is flagged, that link is among the suspects.
4. Links that the evidence can't tell apart are reported together, and none is singled out. The same
   smallest explanations give the same groups, whatever the order of the scenario's lines.
5. Each station decides from only what it has heard and remembers. Stations that can hear each other
   in time, for a whole round, reach the same findings.
6. While a station keeps running, a loop too loose to have flagged a fault of the size that it
   remembers never clears a link that it caught.
7. Every link that a running station holds as caught is named in that round's conclusions, as a lone
   suspect or as caught earlier.
8. A station never takes its time over a suspect link if it knows a checked path, or over a link
   that it holds as caught if it knows a checked path with no such link. This wins over a
   preference.
9. A timing path never visits a station twice, and is only called checked if every link on it is.
10. A pair never runs or holds over with a bound above its limit.
11. If all faulty readings were in one cable when a pair adopted its offset, its real error stays
    within each bound given for that offset, until the following round ends.
12. No route that could be a witness has as few suspects as the one chosen, and is narrower.
13. Loops, suspects and caught links depend on no pair, cable or preference. Nor does a timing path,
    but for its own station's preference.

## Other rules
### Rounds
- A link is measured near the start of a round. Later changes show in the next round, so a path may
  cross a link that has gone out since.
- One bad reading raises an alarm. A reroute that falls between a ping and its reply biases that
  reading, even if it slows both ways alike, so the link counts as faulty for that round.
- A station that joins a round wakes its neighbors, so a longer period doesn't widen the allowances.
  Unless an outage begins or ends in the round, a link's is at most half of its jitter and
  tolerance, plus about what its two clocks can drift in one round trip.
- A message is lost if its link is out at any moment of its trip, and isn't sent again. If it's
  still on its way when the round ends, the report says that messages came too late.
- A station that's out for any part of a round takes no further part in it, is reported as down, and
  forgets which links it distrusted or caught.
- Clocks run free. Stations choose a path, but the simulation doesn't steer their clocks by it.

### Suspects
- Suspects come from one round's evidence alone, and are only sought among loops that are joined, by
  shared links, to one that was flagged. If 2,000 trials don't find the smallest explanations, there
  are too many faults, and every link of those loops is suspect.
- Two suspects are joined if swapping one for the other turns a smallest explanation into another.
  Links joined in this way, or a link joined to none, make a group if every smallest explanation has
  the same number of them. The remaining suspects make as many groups as are independent. That is,
  among these links, one group's part of any smallest explanation can go with the other groups'
  parts of any other.

### What a station remembers
- A station catches each lone suspect of its own findings, and remembers the fault's size. That's
  the total, ignoring sign, of the tightest loop that the round's readings make through the link and
  around the other faults, probed or not, or 1ns over that loop's allowance if that's more. If the
  smallest explanations differ on which are the other faults, the least size counts. Catching the
  link again replaces the size.
- A caught link is cleared in a round in which the station finds it checked, and on a passed loop
  whose allowance is less than that size. Catching and clearing come before the choice of path.
- A link is distrusted from when it's suspected until it's next checked, unless links that were
  distrusted already account for its group.

### Timing paths
- Paths are ranked by the fewest links that are caught and not checked, then distrusted, then
  suspect, then unverifiable, and then caught though checked. A link counts under the first kind
  that it fits. Ties go to a path that begins with the station's preferred link, then to the least
  exact total of jitter and tolerance, and then the fewest hops. Drift doesn't count. The best is
  taken even if it's suspect.
- A station that knows a checked path that begins with its preferred link takes the best ranked of
  those, unless rule 8 forbids it. If every checked path has a caught link, the preferred one wins
  even if it has more of them.
- A preferred link has no effect if every route that begins with it comes back through the station,
  or if the path that the station would take anyway begins with it.

### Protection
- A pair's chain leaves out any link that both timing paths cross in the same direction. A link that
  they cross in opposite directions counts twice, in the offset and in the allowance.
- A witness avoids its cable, unverifiable links, lone suspects and links caught earlier, all as the
  report has them. It's the route with the fewest suspects, then the least width, and then the
  fewest hops, whatever any station prefers, and even if another would give a smaller bound. A
  route's width is half of its links' jitter and tolerance, unrounded, plus its readings' allowances
  for drift.
- A pair's bound is the greatest of its witnesses' margins and its chain's allowance, plus twice its
  growth. A witness's margin is its readings' allowances, plus the distance between its offset and
  the chain's. The growth is each end's drift bound times the period, rounded up, and then added.
- Each holdover adds one growth to the last bound. Once blocked, a pair has to run before it can
  hold over again.
- If a pair doesn't run, its reason is the first of these: an end is down, an end has no path, a
  link of the chain is unverifiable, a cable has no witness, or the bound is too large. A comes
  before B, and links go in the order in which they were declared.

### Scenarios
- A clock whose drift is beyond its own bound is refused, since no allowance would then be honest.
- A pair's limit is required, and may be 0s. Several pairs may have the same ends.
- A cable's name, like any other, can't be empty or contain `=`.
