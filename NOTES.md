# Notes

## Open questions
None.

## Rules that must always hold
1. A loop is flagged exactly when its total exceeds its measurement and drift allowance, so healthy
   links and clocks never raise an alarm.
2. A link on no loop is always labeled unverifiable, and so is one that no probe got around.
3. If one link is faulty and a loop is flagged, that link is among the suspects.
4. Links that the evidence can't tell apart are reported together, and none is singled out.
5. No station takes its time over a suspect link if it knows a checked path, and a path is only
   called checked if every link on it is.
6. Stations that can hear each other in time, for a whole round, reach the same findings.
7. While a station keeps running, a loop too loose to have flagged a fault of the size that it
   remembers never clears a link that it caught.
8. A station never takes its time over a link that it holds as caught, if it knows a checked path
   with no such link. This wins over a preference.
9. Every link that a running station holds as caught is named in that round's conclusions, as a lone
   suspect or as caught earlier.
10. A pair never runs or holds over with a bound above its limit.
11. If all faulty readings were in one cable when a pair adopted its offset, its real error stays
    within each bound given for that offset, until the following round ends.
12. Pairs and cables change no loop, suspect, caught link or timing path.
13. A timing path never visits a station twice.
14. A preference changes no loop, suspect or caught link, and no other station's timing path.
15. No route that could be a witness has as few suspects as the one chosen, and is narrower.
16. The same smallest explanations give the same groups, whatever the order of the scenario's lines.
17. Each station decides from only what it has heard and remembers.

## Other rules
- A link is measured once in a round, near its start. Later changes show in the next round, so a
  path may cross a link that has gone out since. Nothing that's lost is sent again within a round.
- One bad reading raises an alarm. A reroute that falls between a ping and its reply biases that
  reading, even if it slows both ways alike, so the link counts as faulty for that round.
- A station that joins a round wakes its neighbors, so a longer period doesn't widen the allowances.
- A message is lost if its link is out at any moment of its trip. If it's still on its way when the
  round ends, the report says that messages came too late.
- A station that's out for any part of a round takes no further part in it, is reported as down, and
  forgets which links it distrusted or caught.
- A station catches a link that's a group of suspects by itself in its own findings. It remembers the
  fault's size. That's the total, ignoring sign, of the tightest loop that the round's readings make
  through the link and around the other faults, probed or not, or 1ns over that loop's allowance if
  that's more. Catching it again replaces the size.
- If the smallest explanations differ on which are the other faults, a fault is sized for each, and
  the least size counts. A larger one could let a loose loop clear it unmended.
- A caught link is cleared in a round in which the station finds it checked, and on a passed loop
  whose allowance is less than that size. Catching and clearing come before the choice of path.
- A link is distrusted from when it's suspected until it's next checked, unless links that were
  distrusted already account for its group.
- Paths are ranked by the fewest links that are caught and not checked, then distrusted, then suspect,
  then unverifiable, and then caught though checked. A link counts under the first kind that it fits.
  Ties go to a path that begins with the station's preferred link, then to the least exact total of
  jitter and tolerance, and then the fewest hops. Drift doesn't count.
- A station that knows a checked path that begins with its preferred link takes the best ranked of
  those, however long or loose, unless rule 8 forbids it. If every checked path has a caught link,
  the preferred one wins even if it has more of them.
- A preferred link has no effect if every route that begins with it comes back through the station,
  or if the path that the station would take anyway begins with it.
- A station may prefer one link, which has to end at it. The reference may prefer none.
- A station whose every path crosses a suspect still names the least bad, and labels it suspect.
- The loops, the suspects, and the labels of links and paths come from one round's evidence alone.
- The report's suspects and verdicts pool the evidence of every running station. If a station missed
  some of it and would label its own path differently, its line says what it believes.
- Suspects are only sought among loops that are joined, by shared links, to one that was flagged.
- Two suspects are joined if swapping one for the other turns a smallest explanation into another.
  Links joined in this way, or a link joined to none, make a group if every smallest explanation has
  the same number of them.
- The remaining suspects make as many groups as are independent. That is, among these links, one
  group's part of any smallest explanation can go with the other groups' parts of any other.
- If 2,000 trials don't find the smallest explanations, every link of those joined loops is suspect,
  and the report says that there were too many faults.
- A clock whose drift is beyond its own bound is refused, since no allowance would then be honest.
- Clocks run free. Stations choose a path, but the simulation doesn't steer their clocks by it.
- A pair's chain is both ends' timing paths, less any link that both cross in the same direction. A
  link that they cross in opposite directions counts twice, in the offset and in the allowance.
- Each cable in the chain needs a witness: a route from A to B that avoids that cable, unverifiable
  links, lone suspects and links caught earlier, all as the report has them. It's the one with the
  fewest suspects, then the least width, and then the fewest hops, whatever any station prefers, and
  even if another route would give a smaller bound.
- A route's width is half of its links' jitter and tolerance, unrounded, plus its readings'
  allowances for drift in that round.
- A witness's margin is its readings' allowances, plus the distance between its offset and the
  chain's. A pair's growth is each end's drift bound times the period, rounded up, and then added.
- A pair's bound is the greatest of its witnesses' margins and its chain's allowance, plus twice its
  growth. It runs if that's at most its limit. Otherwise it holds over, with one more growth on its
  last bound, while that's within the limit and neither end is down. Once blocked, it has to run
  before it can hold over again.
- If a pair doesn't run, its reason is the first of these: an end is down, an end has no path, a link
  of the chain is unverifiable, a cable has no witness, or the bound is too large. A comes before B,
  and links go in the order in which they were declared.
- A pair's limit is required, and may be 0s. Several pairs may have the same ends.
- The first link that names a cable declares it. Like any name, it can't be empty or contain `=`, and
  it can't be that link's own.
