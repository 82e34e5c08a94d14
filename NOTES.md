# Notes

## Open questions
SPEC.md is a brief. These are the choices that its owner might want otherwise.

- **How many faults should be assumed?** Loops can't tell two equal faults on two of three parallel
  routes from one opposite fault on the third, and can't see faults that cancel on every loop. The
  stations take the explanations with the fewest faulty links, and suspect every link in any of them.
  That fails for fibers that share a cable. Reroute `sea1` and `sea2` alike in the example, and the
  healthy `ferry` is blamed, while Island's path is called checked and is 200us out. A scenario could
  instead say which links share a cable, and count those as one fault.
- **Should any loop that passes clear a link?** It does, however large its allowance. If a link is
  caught 200us out, and outages then leave it only a loop with `tolerance=1ms`, it's checked again
  and stations go back to it. The owner could set the largest bias that a checked link may hide.
- **What if every path to the reference crosses a suspect?** The station still names its least bad
  path, and labels it suspect. Real protection gear might block instead.
- **Should a suspect be remembered?** Only in choosing paths. Labels come from one round's evidence,
  so a suspect whose loops an outage has cut is labeled unverifiable, as the brief demands.
  Nor is a link that was caught kept apart from later suspects. If a second of three parallel fibers
  goes wrong, all three are distrusted alike, and a station may go back to the first, labeled suspect.
- **Should one bad reading raise an alarm?** It does. A reroute that falls between a ping and its
  reply biases that reading, even if it slows both ways alike, so the link counts as faulty for that
  round. Measuring twice would tell the two apart.
- **Which moment should the report describe?** True bias is as of the round's start, links are
  measured a little later, and a station is down if it was out at any time. So in a round with a
  change, a checked path may show a bias that has just been mended, or lead to a reference that's
  down. The next round is right. The report could instead mark such a round.

## Rules that must always hold
1. A loop is flagged exactly when its total exceeds its measurement and drift allowance, so healthy
   links and clocks never raise an alarm.
2. A link on no loop is always labeled unverifiable, and so is one that no probe got around.
3. If one link is faulty and a loop is flagged, that link is among the suspects.
4. Links that the evidence can't tell apart are reported together, and none is singled out.
5. No station takes its time over a suspect link if it knows a checked path, and a path is only
   called checked if every link on it is.
6. Stations that can hear each other in time, for a whole round, reach the same findings.

## Other rules
- A link is measured once in a round, near its start. Later changes show in the next round, so a
  path may cross a link that has gone out since. Nothing that's lost is sent again within a round.
- A station that joins a round wakes its neighbors, so a longer period doesn't widen the allowances.
- A message is lost if its link is out at any moment of its trip. If it's still on its way when the
  round ends, the report says that messages came too late.
- A station that's out for any part of a round takes no further part in it, is reported as down, and
  forgets which links it distrusted.
- Paths are ranked by the fewest distrusted links, then other suspects, then unverifiable links, and
  then by the least jitter and tolerance, and the fewest hops. A link is distrusted from when it's
  suspected until it's next checked, unless links that were distrusted already account for its group.
- The report's suspects and verdicts pool the evidence of every running station. If a station missed
  some of it and would label its own path differently, its line says what it believes.
- Suspects are only sought among loops that are joined, by shared links, to one that was flagged.
- If 2,000 trials don't find the smallest explanations, every link of those joined loops is suspect,
  and the report says that there were too many faults.
- A clock whose drift is beyond its own bound is refused, since no allowance would then be honest.
- Clocks run free. Stations choose a path, but the simulation doesn't steer their clocks by it.
