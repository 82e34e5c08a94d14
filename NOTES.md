# Notes

## Open questions
SPEC.md is a brief. These are the choices that its owner might want otherwise.

- **What size has a fault that no flagged loop crosses?** If two of five parallel fibers are rerouted
  alike, both are lone suspects, but the second may only be probed together with the first, and that
  loop passes. It's still caught. Its size is the total of the tightest loop that the round's readings
  make through it and around the other faults, or 1ns over that loop's allowance if that's more.
- **Should a fault's size leave out other faults?** It doesn't. If a link that's 50us out is only
  probed together with one that's 200us out the other way, its size is 250us. A loop that allows 100us
  can then clear it, unmended. Sizing every fault by a loop around the others would prevent that.

## Rules that must always hold
1. A loop is flagged exactly when its total exceeds its measurement and drift allowance, so healthy
   links and clocks never raise an alarm.
2. A link on no loop is always labeled unverifiable, and so is one that no probe got around.
3. If one link is faulty and a loop is flagged, that link is among the suspects.
4. Links that the evidence can't tell apart are reported together, and none is singled out.
5. No station takes its time over a suspect link if it knows a checked path, and a path is only
   called checked if every link on it is.
6. Stations that can hear each other in time, for a whole round, reach the same findings.
7. While a station keeps running, a loop too loose to have flagged the fault never clears a link
   that it caught.
8. A station never takes its time over a link that it holds as caught, if it knows a checked path
   with no such link.
9. Every link that a running station holds as caught is named in that round's conclusions, as a lone
   suspect or as caught earlier.

## Other rules
- A link is measured once in a round, near its start. Later changes show in the next round, so a
  path may cross a link that has gone out since. Nothing that's lost is sent again within a round.
- One bad reading raises an alarm. A reroute that falls between a ping and its reply biases that
  reading, even if it slows both ways alike, so the link counts as faulty for that round.
- A station that joins a round wakes its neighbors, so a longer period doesn't widen the allowances.
- A message is lost if its link is out at any moment of its trip. If it's still on its way when the
  round ends, the report says that messages came too late.
- A station that's out for any part of a round takes no further part in it, is reported as down, and
  forgets which links it distrusted or caught.
- A station catches a link that's a group of suspects by itself in its own findings. It remembers the
  fault's size, which is the smallest total, ignoring sign, of that round's flagged loops through the
  link. Catching it again replaces the size.
- A caught link is cleared in a round in which the station finds it checked, and on a passed loop
  whose allowance is less than that size. Catching and clearing come before the choice of path.
- A link is distrusted from when it's suspected until it's next checked, unless links that were
  distrusted already account for its group.
- Paths are ranked by the fewest links that are caught and not checked, then distrusted, then suspect,
  then unverifiable, and then caught though checked. A link counts under the first kind that it fits.
  Ties go to the least jitter and tolerance, and then the fewest hops.
- A station whose every path crosses a suspect still names the least bad, and labels it suspect.
- The loops, the suspects, and the labels of links and paths come from one round's evidence alone.
- The report's suspects and verdicts pool the evidence of every running station. If a station missed
  some of it and would label its own path differently, its line says what it believes.
- Suspects are only sought among loops that are joined, by shared links, to one that was flagged.
- If 2,000 trials don't find the smallest explanations, every link of those joined loops is suspect,
  and the report says that there were too many faults.
- A clock whose drift is beyond its own bound is refused, since no allowance would then be honest.
- Clocks run free. Stations choose a path, but the simulation doesn't steer their clocks by it.
