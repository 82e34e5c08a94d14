# Clock errors around loops

If a fiber is slower one way than the other, the clocks at its ends disagree by half of the
difference, and no exchange over that fiber can show it. Around a loop, though, true offsets add up
to zero. This command simulates substations that send probes around loops, share the results,
isolate the suspect links, and choose timing paths that avoid them.

    stet build
    tmp/main examples/undersea.txt

In that example, one direction of `sea1` gets 400us slower after two seconds:

    Round 3, at 2s
      Loops: 4 probed, 3 flagged, including
        flagged  total -200.062us  allowance 268ns  Shore -sea2- Island -sea1- Shore
      Suspect links:
        sea1
      Unverifiable links:
        spur  on no loop
      Timing paths to Grid:
        Shore   checked       true bias 0s  Shore -feeder- Grid
        Coast   checked       true bias 0s  Coast -inland- Grid
        Island  checked       true bias 0s  Island -sea2- Shore -feeder- Grid
        Wind    unverifiable  true bias 0s  Wind -spur- Island -sea2- Shore -feeder- Grid

A round is printed when its conclusions change, and `--loops` prints every loop of every round.
`--seed N` picks other random numbers. With no file, the scenario is read from standard input. The
exit code is 0 whatever is found, 2 for bad input, and 3 if output was lost.

- **Suspect** links are those in any smallest set of faults that would explain the totals. Links
  that the evidence can't tell apart share a line.
- **Unverifiable** links are on no loop that a probe got around.
- **Checked** links are the rest. A bias that's within the allowances can still hide on one, and so
  can faults that cancel, or that look just like fewer faults elsewhere.
- **True bias** is how far ahead a path would put the station's clock. Only the simulator knows it.

## Scenarios
Each line is one of these. `#` starts a comment, and a name has to be declared before it's used.

| Line | Settings, each written as `key=value` |
|-|-|
| `station NAME`, with `reference` after exactly one | `offset` (0s), `drift-bound` (0ppm), and `drift` (random, within the bound) |
| `link NAME A B` | `delay` both ways, or `out` from A and `back` from B. A trip takes up to `jitter` (0s) longer, and a healthy link's two ways may differ by `tolerance` (0s) |
| `reroute LINK` | `at`, and the new `delay`, `out` or `back` |
| `outage NAME`, of a link or a station | `from` (0s) and `until` (never) |
| `run` | `period` of a round (1s), and `until` (one round past the last change) |

Times are in `ns`, `us`, `ms` or `s`, up to a year, or an hour for a link's. Rates are in `ppb` or
`ppm`, up to 1%. A period is at least 1ms. A probe has a quarter of it to get around its loop, and
the report says so if that's too short.

A station knows its drift bound, and its own links' jitter and tolerance, but no delay, offset or
outage. src/station.stet has the rules that it follows. With a few faults, a round takes under a
second to simulate for 100 stations, and about 20 seconds for 400.

## What's proved, and what's tested
Proved, for every call that returns:
- If both clocks keep within their drift bounds, and a link's trips differ by no more than its
  jitter and tolerance, its reading is within its allowance of the true offset.
- A loop is flagged exactly when the size of its readings' total exceeds the sum of their
  allowances. A loop of healthy readings is never flagged, and a loop with one biased link always
  is, if the bias is more than twice the loop's allowance.
- A link is labeled unverifiable exactly when it's on none of the loops in the findings.
- A path is labeled checked exactly when all of its links are, and suspect exactly when one is.

Checked at run time, for every probe that counts: it ends where it began, and crosses no link twice.

Only tested, mostly against slow models on generated networks:
- Stations give those functions the right stamps and readings, so healthy networks raise no alarm.
- With no outage and enough time, every link on a loop is probed, and connected stations agree.
- A lone faulty link is among the suspects whenever a loop is flagged, whatever goes out.
- The suspects are those of the smallest explanations, and links on the same loops stay together.
- Paths are real, and avoid suspects where they can.
- Reading scenarios, the simulated network, and the wording of the report.
