Round 1, at 0s
  Loops: 1 probed, 0 flagged
  Suspect links: none
  Unverifiable links: none
  Timing paths to Grid:
    Shore   checked  true bias 0s  Shore -feeder- Grid
    Island  checked  true bias 0s  Island -ferry- Grid
  Protection hvdc: run, bound 5.017us, true error 0s

Round 2, at 500ms
  Loops: 0 probed, 0 flagged
  Suspect links: none
  Unverifiable links:
    feeder  didn't answer
    ferry   didn't answer
    sea1    no probe got around any of its loops
  Timing paths to Grid:
    Shore   no path
    Island  no path
    Grid    down
  Protection hvdc: holdover, bound 6.519us, true error 0s (Shore has no path)

Round 3, at 1s
  Loops: 0 probed, 0 flagged
  Suspect links: none
  Unverifiable links:
    feeder  didn't answer
    ferry   didn't answer
    sea1    didn't answer
  Timing paths to Grid:
    Shore   no path
    Island  down
    Grid    down
  Protection hvdc: blocked (Island is down)

Round 4, at 1.5s
  Loops: 0 probed, 0 flagged
  Suspect links: none
  Unverifiable links:
    feeder  didn't answer
    ferry   didn't answer
    sea1    no probe got around any of its loops
  Timing paths to Grid:
    Shore   no path
    Island  no path
    Grid    down
  Protection hvdc: blocked (Shore has no path)

Round 5, at 2s
  Loops: 1 probed, 0 flagged
  Suspect links: none
  Unverifiable links: none
  Timing paths to Grid:
    Shore   checked  true bias 0s  Shore -feeder- Grid
    Island  checked  true bias 0s  Island -ferry- Grid
  Protection hvdc: run, bound 5.017us, true error 0s
