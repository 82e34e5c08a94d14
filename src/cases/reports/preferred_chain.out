Round 1, at 0s
  Loops: 2 probed, 0 flagged
  Suspect links: none
  Unverifiable links: none
  Timing paths to Grid:
    Coast   checked  true bias 0s      Coast -inland2- Grid
    Island  checked  true bias -300ns  Island -ferry- Coast -inland2- Grid
  Protection hvdc: run, bound 602ns, true error -300ns

Round 2, at 1s
  Loops: 1 probed, 0 flagged
  Suspect links: none
  Unverifiable links:
    sea    no probe got around any of its loops
    ferry  didn't answer
  Timing paths to Grid:
    Coast   checked       true bias 0s  Coast -inland2- Grid
    Island  unverifiable  true bias 0s  Island -sea- Grid
  Protection hvdc: holdover, bound 602ns, true error -300ns (sea is unverifiable)

Round 3, at 2s
  Loops: 2 probed, 0 flagged
  Suspect links: none
  Unverifiable links: none
  Timing paths to Grid:
    Coast   checked  true bias 0s      Coast -inland2- Grid
    Island  checked  true bias -300ns  Island -ferry- Coast -inland2- Grid
  Protection hvdc: run, bound 602ns, true error -300ns

No change through round 4.
