Round 1, at 0s
  Loops: 2 probed, 0 flagged
  Suspect links: none
  Unverifiable links:
    feeder  on no loop
  Timing paths to Grid:
    Shore   unverifiable  true bias -300us  Shore -feeder- Grid
    Island  unverifiable  true bias -300us  Island -sea1- Shore -feeder- Grid
  Protection hvdc: run, bound 201ns, true error 0s
  Protection overhead: blocked (feeder is unverifiable)

Round 2, at 1s
  Loops: 2 probed, 2 flagged, including
    flagged  total -200us  allowance 202ns  Shore -sea3- Island -sea1- Shore
  Suspect links:
    sea1
  Unverifiable links:
    feeder  on no loop
  Timing paths to Grid:
    Shore   unverifiable  true bias -300us    Shore -feeder- Grid
    Island  unverifiable  true bias -300.1us  Island -sea2- Shore -feeder- Grid
  Protection hvdc: run, bound 251ns, true error -100ns
  Protection overhead: blocked (feeder is unverifiable)

No change through round 3.
