Round 1, at 0s
  Loops: 4 probed, 0 flagged
  Suspect links: none
  Unverifiable links:
    spur  on no loop
  Timing paths to Grid:
    Shore   checked       true bias 0s  Shore -feeder- Grid
    Coast   checked       true bias 0s  Coast -inland- Grid
    Island  checked       true bias 0s  Island -sea1- Shore -feeder- Grid
    Wind    unverifiable  true bias 0s  Wind -spur- Island -sea1- Shore -feeder- Grid

Round 3, at 2s
  Loops: 4 probed, 3 flagged, including
    flagged  total -200.089us  allowance 285ns  Shore -sea2- Island -sea1- Shore
  Suspect links:
    sea1
  Unverifiable links:
    spur  on no loop
  Timing paths to Grid:
    Shore   checked       true bias 0s  Shore -feeder- Grid
    Coast   checked       true bias 0s  Coast -inland- Grid
    Island  checked       true bias 0s  Island -sea2- Shore -feeder- Grid
    Wind    unverifiable  true bias 0s  Wind -spur- Island -sea2- Shore -feeder- Grid

Round 5, at 4s
  Loops: 2 probed, 1 flagged
    flagged  total -199.976us  allowance 273ns  Shore -sea2- Island -sea1- Shore
  Suspect links:
    at least 1 of sea1, sea2 (can't be told apart)
  Unverifiable links:
    ferry  didn't answer
    spur   on no loop
  Caught earlier: sea1
  Timing paths to Grid:
    Shore   checked  true bias 0s  Shore -feeder- Grid
    Coast   checked  true bias 0s  Coast -inland- Grid
    Island  suspect  true bias 0s  Island -sea2- Shore -feeder- Grid
    Wind    suspect  true bias 0s  Wind -spur- Island -sea2- Shore -feeder- Grid

Round 7, at 6s
  Loops: 4 probed, 3 flagged, including
    flagged  total -200.014us  allowance 268ns  Shore -sea2- Island -sea1- Shore
  Suspect links:
    sea1
  Unverifiable links:
    spur  on no loop
  Timing paths to Grid:
    Shore   checked       true bias 0s  Shore -feeder- Grid
    Coast   checked       true bias 0s  Coast -inland- Grid
    Island  checked       true bias 0s  Island -sea2- Shore -feeder- Grid
    Wind    unverifiable  true bias 0s  Wind -spur- Island -sea2- Shore -feeder- Grid

No change through round 10.
