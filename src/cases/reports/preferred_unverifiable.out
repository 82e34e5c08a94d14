Round 1, at 0s
  Loops: 2 probed, 0 flagged
  Suspect links: none
  Unverifiable links:
    feeder  on no loop
  Timing paths to Grid:
    Shore   unverifiable  true bias 0s  Shore -feeder- Grid
    Island  unverifiable  true bias 0s  Island -sea2- Shore -feeder- Grid

Round 2, at 1s
  Loops: 2 probed, 1 flagged
    flagged  total -200us  allowance 152ns  Shore -sea2- Island -sea1- Shore
  Suspect links:
    sea2
  Unverifiable links:
    feeder  on no loop
  Timing paths to Grid:
    Shore   unverifiable  true bias 0s  Shore -feeder- Grid
    Island  unverifiable  true bias 0s  Island -sea1- Shore -feeder- Grid
