Round 1, at 0s
  Loops: 3 probed, 3 flagged, including
    flagged  total -200us  allowance 152ns  Shore -east- Island -west- Shore
  Suspect links:
    west
  Unverifiable links: none
  Timing paths to Shore:
    Island  checked  true bias 0s  Island -east- Shore

Round 2, at 1s
  Loops: 2 probed, 2 flagged, including
    flagged  total -50us  allowance 252ns  Shore -sea3- Island -east- Shore
  Suspect links:
    east
  Unverifiable links:
    west  didn't answer
  Caught earlier: west
  Timing paths to Shore:
    Island  checked  true bias 0s  Island -sea3- Shore

Round 3, at 2s
  Loops: 1 probed, 0 flagged
  Suspect links: none
  Unverifiable links:
    west  didn't answer
    east  didn't answer
  Caught earlier: west, east
  Timing paths to Shore:
    Island  checked  true bias 0s  Island -sea3- Shore
