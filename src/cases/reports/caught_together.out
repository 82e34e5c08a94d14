Round 1, at 0s
  Loops: 3 probed, 1 flagged
    flagged  total -50us  allowance 152ns  Shore -east- Island -west- Shore
  Suspect links:
    east
  Unverifiable links: none
  Timing paths to Shore:
    Island  checked  true bias 0s  Island -west- Shore

Round 2, at 1s
  Loops: 3 probed, 3 flagged, including
    flagged  total -250us  allowance 152ns  Shore -east- Island -west- Shore
  Suspect links:
    west
    east
  Unverifiable links: none
  Timing paths to Shore:
    Island  checked  true bias 0s  Island -sea3- Shore

Round 3, at 2s
  Loops: 0 probed, 0 flagged
  Suspect links: none
  Unverifiable links:
    west  no probe got around any of its loops
    east  didn't answer
    sea3  didn't answer
    sea4  didn't answer
  Caught earlier: west, east
  Timing paths to Shore:
    Island  unverifiable  true bias -200us  Island -west- Shore
