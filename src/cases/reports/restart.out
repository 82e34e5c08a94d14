Round 1, at 0s
  Loops: 3 probed, 0 flagged
  Suspect links: none
  Unverifiable links: none
  Timing paths to Shore:
    Island  checked  true bias 0s  Island -sea1- Shore

Round 2, at 1s
  Loops: 3 probed, 2 flagged, including
    flagged  total -200us  allowance 152ns  Shore -sea2- Island -sea1- Shore
  Suspect links:
    sea1
  Unverifiable links: none
  Timing paths to Shore:
    Island  checked  true bias 0s  Island -sea2- Shore

Round 3, at 2s
  Loops: 0 probed, 0 flagged
  Suspect links: none
  Unverifiable links:
    sea1   didn't answer
    sea2   didn't answer
    sea3   didn't answer
    radio  didn't answer
  Caught earlier: sea1
  Timing paths to Shore:
    Island  down

Round 4, at 3s
  Loops: 1 probed, 0 flagged
  Suspect links: none
  Unverifiable links:
    sea2  didn't answer
    sea3  didn't answer
  Caught earlier: sea1
  Timing paths to Shore:
    Island  checked  true bias -200us  Island -sea1- Shore

Round 5, at 4s
  Loops: 0 probed, 0 flagged
  Suspect links: none
  Unverifiable links:
    sea1   didn't answer
    sea2   didn't answer
    sea3   didn't answer
    radio  didn't answer
  Timing paths to Shore:
    Shore   down
    Island  no path
