Round 1, at 0s
  Loops: 2 probed, 0 flagged
  Suspect links: none
  Unverifiable links: none
  Timing paths to Shore:
    Island  checked  true bias 0s  Island -sea1- Shore

Round 2, at 1s
  Loops: 2 probed, 2 flagged, including
    flagged  total -200us  allowance 152ns  Shore -sea2- Island -sea1- Shore
  Suspect links:
    sea1
  Unverifiable links: none
  Timing paths to Shore:
    Island  checked  true bias 0s  Island -sea2- Shore

Round 3, at 2s
  Loops: 2 probed, 2 flagged, including
    flagged  total -200us  allowance 152ns  Shore -sea2- Island -sea1- Shore
  Suspect links:
    at least 2 of sea1, sea2, sea3 (can't be told apart)
  Unverifiable links: none
  Caught earlier: sea1
  Timing paths to Shore:
    Island  suspect  true bias 0s  Island -sea2- Shore

No change through round 5.
