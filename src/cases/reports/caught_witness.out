Round 1, at 0s
  Loops: 2 probed, 2 flagged, including
    flagged  total -200us  allowance 152ns  Shore -sea2- Island -sea1- Shore
  Suspect links:
    sea1
  Unverifiable links: none
  Timing paths to Shore:
    Island  checked  true bias 0s  Island -sea2- Shore
  Protection hvdc: run, bound 151ns, true error 0s

Round 2, at 1s
  Loops: 1 probed, 1 flagged
    flagged  total -10us  allowance 152ns  Shore -sea2- Island -sea1- Shore
  Suspect links:
    at least 1 of sea1, sea2 (can't be told apart)
  Unverifiable links:
    sea3  didn't answer
  Caught earlier: sea1
  Timing paths to Shore:
    Island  suspect  true bias -190us  Island -sea2- Shore
  Protection hvdc: holdover, bound 151ns, true error 0s (no witness for sea2)

No change through round 4.
