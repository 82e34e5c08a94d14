Round 1, at 0s
  Loops: 3 probed, 0 flagged
  Suspect links: none
  Unverifiable links: none
  Timing paths to Shore:
    Coast   checked  true bias 0s  Coast -beach- Shore
    Island  checked  true bias 0s  Island -sea1- Shore
  Protection hvdc: run, bound 152ns, true error 0s

Round 2, at 1s
  Loops: 3 probed, 2 flagged, including
    flagged  total 200us  allowance 203ns  Shore -beach- Coast -ferry- Island -sea1- Shore
  Suspect links:
    at least 1 of beach, ferry (can't be told apart)
  Unverifiable links: none
  Timing paths to Shore:
    Coast   suspect  true bias 0s  Coast -beach- Shore
    Island  checked  true bias 0s  Island -sea1- Shore
  Protection hvdc: run, bound 1.001us, true error 0s

Round 3, at 2s
  Loops: 1 probed, 1 flagged
    flagged  total -5us  allowance 1.052us  Shore -sea2- Island -sea1- Shore
  Suspect links:
    at least 1 of sea1, sea2 (can't be told apart)
  Unverifiable links:
    beach  no probe got around any of its loops
    ferry  didn't answer
  Timing paths to Shore:
    Coast   unverifiable  true bias 0s    Coast -beach- Shore
    Island  suspect       true bias -5us  Island -sea1- Shore
  Protection hvdc: run, bound 6.001us, true error -5us
