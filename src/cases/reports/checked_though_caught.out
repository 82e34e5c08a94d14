Round 1, at 0s
  Loops: 4 probed, 0 flagged
  Suspect links: none
  Unverifiable links: none
  Timing paths to Shore:
    Island  checked  true bias 0s  Island -sea1- Shore
    Coast   checked  true bias 0s  Coast -land1- Shore

Round 2, at 1s
  Loops: 4 probed, 2 flagged, including
    flagged  total -200us  allowance 152ns  Shore -sea2- Island -sea1- Shore
  Suspect links:
    sea1
  Unverifiable links: none
  Timing paths to Shore:
    Island  checked  true bias 0s  Island -sea2- Shore
    Coast   checked  true bias 0s  Coast -land1- Shore

Round 3, at 2s
  Loops: 2 probed, 1 flagged
    flagged  total 50us  allowance 152ns  Shore -land2- Coast -land1- Shore
  Suspect links:
    at least 1 of land1, land2 (can't be told apart)
  Unverifiable links:
    sea2  didn't answer
    sea3  didn't answer
  Caught earlier: sea1
  Timing paths to Shore:
    Island  checked  true bias -200us  Island -sea1- Shore
    Coast   checked  true bias -200us  Coast -radio- Island -sea1- Shore
