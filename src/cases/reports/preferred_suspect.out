Round 1, at 0s
  Loops: 2 probed, 0 flagged
  Suspect links: none
  Unverifiable links: none
  Timing paths to Shore:
    Island  checked  true bias 0s  Island -sea3- Shore

Round 2, at 1s
  Loops: 2 probed, 1 flagged
    flagged  total 200us  allowance 202ns  Shore -sea3- Island -sea1- Shore
  Suspect links:
    sea3
  Unverifiable links: none
  Timing paths to Shore:
    Island  checked  true bias 0s  Island -sea1- Shore

Round 4, at 3s
  Loops: 2 probed, 0 flagged
  Suspect links: none
  Unverifiable links: none
  Timing paths to Shore:
    Island  checked  true bias 0s  Island -sea3- Shore
