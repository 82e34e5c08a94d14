Round 1, at 0s
  Loops: 2 probed, 0 flagged
  Suspect links: none
  Unverifiable links: none
  Timing paths to Shore:
    Island  checked  true bias 0s  Island -sea1- Shore
    Wind    checked  true bias 0s  Wind -spur2- Island -sea1- Shore

Round 2, at 1s
  Loops: 2 probed, 1 flagged
    flagged  total -50us  allowance 152ns  Island -spur2- Wind -spur1- Island
  Suspect links:
    at least 1 of spur1, spur2 (can't be told apart)
  Unverifiable links: none
  Timing paths to Shore:
    Island  checked  true bias 0s  Island -sea1- Shore
    Wind    suspect  true bias 0s  Wind -spur2- Island -sea1- Shore
