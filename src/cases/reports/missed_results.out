Round 1, at 0s
  Loops: 1 probed, 1 flagged
    flagged  total 200us  allowance 152ns  Shore -sea2- Island -sea1- Shore
  Suspect links:
    at least 1 of sea1, sea2 (can't be told apart)
  Unverifiable links:
    spur  on no loop
  Timing paths to Shore:
    Island  suspect                             true bias 0s  Island -sea1- Shore
    Wind    suspect (it believes unverifiable)  true bias 0s  Wind -spur- Island -sea1- Shore

Round 2, at 1s
  Loops: 1 probed, 1 flagged
    flagged  total 200us  allowance 152ns  Shore -sea2- Island -sea1- Shore
  Suspect links:
    at least 1 of sea1, sea2 (can't be told apart)
  Unverifiable links:
    spur  on no loop, and didn't answer
  Timing paths to Shore:
    Island  suspect  true bias 0s  Island -sea1- Shore
    Wind    no path
