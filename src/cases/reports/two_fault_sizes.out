Round 1, at 0s
  Loops: 3 probed, 3 flagged, including
    flagged  total -250us  allowance 152ns  Shore -sea2- Island -sea1- Shore
  Suspect links:
    sea1
    sea2
  Unverifiable links:
    radio  didn't answer
  Timing paths to Shore:
    Island  checked  true bias 0s  Island -sea3- Shore

Round 2, at 1s
  Loops: 1 probed, 0 flagged
  Suspect links: none
  Unverifiable links:
    sea1  didn't answer
    sea3  didn't answer
    sea4  didn't answer
  Caught earlier: sea1, sea2
  Timing paths to Shore:
    Island  checked  true bias 0s  Island -radio- Shore
