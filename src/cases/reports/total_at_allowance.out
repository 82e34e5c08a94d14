Round 1, at 0s
  Loops: 1 probed, 0 flagged
    passed  total 0s  allowance 152ns  A -y- B -x- A
  Suspect links: none
  Unverifiable links: none
  Timing paths to A:
    B  checked  true bias 0s  B -x- A

Round 2, at 1s
  Loops: 1 probed, 0 flagged
    passed  total 152ns  allowance 152ns  A -y- B -x- A
  Suspect links: none
  Unverifiable links: none
  Timing paths to A:
    B  checked  true bias 0s  B -x- A

Round 3, at 2s
  Loops: 1 probed, 1 flagged
    flagged  total 153ns  allowance 152ns  A -y- B -x- A
  Suspect links:
    at least 1 of x, y (can't be told apart)
  Unverifiable links: none
  Timing paths to A:
    B  suspect  true bias 0s  B -x- A
