Round 1, at 0s
  Loops: 3 probed, 3 flagged, including
    flagged  total -200us  allowance 172ns  A -ab2- B -ab1- A
    flagged  total -400us  allowance 98ns   A -ra1- R -rb2- B -ab1- A
  Suspect links:
    ab1
    rb2
  Unverifiable links:
    ra2  didn't answer
  Timing paths to R:
    A  checked  true bias -200us  A -ra1- R
    B  checked  true bias -200us  B -rb1- R

Round 2, at 1s
  Loops: 4 probed, 4 flagged, including
    flagged  total -200us  allowance 172ns  A -ab2- B -ab1- A
  Suspect links:
    at least 3 of ra1, ra2, ab1, ab2, rb1, rb2 (can't be told apart)
  Unverifiable links: none
  Caught earlier: ab1, rb2
  Timing paths to R:
    A  suspect  true bias -200us  A -ra1- R
    B  suspect  true bias -200us  B -rb1- R
