Round 1, at 0s
  Loops: 4 probed, 4 flagged, including
    flagged  total -200us  allowance 47ns  R -ra2- A -ra1- R
  Suspect links:
    at least 3 of ra1, ra2, ab1, ab2, rb1, rb2 (can't be told apart)
  Unverifiable links: none
  Timing paths to R:
    A  suspect  true bias -200us  A -ra1- R
    B  suspect  true bias -200us  B -rb1- R
