Round 1, at 0s
  Loops: 4 probed, 3 flagged, including
    flagged  total -200us  allowance 47ns   R -ra2- A -ra1- R
    flagged  total -300us  allowance 172ns  A -ab2- B -ab1- A
  Suspect links:
    at least 1 of ra1, ra2 (can't be told apart)
    at least 1 of ab1, ab2 (can't be told apart)
  Unverifiable links:
    ra3  didn't answer
    ra4  didn't answer
    ab3  didn't answer
    ab4  didn't answer
  Timing paths to R:
    A  suspect  true bias -200us  A -ra1- R
    B  checked  true bias 0s      B -radio- R

Round 2, at 1s
  Loops: 7 probed, 4 flagged, including
    flagged  total -200us  allowance 47ns   R -ra2- A -ra1- R
    flagged  total -300us  allowance 172ns  A -ab2- B -ab1- A
  Suspect links:
    at least 2 of ra1, ra2, ra3, ra4 (can't be told apart)
    at least 2 of ab1, ab2, ab3, ab4 (can't be told apart)
  Unverifiable links:
    radio  didn't answer
  Timing paths to R:
    A  suspect  true bias -200us  A -ra3- R
    B  checked  true bias 0s      B -backup- R
