Round 1, at 0s
  Loops: 3 probed, 0 flagged
  Suspect links: none
  Unverifiable links: none
  Timing paths to R:
    S  checked  true bias 0s     S -a- A -b- B -c- R
    A  checked  true bias 0s     A -b- B -c- R
    B  checked  true bias 0s     B -c- R
    X  checked  true bias 111ns  X -x- Y -y- Z -z- R
    Y  checked  true bias 74ns   Y -y- Z -z- R
    Z  checked  true bias 37ns   Z -z- R
