Round 1, at 0s
  Loops: 3 probed, 0 flagged
  Suspect links: none
  Unverifiable links: none
  Timing paths to R:
    S  checked  true bias 0s     S -d- R
    A  checked  true bias 0s     A -a- S -d- R
    B  checked  true bias 0s     B -c- R
    X  checked  true bias -37ns  X -w- S -d- R
    Y  checked  true bias 74ns   Y -y- Z -z- R
    Z  checked  true bias 37ns   Z -z- R
  Protection p: run, bound 153ns, true error 0s
