Round 1, at 0s
  Loops: 3 probed, 0 flagged
  Suspect links: none
  Unverifiable links: none
  Timing paths to R:
    X  checked  true bias 0s  X -c- R
    S  checked  true bias 0s  S -a- R
  Protection p: run, bound 51ns, true error 0s
