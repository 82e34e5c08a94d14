Round 1, at 0s
  Loops: 5 probed, 0 flagged
  Suspect links: none
  Unverifiable links: none
  Timing paths to R:
    X  checked  true bias 0s  X -c- R
    S  checked  true bias 0s  S -a- R
  Protection p: run, bound 191ns, true error 0s

Round 2, at 1s
  Loops: 3 probed, 0 flagged
  Suspect links: none
  Unverifiable links:
    b  didn't answer
  Timing paths to R:
    X  checked  true bias 0s  X -c- R
    S  checked  true bias 0s  S -a- R
  Protection p: run, bound 204ns, true error 0s
