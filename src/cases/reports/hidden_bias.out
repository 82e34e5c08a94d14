Round 1, at 0s
  Loops: 1 probed, 0 flagged
  Suspect links: none
  Unverifiable links: none
  Timing paths to Shore:
    Island  checked  true bias -200us  Island -sea1- Shore
  Protection main: blocked (bound would be 700.001us)
  Protection backup: run, bound 700.001us, true error 200us
