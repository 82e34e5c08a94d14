Round 1, at 0s
  Loops: 1 probed, 0 flagged
  Suspect links: none
  Unverifiable links:
    satellite  didn't answer
  Timing paths to Shore:
    Island  checked  true bias 0s  Island -sea1- Shore
  Protection hvdc: run, bound 101ns, true error 0s
  Some messages came too late. Try a longer period.
