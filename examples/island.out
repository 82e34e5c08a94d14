Round 1, at 0s
  Loops: 2 probed, 0 flagged
  Suspect links: none
  Unverifiable links: none
  Timing paths to Shore:
    Island  checked  true bias 0s  Island -owned- Shore
  Protection hvdc: run, bound 4.102us, true error 82ns

Round 2, at 1s
  Loops: 2 probed, 1 flagged
    flagged  total 200us  allowance 163ns  Shore -owned- Island -leased- Shore
  Suspect links:
    owned
  Unverifiable links: none
  Timing paths to Shore:
    Island  checked  true bias 0s  Island -leased- Shore
  Protection hvdc: run, bound 4.158us, true error 81ns

Round 3, at 2s
  Loops: 1 probed, 1 flagged
    flagged  total 200us  allowance 157ns  Shore -owned- Island -leased- Shore
  Suspect links:
    at least 1 of leased, owned (can't be told apart)
  Unverifiable links:
    spare  didn't answer
  Caught earlier: owned
  Timing paths to Shore:
    Island  suspect  true bias 0s  Island -leased- Shore
  Protection hvdc: holdover, bound 6.158us, true error 163ns (no witness for leased)
