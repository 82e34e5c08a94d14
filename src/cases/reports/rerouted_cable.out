Round 1, at 0s
  Loops: 2 probed, 0 flagged
  Suspect links: none
  Unverifiable links: none
  Timing paths to Shore:
    Island  checked  true bias 0s  Island -sea1- Shore
  Protection hvdc: run, bound 4.51us, true error 10ns

Round 2, at 1s
  Loops: 2 probed, 1 flagged
    flagged  total 200us  allowance 568ns  Island -ferry- Shore -sea1- Island
  Suspect links:
    ferry
  Unverifiable links: none
  Timing paths to Shore:
    Island  checked  true bias -200us  Island -sea1- Shore
  Protection hvdc: holdover, bound 6.51us, true error 20ns (no witness for sea)

Round 5, at 4s
  Loops: 2 probed, 1 flagged
    flagged  total 200us  allowance 568ns  Island -ferry- Shore -sea1- Island
  Suspect links:
    ferry
  Unverifiable links: none
  Timing paths to Shore:
    Island  checked  true bias -200us  Island -sea1- Shore
  Protection hvdc: blocked (no witness for sea)

Round 7, at 6s
  Loops: 2 probed, 0 flagged
  Suspect links: none
  Unverifiable links: none
  Timing paths to Shore:
    Island  checked  true bias 0s  Island -sea1- Shore
  Protection hvdc: run, bound 4.51us, true error 10ns

No change through round 8.
