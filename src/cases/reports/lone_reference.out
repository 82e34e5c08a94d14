Round 1, at 0s
  Loops: 0 probed, 0 flagged
  Suspect links: none
  Unverifiable links: none
  Timing paths to Grid: none

No change through round 5.
