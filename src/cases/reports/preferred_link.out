Round 1, at 0s
  Loops: 1 probed, 0 flagged
  Suspect links: none
  Unverifiable links:
    spur  on no loop
  Timing paths to Shore:
    Island  checked       true bias -200ns  Island -owned- Shore
    Wind    unverifiable  true bias 0s      Wind -spur- Island -leased- Shore
