Round 1, at 0s
  Loops: 49 probed, 49 flagged, including
    flagged  total 50us  allowance 152ns  A -f2- B -f1- A
  Suspect links:
    any of f1, f2, f3, f4, f5, f6, f7, f8, f9, f10, f11, f12, f13, f14, f15, f16, f17, f18, f19, f20, f21, f22, f23, f24, f25, f26, f27, f28, f29, f30, f31, f32, f33, f34, f35, f36, f37, f38, f39, f40, f41, f42, f43, f44, f45, f46, f47, f48, f49, f50 (too many faults to narrow down)
  Unverifiable links: none
  Timing paths to A:
    B  suspect  true bias 0s  B -f1- A
