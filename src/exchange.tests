fn exact(time: Int) -> Stamp { Stamp { time, drift_allowance: 0 } }

test "equal trips give the true offset" {
  // The neighbor is 500 ahead, and each trip takes 1,000.
  expect measure(exact(0), exact(1500), exact(2000), 0).offset == 500
}

test "a slower outward trip adds half of the difference, and looks like a clock that's ahead" {
  expect measure(exact(0), exact(1200), exact(2000), 0).offset == 200
  expect measure(exact(0), exact(1200), exact(2000), 0).reversed().offset == -200
}

test "the allowance is half of the skew, plus what each clock may have drifted" {
  near = LocalClock { joined_at: 0, drift_bound: 10_000 }
  far = LocalClock { joined_at: -95_000_000, drift_bound: 1000 }
  expect measure(near.stamp(0), far.stamp(5_000_000), near.stamp(10_000_000), 600)
    == Reading { offset: 0, measurement_allowance: 301, drift_allowance: 101 + 51 }
}

test greatest_drift {
  0, 50_000                          => 1
  1_000_000_000, 0                   => 0
  1_000_000_000, 1000                => 1001
  990_000_000, 10_000_000            => 10_000_001
  99_000_000_000_000_000, 10_000_000 => 1_000_000_000_000_001
}
