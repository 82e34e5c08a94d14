import ./exchange { Reading }

fn reading(offset: Int) -> Reading {
  Reading { offset, measurement_allowance: 7, drift_allowance: 3 }
}

// A triangle whose clocks are far apart, with this much error on its last link.
fn triangle(error: Int) -> Loop {
  var probe = Probe.new(0)
  probe.cross(5, 1, reading(1_000_000))
  probe.cross(2, 2, reading(-3_000_000))
  probe.cross(4, 0, reading(2_000_000 + error))
  probe.close()
}

test "the clocks' offsets cancel, and the allowances add up" {
  expect triangle(12).total == 12
  expect triangle(12).allowance == 30
  expect triangle(12).links() == [2, 4, 5]
  expect triangle(12).crosses(4) and not triangle(12).crosses(3)
}

test "a total that only equals the allowance isn't flagged" {
  expect not triangle(each(-30, 0, 30)).is_flagged()
}

test "a total just past the allowance is flagged, whatever its sign" {
  expect triangle(each(-31, 31)).is_flagged()
}
