import random
import ./exchange { Reading }
import ./readings { Readings }
import ./scenario { max_time }
import ./testing/models { Ends, probe_around }
import ./testing/networks { healthy_scenario }

// Stations in a row. Links 2n and 2n + 1 both go from station n to the next.
fn doubled_row(station_count: Size) -> Ends {
  List.filled_by(2 * (station_count - 1), link => (Size(link / 2), Size(link / 2 + 1)))
}

// Each path is a station and the links that it takes.
fn chain_of(ends: Ends, first: (Size, List<Size>), second: (Size, List<Size>)) -> List<Crossing> {
  var rng = random.new(1)
  scenario = healthy_scenario(ends.size / 2 + 1, ends, edit rng)
  between(scenario.crossings(first.0, first.1), scenario.crossings(second.0, second.1))
}

test "a chain leaves out what both paths share, even if they part again" {
  expect chain_of(doubled_row(4), (3, [4, 2, 0]), (2, [2, 0]))
    == [Crossing { link: 4, from: 3, to: 2 }]
  expect chain_of(doubled_row(4), (3, [4, 2, 0]), (2, [2, 1])) == [
    Crossing { link: 4, from: 3, to: 2 },
    Crossing { link: 0, from: 1, to: 0 },
    Crossing { link: 1, from: 0, to: 1 },
  ]
}

test "a link that the paths cross in opposite directions counts twice" {
  triangle: Ends = [(0, 1), (1, 2), (2, 0), (2, 0)]
  readings = Readings.new([probe_around(triangle, [0, 500, 0], [0, 1, 2])])
  expect readings.along(chain_of(triangle, (1, [1, 2]), (2, [1, 0])))
    == Reading { offset: 1000, measurement_allowance: 40, drift_allowance: 0 }
}

test "a long chain with gaps adds up, though its clocks are years apart" {
  ends = doubled_row(401)
  offsets = ends.map(((near, _)) => if near % 2 == 0 { 2 * max_time } else { -2 * max_time })
  loops = List.filled_by(400, span => probe_around(ends, offsets, [2 * span, 2 * span + 1]))

  // The paths share every other span.
  first = List.filled_by(400, span => Size(2 * span)).reversed()
  second = List.filled_by(399, span => Size(2 * span + span % 2)).reversed()
  expect Readings.new(loops).along(chain_of(ends, (400, first), (399, second))).offset
    == 2 * max_time
}
