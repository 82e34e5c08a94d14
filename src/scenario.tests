// The lookups, against going through a history one moment at a time.

// With so few moments, changes often overlap or coincide.
type Tick = Time where it < 12

test "outages are found however they overlap, in whatever order they're listed" (
  spans: List<(Tick, Tick?)>,
) {
  listed =
    spans.map(((from, length)) => Outage { from, until: length.map(n => Time(from + n + 1)) })
  is_out = List.filled_by(25, time => listed.any(each => each.from <= time < (each.until else 25)))
  outages = Outages.new(listed)
  for last in 0..is_out.size {
    for first in 0..=last {
      expect outages.touch(first, last) == is_out[first..=last].has(true)
    }
  }
}

test "a way has the delay of the last reroute so far" (times: List<Tick>) {
  listed = List.filled_by(times.size, place => Reroute { at: times[place], delay: place + 1 })
  way = Way.new(0, listed)
  var delay = 0
  for time in 0..13 {
    for reroute in listed {
      if reroute.at == time { delay = reroute.delay }
    }

    expect way.delay_at(time) == delay
  }
}
