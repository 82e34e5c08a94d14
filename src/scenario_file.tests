const sample = """
  # Every kind of line.
  run period=2s until=9s
  station A offset=-3ms drift=-1.5ppm drift-bound=2ppm
  station Ø reference

  link cable A Ø delay=3ms back=3.1ms jitter=1us tolerance=2us  # undersea
  reroute cable at=4s out=5ms
  outage cable from=6s until=7s
  outage A from=8s
  """

test "every kind of line is read" {
  expect parse(sample) == Scenario {
    sites: [
      Site {
        name: "A",
        offset: -3_000_000,
        drift: -1500,
        drift_bound: 2000,
        outages: Outages.new([Outage { from: 8_000_000_000, until: none }]),
      },
      Site { name: "Ø" },
    ],
    fibers: [
      Fiber {
        name: "cable",
        ends: (0, 1),
        out: Way.new(3_000_000, [Reroute { at: 4_000_000_000, delay: 5_000_000 }]),
        back: Way.new(3_100_000),
        jitter: 1000,
        tolerance: 2000,
        outages: Outages.new([Outage { from: 6_000_000_000, until: 7_000_000_000 }]),
      },
    ],
    reference: 1,
    period: 2_000_000_000,
    round_count: 5,
  }
}

const pair = "station A reference\nstation B\nlink x A B delay=1ms\n"

fn rounds_with(line: Str) -> Int { parse(pair + line).round_count }

test rounds_with {
  ""                            => 1
  "reroute x at=2s out=2ms"     => 3
  "outage x from=1s until=2.5s" => 4
}

fn mistake_in(line: Str) -> Text {
  _ = parse(pair + line) catch e {
    return if e.line == 4 { e.reason } else { "wrong line" }
  }

  "accepted"
}

test mistake_in {
  "station x"                  => "the name x is taken"
  "station C reference"        => "there's already a reference"
  "station C drift=1ppm"       => "drift= is beyond this station's drift-bound="
  "station C delay=1ms"        => "delay= doesn't belong on this line"
  "station \u{1b}C"            => "there's a control character"
  "link y A A delay=1ms"       => "a link joins two different stations"
  "link y A C delay=1ms"       => "C isn't declared above this line"
  "link y A x delay=1ms"       => "x isn't a station"
  "link y A B out=1ms"         => "a link needs delay=, or both out= and back="
  "link y A B out=1ms out=2ms" => "out= is given twice"
  "link y A B delay=-1ms"      => "delay= takes whole ns from 0s to 3600s, written in ns, us, ms, s"
  "reroute A at=1s out=1ms"    => "A isn't a link"
  "reroute x out=1ms"          => "a reroute needs at="
  "reroute x at=1s"            => "a reroute needs delay=, out= or back="
  "outage x from=1s until=1s"  => "until= has to be after from="
}

test "mistakes in the outline are refused" {
  expect mistake_in(each("wire A B", "link y A")).starts_with("expected run, station")
  expect mistake_in("run period=0s").starts_with("period= takes whole ns from 1ms")
  expect parse("run\nrun") fails Invalid { line: 2, reason: "there's already a run line" }
  expect parse(each("", "station A")) fails Invalid { line: none, .. }
}
