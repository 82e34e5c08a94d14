const sample = """
  # Every kind of line.
  run period=2s until=9s
  station A offset=-3ms drift=-1.5ppm drift-bound=2ppm
  station Ø reference

  link cable A Ø delay=3ms back=3.1ms jitter=1us tolerance=2us cable=sea  # undersea
  protect hvdc Ø A limit=50us
  prefer A cable
  reroute cable at=4s out=5ms
  outage cable from=6s until=7s
  outage A from=8s
  """

test "every kind of line is read" {
  expect parse(sample) == Scenario {
    sites: [
      Site {
        name: "A",
        offset: -3_000_000,
        drift: -1500,
        drift_bound: 2000,
        outages: Outages.new([Outage { from: 8_000_000_000, until: none }]),
        preferred_link: 0,
      },
      Site { name: "Ø" },
    ],
    fibers: [
      Fiber {
        name: "cable",
        ends: (0, 1),
        out: Way.new(3_000_000, [Reroute { at: 4_000_000_000, delay: 5_000_000 }]),
        back: Way.new(3_100_000),
        jitter: 1000,
        tolerance: 2000,
        outages: Outages.new([Outage { from: 6_000_000_000, until: 7_000_000_000 }]),
        named_cable: "sea",
      },
    ],
    reference: 1,
    period: 2_000_000_000,
    round_count: 5,
    pairs: [Pair { name: "hvdc", ends: (1, 0), limit: 50_000 }],
  }
}

const one_fiber = "station A reference\nstation B\nlink x A B delay=1ms\n"

fn rounds_with(line: Str) -> Int { parse(one_fiber + line).round_count }

test rounds_with {
  ""                            => 1
  "reroute x at=2s out=2ms"     => 3
  "outage x from=1s until=2.5s" => 4
}

const protected = one_fiber + "link fiber A B delay=1ms cable=sea\nprotect hvdc A B limit=0s\n"

test "links share the cable that they name, and any other is in one of its own" {
  parsed = parse(protected + "link y B A delay=1ms cable=sea")
  expect parsed.fibers.map(fiber => Text(fiber.cable())) == ["x", "sea", "sea"]
}

fn mistake_in(line: Str) -> Text {
  _ = parse(protected + line) catch e {
    return if e.line == 6 { e.reason } else { "wrong line" }
  }

  "accepted"
}

test mistake_in {
  "station x"                  => "the name x is taken"
  "station C reference"        => "there's already a reference"
  "station C drift=1ppm"       => "drift= is beyond this station's drift-bound="
  "station C delay=1ms"        => "delay= doesn't belong on this line"
  "station \u{1b}C"            => "there's a control character"
  "link y A A delay=1ms"       => "a link joins two different stations"
  "link y A C delay=1ms"       => "C isn't declared above this line"
  "link y A x delay=1ms"       => "x isn't a station"
  "link y A B out=1ms"         => "a link needs delay=, or both out= and back="
  "link y A B out=1ms out=2ms" => "out= is given twice"
  "link y A B delay=-1ms"      => "delay= takes whole ns from 0s to 3600s, written in ns, us, ms, s"
  "reroute A at=1s out=1ms"    => "A isn't a link"
  "reroute x out=1ms"          => "a reroute needs at="
  "reroute x at=1s"            => "a reroute needs delay=, out= or back="
  "outage x from=1s until=1s"  => "until= has to be after from="
}

test "a pair needs two stations and a limit, and a cable needs a name" {
  expect mistake_in("protect p A A limit=1us") == "a pair has two different stations"
  expect mistake_in("protect p A sea limit=1us") == "sea isn't a station"
  expect mistake_in("protect p A B") == "a pair needs limit="
  expect mistake_in("protect p A B limit=-1ns").starts_with("limit= takes whole ns from 0s")
  expect mistake_in("protect p A B limit=1us cable=sea") == "cable= doesn't belong on this line"
  expect mistake_in("link y A B delay=1ms cable=" + each("", "jitter=1us")) == "cable= takes a name"
}

test "stations, links, pairs and cables can't share a name" {
  name = each("A", "x", "hvdc", "sea")
  taken = "the name {name} is taken"
  expect mistake_in("station {name}") == taken
  expect mistake_in("link {name} A B delay=1ms") == taken
  expect mistake_in("protect {name} A B limit=1us") == taken
  expect mistake_in("link y A B delay=1ms cable={name}")
    == if name == "sea" { "accepted" } else { taken }
  expect mistake_in("link y A B delay=1ms cable=y") == "the name y is taken"
}

test "a pair or a cable can't go out, or be rerouted" {
  name = each("hvdc", "sea")
  expect mistake_in("outage {name}") == "{name} isn't a link or a station"
  expect mistake_in("reroute {name} at=1s out=2ms") == "{name} isn't a link"
}

test "a preference needs a station and a link, and has no settings" {
  expect mistake_in("prefer B x") == "accepted"
  expect mistake_in("prefer x B") == "x isn't a station"
  expect mistake_in("prefer B y") == "y isn't declared above this line"
  expect mistake_in("prefer B x at=1s") == "at= doesn't belong on this line"
  expect mistake_in(each("prefer B", "prefer B x fiber")).contains(" prefer STATION LINK, ")
  name = each("A", "hvdc", "sea")
  expect mistake_in("prefer B {name}") == "{name} isn't a link"
}

test "both ends may prefer a link, but neither may say so twice" {
  both = one_fiber + "station C\nlink y B C delay=1ms\nprefer B y\nprefer C y\n"
  expect parse(both).sites.map(site => site.preferred_link) == [none, 1, 1]
  expect parse(both + "prefer B y") fails Invalid { line: 8, reason: "B already has a preference" }
}

test "mistakes in the outline are refused" {
  expect mistake_in(each("wire A B", "link y A")).starts_with("expected run, station")
  expect mistake_in("run period=0s").starts_with("period= takes whole ns from 1ms")
  expect parse("run\nrun") fails Invalid { line: 2, reason: "there's already a run line" }
  expect parse(each("", "station A")) fails Invalid { line: none, .. }
}
