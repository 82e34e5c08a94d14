// One station, with the test playing its neighbor. They're joined by links 0 and 1.

fn join_as(id: StationId, edit actions: List<Action>) -> Station {
  ports = List.filled_by(2, link => Port { link, neighbor: 1 - id, max_skew: 20 })
  config = Config { id, reference: 1, station_count: 2, drift_bound: 0, step_time: 9000, ports }
  Station.join(config, Memory {}, 0, edit actions)
}

fn Station.hear(edit self, now: Int, link: LinkId, message: Message) -> List<Action> {
  var actions = List<Action>()
  @on_message(now, link, message, edit actions)
  actions
}

fn Station.tick(edit self) -> List<Action> {
  var actions = List<Action>(), cache = FindingsCache.new()
  @on_timer(edit cache, edit actions)
  actions
}

fn reading(offset: Int) -> Reading {
  Reading { offset, measurement_allowance: 11, drift_allowance: 0 }
}

fn news_of(link: LinkId) -> Message {
  :working(WorkingLink { link: Link { id: link, ends: (0, 1) }, max_skew: 20, allowance: 11 })
}

// Station 0, which has measured offsets of 500 and 800, and the probe that it has just sent out.
fn probing_station() -> (Station, Message) {
  var actions = List<Action>(), station = join_as(0, edit actions)
  for link, offset in [500, 800] {
    _ = station.hear(2000, link, :pong(Stamp { time: 1000 + offset, drift_allowance: 0 }))
    _ = station.hear(4000, link, news_of(link))
  }

  [:send(1, :probe(sent, route)), :set_timer(9000)] = station.tick() else panic("no probe was sent")
  var returning = copy sent
  returning.cross(0, 0, reading(-500))
  (station, :probe(returning, route))
}

test "the lower end pings, and tells the other what it measured" {
  var actions = List<Action>(), station = join_as(0, edit actions)
  expect actions == [:send(0, :ping), :send(1, :ping), :set_timer(9000)]
  expect station.hear(2000, 1, :pong(Stamp { time: 1500, drift_allowance: 0 }))
    == [:send(1, :measured(reading(500)))]
}

test "the higher end wakes the other, answers, and announces the link once it has the reading" {
  var actions = List<Action>(), station = join_as(1, edit actions)
  expect actions == [:send(0, :wake), :send(1, :wake), :set_timer(9000)]
  expect station.hear(70, 0, :ping) == [:send(0, :pong(Stamp { time: 70, drift_allowance: 0 }))]
  expect station.hear(90, 0, :measured(reading(5))) == [:send(0, news_of(0)), :send(1, news_of(0))]
}

test "the news of a link has its exact skew, and the sum of its allowances" {
  var actions = List<Action>(), station = join_as(1, edit actions)
  measured = Reading { offset: 5, measurement_allowance: 11, drift_allowance: 7 }
  expect station.hear(90, 0, :measured(measured)) is [:send(_, :working(news)), _]
    and news == WorkingLink { link: Link { id: 0, ends: (0, 1) }, max_skew: 20, allowance: 11 + 7 }
}

test "news is passed on once, and not back the way that it came" {
  var actions = List<Action>(), station = join_as(0, edit actions)
  expect station.hear(10, 0, news_of(0)) == [:send(1, news_of(0))]
  expect station.hear(20, 1, news_of(0)).is_empty()
}

test "a probe that comes home is shared, and decides the path" {
  var (station, returning) = probing_station()
  expect station.hear(11_000, 0, returning).is_empty()
  expect station.tick() is [:send(0, :results(0, shared)), :send(1, _), :set_timer(_)]
    and shared.map(each => (each.total, each.allowance)) == [(300, 22)]
  expect station.tick().is_empty()
  expect station.decision?.path == TimingPath { links: [0], verdict: :suspect }
  expect not station.has_heard_late
}

test "a probe that's too late to be shared isn't used" {
  var (station, returning) = probing_station()
  _ = station.tick()
  _ = station.hear(19_000, 0, returning)
  _ = station.tick()
  expect station.decision?.path == TimingPath { links: [0], verdict: :unverifiable }
  expect station.has_heard_late
}

test "news of a link is late once the probes have been planned" {
  var actions = List<Action>(), station = join_as(0, edit actions)
  _ = station.hear(4000, 0, news_of(0))
  steps = each(1..=3)
  for _ in 0..steps { _ = station.tick() }

  // A second copy of the same news isn't needed, so it can't be late.
  _ = station.hear(9000 * steps + 1, 1, news_of(0))
  expect not station.has_heard_late
  expect station.hear(9000 * steps + 2, 1, news_of(1)) == [:send(0, news_of(1))]
  expect station.has_heard_late
}

// What station `origin` shares, after a probe to station 0 and back over links of its own.
fn results_of(origin: StationId, total: Int = 100) -> Message {
  var probe = Probe.new(origin)
  probe.cross(2 * origin, 0, reading(total))
  probe.cross(2 * origin + 1, origin, reading(0))
  :results(origin, Frozen.of([Frozen.of(probe.close())]))
}

test "results count until the station decides, and are late after that" {
  var actions = List<Action>(), station = join_as(0, edit actions)
  steps = each(0..=3)
  for _ in 0..steps { _ = station.tick() }
  expect station.hear(9000 * steps + 1, 0, results_of(1)) == [:send(1, results_of(1))]
  for _ in steps..3 { _ = station.tick() }
  expect station.hear(28_000, 1, results_of(1)).is_empty()
  expect station.has_heard_late == (steps == 3)
  expect station.decision?.findings.loops.size == if steps == 3 { 0 } else { 1 }
}

test "the findings don't depend on the order in which results arrive" {
  var actions = List<Action>(), station = join_as(0, edit actions)
  for origin in each([1, 2, 3], [3, 2, 1], [2, 3, 1]) {
    _ = station.hear(100, 0, results_of(origin))
  }

  for _ in 0..3 { _ = station.tick() }
  decision = station.decision else panic("it has taken every step")
  expect decision.findings.loops.map(each => Int(each.origin)) == [1, 2, 3]
}

// What station 0 decides, if each of these origins tells it of a loop with that total.
fn decision_on(news: [(StationId, Int)], edit cache: FindingsCache) -> Decision? {
  var actions = List<Action>(), station = join_as(0, edit actions)
  for (origin, total) in news { _ = station.hear(100, 0, results_of(origin, total)) }
  for _ in 0..3 { station.on_timer(edit cache, edit actions) }
  station.decision
}

test "a station decides as it would alone, whatever others have heard" (
  stations: List<List<(u8, Bool)>>,
) {
  var common = FindingsCache.new()
  for drawn in stations {
    news = drawn.map(((origin, is_bad)) => (Size(1 + origin % 3), if is_bad { 500 } else { 0 }))
    var own = FindingsCache.new()
    expect decision_on(news, edit common) == decision_on(news, edit own)
  }
}
