// One station, with the test playing its neighbor. They're joined by links 0 and 1.

fn join_as(id: StationId, edit actions: List<Action>) -> Station {
  ports = List.filled_by(2, link => Port { link, neighbor: 1 - id, max_skew: 20 })
  config = Config { id, reference: 1, station_count: 2, drift_bound: 0, step_time: 9000, ports }
  Station.join(config, Set(), 0, edit actions)
}

fn Station.hear(edit self, now: Int, link: LinkId, message: Message) -> List<Action> {
  var actions = List<Action>()
  @on_message(now, link, message, edit actions)
  actions
}

fn Station.tick(edit self) -> List<Action> {
  var actions = List<Action>()
  @on_timer(edit actions)
  actions
}

fn reading(offset: Int) -> Reading {
  Reading { offset, measurement_allowance: 11, drift_allowance: 0 }
}

fn news_of(link: LinkId) -> Message {
  :working(Link { id: link, ends: (0, 1), measurement_allowance: 11 })
}

// Station 0, which has measured offsets of 500 and 800, and the probe that it has just sent out.
fn probing_station() -> (Station, Message) {
  var actions = List<Action>(), station = join_as(0, edit actions)
  for link, offset in [500, 800] {
    _ = station.hear(2000, link, :pong(Stamp { time: 1000 + offset, drift_allowance: 0 }))
    _ = station.hear(4000, link, news_of(link))
  }

  [:send(1, :probe(sent, route)), :set_timer(9000)] = station.tick() else panic("no probe was sent")
  var returning = copy sent
  returning.cross(0, 0, reading(-500))
  (station, :probe(returning, route))
}

test "the lower end pings, and tells the other what it measured" {
  var actions = List<Action>(), station = join_as(0, edit actions)
  expect actions == [:send(0, :ping), :send(1, :ping), :set_timer(9000)]
  expect station.hear(2000, 1, :pong(Stamp { time: 1500, drift_allowance: 0 }))
    == [:send(1, :measured(reading(500)))]
}

test "the higher end answers, and announces the link once it has the reading" {
  var actions = List<Action>(), station = join_as(1, edit actions)
  expect actions == [:set_timer(9000)]
  expect station.hear(70, 0, :ping) == [:send(0, :pong(Stamp { time: 70, drift_allowance: 0 }))]
  expect station.hear(90, 0, :measured(reading(5))) == [:send(0, news_of(0)), :send(1, news_of(0))]
}

test "news is passed on once, and not back the way that it came" {
  var actions = List<Action>(), station = join_as(0, edit actions)
  expect station.hear(10, 0, news_of(0)) == [:send(1, news_of(0))]
  expect station.hear(20, 1, news_of(0)).is_empty()
}

test "a probe that comes home is shared, and decides the path" {
  var (station, returning) = probing_station()
  expect station.hear(11_000, 0, returning).is_empty()
  expect station.tick() is [:send(0, :results(0, shared)), :send(1, _), :set_timer(_)]
    and shared.map(each => (each.total, each.allowance)) == [(300, 22)]
  expect station.tick().is_empty()
  expect station.decision?.path == TimingPath { links: [0], verdict: :suspect }
  expect not station.has_heard_late
}

test "a probe that's too late to be shared isn't used" {
  var (station, returning) = probing_station()
  _ = station.tick()
  _ = station.hear(19_000, 0, returning)
  _ = station.tick()
  expect station.decision?.path == TimingPath { links: [0], verdict: :unverifiable }
  expect station.has_heard_late
}
