// Runs the stations on simulated clocks and links, one round at a time.
import random
import ./exchange { billion }
import ./findings { Findings }
import ./layout { Layout, are_real, is_bridge }
import ./memory { Memory }
import ./probe { LinkId, StationId }
import ./scenario { Scenario }
import ./sharing { FindingsCache }
import ./station { Action, Config, Decision, Message, Port, Station, all_fit }

part proofs/simulation

// A station takes three steps after it joins, which leaves one for late starts and slow clocks.
const steps_per_round = 4

// What an observer of every station knows when a round ends.
pub data Round {
  start: Int,
  decisions: List<Decision?>,  // for each station, or none if it was down
  findings: Findings,          // from all of their evidence together
  is_measured: List<Bool>,     // for each link
  was_rushed: Bool,            // whether a message came too late to be used
  final_leads: List<Int>,      // how far each clock is really ahead, as the next round starts
}

// Whether everyone's loops are made of the scenario's links, and each path leads to its reference.
pub spec fn Round.is_real(self, scenario: Scenario) -> Bool {
  are_real(@findings.loops, scenario.layout()) and decisions_are_real(@decisions, scenario)
}

spec fn decisions_are_real(decisions: [Decision?], scenario: Scenario) -> Bool {
  every id, decided in decisions {
    if decided is some(decision) { decision.is_real(scenario.layout(), id, scenario.reference) }
  }
}

pub spec fn Round.is_down(self, station: StationId) -> Bool {
  @decisions.get(station) is some(none)
}

pub spec fn is_held(decisions: [Decision?], link: LinkId) -> Bool {
  any decided in decisions {
    decided is some(decision) and decision.memory.caught.has(link)
  }
}

// The links that any running station holds as caught, apart from this round's lone suspects.
pub fn Round.caught_earlier(self) -> List<LinkId> {
  claim every link: LinkId {
    result.has(link) == (is_held(@decisions, link) and not @findings.singles_out(link))
  }

  var held = Set<LinkId>()
  for at, decided in @decisions {
    invariant every link: LinkId { held.has(link) == is_held(@decisions[..at], link) }

    if decided is some(decision) { held.extend(decision.memory.caught.keys()) }
  }

  held.keys().filter(link => not @findings.is_lone_suspect(link)).sorted()
}

// A free-running clock that gains `drift` parts per billion.
data Oscillator { offset: Int, drift: Int }

fn Oscillator.shown_at(self, time: Int) -> Int {
  time + @offset + Int((i128(time) * @drift).floor_div(billion))
}

fn Oscillator.time_to_count(self, span: Int) -> Int {
  Int(i128(span) * billion / (billion + @drift))
}

pub type Simulation {
  pub readonly scenario: Scenario,
  seed: u64,
  clocks: List<Oscillator>,
  configs: List<Config>,
  memories: List<Memory>,  // for each station
}
  claim configs_fit(@configs, @scenario)

pub fn Simulation.new(scenario: Scenario, seed: u64) -> Simulation {
  claim result.scenario == scenario

  var rng = random.stream(seed, 0)
  clocks = scenario.sites.map(site => Oscillator {
    offset: site.offset,
    drift: site.drift else rng.between(-site.drift_bound, site.drift_bound),
  })

  Simulation {
    scenario,
    seed,
    clocks,
    configs: configs_for(scenario),
    memories: List.filled(clocks.size, Memory {}),
  }
}

// All that the stations are told. It has no delay, offset, drift or outage.
fn configs_for(scenario: Scenario) -> List<Config> {
  claim configs_fit(result, scenario)

  var configs = List.filled_by(scenario.sites.size, id => Config {
    id,
    reference: scenario.reference,
    station_count: scenario.sites.size,
    drift_bound: scenario.sites[id].drift_bound,
    step_time: scenario.period / steps_per_round,
    ports: [],
    preferred_link: scenario.sites[id].preferred_link,
  })

  for link, fiber in scenario.fibers {
    (first, second) = fiber.ends
    max_skew = fiber.max_skew()
    configs[first].ports.push(Port { link, neighbor: second, max_skew })
    configs[second].ports.push(Port { link, neighbor: first, max_skew })
  }

  configs
}

type Happening = start | timer | arrival(LinkId, Message)

data Event { time: Int, order: Int, station: StationId, happening: Happening }

fn is_before(a: Event, b: Event) -> Bool { (a.time, a.order) < (b.time, b.order) }

type RoundInProgress {
  simulation: read Simulation,
  start: Int,
  end: Int,
  rng: random.Rng,
  stations: List<Station?>,
  events: Heap<Event> = Heap(),
  event_count: Int = 0,
  cache: FindingsCache = FindingsCache.new(),
}

// Rounds should be run in order. A station that's down in one forgets the earlier ones.
pub fn Simulation.run_round(edit self, index: Size) -> Round {
  claim @scenario == old @scenario and result.is_real(@scenario)

  // Whatever goes out or comes late, nobody takes a link that's on no loop for one that's checked.
  claim every link: LinkId {
    if is_bridge(@scenario.layout(), link) {
      result.findings.verdict(link) == :unverifiable and every decided in result.decisions {
        if decided is some(decision) { decision.findings.verdict(link) == :unverifiable }
      }
    }
  }

  round = @play(index)
  prove every found: Findings, link: LinkId {
    if are_real(found.loops, @scenario.layout()) and is_bridge(@scenario.layout(), link) {
      found.verdict(link) == :unverifiable
    }
  } by {
    findings.bridge_is_unverifiable(found, @scenario.layout(), link)
  }

  @memories = round.decisions.map(each => each?.memory else Memory {})
  round
}

fn Simulation.play(self, index: Size) -> Round {
  claim result.is_real(@scenario)

  start = index * @scenario.period
  var round = RoundInProgress {
    simulation: self,
    start,
    end: start + @scenario.period,
    rng: random.stream(@seed, index + 1),
    stations: List.filled_by(@configs.size, _ => none),
  }

  // The stations share no clock, so each starts up to a tenth of a step late.
  for config in @configs {
    round.schedule(start + round.rng.between(0, config.step_time / 10), config.id, :start)
  }

  while round.events.pop(is_before) is some(event) {
    invariant round.fits() and identical(round.simulation, self)

    if event.time >= round.end { return round.observe(has_leftovers: true) }
    round.deliver(event)
  }

  round.observe(has_leftovers: false)
}

fn RoundInProgress.schedule(edit self, time: Int, station: StationId, take happening: Happening) {
  @events.push(Event { time, order: @event_count, station, happening }, is_before)
  @event_count += 1
}

// A station that goes down loses what it knew, and sits out the rest of the round.
fn RoundInProgress.has_been_down(self, station: StationId, time: Int) -> Bool {
  @simulation.scenario.sites[station].outages.touch(@start, time)
}

fn RoundInProgress.deliver(edit self, take event: Event) {
  proved require @fits(), event.fits(@simulation.scenario.layout())
  claim @fits() and identical(@simulation, old @simulation)

  Event { time, station: id, happening, .. } = take event
  if @has_been_down(id, time) { return }
  clock = @simulation.clocks[id]
  now = clock.shown_at(time)

  // A station joins at its own start, or sooner if a neighbor speaks first.
  var actions = List<Action>()
  if @stations[id] is none {
    @stations[id] =
      Station.join(@simulation.configs[id], @simulation.memories[id], now, edit actions)
  }

  edit node = @stations[id] else panic("it has joined")
  match take happening {
    :start => {}
    :timer => node.on_timer(edit @cache, edit actions)
    :arrival(link, message) => node.on_message(now, link, message, edit actions)
  }

  prove all_fit(actions, @simulation.scenario.layout(), id)
  for action in take actions {
    invariant @fits() and identical(@simulation, old @simulation)

    match take action {
      :set_timer(span) => @schedule(time + clock.time_to_count(span), id, :timer)
      :send(link, message) => @transmit(time, id, link, message)
    }
  }
}

// A message is lost if its link is out at any moment of its trip. One that's still on its way when
// the round ends was too late, whatever becomes of its link after that.
fn RoundInProgress.transmit(
  edit self,
  time: Int,
  from: StationId,
  link: LinkId,
  take message: Message,
) {
  fiber = @simulation.scenario.fibers[link]
  arrival = time + fiber.way_from(from).delay_at(time) + @rng.between(0, fiber.jitter)
  if fiber.outages.touch(time, min(arrival, @end - 1)) { return }
  @schedule(arrival, fiber.far_end(from), :arrival(link, message))
}

fn RoundInProgress.observe(self, has_leftovers: Bool) -> Round {
  proved require @fits()
  claim result.is_real(@simulation.scenario)

  var decisions = List<Decision?>()
  for id, node in @stations {
    invariant decisions.size == id and decisions_are_real(decisions, @simulation.scenario)

    decisions.push(
      if @has_been_down(id, @end - 1) {
        none
      } else {
        node?.decision else panic("a round is long enough for the slowest clock")
      }
    )
  }

  Round {
    start: @start,
    findings: pool(decisions),
    decisions,
    is_measured: List.filled_by(
      @simulation.scenario.fibers.size,
      link => @stations.any(each => each is some(node) and node.knows_link(link)),
    ),
    was_rushed: has_leftovers or @stations.any(each => each is some(node) and node.has_heard_late),
    final_leads: @simulation.clocks.map(clock => clock.shown_at(@end) - @end),
  }
}

// Most stations have the same findings, and a second copy would add nothing but time.
fn pool(decisions: [Decision?]) -> Findings {
  claim every each in result.loops {
    any decided in decisions {
      decided is some(decision) and decision.findings.loops.has(each)
    }
  }

  var distinct = List<Frozen<Findings>>()
  for decided in decisions {
    if decided is some(decision) { distinct.push_unique(decision.findings) }
  }

  if distinct is [agreed] { return agreed.value }
  Findings.new(distinct.flat_map(each => each.loops))
}
