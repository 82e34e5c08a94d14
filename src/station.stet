// The rules that one station follows in a round. It knows only its own clock and its own links, and
// acts on nothing but its timer and what its neighbors send. It takes a step at each timer:
//
// 1. Measure each link, and spread the news of those that work.
// 2. Send probes around the loops that this shows.
// 3. Share what the probes found.
// 4. Work out the suspects, and choose a path to the reference.
import ./exchange { DriftBound, LocalClock, Reading, Stamp }
import ./findings { Findings }
import ./layout {
  Layout, are_real, connects, follows, has_link, joins, path_visits_none_twice, route_is_real,
  visits_none_twice,
}
import ./memory { Memory, could_show }
import ./probe { LinkId, Loop, Probe, StationId }
import ./sharing { FindingsCache, Results, loops_in }
import ./timing { TimingPath, Trust }
import ./topology { Link, Topology, begins_with, is_path, is_route }

part proofs/station

// `max_skew` is the most by which the link's two trips differ while it's healthy.
pub data Port { link: LinkId, neighbor: StationId, max_skew: Size }

pub data Config {
  id: StationId,
  reference: StationId,
  station_count: Size,
  drift_bound: DriftBound,
  step_time: Size,
  ports: List<Port>,
  preferred_link: LinkId? = none,
}

// The news that both ends of a link have its reading, and how large that reading's allowance is.
pub data WorkingLink { link: Link, max_skew: Size, allowance: Size }

pub type Message =
  | wake
  | ping
  | pong(Stamp)
  | measured(Reading)
  | working(WorkingLink)
  | probe(Probe, route: Frozen<List<LinkId>>)
  | results(origin: StationId, Results)

// A timer counts on the station's own clock.
pub type Action = send(LinkId, Message) | set_timer(Size)

pub data Decision { findings: Frozen<Findings>, path: TimingPath?, memory: Memory }

spec fn Decision.trust(self) -> Trust { Trust { found: @findings.value, memory: @memory } }

// Whether its loops are made of the network's links, and its path leads over them to the reference
// without visiting a station twice.
pub spec fn Decision.is_real(self, layout: Layout, station: Int, reference: StationId) -> Bool {
  are_real(@findings.loops, layout)
    and if @path is some(path) {
      connects(layout, path.links, station, reference)
        and visits_none_twice(layout, path.links, reference)
    }
}

type Step = measuring | probing | sharing | decided

pub type Station {
  config: Config,
  clock: LocalClock,
  memory: Memory,
  step: Step = :measuring,
  readings: Map<LinkId, Reading> = Map(),
  working_links: Map<LinkId, WorkingLink> = Map(),
  own_loops: List<Frozen<Loop>> = [],
  results: Map<StationId, Results> = Map(),
  pub readonly decision: Decision? = none,
  pub readonly has_heard_late: Bool = false,  // whether any news missed the step that needed it
}
  claim every id, working in @working_links { working.link.id == id }

// Joins a round. Only one end measures a link, and tells the other, so that every loop sees the
// same error on it even if it's rerouted partway through the round. The other end wakes it, since
// a clock drifts for as long as it waits to be measured, and that would add to the allowance.
pub fn Station.join(
  config: Config,
  memory: Memory,
  now: Int,
  edit actions: List<Action>,
) -> Station {
  claim every layout: Layout {
    if config.fits(layout) and all_fit(old actions, layout, config.id) {
      result.fits(layout, config) and all_fit(actions, layout, config.id)
    }
  }

  for port in config.ports {
    actions.push(:send(port.link, if config.id < port.neighbor { :ping } else { :wake }))
  }

  actions.push(:set_timer(config.step_time))
  Station { config, clock: LocalClock { joined_at: now, drift_bound: config.drift_bound }, memory }
}

pub fn Station.on_timer(edit self, edit cache: FindingsCache, edit actions: List<Action>) {
  claim every layout: Layout, config: Config {
    if (old self).fits(layout, config) and all_fit(old actions, layout, config.id) {
      @fits(layout, config) and all_fit(actions, layout, config.id)
    }
  }

  match @step {
    :measuring => {
      @step = :probing
      for route in @topology().loops_from(@config.id, link => @working_links.get(link)?.allowance) {
        @pass_on(Probe.new(@config.id), Frozen.of(route), edit actions)
      }
    }
    :probing => {
      @step = :sharing
      @spread_results(@config.id, Frozen.of(@own_loops), none, edit actions)
    }
    :sharing => {
      @step = :decided
      @decision = @decide(edit cache)
      return
    }
    :decided => panic("a station that has decided sets no timer")
  }

  actions.push(:set_timer(@config.step_time))
}

pub fn Station.on_message(
  edit self,
  now: Int,
  link: LinkId,
  take message: Message,
  edit actions: List<Action>,
) {
  claim every layout: Layout, config: Config {
    if (old self).fits(layout, config)
        and (old message).fits(layout, config.id)
        and all_fit(old actions, layout, config.id) {
      @fits(layout, config) and all_fit(actions, layout, config.id)
    }
  }

  match take message {
    :wake => {}  // Hearing it has made this station join.
    :ping => actions.push(:send(link, :pong(@clock.stamp(now))))
    :pong(replied) => {
      sent = @clock.stamp(@clock.joined_at)
      reading = exchange.measure(sent, replied, @clock.stamp(now), @port(link).max_skew)
      @readings[link] = reading
      actions.push(:send(link, :measured(reading)))
    }
    :measured(reading) => {
      @readings[link] = reading.reversed()
      working = WorkingLink {
        link: Link { id: link, ends: (@port(link).neighbor, @config.id) },
        max_skew: @port(link).max_skew,
        allowance: reading.allowance(),
      }

      @spread_link(working, none, edit actions)
    }
    :working(working) => @spread_link(working, link, edit actions)
    :probe(arrived, route) => if arrived.hops.size < route.size {
      @pass_on(arrived, route, edit actions)
    } else if @step == :probing {
      // allow(slow-guard): A probe comes home once, and checking its hops is cheaper than its trip.
      @own_loops.push(Frozen.of(arrived.close()))
    } else {
      @has_heard_late = true
    }
    :results(origin, results) => @spread_results(origin, results, link, edit actions)
  }
}

// Whether this station heard that both ends have a reading of the link.
pub fn Station.knows_link(self, link: LinkId) -> Bool { @working_links.has(link) }

// Adds this station's reading of the route's next link to the probe, and sends it over that link.
fn Station.pass_on(
  self,
  take onward: Probe,
  route: Frozen<List<LinkId>>,
  edit actions: List<Action>,
) {
  claim every layout: Layout {
    if @config.fits(layout)
        and follows(old onward.hops, layout)
        and old onward.position == @config.id
        and all_fit(old actions, layout, @config.id) {
      all_fit(actions, layout, @config.id)
    }
  }

  link = route[onward.hops.size]
  reading =
    @readings.get(link) else panic("a link is announced only after both ends have its reading")
  onward.cross(link, @port(link).neighbor, reading)
  actions.push(:send(link, :probe(onward, route)))
}

fn Station.spread_link(
  edit self,
  working: WorkingLink,
  came_by: LinkId?,
  edit actions: List<Action>,
) {
  if @working_links.has(working.link.id) { return }
  if @step != :measuring { @has_heard_late = true }
  @working_links[working.link.id] = working
  @flood(:working(working), came_by, edit actions)
}

fn Station.spread_results(
  edit self,
  origin: StationId,
  results: Results,
  came_by: LinkId?,
  edit actions: List<Action>,
) {
  if @results.has(origin) { return }
  if @step == :decided { @has_heard_late = true }
  @results[origin] = results
  @flood(:results(origin, results), came_by, edit actions)
}

fn Station.flood(self, message: Message, came_by: LinkId?, edit actions: List<Action>) {
  for port in @config.ports {
    if port.link != came_by { actions.push(:send(port.link, message)) }
  }
}

fn Station.decide(self, edit cache: FindingsCache) -> Decision {
  claim if loops_in(@results) returns loops and Findings.new(loops) returns expected {
    identical(result.findings.value, expected)
  }

  claim every layout: Layout {
    if @fits(layout, @config) { result.is_real(layout, @config.id, @config.reference) }
  }

  // If it knows a checked path to the reference, it takes one. It never mislabels the one it takes.
  claim if result.path is some(path) { path.verdict == result.findings.verdict_on_path(path.links) }
  claim if @topology() returns map {
    every other: List<LinkId> {
      if is_route(map.links, other, @config.id, @config.reference)
          and other.all(link => result.findings.verdict(link) == :checked) {
        result.path is some(path) and path.verdict == :checked
      }
    }
  }

  // It keeps off the links that it holds as caught, if it knows a checked path without them.
  claim if @topology() returns map {
    every other: List<LinkId> {
      if is_route(map.links, other, @config.id, @config.reference)
          and result.trust().is_clean(other) {
        result.path is some(path) and result.trust().is_clean(path.links)
      }
    }
  }

  claim if @topology() returns map {
    every other: List<LinkId> {
      if is_path(map.links, other, @config.id, @config.reference, [])
          and begins_with(other, @config.preferred_link) {
        result.path is some(path)
          and result.trust().heeds(@config.preferred_link, path.links, other)
      }
    }
  }

  // It catches each link that it singles out, and no loose loop makes it let go of one.
  claim every link: LinkId {
    if result.findings.singles_out(link) { result.memory.caught.has(link) }
  }

  claim every link, size in @memory.caught {
    result.memory.caught.has(link) or could_show(result.findings, link, size)
  }

  found = cache.findings_from(@results)

  // The findings add no loop to those that were heard.
  prove every layout: Layout {
    if @fits(layout, @config) { are_real(found.loops, layout) }
  }

  memory = @memory.after(found)
  known = @topology()
  trust = Trust { found: found.value, memory }

  // Paths go by skew and not by allowance, which varies with drift and would make them flap.
  path = trust.timing_path(
    known,
    link => @working_links.get(link)?.max_skew,
    @config.id,
    @config.reference,
    @config.preferred_link,
  )
  if path is some(chosen) {
    prove every layout: Layout {
      if @fits(layout, @config) {
        connects(layout, chosen.links, @config.id, @config.reference)
          and visits_none_twice(layout, chosen.links, @config.reference)
      }
    } by {
      route_is_real(layout, known.links, chosen.links, @config.id, @config.reference)
      path_visits_none_twice(layout, known.links, chosen.links, @config.id, @config.reference, [])
    }
  }

  Decision { findings: found, path, memory }
}

fn Station.topology(self) -> Topology {
  claim is_permutation(result.links, @working_links.map((_, working) => working.link))

  Topology.new(@config.station_count, @working_links.map((_, working) => working.link))
}

fn Station.port(self, link: LinkId) -> Port {
  @config.ports.first_where(port => port.link == link) else panic("that link ends at this station")
}
