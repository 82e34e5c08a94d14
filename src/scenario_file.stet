// Reads a scenario from the lines that README.md describes.
import ./exchange
import ./probe { LinkId, StationId }
import ./scenario {
  Delay, Fiber, Outage, Outages, Pair, Reroute, Scenario, Site, Time, Way, max_delay, max_time,
}
import ./units { Unit }

const default_period = 1_000_000_000
const min_period = 1_000_000

// `line` is none if the mistake is in the scenario as a whole.
pub data Invalid { line: Int?, reason: Text }

type Mistake { reason: Text }

pub fn parse(text: Str) -> Scenario {
  var draft = Draft {}
  for index, line in text.trim_prefix("\u{feff}").lines() {
    draft.add_line(line.cut('#').0) catch e { fail Invalid { line: index + 1, reason: e.reason } }
  }

  reference = draft.reference
    else fail Invalid { line: none, reason: "no station is the reference" }
  run = draft.run else Run { period: default_period, until: none }

  draft.attach_changes()

  // By default, the last round is the first that sees all of the changes.
  until = run.until else (draft.last_change + run.period)
  Scenario {
    sites: draft.sites,
    fibers: draft.fibers,
    reference,
    period: run.period,
    round_count: until.ceil_div(run.period),
    pairs: draft.pairs,
  }
}

type Named = station(StationId) | link(LinkId) | pair | cable

data Run { period: Time, until: Int? }

// The reroutes and outages of one link or station, as they're listed.
type Changes { out: List<Reroute> = [], back: List<Reroute> = [], outages: List<Outage> = [] }

type Draft {
  sites: List<Site> = [],
  fibers: List<Fiber> = [],
  pairs: List<Pair> = [],
  names: Map<Text, Named> = Map(),
  changes: Map<Named, Changes> = Map(),
  reference: StationId? = none,
  run: Run? = none,
  last_change: Time = 0,
}

fn Draft.add_line(edit self, line: Str) {
  if line.chars.any(c => c != '\t' and c.is_unsafe_to_print()) {
    fail Mistake { reason: "there's a control character" }
  }

  var settings = Settings.of(line)
  match line.words().filter(word => not word.has('=')) {
    [] => {}
    ["run"] => @set_run(edit settings)
    ["station", name] => @add_station(name, edit settings)
    ["station", name, "reference"] => {
      if @reference is not none { fail Mistake { reason: "there's already a reference" } }
      @reference = @sites.size
      @add_station(name, edit settings)
    }
    ["link", name, first, second] => @add_link(name, first, second, edit settings)
    ["protect", name, first, second] => @add_pair(name, first, second, edit settings)
    ["prefer", station, link] => @add_preference(station, link)
    ["reroute", name] => @add_reroute(name, edit settings)
    ["outage", name] => @add_outage(name, edit settings)
    else => fail Mistake {
      reason: "expected run, station NAME [reference], link NAME A B, protect NAME A B, "
        + "prefer STATION LINK, reroute LINK or outage NAME",
    }
  }

  if settings.unread.keys().first() is some(key) {
    fail Mistake { reason: "{key}= doesn't belong on this line" }
  }
}

fn Draft.set_run(edit self, edit settings: Settings) {
  if @run is not none { fail Mistake { reason: "there's already a run line" } }
  @run = Run {
    period: settings.amount("period", units.times, min_period, max_time) else default_period,
    until: settings.amount("until", units.times, 1, max_time),
  }
}

fn Draft.add_station(edit self, name: Str, edit settings: Settings) {
  @declare(name, :station(@sites.size))
  drift_bound = settings.amount("drift-bound", units.rates, 0, exchange.max_drift) else 0
  drift = settings.amount("drift", units.rates, -exchange.max_drift, exchange.max_drift)
  if drift is some(rate) and rate.abs() > drift_bound {
    fail Mistake { reason: "drift= is beyond this station's drift-bound=" }
  }

  offset = settings.amount("offset", units.times, -max_time, max_time) else 0
  @sites.push(Site { name, offset, drift, drift_bound })
}

fn Draft.add_link(edit self, name: Str, first: Str, second: Str, edit settings: Settings) {
  ends = (@station(first), @station(second))
  if first == second {
    fail Mistake { reason: "a link joins two different stations" }
  }

  (some(out), some(back)) = settings.delays()
    else fail Mistake { reason: "a link needs delay=, or both out= and back=" }
  @declare(name, :link(@fibers.size))
  named_cable = settings.name("cable")
  if named_cable is some(cable) and @names.get(cable) != Named.cable { @declare(cable, :cable) }
  @fibers.push(Fiber {
    name,
    ends,
    out: Way.new(out),
    back: Way.new(back),
    jitter: settings.delay("jitter") else 0,
    tolerance: settings.delay("tolerance") else 0,
    named_cable,
  })
}

fn Draft.add_pair(edit self, name: Str, first: Str, second: Str, edit settings: Settings) {
  ends = (@station(first), @station(second))
  if first == second { fail Mistake { reason: "a pair has two different stations" } }
  limit = settings.time("limit") else fail Mistake { reason: "a pair needs limit=" }
  @declare(name, :pair)
  @pairs.push(Pair { name, ends, limit })
}

fn Draft.add_preference(edit self, station_name: Str, link_name: Str) {
  (station, link) = (@station(station_name), @link(link_name))
  (first, second) = @fibers[link].ends
  if station != first and station != second {
    fail Mistake { reason: "{link_name} doesn't end at {station_name}" }
  }

  if station == @reference { fail Mistake { reason: "the reference can't prefer a link" } }
  if @sites[station].preferred_link is not none {
    fail Mistake { reason: "{station_name} already has a preference" }
  }

  @sites[station].preferred_link = link
}

fn Draft.add_reroute(edit self, name: Str, edit settings: Settings) {
  link = @link(name)
  at = settings.time("at") else fail Mistake { reason: "a reroute needs at=" }
  (out, back) = settings.delays()
  if out is none and back is none {
    fail Mistake { reason: "a reroute needs delay=, out= or back=" }
  }

  edit changes = @changes.get_or_insert(:link(link), Changes {})
  if out is some(delay) { changes.out.push(Reroute { at, delay }) }
  if back is some(delay) { changes.back.push(Reroute { at, delay }) }
  @last_change = max(@last_change, at)
}

fn Draft.add_outage(edit self, name: Str, edit settings: Settings) {
  outage = Outage { from: settings.time("from") else 0, until: settings.time("until") }
  if outage.until is some(until) and until <= outage.from {
    fail Mistake { reason: "until= has to be after from=" }
  }

  named = @look_up(name)
  if named is :pair | :cable { fail Mistake { reason: "{name} isn't a link or a station" } }
  @changes.get_or_insert(named, Changes {}).outages.push(outage)
  @last_change = max(@last_change, outage.until else outage.from)
}

// This waits for the last line, so that each history is only sorted once.
fn Draft.attach_changes(edit self) {
  for named, changes in @changes {
    match named {
      :station(station) => @sites[station].outages = Outages.new(changes.outages)
      :link(link) => {
        edit fiber = @fibers[link]
        fiber.out = Way.new(fiber.out.delay, changes.out)
        fiber.back = Way.new(fiber.back.delay, changes.back)
        fiber.outages = Outages.new(changes.outages)
      }
      :pair | :cable => panic("a change to a pair or a cable is refused")
    }
  }
}

fn Draft.declare(edit self, name: Str, named: Named) {
  if @names.has(name) { fail Mistake { reason: "the name {name} is taken" } }
  @names[name] = named
}

fn Draft.look_up(self, name: Str) -> Named {
  @names.get(name) else fail Mistake { reason: "{name} isn't declared above this line" }
}

fn Draft.station(self, name: Str) -> StationId {
  :station(station) = @look_up(name) else fail Mistake { reason: "{name} isn't a station" }
  station
}

fn Draft.link(self, name: Str) -> LinkId {
  :link(link) = @look_up(name) else fail Mistake { reason: "{name} isn't a link" }
  link
}

// A line's key=value words. Reading one removes it, so any that are left over are mistakes.
type Settings { unread: Map<Text, Text> }

fn Settings.of(line: Str) -> Settings {
  var unread = Map<Text, Text>()
  for word in line.words() {
    (key, some(value)) = word.cut('=') else continue
    if unread.has(key) { fail Mistake { reason: "{key}= is given twice" } }
    unread[key] = value
  }

  Settings { unread }
}

fn Settings.amount(edit self, key: Str, scale: [Unit], low: Int, high: Int) -> Int? {
  text = try @unread.swap_remove(key)
  if units.parse(text, scale) is some(amount) and low <= amount <= high { return amount }
  range = "from {units.show(low, scale)} to {units.show(high, scale)}"
  suffixes = scale.map(unit => unit.suffix).join(", ")
  fail Mistake { reason: "{key}= takes whole {scale[0].suffix} {range}, written in {suffixes}" }
}

fn Settings.name(edit self, key: Str) -> Text? {
  name = try @unread.swap_remove(key)
  if name.is_empty() or name.has('=') { fail Mistake { reason: "{key}= takes a name" } }
  name
}

fn Settings.time(edit self, key: Str) -> Time? { Time(try @amount(key, units.times, 0, max_time)) }

fn Settings.delay(edit self, key: Str) -> Delay? {
  Delay(try @amount(key, units.times, 0, max_delay))
}

// The delays out and back. delay= stands for whichever of them isn't given.
fn Settings.delays(edit self) -> (Delay?, Delay?) {
  both = @delay("delay")
  (@delay("out") else both, @delay("back") else both)
}
