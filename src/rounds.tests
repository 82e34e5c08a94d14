// The rules in NOTES.md, over runs of several rounds on up to twelve stations. Links break and
// mend, anything may go out, and the period is often too short for the messages.
import random
import ./exchange { Reading, billion }
import ./findings { Findings }
import ./memory { Memory }
import ./report { Reporter }
import ./scenario { Fiber, Outages, Scenario, Way }
import ./simulation { Round }
import ./station { Decision }
import ./testing/models { Ends, all_loops_through, all_routes, lone_suspects, read_along }
import ./testing/networks {
  ample_period, close_run, healthy_scenario, loose_run, loosening_run, play, preferring_run,
  random_ends, random_run, round_count, with_preferences, worsening_run,
}

// Each running station's findings, and the pooled ones.
fn views_of(round: Round) -> List<Findings> {
  round.decisions.filter_map(each => each?.findings.value) + [round.findings]
}

type Service = up | out | interrupted

fn service_in(round: Round, period: Int, outages: Outages) -> Service {
  end = round.start + period
  spans = outages.by_start.map(outage => (outage.from, outage.until else end))
  if spans.any(((from, until)) => from <= round.start and end <= until) { return :out }
  if spans.any(((from, until)) => from < end and round.start < until) { :interrupted } else { :up }
}

// The ends of the links that worked, or none if some messages were late or an outage began or ended
// during the round. A link that didn't work is moved to a pair of stations that don't exist.
fn steady_ends(scenario: Scenario, round: Round) -> Ends? {
  sites = scenario.sites.map(site => service_in(round, scenario.period, site.outages))
  fibers = scenario.fibers.map(fiber => service_in(round, scenario.period, fiber.outages))
  if round.was_rushed or (sites + fibers).has(:interrupted) { return none }
  List.filled_by(fibers.size, link => {
    (first, last) = scenario.fibers[link].ends
    works = [fibers[link], sites[first], sites[last]].all(service => service == :up)
    if works { (first, last) } else { (Size(100 + link), Size(200 + link)) }
  })
}

test "however late the messages are, a healthy network raises no alarm" (seed: u64) {
  (scenario, _) = random_run(seed, 0)
  for round in play(scenario, seed) {
    for view in views_of(round) {
      expect view.groups.is_empty() and not view.loops.any(each => each.is_flagged())
    }

    expect round.decisions.all(each => each is none or each?.memory == Memory {})
  }
}

test "however late the messages are, a lone faulty link is the one that's blamed" (seed: u64) {
  (scenario, faulty) = random_run(seed, 1)
  for round in play(scenario, seed) {
    for view in views_of(round) {
      flagged = view.loops.filter(each => each.is_flagged())
      expect flagged.all(each => each.crosses(faulty[0]))
      expect view.groups.size == min(flagged.size, 1)
      expect view.groups.all(group => group.links.has(faulty[0]) and group.faults == 1)
    }
  }
}

test "every loop and path is real, and just the stations that were out are down" (seed: u64) {
  (scenario, _) = random_run(seed, 3)
  ends = scenario.fibers.map(fiber => fiber.ends)
  real = List.filled_by(ends.size, link => all_loops_through(ends, link).map(all => all.sorted()))
  for round in play(scenario, seed) {
    if scenario.period == ample_period { expect not round.was_rushed }
    for view in views_of(round) {
      expect view.loops.all(each => real[each.hops[0].link].has(each.links()))
      for link in 0..ends.size {
        if real[link].is_empty() { expect view.verdict(link) == :unverifiable }
      }
    }

    for id, decided in round.decisions {
      expect (decided is none)
        == (service_in(round, scenario.period, scenario.sites[id].outages) != :up)
      path = decided?.path else continue
      expect all_routes(ends, id, scenario.reference).has(path.links)
    }
  }
}

// So it doesn't matter which of the reports of a loop the findings keep.
test "every probe in a round gets the same reading of a link" (seed: u64) {
  (scenario, _) = random_run(seed, 3)
  for round in play(scenario, seed) {
    var readings = Map<Size, Reading>()
    for hop in views_of(round).flat_map(view => view.loops.flat_map(each => each.hops)) {
      reading = if hop.from < hop.to { hop.reading } else { hop.reading.reversed() }
      expect readings.get_or_insert(hop.link, reading) == reading
    }
  }
}

test "the pooled findings are those that all of the stations' loops give" (seed: u64) {
  for round in play(random_run(seed, 3).0, seed) {
    loops = round.decisions.flat_map(each => each?.findings.loops else [])
    expect round.findings == Findings.new(loops)
  }
}

test "unless a round says that it was rushed, it misses no loop, and stations agree" (seed: u64) {
  (scenario, _) = random_run(seed, 3)
  for round in play(scenario, seed) {
    ends = steady_ends(scenario, round) else continue
    for link, (first, last) in ends {
      is_working = first < scenario.sites.size
      expect round.is_measured[link] == is_working
      expect (round.findings.verdict(link) == :unverifiable)
        == all_loops_through(ends, link).is_empty()
      if not is_working { continue }
      expect round.decisions[first]?.findings.loops == round.decisions[last]?.findings.loops
      expect round.decisions[first]?.findings.groups == round.decisions[last]?.findings.groups
      expect round.decisions[first]?.findings.verdict(link) == round.findings.verdict(link)
    }
  }
}

// The most that a link's reading needs: half of its jitter and tolerance, and what both clocks can
// drift in one round trip. The 3% is for a clock that counts that trip wrongly, and the 4 rounds
// up.
fn fair_allowance(fiber: Fiber, scenario: Scenario) -> Int {
  round_trip = fiber.out.delay + fiber.back.delay + 2 * fiber.jitter
  bounds = scenario.sites[fiber.ends.0].drift_bound + scenario.sites[fiber.ends.1].drift_bound
  (fiber.jitter + fiber.tolerance) / 2 + round_trip * bounds / billion * 103 / 100 + 4
}

test "however long the period is, a fault that a loop could show is caught in every round" (
  seed: u64,
) {
  var rng = random.new(seed)
  station_count = Size(rng.between(2, 12))
  ends = random_ends(station_count, edit rng)
  var scenario = healthy_scenario(station_count, ends, edit rng)
  scenario.period = ample_period << rng.below(20)
  scenario.round_count = round_count
  faulty = Size(rng.below(ends.size))
  scenario.fibers[faulty].out = Way.new(scenario.fibers[faulty].out.delay + (1 << rng.below(25)))

  fair = scenario.fibers.map(fiber => fair_allowance(fiber, scenario))
  bias = (scenario.fibers[faulty].out.delay - scenario.fibers[faulty].back.delay).abs() / 2
  can_show = all_loops_through(ends, faulty).any(route => bias > 2 * route.sum(link => fair[link]))
  for round in play(scenario, seed) {
    if can_show { expect round.findings.verdict(faulty) == :suspect }
    for hop in round.findings.loops.flat_map(each => each.hops) {
      expect hop.reading.allowance() <= fair[hop.link]
    }
  }
}

// Whether a station distrusts a link after a round, as NOTES.md words it.
fn is_distrusted(link: Size, before: [Size], view: Findings) -> Bool {
  if view.verdict(link) == :checked { return false }
  if before.has(link) { return true }
  group = view.groups.first_where(group => group.links.has(link)) else return false
  faults = group.faults else return true
  before.count(known => group.links.has(known)) < faults
}

// The size that a station holds for a link after a round, or none if it isn't caught.
fn caught_size(link: Size, before: Int?, view: Findings) -> Int? {
  through = view.loops.filter(each => each.links().has(link))
  if view.groups.first_where(group => group.links == [link]) is some(group) {
    expect group.fault_size is not none
    return group.fault_size
  }

  size = try before
  passed = through.filter(each => not each.is_flagged())
  if view.verdict(link) != :checked or passed.all(each => each.allowance >= size) {
    size
  } else {
    none
  }
}

fn rank(route: [Size], memory: Memory, view: Findings, scenario: Scenario) -> List<Int> {
  var counts: List<Int> = [0, 0, 0, 0, 0]
  for link in route {
    fits = [
      memory.caught.has(link) and view.verdict(link) != :checked,
      memory.distrusted.has(link),
      view.verdict(link) == :suspect,
      view.verdict(link) == :unverifiable,
      memory.caught.has(link),
    ]
    if fits.find(true) is some(kind) { counts[kind] += 1 }
  }

  counts + [
    route.sum(link => scenario.fibers[link].jitter + scenario.fibers[link].tolerance),
    route.size,
  ]
}

test "stations remember what a plain list does, and take the best path by it" (seed: u64) {
  scenario = each(random_run(seed, 4).0, loose_run(seed), worsening_run(seed).0, close_run(seed))
  links = List.filled_by(scenario.fibers.size, link => Size(link))
  var memories = List.filled(scenario.sites.size, Memory {})
  for round in play(scenario, seed) {
    for id, decided in round.decisions {
      before = replace(edit memories[id], Memory {})
      decision = decided else continue
      view = decision.findings
      edit memory = memories[id]
      for link in links {
        if is_distrusted(link, before.distrusted.keys(), view) { memory.distrusted.add(link) }
        if caught_size(link, before.caught.get(link), view) is some(size) {
          memory.caught[link] = size
        }
      }

      expect decision.memory == memory

      routes = all_routes(steady_ends(scenario, round) else continue, id, scenario.reference)
      expect decision.path.map(path => rank(path.links, memory, view, scenario))
        == routes.map(route => rank(route, memory, view, scenario)).min()
    }
  }
}

// The routes that tie for a station's path, by the rules for preferred links in NOTES.md.
fn best_paths(
  routes: [List<Size>],
  preferred: Size?,
  decision: Decision,
  scenario: Scenario,
) -> List<List<Size>> {
  Decision { findings: view, memory, .. } = decision
  checked = routes.filter(route => route.all(link => view.verdict(link) == :checked))
  clean = checked.filter(route => not route.any(link => memory.caught.has(link)))
  allowed = if clean.is_empty() { checked } else { clean }
  favored = allowed.filter(route => route[0] == preferred)
  candidates = if favored.is_empty() { routes } else { favored }
  ranked = candidates.map(route => {
    usual = rank(route, memory, view, scenario)
    (usual[..5] + [if route[0] == preferred { 0 } else { 1 }] + usual[5..], route)
  })

  best = ranked.map(each => each.0).min()
  ranked.filter(each => each.0 == best).map(each => each.1)
}

test "a station follows its preference as the rules say, and visits no station twice" (seed: u64) {
  scenario = preferring_run(seed)
  ends = scenario.fibers.map(fiber => fiber.ends)
  for round in play(scenario, seed) {
    for id, site in scenario.sites {
      if site.preferred_link is none { continue }
      decision = round.decisions[id] else continue
      if decision.path is some(path) {
        expect all_routes(ends, id, scenario.reference).has(path.links)
      }

      routes = all_routes(steady_ends(scenario, round) else continue, id, scenario.reference)
      expect (decision.path is none) == routes.is_empty()
      if decision.path is some(path) {
        expect best_paths(routes, site.preferred_link, decision, scenario).has(path.links)
      }
    }
  }
}

fn without_path_of(station: Size, take rounds: List<Round>) -> List<Round> {
  for edit round in rounds {
    if edit round.decisions[station] is some(decision) { decision.path = none }
  }

  rounds
}

test "a preference changes nothing in a round but that station's path" (seed: u64) {
  var scenario = preferring_run(seed)
  id = scenario.sites.find_where(site => site.preferred_link is not none) else return
  before = without_path_of(id, play(scenario, seed))
  scenario.sites[id].preferred_link = none
  expect without_path_of(id, play(scenario, seed)) == before
}

// The total and the allowance of each loop through a link that avoids the other faults.
fn loops_around(link: Size, faults: [Size], ends: Ends, view: Findings) -> List<(Int, Int)> {
  all_loops_through(ends, link)
    .filter(route => not route[1..].any(other => faults.has(other)))
    .filter_map(route => read_along(route, ends[link].0, view))
}

// The smallest sets of suspects without which no loop of the readings would be flagged.
fn smallest_explanations(ends: Ends, view: Findings) -> List<List<Size>> {
  var sets: List<List<Size>> = [[]]
  for link in view.groups.flat_map(group => group.links) {
    sets.append(sets.map(faults => faults + [link]))
  }

  links = List.filled_by(ends.size, link => Size(link))
  sets.retain(faults => links.all(link => {
    faults.has(link)
      or loops_around(link, faults, ends, view).all(((total, allowed)) => total.abs() <= allowed)
  }))

  fewest = sets.map(faults => faults.size).min()
  sets.filter(faults => faults.size == fewest)
}

test "each fault is sized by a tightest loop around the others" (seed: u64) {
  scenario = each(random_run(seed, 3, max_stations: 3).0, loose_run(seed), worsening_run(seed).0)
  for round in play(scenario, seed) {
    ends = steady_ends(scenario, round) else continue
    for link, size in round.findings.fault_sizes() {
      // For each explanation, the sizes that its tightest loops give, since they may tie.
      choices = smallest_explanations(ends, round.findings).map(faults => {
        around = loops_around(link, faults, ends, round.findings)
        least = around.map(((_, allowed)) => allowed).min()
        around
          .filter(((_, allowed)) => allowed == least)
          .map(((total, allowed)) => max(total.abs(), allowed + 1))
      })

      expect choices.any(sizes => sizes.has(size))
      expect choices.all(sizes => sizes.any(other => size <= other))
    }
  }
}

test "a station that has a choice never goes back to a faulty link that it singled out" (
  seed: u64,
) {
  (scenario, faulty) = worsening_run(seed)
  var singled_out = List.filled(scenario.sites.size, Set<Size>())
  for round in play(scenario, seed) {
    ends = steady_ends(scenario, round) else panic("changes only come as a round starts")
    for id, decided in round.decisions {
      decision = decided else panic("no station is down")
      view = decision.findings
      singled_out[id].extend(lone_suspects(view))
      path = decision.path else continue
      known_bad = path.links.filter(link => faulty.has(link) and singled_out[id].has(link))
      others = all_routes(ends, id, scenario.reference)
        .filter(route => not route.any(link => singled_out[id].has(link)))

      // The one excuse is that the link is checked in this round, and the other route isn't.
      for route in others {
        expect known_bad.all(link => view.verdict(link) == :checked)
        expect known_bad.is_empty() or view.verdict_on_path(route) != :checked
      }
    }
  }
}

// The words on each line of the report's section that has this title.
fn rows_under(title: Str, report: Str) -> List<List<Text>> {
  var rows = List<List<Text>>(), is_inside = false
  for line in report.lines() {
    if not line.starts_with("    ") {
      is_inside = line.contains(title)
    } else if is_inside {
      rows.push(line.replace(",", "").words().map(word => Text(word)))
    }
  }

  rows
}

test "the report says what was found" (seed: u64) {
  scenario = each(random_run(seed, 3).0, loose_run(seed))
  ends = scenario.fibers.map(fiber => fiber.ends)
  reporter = Reporter.new(scenario)
  for round in play(scenario, seed) {
    text = reporter.conclusions(round, []).text
    expect text.contains("too late") == round.was_rushed
    expect rows_under("Suspect", text).map(row => row.filter(word => word.starts_with("link")))
      == round.findings.groups.map(group => group.links.map(link => "link{link}"))

    held = round.decisions.flat_map(each => each?.memory.caught.keys() else [])
    earlier = List
      .filled_by(ends.size, link => Size(link))
      .filter(link => held.has(link) and not lone_suspects(round.findings).has(link))
    names = earlier.map(link => "link{link}").join(", ")
    expect text.count("Caught earlier") == min(earlier.size, 1)
    expect earlier.is_empty() or text.contains("\n  Caught earlier: {names}\n  Timing paths")

    unverifiable = rows_under("Unverifiable", text)
    for link in 0..ends.size {
      row = unverifiable.first_where(row => row[0] == "link{link}")
      expect (row is not none) == (round.findings.verdict(link) == :unverifiable)
      expect (row is some(words) and words.join(" ").contains("on no loop"))
        == all_loops_through(ends, link).is_empty()
    }

    for row in rows_under("Timing paths", text) {
      if row[1] == "down" or row[1] == "no" { continue }
      crossed = row.filter_map(word => word.strip_prefix("-link")?.trim_suffix("-").to_int())
      verdicts = crossed.map(link => round.findings.verdict(link))
      expect (row[1] == "checked") == verdicts.all(verdict => verdict == :checked)
      expect (row[1] == "suspect") == verdicts.has(:suspect)
      expect row.last() == scenario.sites[scenario.reference].name
    }
  }
}

test "the runs have late news, outages, and suspects that are remembered" {
  var rushed = 0, steady = 0, interrupted = 0, remembered = 0, several_faults = 0
  for seed in 0..100 {
    (scenario, _) = random_run(u64(seed), 4)
    for round in play(scenario, u64(seed)) {
      is_steady = steady_ends(scenario, round) is not none
      if round.was_rushed and not round.findings.loops.is_empty() { rushed += 1 }
      if is_steady and scenario.period != ample_period { steady += 1 }
      if not is_steady and not round.was_rushed { interrupted += 1 }
      if round.findings.groups.any(group => (group.faults else 0) > 1) { several_faults += 1 }
      for decision in round.decisions.filter_map(each => each) {
        if decision.memory.distrusted.any(
          link => decision.findings.verdict(link) == :unverifiable
        ) {
          remembered += 1
        }
      }
    }
  }

  expect [rushed, steady, interrupted, remembered].all(count => count >= 50) and several_faults > 0
}

test "the loose runs have caught links that are resized, kept though checked, and cleared" {
  var resized = 0, kept = 0, cleared = 0
  for seed in 0..200 {
    rounds = play(loose_run(u64(seed)), u64(seed))
    for index in 1..rounds.size {
      before = rounds[index - 1].decisions[0] else continue
      after = rounds[index].decisions[0] else continue
      for link, size in before.memory.caught {
        match after.memory.caught.get(link) {
          none => cleared += 1
          some(held) if held != size => resized += 1
          some(_) => if after.findings.verdict(link) == :checked { kept += 1 }
        }
      }
    }
  }

  expect resized >= 10 and kept >= 10 and cleared >= 10
}

test "the preferences win outright, win ties, lose, and give way to rule 8" {
  var outright = 0, tied = 0, lost = 0, overruled = 0
  for seed in 0..400 {
    plain = loosening_run(u64(seed))
    scenario = with_preferences(plain, u64(seed))
    usual = play(plain, u64(seed))
    for index, round in play(scenario, u64(seed)) {
      for id, site in scenario.sites {
        link = site.preferred_link else continue
        decision = round.decisions[id] else continue
        path = decision.path else continue
        if path != usual[index].decisions[id]?.path {
          if path.verdict == :checked { outright += 1 } else { tied += 1 }
        } else if path.links[0] != link {
          verdict = decision.findings.verdict(link)
          if verdict == :suspect { lost += 1 }
          if verdict == :checked and decision.memory.caught.has(link) { overruled += 1 }
        }
      }
    }
  }

  expect outright >= 10 and tied >= 10 and lost >= 10 and overruled >= 10
}
