// What a round's loops say about each link, and which path to trust for the time.
import ./layout { Layout, are_real, is_bridge, no_loop_crosses_a_bridge }
import ./memory { Memory }
import ./probe { LinkId, Loop, StationId, are_twins, is_lone_fault, is_true_to, keeps_twins }
import ./suspects { Group }
import ./topology {
  Counts, Penalty, Topology, begins_with, is_path, is_route, no_penalty, penalty_along,
  total_penalty,
}

part proofs/findings

pub type Verdict = checked | unverifiable | suspect

pub type Findings {
  pub readonly loops: List<Frozen<Loop>>,
  pub readonly groups: List<Group>,
  looped_links: Set<LinkId>,
}
  claim every link: LinkId { @looped_links.has(link) == is_on_a_loop(@loops, link) }
  claim every group in @groups { keeps_twins(group.links, @loops) }
  claim if every each in @loops { each.total.abs() <= each.allowance } { @groups.is_empty() }
  claim every faulty: LinkId, leads: List<Int> {
    if is_lone_fault(@loops, leads, faulty) {
      any group in @groups { group.links.has(faulty) }
    }
  }

spec fn is_on_a_loop(loops: [Frozen<Loop>], link: Int) -> Bool {
  any each in loops {
    any hop in each.hops { hop.link == link }
  }
}

// Several stations may report the same loop. They share its readings, so one result will do.
pub fn Findings.new(results: [Frozen<Loop>]) -> Findings {
  claim every kept in result.loops { results.has(kept) }
  claim every each in results {
    any kept in result.loops { kept.links() == each.links() }
  }

  claim every link: LinkId {
    is_on_a_loop(result.loops, link) == is_on_a_loop(results, link)
  }

  var seen = Set<List<LinkId>>(), loops = List<Frozen<Loop>>()
  for at, each in results {
    invariant every links in seen {
      any kept in loops { kept.links() == links }
    }

    invariant every done in results[..at] { seen.has(done.links()) }

    if seen.add(each.links()) { loops.push(each) }
  }

  Findings { loops, groups: suspects.find(loops), looped_links: links_on(loops) }
}

fn links_on(loops: [Frozen<Loop>]) -> Set<LinkId> {
  claim every link: LinkId { result.has(link) == is_on_a_loop(loops, link) }

  var links = Set<LinkId>()
  for each in loops {
    for hop in each.hops { links.add(hop.link) }
  }

  links
}

pub fn Findings.verdict(self, link: LinkId) -> Verdict {
  claim (result == :unverifiable) == not is_on_a_loop(@loops, link)
  claim if result == :checked {
    every group in @groups { not group.links.has(link) }
  }

  claim if result == :suspect {
    any group in @groups { group.links.has(link) }
  }

  if not @looped_links.has(link) { return :unverifiable }
  if @groups.any(group => group.links.has(link)) { :suspect } else { :checked }
}

// The rules about suspects, in terms of the labels that a reader sees.
pub proof fn lone_fault_is_suspect(found: Findings, leads: List<Int>, faulty: LinkId) {
  require is_lone_fault(found.loops, leads, faulty)
  claim found.verdict(faulty) == :suspect

  // The link is in a group, and so it's on some loop.
  prove found.groups.any(group => group.links.has(faulty))
}

pub proof fn twins_share_a_verdict(found: Findings, first: LinkId, second: LinkId) {
  require are_twins(found.loops, first, second)
  claim found.verdict(first) == found.verdict(second)
  claim every group in found.groups { group.links.has(first) == group.links.has(second) }
}

pub proof fn healthy_links_are_not_suspect(found: Findings, leads: [Int], link: LinkId) {
  require every each in found.loops {
    every hop in each.hops { is_true_to(hop, leads) }
  }

  claim found.verdict(link) != :suspect

  prove every each in found.loops { each.total.abs() <= each.allowance } by {
    probe.healthy_loop_is_not_flagged(each, leads)
  }
}

// Whatever the readings were, a link that's on no loop of the real network is unverifiable.
pub proof fn bridge_is_unverifiable(found: Findings, layout: Layout, link: LinkId) {
  require are_real(found.loops, layout), is_bridge(layout, link)
  claim found.verdict(link) == :unverifiable

  prove every each in found.loops { not each.crosses(link) } by {
    no_loop_crosses_a_bridge(layout, link, each)
  }
}

pub type FaultSizes = Map<LinkId, Int>

pub fn Findings.is_lone_suspect(self, link: LinkId) -> Bool {
  claim result == @singles_out(link)

  @groups.any(group => group.lone_suspect() == link)
}

pub spec fn Findings.singles_out(self, link: LinkId) -> Bool {
  any group in @groups { group.singles_out(link) }
}

// Whether the link is singled out, with a fault of this size.
pub spec fn Findings.has_fault(self, link: LinkId, size: Int) -> Bool {
  any group in @groups { group.singles_out(link) and group.fault_size == size }
}

// The size of the fault on each lone suspect.
pub fn Findings.fault_sizes(self) -> FaultSizes {
  claim every link: LinkId { result.has(link) == @singles_out(link) }
  claim every link, size in result { @has_fault(link, size) }

  var sizes = FaultSizes()
  for group in @groups {
    link = group.lone_suspect() else continue
    sizes[link] = group.fault_size else panic("each lone suspect has a size")
  }

  sizes
}

// The links from a station to the reference, and the worst verdict among them.
pub data TimingPath { links: List<LinkId>, verdict: Verdict }

// Chooses the path with the fewest risks, and then the least jitter and tolerance, unless the best
// one that begins with the preferred link wins over it. Returns none if the reference can't be
// reached.
pub fn Findings.timing_path(
  self,
  topology: Topology,
  memory: Memory,
  station: StationId,
  reference: StationId,
  preferred_link: LinkId? = none,
) -> TimingPath? {
  claim if result is some(path) { path.verdict == @verdict_on_path(path.links) }
  claim if result is some(path) { is_route(topology.links, path.links, station, reference) }
  claim if result is some(path) { is_path(topology.links, path.links, station, reference, []) }
  claim every other: List<LinkId> {
    if is_route(topology.links, other, station, reference) {
      result is some(path)
        and if other.all(link => @verdict(link) == :checked) { path.verdict == :checked }
    }
  }

  claim every other: List<LinkId> {
    if is_route(topology.links, other, station, reference) {
      result is some(path)
        and (@risks(path.links, memory) <= @risks(other, memory)
          or (path.verdict == :checked and begins_with(path.links, preferred_link)))
    }
  }

  claim every other: List<LinkId> {
    if is_route(topology.links, other, station, reference) and @is_clean(other, memory) {
      result is some(path) and @is_clean(path.links, memory)
    }
  }

  claim every other: List<LinkId> {
    if is_path(topology.links, other, station, reference, [])
        and begins_with(other, preferred_link) {
      result is some(path) and @heeds(preferred_link, path.links, other, memory)
    }
  }

  var links = try topology.best_route(station, reference, link => @penalty(link, memory))
  prove every route: List<LinkId> {
    total_penalty(route, link => @penalty(link, memory)) == @risks(route, memory)
  } by {
    penalty_counts_risks(self, memory, route)
  }

  prove every route: List<LinkId>, other: List<LinkId> {
    if @risks(route, memory) <= @risks(other, memory) { @is_as_safe(route, other, memory) }
  } by {
    fewer_risks_are_as_safe(self, memory, route, other)
  }

  // If the best path already begins with that link, a second search might break a tie another way.
  if preferred_link is some(first)
      and links.first() != first
      and topology.best_route_over(first, station, reference, link => @penalty(link, memory))
        is some(preferred)
      and @preference_wins(preferred, links, memory) {
    links = preferred
  }

  TimingPath { links, verdict: @verdict_on_path(links) }
}

// Whether a station may take `chosen`, if it knows a path `offered` that begins with its preferred
// link. It only leaves that link for fewer risks, and only rule 8 can overrule a checked path.
pub spec fn Findings.heeds(
  self,
  preferred_link: LinkId?,
  chosen: [LinkId],
  offered: [LinkId],
  memory: Memory,
) -> Bool {
  if begins_with(chosen, preferred_link) {
    @risks(chosen, memory) <= @risks(offered, memory)
  } else if offered.all(link => @verdict(link) == :checked) {
    @is_clean(chosen, memory) and not @is_clean(offered, memory)
  } else {
    @risks(chosen, memory) < @risks(offered, memory)
  }
}

// A preferred path wins a tie. If it's checked it wins anyway, except that it can't take a station
// from a checked path with no caught link to one that has some (rule 8 in NOTES.md).
fn Findings.preference_wins(self, preferred: [LinkId], best: [LinkId], memory: Memory) -> Bool {
  claim result
    == (@risks(preferred, memory) == @risks(best, memory)
      or (preferred.all(link => @verdict(link) == :checked) and not @is_clean(best, memory)))

  proof penalty_counts_risks(self, memory, best)
  proof penalty_counts_risks(self, memory, preferred)
  proof no_risk_is_clean(self, memory, best)
  least = penalty_along(best, link => @penalty(link, memory))
  is_tied = penalty_along(preferred, link => @penalty(link, memory)) == least
  is_tied or (@verdict_on_path(preferred) == :checked and least != no_penalty)
}

fn Findings.penalty(self, link: LinkId, memory: Memory) -> Penalty {
  penalty_for(@verdict(link), memory.caught.has(link), memory.distrusted.has(link))
}

table penalty_for(verdict: Verdict, is_caught: Bool, is_distrusted: Bool) -> Penalty {
  :suspect or :unverifiable | true  | _    => (1, 0, 0, 0, 0)
  :suspect or :unverifiable | _     | true => (0, 1, 0, 0, 0)
  :suspect                  | _     | _    => (0, 0, 1, 0, 0)
  :unverifiable             | _     | _    => (0, 0, 0, 1, 0)
  :checked                  | true  | _    => (0, 0, 0, 0, 1)
  :checked                  | false | _    => no_penalty
}

// How many of the links there are of each kind that NOTES.md ranks paths by.
spec fn Findings.risks(self, links: [LinkId], memory: Memory) -> Counts {
  Memory { distrusted, caught } = memory
  (
    links.count(link => caught.has(link) and @verdict(link) != :checked),
    links.count(
      link => not caught.has(link) and distrusted.has(link) and @verdict(link) != :checked
    ),
    links.count(link => not memory.has(link) and @verdict(link) == :suspect),
    links.count(link => not memory.has(link) and @verdict(link) == :unverifiable),
    links.count(link => caught.has(link) and @verdict(link) == :checked),
  )
}

// Whether every link is checked, and none is held as caught.
pub spec fn Findings.is_clean(self, links: [LinkId], memory: Memory) -> Bool {
  every link in links { @verdict(link) == :checked and not memory.caught.has(link) }
}

pub fn Findings.verdict_on_path(self, links: [LinkId]) -> Verdict {
  claim (result == :checked) == links.all(link => @verdict(link) == :checked)
  claim (result == :suspect) == links.any(link => @verdict(link) == :suspect)

  if links.any(link => @verdict(link) == :suspect) { return :suspect }
  if links.any(link => @verdict(link) == :unverifiable) { :unverifiable } else { :checked }
}
