// Which path to the reference a station takes its time over.
import ./findings { Findings, Verdict }
import ./memory { Memory }
import ./probe { LinkId, StationId }
import ./topology {
  Cost, Topology, begins_with, is_path, is_route, route_is_on_the_map, total_cost,
}

part proofs/timing

// The links from a station to the reference, and the worst verdict among them.
pub data TimingPath { links: List<LinkId>, verdict: Verdict }

// What a station judges links by: this round's findings, and what it remembers after them.
pub data Trust { found: read Findings, memory: read Memory }

// Chooses the path with the fewest risks, and then the least jitter and tolerance, unless the best
// one that begins with the preferred link wins over it. Returns none if the reference can't be
// reached.
pub fn Trust.timing_path(
  self,
  topology: Topology,
  max_skew: fn(LinkId) -> Size?,
  station: StationId,
  reference: StationId,
  preferred_link: LinkId? = none,
) -> TimingPath? {
  proved require every link in topology.links { max_skew(link.id) is not none }

  claim if result is some(path) { path.verdict == @found.verdict_on_path(path.links) }
  claim if result is some(path) { is_route(topology.links, path.links, station, reference) }
  claim if result is some(path) { is_path(topology.links, path.links, station, reference, []) }
  claim every other: List<LinkId> {
    if is_route(topology.links, other, station, reference) {
      result is some(path)
        and if other.all(link => @found.verdict(link) == :checked) { path.verdict == :checked }
    }
  }

  claim every other: List<LinkId> {
    if is_route(topology.links, other, station, reference) {
      result is some(path)
        and (@risks(path.links) <= @risks(other)
          or (path.verdict == :checked and begins_with(path.links, preferred_link)))
    }
  }

  claim every other: List<LinkId> {
    if is_route(topology.links, other, station, reference) and @is_clean(other) {
      result is some(path) and @is_clean(path.links)
    }
  }

  claim every other: List<LinkId> {
    if is_path(topology.links, other, station, reference, [])
        and begins_with(other, preferred_link) {
      result is some(path) and @heeds(preferred_link, path.links, other)
    }
  }

  var links = try topology.best_route(station, reference, link => @cost(link, max_skew(link)))
  prove every route: List<LinkId> {
    if is_route(topology.links, route, station, reference) {
      risks_in(total_cost(route, link => @cost(link, max_skew(link)))) == @risks(route)
    }
  } by {
    route_is_on_the_map(topology.links, route, station, reference)
    cost_counts_risks(self, max_skew, route)
  }

  prove every route: List<LinkId>, other: List<LinkId> {
    if @risks(route) <= @risks(other) { @is_as_safe(route, other) }
  } by {
    fewer_risks_are_as_safe(self, route, other)
  }

  // If the best path already begins with that link, a second search might break a tie another way.
  if preferred_link is some(first)
      and links.first() != first
      and topology.best_route_over(first, station, reference, link => @cost(link, max_skew(link)))
        is some(preferred)
      and @preference_wins(preferred, links) {
    links = preferred
  }

  TimingPath { links, verdict: @found.verdict_on_path(links) }
}

// Whether a station may take `chosen`, if it knows a path `offered` that begins with its preferred
// link. It only leaves that link for fewer risks, and only rule 8 can overrule a checked path.
pub spec fn Trust.heeds(
  self,
  preferred_link: LinkId?,
  chosen: [LinkId],
  offered: [LinkId],
) -> Bool {
  if begins_with(chosen, preferred_link) {
    @risks(chosen) <= @risks(offered)
  } else if offered.all(link => @found.verdict(link) == :checked) {
    @is_clean(chosen) and not @is_clean(offered)
  } else {
    @risks(chosen) < @risks(offered)
  }
}

// A preferred path wins a tie. If it's checked it wins anyway, except that it can't take a station
// from a checked path with no caught link to one that has some (rule 8 in NOTES.md).
fn Trust.preference_wins(self, preferred: [LinkId], best: [LinkId]) -> Bool {
  claim result
    == (@risks(preferred) == @risks(best)
      or (preferred.all(link => @found.verdict(link) == :checked) and not @is_clean(best)))

  proof no_risk_is_clean(self, best)
  fewest = @count_risks(best)
  is_tied = @count_risks(preferred) == fewest
  is_tied or (@found.verdict_on_path(preferred) == :checked and fewest != [0; 5])
}

// The kinds of link that are best avoided.
type Risk = caught | distrusted | suspect | unverifiable | caught_though_checked

table risk_for(verdict: Verdict, is_caught: Bool, is_distrusted: Bool) -> Risk? {
  :suspect or :unverifiable | true  | _    => :caught
  :suspect or :unverifiable | _     | true => :distrusted
  :suspect                  | _     | _    => :suspect
  :unverifiable             | _     | _    => :unverifiable
  :checked                  | true  | _    => :caught_though_checked
  :checked                  | false | _    => none
}

fn Trust.risk(self, link: LinkId) -> Risk? {
  risk_for(@found.verdict(link), @memory.caught.has(link), @memory.distrusted.has(link))
}

fn Trust.count_risks(self, links: [LinkId]) -> [Int; 5] {
  claim (result[0], result[1], result[2], result[3], result[4]) == @risks(links)

  var counts = [0; 5]
  for link in links {
    if @risk(link) is some(kind) { counts[Int(kind)] += 1 }
  }

  counts
}

fn Trust.cost(self, link: LinkId, max_skew: Size?) -> Cost<6>? {
  risk = @risk(link)
  [
    Int(risk == :caught),
    Int(risk == :distrusted),
    Int(risk == :suspect),
    Int(risk == :unverifiable),
    Int(risk == :caught_though_checked),
    try max_skew,
  ]
}

// How many of the links there are of each kind that NOTES.md ranks paths by.
spec fn Trust.risks(self, links: [LinkId]) -> (Int, Int, Int, Int, Int) {
  Memory { distrusted, caught } = @memory
  (
    links.count(link => caught.has(link) and @found.verdict(link) != :checked),
    links.count(
      link => not caught.has(link) and distrusted.has(link) and @found.verdict(link) != :checked
    ),
    links.count(link => not @memory.has(link) and @found.verdict(link) == :suspect),
    links.count(link => not @memory.has(link) and @found.verdict(link) == :unverifiable),
    links.count(link => caught.has(link) and @found.verdict(link) == :checked),
  )
}

// Whether every link is checked, and none is held as caught.
pub spec fn Trust.is_clean(self, links: [LinkId]) -> Bool {
  every link in links {
    @found.verdict(link) == :checked and not @memory.caught.has(link)
  }
}
