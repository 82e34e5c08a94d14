// Which path to the reference a station takes its time over.
import ./findings { Findings, Verdict }
import ./memory { Memory }
import ./probe { LinkId, StationId }
import ./topology {
  Counts, Penalty, Topology, begins_with, is_path, is_route, no_penalty, penalty_along,
  total_penalty,
}

part proofs/timing

// The links from a station to the reference, and the worst verdict among them.
pub data TimingPath { links: List<LinkId>, verdict: Verdict }

// What a station judges links by: this round's findings, and what it remembers after them.
pub data Trust { found: read Findings, memory: read Memory }

// Chooses the path with the fewest risks, and then the least jitter and tolerance, unless the best
// one that begins with the preferred link wins over it. Returns none if the reference can't be
// reached.
pub fn Trust.timing_path(
  self,
  topology: Topology,
  station: StationId,
  reference: StationId,
  preferred_link: LinkId? = none,
) -> TimingPath? {
  claim if result is some(path) { path.verdict == @found.verdict_on_path(path.links) }
  claim if result is some(path) { is_route(topology.links, path.links, station, reference) }
  claim if result is some(path) { is_path(topology.links, path.links, station, reference, []) }
  claim every other: List<LinkId> {
    if is_route(topology.links, other, station, reference) {
      result is some(path)
        and if other.all(link => @found.verdict(link) == :checked) { path.verdict == :checked }
    }
  }

  claim every other: List<LinkId> {
    if is_route(topology.links, other, station, reference) {
      result is some(path)
        and (@risks(path.links) <= @risks(other)
          or (path.verdict == :checked and begins_with(path.links, preferred_link)))
    }
  }

  claim every other: List<LinkId> {
    if is_route(topology.links, other, station, reference) and @is_clean(other) {
      result is some(path) and @is_clean(path.links)
    }
  }

  claim every other: List<LinkId> {
    if is_path(topology.links, other, station, reference, [])
        and begins_with(other, preferred_link) {
      result is some(path) and @heeds(preferred_link, path.links, other)
    }
  }

  var links = try topology.best_route(station, reference, link => @penalty(link))
  prove every route: List<LinkId> {
    total_penalty(route, link => @penalty(link)) == @risks(route)
  } by {
    penalty_counts_risks(self, route)
  }

  prove every route: List<LinkId>, other: List<LinkId> {
    if @risks(route) <= @risks(other) { @is_as_safe(route, other) }
  } by {
    fewer_risks_are_as_safe(self, route, other)
  }

  // If the best path already begins with that link, a second search might break a tie another way.
  if preferred_link is some(first)
      and links.first() != first
      and topology.best_route_over(first, station, reference, link => @penalty(link))
        is some(preferred)
      and @preference_wins(preferred, links) {
    links = preferred
  }

  TimingPath { links, verdict: @found.verdict_on_path(links) }
}

// Whether a station may take `chosen`, if it knows a path `offered` that begins with its preferred
// link. It only leaves that link for fewer risks, and only rule 8 can overrule a checked path.
pub spec fn Trust.heeds(
  self,
  preferred_link: LinkId?,
  chosen: [LinkId],
  offered: [LinkId],
) -> Bool {
  if begins_with(chosen, preferred_link) {
    @risks(chosen) <= @risks(offered)
  } else if offered.all(link => @found.verdict(link) == :checked) {
    @is_clean(chosen) and not @is_clean(offered)
  } else {
    @risks(chosen) < @risks(offered)
  }
}

// A preferred path wins a tie. If it's checked it wins anyway, except that it can't take a station
// from a checked path with no caught link to one that has some (rule 8 in NOTES.md).
fn Trust.preference_wins(self, preferred: [LinkId], best: [LinkId]) -> Bool {
  claim result
    == (@risks(preferred) == @risks(best)
      or (preferred.all(link => @found.verdict(link) == :checked) and not @is_clean(best)))

  proof penalty_counts_risks(self, best)
  proof penalty_counts_risks(self, preferred)
  proof no_risk_is_clean(self, best)
  least = penalty_along(best, link => @penalty(link))
  is_tied = penalty_along(preferred, link => @penalty(link)) == least
  is_tied or (@found.verdict_on_path(preferred) == :checked and least != no_penalty)
}

fn Trust.penalty(self, link: LinkId) -> Penalty {
  penalty_for(@found.verdict(link), @memory.caught.has(link), @memory.distrusted.has(link))
}

table penalty_for(verdict: Verdict, is_caught: Bool, is_distrusted: Bool) -> Penalty {
  :suspect or :unverifiable | true  | _    => (1, 0, 0, 0, 0)
  :suspect or :unverifiable | _     | true => (0, 1, 0, 0, 0)
  :suspect                  | _     | _    => (0, 0, 1, 0, 0)
  :unverifiable             | _     | _    => (0, 0, 0, 1, 0)
  :checked                  | true  | _    => (0, 0, 0, 0, 1)
  :checked                  | false | _    => no_penalty
}

// How many of the links there are of each kind that NOTES.md ranks paths by.
spec fn Trust.risks(self, links: [LinkId]) -> Counts {
  Memory { distrusted, caught } = @memory
  (
    links.count(link => caught.has(link) and @found.verdict(link) != :checked),
    links.count(
      link => not caught.has(link) and distrusted.has(link) and @found.verdict(link) != :checked
    ),
    links.count(link => not @memory.has(link) and @found.verdict(link) == :suspect),
    links.count(link => not @memory.has(link) and @found.verdict(link) == :unverifiable),
    links.count(link => caught.has(link) and @found.verdict(link) == :checked),
  )
}

// Whether every link is checked, and none is held as caught.
pub spec fn Trust.is_clean(self, links: [LinkId]) -> Bool {
  every link in links {
    @found.verdict(link) == :checked and not @memory.caught.has(link)
  }
}
