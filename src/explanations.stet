// Finds the smallest sets of faults that would explain the loops' totals.
//
// A set explains them if no loop that avoids it would be flagged, whether or not that loop was
// probed. That's safer than clearing each link of a loop that passed, since two biases can cancel,
// and a long loop's allowance can hide a bias that a short one shows.
import ./consistency
import ./probe { Hop, LinkId, Loop, are_twins, is_lone_fault, is_true_to, keeps_twins }
import ./readings { Readings }
import ./route { follow }
import ./topology { Link, Topology }

part proofs/explanations

// Links that lie on exactly the same loops, as those in a chain do. No total can tell them apart.
pub type Segment = List<LinkId>

pub type Evidence {
  pub readonly segments: List<Segment> = [],
  segment_of: Map<LinkId, Size> = Map(),
  flagged: List<List<Size>> = [],  // the segments of each flagged loop
  readings: Readings,
}

// Whether the link is on every flagged loop, there is one, and the other readings are healthy.
pub spec fn Evidence.points_to(self, faulty: LinkId, leads: [Int]) -> Bool {
  segment = @segment_of.get(faulty) else return false
  segment < @segments.size
    and @segments[segment].has(faulty)
    and @flagged.size > 0
    and (every segments in @flagged { segments.has(segment) })
    and every _, hop in @readings.hops { hop.link == faulty or is_true_to(hop, leads) }
}

pub spec fn Evidence.blames(self, found: [Explanation], link: LinkId) -> Bool {
  any explanation in found {
    any at in explanation { at < @segments.size and @segments[at].has(link) }
  }
}

pub fn Evidence.new(loops: [Frozen<Loop>]) -> Evidence {
  claim every segment in result.segments { keeps_twins(segment, loops) }
  claim every faulty: LinkId, leads: List<Int> {
    if is_lone_fault(loops, leads, faulty) { result.points_to(faulty, leads) }
  }

  segments = segments_in(loops)
  var evidence = Evidence {
    segments,
    segment_of: index_of(segments),
    readings: Readings.new(loops),
  }

  // Short loops come first, since they leave the search the fewest choices.
  evidence.flagged = evidence.segments_of_flagged(loops).sorted_by(each => each.size)
  prove every faulty: LinkId, leads: List<Int> {
    if is_lone_fault(loops, leads, faulty) { evidence.points_to(faulty, leads) }
  } by {
    probe.lone_fault_is_on_flagged_loops(loops, leads, faulty)
  }

  evidence
}

fn segments_in(loops: [Frozen<Loop>]) -> List<Segment> {
  claim every segment in result { keeps_twins(segment, loops) }

  loops_through = loops_by_link(loops)
  prove every first: LinkId, second: LinkId {
    if are_twins(loops, first, second) { loops_through.get(first) == loops_through.get(second) }
  } by {
    twins_have_same_places(loops, first, second)
  }

  var links_on = Map<List<Size>, Segment>()
  for link, through in loops_through {
    invariant every key, links in links_on {
      every member in links { loops_through.get(member) == key }
    }

    invariant every member, key in loops_through {
      _rest.has(member) or (links_on.get(key) is some(links) and links.has(member))
    }

    links_on.get_or_insert(through, []).push(link)
  }

  prove every _, links in links_on { keeps_twins(links, loops) }
  links_on.values()
}

// For each link, the places in the list of the loops that cross it.
fn loops_by_link(loops: [Frozen<Loop>]) -> Map<LinkId, List<Size>> {
  claim has_places(result, loops, [])

  var through = Map<LinkId, List<Size>>()
  for index, each in loops {
    invariant has_places(through, loops[..index], [])

    for at, hop in each.hops {
      invariant has_places(through, loops[..index], each.hops[..at])

      through.get_or_insert(hop.link, []).push(index)
    }
  }

  through
}

fn index_of(segments: [Segment]) -> Map<LinkId, Size> {
  claim every link, at in result { at < segments.size and segments[at].has(link) }

  var segment_of = Map<LinkId, Size>()
  for at, links in segments {
    for link in links { segment_of[link] = at }
  }

  segment_of
}

fn Evidence.segments_of_flagged(self, loops: [Frozen<Loop>]) -> List<List<Size>> {
  claim if any each in loops { each.total.abs() > each.allowance } { result.size > 0 }
  claim every link: LinkId {
    if every each in loops { each.crosses(link) or each.total.abs() <= each.allowance } {
      every segments in result {
        @segment_of.get(link) is some(segment) and segments.has(segment)
      }
    }
  }

  loops.filter(each => each.is_flagged()).map(each => @segments_with(each.links()))
}

pub fn Evidence.links_in(self, segments: [Size]) -> List<LinkId> {
  claim every link: LinkId {
    result.has(link) == segments.any(at => at < @segments.size and @segments[at].has(link))
  }

  segments.flat_map(segment => @segments[segment]).sorted()
}

fn Evidence.segment_with(self, link: LinkId) -> Size {
  @segment_of.get(link) else panic("each link of the evidence is in a segment")
}

fn Evidence.segments_with(self, links: [LinkId]) -> List<Size> {
  claim every link in links {
    @segment_of.get(link) is some(segment) and result.has(segment)
  }

  Set.of(links.map(link => @segment_with(link))).keys()
}

// The segments that are taken to be faulty, by their places in `Evidence.segments`.
pub type Explanation = List<Size>

// Returns every smallest explanation, or none if that takes more than `max_trials` sets of faults.
pub fn Evidence.smallest_explanations(self, max_trials: Size) -> List<Explanation>? {
  claim every faulty: LinkId, leads: List<Int> {
    if @points_to(faulty, leads) and result is some(found) { @blames(found, faulty) }
  }

  var search = Search {
    evidence: self,
    trials_left: max_trials,
    standings: List.filled(@segments.size, Standing.open),
  }

  for fault_count in 0..=@segments.size {
    invariant identical(search.evidence, self) and search.found.is_empty() and search.is_all_open()

    // A lone fault is found as soon as there's room for one.
    invariant every faulty: LinkId, leads: List<Int> {
      if @points_to(faulty, leads) { fault_count <= 1 }
    }

    search.extend(fault_count) catch OutOfTrials {} { return none }
    if not search.found.is_empty() { return search.found }
  }

  panic("a fault on every segment explains any totals")
}

// The size of the fault on a link that's in all of the smallest explanations. They may disagree on
// the other faults. Any of them could be the truth, and too large a size would let a loose loop
// clear the link, so the least counts.
pub fn Evidence.fault_size(self, link: LinkId, smallest: [Explanation]) -> Int {
  smallest.map(faults => @size_among(link, faults)).min() else panic("there's an explanation")
}

// Another fault can add to this one, or cancel it, on every loop that was probed. So this takes the
// total of the tightest loop through the link that avoids the other faults. Some such loop would
// have been flagged, so the size is more than the tightest one's allowance, even if it would pass.
fn Evidence.size_among(self, link: LinkId, faults: Explanation) -> Int {
  trusted = @readings.hops_where(id => not faults.has(@segment_with(id)))
  start = @readings.hop_over(link)
  allowances = Map.of(trusted, hop => (hop.link, Size(hop.reading.allowance())))
  way_back = map_of(trusted).best_route(start.to, start.from, id => [try allowances.get(id)])
    else panic("without such a loop, a smaller explanation would leave the link out")

  around = @readings.along(follow([link] + way_back, start.from, id => @readings.ends_of(id)))
  max(around.offset.abs(), around.allowance() + 1)
}

fn map_of(hops: [Hop]) -> Topology {
  var station_count: Size = 0, links = List<Link>()
  for hop in hops {
    station_count = max(station_count, max(hop.from, hop.to) + 1)
    links.push(Link { id: hop.link, ends: (hop.from, hop.to) })
  }

  Topology.new(station_count, links)
}

type OutOfTrials {}

// A segment is cleared while the search looks for the explanations that leave it out.
type Standing = open | faulty | cleared

type Search {
  evidence: read Evidence,
  trials_left: Size,
  standings: List<Standing>,  // for each segment
  found: List<Explanation> = [],
}

// Finds the explanations that add at most `room` faults to the present ones.
fn Search.extend(edit self, room: Int) {
  claim identical(@evidence, old @evidence)
  claim if succeeds {
    @standings == old @standings and every each in old @found { @found.has(each) }
  }

  // With no room, the search doesn't pass over a flagged loop. With some, it finds a lone fault.
  claim if succeeds and room == 0 and (old self).is_all_open() and @evidence.flagged.size > 0 {
    @found == old @found
  }

  claim every faulty: LinkId, leads: List<Int> {
    if succeeds
        and @evidence.points_to(faulty, leads)
        and ((room >= 0 and (old self).takes_as_faulty(faulty))
          or (room >= 1 and (old self).is_all_open())) {
      @evidence.blames(@found, faulty)
    }
  }

  if @trials_left == 0 { fail OutOfTrials {} }
  @trials_left -= 1

  conflicts = @separate_conflicts()
  if conflicts.size > room { return }
  candidates = conflicts.min_by(conflict => conflict.size) else @unprobed_conflict() else {
    @found.push(@faults())
    return
  }

  if room == 0 { return }

  // A candidate stays cleared while the later ones are tried, so that no set is found twice.
  for at, segment in candidates {
    invariant every faulty: LinkId, leads: List<Int> {
      if room >= 1
          and @evidence.points_to(faulty, leads)
          and @evidence.segment_of.get(faulty) is some(own)
          and candidates[..at].has(own) {
        @evidence.blames(@found, faulty)
      }
    }

    @standings[segment] = :faulty
    @extend(room - 1)
    @standings[segment] = :cleared
  }

  for at, segment in candidates {
    invariant @standings.size == old @standings.size and every other, standing in old @standings {
      candidates[at..].has(other) or @standings[other] == standing
    }

    @standings[segment] = :open
  }
}

fn Search.faults(self) -> Explanation {
  claim every segment, standing in @standings { result.has(segment) == (standing == :faulty) }

  segments = List.filled_by(@standings.size, segment => Size(segment))
  segments.filter(segment => @standings[segment] == :faulty)
}

// Returns the open segments of flagged loops that have no fault on them yet. These conflicts each
// need one more fault, and don't overlap, so their number is a lower bound on the faults to be
// added.
fn Search.separate_conflicts(self) -> List<List<Size>> {
  claim every conflict in result { @are_open(conflict) }
  claim if @is_all_open() and @evidence.flagged.size > 0 { result.size > 0 }
  claim @finds_what_loops_share(result)

  var conflicts = List<List<Size>>(), is_taken = List.filled(@standings.size, false)
  for at, segments in @evidence.flagged {
    invariant is_taken.size == @standings.size
      and every conflict in conflicts { @are_open(conflict) }
    invariant every segment, taken in is_taken {
      taken == conflicts.any(conflict => conflict.has(segment))
    }

    invariant if @is_all_open() and at > 0 { conflicts.size > 0 }
    invariant @finds_what_loops_share(conflicts)

    if segments.any(segment => is_taken[segment] or @standings[segment] == :faulty) { continue }
    open = @open_among(segments)
    for segment in open { is_taken[segment] = true }
    conflicts.push(open)
  }

  conflicts
}

// Returns the open segments of any loop that avoids the faults, and would have been flagged.
fn Search.unprobed_conflict(self) -> List<Size>? {
  claim if result is some(conflict) { @are_open(conflict) }
  claim every faulty: LinkId, leads: List<Int> {
    if @evidence.points_to(faulty, leads) and @takes_as_faulty(faulty) { result is none }
  }

  trusted =
    @evidence.readings.hops_where(link => @standings[@evidence.segment_with(link)] != :faulty)
  @open_among(@evidence.segments_with(try consistency.find_contradiction(trusted)))
}

fn Search.open_among(self, segments: [Size]) -> List<Size> {
  claim @are_open(result)
  claim every segment in segments {
    if @standings.get(segment) == Standing.open { result.has(segment) }
  }

  segments.filter(segment => @standings[segment] == :open)
}
