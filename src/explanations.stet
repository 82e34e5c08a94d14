// Finds the smallest sets of faults that would explain the loops' totals.
//
// A set explains them if no loop that avoids it would be flagged, whether or not that loop was
// probed. That's safer than clearing each link of a loop that passed, since two biases can cancel,
// and a long loop's allowance can hide a bias that a short one shows.
import ./consistency
import ./probe { Hop, LinkId, Loop, are_twins, keeps_twins }

part proofs/explanations

// Links that lie on exactly the same loops, as those in a chain do. No total can tell them apart.
pub type Segment = List<LinkId>

pub type Evidence {
  pub readonly segments: List<Segment> = [],
  segment_of: Map<LinkId, Size> = Map(),
  flagged: List<List<Size>> = [],  // the segments of each flagged loop
  hops: List<Hop> = [],            // one for each link, since every probe gets the same reading
}

pub fn Evidence.new(loops: [Frozen<Loop>]) -> Evidence {
  claim every segment in result.segments { keeps_twins(segment, loops) }

  var evidence = Evidence {}, loops_through = Map<LinkId, List<Size>>()
  for index, each in loops {
    invariant evidence.segments.is_empty()
    invariant every link: LinkId {
      loops_through.has(link) == loops[..index].any(done => done.crosses(link))
    }

    invariant every link: LinkId {
      (loops_through.get(link) else []) == places(loops[..index], link)
    }

    for at, hop in each.hops {
      invariant evidence.segments.is_empty()
      invariant every link: LinkId {
        loops_through.has(link)
          == (loops[..index].any(done => done.crosses(link))
            or each.hops[..at].any(done => done.link == link))
      }

      invariant every link: LinkId {
        (loops_through.get(link) else [])
          == places(loops[..index], link)
            + if each.hops[..at].any(done => done.link == link) { [index] } else { [] }
      }

      edit through = loops_through.get_or_insert(hop.link, [])
      if through.is_empty() { evidence.hops.push(hop) }
      through.push(index)
    }
  }

  var links_on = Map<List<Size>, List<LinkId>>()
  for link, through in loops_through {
    invariant every key, links in links_on {
      every member in links { loops_through.get(member) == key }
    }

    invariant every member, key in loops_through {
      _rest.has(member) or (links_on.get(key) is some(links) and links.has(member))
    }

    links_on.get_or_insert(through, []).push(link)
  }

  prove every first: LinkId, second: LinkId {
    if are_twins(loops, first, second) { loops_through.get(first) == loops_through.get(second) }
  } by {
    twins_have_same_places(loops, first, second)
  }

  prove every _, links in links_on { keeps_twins(links, loops) }

  for _, links in links_on {
    invariant every segment in evidence.segments { keeps_twins(segment, loops) }

    for link in links { evidence.segment_of[link] = evidence.segments.size }
    evidence.segments.push(links)
  }

  // Short loops come first, since they leave the search the fewest choices.
  evidence.flagged = loops
    .filter(each => each.is_flagged())
    .map(each => evidence.segments_with(each.links()))
    .sorted_by(segments => segments.size)
  evidence
}

pub fn Evidence.links_in(self, segments: [Size]) -> List<LinkId> {
  claim every link: LinkId {
    result.has(link) == segments.any(at => at < @segments.size and @segments[at].has(link))
  }

  segments.flat_map(segment => @segments[segment]).sorted()
}

fn Evidence.segment_with(self, link: LinkId) -> Size {
  @segment_of.get(link) else panic("each link of the evidence is in a segment")
}

fn Evidence.segments_with(self, links: [LinkId]) -> List<Size> {
  Set.of(links.map(link => @segment_with(link))).keys()
}

// The segments that are taken to be faulty, by their places in `Evidence.segments`.
pub type Explanation = List<Size>

// Returns every smallest explanation, or none if that takes more than `max_trials` sets of faults.
pub fn Evidence.smallest_explanations(self, max_trials: Size) -> List<Explanation>? {
  var search = Search {
    evidence: self,
    trials_left: max_trials,
    standings: List.filled(@segments.size, Standing.open),
  }

  for fault_count in 0..=@segments.size {
    search.extend(fault_count) catch OutOfTrials {} { return none }
    if not search.found.is_empty() { return search.found }
  }

  panic("a fault on every segment explains any totals")
}

type OutOfTrials {}

// A segment is cleared while the search looks for the explanations that leave it out.
type Standing = open | faulty | cleared

type Search {
  evidence: read Evidence,
  trials_left: Size,
  standings: List<Standing>,  // for each segment
  found: List<Explanation> = [],
}

// Finds the explanations that add at most `room` faults to the present ones.
fn Search.extend(edit self, room: Int) {
  if @trials_left == 0 { fail OutOfTrials {} }
  @trials_left -= 1

  conflicts = @separate_conflicts()
  if conflicts.size > room { return }
  candidates = conflicts.min_by(conflict => conflict.size) else @unprobed_conflict() else {
    segments = List.filled_by(@standings.size, segment => Size(segment))
    @found.push(segments.filter(segment => @standings[segment] == :faulty))
    return
  }

  if room == 0 { return }

  // A candidate stays cleared while the later ones are tried, so that no set is found twice.
  for segment in candidates {
    @standings[segment] = :faulty
    @extend(room - 1)
    @standings[segment] = :cleared
  }

  for segment in candidates { @standings[segment] = :open }
}

// Returns the open segments of flagged loops that have no fault on them yet. These conflicts each
// need one more fault, and don't overlap, so their number is a lower bound on the faults to be
// added.
fn Search.separate_conflicts(self) -> List<List<Size>> {
  var conflicts = List<List<Size>>(), is_taken = List.filled(@standings.size, false)
  for segments in @evidence.flagged {
    if segments.any(segment => is_taken[segment] or @standings[segment] == :faulty) { continue }
    open = @open_among(segments)
    for segment in open { is_taken[segment] = true }
    conflicts.push(open)
  }

  conflicts
}

// Returns the open segments of any loop that avoids the faults, and would have been flagged.
fn Search.unprobed_conflict(self) -> List<Size>? {
  trusted = @evidence.hops.filter(hop => @standings[@evidence.segment_with(hop.link)] != :faulty)
  @open_among(@evidence.segments_with(try consistency.find_contradiction(trusted)))
}

fn Search.open_among(self, segments: [Size]) -> List<Size> {
  segments.filter(segment => @standings[segment] == :open)
}
