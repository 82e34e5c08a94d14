// Finds the smallest sets of faults that would explain the loops' totals.
//
// A set explains them if every flagged loop has a fault on it, and the loops that cross just one of
// the faults agree on its bias. That's safer than clearing each link of a loop that passed, since a
// long loop's allowance can hide a bias that a short one shows.
import ./probe { LinkId, Loop }

// Links that lie on exactly the same loops, as those in a chain do. No total can tell them apart.
pub type Segment = List<LinkId>

// A segment's place on one of the loops. A bias counts toward that loop's total times `sign`.
data Crossing { check: Size, sign: Int }

// A loop's result, and the segments that it crosses.
data Check { total: Int, allowance: Int, is_flagged: Bool, segments: List<Size> }

pub type Evidence {
  pub readonly segments: List<Segment>,
  crossings: List<List<Crossing>>,  // for each segment
  checks: List<Check>,
}

pub fn Evidence.new(loops: [Frozen<Loop>]) -> Evidence {
  var evidence = Evidence { segments: [], crossings: [], checks: [] }
  var crossings_of = Map<LinkId, List<Crossing>>()

  // Short loops come first, since they leave the search the fewest choices.
  for check, result in loops.sorted_by(result => result.hops.size) {
    evidence.checks.push(Check {
      total: result.total,
      allowance: result.allowance,
      is_flagged: result.is_flagged(),
      segments: [],
    })

    for hop in result.hops {
      sign = if hop.from < hop.to { 1 } else { -1 }
      crossings_of.get_or_insert(hop.link, []).push(Crossing { check, sign })
    }
  }

  var links_with = Map<List<Crossing>, Segment>()
  for link, crossings in crossings_of {
    // Which way a link counts as forward is arbitrary, so take the way that it was first crossed.
    aligned = crossings.map(each => Crossing { ..each, sign: each.sign * crossings[0].sign })
    links_with.get_or_insert(aligned, []).push(link)
  }

  for crossings, links in links_with {
    for crossing in crossings {
      evidence.checks[crossing.check].segments.push(evidence.segments.size)
    }

    evidence.segments.push(links)
    evidence.crossings.push(crossings)
  }

  evidence
}

// The segments that are taken to be faulty, by their places in `Evidence.segments`.
pub type Explanation = List<Size>

// Returns every smallest explanation, or none if that takes more than `max_trials` sets of faults.
pub fn Evidence.smallest_explanations(self, max_trials: Size) -> List<Explanation>? {
  var search = Search {
    evidence: self,
    trials_left: max_trials,
    is_open: List.filled(@segments.size, true),
    faults_on: List.filled(@checks.size, 0),
  }

  for fault_count in 0..=@segments.size {
    search.extend(fault_count) catch OutOfTrials {} { return none }
    if not search.found.is_empty() { return search.found }
  }

  panic("a fault on every segment explains any totals")
}

type OutOfTrials {}

type Search {
  evidence: read Evidence,
  trials_left: Size,
  faults: Explanation = [],
  is_open: List<Bool>,   // for each segment, whether it may still be added to the faults
  faults_on: List<Int>,  // for each check
  found: List<Explanation> = [],
}

// Finds the explanations that add at most `room` faults to the present ones.
fn Search.extend(edit self, room: Int) {
  if @trials_left == 0 { fail OutOfTrials {} }
  @trials_left -= 1

  conflicts = @separate_conflicts()
  if conflicts.size > room { return }
  candidates = conflicts.min_by(conflict => conflict.size) else {
    @found.push(@faults)
    return
  }

  // A candidate stays closed while the later ones are tried, so that no set is found twice.
  for segment in candidates {
    @is_open[segment] = false
    @faults.push(segment)
    for crossing in @evidence.crossings[segment] { @faults_on[crossing.check] += 1 }
    @extend(room - 1)
    for crossing in @evidence.crossings[segment] { @faults_on[crossing.check] -= 1 }
    _ = @faults.pop()
  }

  for segment in candidates { @is_open[segment] = true }
}

// Returns what the present faults leave unexplained, as sets of open segments that each need one
// more fault. The sets don't overlap, so their number is a lower bound on the faults to be added.
fn Search.separate_conflicts(self) -> List<List<Size>> {
  var conflicts = List<List<Size>>(), is_taken = List.filled(@is_open.size, false)
  for index, check in @evidence.checks {
    if check.is_flagged and @faults_on[index] == 0 {
      @add_conflict(edit conflicts, edit is_taken, check.segments)
    }
  }

  for segment in @faults {
    (first, second) = @disagreement_about(segment) else continue
    either = Set.of(@evidence.checks[first].segments + @evidence.checks[second].segments)
    @add_conflict(edit conflicts, edit is_taken, either.keys())
  }

  conflicts
}

fn Search.add_conflict(
  self,
  edit conflicts: List<List<Size>>,
  edit is_taken: List<Bool>,
  segments: [Size],
) {
  if segments.any(segment => is_taken[segment]) { return }
  open = segments.filter(segment => @is_open[segment])
  for segment in open { is_taken[segment] = true }
  conflicts.push(open)
}

// Returns two checks that cross no fault but `segment`, and that no one bias on it would satisfy.
fn Search.disagreement_about(self, segment: Size) -> (Size, Size)? {
  alone = @evidence.crossings[segment].filter(crossing => @faults_on[crossing.check] == 1)
  (first, second) = try find_disjoint(alone.map(crossing => {
    check = @evidence.checks[crossing.check]
    bias = check.total * crossing.sign
    Interval { low: bias - check.allowance, high: bias + check.allowance }
  }))

  (alone[first].check, alone[second].check)
}

data Interval { low: Int, high: Int }

// Returns the places of an interval and of one that's wholly above it, as early as there are two.
fn find_disjoint(intervals: [Interval]) -> (Size, Size)? {
  claim match result {
    some((below, above)) => intervals[below].high < intervals[above].low
    none => every a in intervals {
      every b in intervals { b.low <= a.high }
    }
  }

  var below: Size = 0, above: Size = 0
  for at, interval in intervals {
    invariant every done in intervals[..at] {
      intervals[below].high <= done.high and done.low <= intervals[above].low
    }

    invariant at == 0 or intervals[above].low <= intervals[below].high

    if interval.high < intervals[below].high { below = at }
    if interval.low > intervals[above].low { above = at }
    if intervals[below].high < intervals[above].low { return (below, above) }
  }

  none
}
