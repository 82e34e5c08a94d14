import ./testing/models { Ends, Wiring, all_explanations, ends_and_errors, probe_everything }
import ./topology { Link, Topology }

// The results of just the loops that the stations would probe.
fn probe_as_planned(ends: Ends, errors: [Int]) -> List<Frozen<Loop>> {
  map = Topology.new(5, List.filled_by(ends.size, id => Link { id, ends: ends[id] }))
  planned = List
    .filled_by(5, origin => map.loops_from(origin, _ => 0))
    .flat_map(routes => routes.map(route => route.sorted()))
  probe_everything(ends, errors).filter(each => planned.has(each.links()))
}

// Each smallest explanation as links, with every choice of one link from each of its segments.
fn explain(ends: Ends, errors: [Int]) -> List<List<Size>> {
  evidence = Evidence.new(probe_as_planned(ends, errors))
  found = evidence.smallest_explanations(100_000) else panic("these networks are small")
  found
    .flat_map(explanation => choices(explanation.map(segment => evidence.segments[segment])))
    .map(links => links.sorted())
    .sorted()
}

fn choices(segments: [Segment]) -> List<List<Size>> {
  first = segments.first() else return [[]]
  first.flat_map(link => choices(segments[1..]).map(rest => [link] + rest))
}

const three_fibers: Ends = [(0, 1), (0, 1), (1, 0)]

test "healthy loops need no fault" { expect explain(three_fibers, [10, -10, 10]) == [[]] }

test "one biased fiber of three is found" { expect explain(three_fibers, [0, 900, 0]) == [[1]] }

test "if three fibers all disagree, any two could be at fault" {
  expect explain(three_fibers, [0, 900, 300]) == [[0, 1], [0, 2], [1, 2]]
}

test "a long loop that passes doesn't clear a link whose bias it could hide" {
  // Links 0 and 1 are parallel, and the rest are a detour.
  expect explain([(0, 1), (0, 1), (1, 2), (2, 3), (3, 0)], [35, 0, 0, 0, 0]) == [[0], [1]]
}

test "the search gives up when it's out of trials" {
  evidence = Evidence.new(probe_everything(three_fibers, [0, 900, 300]))
  expect evidence.smallest_explanations(3) is none
}

test "a small set that's on every flagged loop isn't enough, if no biases on it would fit" {
  ends: Ends = [(0, 1), (1, 2), (2, 3), (3, 0), (0, 1), (3, 2), (2, 0), (2, 1)]
  found = explain(ends, [0, 0, 5398, 8211, 0, 1807, 2495, 0])
  expect found.all(links => links.size == 3)
  expect [2, 3, 5].all(faulty => found.any(links => links.has(faulty)))
}

test "the search finds what trying every set of links does" (wiring: Wiring) {
  (ends, errors) = ends_and_errors(wiring)
  links = List.filled_by(ends.size, link => Size(link))
  valid = all_explanations(ends, errors)
  fewest = valid.map(faults => faults.size).min()
  expect explain(ends, errors) == valid.filter(faults => faults.size == fewest).sorted()

  // The truth is always one of the explanations, though it may not be the smallest.
  expect valid.has(links.filter(link => errors[link].abs() > 10))
}
