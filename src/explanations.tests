import ./helpers { Ends, Wiring, network_of, probe_everything }

// Each smallest explanation as links, with every choice of one link from each of its segments.
fn explain(ends: Ends, errors: [Int]) -> List<List<Size>> {
  evidence = Evidence.new(probe_everything(ends, errors))
  found = evidence.smallest_explanations(100_000) else panic("these networks are small")
  found
    .flat_map(explanation => choices(explanation.map(segment => evidence.segments[segment])))
    .map(links => links.sorted())
    .sorted()
}

fn choices(segments: [Segment]) -> List<List<Size>> {
  first = segments.first() else return [[]]
  first.flat_map(link => choices(segments[1..]).map(rest => [link] + rest))
}

const three_fibers: Ends = [(0, 1), (0, 1), (1, 0)]

test "healthy loops need no fault" { expect explain(three_fibers, [10, -10, 10]) == [[]] }

test "one biased fiber of three is found" { expect explain(three_fibers, [0, 900, 0]) == [[1]] }

test "if three fibers all disagree, any two could be at fault" {
  expect explain(three_fibers, [0, 900, 300]) == [[0, 1], [0, 2], [1, 2]]
}

test "a long loop that passes doesn't clear a link whose bias it could hide" {
  // Links 0 and 1 are parallel, and the rest are a detour.
  expect explain([(0, 1), (0, 1), (1, 2), (2, 3), (3, 0)], [35, 0, 0, 0, 0]) == [[0], [1]]
}

test "the search gives up when it's out of trials" {
  evidence = Evidence.new(probe_everything(three_fibers, [0, 900, 300]))
  expect evidence.smallest_explanations(3) is none
}

// The definition at the top of the module, tried on one set of links.
fn explains(faults: [Size], loops: [Frozen<Loop>]) -> Bool {
  var biases = List<(Size, Int, Int)>()
  for result in loops {
    match result.hops.filter(hop => faults.has(hop.link)) {
      [] => if result.total.abs() > result.allowance { return false }
      [hop] => biases.push((hop.link, result.total * (hop.to - hop.from).sign(), result.allowance))
      else => {}
    }
  }

  biases.all(a => biases.all(b => a.0 != b.0 or (a.1 - b.1).abs() <= a.2 + b.2))
}

test "the search finds what trying every set of links does" (wiring: Wiring) {
  (ends, errors) = network_of(wiring)
  loops = probe_everything(ends, errors)
  links = List.filled_by(ends.size, link => Size(link))
  sets = List.filled_by(1 << ends.size, bits => links.filter(link => ((bits >> link) & 1) == 1))
  valid = sets.filter(faults => explains(faults, loops))
  fewest = valid.map(faults => faults.size).min()
  expect explain(ends, errors) == valid.filter(faults => faults.size == fewest).sorted()

  // The truth is always one of the explanations, though it may not be the smallest.
  expect valid.has(links.filter(link => errors[link].abs() > 10))
}
