// Turns the loops' results into groups of suspect links.
import graph { UnionFind }
import ./explanations { Evidence, Explanation }
import ./probe { LinkId, Loop, is_lone_fault, keeps_twins }

// The search can take exponential time, and a station has to decide within its round.
const max_trials = 2000

// Links that the evidence can't tell apart, and how many of them it takes to explain it. That's
// none if there were too many faults to work it out.
pub data Group {
  links: List<LinkId>,
  faults: Size?,
  fault_size: Int? = none,  // for a link that's a group by itself
}

// No link is in two of the groups, which are in the order of their first links.
pub fn find(loops: [Frozen<Loop>], trials: Size = max_trials) -> List<Group> {
  claim every group in result { keeps_twins(group.links, loops) }
  claim if every each in loops { each.total.abs() <= each.allowance } { result.is_empty() }
  claim every faulty: LinkId, leads: List<Int> {
    if is_lone_fault(loops, leads, faulty) {
      any group in result { group.links.has(faulty) }
    }
  }

  var groups = List<Group>()
  parts = meshes(loops)
  for at, mesh in parts {
    invariant every group in groups { keeps_twins(group.links, loops) }
    invariant every faulty: LinkId, leads: List<Int> {
      if any done in parts[..at] { is_lone_fault(done, leads, faulty) } {
        any group in groups { group.links.has(faulty) }
      }
    }

    if mesh.any(each => each.is_flagged()) { groups.append(find_in_mesh(mesh, trials)) }
  }

  prove every faulty: LinkId, leads: List<Int> {
    if is_lone_fault(loops, leads, faulty) {
      any mesh in parts { is_lone_fault(mesh, leads, faulty) }
    }
  }

  groups.sorted_by(group => group.links[0])
}

// Splits the loops into sets that share no link, since faults in one say nothing about another.
fn meshes(loops: [Frozen<Loop>]) -> List<List<Frozen<Loop>>> {
  claim every mesh in result {
    every each in mesh { loops.has(each) }
  }

  claim every each in loops {
    any mesh in result { mesh.has(each) }
  }

  var joined = UnionFind.new(), by_root = Map<Size, List<Frozen<Loop>>>()
  for result in loops {
    for hop in result.hops { _ = joined.union(result.hops[0].link, hop.link) }
  }

  for result in loops {
    by_root.get_or_insert(joined.find(result.hops[0].link), []).push(result)
  }

  by_root.values()
}

fn find_in_mesh(loops: [Frozen<Loop>], trials: Size) -> List<Group> {
  claim every group in result { keeps_twins(group.links, loops) }
  claim every faulty: LinkId, leads: List<Int> {
    if is_lone_fault(loops, leads, faulty) {
      any group in result { group.links.has(faulty) }
    }
  }

  prove every faulty: LinkId, leads: List<Int> {
    if is_lone_fault(loops, leads, faulty) {
      loops.any(each => each.is_flagged() and each.crosses(faulty))
    }
  } by {
    probe.lone_fault_is_on_flagged_loops(loops, leads, faulty)
  }

  // If the search gives up, no link can be cleared. Biases may have canceled on a loop that passed.
  evidence = Evidence.new(loops)
  explanations = evidence.smallest_explanations(trials)
    else return [Group { links: all_links(loops), faults: none }]

  interchangeable(explanations).map(segments => {
    links = evidence.links_in(segments)
    Group {
      links,
      faults: count_in(explanations[0], segments),
      fault_size: if links is [link] { evidence.fault_size(link, explanations) } else { none },
    }
  })
}

fn all_links(loops: [Frozen<Loop>]) -> List<LinkId> {
  claim every link: LinkId { result.has(link) == loops.any(each => each.crosses(link)) }

  Set.of(loops.flat_map(each => each.links())).keys().sorted()
}

// Groups the segments so that each explanation takes the same number of faults from any one group.
// So where the blame can move from one segment to another, the two end up together.
fn interchangeable(explanations: [Explanation]) -> List<List<Size>> {
  claim every explanation in explanations {
    every segment in explanation {
      any group in result { group.has(segment) }
    }
  }

  first = explanations[0]
  blamed = Set.of(explanations.flat_map(all => all)).keys()
  var groups = blamed.map(segment => List.filled(1, segment))
  prove every at, segment in blamed { groups[at].has(segment) }
  prove every explanation in explanations {
    every segment in explanation { blamed.has(segment) }
  }

  // Those most like the first come first, or two independent choices would be taken for one.
  for other in explanations.sorted_by(each => -count_in(each, first)) {
    invariant every explanation in explanations {
      every segment in explanation {
        any group in groups { group.has(segment) }
      }
    }

    uneven = groups.filter(group => count_in(other, group) != count_in(first, group))
    if uneven.is_empty() { continue }
    groups.retain(group => not uneven.has(group))
    groups.push(uneven.flat_map(group => group))
  }

  groups
}

fn count_in(explanation: Explanation, segments: [Size]) -> Size {
  explanation.count(segment => segments.has(segment))
}
