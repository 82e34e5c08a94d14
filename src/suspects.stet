// Turns the loops' results into groups of suspect links.
import graph { UnionFind }
import ./explanations { Evidence, Explanation }
import ./probe { LinkId, Loop, is_lone_fault, keeps_twins }

// The search can take exponential time, and a station has to decide within its round.
const max_trials = 2000

// Links that the evidence can't tell apart, and how many of them it takes to explain it. That's
// none if there were too many faults to work it out.
pub data Group {
  links: List<LinkId>,
  faults: Size?,
  fault_size: Int? = none,  // for a lone suspect
}

// A lone suspect is a link that's a group by itself.
pub fn Group.lone_suspect(self) -> LinkId? {
  claim every link: LinkId { (result == link) == @singles_out(link) }

  if @links is [only] { only } else { none }
}

// The same, for claims.
pub spec fn Group.singles_out(self, link: LinkId) -> Bool { @links is [only] and only == link }

// No link is in two of the groups, which are in the order of their first links.
pub fn find(loops: [Frozen<Loop>], trials: Size = max_trials) -> List<Group> {
  claim every group in result { keeps_twins(group.links, loops) }
  claim if every each in loops { each.total.abs() <= each.allowance } { result.is_empty() }
  claim every faulty: LinkId, leads: List<Int> {
    if is_lone_fault(loops, leads, faulty) {
      any group in result { group.links.has(faulty) }
    }
  }

  var groups = List<Group>()
  parts = meshes(loops)
  for at, mesh in parts {
    invariant every group in groups { keeps_twins(group.links, loops) }
    invariant every faulty: LinkId, leads: List<Int> {
      if any done in parts[..at] { is_lone_fault(done, leads, faulty) } {
        any group in groups { group.links.has(faulty) }
      }
    }

    if mesh.any(each => each.is_flagged()) { groups.append(find_in_mesh(mesh, trials)) }
  }

  prove every faulty: LinkId, leads: List<Int> {
    if is_lone_fault(loops, leads, faulty) {
      any mesh in parts { is_lone_fault(mesh, leads, faulty) }
    }
  }

  groups.sorted_by(group => group.links[0])
}

// Splits the loops into sets that share no link, since faults in one say nothing about another.
fn meshes(loops: [Frozen<Loop>]) -> List<List<Frozen<Loop>>> {
  claim every mesh in result {
    every each in mesh { loops.has(each) }
  }

  claim every each in loops {
    any mesh in result { mesh.has(each) }
  }

  var joined = UnionFind.new(), by_root = Map<Size, List<Frozen<Loop>>>()
  for result in loops {
    for hop in result.hops { _ = joined.union(result.hops[0].link, hop.link) }
  }

  for result in loops {
    by_root.get_or_insert(joined.find(result.hops[0].link), []).push(result)
  }

  by_root.values()
}

fn find_in_mesh(loops: [Frozen<Loop>], trials: Size) -> List<Group> {
  claim every group in result { keeps_twins(group.links, loops) }
  claim every faulty: LinkId, leads: List<Int> {
    if is_lone_fault(loops, leads, faulty) {
      any group in result { group.links.has(faulty) }
    }
  }

  prove every faulty: LinkId, leads: List<Int> {
    if is_lone_fault(loops, leads, faulty) {
      loops.any(each => each.is_flagged() and each.crosses(faulty))
    }
  } by {
    probe.lone_fault_is_on_flagged_loops(loops, leads, faulty)
  }

  // If the search gives up, no link can be cleared. Biases may have canceled on a loop that passed.
  evidence = Evidence.new(loops)
  explanations = evidence.smallest_explanations(trials)
    else return [Group { links: all_links(loops), faults: none }]

  interchangeable(explanations).map(segments => {
    var group = Group {
      links: evidence.links_in(segments),
      faults: count_in(explanations[0], segments),
    }

    group.fault_size = group.lone_suspect().map(link => evidence.fault_size(link, explanations))
    group
  })
}

fn all_links(loops: [Frozen<Loop>]) -> List<LinkId> {
  claim every link: LinkId { result.has(link) == loops.any(each => each.crosses(link)) }

  Set.of(loops.flat_map(each => each.links())).keys().sorted()
}

// Groups the segments so that each explanation takes the same number of faults from any one group.
// Several splits may do that. This is the one in NOTES.md, which no order of the lists can change.
fn interchangeable(explanations: [Explanation]) -> List<List<Size>> {
  claim every explanation in explanations {
    every segment in explanation {
      any group in result { group.has(segment) }
    }
  }

  joined = joined_by_swaps(explanations)
  settled = joined.filter(each => has_fixed_count(each, explanations))
  remaining = joined.filter(each => not settled.has(each)).flat_map(all => all)
  prove every each in joined {
    settled.has(each) or every segment in each { remaining.has(segment) }
  }

  settled + independent_parts(remaining, explanations)
}

// Two segments are joined if swapping one for the other turns an explanation into another, which is
// to say that each completes the same set of other faults.
fn joined_by_swaps(explanations: [Explanation]) -> List<List<Size>> {
  claim every explanation in explanations {
    every segment in explanation {
      any group in result { group.has(segment) }
    }
  }

  var joined = UnionFind.new(), completed_by = Map<List<Size>, Size>()
  for explanation in explanations {
    for segment in explanation {
      others = explanation.filter(other => other != segment).sorted()
      _ = joined.union(segment, completed_by.get_or_insert(others, segment))
    }
  }

  var by_root = Map<Size, List<Size>>()
  for segment in Set.of(explanations.flat_map(all => all)) {
    by_root.get_or_insert(joined.find(segment), []).push(segment)
  }

  by_root.values()
}

fn has_fixed_count(segments: [Size], explanations: [Explanation]) -> Bool {
  Set.of(explanations.map(each => count_in(each, segments))).size == 1
}

// Splits the segments into as many independent parts as there are. Taking in one more segment can't
// split a part, so it's enough to join it to those that are then no longer independent.
fn independent_parts(segments: [Size], explanations: [Explanation]) -> List<List<Size>> {
  claim every segment in segments {
    any part in result { part.has(segment) }
  }

  var parts = List<List<Size>>()
  for at, segment in segments {
    invariant every done in segments[..at] {
      any part in parts { part.has(done) }
    }

    tied = parts.filter(part => not is_independent(part, segments[..at + 1], explanations))
    parts.retain(part => not tied.has(part))
    parts.push(tied.flat_map(part => part) + [segment])
  }

  parts
}

// Whether each choice of faults in the part goes with each choice in the rest of the whole.
fn is_independent(part: [Size], whole: [Size], explanations: [Explanation]) -> Bool {
  rest = whole.filter(segment => not part.has(segment))
  count_choices(part, explanations) * count_choices(rest, explanations)
    == count_choices(whole, explanations)
}

// How many different sets of faults the explanations have among these segments.
fn count_choices(segments: [Size], explanations: [Explanation]) -> Size {
  Set.of(explanations.map(each => each.filter(segment => segments.has(segment)).sorted())).size
}

fn count_in(explanation: Explanation, segments: [Size]) -> Size {
  explanation.count(segment => segments.has(segment))
}
