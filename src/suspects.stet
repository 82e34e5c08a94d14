// Turns the loops' results into groups of suspect links.
import graph { UnionFind }
import ./explanations { Evidence, Explanation }
import ./probe { LinkId, Loop }

// The search can take exponential time, and a station has to decide within its round.
const max_trials = 2000

// Links that the evidence can't tell apart, and how many of them it takes to explain it. That's
// none if there were too many faults to work it out.
pub data Group { links: List<LinkId>, faults: Size? }

// No link is in two of the groups, which are in the order of their first links.
pub fn find(loops: [Frozen<Loop>], trials: Size = max_trials) -> List<Group> {
  meshes(loops)
    .filter(mesh => mesh.any(result => result.is_flagged()))
    .flat_map(mesh => find_in_mesh(mesh, trials))
    .sorted_by(group => group.links[0])
}

// Splits the loops into sets that share no link, since faults in one say nothing about another.
fn meshes(loops: [Frozen<Loop>]) -> List<List<Frozen<Loop>>> {
  var joined = UnionFind.new(), by_root = Map<Size, List<Frozen<Loop>>>()
  for result in loops {
    for hop in result.hops { _ = joined.union(result.hops[0].link, hop.link) }
  }

  for result in loops {
    by_root.get_or_insert(joined.find(result.hops[0].link), []).push(result)
  }

  by_root.values()
}

fn find_in_mesh(loops: [Frozen<Loop>], trials: Size) -> List<Group> {
  evidence = Evidence.new(loops)
  explanations = evidence.smallest_explanations(trials) else {
    accused = loops.filter(result => result.is_flagged()).flat_map(result => result.links())
    return [Group { links: Set.of(accused).keys().sorted(), faults: none }]
  }

  interchangeable(explanations).map(segments => Group {
    links: segments.flat_map(segment => evidence.segments[segment]).sorted(),
    faults: count_in(explanations[0], segments),
  })
}

// Groups the segments so that each explanation takes the same number of faults from any one group.
// So where the blame can move from one segment to another, the two end up together.
fn interchangeable(explanations: [Explanation]) -> List<List<Size>> {
  first = explanations[0]
  var groups =
    Set.of(explanations.flat_map(all => all)).keys().map(segment => List.filled(1, segment))

  // Those most like the first come first, or two independent choices would be taken for one.
  for other in explanations.sorted_by(each => -count_in(each, first)) {
    uneven = groups.filter(group => count_in(other, group) != count_in(first, group))
    if uneven.is_empty() { continue }
    groups.retain(group => not uneven.has(group))
    groups.push(uneven.flat_map(group => group))
  }

  groups
}

fn count_in(explanation: Explanation, segments: [Size]) -> Size {
  explanation.count(segment => segments.has(segment))
}
