// Terms and lemmas for the claims about the evidence and the search.
part of explanations

// The places in the list of the loops that cross a link.
spec fn places(loops: [Frozen<Loop>], link: LinkId) -> [Int] {
  last = loops.last() else return []
  places(loops[..loops.size - 1], link) + if last.crosses(link) { [loops.size - 1] } else { [] }
}

proof fn twins_have_same_places(loops: [Frozen<Loop>], first: LinkId, second: LinkId) {
  require are_twins(loops, first, second)
  claim places(loops, first) == places(loops, second)
}
