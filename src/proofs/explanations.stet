// Terms and lemmas for the claims about the evidence and the search.
part of explanations

// The places in the list of the loops that cross a link.
spec fn places(loops: [Frozen<Loop>], link: LinkId) -> [Int] {
  last = loops.last() else return []
  places(loops[..loops.size - 1], link) + if last.crosses(link) { [loops.size - 1] } else { [] }
}

// Whether the map has the places of these loops, and of the one after them for the hops in `begun`.
spec fn has_places(through: Map<LinkId, List<Size>>, loops: [Frozen<Loop>], begun: [Hop]) -> Bool {
  every link: LinkId {
    is_begun = begun.any(hop => hop.link == link)
    through.has(link) == (is_begun or loops.any(each => each.crosses(link)))
      and (through.get(link) else [])
        == places(loops, link) + if is_begun { [loops.size] } else { [] }
  }
}

proof fn twins_have_same_places(loops: [Frozen<Loop>], first: LinkId, second: LinkId) {
  require are_twins(loops, first, second)
  claim places(loops, first) == places(loops, second)
}

spec fn Search.is_all_open(self) -> Bool {
  @standings.size == @evidence.segments.size and every standing in @standings { standing == :open }
}

spec fn Search.are_open(self, segments: [Size]) -> Bool {
  every segment in segments { segment < @standings.size and @standings[segment] == :open }
}

spec fn Search.takes_as_faulty(self, link: LinkId) -> Bool {
  @evidence.segment_of.get(link) is some(segment)
    and segment < @standings.size
    and @standings[segment] == :faulty
}

// If a segment is on every flagged loop, a fault there leaves no conflict. While it's open, there's
// just one, which includes it.
spec fn Search.finds_what_loops_share(self, conflicts: [List<Size>]) -> Bool {
  every shared, standing in @standings {
    if every segments in @evidence.flagged { segments.has(shared) } {
      match standing {
        :faulty => conflicts.is_empty()
        :open => conflicts.size <= 1 and every conflict in conflicts { conflict.has(shared) }
        :cleared => true
      }
    }
  }
}
