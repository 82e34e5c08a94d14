// What a round's loops say about each link.
import ./layout { Layout, are_real, is_bridge, no_loop_crosses_a_bridge }
import ./probe { LinkId, Loop, are_twins, is_lone_fault, is_true_to, keeps_twins }
import ./suspects { Group }

pub type Verdict = checked | unverifiable | suspect

pub type Findings {
  pub readonly loops: List<Frozen<Loop>>,
  pub readonly groups: List<Group>,
  looped_links: Set<LinkId>,
}
  claim every link: LinkId { @looped_links.has(link) == is_on_a_loop(@loops, link) }
  claim every group in @groups { keeps_twins(group.links, @loops) }
  claim if every each in @loops { each.total.abs() <= each.allowance } { @groups.is_empty() }
  claim every faulty: LinkId, leads: List<Int> {
    if is_lone_fault(@loops, leads, faulty) {
      any group in @groups { group.links.has(faulty) }
    }
  }

spec fn is_on_a_loop(loops: [Frozen<Loop>], link: Int) -> Bool {
  any each in loops {
    any hop in each.hops { hop.link == link }
  }
}

// Several stations may report the same loop. They share its readings, so one result will do.
pub fn Findings.new(results: [Frozen<Loop>]) -> Findings {
  claim every kept in result.loops { results.has(kept) }
  claim every each in results {
    any kept in result.loops { kept.links() == each.links() }
  }

  claim every link: LinkId {
    is_on_a_loop(result.loops, link) == is_on_a_loop(results, link)
  }

  var seen = Set<List<LinkId>>(), loops = List<Frozen<Loop>>()
  for at, each in results {
    invariant every links in seen {
      any kept in loops { kept.links() == links }
    }

    invariant every done in results[..at] { seen.has(done.links()) }

    if seen.add(each.links()) { loops.push(each) }
  }

  Findings { loops, groups: suspects.find(loops), looped_links: links_on(loops) }
}

fn links_on(loops: [Frozen<Loop>]) -> Set<LinkId> {
  claim every link: LinkId { result.has(link) == is_on_a_loop(loops, link) }

  var links = Set<LinkId>()
  for each in loops {
    for hop in each.hops { links.add(hop.link) }
  }

  links
}

pub fn Findings.verdict(self, link: LinkId) -> Verdict {
  claim (result == :unverifiable) == not is_on_a_loop(@loops, link)
  claim if result == :checked {
    every group in @groups { not group.links.has(link) }
  }

  claim if result == :suspect {
    any group in @groups { group.links.has(link) }
  }

  if not @looped_links.has(link) { return :unverifiable }
  if @groups.any(group => group.links.has(link)) { :suspect } else { :checked }
}

// The rules about suspects, in terms of the labels that a reader sees.
pub proof fn lone_fault_is_suspect(found: Findings, leads: List<Int>, faulty: LinkId) {
  require is_lone_fault(found.loops, leads, faulty)
  claim found.verdict(faulty) == :suspect

  // The link is in a group, and so it's on some loop.
  prove found.groups.any(group => group.links.has(faulty))
}

pub proof fn twins_share_a_verdict(found: Findings, first: LinkId, second: LinkId) {
  require are_twins(found.loops, first, second)
  claim found.verdict(first) == found.verdict(second)
  claim every group in found.groups { group.links.has(first) == group.links.has(second) }
}

pub proof fn healthy_links_are_not_suspect(found: Findings, leads: [Int], link: LinkId) {
  require every each in found.loops {
    every hop in each.hops { is_true_to(hop, leads) }
  }

  claim found.verdict(link) != :suspect

  prove every each in found.loops { each.total.abs() <= each.allowance } by {
    probe.healthy_loop_is_not_flagged(each, leads)
  }
}

// Whatever the readings were, a link that's on no loop of the real network is unverifiable.
pub proof fn bridge_is_unverifiable(found: Findings, layout: Layout, link: LinkId) {
  require are_real(found.loops, layout), is_bridge(layout, link)
  claim found.verdict(link) == :unverifiable

  prove every each in found.loops { not each.crosses(link) } by {
    no_loop_crosses_a_bridge(layout, link, each)
  }
}

pub type FaultSizes = Map<LinkId, Int>

pub fn Findings.is_lone_suspect(self, link: LinkId) -> Bool {
  claim result == @singles_out(link)

  @groups.any(group => group.lone_suspect() == link)
}

pub spec fn Findings.singles_out(self, link: LinkId) -> Bool {
  any group in @groups { group.singles_out(link) }
}

// Whether the link is singled out, with a fault of this size.
pub spec fn Findings.has_fault(self, link: LinkId, size: Int) -> Bool {
  any group in @groups { group.singles_out(link) and group.fault_size == size }
}

// The size of the fault on each lone suspect.
pub fn Findings.fault_sizes(self) -> FaultSizes {
  claim every link: LinkId { result.has(link) == @singles_out(link) }
  claim every link, size in result { @has_fault(link, size) }

  var sizes = FaultSizes()
  for group in @groups {
    link = group.lone_suspect() else continue
    sizes[link] = group.fault_size else panic("each lone suspect has a size")
  }

  sizes
}

pub fn Findings.verdict_on_path(self, links: [LinkId]) -> Verdict {
  claim (result == :checked) == links.all(link => @verdict(link) == :checked)
  claim (result == :suspect) == links.any(link => @verdict(link) == :suspect)

  if links.any(link => @verdict(link) == :suspect) { return :suspect }
  if links.any(link => @verdict(link) == :unverifiable) { :unverifiable } else { :checked }
}
