// What a station remembers of the links that it has suspected, and how each round changes that.
import ./findings { FaultSizes, Findings }
import ./probe { LinkId }
import ./suspects { Group }

// All that a station carries from one round into the next.
pub data Memory { distrusted: Set<LinkId> = Set(), caught: FaultSizes = Map() }

pub spec fn Memory.has(self, link: LinkId) -> Bool { @distrusted.has(link) or @caught.has(link) }

pub fn Memory.after(self, found: Findings) -> Memory {
  Memory { distrusted: distrusted_after(found, @distrusted), caught: caught_after(found, @caught) }
}

// The links that a station has had the best reason to suspect, and hasn't seen checked since. When
// an outage widens a group around one of them, the newcomers aren't added, so a station doesn't
// return to the link that it suspected first.
fn distrusted_after(found: Findings, before: Set<LinkId>) -> Set<LinkId> {
  claim every link: LinkId {
    result.has(link)
      == ((before.has(link) and found.verdict(link) != :checked)
        or any group in found.groups { group.links.has(link) and is_news(group, before) })
  }

  // A link that has been mended isn't shunned.
  claim every link in result { found.verdict(link) != :checked }

  var links = before.filter(link => found.verdict(link) != :checked)
  for at, group in found.groups {
    invariant every link: LinkId {
      links.has(link)
        == ((before.has(link) and found.verdict(link) != :checked)
          or any done in found.groups[..at] { done.links.has(link) and is_news(done, before) })
    }

    // It takes as many known links as there are faults to account for the group.
    is_explained =
      group.faults is some(faults) and group.links.count(link => before.has(link)) >= faults
    if not is_explained { links.extend(group.links) }
  }

  links
}

// Whether a group has more faults than the links that were known could account for.
spec fn is_news(group: Group, known: Set<LinkId>) -> Bool {
  faults = group.faults else return true
  group.links.count(link => known.has(link)) < faults
}

// The links that a station has singled out, in this round or before, and hasn't cleared since.
fn caught_after(found: Findings, before: FaultSizes) -> FaultSizes {
  claim every link: LinkId {
    if found.singles_out(link) {
      result.get(link) is some(size) and found.has_fault(link, size)
    } else if before.get(link) is some(size) and not looks_mended(found, link, size) {
      result.get(link) == size
    } else {
      not result.has(link)
    }
  }

  // A loop that's too loose to have flagged a fault never clears it.
  claim every link, size in before { result.has(link) or could_show(found, link, size) }

  var sizes = found.fault_sizes()
  for link, size in before {
    if not sizes.has(link) and not clears(found, link, size) { sizes[link] = size }
  }

  sizes
}

// Whether the link is checked, and on a loop that passed but would have flagged a total of this
// size.
fn clears(found: Findings, link: LinkId, size: Int) -> Bool {
  found.verdict(link) == :checked
    and found.loops.any(
      each => each.allowance < size and not each.is_flagged() and each.crosses(link)
    )
}

spec fn looks_mended(found: Findings, link: LinkId, size: Int) -> Bool {
  found.verdict(link) == :checked and any each in found.loops {
    each.crosses(link) and each.total.abs() <= each.allowance < size
  }
}

// Whether any loop through the link would be flagged, if its total were of this size.
pub spec fn could_show(found: Findings, link: LinkId, size: Int) -> Bool {
  any each in found.loops { each.crosses(link) and size > each.allowance }
}
