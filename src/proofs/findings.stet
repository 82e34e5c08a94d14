// Why one number can rank paths by three counts.
part of findings

spec fn Findings.weight(self, link: LinkId, distrusted: Set<LinkId>, tier: Size) -> Int {
  match @verdict(link) {
    :checked => 0
    _ if distrusted.has(link) => tier * tier
    :suspect => tier
    :unverifiable => 1
  }
}

proof fn total_weight(found: Findings, distrusted: Set<LinkId>, tier: Size, links: [LinkId]) {
  spec risks = found.risks(links, distrusted)
  claim links.sum(link => found.weight(link, distrusted, tier))
    == (risks.0 * tier + risks.1) * tier + risks.2
  claim risks.0 + risks.1 + risks.2 <= links.size
}

// A short route can't have enough lesser risks to outweigh a greater one.
proof fn tiers_keep_order(
  found: Findings,
  distrusted: Set<LinkId>,
  tier: Size,
  best: [LinkId],
  other: [LinkId],
) {
  require other.size < tier
  require best.sum(link => found.weight(link, distrusted, tier))
    <= other.sum(link => found.weight(link, distrusted, tier))
  claim found.risks(best, distrusted) <= found.risks(other, distrusted)

  total_weight(found, distrusted, tier, best)
  total_weight(found, distrusted, tier, other)
}
