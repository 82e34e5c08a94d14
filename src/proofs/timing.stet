// Why the least penalty is the fewest risks, and a path with no risk beats any other.
part of timing

proof fn penalty_counts_risks(trust: Trust, links: [LinkId]) {
  claim total_penalty(links, link => trust.penalty(link)) == trust.risks(links)

  if links.size > 0 { penalty_counts_risks(trust, links[..links.size - 1]) }
}

spec fn Trust.is_as_safe(self, best: [LinkId], other: [LinkId]) -> Bool {
  (if other.all(link => @found.verdict(link) == :checked) {
    best.all(link => @found.verdict(link) == :checked)
  }) and if @is_clean(other) { @is_clean(best) }
}

proof fn fewer_risks_are_as_safe(trust: Trust, best: [LinkId], other: [LinkId]) {
  require trust.risks(best) <= trust.risks(other)
  claim trust.is_as_safe(best, other)
}

proof fn no_risk_is_clean(trust: Trust, links: [LinkId]) {
  claim (trust.risks(links) == (0, 0, 0, 0, 0)) == trust.is_clean(links)

  if links.size > 0 { no_risk_is_clean(trust, links[..links.size - 1]) }
}
