// Why the least cost is the fewest risks, and a path with no risk beats any other.
part of timing

spec fn risks_in(total: topology.Counts) -> (Int, Int, Int, Int, Int) {
  (total.0, total.1, total.2, total.3, total.4)
}

proof fn cost_counts_risks(trust: Trust, max_skew: fn(LinkId) -> Size?, links: [LinkId]) {
  require every link in links { max_skew(link) is not none }
  claim risks_in(total_cost(links, link => trust.cost(link, max_skew(link)))) == trust.risks(links)

  if links.size > 0 { cost_counts_risks(trust, max_skew, links[..links.size - 1]) }
}

spec fn Trust.is_as_safe(self, best: [LinkId], other: [LinkId]) -> Bool {
  (if other.all(link => @found.verdict(link) == :checked) {
    best.all(link => @found.verdict(link) == :checked)
  }) and if @is_clean(other) { @is_clean(best) }
}

proof fn fewer_risks_are_as_safe(trust: Trust, best: [LinkId], other: [LinkId]) {
  require trust.risks(best) <= trust.risks(other)
  claim trust.is_as_safe(best, other)
}

proof fn no_risk_is_clean(trust: Trust, links: [LinkId]) {
  claim (trust.risks(links) == (0, 0, 0, 0, 0)) == trust.is_clean(links)

  if links.size > 0 { no_risk_is_clean(trust, links[..links.size - 1]) }
}
