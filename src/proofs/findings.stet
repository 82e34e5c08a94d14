// Why the least penalty is the fewest risks, and a path with no risk beats any other.
part of findings

proof fn penalty_counts_risks(found: Findings, memory: Memory, links: [LinkId]) {
  claim total_penalty(links, link => found.penalty(link, memory)) == found.risks(links, memory)

  if links.size > 0 { penalty_counts_risks(found, memory, links[..links.size - 1]) }
}

spec fn Findings.is_as_safe(self, best: [LinkId], other: [LinkId], memory: Memory) -> Bool {
  (if other.all(link => @verdict(link) == :checked) {
    best.all(link => @verdict(link) == :checked)
  }) and if @is_clean(other, memory) { @is_clean(best, memory) }
}

proof fn fewer_risks_are_as_safe(found: Findings, memory: Memory, best: [LinkId], other: [LinkId]) {
  require found.risks(best, memory) <= found.risks(other, memory)
  claim found.is_as_safe(best, other, memory)
}

proof fn no_risk_is_clean(found: Findings, memory: Memory, links: [LinkId]) {
  claim (found.risks(links, memory) == (0, 0, 0, 0, 0)) == found.is_clean(links, memory)

  if links.size > 0 { no_risk_is_clean(found, memory, links[..links.size - 1]) }
}
