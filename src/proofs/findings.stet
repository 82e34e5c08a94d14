// Why the least penalty is the fewest risks.
part of findings

proof fn penalty_counts_risks(found: Findings, distrusted: Set<LinkId>, links: [LinkId]) {
  claim total_penalty(links, link => found.penalty(link, distrusted))
    == found.risks(links, distrusted)

  if links.size > 0 {
    penalty_counts_risks(found, distrusted, links[..links.size - 1])
  }
}
