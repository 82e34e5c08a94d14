// Why the least penalty is the fewest risks.
part of findings

proof fn penalty_counts_risks(found: Findings, memory: Memory, links: [LinkId]) {
  claim total_penalty(links, link => found.penalty(link, memory)) == found.risks(links, memory)

  if links.size > 0 { penalty_counts_risks(found, memory, links[..links.size - 1]) }
}
