import ./testing/models {
  beside_the_first, discordant_fibers, probe_around, probe_everything, square, square_findings,
}

test "a link that was caught stays distrusted when its group widens" {
  // Only the loop of links 0, 1 and 4 is left.
  findings = Findings.new([probe_around(square, [0, 0, 0, 0, 500, 0], [0, 1, 4])])
  expect distrusted_after(findings, Set()) == Set.of([0, 1, 4])
  expect distrusted_after(findings, Set.of([4])) == Set.of([4])
}

test "a link is trusted again once it's checked" {
  expect distrusted_after(square_findings([0; 6]), Set.of([4])).is_empty()
  expect distrusted_after(square_findings([0, 0, 0, 0, 500, 0]), Set.of([0, 1, 4])) == Set.of([4])
}

test "it takes as many known links as there are faults to account for a group" {
  // Either the first two of these fibers are biased, or the last two are.
  findings = Findings.new(probe_everything([(0, 1); 4], [500, 500, 0, 0]))
  expect findings.groups == [Group { links: [0, 1, 2, 3], faults: 2 }]
  expect distrusted_after(findings, Set.of([0])) == Set.of([0, 1, 2, 3])
  expect distrusted_after(findings, Set.of([0, 9])) == Set.of([0, 1, 2, 3, 9])
  expect distrusted_after(findings, Set.of([0, 1])) == Set.of([0, 1])
}

test "no known links account for a group that couldn't be narrowed" {
  findings = Findings.new(discordant_fibers(45))
  expect findings.groups is [group] and group.faults is none
  expect distrusted_after(findings, Set.of(findings.groups[0].links[1..])).size == 45
}

test "a second, equal fault clears a caught link, and the healthy one is caught instead" {
  first = caught_after(beside_the_first([500, 0, 0]), Map())
  expect first == Map.of_pairs([(0, 500)])
  expect caught_after(beside_the_first([500, 500, 0]), first) == Map.of_pairs([(2, 500)])
}
