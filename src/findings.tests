import random
import ./testing/models {
  Ends, LinkError, beside_the_first, discordant_fibers, probe_around, probe_everything, square,
  square_findings,
}

test "a spur is unverifiable, however biased it is" {
  findings = square_findings([0, 0, 0, 0, 0, each(0, 1_000_000)])
  expect findings.verdict(5) == :unverifiable
  expect findings.verdict(each(0..5)) == :checked
}

test "a loop that two stations report counts once" {
  results = [probe_around(square, [0; 6], [0, 1, 4]), probe_around(square, [0; 6], [4, 1, 0])]
  expect Findings.new(results).loops.size == 1
}

test "a fault's size is the total of its tightest loop, whatever its sign" {
  // The loop of links 0 and 1 is tighter than those by way of station 2.
  sign = each(1, -1)
  loops = probe_everything([(0, 1), (0, 1), (0, 2), (2, 1)], [sign * 500, sign * -7, sign * 7, 0])
  expect Findings.new(loops).fault_sizes() == Map.of_pairs([(0, 507)])

  // The loop with the second fiber passes, so its allowance of 20 counts, and not its total of 18.
  expect beside_the_first([sign * 28, sign * 10, 0, 0]).fault_sizes() == Map.of_pairs([(0, 21)])
}

test "of parallel fibers that are as tight, the earliest gives the size" {
  expect beside_the_first([500, 7, -7, 0]).fault_sizes() == Map.of_pairs([(0, 493)])
  expect beside_the_first([-500, 7, -7, 0]).fault_sizes() == Map.of_pairs([(0, 507)])
}

test "a fault's size leaves out the fault that it was probed with" {
  expect beside_the_first([-200, 50, 0, 0]).fault_sizes() == Map.of_pairs([(0, 200), (1, 50)])
}

test "if the other faults could be on either of two sets of links, the lesser size counts" {
  errors = each([0, 0, -200, -200, 50], [-200, -200, 0, 0, 50])
  expect beside_the_first(errors).fault_sizes() == Map.of_pairs([(4, 50)])
}

test "links that can't be told apart have no size" {
  expect beside_the_first([500, 0]).fault_sizes().is_empty()
  expect Findings.new(discordant_fibers(45)).fault_sizes().is_empty()
}

test "a lone suspect on no flagged loop gets its size from a loop that wasn't probed" {
  expect beside_the_first([500, 490, 0, 0, 0]).fault_sizes() == Map.of_pairs([(0, 500), (1, 490)])

  // A loop with the third fiber would pass. One with either of the last two wouldn't.
  expect beside_the_first([10, 25, 10, 0, 0, 5000]).fault_sizes().get(1) == 21
}

test "whichever loops were probed, each lone suspect has a size above a loop's allowance" (
  seed: u64,
) {
  var rng = random.new(seed), loops = List<Frozen<Loop>>()
  sides: Ends = [(0, 1), (1, 2), (2, 0), (1, 0)]
  fibers = List.filled_by(9, _ => sides[rng.below(sides.size)])
  errors = fibers.map(_ => LinkError.all[rng.below(5)].nanos)
  for each in probe_everything(fibers, errors) {
    if rng.chance(0.3) { loops.push(each) }
  }

  findings = Findings.new(loops)
  sizes = findings.fault_sizes()
  expect sizes.keys()
    == findings.groups.filter(group => group.links.size == 1).map(group => group.links[0])
  expect sizes.all((_, size) => size > 20)
}
