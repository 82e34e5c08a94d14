import random
import ./testing/models {
  Ends, LinkError, beside_the_first, discordant_fibers, probe_around, probe_everything, square,
  square_findings,
}
import ./topology { Link }

fn path_from(station: Size, findings: Findings, distrusted: [Size] = []) -> TimingPath? {
  links = List.filled_by(square.size, id => Link { id, ends: square[id], weight: 10 })
  memory = Memory { distrusted: Set.of(distrusted) }.after(findings)
  findings.timing_path(Topology.new(6, links), memory, station, 0)
}

test "a spur is unverifiable, however biased it is" {
  findings = square_findings([0, 0, 0, 0, 0, each(0, 1_000_000)])
  expect findings.verdict(5) == :unverifiable
  expect findings.verdict(each(0..5)) == :checked
  expect path_from(4, findings) == TimingPath { links: [5, 4], verdict: :unverifiable }
}

test "the direct link is used until it's suspect" {
  expect path_from(2, square_findings([0; 6])) == TimingPath { links: [4], verdict: :checked }
  expect path_from(2, square_findings([0, 0, 0, 0, 500, 0]))
    == TimingPath { links: [1, 0], verdict: :checked }
}

test "a station in a suspect chain crosses as little of it as it can, and says so" {
  expect path_from(1, square_findings([0, 500, 0, 0, 0, 0]))
    == TimingPath { links: [0], verdict: :suspect }
}

test "a checked detour beats a link that no probe got around" {
  findings = Findings.new([probe_around(square, [0; 6], [0, 1, 2, 3])])
  expect findings.verdict(4) == :unverifiable
  expect path_from(2, findings) == TimingPath { links: [1, 0], verdict: :checked }
}

test "a station that's cut off has no path" { expect path_from(5, square_findings([0; 6])) is none }

test "a loop that two stations report counts once" {
  results = [probe_around(square, [0; 6], [0, 1, 4]), probe_around(square, [0; 6], [4, 1, 0])]
  expect Findings.new(results).loops.size == 1
}

test "a distrusted link is avoided when its group widens" {
  // Only the loop of links 0, 1 and 4 is left.
  findings = Findings.new([probe_around(square, [0, 0, 0, 0, 500, 0], [0, 1, 4])])
  expect path_from(2, findings, [4]) == TimingPath { links: [2, 3], verdict: :unverifiable }
  expect path_from(2, Findings.new([]), [4]) == TimingPath { links: [1, 0], verdict: :unverifiable }
}

// A ring of nine stations, where link n goes on from station n. The last link is the direct way
// from station 8 to the reference, and the other eight are the longest detour that there can be.
// Link n + 9 runs beside link n.
fn double_ring() -> Ends {
  List.filled_by(18, link => (Size(link % 9), Size((link + 1) % 9)))
}

const detour: List<Size> = [7, 6, 5, 4, 3, 2, 1, 0]

// The path from station 8 over the first nine links, if those in `flagged` are suspect.
fn path_around_ring(
  flagged: [Size],
  distrusted: [Size],
  caught: FaultSizes = Map(),
) -> TimingPath? {
  ring = double_ring()
  errors = List.filled_by(18, link => if link < 9 { 500 } else { 0 })
  findings = Findings.new(flagged.map(link => probe_around(ring, errors, [link, link + 9])))
  topology = Topology.new(9, List.filled_by(9, id => Link { id, ends: ring[id] }))
  findings.timing_path(topology, Memory { distrusted: Set.of(distrusted), caught }, 8, 0)
}

test "any number of unverifiable links is better than one suspect" {
  expect path_around_ring([], []) == TimingPath { links: [8], verdict: :unverifiable }
  expect path_around_ring([8], []) == TimingPath { links: detour, verdict: :unverifiable }
}

test "any number of other suspects is better than one distrusted link" {
  expect path_around_ring(detour + [8], []) == TimingPath { links: [8], verdict: :suspect }
  expect path_around_ring(detour + [8], [8]) == TimingPath { links: detour, verdict: :suspect }
  expect path_around_ring(detour, [8]) == TimingPath { links: detour, verdict: :suspect }
}

test "any number of distrusted links is better than one that was caught" {
  all = detour + [8]
  expect path_around_ring(all, all)?.links == [8]
  expect path_around_ring(all, all, Map.of_pairs([(8, 500)]))?.links == detour
}

test "a caught link can be ranked however many stations there are" {
  topology = Topology.new(70_000, List.filled_by(2, id => Link { id, ends: (0, 1) }))
  memory = Memory { caught: Map.of_pairs([(0, 500)]) }
  expect Findings.new([]).timing_path(topology, memory, 1, 0)?.links == [1]
}

// The path from station 2, if no loop is flagged.
fn path_preferring(preferred: LinkId?, caught: [Size], fibers: Ends = square) -> List<Size>? {
  topology = Topology.new(6, List.filled_by(fibers.size, id => Link { id, ends: fibers[id] }))
  findings = Findings.new(probe_everything(fibers, fibers.map(_ => 0)))
  memory = Memory { caught: Map.of(caught, link => (link, 500)) }
  findings.timing_path(topology, memory, 2, 0, preferred)?.links
}

test "a caught link anywhere on the preferred path gives way to a checked path with none" {
  expect path_preferring(1, []) == [1, 0]
  expect path_preferring(1, [each(1, 0)]) == [4]
}

test "if every checked path has a caught link, the preferred one may have more" {
  expect path_preferring(none, [0, 1, 2, 4]) == [4]
  expect path_preferring(1, [0, 1, 2, 4]) == [1, 0]
}

test "a fault's size is the total of its tightest loop, whatever its sign" {
  // The loop of links 0 and 1 is tighter than those by way of station 2.
  sign = each(1, -1)
  loops = probe_everything([(0, 1), (0, 1), (0, 2), (2, 1)], [sign * 500, sign * -7, sign * 7, 0])
  expect Findings.new(loops).fault_sizes() == Map.of_pairs([(0, 507)])

  // The loop with the second fiber passes, so its allowance of 20 counts, and not its total of 18.
  expect beside_the_first([sign * 28, sign * 10, 0, 0]).fault_sizes() == Map.of_pairs([(0, 21)])
}

test "of parallel fibers that are as tight, the earliest gives the size" {
  expect beside_the_first([500, 7, -7, 0]).fault_sizes() == Map.of_pairs([(0, 493)])
  expect beside_the_first([-500, 7, -7, 0]).fault_sizes() == Map.of_pairs([(0, 507)])
}

test "a fault's size leaves out the fault that it was probed with" {
  expect beside_the_first([-200, 50, 0, 0]).fault_sizes() == Map.of_pairs([(0, 200), (1, 50)])
}

test "if the other faults could be on either of two sets of links, the lesser size counts" {
  errors = each([0, 0, -200, -200, 50], [-200, -200, 0, 0, 50])
  expect beside_the_first(errors).fault_sizes() == Map.of_pairs([(4, 50)])
}

test "links that can't be told apart have no size" {
  expect beside_the_first([500, 0]).fault_sizes().is_empty()
  expect Findings.new(discordant_fibers(45)).fault_sizes().is_empty()
}

test "a lone suspect on no flagged loop gets its size from a loop that wasn't probed" {
  expect beside_the_first([500, 490, 0, 0, 0]).fault_sizes() == Map.of_pairs([(0, 500), (1, 490)])

  // A loop with the third fiber would pass. One with either of the last two wouldn't.
  expect beside_the_first([10, 25, 10, 0, 0, 5000]).fault_sizes().get(1) == 21
}

test "whichever loops were probed, each lone suspect has a size above a loop's allowance" (
  seed: u64,
) {
  var rng = random.new(seed), loops = List<Frozen<Loop>>()
  sides: Ends = [(0, 1), (1, 2), (2, 0), (1, 0)]
  fibers = List.filled_by(9, _ => sides[rng.below(sides.size)])
  errors = fibers.map(_ => LinkError.all[rng.below(5)].nanos)
  for each in probe_everything(fibers, errors) {
    if rng.chance(0.3) { loops.push(each) }
  }

  findings = Findings.new(loops)
  sizes = findings.fault_sizes()
  expect sizes.keys()
    == findings.groups.filter(group => group.links.size == 1).map(group => group.links[0])
  expect sizes.all((_, size) => size > 20)
}
