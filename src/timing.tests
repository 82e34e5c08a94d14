import ./findings { FaultSizes }
import ./testing/models { Ends, probe_around, probe_everything, square, square_findings }
import ./topology { Link }

fn path_from(station: Size, findings: Findings, distrusted: [Size] = []) -> TimingPath? {
  links = List.filled_by(square.size, id => Link { id, ends: square[id] })
  memory = Memory { distrusted: Set.of(distrusted) }.after(findings)
  Trust { found: findings, memory }.timing_path(Topology.new(6, links), _ => 10, station, 0)
}

test "a path over a spur is unverifiable, however biased that is" {
  findings = square_findings([0, 0, 0, 0, 0, each(0, 1_000_000)])
  expect path_from(4, findings) == TimingPath { links: [5, 4], verdict: :unverifiable }
}

test "the direct link is used until it's suspect" {
  expect path_from(2, square_findings([0; 6])) == TimingPath { links: [4], verdict: :checked }
  expect path_from(2, square_findings([0, 0, 0, 0, 500, 0]))
    == TimingPath { links: [1, 0], verdict: :checked }
}

test "a station in a suspect chain crosses as little of it as it can, and says so" {
  expect path_from(1, square_findings([0, 500, 0, 0, 0, 0]))
    == TimingPath { links: [0], verdict: :suspect }
}

test "a checked detour beats a link that no probe got around" {
  findings = Findings.new([probe_around(square, [0; 6], [0, 1, 2, 3])])
  expect findings.verdict(4) == :unverifiable
  expect path_from(2, findings) == TimingPath { links: [1, 0], verdict: :checked }
}

test "a station that's cut off has no path" { expect path_from(5, square_findings([0; 6])) is none }

test "a distrusted link is avoided when its group widens" {
  // Only the loop of links 0, 1 and 4 is left.
  findings = Findings.new([probe_around(square, [0, 0, 0, 0, 500, 0], [0, 1, 4])])
  expect path_from(2, findings, [4]) == TimingPath { links: [2, 3], verdict: :unverifiable }
  expect path_from(2, Findings.new([]), [4]) == TimingPath { links: [1, 0], verdict: :unverifiable }
}

// A ring of nine stations, where link n goes on from station n. The last link is the direct way
// from station 8 to the reference, and the other eight are the longest detour that there can be.
// Link n + 9 runs beside link n.
fn double_ring() -> Ends {
  List.filled_by(18, link => (Size(link % 9), Size((link + 1) % 9)))
}

const detour: List<Size> = [7, 6, 5, 4, 3, 2, 1, 0]

// The path from station 8 over the first nine links, if those in `flagged` are suspect.
fn path_around_ring(
  flagged: [Size],
  distrusted: [Size],
  caught: FaultSizes = Map(),
) -> TimingPath? {
  ring = double_ring()
  errors = List.filled_by(18, link => if link < 9 { 500 } else { 0 })
  findings = Findings.new(flagged.map(link => probe_around(ring, errors, [link, link + 9])))
  topology = Topology.new(9, List.filled_by(9, id => Link { id, ends: ring[id] }))
  memory = Memory { distrusted: Set.of(distrusted), caught }
  Trust { found: findings, memory }.timing_path(topology, _ => 0, 8, 0)
}

test "any number of unverifiable links is better than one suspect" {
  expect path_around_ring([], []) == TimingPath { links: [8], verdict: :unverifiable }
  expect path_around_ring([8], []) == TimingPath { links: detour, verdict: :unverifiable }
}

test "any number of other suspects is better than one distrusted link" {
  expect path_around_ring(detour + [8], []) == TimingPath { links: [8], verdict: :suspect }
  expect path_around_ring(detour + [8], [8]) == TimingPath { links: detour, verdict: :suspect }
  expect path_around_ring(detour, [8]) == TimingPath { links: detour, verdict: :suspect }
}

test "any number of distrusted links is better than one that was caught" {
  all = detour + [8]
  expect path_around_ring(all, all)?.links == [8]
  expect path_around_ring(all, all, Map.of_pairs([(8, 500)]))?.links == detour
}

test "a caught link can be ranked however many stations there are" {
  topology = Topology.new(70_000, List.filled_by(2, id => Link { id, ends: (0, 1) }))
  memory = Memory { caught: Map.of_pairs([(0, 500)]) }
  expect Trust { found: Findings.new([]), memory }.timing_path(topology, _ => 0, 1, 0)?.links == [1]
}

// The path from station 2, if no loop is flagged.
fn path_preferring(preferred: LinkId?, caught: [Size], fibers: Ends = square) -> List<Size>? {
  topology = Topology.new(6, List.filled_by(fibers.size, id => Link { id, ends: fibers[id] }))
  findings = Findings.new(probe_everything(fibers, fibers.map(_ => 0)))
  memory = Memory { caught: Map.of(caught, link => (link, 500)) }
  Trust { found: findings, memory }.timing_path(topology, _ => 0, 2, 0, preferred)?.links
}

test "a caught link anywhere on the preferred path gives way to a checked path with none" {
  expect path_preferring(1, []) == [1, 0]
  expect path_preferring(1, [each(1, 0)]) == [4]
}

test "if every checked path has a caught link, the preferred one may have more" {
  expect path_preferring(none, [0, 1, 2, 4]) == [4]
  expect path_preferring(1, [0, 1, 2, 4]) == [1, 0]
}
