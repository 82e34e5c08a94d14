import ./helpers { Ends, discordant_fibers, probe_around, probe_everything }
import ./topology { Link }

// A square with a diagonal from 0 to 2, a spur from 2 to 4, and a station 5 that's on its own.
const ends: Ends = [(0, 1), (1, 2), (2, 3), (3, 0), (0, 2), (2, 4)]

fn path_from(station: Size, findings: Findings, distrusted: [Size] = []) -> TimingPath? {
  links = List.filled_by(ends.size, id => Link { id, ends: ends[id], measurement_allowance: 10 })
  findings.timing_path(Topology.new(6, links), findings.distrusted(Set.of(distrusted)), station, 0)
}

fn findings_for(errors: [Int]) -> Findings { Findings.new(probe_everything(ends, errors)) }

test "a spur is unverifiable, however biased it is" {
  findings = findings_for([0, 0, 0, 0, 0, each(0, 1_000_000)])
  expect findings.verdict(5) == :unverifiable
  expect findings.verdict(each(0..5)) == :checked
  expect path_from(4, findings) == TimingPath { links: [5, 4], verdict: :unverifiable }
}

test "the direct link is used until it's suspect" {
  expect path_from(2, findings_for([0; 6])) == TimingPath { links: [4], verdict: :checked }
  expect path_from(2, findings_for([0, 0, 0, 0, 500, 0]))
    == TimingPath { links: [1, 0], verdict: :checked }
}

test "a station in a suspect chain crosses as little of it as it can, and says so" {
  expect path_from(1, findings_for([0, 500, 0, 0, 0, 0]))
    == TimingPath { links: [0], verdict: :suspect }
}

test "a checked detour beats a link that no probe got around" {
  findings = Findings.new([probe_around(ends, [0; 6], [0, 1, 2, 3])])
  expect findings.verdict(4) == :unverifiable
  expect path_from(2, findings) == TimingPath { links: [1, 0], verdict: :checked }
}

test "a station that's cut off has no path" { expect path_from(5, findings_for([0; 6])) is none }

test "a loop that two stations report counts once" {
  results = [probe_around(ends, [0; 6], [0, 1, 4]), probe_around(ends, [0; 6], [4, 1, 0])]
  expect Findings.new(results).loops.size == 1
}

test "a link that was caught stays distrusted when its group widens, and is avoided" {
  // Only the loop of links 0, 1 and 4 is left.
  findings = Findings.new([probe_around(ends, [0, 0, 0, 0, 500, 0], [0, 1, 4])])
  expect findings.distrusted(Set()) == Set.of([0, 1, 4])
  expect findings.distrusted(Set.of([4])) == Set.of([4])
  expect path_from(2, findings, [4]) == TimingPath { links: [2, 3], verdict: :unverifiable }
  expect path_from(2, Findings.new([]), [4]) == TimingPath { links: [1, 0], verdict: :unverifiable }
}

test "a link is trusted again once it's checked" {
  expect findings_for([0; 6]).distrusted(Set.of([4])).is_empty()
  expect findings_for([0, 0, 0, 0, 500, 0]).distrusted(Set.of([0, 1, 4])) == Set.of([4])
}

test "it takes as many known links as there are faults to account for a group" {
  // Either the first two of these fibers are biased, or the last two are.
  findings = Findings.new(probe_everything([(0, 1); 4], [500, 500, 0, 0]))
  expect findings.groups == [Group { links: [0, 1, 2, 3], faults: 2 }]
  expect findings.distrusted(Set.of([0])) == Set.of([0, 1, 2, 3])
  expect findings.distrusted(Set.of([0, 9])) == Set.of([0, 1, 2, 3, 9])
  expect findings.distrusted(Set.of([0, 1])) == Set.of([0, 1])
}

test "no known links account for a group that couldn't be narrowed" {
  findings = Findings.new(discordant_fibers(45))
  expect findings.groups is [group] and group.faults is none
  expect findings.distrusted(Set.of(findings.groups[0].links[1..])).size == 45
}

// A ring of nine stations, where link n goes on from station n. The last link is the direct way
// from station 8 to the reference, and the other eight are the longest detour that there can be.
// Link n + 9 runs beside link n.
fn double_ring() -> Ends {
  List.filled_by(18, link => (Size(link % 9), Size((link + 1) % 9)))
}

const detour: List<Size> = [7, 6, 5, 4, 3, 2, 1, 0]

// The path from station 8 over the first nine links, if those in `flagged` are suspect.
fn path_around_ring(flagged: [Size], distrusted: [Size]) -> TimingPath? {
  ring = double_ring()
  errors = List.filled_by(18, link => if link < 9 { 500 } else { 0 })
  findings = Findings.new(flagged.map(link => probe_around(ring, errors, [link, link + 9])))
  topology = Topology.new(9, List.filled_by(9, id => Link { id, ends: ring[id] }))
  findings.timing_path(topology, Set.of(distrusted), 8, 0)
}

test "any number of unverifiable links is better than one suspect" {
  expect path_around_ring([], []) == TimingPath { links: [8], verdict: :unverifiable }
  expect path_around_ring([8], []) == TimingPath { links: detour, verdict: :unverifiable }
}

test "any number of other suspects is better than one distrusted link" {
  expect path_around_ring(detour + [8], []) == TimingPath { links: [8], verdict: :suspect }
  expect path_around_ring(detour + [8], [8]) == TimingPath { links: detour, verdict: :suspect }
  expect path_around_ring(detour, [8]) == TimingPath { links: detour, verdict: :suspect }
}
