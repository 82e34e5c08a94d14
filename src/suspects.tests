import random
import ./testing/models {
  Ends, LinkError, Wiring, all_explanations, all_loops_through, discordant_fibers, ends_and_errors,
  probe_everything,
}

fn suspects(ends: Ends, errors: [Int]) -> List<Group> { find(probe_everything(ends, errors)) }

fn one_of(links: [Size]) -> Group { Group { links, faults: 1 } }

fn lone(link: Size, fault_size: Int) -> Group { Group { links: [link], faults: 1, fault_size } }

const square_with_diagonal: Ends = [(0, 1), (1, 2), (2, 3), (3, 0), (0, 2)]

test "in a plain ring, every link is suspect" {
  expect suspects([(0, 1), (1, 2), (2, 0)], [0, 500, 0]) == [one_of([0, 1, 2])]
}

test "a second loop narrows it to one link, or to one chain" {
  expect suspects(square_with_diagonal, [0, 0, 0, 0, 500]) == [lone(4, 500)]
  expect suspects(square_with_diagonal, [0, 500, 0, 0, 0]) == [one_of([0, 1])]
}

test "faults in separate rings are reported separately" {
  expect suspects([(0, 1), (0, 1), (1, 2), (1, 2)], [500, 0, 0, 500])
    == [one_of([0, 1]), one_of([2, 3])]
}

test "groups are in the order of their first links, whichever loop came first" {
  loops = probe_everything([(0, 1), (0, 1), (1, 2), (1, 2)], [500, 0, 0, 500])
  expect find(loops.reversed()) == [one_of([0, 1]), one_of([2, 3])]
}

test "independent choices in one mesh stay separate" {
  expect interchangeable([[0, 2, 4], [1, 3, 4], [0, 3, 4], [1, 2, 4]]).map(g => g.sorted()).sorted()
    == [[0, 1], [2, 3], [4]]
}

test "two fibers rerouted together can't be told from the other two" {
  expect suspects([(0, 1), (0, 1), (0, 1), (0, 1)], [500, 500, 0, 0])
    == [Group { links: [0, 1, 2, 3], faults: 2 }]
}

test "two fibers rerouted together are outvoted by three, though their own loop passes" {
  expect suspects([(0, 1), (0, 1), (0, 1), (0, 1), (0, 1)], [500, 500, 0, 0, 0])
    == [lone(0, 500), lone(1, 500)]
}

test "if the search gives up, every link of that mesh is suspect" {
  ends: Ends = [(0, 1), (0, 1), (0, 1), (1, 2), (1, 2)]
  expect find(probe_everything(ends, [0, 900, 300, 500, 0]), trials: 3)
    == [Group { links: [0, 1, 2], faults: none }, one_of([3, 4])]
}

test "that includes a link whose loops all passed" {
  loops = probe_everything(square_with_diagonal, [0, 0, 0, 0, 500])
    .filter(each => each.hops.size == 4 or each.crosses(0))
  expect find(loops, trials: 0) == [Group { links: [0, 1, 2, 3, 4], faults: none }]
}

test "the search gets 2,000 trials" {
  expect max_trials == 2000
  expect find(discordant_fibers(44)) is [group] and group.faults == 43
  expect find(discordant_fibers(45)) is [group] and group.faults is none and group.links.size == 45
}

test "whichever loops were probed, giving up clears no link that a full search suspects" (
  wiring: Wiring,
  seed: u64,
) {
  (ends, errors) = ends_and_errors(wiring)
  var rng = random.new(seed), loops = List<Frozen<Loop>>()
  for each in probe_everything(ends, errors) {
    if rng.chance(0.5) { loops.push(each) }
  }

  in_full = find(loops, trials: 100_000).flat_map(group => group.links)
  for trials in 0..8 {
    accused = find(loops, trials).flat_map(group => group.links)
    expect in_full.all(link => accused.has(link))
  }
}

test "a lone faulty link is a suspect whenever a loop is flagged" (
  wiring: Wiring,
  choice: u8,
  bias: LinkError,
) {
  (ends, any_errors) = ends_and_errors(wiring)
  if ends.is_empty() { return }
  faulty = Int(choice) % ends.size
  var errors = any_errors.map(error => error.clamp(-10, 10))
  errors[faulty] = bias.nanos
  loops = probe_everything(ends, errors)
  if loops.any(result => result.is_flagged()) {
    expect find(loops) is [group] and group.links.has(faulty) and group.faults == 1
  } else {
    expect find(loops).is_empty()
  }
}

test "whatever the faults, no flagged loop is ignored, and twins stay together" (wiring: Wiring) {
  (ends, errors) = ends_and_errors(wiring)
  loops = probe_everything(ends, errors)
  groups = find(loops)
  accused = groups.flat_map(group => group.links)
  expect Set.of(accused).size == accused.size
  expect groups.sum(group => Int(group.faults else 99)) <= errors.count(error => error.abs() > 10)
  for result in loops {
    if result.is_flagged() { expect accused.any(link => result.crosses(link)) }
  }

  for group in groups {
    for link in group.links {
      for other in 0..ends.size {
        if loop_set(ends, other) == loop_set(ends, link) { expect group.links.has(other) }
      }
    }
  }
}

test "no link is singled out if the blame could move to another" (wiring: Wiring) {
  (ends, errors) = ends_and_errors(wiring)
  groups = suspects(ends, errors)
  valid = all_explanations(ends, errors)
  fewest = valid.map(faults => faults.size).min()
  smallest = valid.filter(faults => faults.size == fewest)
  expect Set.of(groups.flat_map(group => group.links)) == Set.of(smallest.flat_map(all => all))
  expect groups.map(group => group.links) == model_groups(smallest)
  for group in groups {
    expect smallest.all(faults => faults.count(link => group.links.has(link)) == group.faults)
  }

  // And a link that every explanation blames isn't hidden in a larger group.
  for link in 0..ends.size {
    if smallest.all(faults => faults.has(link)) {
      expect groups.any(group => group.links == [link] and group.faults == 1)
    }
  }
}

fn loop_set(ends: Ends, link: Size) -> List<List<Size>> {
  all_loops_through(ends, link).map(route => route.sorted()).sorted()
}

// The rule for groups in NOTES.md, by trying every swap and every set of the remaining suspects.
fn model_groups(smallest: [List<Size>]) -> List<List<Size>> {
  known = smallest.map(faults => faults.sorted())
  accused = Set.of(known.flat_map(all => all)).keys().sorted()
  var groups = Set<List<Size>>(), remaining = List<Size>()
  for link in accused {
    var joined: List<Size> = [link]
    for _ in accused {
      joined = accused.filter(other => joined.any(member => can_swap(member, other, known)))
    }

    counts = Set.of(known.map(faults => faults.count(fault => joined.has(fault))))
    if counts.size == 1 { groups.add(joined) } else { remaining.push(link) }
  }

  var sets: List<List<Size>> = [[]]
  for link in remaining { sets.append(sets.map(links => links + [link])) }

  parts = known.map(faults => faults.filter(fault => remaining.has(fault)))
  sets.retain(links => parts.all(one => parts.all(other => {
    mixed = one.filter(fault => links.has(fault)) + other.filter(fault => not links.has(fault))
    parts.has(mixed.sorted())
  })))

  for link in remaining {
    groups.add(remaining.filter(other => sets.all(links => links.has(other) == links.has(link))))
  }

  groups.keys().sorted()
}

fn can_swap(link: Size, other: Size, known: [List<Size>]) -> Bool {
  known.any(faults => {
    faults.has(link) and known.has((faults.filter(fault => fault != link) + [other]).sorted())
  })
}

// Each explanation makes one of a few choices in each of two places. Some combinations may be left
// out, so that the choices aren't independent.
fn random_explanations(edit rng: random.Rng) -> List<List<Size>> {
  var links = List.filled_by(10, link => Size(link)), smallest: List<List<Size>> = [[]]
  rng.shuffle(edit links)
  border = rng.between(2, 5)
  for place in [links[..border], links[border..]] {
    choices = List.filled_by(rng.between(1, 4), _ => {
      var shuffled = copy place
      rng.shuffle(edit shuffled)
      shuffled[..place.size / 2].sorted()
    })

    smallest = smallest.flat_map(faults => choices.map(choice => faults + choice))
  }

  smallest = Set.of(smallest).keys()
  rng.shuffle(edit smallest)
  if rng.chance(0.5) { smallest.truncate(rng.between(1, smallest.size)) }
  smallest
}

fn grouped(smallest: [List<Size>]) -> List<List<Size>> {
  interchangeable(smallest).map(group => group.sorted()).sorted()
}

test "the groups are those that the rule gives, in whatever order the explanations come" (
  seed: u64,
) {
  var rng = random.new(seed), smallest = random_explanations(edit rng)
  expected = model_groups(smallest)
  for _ in 0..4 {
    expect grouped(smallest) == expected
    rng.shuffle(edit smallest)
    for edit faults in smallest { rng.shuffle(edit faults) }
  }
}

test "three choices are one group if any two of them settle the third" {
  smallest: List<List<Size>> = [
    [0, 1, 4, 5, 8, 9],
    [0, 1, 6, 7, 10, 11],
    [2, 3, 4, 5, 10, 11],
    [2, 3, 6, 7, 8, 9],
  ]
  expect grouped(smallest) is [group] and group.size == 12
}

test "links that a swap joins are a group, even if the rest aren't independent of them" {
  expect grouped([[0, 2, 3], [1, 2, 3], [0, 4, 5]]) == [[0, 1], [2, 3, 4, 5]]
}
