// Why the search stops in time, if some `truth` about the clocks is within all of the limits. No
// limit can then take a clock's excess over the truth below that of the clock that it starts from.
// So as in Dijkstra's search, each pass settles one more clock for good.
part of consistency

spec fn allows(limits: [Limit], truth: [Int]) -> Bool {
  every limit in limits {
    (truth.get(limit.to) else 0) - (truth.get(limit.from) else 0) <= limit.most_ahead
  }
}

spec fn excess(leads: [i128], truth: [Int], station: Int) -> Int {
  (leads.get(station) else 0) - (truth.get(station) else 0)
}

spec fn is_broken(limit: Limit, leads: [i128]) -> Bool {
  (leads.get(limit.to) else 0) > (leads.get(limit.from) else 0) + limit.most_ahead
}

// Whether a clock can't be lowered any more, and can't lower another.
spec fn is_settled(station: Int, leads: [i128], limits: [Limit], truth: [Int]) -> Bool {
  every limit in limits {
    if is_broken(limit, leads) {
      limit.from != station and excess(leads, truth, station) <= excess(leads, truth, limit.from)
    }
  }
}

spec fn settled_count(leads: [i128], limits: [Limit], truth: [Int]) -> Int {
  range_list(0, leads.size).count(station => is_settled(station, leads, limits, truth))
}

// Whether no clock went up, and each of these limits has been applied.
spec fn is_pass(before: [i128], after: [i128], limits: [Limit]) -> Bool {
  after.size == before.size
    and (every station in 0..after.size { after[station] <= before[station] })
    and every limit in limits {
      limit.from < after.size
        and limit.to < after.size
        and after[limit.to] <= before[limit.from] + limit.most_ahead
    }
}

// Whether each change goes back to a limit that was broken when the pass began.
spec fn is_caused(before: [i128], after: [i128], limits: [Limit], truth: [Int]) -> Bool {
  every station in 0..after.size {
    after.get(station) == before.get(station) or any limit in limits {
      is_broken(limit, before)
        and excess(before, truth, limit.from) <= excess(after, truth, station)
    }
  }
}

// The broken limit that starts from the least excess.
spec fn lowest_broken(limits: [Limit], leads: [i128], truth: [Int]) -> Limit? {
  claim if result is some(lowest) { limits.has(lowest) and is_broken(lowest, leads) }
  claim every limit in limits {
    if is_broken(limit, leads) {
      result is some(lowest)
        and excess(leads, truth, lowest.from) <= excess(leads, truth, limit.from)
    }
  }

  last = try limits.last()
  earlier = lowest_broken(limits[..limits.size - 1], leads, truth)
  if not is_broken(last, leads) { return earlier }
  if earlier is some(limit) and excess(leads, truth, limit.from) < excess(leads, truth, last.from) {
    earlier
  } else {
    last
  }
}

proof fn pass_settles_a_clock(before: [i128], after: [i128], limits: [Limit], truth: [Int]) {
  require allows(limits, truth),
    is_pass(before, after, limits),
    is_caused(before, after, limits, truth)
  require limits.any(limit => is_broken(limit, before))
  claim settled_count(before, limits, truth) < settled_count(after, limits, truth)
  claim settled_count(before, limits, truth) <= before.size - 2

  if lowest_broken(limits, before, truth) is some(lowest) {
    // Nothing can lower this clock, so the pass mends all of its limits for good.
    prove is_settled(lowest.from, after, limits, truth)

    count_grows(
      before.size,
      station => is_settled(station, before, limits, truth),
      station => is_settled(station, after, limits, truth),
      lowest.from,
    )
    count_misses_two(
      before.size,
      station => is_settled(station, before, limits, truth),
      lowest.from,
      lowest.to,
    )
  }
}

proof fn count_grows(size: Int, before: fn(Int) -> Bool, after: fn(Int) -> Bool, gained: Int) {
  require every at in 0..size {
    if before(at) { after(at) }
  }

  require not before(gained), after(gained)
  claim range_list(0, size).count(before) + Int(0 <= gained < size)
    <= range_list(0, size).count(after)
}

proof fn count_misses_two(size: Int, test: fn(Int) -> Bool, first: Int, second: Int) {
  require size >= 0, first != second, not test(first), not test(second)
  claim range_list(0, size).count(test) + Int(0 <= first < size) + Int(0 <= second < size) <= size
}
