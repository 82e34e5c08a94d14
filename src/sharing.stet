// The results that stations share, and the findings that come from them.
import ./findings { Findings }
import ./probe { Loop, StationId }

// The loops that one station's probes got around. Those that passed are evidence too.
pub type Results = Frozen<List<Frozen<Loop>>>

pub fn loops_in(results: Map<StationId, Results>) -> List<Frozen<Loop>> {
  claim every _, shared in results {
    every each in shared.value { result.has(each) }
  }

  claim every each in result {
    any _, shared in results { shared.value.has(each) }
  }

  by_origin(results).flat_map(entry => entry.value.value)
}

fn by_origin(results: Map<StationId, Results>) -> List<MapEntry<StationId, Results>> {
  results.entry_list().sorted_by(entry => entry.key)
}

// A station's findings come from these loops alone. So stations that heard the same results agree,
// in whatever order they heard them.
pub proof fn order_of_arrival_is_ignored(
  first: Map<StationId, Results>,
  second: Map<StationId, Results>,
) {
  require first == second
  claim if loops_in(first) returns one and loops_in(second) returns other { one == other }

  permutation_of_equal_maps(first, second)
  prove identical(by_origin(first), by_origin(second))
}

data Entry { heard: Map<StationId, Results>, findings: Frozen<Findings> }

// Real stations would work out their findings side by side. Simulated ones take turns, so this
// saves repeating that work for each one that has heard exactly the same results. It tells them
// nothing.
pub type FindingsCache { entries: List<Entry> }
  claim every entry in @entries {
    loops_in(entry.heard) returns _
      and Findings.new(loops_in(entry.heard)) returns _
      and identical(entry.findings.value, Findings.new(loops_in(entry.heard)))
  }

pub fn FindingsCache.new() -> FindingsCache { FindingsCache { entries: [] } }

pub fn FindingsCache.findings_from(edit self, heard: Map<StationId, Results>) -> Frozen<Findings> {
  claim if loops_in(heard) returns loops and Findings.new(loops) returns expected {
    identical(result.value, expected)
  }

  claim every each in result.loops {
    any _, shared in heard { shared.value.has(each) }
  }

  if @entries.first_where(entry => entry.heard == heard) is some(entry) {
    proof order_of_arrival_is_ignored(entry.heard, heard)
    return entry.findings
  }

  found = Frozen.of(Findings.new(loops_in(heard)))
  @entries.push(Entry { heard, findings: found })
  found
}
