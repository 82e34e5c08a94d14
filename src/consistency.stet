// Whether any setting of the clocks would fit a set of readings. One does exactly when no loop of
// them would be flagged, so this covers the loops that no probe went around as well.
import ./probe { Hop, LinkId, StationId, is_true_to }

part proofs/consistency

// The clock at `to` is at most this far ahead of the one at `from`.
data Limit { link: LinkId, from: StationId, to: StationId, most_ahead: Int }

// Returns the links of a loop whose total exceeds its allowance, if these hops form one. This is
// Bellman and Ford's search for a negative cycle. The graph library's costs are only 32 bits wide.
pub fn find_contradiction(hops: [Hop]) -> List<LinkId>? {
  claim every truth: List<Int> {
    if every hop in hops { is_true_to(hop, truth) } { result is none }
  }

  limits = hops.flat_map(hop => limits_from(hop))
  station_count = try limits.map(limit => limit.to + 1).max()
  var leads = List.filled(station_count, i128(0))
  var lowered_by: List<Limit?> = List.filled_by(station_count, _ => none)
  var last_lowered: StationId? = none
  for pass in 0..station_count {
    invariant every truth: List<Int> {
      if allows(limits, truth) {
        pass < station_count and pass <= settled_count(leads, limits, truth)
      }
    }

    spec before = leads
    last_lowered = none
    for at, limit in limits {
      invariant is_pass(before, leads, limits[..at])
      invariant if last_lowered is none {
        leads == before
      } else {
        limits.any(each => is_broken(each, before))
      }

      invariant every truth: List<Int> {
        if allows(limits, truth) { is_caused(before, leads, limits, truth) }
      }

      if leads[limit.to] > leads[limit.from] + limit.most_ahead {
        leads[limit.to] = leads[limit.from] + limit.most_ahead
        lowered_by[limit.to] = limit
        last_lowered = limit.to
      }
    }

    if last_lowered is none { break }
    prove every truth: List<Int> {
      if allows(limits, truth) {
        pass + 1 < station_count and pass < settled_count(leads, limits, truth)
      }
    } by {
      pass_settles_a_clock(before, leads, limits, truth)
    }
  }

  loop_behind(try last_lowered, lowered_by)
}

fn limits_from(hop: Hop) -> List<Limit> {
  Hop { link, from, to, reading } = hop
  [
    Limit { link, from, to, most_ahead: reading.allowance() + reading.offset },
    Limit { link, from: to, to: from, most_ahead: reading.allowance() - reading.offset },
  ]
}

// Follows the limits back from a clock that never settled, until they come around to a station
// again.
fn loop_behind(start: StationId, lowered_by: [Limit?]) -> List<LinkId> {
  var links = List<LinkId>(), left_at = Map<StationId, Size>(), station = start
  loop {
    if left_at.get(station) is some(position) { return links[position..] }
    limit = lowered_by[station] else panic("only a loop can keep lowering a clock")
    left_at[station] = links.size
    links.push(limit.link)
    station = limit.from
  }
}
