import ./exchange { Reading }
import ./testing/models { Wiring, ends_and_errors, probe_everything }

test "a contradiction is found exactly when some loop would be flagged" (
  wiring: Wiring,
  leads: [i32; 5],
) {
  (ends, errors) = ends_and_errors(wiring)
  hops = List.filled_by(ends.size, link => {
    (from, to) = ends[link]
    offset = Int(leads[to]) - leads[from] + errors[link]
    Hop {
      link,
      from,
      to,
      reading: Reading { offset, measurement_allowance: 6, drift_allowance: 4 },
    }
  })

  flagged =
    probe_everything(ends, errors).filter(each => each.is_flagged()).map(each => each.links())
  match find_contradiction(hops) {
    none => expect flagged.is_empty()
    some(links) => expect flagged.has(links.sorted())
  }
}
