// The links through which two stations compare their clocks.
import ./layout { Layout }
import ./route { Crossing, lie_on, true_total }

// Goes out along the first timing path, and back along the second. A link that both cross in the
// same direction puts both clocks out alike, so it's left out. The paths may meet and part again,
// since each station chooses by its own memory, and then what's left isn't one unbroken route.
pub fn between(first: [Crossing], second: [Crossing]) -> List<Crossing> {
  claim every layout: Layout {
    if lie_on(first, layout) and lie_on(second, layout) { lie_on(result, layout) }
  }

  claim every leads: List<Int> {
    true_total(result, leads) == true_total(first, leads) - true_total(second, leads)
  }

  var chain = copy first
  for at, crossing in second {
    invariant every leads: List<Int> {
      true_total(chain, leads) == true_total(first, leads) - true_total(second[..at], leads)
    }

    if chain.find(crossing) is some(shared) {
      _ = chain.remove(shared)
    } else {
      chain.push(Crossing { link: crossing.link, from: crossing.to, to: crossing.from })
    }
  }

  chain
}
