part of regenerating

// Which libraries are to help rebuild a lost share, cheapest first. Only `plan_repair` makes one.
pub type Repair {
  pub readonly manifest: Manifest,
  pub readonly lost: Int,
  pub readonly helpers: List<Int>,
}
  claim @manifest.code.are_libraries(@helpers) and @helpers.size == @manifest.code.helpers
  claim 0 <= @lost < @manifest.code.libraries

// Chooses the cheapest helpers. `costs` has an entry for each library, which is none if it's
// unavailable. The lost library's entry is ignored, and a tie goes to the lower number.
pub fn plan_repair(manifest: Manifest, lost: Int, costs: [Int?]) -> Repair fails Problem {
  spec code = manifest.code

  // A repair is refused only if the question makes no sense, or too few libraries can help.
  claim succeeds
    == (0 <= lost < code.libraries
      and costs.size == code.libraries
      and range_list(0, costs.size).count(library => library != lost and costs[library] is not none)
        >= code.helpers)

  // It has the right number of different helpers, and each is available and isn't the lost one.
  claim if succeeds {
    result.manifest == manifest and result.lost == lost and result.helpers.size == code.helpers
  }

  claim if succeeds {
    every at, helper in result.helpers {
      0 <= helper < costs.size
        and helper != lost
        and costs[helper] is not none
        and every earlier in 0..at { result.helpers[earlier] != helper }
    }
  }

  // Any available library that's cheaper than a helper is a helper too.
  claim if succeeds {
    every helper in result.helpers {
      every other, offer in costs {
        if other != lost and offer is some(cost) and costs[helper] is some(paid) and cost < paid {
          result.helpers.has(other)
        }
      }
    }
  }

  // The helpers come cheapest first, and a tie goes to the lower number. That holds among them, and
  // between each of them and any available library that was left out.
  claim if succeeds {
    every at, helper in result.helpers {
      every earlier in 0..at { is_preferred(costs, result.helpers[earlier], helper) }
    }
  }

  claim if succeeds {
    every helper in result.helpers {
      every other in 0..costs.size {
        if other != lost and is_preferred(costs, other, helper) { result.helpers.has(other) }
      }
    }
  }

  (libraries, needed) = (manifest.code.libraries, manifest.code.helpers)
  check_library(manifest.code, lost)
  if costs.size != libraries {
    fail :wrong_cost_count(given: costs.size, libraries: libraries)
  }

  offers = available(lost, costs)
  if offers.size < needed {
    fail :too_few_helpers(available: offers.size, needed: needed)
  }

  Repair { manifest, lost, helpers: cheapest(offers, needed).map(offer => offer.library) }
}

// Both libraries are available, and the first is cheaper, or costs the same and has a lower number.
spec fn is_preferred(costs: [Int?], first: Int, second: Int) -> Bool {
  costs.get(first) is some(some(low))
    and costs.get(second) is some(some(high))
    and (low < high or (low == high and first < second))
}

type Offer { library: Int, cost: Int }

fn available(lost: Int, costs: [Int?]) -> List<Offer> {
  claim result.size
    == range_list(0, costs.size).count(library => library != lost and costs[library] is not none)
  claim every offer in result {
    0 <= offer.library < costs.size and offer.library != lost and costs[offer.library] == offer.cost
  }

  claim every library, cost in costs {
    if library != lost and cost is not none {
      any offer in result { offer.library == library }
    }
  }

  claim are_by_number(result)

  var offers = List<Offer>()
  for library, entry in costs {
    // The offers so far are from lower numbers, so the list stays in order.
    invariant every offer in offers {
      0 <= offer.library < library and offer.library != lost and costs[offer.library] == offer.cost
    }

    if library != lost and entry is some(cost) { offers.push(Offer { library, cost }) }
  }

  offers
}

fn cheapest(offers: [Offer], count: Size) -> List<Offer> {
  require count <= offers.size
  proved require are_by_number(offers)
  claim result.size == count
  claim every at in 0..count {
    every earlier in 0..at { beats(result[earlier], result[at]) }
  }

  claim every chosen in result {
    offers.has(chosen) and every other in offers {
      if beats(other, chosen) { result.has(other) }
    }
  }

  // The sort is stable, so offers that tie stay in order of number.
  ranked = offers.sorted_by(offer => offer.cost)
  copy ranked[..count]
}

spec fn beats(first: Offer, second: Offer) -> Bool {
  first.cost < second.cost or (first.cost == second.cost and first.library < second.library)
}

spec fn are_by_number(offers: [Offer]) -> Bool {
  every at in 0..offers.size {
    every earlier in 0..at { offers[earlier].library < offers[at].library }
  }
}
