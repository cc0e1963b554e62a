import random

// Tries every way to place the journeys.
fn least_cost(journeys: [Choices], taken: [Size]) -> Int {
  first = journeys.first() else return 0
  var least = first.cost_of_none + least_cost(journeys[1..], taken)
  for offer in first.offers {
    if not taken.has(offer.trip) {
      least = min(least, offer.cost + least_cost(journeys[1..], taken + [offer.trip]))
    }
  }

  least
}

test "the matching costs no more than any other" {
  var rng = random.new(1)
  for _ in 0..2_000 {
    (trip_count, dearest) = (rng.between(0, 5), rng.between(2, 40))
    journeys = List.filled_by(rng.between(0, 6), _ => {
      var offers = List<Offer>()
      for trip in 0..trip_count {
        if rng.chance(0.7) { offers.push(Offer { trip, cost: rng.below(dearest) }) }
      }

      Choices { offers, cost_of_none: rng.below(2 * dearest) }
    })

    var cost = 0
    for journey, choice in cheapest(journeys, trip_count).trip_of {
      if choice is some(trip) {
        offer = journeys[journey].offers.first_where(each => each.trip == trip)
          else panic("that trip wasn't offered")
        cost += offer.cost
      } else {
        cost += journeys[journey].cost_of_none
      }
    }

    expect cost == least_cost(journeys, [])
  }
}
