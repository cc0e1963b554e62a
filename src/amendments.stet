// Changes the cheapest pairing where it blames the operator for buses that may well have run. The
// pairing's costs know only about delays, and not what verdicts would come of them.
import ./clock
import ./inquiry { Inquiry }
import ./journeys { Journey }
import ./pairing { Pairing, Run }
import ./setting { Setting }
import ./survey { Sighting }
import ./trips { Line, Trip }
import ./verdicts { Evidence }

// Buses that pass a stop within this time of each other may be on each other's trips.
const longest_gap_together = 5 * clock.minute

// A turn is judged on two journeys, and both may have been given the wrong trip.
const most_swaps_for_one_trip = 2

// A journey that fills no trip, and what it would cost on one that it could fill.
data Spare { journey: Size, cost: Int }

// Which of a bus's trips a turn or a short start rests on.
type Blame = own_trip | next_trip_too

// Two journeys that could change trips.
data Swap { journey: Size, other: Size, extra_cost: Int }

pub fn amend(
  take cheapest: Pairing,
  observed: [Journey],
  unidentified: [Sighting],
  setting: Setting,
) -> Pairing {
  proved require journeys.are_listed_by_bus(observed)
  proved require pairing.is_pairing_of(cheapest, observed, setting.scheduled)
  claim pairing.is_pairing_of(result, observed, setting.scheduled)

  var paired = cheapest

  // Each round fills more trips, or else leaves fewer blamed, so the rounds end.
  loop {
    inquiry = Inquiry(observed, paired, unidentified, setting)
    if not fill_missing(inquiry, edit paired) and not swap_blamed(inquiry, edit paired) {
      return paired
    }
  }
}

// Gives a missing trip the next trip's bus, if a spare one can take its place. Returns whether any
// trip was filled.
fn fill_missing(inquiry: Inquiry, edit paired: Pairing) -> Bool {
  proved require inquiry.has(paired)
  claim inquiry.has(paired)

  spares = spares_by_trip(paired)
  if spares.is_empty() { return false }

  var has_filled = false
  for (trip, next) in consecutive_trips(inquiry.scheduled) {
    if paired.runs[trip] is not none { continue }
    journey = paired.runs[next]?.journey else continue
    if paired.cost_of_offer(journey, trip) is none { continue }
    if verdicts.of_unseen(inquiry.scheduled[trip], inquiry.evidence) is not :missing(_) { continue }
    offered = spares.get(next) else continue
    spare = offered.filter(each => paired.trip_of[each.journey] is none).min_by(each => each.cost)
      else continue
    give(inquiry, trip, journey, edit paired)
    give(inquiry, next, spare.journey, edit paired)
    has_filled = true
  }

  has_filled
}

fn spares_by_trip(paired: Pairing) -> Map<Size, List<Spare>> {
  var spares = Map<Size, List<Spare>>()
  for journey, choices in paired.choices {
    if paired.trip_of[journey] is not none { continue }
    for offer in choices.offers {
      spares.get_or_insert(offer.trip, []).push(Spare { journey, cost: offer.cost })
    }
  }

  spares
}

// Each trip, with the next to start on its route and in its direction.
fn consecutive_trips(scheduled: [Trip]) -> List<(Size, Size)> {
  var pairs = List<(Size, Size)>(), latest = Map<Line, Size>()
  for next in List.filled_by(scheduled.size, at => at).sorted_by(at => scheduled[at].starts) {
    if latest.get(scheduled[next].line) is some(trip) { pairs.push((trip, next)) }
    latest[scheduled[next].line] = next
  }

  pairs
}

// Clears each turn or short start that swaps can, and returns whether there were any. The latest
// trip goes first, since a verdict depends on the bus's next trip.
fn swap_blamed(inquiry: Inquiry, edit paired: Pairing) -> Bool {
  proved require inquiry.has(paired)
  claim inquiry.has(paired)

  var has_swapped = false
  for trip in reverse 0..inquiry.scheduled.size {
    for swaps in 1..=most_swaps_for_one_trip {
      journey = paired.runs[trip]?.journey else break
      if blame(inquiry, journey, paired) is none { break }
      if clear(inquiry, [journey], swaps, edit paired) { has_swapped = true }
    }
  }

  has_swapped
}

// Makes up to `swaps_left` swaps, so that none of the `suspects` is blamed, nor any journey that's
// swapped or that wasn't blamed before. If that can't be done, it changes nothing and returns
// false.
fn clear(inquiry: Inquiry, suspects: [Size], swaps_left: Int, edit paired: Pairing) -> Bool {
  proved require inquiry.has(paired)
  claim inquiry.has(paired)

  blamed =
    suspects.first_where(journey => blame(inquiry, journey, paired) is not none) else return true
  if swaps_left == 0 { return false }

  // A journey isn't moved again to mend what its new trip alone gets it blamed for.
  rests_on_next = blame(inquiry, blamed, paired) == :next_trip_too
  if suspects.size > 1 and not rests_on_next { return false }

  var swaps = swaps_of(inquiry, blamed, paired)
  if rests_on_next { swaps += swaps_of(inquiry, blamed + 1, paired) }

  for swap in swaps.sorted_by(each => each.extra_cost) {
    // A bus's previous trip may seem cut short once its next is another one.
    previous = [swap.journey, swap.other]
      .filter_map(journey => Size.of(journey - 1))
      .filter(journey => blame(inquiry, journey, paired) is none)
    exchange(inquiry, swap, edit paired)
    involved = suspects + [swap.journey, swap.other] + previous
    if clear(inquiry, involved, swaps_left - 1, edit paired) { return true }

    exchange(inquiry, swap, edit paired)
  }

  false
}

// Returns none unless the journey fills a trip, and turned back on it or started it short.
fn blame(inquiry: Inquiry, journey: Size, paired: Pairing) -> Blame? {
  proved require inquiry.has(paired)

  shortfall = inquiry.shortfall(try paired.trip_of[journey], paired)
  if shortfall.short_start is not none { return Blame.own_trip }
  match try shortfall.turn {
    :never_reached(_) => Blame.own_trip
    :came_back(_) => Blame.next_trip_too
  }
}

// The swaps with other buses that passed a stop together with this one.
fn swaps_of(inquiry: Inquiry, journey: Size, paired: Pairing) -> List<Swap> {
  own = paired.trip_of[journey] else return []
  paired.choices[journey].offers.filter_map(offer => {
    other = try paired.runs[offer.trip]?.journey
    if not passed_together(inquiry.observed[journey], inquiry.observed[other]) { return none }
    cost = offer.cost + try paired.cost_of_offer(other, own)
    extra_cost = cost - paired.cost_of_filling(own) - paired.cost_of_filling(offer.trip)
    Swap { journey, other, extra_cost }
  })
}

fn passed_together(first: Journey, second: Journey) -> Bool {
  first.fleet != second.fleet and first.sightings.any(a => {
    second.sightings.any(b => a.stop == b.stop and (a.time - b.time).abs() <= longest_gap_together)
  })
}

fn exchange(inquiry: Inquiry, swap: Swap, edit paired: Pairing) {
  proved require inquiry.has(paired)
  claim inquiry.has(paired)

  (some(first), some(second)) = (paired.trip_of[swap.journey], paired.trip_of[swap.other])
    else panic("only journeys that fill trips are swapped")
  give(inquiry, second, swap.journey, edit paired)
  give(inquiry, first, swap.other, edit paired)
}

fn give(inquiry: Inquiry, trip: Size, journey: Size, edit paired: Pairing) {
  proved require inquiry.has(paired)
  claim inquiry.has(paired)

  Evidence { coverage, allowance, .. } = inquiry.evidence
  fit = pairing.best_fit(
    inquiry.observed[journey].sightings,
    inquiry.scheduled[trip],
    coverage,
    allowance,
  ) else panic("only a trip that fits is offered")
  paired.assign(trip, Run { journey, passes: fit.passes, cost: fit.cost })
}
