// Cuts a journey where its bus finished one trip and began another.
//
// Sightings on two trips can lie along one route, as when a short trip turns at a stop that longer
// ones pass. Only the pairing shows that: the journey fits badly or not at all, while trips that
// its parts would fit are free. Journeys are tried one at a time, so the best cuts can be missed.
import ./clock { Seconds }
import ./journeys { Courses, Journey }
import ./pairing { Pairing, Pass }
import ./setting { Setting }
import ./survey { Sighting }
import ./tracks { Track }
import ./trips { Allowance, Call, Trip }
import ./verdicts

const meters_per_second_between_trips = 8  // about 30 km/h, in a straight line

// One way to explain a journey's sightings, or the first few of them, as trips in turn. `cuts` has
// the first sighting on each trip but the first, and `last` is on the last trip.
data Reading { trips: List<Size>, cuts: List<Sighting>, last: Pass, cost: Int }

fn Reading.last_trip(self) -> Size { @trips[@trips.size - 1] }

// A journey that should be cut may have taken another bus's trip. A handover gives it to that bus,
// and frees the trip that the bus had.
data Handover { freed: Size, extra_cost: Int }

// A trip that part of a journey may fill. If it's for the bus's next journey, that's the `rest`,
// which this journey's last part would join.
data Opening { trip: Size, rest: List<Sighting> = [], extra_cost: Int = 0 }

// Chains and pairs the sightings again after each round of cuts. The rounds end, since a cut is
// made at most once and undone at most once.
pub fn cut_in_rounds(
  buses: [Track],
  courses: Courses,
  setting: Setting,
) -> (List<Journey>, Pairing) {
  proved require tracks.are_different_buses(buses)
  claim journeys.are_chained_from(result.0, buses)
  claim pairing.is_pairing_of(result.1, result.0, setting.scheduled)

  Setting { scheduled, coverage, allowance, .. } = setting
  var cuts = Set<Sighting>(), undone = Set<Sighting>()
  loop {
    observed = journeys.chain_all(buses, courses, cuts, allowance)
    paired = pairing.pair(observed, scheduled, coverage, allowance)
    more = find_cuts(observed, paired, undone, setting)
    if more.is_empty() {
      undone.extend(harmful_cuts(observed, paired, cuts, setting))
      if not cuts.has_any(undone) { return (observed, paired) }
      cuts = cuts.difference(undone)
    } else {
      cuts.extend(more)
    }
  }
}

fn find_cuts(
  observed: [Journey],
  paired: Pairing,
  undone: Set<Sighting>,
  setting: Setting,
) -> List<Sighting> {
  handovers = handovers_by_trip(paired)
  var readings = List<(Size, Reading)>()
  for journey in 0..observed.size {
    reading = better_reading(journey, observed, paired, handovers, setting) else continue
    if not reading.cuts.any(cut => undone.has(cut)) { readings.push((journey, reading)) }
  }

  // The best readings go first. A journey waits for the next round if one of those takes a trip
  // that it wants, or gives up one that it would fit without a cut.
  var cuts = List<Sighting>(), taken = Set<Size>(), given_up = Set<Size>()
  for (journey, reading) in readings.sorted_by(((_, each)) => each.cost) {
    if reading.trips.any(trip => taken.has(trip)) { continue }
    offers = paired.choices[journey].offers
    if offers.any(offer => given_up.has(offer.trip) and offer.cost <= reading.cost) { continue }
    cuts.extend(reading.cuts)
    taken.extend(reading.trips)
    if paired.trip_of[journey] is some(trip) { given_up.add(trip) }
  }

  cuts
}

// The pairing may not give a journey's parts the trips that it was cut for. The first part could
// then seem never to have reached the very stop where the second begins.
fn harmful_cuts(
  observed: [Journey],
  paired: Pairing,
  cuts: Set<Sighting>,
  setting: Setting,
) -> List<Sighting> {
  var harmful = List<Sighting>()
  for trip, filled in paired.runs {
    run = filled else continue
    next = observed.get(run.journey + 1)?.sightings.first() else continue
    if not cuts.has(next) { continue }
    last = run.passes[run.passes.size - 1]
    there = setting.scheduled[trip].calls[last.call + 1..].filter(call => call.stop == next.stop)
    if would_be_seen(there, last.delay, setting) { harmful.push(next) }
  }

  harmful
}

// For each trip that's filled, the handovers that cost no more than its own journey does. One of
// them is to leave things as they are.
fn handovers_by_trip(paired: Pairing) -> List<List<Handover>> {
  var handovers = List.filled(paired.runs.size, List<Handover>())
  for freed, filled in paired.runs {
    run = filled else continue
    for offer in paired.choices[run.journey].offers {
      // A gain isn't counted, since it may be that the other bus is the one to cut.
      extra_cost = max(offer.cost - run.cost, 0)
      if paired.runs[offer.trip] is some(other) and extra_cost <= other.cost {
        handovers[offer.trip].push(Handover { freed, extra_cost })
      }
    }
  }

  handovers
}

// Returns the best way to cut a journey, if it beats the pairing that the journey has.
fn better_reading(
  journey: Size,
  observed: [Journey],
  paired: Pairing,
  handovers: [List<Handover>],
  setting: Setting,
) -> Reading? {
  seen = observed[journey].sightings
  near = paired.in_window[journey].filter(trip => is_near(seen, setting.scheduled[trip]))
  var open = openings(journey, near, observed, paired, handovers)
  own = paired.trip_of[journey] else return best_reading(seen, open, setting)

  var best: Reading? = none, cost_to_beat = paired.cost_of_filling(own)
  for handover in handovers[own] {
    if handover.freed != own and not near.has(handover.freed) { continue }
    open.push(Opening { trip: handover.freed })
    if best_reading(seen, open, setting) is some(reading)
        and reading.cost + handover.extra_cost < cost_to_beat {
      cost_to_beat = reading.cost + handover.extra_cost
      best = Reading { ..reading, cost: cost_to_beat }
    }

    _ = open.pop()
  }

  best
}

// Only a trip in the usual window is a reason to cut, however wide the options make it.
fn is_near(seen: [Sighting], trip: Trip) -> Bool {
  trip.calls.any(call => {
    window = Allowance {}.window(call.due)
    seen.any(sighting => sighting.stop == call.stop and window.has(sighting.time))
  })
}

// The trips that are empty, and those that the bus's next journey has or could get by a handover.
fn openings(
  journey: Size,
  near: [Size],
  observed: [Journey],
  paired: Pairing,
  handovers: [List<Handover>],
) -> List<Opening> {
  empty = near.filter(trip => paired.runs[trip] is none).map(trip => Opening { trip })

  next = observed.get(journey + 1) else return empty
  if next.fleet != observed[journey].fleet { return empty }
  next_trip = paired.trip_of[journey + 1] else return empty
  empty
    + handovers[next_trip].filter(handover => near.has(handover.freed)).map(handover => Opening {
      trip: handover.freed,
      rest: next.sightings,
      extra_cost: handover.extra_cost - paired.cost_of_filling(next_trip),
    })
}

// Returns none unless the best reading has a cut.
fn best_reading(seen: [Sighting], open: [Opening], setting: Setting) -> Reading? {
  if not open.any(first => open.any(second => can_run_in_turn(first.trip, second.trip, setting))) {
    return none
  }

  // For each number of sightings, the best reading of that many that ends on each trip. One that
  // stops short has to let the bus finish that trip unseen.
  var readings: List<List<Reading>> = [[]]
  for end in 1..=seen.size {
    here = open.filter_map(opening => {
      if end == seen.size {
        return reading_that_ends_on(opening, seen, readings, setting)
      }

      if not opening.rest.is_empty() { return none }
      reading = try reading_that_ends_on(opening, seen[..end], readings, setting)
      ahead = setting.scheduled[opening.trip].calls[reading.last.call + 1..]
      if would_be_seen(ahead, reading.last.delay, setting) { none } else { reading }
    })

    readings.push(here)
  }

  best = try readings[seen.size].min_by(reading => reading.cost)
  if best.cuts.is_empty() { none } else { best }
}

// `shorter` has the readings of each smaller number of the sightings.
fn reading_that_ends_on(
  opening: Opening,
  seen: [Sighting],
  shorter: [List<Reading>],
  setting: Setting,
) -> Reading? {
  Setting { scheduled, coverage, allowance, .. } = setting
  (trip, with_rest) = (opening.trip, seen + opening.rest)
  var options = List<Reading>()
  for start in 0..seen.size {
    before = shorter[start].filter(each => can_run_in_turn(each.last_trip(), trip, setting))
    if start > 0 and before.is_empty() { continue }
    fit = pairing.best_fit(with_rest[start..], scheduled[trip], coverage, allowance) else continue
    (last, cost) = (fit.passes[fit.passes.size - 1], fit.cost + opening.extra_cost)
    if start == 0 {
      options.push(Reading { trips: [trip], cuts: [], last, cost })
    }

    for so_far in before {
      if not can_join_unseen(so_far, trip, fit.passes[0], setting) { continue }
      options.push(Reading {
        trips: so_far.trips + [trip],
        cuts: so_far.cuts + [seen[start]],
        last,
        cost: so_far.cost + cost,
      })
    }
  }

  options.min_by(reading => reading.cost)
}

// Whether the timetable lets one bus run both trips.
fn can_run_in_turn(first: Size, second: Size, setting: Setting) -> Bool {
  (earlier, later) = (setting.scheduled[first], setting.scheduled[second])
  if first == second or later.starts < earlier.ends { return false }
  meters = setting.stops.meters_between(earlier.destination, later.origin) else return false
  later.starts - earlier.ends + clock.slack >= meters / meters_per_second_between_trips
}

// Whether the bus had time to finish its last trip and reach `first` on the next, and nobody would
// have seen it sooner on that one.
fn can_join_unseen(so_far: Reading, next: Size, first: Pass, setting: Setting) -> Bool {
  (earlier, later) = (setting.scheduled[so_far.last_trip()], setting.scheduled[next])
  into_trip = later.calls[first.call].due - later.starts
  not verdicts.is_back_too_soon(first.time, into_trip, earlier, so_far.last)
    and not would_be_seen(later.calls[..first.call], first.delay, setting)
}

fn would_be_seen(calls: [Call], delay: Seconds, setting: Setting) -> Bool {
  calls.any(call => setting.coverage[call.stop].has(call.due + delay))
}
