// Gathers the evidence that a pairing leaves, and asks of it what each bus left out of its trip.
// Amending a pairing and judging the final one both go by this.
part proofs/inquiry

import ./journeys { Journey }
import ./pairing { Pairing }
import ./setting { Setting }
import ./survey { Sighting }
import ./trips { Trip }
import ./verdicts { Evidence, Running, Sequel, Shortfall }

// All that a verdict depends on, apart from which journey fills which trip. It has to be made again
// once other journeys are left unpaired, but not when buses only swap trips.
pub data Inquiry {
  observed: [Journey],
  scheduled: [Trip],
  unpaired: List<Journey>,
  evidence: Evidence,
}

pub fn Inquiry.new(
  observed: [Journey],
  paired: Pairing,
  unidentified: [Sighting],
  setting: Setting,
) -> Inquiry {
  from observed, setting
  proved require paired.trip_of.size == observed.size

  Setting { scheduled, coverage, allowance, .. } = setting
  unpaired = unpaired_journeys(observed, paired)
  strays = strays_by_stop(unidentified, unpaired, coverage.size)
  evidence = Evidence { coverage: copy coverage, strays, allowance }
  Inquiry { observed, scheduled, unpaired, evidence }
}

// The pairing is of the inquiry's own journeys and trips.
pub spec fn Inquiry.has(self, paired: Pairing) -> Bool {
  journeys.are_listed_by_bus(@observed) and pairing.is_pairing_of(paired, @observed, @scheduled)
}

fn unpaired_journeys(observed: [Journey], paired: Pairing) -> List<Journey> {
  proved require paired.trip_of.size == observed.size
  claim are_unpaired(result, observed, paired)

  var unpaired = List<Journey>()
  for index, journey in observed {
    if paired.trip_of[index] is none { unpaired.push(journey) }
  }

  unpaired
}

fn strays_by_stop(
  unidentified: [Sighting],
  unpaired: [Journey],
  stop_count: Size,
) -> List<List<Sighting>> {
  claim are_strays(result, unidentified, unpaired)

  all_strays = unidentified + unpaired.flat_map(journey => journey.sightings)
  var strays = List.filled(stop_count, List<Sighting>())
  for at, stray in all_strays {
    invariant every i in 0..at { is_filed(all_strays[i], strays) }
    invariant every stop, at_stop in strays {
      every each in at_stop { each.stop == stop and all_strays.has(each) }
    }

    strays[stray.stop].push(stray)
  }

  strays
}

// What the bus that fills the scheduled trip at `position` left out of it.
pub fn Inquiry.shortfall(self, position: Size, paired: Pairing) -> Shortfall {
  proved require @has(paired)

  run = paired.runs[position] else panic("the trip is filled")
  (trip, fleet) = (@scheduled[position], @observed[run.journey].fleet)
  sequel = @sequel_of(run.journey, trip, paired)
  Shortfall {
    short_start: verdicts.short_start(trip, run.passes[0], @evidence),
    turn: verdicts.turn(trip, fleet, run.passes[run.passes.size - 1], sequel, @evidence),
  }
}

fn Inquiry.sequel_of(self, journey: Size, trip: Trip, paired: Pairing) -> Sequel? {
  proved require journey < @observed.size and @has(paired)

  // There's a sequel if the bus was seen again, and it's the very next sighting of that bus.
  claim every later in @observed {
    if is_later_journey(later, @observed[journey]) {
      result is some(sequel) and sequel.sighting.time <= begins(later)
    }
  }

  claim if result is some(sequel) {
    is_later_journey(@observed[journey + 1], @observed[journey])
      and sequel.sighting == @observed[journey + 1].sightings[0]
      and is_running(sequel.running, journey + 1, trip.line.route, paired, @scheduled)
  }

  next = try @observed.get(journey + 1)
  if next.fleet != @observed[journey].fleet { return none }
  sighting = next.sightings[0]
  index = paired.trip_of[journey + 1] else return Sequel { sighting, running: :no_trip }
  next_trip = @scheduled[index]
  if next_trip.line.route != trip.line.route { return Sequel { sighting, running: :other_route } }
  run = paired.runs[index] else panic("a trip that has a journey has a run")
  into_trip = next_trip.calls[run.passes[0].call].due - next_trip.starts
  Sequel { sighting, running: :same_route(into_trip) }
}
