// Chains each bus's sightings into journeys: runs along one route, in one direction.
import ./clock { Seconds }
import ./stops { StopId }
import ./survey { Sighting }
import ./tracks { Track }
import ./trips { Allowance, Call, Trip }

pub data Journey { fleet: Text, sightings: List<Sighting> }

// One trip for each different set of stops and running times, listed under each of its stops.
pub type Courses { by_stop: Map<StopId, List<Trip>> }

pub fn Courses.new(trips: [Trip]) -> Courses {
  var by_stop = Map<StopId, List<Trip>>(), known = Set<(Text, List<(StopId, Seconds)>)>()
  for trip in trips {
    shape = (trip.line.route, trip.calls.map(call => (call.stop, call.due - trip.calls[0].due)))
    if known.has(shape) { continue }
    known.add(shape)
    for call in trip.calls { by_stop.get_or_insert(call.stop, []).push(trip) }
  }

  Courses { by_stop }
}

// Whether one run along some route, at any time of day, could explain all of the sightings.
fn Courses.allow(self, sightings: [Sighting], allowance: Allowance) -> Bool {
  trips = @by_stop.get(sightings[0].stop) else return false
  trips.any(trip => {
    any first in 0..trip.calls.size { lie_along(sightings, trip, first, allowance) }
  })
}

// Whether the sightings can be laid along a trip, starting at its call number `first`. Calls may be
// skipped, since nobody may have been watching there.
fn lie_along(sightings: [Sighting], trip: Trip, first: Size, allowance: Allowance) -> Bool {
  if trip.calls[first].stop != sightings[0].stop { return false }
  if not sightings.all(sighting => sighting.could_be_on(trip.line.route)) { return false }

  // The earliest call that will do leaves the most room for the sightings after it.
  var previous = first
  for index in 1..sightings.size {
    elapsed = sightings[index].time - sightings[index - 1].time
    skipped = trip.calls[previous + 1..].find_where(call => {
      call.stop == sightings[index].stop
        and is_in_reach(trip.calls[previous], call, elapsed, allowance)
    }) else return false

    previous += 1 + skipped
  }

  true
}

// A bus that loses more than a window's width between two stops has probably been round again.
pub fn is_in_reach(from: Call, to: Call, elapsed: Seconds, allowance: Allowance) -> Bool {
  elapsed <= to.due - from.due + (allowance.early + allowance.late) * clock.minute
}

pub spec fn is_before(earlier: Journey, later: Journey) -> Bool {
  every a in earlier.sightings {
    every b in later.sightings { a.time < b.time }
  }
}

// Each bus's journeys are listed together, and all of its sightings are in order of time.
pub spec fn are_listed_by_bus(journeys: [Journey]) -> Bool {
  every j, journey in journeys {
    journey.sightings.size > 0
      and tracks.is_in_strict_order(journey.sightings)
      and every i in 0..j {
        if journeys[i].fleet == journey.fleet {
          journeys[i + 1].fleet == journey.fleet and is_before(journeys[i], journey)
        }
      }
  }
}

pub spec fn is_part_of(journey: Journey, track: Track) -> Bool {
  journey.fleet == track.fleet and every seen in journey.sightings { track.sightings.has(seen) }
}

pub spec fn is_in_one_of(journeys: [Journey], sighting: Sighting) -> Bool {
  any journey in journeys { journey.sightings.has(sighting) }
}

// The journeys have all of the buses' sightings, and no others.
pub spec fn are_chained_from(journeys: [Journey], buses: [Track]) -> Bool {
  are_listed_by_bus(journeys)
    and (every journey in journeys {
      any track in buses { is_part_of(journey, track) }
    })
    and every track in buses {
      every seen in track.sightings { is_in_one_of(journeys, seen) }
    }
}

// Each sighting in `cuts` begins a journey.
pub fn chain_all(
  buses: [Track],
  courses: Courses,
  cuts: Set<Sighting>,
  allowance: Allowance,
) -> List<Journey> {
  proved require tracks.are_different_buses(buses)
  claim are_chained_from(result, buses)

  var journeys = List<Journey>()
  for track in buses { journeys.append(chain(track, courses, cuts, allowance)) }

  journeys
}

// Cuts a track into journeys, making each as long as it can be.
fn chain(
  track: Track,
  courses: Courses,
  cuts: Set<Sighting>,
  allowance: Allowance,
) -> List<Journey> {
  // Each sighting is in exactly one journey, and one journey ends before the next begins.
  claim result.flat_map(journey => journey.sightings) == track.sightings
  claim tracks.is_in_strict_order(result.flat_map(journey => journey.sightings))
  claim are_listed_by_bus(result)
  claim every journey in result { is_part_of(journey, track) }
  claim every sighting in track.sightings { is_in_one_of(result, sighting) }

  seen = track.sightings
  var journeys = List<Journey>(), start = 0
  while start < seen.size {
    invariant every journey in journeys { is_part_of(journey, track) }

    var end = start + 1
    while end < seen.size
        and not cuts.has(seen[end])
        and courses.allow(seen[start..end + 1], allowance) {
      end += 1
    }

    journeys.push(Journey { fleet: track.fleet, sightings: seen[start..end] })

    start = end
  }

  journeys
}
