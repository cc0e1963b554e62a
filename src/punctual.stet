// Cuts the sightings of buses that kept exactly to the timetable into the trips that they ran.
//
// Where a route passes a stop twice, a bus's way back and its next way out look like one journey.
// Once one is chained so, the rest of its day is out of step, and those journeys hold the trips
// that other buses ran. No single cut helps then, so these buses are all cut again together.
import ./clock { Time }
import ./journeys { Journey }
import ./pairing { Pairing }
import ./setting { Setting }
import ./stops { StopId }
import ./survey { Sighting }
import ./trips { Trip }

// Buses that still want the same trip after this many tries are left as they were.
const most_rounds = 100

// A bus's sightings, up to a gap that's longer than any trip. `had` has the first of each journey
// that they were chained into, with the trip that it was given.
data Outing { sightings: List<Sighting> = [], had: List<(Sighting, Size?)> = [] }

fn Outing.trips(self) -> List<Size> { @had.filter_map(((_, trip)) => trip) }

// A trip that's run exactly, by an outing's sightings from number `start` to just before `end`.
data Leg { trip: Size, start: Size, end: Size, is_new: Bool }

// `options` has the legs that could begin at each sighting. `legs` are the chosen ones, which take
// in every sighting, or else there are none.
data Itinerary { outing: Outing, options: List<List<Leg>>, legs: List<Leg> = [] }

// The cheapest way on from a leg to the outing's end. `next` is a position in the ways from there.
// It costs the demand for its trips, and then how many of them the bus didn't have.
data Way { leg: Leg, next: Size?, cost: (Int, Int) }

// `firsts` begin all of the journeys, and `trips` has those that begin a trip that was run exactly.
pub data Recut { firsts: Set<Sighting>, trips: Map<Sighting, Size> }

// Returns none if the punctual buses already have their journeys and trips.
pub fn recut(observed: [Journey], paired: Pairing, setting: Setting) -> Recut? {
  outings = outings_near_out_and_back(observed, paired, setting)
  if outings.is_empty() { return none }

  itineraries = whole_itineraries(outings, paired, setting)
  had = Map.of_pairs(itineraries.flat_map(itinerary => itinerary.outing.had))
  trips = Map.of_pairs(itineraries.flat_map(itinerary => {
    itinerary.legs.map(leg => (itinerary.outing.sightings[leg.start], leg.trip))
  }))

  if had.size == trips.size and trips.all((first, trip) => had.get(first) == some(some(trip))) {
    return none
  }

  others = observed.map(journey => journey.sightings[0]).filter(first => not had.has(first))
  Recut { firsts: Set.of(others + trips.keys()), trips }
}

// The outings with a sighting at a stop of a route that passes some stop twice.
fn outings_near_out_and_back(
  observed: [Journey],
  paired: Pairing,
  setting: Setting,
) -> List<Outing> {
  var served = Set<StopId>(), longest = 0
  for trip in setting.scheduled {
    longest = max(longest, trip.ends - trip.starts)
    if not setting.movements.out_and_back.has(trip.line.route) { continue }
    for call in trip.calls { served.add(call.stop) }
  }

  if served.is_empty() { return [] }

  var outings = List<Outing>()
  for at, journey in observed {
    first = journey.sightings[0]
    goes_on = outings.last()?.sightings.last() is some(last)
      and last.fleet == first.fleet
      and first.time - last.time <= longest
    if not goes_on { outings.push(Outing {}) }
    edit outing = outings[outings.size - 1]
    outing.sightings.extend(journey.sightings)
    outing.had.push((first, paired.trip_of[at]))
  }

  outings.filter(outing => outing.sightings.any(seen => served.has(seen.stop)))
}

// Finds legs for as many of the outings as it can, without taking a trip from any other journey.
fn whole_itineraries(
  take outings: List<Outing>,
  paired: Pairing,
  setting: Setting,
) -> List<Itinerary> {
  var due_at = Map<(StopId, Time), List<Size>>()
  for position, trip in setting.scheduled {
    for call in trip.calls {
      due_at.get_or_insert((call.stop, call.due), []).push_unique(position)
    }
  }

  // An outing that gets no legs keeps the trips that it has, which may rule out others.
  var left = outings
  loop {
    var is_free = paired.runs.map(filled => filled is none)
    for trip in left.flat_map(outing => outing.trips()) { is_free[trip] = true }
    var itineraries = left.map(outing => {
      Itinerary { outing, options: possible_legs(outing, due_at, is_free, setting) }
    })

    choose_legs(edit itineraries, setting.scheduled)
    whole = itineraries.filter(itinerary => not itinerary.legs.is_empty())
    if whole.size == left.size { return whole }
    left = whole.map(itinerary => itinerary.outing)
  }
}

// For each sighting, the legs that could begin there.
fn possible_legs(
  outing: Outing,
  due_at: Map<(StopId, Time), List<Size>>,
  is_free: [Bool],
  setting: Setting,
) -> List<List<Leg>> {
  (seen, had) = (outing.sightings, Set.of(outing.trips()))
  List.filled_by(seen.size, start => {
    due = due_at.get((seen[start].stop, seen[start].time)) else return []
    due.filter(trip => is_free[trip]).filter_map(trip => {
      count = try exact_passes(seen[start..], setting.scheduled[trip], setting)
      Leg { trip, start, end: start + count, is_new: not had.has(trip) }
    })
  })
}

// How many of the sightings, from the first, are of a bus at the trip's calls just when it was due.
// It's none if there are none, or if they leave out a call that was watched.
fn exact_passes(seen: [Sighting], trip: Trip, setting: Setting) -> Size? {
  var count = 0
  for call in trip.calls {
    if seen.get(count) is some(next)
        and (next.stop, next.time) == (call.stop, call.due)
        and next.could_be_on(trip.line.route) {
      count += 1
    } else if setting.coverage[call.stop].has(call.due) {
      return none
    }
  }

  if count == 0 { none } else { count }
}

// Buses that are at a stop in the same second can want the same trip, and which should have it may
// only show hours later. So each in turn takes the legs that are least in demand, and a trip gets
// dearer each time that it's fought over, until no trip is shared.
fn choose_legs(edit itineraries: List<Itinerary>, scheduled: [Trip]) {
  var takers = List.filled(scheduled.size, 0), fights = List.filled(scheduled.size, 0)
  for round in 0..most_rounds {
    for edit itinerary in itineraries {
      if round > 0 and itinerary.legs.all(leg => takers[leg.trip] == 1) { continue }
      for leg in itinerary.legs {
        if takers[leg.trip] > 1 { fights[leg.trip] += 1 }
        takers[leg.trip] -= 1
      }

      itinerary.legs =
        cheapest_legs(itinerary.options, scheduled, trip => takers[trip] + fights[trip])
      for leg in itinerary.legs { takers[leg.trip] += 1 }
    }

    if takers.all(count => count <= 1) { return }
  }

  for edit itinerary in itineraries {
    if itinerary.legs.any(leg => takers[leg.trip] > 1) { itinerary.legs = [] }
  }
}

// Each leg's trip ends before the next one's starts. There are no legs if that can't be done.
fn cheapest_legs(options: [List<Leg>], scheduled: [Trip], demand: fn(Size) -> Int) -> List<Leg> {
  var ways = List.filled(options.size, List<Way>())
  for start, here in reverse options {
    for leg in here {
      var way = Way { leg, next: none, cost: (demand(leg.trip), if leg.is_new { 1 } else { 0 }) }
      if ways.get(leg.end) is some(onward) {
        ends = scheduled[leg.trip].ends
        in_time = onward.filter(
          each => each.leg.trip != leg.trip and ends <= scheduled[each.leg.trip].starts
        )
        next = in_time.min_by(each => each.cost) else continue
        way.next = onward.find(next)
        way.cost = (way.cost.0 + next.cost.0, way.cost.1 + next.cost.1)
      }

      ways[start].push(way)
    }
  }

  var legs = List<Leg>(), start = 0, choice = ways[0].find_min_by(way => way.cost)
  while choice is some(at) {
    way = ways[start][at]
    legs.push(way.leg)
    (start, choice) = (way.leg.end, way.next)
  }

  legs
}
