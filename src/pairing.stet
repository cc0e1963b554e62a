// Decides which scheduled trip each journey was. Whole journeys are compared with whole trips, and
// never by their order at a stop, so buses are free to overtake each other.
import ./clock { Seconds, Time }
import ./coverage { Coverage }
import ./journeys { Journey }
import ./matching { Choices, Offer }
import ./stops { StopId }
import ./survey { Sighting }
import ./trips { Allowance, Trip }

// A pairing's cost is in seconds of lateness. Drivers wait rather than run early, so that's less
// likely than running late, and volunteers seldom overlook a bus.
const weight_of_running_early = 3
const cost_of_passing_unseen = 5 * clock.minute

// A bus at one of its trip's calls. The delay is negative if it was early.
pub data Pass { call: Size, stop: StopId, time: Time, delay: Seconds }

// How a trip was run. `journey` is a position in the list of journeys.
pub data Run { journey: Size, passes: List<Pass>, cost: Int }

pub type Pairing {
  pub readonly runs: List<Run?>,             // one for each trip
  pub readonly trip_of: List<Size?>,         // one for each journey
  pub readonly choices: List<Choices>,       // one for each journey
  pub readonly in_window: List<List<Size>>,  // for each journey, the trips whose window it was in
}
  // A journey fills at most one trip: the one that `trip_of` gives.
  claim every trip in 0..@runs.size {
    if @runs[trip] is some(run) {
      run.journey < @trip_of.size and @trip_of[run.journey] == trip
    }
  }
  // And it does fill that one.
  claim every journey in 0..@trip_of.size {
    if @trip_of[journey] is some(trip) { trip < @runs.size and @runs[trip]?.journey == journey }
  }

pub fn Pairing.cost_of_filling(self, trip: Size) -> Int {
  @runs[trip]?.cost else panic("the trip is filled")
}

// Returns none if the journey couldn't fill the trip.
pub fn Pairing.cost_of_offer(self, journey: Size, trip: Size) -> Int? {
  @choices[journey].offers.first_where(offer => offer.trip == trip)?.cost
}

// Whatever the trip or the run's journey was paired with before is left without a partner.
pub fn Pairing.assign(edit self, trip: Size, take run: Run) {
  if @trip_of[run.journey] is some(vacated) { @runs[vacated] = none }
  if @runs[trip] is some(rival) { @trip_of[rival.journey] = none }
  @trip_of[run.journey] = trip
  @runs[trip] = run
}

// The passes are all of the sightings, laid in order along the trip's calls.
pub spec fn is_laid_along(passes: [Pass], seen: [Sighting], trip: Trip) -> Bool {
  follows_trip(passes, trip)
    and passes.size == seen.size
    and every i, pass in passes { pass.stop == seen[i].stop and pass.time == seen[i].time }
}

pub spec fn follows_trip(passes: [Pass], trip: Trip) -> Bool {
  every i, pass in passes {
    pass.call < trip.calls.size
      and pass.stop == trip.calls[pass.call].stop
      and pass.delay == pass.time - trip.calls[pass.call].due
      and (i == 0 or passes[i - 1].call < pass.call)
  }
}

pub spec fn is_pairing_of(paired: Pairing, all_journeys: [Journey], trips: [Trip]) -> Bool {
  paired.runs.size == trips.size
    and paired.trip_of.size == all_journeys.size
    and every trip in 0..trips.size {
      if paired.runs[trip] is some(run) {
        is_laid_along(run.passes, all_journeys[run.journey].sightings, trips[trip])
      }
    }
}

pub data Fit { passes: List<Pass>, cost: Int }
data Due { time: Time, trip: Size }

// A journey whose first sighting is in `favored` gets that trip in preference to any that's as
// good.
pub fn pair(
  all_journeys: [Journey],
  trips: [Trip],
  coverage: [Coverage],
  allowance: Allowance,
  favored: Map<Sighting, Size> = Map(),
) -> Pairing {
  claim is_pairing_of(result, all_journeys, trips)

  due_at = due_by_stop(trips, coverage.size)
  in_window = all_journeys.map(journey => candidates(journey, due_at, allowance).keys())
  choices = List.filled_by(all_journeys.size, index => {
    journey = all_journeys[index]
    favorite = favored.get(journey.sightings[0])
    offers = in_window[index].filter_map(trip => {
      fit = try best_fit(journey.sightings, trips[trip], coverage, allowance)
      Offer { trip, cost: if favorite == trip { fit.cost - 1 } else { fit.cost } }
    })

    Choices { offers, cost_of_none: cost_of_none(journey, offers, allowance) }
  })

  chosen = matching.cheapest(choices, trips.size)
  var runs = List<Run?>.filled(trips.size, none)
  for journey, choice in chosen.trip_of {
    trip = choice else continue
    fit = best_fit(all_journeys[journey].sightings, trips[trip], coverage, allowance)
      else panic("only a trip that fits is offered")
    runs[trip] = Run { journey, passes: fit.passes, cost: fit.cost }
  }

  Pairing { runs, trip_of: chosen.trip_of, choices, in_window }
}

fn due_by_stop(trips: [Trip], stop_count: Size) -> List<List<Due>> {
  var due_at = List.filled(stop_count, List<Due>())
  for index, trip in trips {
    for call in trip.calls { due_at[call.stop].push(Due { time: call.due, trip: index }) }
  }

  for edit at_stop in due_at { at_stop.sort_by_int(due => due.time) }
  due_at
}

// The trips that have one of the journey's sightings in their window.
fn candidates(journey: Journey, due_at: [List<Due>], allowance: Allowance) -> Set<Size> {
  var found = Set<Size>()
  for sighting in journey.sightings {
    at_stop = due_at[sighting.stop]
    first = at_stop.partition_point(due => allowance.window(due.time).until < sighting.time)
    end = at_stop.partition_point(due => allowance.window(due.time).from <= sighting.time)
    for due in at_stop[first..end] { found.add(due.trip) }
  }

  found
}

// One sighting in its window is enough: a bus that sets out on time is still on its trip when
// traffic has made it very late.
pub fn best_fit(seen: [Sighting], trip: Trip, coverage: [Coverage], allowance: Allowance) -> Fit? {
  claim if result is some(fit) { is_laid_along(fit.passes, seen, trip) }

  if not seen.all(sighting => sighting.could_be_on(trip.line.route)) { return none }

  var best: Fit? = none
  for first in 0..trip.calls.size {
    for passes in layouts_from(first, seen, trip, coverage, allowance) {
      if not has_one_in_window(passes, allowance) { continue }
      cost = cost_of(passes, trip, coverage)
      if not (best is some(earlier) and earlier.cost <= cost) { best = Fit { passes, cost } }
    }
  }

  best
}

// The ways to lay the sightings along a trip, starting at its call number `first`.
fn layouts_from(
  first: Size,
  seen: [Sighting],
  trip: Trip,
  coverage: [Coverage],
  allowance: Allowance,
) -> List<List<Pass>> {
  claim every passes in result { is_laid_along(passes, seen, trip) }

  if trip.calls[first].stop != seen[0].stop { return [] }
  var layouts: List<List<Pass>> = [[pass_at(first, seen[0], trip)]]
  for next in 1..seen.size {
    // Each layout has all of the sightings so far.
    invariant every passes in layouts { is_laid_along(passes, seen[..next], trip) }

    layouts = extended(layouts, seen[next], trip, coverage, allowance)
  }

  layouts
}

fn pass_at(call: Size, sighting: Sighting, trip: Trip) -> Pass {
  delay = sighting.time - trip.calls[call].due
  Pass { call, stop: sighting.stop, time: sighting.time, delay }
}

fn has_one_in_window(passes: [Pass], allowance: Allowance) -> Bool {
  passes.any(pass => allowance.window(pass.time - pass.delay).has(pass.time))
}

spec fn adds_one(passes: [Pass], earlier: [Pass], sighting: Sighting, trip: Trip) -> Bool {
  passes.size == earlier.size + 1
    and (every i, pass in earlier { passes[i] == pass })
    and earlier.last() is some(last)
    and passes.last() is some(added)
    and last.call < added.call < trip.calls.size
    and trip.calls[added.call].stop == sighting.stop
    and added == pass_at(added.call, sighting, trip)
}

// Adds a sighting to ways of laying the earlier ones along a trip. There's more than one way only
// if the trip passes a stop twice. Of those that the next sighting can't tell apart, the cheapest
// is kept.
fn extended(
  layouts: [List<Pass>],
  sighting: Sighting,
  trip: Trip,
  coverage: [Coverage],
  allowance: Allowance,
) -> List<List<Pass>> {
  claim every passes in result {
    any earlier in layouts { adds_one(passes, earlier, sighting, trip) }
  }

  var longer = List<List<Pass>>()
  for earlier in layouts {
    last = earlier[earlier.size - 1]
    for index in last.call + 1..trip.calls.size {
      (from, to) = (trip.calls[last.call], trip.calls[index])
      if to.stop != sighting.stop { continue }
      if not journeys.is_in_reach(from, to, sighting.time - last.time, allowance) { continue }
      passes = earlier + [pass_at(index, sighting, trip)]
      rival = longer.find_where(other => {
        other[other.size - 1].call == index
          and has_one_in_window(other, allowance) == has_one_in_window(passes, allowance)
      })

      if rival is some(at) {
        if cost_of(passes, trip, coverage) < cost_of(longer[at], trip, coverage) {
          longer[at] = passes
        }
      } else {
        longer.push(passes)
      }
    }
  }

  longer
}

fn cost_of(passes: [Pass], trip: Trip, coverage: [Coverage]) -> Int {
  // Buses lose time as they go, so the first sighting says most about which trip a bus is on. To
  // charge for its whole delay at every stop would hand a slow bus to the trip behind.
  first_delay = passes[0].delay
  var cost = 0, previous_delay = first_delay
  for pass in passes {
    earliness = max(-min(first_delay, pass.delay), 0)
    cost += max(first_delay, 0) + earliness * weight_of_running_early
    cost += (pass.delay - previous_delay).abs()
    previous_delay = pass.delay
  }

  // Two late buses have the same total delay either way round. This gives the earlier trip to the
  // one that was seen first.
  cost += first_delay * first_delay / clock.hour

  // Where routes share a street, the stops that a bus wasn't seen at tell which route it wasn't on.
  for index, call in trip.calls {
    was_seen = passes.any(pass => pass.call == index)
    if not was_seen and coverage[call.stop].has(call.due + first_delay) {
      cost += cost_of_passing_unseen
    }
  }

  cost
}

// This is above every offer, so no journey is left over while a trip that it fits is empty. It
// isn't far above, or hours of punctual buses would each be moved along one trip so that an extra
// bus in the evening could hide a cancellation in the morning.
fn cost_of_none(journey: Journey, offers: [Offer], allowance: Allowance) -> Int {
  var cost = journey.sightings.size * (allowance.early + allowance.late) * clock.minute
  for offer in offers { cost = max(cost, offer.cost + 1) }
  cost
}
