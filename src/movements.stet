// How the feed's bus trips, on any date, let a bus move between stops. That says where it can be
// seen next.
import ./clock { Seconds, Time }
import ./stops { StopId }
import ./trips { Call, Trip }

const longest_quick_return = 20 * clock.minute

// Stops that are due farther apart than this aren't put in the wrong order by a slow clock.
const longest_hop = 5 * clock.minute

pub data Movements {
  quick_returns: Set<StopId> = Set(),            // the stops that a bus can soon be back at
  backward_hops: Set<(StopId, StopId)> = Set(),  // close stops, in an order that no bus takes
  out_and_back: Set<Text> = Set(),               // the routes with a trip that passes a stop twice
}

// The trips need all of their calls, even arrivals at the `termini`, where no bus is noted.
pub fn Movements.new(all_trips: [Trip], termini: Set<StopId>) -> Movements {
  Movements {
    quick_returns: find_quick_returns(all_trips, termini),
    backward_hops: find_backward_hops(all_trips),
    out_and_back: find_out_and_back(all_trips, termini),
  }
}

// The shortest times between one stop and the ends of the trips that call there.
data Reach { from_start: Seconds, to_end: Seconds }

// Two sightings of a bus at such a stop may be two visits, where elsewhere they'd be one long wait.
fn find_quick_returns(all_trips: [Trip], termini: Set<StopId>) -> Set<StopId> {
  var found = Set<StopId>(), shortest = Map<StopId, Reach>()
  for trip in all_trips {
    var last_due = Map<StopId, Time>()
    for call in trip.expected_calls(termini) {
      if last_due.get(call.stop) is some(earlier) and call.due - earlier <= longest_quick_return {
        found.add(call.stop)
      }

      last_due[call.stop] = call.due

      here = Reach { from_start: call.due - trip.starts, to_end: trip.ends - call.due }
      edit reach = shortest.get_or_insert(call.stop, here)
      reach.from_start = min(reach.from_start, here.from_start)
      reach.to_end = min(reach.to_end, here.to_end)
    }
  }

  for stop, reach in shortest {
    if reach.to_end + reach.from_start <= longest_quick_return { found.add(stop) }
  }

  found
}

// The pairs of stops that some trip is due at in the opposite order, a short hop apart, and that no
// trip calls at in this order. An arrival at a terminus counts here.
fn find_backward_hops(all_trips: [Trip]) -> Set<(StopId, StopId)> {
  shapes = Set.of(all_trips.map(trip => {
    trip.calls.map(call => Call { stop: call.stop, due: call.due - trip.starts })
  }))

  var soon_after = Map<StopId, Set<StopId>>()
  for calls in shapes {
    for at, call in calls {
      edit later_stops = soon_after.get_or_insert(call.stop, Set())
      for later in calls[at + 1..] {
        if later.due - call.due > longest_hop { break }
        if later.stop != call.stop { later_stops.add(later.stop) }
      }
    }
  }

  for calls in shapes {
    var passed = Set<StopId>()
    for call in calls {
      edit later_stops = soon_after.get(call.stop) else panic("each call's stop was added")
      later_stops.retain(stop => not passed.has(stop))
      passed.add(call.stop)
    }
  }

  var hops = Set<(StopId, StopId)>()
  for stop, later_stops in soon_after {
    for later in later_stops { hops.add((later, stop)) }
  }

  hops
}

fn find_out_and_back(all_trips: [Trip], termini: Set<StopId>) -> Set<Text> {
  var routes = Set<Text>()
  for trip in all_trips {
    calls = trip.expected_calls(termini)
    if Set.of(calls.map(call => call.stop)).size < calls.size { routes.add(trip.line.route) }
  }

  routes
}
