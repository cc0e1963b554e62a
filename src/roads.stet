// What the feed's bus trips, on any date, say about where a bus can be seen next.
import ./clock
import ./stops { StopId }
import ./trips { Call, Trip }

// Stops that are due farther apart than this aren't put in the wrong order by a slow clock.
const longest_hop = 5 * clock.minute

pub data Roads {
  quick_returns: Set<StopId> = Set(),  // the stops that a bus can soon be back at
  backward_hops: Set<(StopId, StopId)> = Set(),
  out_and_back: Set<Text> = Set(),  // the routes with a trip that passes some stop twice
}

// The trips need all of their calls where a bus is expected to be seen, and no others.
pub fn find_out_and_back(all_trips: [Trip]) -> Set<Text> {
  var routes = Set<Text>()
  for trip in all_trips {
    if Set.of(trip.calls.map(call => call.stop)).size < trip.calls.size {
      routes.add(trip.line.route)
    }
  }

  routes
}

// The pairs of stops that some trip is due at in the opposite order, a short hop apart, and that no
// trip calls at in this order. The trips need their arrivals too, even where others start.
pub fn find_backward_hops(all_trips: [Trip]) -> Set<(StopId, StopId)> {
  shapes = Set.of(all_trips.map(trip => {
    trip.calls.map(call => Call { stop: call.stop, due: call.due - trip.starts })
  }))

  var soon_after = Map<StopId, Set<StopId>>()
  for calls in shapes {
    for at, call in calls {
      edit later_stops = soon_after.get_or_insert(call.stop, Set())
      for later in calls[at + 1..] {
        if later.due - call.due > longest_hop { break }
        if later.stop != call.stop { later_stops.add(later.stop) }
      }
    }
  }

  for calls in shapes {
    var passed = Set<StopId>()
    for call in calls {
      edit later_stops = soon_after.get(call.stop) else panic("each call's stop was added")
      later_stops.retain(stop => not passed.has(stop))
      passed.add(call.stop)
    }
  }

  var hops = Set<(StopId, StopId)>()
  for stop, later_stops in soon_after {
    for later in later_stops { hops.add((later, stop)) }
  }

  hops
}
