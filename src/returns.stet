// Finds the stops that the timetable can soon bring a bus back to. Two sightings of a bus there may
// be two visits, where elsewhere they'd be one long wait.
import ./clock { Seconds, Time }
import ./stops { StopId }
import ./trips { Trip }

const longest_quick_return = 20 * clock.minute

// The shortest times between one stop and the ends of the trips that call there.
data Reach { from_start: Seconds, to_end: Seconds }

// The trips need all of their calls where a bus is expected to be seen, and no others.
pub fn quick(all_trips: [Trip]) -> Set<StopId> {
  var found = Set<StopId>(), shortest = Map<StopId, Reach>()
  for trip in all_trips {
    var last_due = Map<StopId, Time>()
    for call in trip.calls {
      if last_due.get(call.stop) is some(earlier) and call.due - earlier <= longest_quick_return {
        found.add(call.stop)
      }

      last_due[call.stop] = call.due

      here = Reach { from_start: call.due - trip.starts, to_end: trip.ends - call.due }
      edit reach = shortest.get_or_insert(call.stop, here)
      reach.from_start = min(reach.from_start, here.from_start)
      reach.to_end = min(reach.to_end, here.to_end)
    }
  }

  for stop, reach in shortest {
    if reach.to_end + reach.from_start <= longest_quick_return { found.add(stop) }
  }

  found
}
