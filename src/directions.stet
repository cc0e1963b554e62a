// Works out which way a trip goes when the feed gives it no direction_id.
import ./stops { StopId }
import ./trips { Trip }

// Each such trip is compared with the one on its route that has the most calls, or the first of
// those. So the trips have to be in the order of trips.txt, and still have their last calls.
pub fn infer(edit all_trips: [Trip]) {
  by_route = List
    .filled_by(all_trips.size, index => index)
    .filter(index => all_trips[index].line.direction.is_empty())
    .group_by(index => all_trips[index].line.route)
  for _, indexes in by_route {
    longest = indexes.min_by(index => (-all_trips[index].calls.size, index))
      else panic("a group has a trip")
    numbers = number_stops(all_trips[longest])
    for index in indexes {
      all_trips[index].line.is_opposite =
        index != longest and mostly_falls(all_trips[index], numbers)
    }
  }
}

// A stop's number is the position of the trip's first call there.
fn number_stops(trip: Trip) -> Map<StopId, Size> {
  var numbers = Map<StopId, Size>()
  for position, call in trip.calls {
    if not numbers.has(call.stop) { numbers[call.stop] = position }
  }

  numbers
}

fn mostly_falls(trip: Trip, numbers: Map<StopId, Size>) -> Bool {
  passed = trip.calls.filter_map(call => numbers.get(call.stop))
  var falls = 0, rises = 0
  for at in 1..passed.size {
    if passed[at] < passed[at - 1] { falls += 1 }
    if passed[at] > passed[at - 1] { rises += 1 }
  }

  falls > rises
}
