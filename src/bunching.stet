// Finds buses that came together when the timetable had them apart.
import ./clock { Time }
import ./pairing { Pass }
import ./stops { StopId }
import ./trips { Line, Minutes }

// A trip as it was seen.
pub data Bus { fleet: Str, line: read Line, passes: [Pass] }

// `other` is the other bus's fleet number.
pub data Bunch { other: Text, stop: StopId, time: Time }

data Passing { trip: Size, time: Time, due: Time }

// `buses` has each trip's bus, if any. Returns, for each, where it was first seen within `gap` of
// another on its line that was due more than twice that far from it.
pub fn find(buses: [Bus?], gap: Minutes) -> List<Bunch?> {
  close = gap * clock.minute
  var bunches = List<Bunch?>.filled(buses.size, none)
  for (_, stop), unsorted in passings_by_stop(buses) {
    passings = unsorted.sorted_by(passing => passing.time)
    for index, leader in passings {
      for follower in passings[index + 1..] {
        if follower.time - leader.time > close { break }
        if follower.trip == leader.trip { continue }
        if (follower.due - leader.due).abs() <= 2 * close { continue }
        for (own, beside) in [(leader, follower), (follower, leader)] {
          if bunches[own.trip] is some(earlier) and earlier.time <= own.time { continue }
          other = buses[beside.trip]?.fleet else panic("only a bus that was seen passes a stop")
          bunches[own.trip] = Bunch { other, stop, time: own.time }
        }
      }
    }
  }

  bunches
}

fn passings_by_stop(buses: [Bus?]) -> Map<(Line, StopId), List<Passing>> {
  var by_stop = Map<(Line, StopId), List<Passing>>()
  for trip, filled in buses {
    bus = filled else continue
    for pass in bus.passes {
      passing = Passing { trip, time: pass.time, due: pass.time - pass.delay }
      by_stop.get_or_insert((bus.line, pass.stop), []).push(passing)
    }
  }

  by_stop
}
