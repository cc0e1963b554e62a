// Finds buses that came together when the timetable had them apart.
import ./clock { Time }
import ./pairing { Pass }
import ./stops { StopId }
import ./trips { Line, Minutes }

// A trip as it was seen.
pub data Bus { fleet: Str, line: read Line, passes: [Pass] }

// `other` is the other bus's fleet number.
pub data Bunch { other: Text, stop: StopId, time: Time }

data Passing { trip: Size, fleet: Str, time: Time, due: Time }

// `buses` has each trip's bus, if any. Returns, for each, where it was first seen within `gap` of
// another on its line that was due more than twice that far from it.
pub fn find(buses: [Bus?], gap: Minutes) -> List<Bunch?> {
  var by_stop = Map<(Line, StopId), List<Passing>>()
  for trip, filled in buses {
    bus = filled else continue
    for pass in bus.passes {
      passing = Passing { trip, fleet: bus.fleet, time: pass.time, due: pass.time - pass.delay }
      by_stop.get_or_insert((bus.line, pass.stop), []).push(passing)
    }
  }

  close = gap * clock.minute
  var bunches = List<Bunch?>.filled(buses.size, none)
  for (_, stop), unsorted in by_stop {
    passings = unsorted.sorted_by(passing => passing.time)
    for index, leader in passings {
      for follower in passings[index + 1..] {
        if follower.time - leader.time > close { break }
        if follower.trip == leader.trip or (follower.due - leader.due).abs() <= 2 * close {
          continue
        }

        keep_first(edit bunches[leader.trip], Bunch {
          other: follower.fleet,
          stop,
          time: leader.time,
        })

        keep_first(edit bunches[follower.trip], Bunch {
          other: leader.fleet,
          stop,
          time: follower.time,
        })
      }
    }
  }

  bunches
}

fn keep_first(edit known: Bunch?, bunch: Bunch) {
  if not (known is some(earlier) and earlier.time <= bunch.time) { known = bunch }
}
