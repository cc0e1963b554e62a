// Finds buses that came together when the timetable had them apart.
import ./clock { Time }
import ./pairing { Pass }
import ./stops { StopId }
import ./trips { Line, Minutes }

// A trip as it was seen. One that no journey fills has no passes.
pub data Bus { line: read Line, passes: [Pass] }

// `other` is a position in the list of buses.
pub data Bunch { other: Size, stop: StopId, time: Time }

data Passing { bus: Size, time: Time, due: Time }

// Returns, for each bus, where it was first seen within `gap` of another on its line that was due
// more than twice that far from it.
pub fn find(buses: [Bus], gap: Minutes) -> List<Bunch?> {
  var by_stop = Map<(Line, StopId), List<Passing>>()
  for index, bus in buses {
    for pass in bus.passes {
      passing = Passing { bus: index, time: pass.time, due: pass.time - pass.delay }
      by_stop.get_or_insert((bus.line, pass.stop), []).push(passing)
    }
  }

  close = gap * clock.minute
  var bunches = List<Bunch?>.filled(buses.size, none)
  for (_, stop), unsorted in by_stop {
    passings = unsorted.sorted_by(passing => passing.time)
    for index, leader in passings {
      for follower in passings[index + 1..] {
        if follower.time - leader.time > close { break }
        if follower.bus == leader.bus or (follower.due - leader.due).abs() <= 2 * close { continue }
        keep_first(edit bunches[leader.bus], Bunch { other: follower.bus, stop, time: leader.time })
        keep_first(edit bunches[follower.bus], Bunch {
          other: leader.bus,
          stop,
          time: follower.time,
        })
      }
    }
  }

  bunches
}

fn keep_first(edit known: Bunch?, bunch: Bunch) {
  if not (known is some(earlier) and earlier.time <= bunch.time) { known = bunch }
}
