// What the timetable promises, and how far a bus may stray from it.
import ./clock { Seconds, Span, Time }
import ./stops { StopId }

pub data Call { stop: StopId, due: Time, can_board: Bool = true }

// A route in one direction. Buses on the same line will do equally well for a rider.
pub data Line {
  route: Text,
  direction: Text,            // the feed's direction_id, which is empty if it gives none
  is_opposite: Bool = false,  // with no direction_id, whether it runs against the longest such trip
}

// A key for sorting that puts route 9 before route 10.
pub fn route_order(route: Str) -> (Int, Text) { (route.size, route) }

// The two ends are those of the whole trip, even where `calls` has only the surveyed stops.
pub data Trip {
  id: Text,
  line: Line,
  origin: StopId,
  starts: Time,
  destination: StopId,
  ends: Time,
  calls: List<Call>,
}

pub fn Trip.shifted(self, shift: Seconds) -> Trip {
  calls = @calls.map(call => Call { ..call, due: call.due + shift })
  Trip { ..self, starts: @starts + shift, ends: @ends + shift, calls }
}

// `termini` are the stops where trips start. A bus that ends one trip and starts its next at the
// same stop is noted once, as it leaves. If the arrival were expected too, the first trip would
// seem never to have got there.
pub fn Trip.expected_calls(self, termini: Set<StopId>) -> [Call] {
  if termini.has(@destination) { @calls[..@calls.size - 1] } else { @calls }
}

// Past half a day, a window would reach the same trip on another date.
pub type Minutes = Int where 0 <= it <= 720

pub data Allowance { early: Minutes = 5, late: Minutes = 30 }

// A trip's allowed window at a stop: when a bus has to pass to count as that trip.
pub fn Allowance.window(self, due: Time) -> Span {
  Span { from: due - @early * clock.minute, until: due + @late * clock.minute }
}
