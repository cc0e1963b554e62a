// Simulates days when every trip ran, though not to the minute, and buses passed stops together.
import random { Rng }
import ./clock
import ./helpers { findings_of, surveyed, trip, trip_to_terminus }
import ./survey { Sighting }
import ./trips { Trip }

// A day's trips, all of which ran, and the sightings at B and E. Times are in minutes.
data Day { scheduled: List<Trip> = [], sightings: List<Sighting> = [] }

// Every trip ends where others start, so no arrival is expected.
fn Day.run(edit self, fleet: Str, calls: Str, direction: Str, delay: Int) {
  timed = trip_to_terminus(calls, direction: direction)
  for call in timed.calls.filter(each => each.stop is 1 | 4) {
    time = call.due + delay * clock.minute
    @sightings.push(Sighting { row: 0, stop: call.stop, time, fleet })
  }

  @scheduled.push(timed)
}

// Buses shuttle between A and C. Both directions share B, and are due there within 2 minutes.
fn shuttles(edit rng: Rng) -> Day {
  (headway, to_b, from_b) = (rng.between(12, 30), rng.between(15, 45), rng.between(2, 8))
  turnaround = (2 * from_b + 2).round_up(headway) + rng.between(-2, 2)
  lap = (2 * to_b + turnaround).round_up(headway)
  var day = Day {}
  for starts in 0..600 by headway {
    (fleet, out, back) = ("{starts % lap}", starts + to_b, starts + to_b + turnaround)
    day.run(fleet, "A{starts} B{out} C{out + from_b}", "out", delay: rng.below(4))
    day.run(fleet, "C{back - from_b} B{back} A{back + to_b}", "back", delay: rng.below(4))
  }

  day
}

// Each half hour, a short trip turns at C and comes back by E. Its bus passes B within 5 minutes of
// a long trip's, and either may be ahead.
fn short_and_long_trips(edit rng: Rng) -> Day {
  (gap, to_end) = (rng.between(0, 8), rng.between(20, 50))
  var day = Day {}
  for at in 0..600 by 30 {
    (long, long_delay) = (at + gap, rng.below(4))
    delay = max(gap + long_delay + rng.between(-5, 5), 0)
    day.run("s{at}", "A{at} B{at + 5} C{at + 10}", "out", delay)
    day.run("l{at}", "A{long} B{long + 5} C{long + 10} D{long + to_end}", "out", long_delay)
    day.run("s{at}", "C{at + 20} E{at + 25} F{at + 30}", "back", max(delay - 10, 0))
  }

  day
}

test "on a day when every trip ran, no bus is blamed for a turn or a short start" {
  var rng = random.new(1)
  is_shared = each(false, true)
  for _ in 0..300 {
    day = if is_shared { shuttles(edit rng) } else { short_and_long_trips(edit rng) }
    observed = surveyed("B0 B999 E0 E999", day.sightings)
    found = findings_of(observed, day.scheduled).trips
    expect found.count(finding => finding.fleet is not none) == day.scheduled.size
    expect found.count(finding => finding.verdict is :turned_back(_) | :started_short) == 0
  }
}
