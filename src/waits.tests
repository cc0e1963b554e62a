import ./helpers { bus, findings_of, surveyed, trip }
import ./survey { Sighting }

// Each row has the route, the hour, and the promised and experienced waits.
fn waited(scheduled: [Trip], shifts: Str, sightings: List<Sighting>) -> List<Text> {
  observed = surveyed(shifts, sightings)
  found = findings_of(observed, scheduled)
  by_route_and_hour(scheduled, found).map(row => {
    mark = if row.totals.is_lower_bound { "+" } else { "" }
    "{row.route} {row.hour}h {row.totals.promised()} {row.totals.experienced()}{mark}"
  })
}

fn every_ten_minutes() -> List<Trip> {
  List.filled_by(13, index => trip("A{index * 10} B{index * 10 + 5}"))
}

test "punctual buses give the promised wait, and bunched ones double it" {
  expect waited(every_ten_minutes(), "A0 A40", bus("1", "A0 A10 A20 A30 A40")) == ["7 0h 5.0 5.0"]
  expect waited(every_ten_minutes(), "A0 A40", bus("1", "A0 A20 A40") + bus("2", "A20 A40"))
    == ["7 0h 5.0 10.0"]
}

test "a volunteer's break isn't a gap between buses" {
  expect waited(every_ten_minutes(), "A0 A10 A40 A50", bus("1", "A10 A40 A50")) == ["7 0h 5.0 5.0"]
}

test "a wait belongs to the hour in which the rider arrived" {
  expect waited(every_ten_minutes(), "A50 A70", bus("1", "A70"))
    == ["7 0h 5.0 15.0", "7 1h 5.0 5.0"]
}

test "if no bus comes, the wait counts until the watch ends" {
  expect waited(every_ten_minutes(), "A0 A40", []) == ["7 0h 5.0 20.0+"]
}

test "a bus on another route or going the other way is no use, but an unread one may be" {
  scheduled = [trip("A10 B20"), trip("A4 G9", route: "10"), trip("A6 D9", direction: "back")]
  expect waited(scheduled[..2], "A0 A20", bus("1", "A4 G9")) == ["7 0h 5.0 15.0+", "10 0h 2.0 2.0"]
  expect waited(scheduled[..2], "A0 A20", bus(none, "A10")) == ["7 0h 5.0 5.0", "10 0h 2.0 8.0"]
  expect waited(scheduled, "A0 A20", bus("1", "A6 D9"))[0] == "7 0h 4.3 10.5+"
}

test "nobody waits where they can't board" {
  var arrival = trip("A0 B10")
  arrival.calls[1].can_board = false
  expect waited([arrival], "B0 B30", bus("1", "B10")) == []
}

fn longest_at_first_stop(scheduled: [Trip], shifts: Str, sightings: List<Sighting>) -> Text {
  found = findings_of(surveyed(shifts, sightings), scheduled)
  "{by_line_and_stop(scheduled, found)[0].totals.longest()}"
}

test "the longest wait runs on past the hour, and past buses that were only promised" {
  expect longest_at_first_stop(every_ten_minutes(), "A40 A80", bus("1", "A50 A80")) == "30.0"
}

test "a gap after the last bus that was due isn't anybody's wait" {
  expect longest_at_first_stop([trip("A10 B20")], "A0 A99", bus("1", "A10")) == "10.0"
}

test "the longest wait is rounded to a tenth of a minute, and a half goes up" {
  (seconds, shown) = each((2, "10.0"), (3, "10.1"))
  var sightings = bus("1", "A10")
  sightings[0].time += seconds
  expect longest_at_first_stop([trip("A10 B20")], "A0 A99", sightings) == shown
}

type NearTheHour = Int where 3_580 <= it <= 3_620  // The hour changes in the middle.

test "the totals match a count of each rider" (
  shifts: List<(NearTheHour, NearTheHour)>,
  due: List<NearTheHour>,
  seen: List<NearTheHour>,
) {
  spans =
    shifts.filter(((from, until)) => from < until).map(((from, until)) => Span { from, until })
  var totals = [Totals {}, Totals {}], expected = [Totals {}, Totals {}]
  for riders in riders_at(
    Coverage(spans),
    due.map(at => Int(at)).sorted(),
    seen.map(at => Int(at)).sorted(),
  ) {
    totals[clock.hour_of_day(riders.arrive.from)].add(riders)
  }

  // One rider arrives in the middle of each second.
  for second in 3_580..3_620 {
    var watch_ends = second
    while spans.any(span => span.from <= watch_ends < span.until) { watch_ends += 1 }
    promised = due.filter(at => second < at <= watch_ends).min() else continue
    came = seen.filter(at => second < at <= watch_ends).min()
    edit sums = expected[second / 3_600]
    sums.riders += 1
    sums.doubled_promised += 2 * (promised - second) - 1
    sums.doubled_experienced += 2 * ((came else watch_ends) - second) - 1
    sums.longest_experienced = max(sums.longest_experienced, (came else watch_ends) - second)
    if came is none { sums.is_lower_bound = true }
  }

  expect totals == expected
}
