import ./helpers { trip }

// A trip with no direction_id, which calls at stops such as "ABC".
fn undirected(stops: Str, route: Str = "7") -> Trip {
  trip(List.filled_by(stops.size, at => "{stops[at..at + 1]}{at}").join(" "), route, direction: "")
}

// Returns the positions of the trips that go the opposite way.
fn opposite(take all_trips: List<Trip>) -> List<Int> {
  infer(edit all_trips)
  List.filled_by(all_trips.size, at => at).filter(at => all_trips[at].line.is_opposite)
}

fn opposite_among(listed: Str) -> List<Int> {
  opposite(listed.words().map(stops => undirected(stops)))
}

test "the trip with the most stops sets the direction, and the first of them on a tie" {
  expect opposite_among("ABC DCBA BCD") == [0, 2]
  expect opposite_among("ABC CBA") == [1] and opposite_among("CBA ABC") == [1]
}

test "a stop counts toward the most each time that it's visited" {
  expect opposite_among("DCBA ABCBD") == [0]
}

test "a stop is numbered by the first visit, even where a circle comes back to it" {
  expect opposite_among("ABCDA AB BA BCD ADCBA") == [2, 4]
}

test "steps are counted and not measured, and stops with no number are passed over" {
  expect opposite_among("ABCDEF BCDA FABC AFED CGB") == [3, 4]
}

test "a trip goes the same way if it falls no more than it rises, or has no steps" {
  expect opposite_among("ABCDEF CBC BGB GAH GH") == []
}

test "the trip that sets the direction goes that way, even if its own numbers mostly fall" {
  expect opposite_among("ABCDCBADCBA") == []
}

test "trips on another route, or with a direction_id, are no guide, and the latter are unchanged" {
  guides = [undirected("DCBA", route: "9"), trip("D0 C1 B2 A3")]
  expect opposite(guides + [undirected("ABC"), undirected("CB"), trip("C0 B1")]) == [3]
}
