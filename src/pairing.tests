import ./helpers { bus, trip, watching }

// Returns the journey that fills each trip, or "-".
fn paired(trips: [Trip], seen: [Str], shifts: Str = "") -> List<Text> {
  observed = seen.map(each => Journey { fleet: "1", sightings: bus("1", each) })
  pair(observed, trips, watching(shifts), Allowance {}).runs.map(filled => {
    if filled is some(run) { "{seen[run.journey]}" } else { "-" }
  })
}

test "a canceled trip doesn't make the buses after it late" {
  expect paired([trip("A0"), trip("A10"), trip("A20")], ["A11", "A21"]) == ["-", "A11", "A21"]
}

test "a bus that's overtaken keeps its trip" {
  expect paired([trip("A0 B20 C40"), trip("A5 B25 C45")], ["A5 B25 C45", "A2 B33 C55"])
    == ["A2 B33 C55", "A5 B25 C45"]
}

test "a slow bus isn't handed to a canceled trip behind it" {
  expect paired([trip("A20 B30 C40"), trip("A30 B40 C50")], ["A23 B45 C67"]) == ["A23 B45 C67", "-"]
}

test "two late buses take their trips in order" {
  expect paired([trip("A0"), trip("A10")], ["A13", "A12"]) == ["A12", "A13"]
}

test "the window includes its ends" {
  expect paired([trip("A10")], [each("A5", "A40")]) != ["-"]
  expect paired([trip("A10")], [each("A4", "A41")]) == ["-"]
}

test "a bus that set out in its window keeps its trip however late it gets" {
  expect paired([trip("A0 B10 C20")], ["A10 B45 C80"]) == ["A10 B45 C80"]
}

test "an extra bus doesn't hide a cancellation hours before" {
  trips = List.filled_by(20, index => trip("A{index * 10}"))
  seen = List.filled_by(19, index => "A{index * 10 + 10}") + ["A195"]
  expect paired(trips, seen.map(each => each[..])) == ["-"] + seen[..19]
}

test "a whole journey beats a stray sighting" {
  expect paired([trip("A0 B10 C20")], ["B10", "A4 B14 C24"]) == ["A4 B14 C24"]
}

test "a bus that wasn't seen on one branch was on the other" {
  trips = [trip("A2 C12"), trip("A0 G10", route: "9")]
  expect paired(trips, ["A2"]) == ["A2", "-"]
  expect paired(trips, ["A2"], shifts: "C0 C60") == ["-", "A2"]
}

test "on a loop, a sighting goes with the nearer call" {
  journey = Journey { fleet: "1", sightings: bus("1", "B21") }
  run = pair([journey], [trip("B0 G10 B20")], watching(""), Allowance {}).runs[0]
  expect run?.passes == [Pass { call: 2, stop: 1, time: 21 * 60, delay: 60 }]
}
