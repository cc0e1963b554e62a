import ./helpers { bus, town, written }

// Returns each bus's track, and then the unidentified sightings. A bus can soon be back at A, and
// nowhere else. Buses pass F just before G, and A just before H, and never the other way round.
fn tracked(sightings: [Sighting]) -> List<Text> {
  movements = Movements { quick_returns: Set.of([0]), backward_hops: Set.of([(6, 5), (7, 0)]) }
  sorted = sort_by_bus(sightings, town(), movements)
  sorted.tracks.map(track => written(track.sightings)) + [written(sorted.unidentified())]
}

test "sightings are sorted by bus and time" {
  expect tracked(bus("2", "B20 A5") + bus(none, "A7") + bus("1", "A5 C30"))
    == ["A5 C30", "A5 B20", "A7"]
}

test "a bus that two volunteers noted counts once, with the route that either gave" {
  sightings = bus("1", "A5 B6") + bus("1", "A7 A40", route: "7")
  expect tracked(sightings) == ["A5 B6 A40", ""]
  expect sort_by_bus(sightings, town(), Movements {}).tracks[0].sightings[0].route == "7"
}

test "a bus can't be on two routes at once either" {
  expect tracked(bus("1", "A5", route: "7") + bus("1", "A5", route: "9")) == ["", "A5 A5"]
}

test "a repeat counts once even if a third volunteer gives another route in between" {
  expect tracked(bus("1", "A5 A7", route: "7") + bus("1", "A6", route: "9")) == ["A5 A6", ""]
}

test "a repeat is within two minutes of the first sighting, to the second" {
  var sightings = bus("1", "A5 A6 A7")
  expect tracked(sightings) == ["A5", ""]
  sightings[2].time += 1
  expect tracked(sightings) == ["A5 A7", ""]
}

test "neither of two places at once is believed" {
  expect tracked(bus("1", "A5 B10 E10 C20")) == ["A5 C20", "B10 E10"]
}

test "nor is a third place, or one whose rival has clashed already" {
  expect tracked(bus("1", "A5 B10 D10 E10 C20")) == ["A5 C20", "B10 D10 D10 E10"]
  expect tracked(bus("1", "H0 A1 B1 C20")) == ["C20", "H0 A1 A1 B1"]
}

test "a bus can't cover 22 km in 8 minutes" {
  expect tracked(bus("1", "A0 H8")) == ["", "A0 H8"]
  expect tracked(bus("1", "A0 H9")) == ["A0 H9", ""]
}

test "a bus clashes with its next sighting at a stop, from over 2 minutes to 10, to the second" {
  var sightings = bus("1", "B5 B7 C30 C40")
  expect tracked(sightings) == ["B5", "C30 C40"]
  sightings[1].time += 1
  sightings[3].time += 1
  expect tracked(sightings) == ["C30 C40", "B5 B7"]
}

test "a wait is measured from the first of two repeats, and each note of a long one clashes" {
  expect tracked(bus("1", "B5 B7 B8")) == ["", "B5 B8"]
  expect tracked(bus("1", "B5 B7 B16")) == ["B5 B16", ""]
  expect tracked(bus("1", "A0 B5 B13 B21 C30")) == ["A0 C30", "B5 B13 B13 B21"]
}

test "a bus did come back if it was noted elsewhere or on another route, or the timetable lets it" {
  expect tracked(bus("1", "B5 C7 B9")) == ["B5 C7 B9", ""]
  expect tracked(bus("1", "B5", route: "7") + bus("1", "B9", route: "9")) == ["B5 B9", ""]
  expect tracked(bus("1", "B5", route: "7") + bus("1", "B9", each(none, "7"))) == ["", "B5 B9"]
  expect tracked(bus("1", "A5 A9")) == ["A5 A9", ""]
}

test "a note that has clashed already still clashes with its next, which keeps its other clashes" {
  expect tracked(bus("1", "A0 H1 H5")) == ["", "A0 H1 H1 H5"]
  expect tracked(bus("1", "A0 B1 H1 H5")) == ["", "B1 H1 H1 H5 A0 H5"]
}

test "a bus clashes with its next sighting the wrong way round, up to 2 minutes later" {
  var sightings = bus("1", "B0 G10 F12 C20")
  expect tracked(sightings) == ["B0 C20", "G10 F12"]
  sightings[2].time += 1
  expect tracked(sightings) == ["B0 G10 F12 C20", ""]
  expect tracked(bus("1", "F10 G11")) == ["F10 G11", ""]
  expect tracked(bus("1", "G10 C11 F12")) == ["G10 C11 F12", ""]
}

test "the wrong way round is measured from the first of two repeats, whatever the routes" {
  expect tracked(bus("1", "G10 G11 F12")) == ["", "G10 F12"]
  expect tracked(bus("1", "G10 G12 F13")) == ["G10 F13", ""]
  expect tracked(bus("1", "G10", route: "7") + bus("1", "F11", route: "9")) == ["", "G10 F11"]
}

test "two sightings that are the wrong way round and too far apart are one clash" {
  expect tracked(bus("1", "H0 A1")) == ["", "H0 A1"]
}
