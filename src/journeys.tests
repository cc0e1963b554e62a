import ./helpers { bus, town, trip, written }
import ./movements { Movements }

fn chained(sightings: [Sighting]) -> List<Text> {
  courses = Courses([
    trip("A0 B10 C20"),
    trip("D30 E40 F50", direction: "back"),
    trip("B0 G10 B20 H30", route: "9"),
  ])

  track = tracks.sort_by_bus(sightings, town(), Movements {}).tracks[0]
  chain(track, courses, Set(), Allowance {}).map(journey => written(journey.sightings))
}

test "a journey ends where the bus changes direction" {
  expect chained(bus("1", "A100 B112 C125 D135 F155 A160 B170 E180"))
    == ["A100 B112 C125", "D135 F155", "A160 B170", "E180"]
}

test "a later stop that's reached far too late is on another journey" {
  expect chained(bus("1", "A0 C55")) == ["A0 C55"]
  expect chained(bus("1", "A0 C56")) == ["A0", "C56"]
}

test "a journey keeps to one route" {
  expect chained(bus("1", "A0 B10 G20")) == ["A0 B10", "G20"]
  expect chained(bus("1", "A0") + bus("1", "B10 G20", route: "9")) == ["A0", "B10 G20"]
}

test "a route that loops passes a stop twice" {
  expect chained(bus("1", "B0 G10 B20 H30 B60")) == ["B0 G10 B20 H30", "B60"]
}
