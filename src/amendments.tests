import ./helpers { bus, findings_of, surveyed, trip }

// Each trip's bus, or "-", and any blame that it gets.
fn buses_and_blame(scheduled: [Trip], shifts: Str, sightings: List<Sighting>) -> List<Text> {
  findings_of(surveyed(shifts, sightings), scheduled).trips.map(finding => {
    blame = match finding.verdict {
      :turned_back(_) => " turned"
      :started_short => " short"
      :missing(_) => " missing"
      else => ""
    }

    "{finding.fleet else "-"}{blame}"
  })
}

fn close_trips() -> List<Trip> {
  [trip("A0 B5 C10"), trip("A5 B10 C15 D45"), trip("C20 E25 F30", direction: "back")]
}

test "buses change trips if they passed at most 5 minutes apart, to the second" {
  var sightings = bus("1", "B11 E25") + bus("2", "B6")
  expect buses_and_blame(close_trips(), "", sightings) == ["1", "2", "1"]
  sightings[0].time += 1
  expect buses_and_blame(close_trips(), "", sightings) == ["2", "1 turned", "1"]
}

test "buses don't change trips if the other would then have turned back" {
  expect buses_and_blame(close_trips(), "D0 D99", bus("1", "B11 E25") + bus("2", "B10"))
    == ["2", "1 turned", "1"]
}

test "buses don't change trips unless each could fill the other's" {
  expect buses_and_blame(close_trips(), "", bus("1", "B9 E25") + bus("2", "B4"))
    == ["2", "1 turned", "1"]
}

test "buses change trips to clear a short start" {
  // The watch at A is long enough only for a bus that was at B by 21.
  scheduled = [trip("A10 B20 C30"), trip("B22 C32")]
  expect buses_and_blame(scheduled, "A0 A21", bus("1", "B20") + bus("2", "B22")) == ["2", "1"]
  expect buses_and_blame(scheduled, "A0 A22", bus("1", "B20") + bus("2", "B22")) == ["1 short", "2"]
}

fn both_ways() -> List<Trip> {
  [
    trip("C15 B20 A65", direction: "back"),
    trip("A0 B45 C50"),
    trip("C41 B46 A91", direction: "back"),
    trip("C60 B65 A110", direction: "back"),
  ]
}

test "buses change trips to clear a turn on the trip before" {
  expect buses_and_blame(both_ways(), "", bus("1", "B20 B45") + bus("2", "B46")) == ["1", "2", "1"]
}

test "buses don't change trips if that only moves a turn to the trip before" {
  expect buses_and_blame(both_ways(), "", bus("1", "B20 B47 B65") + bus("2", "B46"))
    == ["1", "2", "1 turned", "1"]
}

fn half_hourly() -> List<Trip> { [trip("B10 C20"), trip("B40 C50")] }

test "a missing trip takes the next trip's bus only if both buses are then in their windows" {
  expect buses_and_blame(half_hourly(), "B0 B99", bus("1", "B40") + bus("2", "B70")) == ["1", "2"]
  expect buses_and_blame(half_hourly(), "B0 B99", bus("1", "B41") + bus("2", "B70"))
    == ["- missing", "1"]
  expect buses_and_blame(half_hourly(), "B0 B99", bus("1", "B40") + bus("2", "B71"))
    == ["- missing", "1"]
  expect buses_and_blame(half_hourly(), "B0 B99", bus("1", "B40") + bus(none, "B70"))
    == ["- missing", "1"]
}

test "a trip that's unwatched or unconfirmed doesn't take the next trip's bus" {
  sightings = bus("1", "B40") + bus("2", "B70")
  expect buses_and_blame(half_hourly(), "B6 B99", sightings) == ["-", "1"]
  expect buses_and_blame(half_hourly(), "B0 B99", sightings + bus(none, "B10")) == ["-", "1"]
}

test "the next trip is the next on the missing one's route, and in its direction" {
  sightings = bus("1", "B40") + bus("2", "B70")
  other = each(trip("B40 C50", route: "9"), trip("B40 A50", direction: "back"))
  expect buses_and_blame([trip("B10 C20"), other], "B0 B99", sightings) == ["- missing", "1"]
  expect buses_and_blame(
    [trip("B10 C20"), trip("D20 E30", route: "9"), trip("B40 C50")],
    "B0 B99",
    sightings,
  ) == ["1", "2"]
}

test "of two spare buses, the one that fits better takes the next trip" {
  expect buses_and_blame(
    half_hourly(),
    "B0 B99",
    bus("1", "B40") + bus("2", "B70") + bus("3", "B60"),
  ) == ["1", "3"]
}

test "a spare bus saves only one trip" {
  scheduled = half_hourly() + [trip("B11 D21", route: "9"), trip("B41 D51", route: "9")]
  sightings = bus("1", "B40", route: "7") + bus("2", "B41", route: "9") + bus("3", "B70")
  expect buses_and_blame(scheduled, "B0 B99", sightings) == ["1", "3", "- missing", "2"]
}

test "a misread number isn't the spare bus, to turn its own bus back" {
  scheduled = [trip("A0 B10 C20"), trip("A30 B40 C50")]
  expect buses_and_blame(scheduled, "B0 B99 C0 C99", bus("1", "A30 B40") + bus("7", "C53"))
    == ["- missing", "1"]
}
