import ./helpers { bus, findings_of, trip, watching }
import ./survey { Survey }

// Each trip's bus, or "-", and any blame that it gets.
fn judged(scheduled: [Trip], shifts: Str, sightings: List<Sighting>) -> List<Text> {
  findings_of(Survey { coverage: watching(shifts), sightings }, scheduled).trips.map(finding => {
    blame = match finding.verdict {
      :turned_back(_) => " turned"
      :started_short => " short"
      :missing(_) => " missing"
      else => ""
    }

    "{finding.fleet else "-"}{blame}"
  })
}

fn short_and_long() -> List<Trip> {
  [trip("A0 B5 C10"), trip("A5 B10 C15 D45"), trip("C20 E25 F30", direction: "back")]
}

test "buses change trips if they passed at most 5 minutes apart, to the second" {
  var sightings = bus("1", "B11 E25") + bus("2", "B6")
  expect judged(short_and_long(), "", sightings) == ["1", "2", "1"]
  sightings[0].time += 1
  expect judged(short_and_long(), "", sightings) == ["2", "1 turned", "1"]
}

test "buses don't change trips if the other would then have turned back" {
  expect judged(short_and_long(), "D0 D99", bus("1", "B11 E25") + bus("2", "B10"))
    == ["2", "1 turned", "1"]
}

test "buses don't change trips unless each could fill the other's" {
  expect judged(short_and_long(), "", bus("1", "B9 E25") + bus("2", "B4")) == ["2", "1 turned", "1"]
}

test "buses change trips to clear a short start" {
  // The watch at A is long enough only for a bus that was at B by 21.
  scheduled = [trip("A10 B20 C30"), trip("B22 C32")]
  expect judged(scheduled, "A0 A21", bus("1", "B20") + bus("2", "B22")) == ["2", "1"]
  expect judged(scheduled, "A0 A22", bus("1", "B20") + bus("2", "B22")) == ["1 short", "2"]
}

fn both_ways() -> List<Trip> {
  [
    trip("C15 B20 A65", direction: "back"),
    trip("A0 B45 C50"),
    trip("C41 B46 A91", direction: "back"),
    trip("C60 B65 A110", direction: "back"),
  ]
}

test "buses change trips to clear a turn on the trip before" {
  expect judged(both_ways(), "", bus("1", "B20 B45") + bus("2", "B46")) == ["1", "2", "1"]
}

test "buses don't change trips if that only moves a turn to the trip before" {
  expect judged(both_ways(), "", bus("1", "B20 B47 B65") + bus("2", "B46"))
    == ["1", "2", "1 turned", "1"]
}
