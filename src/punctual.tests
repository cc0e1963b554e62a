import ./clock
import ./helpers { bus, findings_of, surveyed, trip }

// The bus on each trip that was seen, with its delay in minutes wherever it had one.
fn buses_and_delays(scheduled: [Trip], shifts: Str, sightings: List<Sighting>) -> List<Text> {
  found = findings_of(surveyed(shifts, sightings), scheduled)
  found.trips.filter_map(finding => {
    off = finding.passes.filter(pass => pass.delay != 0).map(pass => " {pass.delay / clock.minute}")
    "{try finding.fleet}{off.join("")}"
  })
}

// Each trip passes B after 10 minutes, and again after 60.
fn every_20_minutes(from: Int) -> List<Trip> {
  List.filled_by(5, count => {
    at = from + 20 * count
    trip("A{at} B{at + 10} C{at + 35} B{at + 60} D{at + 70}")
  })
}

fn on_the_minute() -> List<Sighting> {
  bus("1", "B60 B90") + bus("2", "B80") + bus("3", "B50 B100") + bus("4", "B70")
}

test "punctual buses are on time, though one of them is late the next day" {
  scheduled = every_20_minutes(0) + every_20_minutes(1_440)
  expect buses_and_delays(scheduled, "B45 B105 B1445 B1460", on_the_minute() + bus("1", "B1457"))
    == ["1", "2", "3", "4", "1", "1 7"]
}

test "punctual buses are on time, though another route's bus is late at their stop" {
  scheduled = every_20_minutes(0) + [trip("E60 B72 F80", route: "9")]
  expect buses_and_delays(scheduled, "B45 B105", on_the_minute() + bus("9", "B74 F82"))
    == ["1", "2", "3", "4", "1", "9 2 2"]
}

test "a late bus isn't cut into two exact trips if another bus has one of them" {
  // Bus 1 is 10 minutes late for the second trip, just when the other two are due.
  scheduled = [trip("B0 C25 B50 D55"), trip("B40 C65 B90 D95"), trip("B100 C125 B150 D155")]
  expect buses_and_delays(
    scheduled,
    "B45 B105",
    bus("1", "B50 B100") + bus("2", "B101") + bus("3", "B51"),
  ) == ["3 1", "1 10 10", "2 1"]
}

test "two buses that are at a stop together all morning, one going each way, are both on time" {
  scheduled = List.filled_by(7, count => {
    at = 30 * count
    trip("A{at} B{at + 10} C{at + 20} B{at + 40} D{at + 55}")
  })

  sightings = bus("1", "B40 B70 B100 B130 B160") + bus("2", "B70 B100 B130 B160")
  expect buses_and_delays(scheduled, "B35 B165", sightings).all(each => each == "1" or each == "2")
}

test "two buses that are exactly on the same trip don't both fill it" {
  expect buses_and_delays(
    every_20_minutes(0)[..1],
    "B0 B99",
    bus("1", "B10 B60") + bus("2", "B10 B60"),
  ).size == 1
}
