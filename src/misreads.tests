import random { Rng }
import ./findings { Findings }
import ./helpers { bus, findings_of, surveyed, town, trip, written }
import ./movements { Movements }
import ./pairing { Pass }
import ./setting { Setting }
import ./tracing { Traced }
import ./trips { Allowance }

fn doubts(scheduled: [Trip], shifts: Str, sightings: List<Sighting>) -> Text {
  written(findings_of(surveyed(shifts, sightings), scheduled).doubted.keys())
}

fn ten_minutes_apart() -> List<Trip> { [trip("A800 B810 C820"), trip("A810 B820 C830")] }

test "a number is believed if another row within 12 hours has it, even a repeat or a clash" {
  sightings = bus("1", "A810 B820") + bus("7", "C830")
  expect doubts(ten_minutes_apart(), "C0 C999", sightings + bus("7", each("", "G109", "G1551")))
    == "C830"
  expect doubts(
    ten_minutes_apart(),
    "C0 C999",
    sightings + bus("7", each("G110", "G1550", "C830", "F9 F200 G200")),
  ) == ""
}

test "the other bus has to have been expected during a watch, and on the route that was named" {
  sightings = bus("1", "A810 B820")
  expect doubts(ten_minutes_apart(), "C830 C999", sightings + bus("7", "C832", each(none, "7")))
    == "C832"
  expect doubts(ten_minutes_apart(), "C831 C999", sightings + bus("7", "C832")) == ""

  scheduled = [trip("D810 C830", route: "9"), trip("A810 B820 C830")]
  expect doubts(scheduled, "C0 C999", sightings + bus("7", "C830")) == "C830"
  expect doubts(scheduled, "C0 C999", sightings + bus("7", "C830", route: "9")) == ""
}

test "a bus is expected with its delay at its previous sighting, and not its first or next" {
  scheduled = [trip("A0 B10 C20 D30"), trip("A10 B20 C30 D40")]
  sightings = bus("1", "A10 B27 D60")
  expect doubts(scheduled, "C0 C99", sightings + bus("7", each("C32", "C42"))) != ""
  expect doubts(scheduled, "C0 C99", sightings + bus("7", each("C31", "C43"))) == ""
}

test "a bus that was noted at one of its two calls at a stop casts no doubt at the other" {
  scheduled = [trip("A0 B10 C20 B30"), trip("A10 B20 C30 B40")]
  expect doubts(scheduled, "B0 B99", bus("1", "A10 C30") + bus("7", "B40")) == "B40"
  expect doubts(scheduled, "B0 B99", bus("1", "A10 B20 C30") + bus("7", "B40")) == ""
}

test "a number that fills a trip only when the survey is judged again isn't doubted" {
  sightings = bus("1", "A810") + bus("1", "D840") + bus("7", "B819") + bus("8", "C830")
  scheduled = [trip("A800 B810 C820 D830"), trip("A810 B820 C830 D840")]
  found = findings_of(surveyed("B0 B999 C0 C999", sightings), scheduled)
  expect written(found.doubted.keys()) == "B819"
  expect found.trips.map(finding => finding.fleet) == ["8", "1"]
}

// Two routes share two stops, and one of them loops. They run on two days, 12 hours apart.
fn half_a_day_apart() -> List<Trip> {
  var scheduled = List<Trip>()
  for due in [0, 15, 30, 720, 735, 750] {
    scheduled.push(trip("A{due} B{due + 8} C{due + 16} D{due + 24}"))
    scheduled.push(trip("B{due + 3} C{due + 9} B{due + 15}", route: "9"))
  }

  scheduled
}

// There are enough numbers that many are noted only once.
fn many_numbers(edit rng: Rng) -> Survey {
  var shifts = List<Text>(), sightings = List<Sighting>()
  for row in 0..rng.below(25) {
    (stop, at) = (["A", "B", "C", "D"][rng.below(4)], 720 * rng.below(2) + rng.below(60))
    fleet: Text? = if rng.chance(0.05) { none } else { "{rng.below(15)}" }
    route: Str? = if rng.chance(0.7) { none } else if rng.chance(0.5) { "7" } else { "9" }
    sightings.push(Sighting { ..bus(fleet, "{stop}{at}", route)[0], row })
    shifts.push("{stop}{at - rng.below(8)} {stop}{at + 1 + rng.below(8)}")
  }

  surveyed(shifts.join(" "), sightings)
}

data Filled { trip: Trip, fleet: Text, passes: List<Pass> }

fn paired_as_written(scheduled: [Trip], observed: Survey) -> List<Filled> {
  (stops, movements, coverage) = (town(), Movements(scheduled, termini: Set()), observed.coverage)
  setting = Setting { scheduled, coverage, stops, movements, allowance: Allowance {} }
  Traced { observed: chained, paired, .. } = tracing.trace_buses(observed.sightings, setting)
  var filled = List<Filled>()
  for index, trip in scheduled {
    run = paired.runs[index] else continue
    filled.push(Filled { trip, fleet: chained[run.journey].fleet, passes: run.passes })
  }

  filled
}

// README.md's rule, for one row at a time.
fn is_doubtful(noted: Sighting, observed: Survey, filled: [Filled]) -> Bool {
  own = filled.first_where(each => {
    each.fleet == noted.fleet
      and each.passes.any(pass => pass.stop == noted.stop and pass.time == noted.time)
  }) else return false

  if observed.sightings.any(other => {
    other.row != noted.row
      and other.fleet == noted.fleet
      and (other.time - noted.time).abs() <= 43_200
  }) {
    return false
  }

  for other in filled {
    if other == own or other.passes.any(pass => pass.stop == noted.stop) { continue }
    if noted.route is some(route) and route != other.trip.line.route { continue }
    var delay = other.passes[0].delay
    for index, call in other.trip.calls {
      for pass in other.passes {
        if pass.call == index { delay = pass.delay }
      }

      if call.stop == noted.stop
          and (call.due + delay - noted.time).abs() <= 300
          and observed.coverage[call.stop].shifts.any(shift => shift.has(call.due + delay)) {
        return true
      }
    }
  }

  false
}

test "however muddled the notes, the rule's sightings are doubted, and judged as if unread" {
  var rng = random.new(1), doubted = 0, compared = 0
  for _ in 0..1_500 {
    var observed = many_numbers(edit rng)
    found = findings_of(observed, half_a_day_apart())
    filled = paired_as_written(half_a_day_apart(), observed)
    doubtful = observed.sightings.filter(noted => is_doubtful(noted, observed, filled))
    expect found.doubted == Set.of(doubtful)
    doubted += doubtful.size

    // The rewritten notes get their own round of doubts, which the first must not have had.
    for noted in doubtful { observed.sightings[noted.row].fleet = none }
    rewritten = findings_of(observed, half_a_day_apart())
    if doubtful.is_empty() or not rewritten.doubted.is_empty() { continue }
    expect Findings { ..found, doubted: Set() } == rewritten
    compared += 1
  }

  expect doubted >= 300 and compared >= 200
}
