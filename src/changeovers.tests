import ./helpers { bus, town, trip, trip_to_terminus, watching, written }
import ./movements { Movements }
import ./tracing

fn after_cuts(scheduled: [Trip], shifts: Str, sightings: List<Sighting>) -> List<Text> {
  (stops, movements, coverage) = (town(), Movements(scheduled, termini: Set()), watching(shifts))
  setting = Setting { scheduled, coverage, stops, movements, allowance: Allowance {} }
  tracing.trace_buses(sightings, setting).observed.map(journey => written(journey.sightings))
}

fn two_laps() -> List<Trip> { [trip("A0 B10 C20 A30"), trip("A30 B40 C50 A60")] }

test "a bus was slow, not on its next lap, if somebody would have seen it in between" {
  expect after_cuts(two_laps(), "", bus("1", "B10 C50")) == ["B10", "C50"]
  expect after_cuts(two_laps(), each("C15 C25", "A25 A35", "B35 B45"), bus("1", "B10 C50"))
    == ["B10 C50"]
}

test "a bus was slow if another bus ran the next lap" {
  expect after_cuts(two_laps(), "", bus("1", "B10 C50") + bus("2", "C51")) == ["B10 C50", "C51"]
}

test "a bus is cut onto as many trips as it ran" {
  laps = [trip("A0 B5 C10 D15 A20"), trip("A20 B25 C30 D35 A40"), trip("A40 B45 C50 D55 A60")]
  expect after_cuts(laps, "", bus("1", "B5 C30 D55")) == ["B5", "C30", "D55"]
}

test "a bus has to be able to get from one trip's end to the next one's start" {
  // H is 22 km from A, and nobody knows how far C is.
  scheduled = [trip("A0 B10 {each("H", "C")}20"), trip("G25 D30"), trip("B500 D520")]
  expect after_cuts(scheduled, "", bus("1", "B10 D30")) == ["B10 D30"]
  expect after_cuts([trip("B10 H20"), trip("A63 D65"), trip("B500 D560")], "", bus("1", "B10 D65"))
    == ["B10 D65"]
  expect after_cuts([trip("B10 H20"), trip("A65 D67"), trip("B500 D560")], "", bus("1", "B10 D67"))
    == ["B10", "D67"]
}

fn turning_at_c() -> List<Trip> {
  [trip_to_terminus("A0 B10 C40"), trip("C40 F50", direction: "back"), trip("A8 B18 C48 D58")]
}

test "a cut never leaves a bus too little time to finish its trip" {
  expect after_cuts(turning_at_c()[..2] + [trip("B500 C510")], "", bus("1", "B30 C43"))
    == ["B30", "C43"]
  expect after_cuts(turning_at_c()[..2] + [trip("B500 C510")], "", bus("1", "B30 C42"))
    == ["B30 C42"]
}

test "of two buses that could have run a short trip and its return, only one is cut" {
  expect after_cuts(turning_at_c(), "", bus("1", "B12 C42") + bus("2", "B13 C43"))
    == ["B12", "C42", "B13 C43"]
}

test "a cut is undone if its first part is then paired with a trip that goes on to the second" {
  // Bus 1 is cut for the short trip and its return, but bus 2 is given the short trip.
  sightings = bus("1", "B14 C40") + bus("2", "B13")
  expect after_cuts(turning_at_c(), "", sightings) == ["B13", "B14", "C40"]
  expect after_cuts(turning_at_c(), "C0 C99", sightings) == ["B13", "B14 C40"]
}
