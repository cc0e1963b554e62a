import ./helpers { bus, town, trip, watching }

fn verdicts_on(scheduled: [Trip], shifts: Str, sightings: List<Sighting>) -> List<Verdict> {
  observed = Survey { coverage: watching(shifts), sightings }
  of(observed, scheduled, town(), Standards {}).trips.map(finding => finding.verdict)
}

test "a trip that wasn't seen is left out unless it was due during a watch" {
  scheduled = [trip("A0"), trip("A50"), trip("A70"), trip("A115"), trip("A125")]
  expect verdicts_on(scheduled, "A60 A120", bus("1", "A62")) is [:late, :missing(_), :unwatched]
}

test "a bus in two places at once fills neither trip, and neither is called missing" {
  scheduled = [trip("A10 B20"), trip("D10 E20", direction: "back")]
  expect verdicts_on(scheduled, "A0 A60 D0 D60", bus("1", "A10 D10"))
    is [:unconfirmed(_), :unconfirmed(_)]
}

test "a misread number at the last stop doesn't turn a bus back" {
  (scheduled, shifts) = ([trip("A10 B20 C30")], "C0 C99")
  expect verdicts_on(scheduled, shifts, bus("1", "A10 B20")) is [:turned_back(_)]
  expect verdicts_on(scheduled, shifts, bus("1", "A10 B20") + bus("7", "C30")) == [:on_time]
}

test "a bus that's soon back the other way turned, but another bus says nothing about it" {
  scheduled = [trip("A0 B10 C40"), trip("D0 E30 F40", direction: "back")]
  expect verdicts_on(scheduled, "", bus("1", "A0 B10 E30 F40"))
    is [:turned_back(:came_back(_)), :on_time]
  expect verdicts_on(scheduled, "", bus("1", "A0 B10") + bus("2", "E30")) == [:on_time, :on_time]
}
