// A small town for tests. Its stops are A to H, and times are minutes after midnight.
import ./clock { Span }
import ./coverage { Coverage }
import ./findings { Findings, Standards }
import ./movements { Movements }
import ./sheet { Sheet }
import ./stops { StopId, Stops }
import ./survey { Sighting, Survey }
import ./trips { Call, Line, Trip }

// H is 22 km from A, and the others' positions aren't known.
pub fn town() -> Stops {
  text = "stop_id,stop_lat,stop_lon\nA,50,0\nB,,\nC,,\nD,,\nE,,\nF,,\nG,,\nH,50.2,0"
  stops.parse(Sheet { name: "stops.txt", text }) catch e { panic("{e.message()}") }
}

// Reads a list such as "A10 B25", which is stop A at minute 10 and then stop B at minute 25.
pub fn visits(text: Str) -> List<(StopId, clock.Time)> {
  text.words().map(word => {
    minutes = word[1..].to_int() else panic("a stop's letter is followed by a number")
    (Int(word[0] - 'A'), minutes * clock.minute)
  })
}

pub fn bus(fleet: Str?, seen: Str, route: Str? = none) -> List<Sighting> {
  visits(seen).map(((stop, time)) => Sighting { row: 0, stop, time, fleet, route })
}

pub fn written(sightings: [Sighting]) -> Text {
  sightings.map(seen => "{Char(u8('A' + seen.stop))}{seen.time / clock.minute}").join(" ")
}

// A trip that starts and ends at the first and last of `calls`.
pub fn trip(calls: Str, route: Str = "7", direction: Str = "out") -> Trip {
  listed = visits(calls).map(((stop, due)) => Call { stop, due })
  Trip {
    id: calls,
    line: Line { route, direction },
    origin: listed[0].stop,
    starts: listed[0].due,
    destination: listed[listed.size - 1].stop,
    ends: listed[listed.size - 1].due,
    calls: listed,
  }
}

// A trip that ends where others start, so that its arrival isn't expected.
pub fn trip_to_terminus(calls: Str, route: Str = "7", direction: Str = "out") -> Trip {
  var timed = trip(calls, route, direction)
  _ = timed.calls.pop()
  timed
}

// Reads shifts such as "A0 A60 B10 B30", where each two visits are a start and an end.
pub fn watching(shifts: Str) -> List<Coverage> {
  ends =
    visits(shifts).chunks(2).map(pair => (pair[0].0, Span { from: pair[0].1, until: pair[1].1 }))
  List.filled_by(town().all.size, stop => {
    Coverage(ends.filter(((at, _)) => at == stop).map(((_, shift)) => shift))
  })
}

pub fn surveyed(shifts: Str, sightings: List<Sighting>) -> Survey {
  Survey { coverage: watching(shifts), sightings }
}

// Judges a survey of the town, whose whole timetable is `scheduled`.
pub fn findings_of(
  observed: Survey,
  scheduled: [Trip],
  standards: Standards = Standards {},
) -> Findings {
  findings.of(observed, scheduled, town(), Movements(scheduled, termini: Set()), standards)
}
