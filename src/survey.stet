// What the volunteers wrote down: when they watched, and which buses they saw.
import ./clock { Span, Time }
import ./coverage { Coverage }
import ./open_watches { Ending, Noted, OpenWatch }
import ./sheet { Row, Sheet }
import ./stops { StopId, Stops }

pub data Sighting {
  row: Int,  // its line in the file of sightings
  stop: StopId,
  time: Time,
  fleet: Text? = none,  // none if the volunteer couldn't read the number
  route: Text? = none,
}

pub fn Sighting.could_be_on(self, route: Str) -> Bool { @route is none or @route == route }

pub data Survey {
  coverage: List<Coverage>,  // one for each stop in the timetable
  sightings: List<Sighting>,
  endings: List<(StopId, Ending)> = [],  // one for each watch whose end wasn't written down
}

// The watches at one stop, with and without an end.
data Watches { closed: List<Span> = [], open: List<OpenWatch> = [] }

pub fn parse(watches: Sheet, sightings: Sheet, stops: Stops, routes: Set<Text>) -> Survey {
  watches_at = parse_watches(watches, stops)
  (seen, noted_at) = parse_sightings(sightings, stops, routes)

  var coverage = List<Coverage>(), endings = List<(StopId, Ending)>()
  for stop, written in watches_at {
    ended = open_watches.endings(written.open, written.closed, noted_at[stop])
    coverage.push(Coverage(written.closed + ended.filter_map(ending => ending.shift())))
    for ending in ended { endings.push((stop, ending)) }
  }

  Survey { coverage, sightings: seen, endings }
}

fn parse_watches(file: Sheet, stops: Stops) -> List<Watches> {
  var watches_at = List.filled(stops.all.size, Watches {})
  file.each_row(["date", "stop", "from", "until"], row => {
    date = row.date("date")
    midnight = clock.midnight(date)
    from = midnight + row.time("from")
    until = row.optional_time("until").map(time => midnight + time)

    // To guess that it ran overnight would turn a slip into a whole day of missing buses.
    if until is some(end) and end <= from {
      fail row.invalid("the watch has to end after it starts (1 a.m. the next day is 25:00)")
    }

    edit watches = watches_at[stops.named_in(row, "stop")]
    if until is some(end) {
      watches.closed.push(Span { from, until: end })
    } else {
      watches.open.push(OpenWatch { date, from })
    }
  })

  watches_at
}

// Also returns, for each stop, when its sightings were noted.
fn parse_sightings(
  file: Sheet,
  stops: Stops,
  routes: Set<Text>,
) -> (List<Sighting>, List<List<Noted>>) {
  var sightings = List<Sighting>(), noted_at = List.filled(stops.all.size, List<Noted>())
  file.each_row(["date", "stop", "time", "fleet"], row => {
    route = row.optional("route")
    if route is some(name) and not routes.has(name) {
      fail row.misfit("route", "a bus route in the timetable")
    }

    stop = stops.named_in(row, "stop")
    date = row.date("date")
    time = clock.midnight(date) + row.time("time")
    sightings.push(Sighting { row: row.line(), stop, time, fleet: fleet_number(row), route })
    noted_at[stop].push(Noted { date, time })
  })

  (sightings, noted_at)
}

// One volunteer's spreadsheet may drop the zero from 0412 while another's keeps it.
fn fleet_number(row: Row) -> Text? {
  cell = try row.optional("fleet")
  if cell.contains("?") { return none }
  var digits = cell
  while digits.size > 1 and digits.strip_prefix("0") is some(rest) { digits = rest }
  digits.upper_ascii()
}

// The stops with a watch or a sighting.
pub fn Survey.stops(self) -> Set<StopId> {
  var surveyed = Set.of(@sightings.map(sighting => sighting.stop))
  for stop, watched in @coverage {
    if not watched.spans.is_empty() { surveyed.add(stop) }
  }

  surveyed
}

// The days with a watch or a sighting, counted from 1970.
pub fn Survey.days(self) -> Set<Int> {
  var days = Set.of(@sightings.map(sighting => sighting.time.floor_div(clock.day)))
  for watched in @coverage {
    for span in watched.spans {
      for day in span.from.floor_div(clock.day)..=span.until.floor_div(clock.day) { days.add(day) }
    }
  }

  days
}

pub fn Survey.unwatched_sightings(self) -> List<Sighting> {
  @sightings.filter(sighting => not @coverage[sighting.stop].has(sighting.time))
}

// The shifts with no sighting. The volunteer may not have turned up, or not have sent in their
// notes.
pub fn Survey.empty_shifts(self) -> List<(StopId, Span)> {
  var times = List.filled(@coverage.size, List<Time>())
  for sighting in @sightings { times[sighting.stop].push(sighting.time) }

  var empty = List<(StopId, Span)>()
  for stop, watched in @coverage {
    for shift in watched.shifts {
      if not times[stop].any(time => shift.has(time)) { empty.push((stop, shift)) }
    }
  }

  empty
}
