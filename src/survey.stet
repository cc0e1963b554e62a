// What the volunteers wrote down: when they watched, and which buses they saw.
import ./clock { Span, Time }
import ./coverage { Coverage }
import ./sheet { Row, Sheet }
import ./stops { StopId, Stops }

pub data Sighting {
  row: Int,  // its line in the file of sightings
  stop: StopId,
  time: Time,
  fleet: Text? = none,  // none if the volunteer couldn't read the number
  route: Text? = none,
}

pub fn Sighting.could_be_on(self, route: Str) -> Bool { @route is none or @route == route }

pub data Survey {
  coverage: List<Coverage>,  // one for each stop in the timetable
  sightings: List<Sighting>,
}

pub fn parse(watches: Sheet, sightings: Sheet, stops: Stops, routes: Set<Text>) -> Survey {
  Survey {
    coverage: parse_watches(watches, stops),
    sightings: parse_sightings(sightings, stops, routes),
  }
}

fn parse_watches(file: Sheet, stops: Stops) -> List<Coverage> {
  var shifts = List.filled(stops.all.size, List<Span>())
  file.each_row(["date", "stop", "from", "until"], row => {
    midnight = clock.midnight(row.date("date"))
    shift = Span { from: midnight + row.time("from"), until: midnight + row.time("until") }

    // To guess that it ran overnight would turn a slip into a whole day of missing buses.
    if shift.until <= shift.from {
      fail row.invalid("the watch has to end after it starts (1 a.m. the next day is 25:00)")
    }

    shifts[stops.named_in(row, "stop")].push(shift)
  })

  shifts.map(at_stop => Coverage(at_stop))
}

fn parse_sightings(file: Sheet, stops: Stops, routes: Set<Text>) -> List<Sighting> {
  var sightings = List<Sighting>()
  file.each_row(["date", "stop", "time", "fleet"], row => {
    route = row.optional("route")
    if route is some(name) and not routes.has(name) {
      fail row.misfit("route", "a bus route in the timetable")
    }

    sightings.push(Sighting {
      row: row.line(),
      stop: stops.named_in(row, "stop"),
      time: clock.midnight(row.date("date")) + row.time("time"),
      fleet: fleet_number(row),
      route,
    })
  })

  sightings
}

// One volunteer's spreadsheet may drop the zero from 0412 while another's keeps it.
fn fleet_number(row: Row) -> Text? {
  cell = try row.optional("fleet")
  if cell.contains("?") { return none }
  var digits = cell
  while digits.size > 1 and digits.strip_prefix("0") is some(rest) { digits = rest }
  digits.upper_ascii()
}

// The stops with a watch or a sighting.
pub fn Survey.stops(self) -> Set<StopId> {
  var surveyed = Set.of(@sightings.map(sighting => sighting.stop))
  for stop, watched in @coverage {
    if not watched.spans.is_empty() { surveyed.add(stop) }
  }

  surveyed
}

// The days with a watch or a sighting, counted from 1970.
pub fn Survey.days(self) -> Set<Int> {
  var days = Set.of(@sightings.map(sighting => sighting.time.floor_div(clock.day)))
  for watched in @coverage {
    for span in watched.spans {
      for day in span.from.floor_div(clock.day)..=span.until.floor_div(clock.day) { days.add(day) }
    }
  }

  days
}

pub fn Survey.unwatched_sightings(self) -> List<Sighting> {
  @sightings.filter(sighting => not @coverage[sighting.stop].has(sighting.time))
}

// The shifts with no sighting. The volunteer may not have turned up, or not have sent in their
// notes.
pub fn Survey.empty_shifts(self) -> List<(StopId, Span)> {
  var times = List.filled(@coverage.size, List<Time>())
  for sighting in @sightings { times[sighting.stop].push(sighting.time) }

  var empty = List<(StopId, Span)>()
  for stop, watched in @coverage {
    for shift in watched.shifts {
      if not times[stop].any(time => shift.has(time)) { empty.push((stop, shift)) }
    }
  }

  empty
}
