// Reads the published timetable, and lists the trips that it promises on given days.
import time
import ./calendar { Calendar }
import ./clock { Seconds }
import ./directions
import ./movements { Movements }
import ./sheet { Sheet }
import ./stops { StopId, Stops }
import ./trips { Allowance, Call, Line, Trip }

pub data Files {
  stops: Sheet,
  routes: Sheet,
  trips: Sheet,
  stop_times: Sheet,
  calendar: Sheet? = none,
  calendar_dates: Sheet? = none,
  frequencies: Sheet? = none,
}

pub type Feed {
  pub readonly stops: Stops,
  pub readonly bus_routes: Set<Text>,
  pub readonly movements: Movements,
  calendar: Calendar,
  by_service: Map<Text, List<Trip>>,  // Times count from midnight on the day of service.
}

data Route { name: Text, is_bus: Bool }
data StopTime { sequence: u32, stop: StopId, arrives: Seconds?, leaves: Seconds?, can_board: Bool }
data Period { from: Seconds, until: Seconds, headway: Seconds }

// All that the files say about one trip_id.
data Listing {
  route: Route,
  direction: Text,
  service: Text,
  stop_times: List<StopTime> = [],
  periods: List<Period> = [],  // If there are any, the stop times are a pattern that they repeat.
}

pub fn parse(files: Files) -> Feed {
  all_stops = stops.parse(files.stops)
  routes = parse_routes(files.routes)
  var listings = parse_trips(files.trips, routes)
  add_stop_times(edit listings, files.stop_times, all_stops)
  if files.frequencies is some(file) { add_frequencies(edit listings, file) }

  var timed = timed_trips(listings, files.stop_times)
  directions.infer(edit timed)
  termini = Set.of(timed.map(trip => trip.origin))
  Feed {
    stops: all_stops,
    bus_routes: Set.of(routes.values().filter(route => route.is_bus).map(route => route.name)),
    movements: Movements(timed, termini),
    calendar: calendar.parse(files.calendar, files.calendar_dates),
    by_service: trips_by_service(timed, listings, termini),
  }
}

// These are GTFS's basic and extended codes for buses, coaches and trolleybuses.
fn is_bus(route_type: u32) -> Bool { route_type is 3 | 11 | 200..=299 | 700..=800 }

fn parse_routes(file: Sheet) -> Map<Text, Route> {
  var routes = Map<Text, Route>()
  file.each_row(["route_id", "route_type"], row => {
    id = row.required("route_id")
    if routes.has(id) { fail row.invalid("route {id} is listed twice") }
    name = row.optional("route_short_name") else id
    routes[id] = Route { name, is_bus: is_bus(row.number("route_type")) }
  })

  routes
}

fn parse_trips(file: Sheet, routes: Map<Text, Route>) -> Map<Text, Listing> {
  var listings = Map<Text, Listing>()
  file.each_row(["route_id", "service_id", "trip_id"], row => {
    id = row.required("trip_id")
    if listings.has(id) { fail row.invalid("trip {id} is listed twice") }
    route = routes.get(row.required("route_id")) else fail row.misfit("route_id", "in routes.txt")
    direction = row.optional("direction_id") else ""
    listings[id] = Listing { route, direction, service: row.required("service_id") }
  })

  listings
}

fn add_stop_times(edit listings: Map<Text, Listing>, file: Sheet, all_stops: Stops) {
  file.each_row(["trip_id", "stop_id", "stop_sequence"], row => {
    edit listing =
      listings.get(row.required("trip_id")) else fail row.misfit("trip_id", "in trips.txt")
    if row.optional("stop_id") is none { return }  // The row is for a zone that's served on demand.
    (arrives, leaves) = (row.optional_time("arrival_time"), row.optional_time("departure_time"))
    listing.stop_times.push(StopTime {
      sequence: row.number("stop_sequence"),
      stop: all_stops.named_in(row, "stop_id"),
      arrives: arrives else leaves,
      leaves: leaves else arrives,
      can_board: row.optional("pickup_type") != "1",
    })
  })
}

fn add_frequencies(edit listings: Map<Text, Listing>, file: Sheet) {
  file.each_row(["trip_id", "start_time", "end_time", "headway_secs"], row => {
    edit listing =
      listings.get(row.required("trip_id")) else fail row.misfit("trip_id", "in trips.txt")
    headway = Int(row.number("headway_secs"))
    if headway == 0 { fail row.misfit("headway_secs", "above 0") }
    (from, until) = (row.time("start_time"), row.time("end_time"))
    if not listing.route.is_bus { return }
    if until <= from {
      fail row.invalid("the period has to end after it starts (1 a.m. the next day is 25:00)")
    }

    if listing.periods.any(other => other.from < until and from < other.until) {
      fail row.invalid("the period overlaps another of trip {row.required("trip_id")}")
    }

    listing.periods.push(Period { from, until, headway })
  })
}

// The bus trips, in the order of trips.txt and with all of their calls.
fn timed_trips(listings: Map<Text, Listing>, file: Sheet) -> List<Trip> {
  var timed = List<Trip>()
  for id, listing in listings {
    // A trip with no times at all is booked on demand, and promises nothing.
    if not listing.route.is_bus or listing.stop_times.all(row => row.leaves is none) { continue }
    timed.push(timed_trip(id, listing, file))
  }

  timed
}

// A feed may give times only at the main stops. The stops between them are spaced evenly, from
// leaving one to arriving at the next.
fn timed_trip(id: Str, listing: Listing, file: Sheet) -> Trip {
  rows = one_row_for_each_call(listing.stop_times.sorted_by(row => row.sequence))
  starts = rows[0].leaves else fail file.invalid(none, "trip {id} has no time at its first stop")
  ends = rows[rows.size - 1].arrives
    else fail file.invalid(none, "trip {id} has no time at its last stop")

  var calls = List<Call>(), previous = starts
  for index, row in rows {
    is_last = index == rows.size - 1
    due = if is_last { ends } else { row.leaves else continue }
    untimed = rows[calls.size..index]
    arrives = row.arrives else due
    if due < previous or not (untimed.is_empty() or previous <= arrives <= due) {
      fail file.invalid(none, "the times of trip {id} go backward")
    }

    for step, between in untimed {
      estimate = previous + (arrives - previous) * (step + 1) / (untimed.size + 1)
      calls.push(Call { stop: between.stop, due: estimate, can_board: between.can_board })
    }

    calls.push(Call { stop: row.stop, due, can_board: row.can_board and not is_last })
    previous = due
  }

  line = Line { route: listing.route.name, direction: listing.direction }
  (origin, destination) = (rows[0].stop, rows[rows.size - 1].stop)
  Trip { id, line, origin, starts, destination, ends, calls }
}

// A feed may list a stop twice in a row, for the arrival and the departure, but a volunteer notes
// the bus once.
fn one_row_for_each_call(rows: [StopTime]) -> List<StopTime> {
  // A tour with no other stop does leave and come back.
  if rows.all(row => row.stop == rows[0].stop) { return copy rows }

  var joined = List<StopTime>()
  for row in rows {
    if edit joined.last() is some(earlier) and earlier.stop == row.stop {
      earlier.arrives = earlier.arrives else row.arrives
      earlier.leaves = row.leaves else earlier.leaves
      earlier.can_board = earlier.can_board or row.can_board
    } else {
      joined.push(row)
    }
  }

  joined
}

// What each service promises: its trips, with just the calls where a bus is expected to be seen.
fn trips_by_service(
  take timed: List<Trip>,
  listings: Map<Text, Listing>,
  termini: Set<StopId>,
) -> Map<Text, List<Trip>> {
  var by_service = Map<Text, List<Trip>>()
  for edit trip in timed { trip.calls.truncate(trip.expected_calls(termini).size) }
  for trip in take timed {
    listing = listings.get(trip.id) else panic("each trip was made from a listing")
    by_service.get_or_insert(listing.service, []).append(departures(trip, listing.periods))
  }

  by_service
}

// A trip leaves on each headway of its periods, or just once if it has none.
fn departures(take trip: Trip, periods: [Period]) -> List<Trip> {
  if periods.is_empty() { return [trip] }

  var repeated = List<Trip>()
  for Period { from, until, headway } in periods {
    for start in from..until by headway { repeated.push(trip.shifted(start - trip.starts)) }
  }

  repeated
}

// Returns the trips that are allowed to pass one of the `surveyed` stops on one of the `days`, with
// just their calls at those stops, in the order that they start. Days count from 1970.
pub fn Feed.trips_on(
  self,
  days: Set<Int>,
  surveyed: Set<StopId>,
  allowance: Allowance,
) -> List<Trip> {
  var found = List<Trip>()
  for service, listed in @by_service {
    trimmed =
      listed.map(trip => Trip { ..trip, calls: trip.calls.filter(call => surveyed.has(call.stop)) })

    for date in service_dates(days, listed) {
      if not @calendar.runs(service, date) { continue }
      for trip in trimmed {
        dated = trip.shifted(clock.midnight(date))
        if dated.calls.any(call => touches(allowance.window(call.due), days)) { found.push(dated) }
      }
    }
  }

  found.sorted_by(trip => (trip.starts, trip.id[..]))
}

// A trip can run past midnight, and its window can reach into the day before or after.
fn service_dates(days: Set<Int>, listed: [Trip]) -> Set<time.Date> {
  latest = listed.map(trip => trip.ends).max() else panic("a service is added with a trip")
  var dates = Set<time.Date>()
  for day in days {
    for near in day - latest / clock.day - 1..=day + 1 {
      if time.DayNumber.of(near) is some(number) { dates.add(time.Date.from_day_number(number)) }
    }
  }

  dates
}

fn touches(window: clock.Span, days: Set<Int>) -> Bool {
  days.has(window.from.floor_div(clock.day)) or days.has(window.until.floor_div(clock.day))
}
