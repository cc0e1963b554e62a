// The stops in a GTFS feed's stops.txt, and how far apart they are.
import ./clock { Seconds }
import ./sheet { Row, Sheet }

const earth_radius_meters = 6_371_000.0
const top_speed_meters_per_second = 35  // 126 km/h, in a straight line

pub type StopId = Size  // A position in `Stops.all`.

// Meters from the center of the Earth.
type Coordinate = Int where -6_371_000 <= it <= 6_371_000
pub data Position { x: Coordinate, y: Coordinate, z: Coordinate }

pub data Stop { name: Text, position: Position? }
pub type Stops { pub readonly all: List<Stop>, ids: Map<Text, StopId> }

pub fn parse(sheet: Sheet) -> Stops {
  var stops = Stops { all: [], ids: Map() }
  sheet.each_row(["stop_id"], row => {
    id = row.required("stop_id")
    if stops.ids.has(id) { fail row.invalid("stop {id} is listed twice") }
    stops.ids[id] = stops.all.size

    // The two sides of a street usually share a name, so the id is part of it.
    name: Text = if row.optional("stop_name") is some(words) { "{words} ({id})" } else { id }
    stops.all.push(Stop { name, position: parse_position(row) })
  })

  stops
}

fn parse_position(row: Row) -> Position? {
  if row.optional("stop_lat") is none and row.optional("stop_lon") is none { return none }
  latitude = parse_angle(row, "stop_lat", 90.0)
  longitude = parse_angle(row, "stop_lon", 180.0)
  Position {
    x: coordinate(latitude.cos() * longitude.cos()),
    y: coordinate(latitude.cos() * longitude.sin()),
    z: coordinate(latitude.sin()),
  }
}

// Reads degrees, and returns radians.
fn parse_angle(row: Row, column: Str, limit: F64) -> F64 {
  if row.required(column).to_float() is some(degrees) and degrees.abs() <= limit {
    return degrees.to_radians()
  }

  fail row.misfit(column, "a number from -{limit} to {limit}")
}

fn coordinate(fraction: F64) -> Coordinate {
  (fraction * earth_radius_meters).to_int() else panic("sines and cosines are at most 1")
}

// Returns the stop whose stop_id is in a cell.
pub fn Stops.named_in(self, row: Row, column: Str) -> StopId {
  @ids.get(row.required(column)) else fail row.misfit(column, "a stop_id in the timetable")
}

// The least time that any bus needs between two stops. It's 0 if a position isn't known.
pub fn Stops.least_travel_time(self, from: StopId, to: StopId) -> Seconds {
  claim result >= 0

  (@meters_between(from, to) else 0) / top_speed_meters_per_second
}

// This is in a straight line. It's none if a position is needed and isn't known.
pub fn Stops.meters_between(self, from: StopId, to: StopId) -> Size? {
  if from == to { return 0 }
  a = try @all[from].position
  b = try @all[to].position
  (x, y, z) = (a.x - b.x, a.y - b.y, a.z - b.z)
  (x * x + y * y + z * z).isqrt()
}

fn parse_text(text: Str) -> Stops { parse(Sheet { name: "stops.txt", text }) }

test "a degree of latitude takes over 52 minutes, and the date line is no barrier" {
  stops = parse_text("stop_id,stop_lat,stop_lon\na,50,180\nb,51,180\nc,50,-180\nd,,\n")
  expect stops.least_travel_time(0, 1) / clock.minute == 52
  expect stops.least_travel_time(0, 2) == 0 and stops.least_travel_time(0, 3) == 0
}

expect parse_text("stop_id,stop_name\na,Mill\nb,\n").all.map(stop => stop.name) == ["Mill (a)", "b"]
expect parse_text("stop_id\na\na\n") fails sheet.InvalidInput { line: 3, .. }

expect parse_text(
  "stop_id,stop_lat,stop_lon\na,{each("91", "nan", "")},0\n"
) fails sheet.InvalidInput { line: 2, .. }
