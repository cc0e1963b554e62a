// Runs the real main on a simulated machine, for main.tests and the tests in reports/.
import server/scenarios { CommandResult, run_command, write_file }
import ./main

const timetable: [(Str, [u8])] = embed "../example/timetable/"
const watches: [u8] = embed "../example/watches.csv"
const sightings: [u8] = embed "../example/sightings.csv"

pub const inputs = "feed watches.csv sightings.csv"

pub fn example_files() -> List<(Text, List<u8>)> {
  var files: List<(Text, List<u8>)> = [("watches.csv", watches), ("sightings.csv", sightings)]
  for (name, contents) in timetable { files.push(("feed/{name}", contents)) }
  files
}

pub fn with_files(files: [(Text, List<u8>)], scene: fn()) {
  borrowed = files.map(file => (file.0[..], file.1[..]))
  scenarios.run(main.main, autostart: false, files: borrowed, scene)
}

pub fn with_example(scene: fn()) { with_files(example_files(), scene) }

// Runs the command on a small feed, whose trips run on weekdays, and expects the whole report.
// - A trip is `trip_id,route_id,direction_id` and then its calls, as in "first,r7,0 A08:00 B08:10".
//   A call may have no time.
// - A watch is `date,stop,from,until`, and a sighting is `date,stop,time,fleet,route`.
// If no row has a direction_id or a route, the file has no such column. `feed` has any files to
// add to the feed, or to put in place of its own.
pub fn expect_report(
  timed: [Str],
  watched: [Str],
  seen: [Str],
  printed: Str,
  options: Str = "",
  feed: [(Str, Str)] = [],
) {
  trip_rows = timed.map(trip => "w,{trip.cut(' ').0}")
  files: [(Str, Str)] = [
    ("feed/stops.txt", stops),
    ("feed/routes.txt", "route_id,route_short_name,route_type\nr7,7,3\nr12,12,3"),
    ("feed/calendar.txt", weekdays),
    ("feed/trips.txt", csv_text("service_id,trip_id,route_id,direction_id", trip_rows.join("\n"))),
    ("feed/stop_times.txt", stop_times(timed)),
    ("watches.csv", csv_text("date,stop,from,until", watched.join("\n"))),
    ("sightings.csv", csv_text("date,stop,time,fleet,route", seen.join("\n"))),
  ]

  with_files(files.map(((name, text)) => (name, copy text.bytes)), () => {
    for (name, text) in feed { write_file("feed/{name}", text) }
    expect run_command("{options} {inputs}") == CommandResult { stdout: printed }
  })
}

const stops = "stop_id,stop_name\nA,Station\nB,Market\nC,Hospital\nD,Moor Top\nE,Quarry\nF,Depot"
const weekdays = """
  service_id,monday,tuesday,wednesday,thursday,friday,saturday,sunday,start_date,end_date
  w,1,1,1,1,1,0,0,20270101,20271231
  """

// The file has as many of the headings as its longest row has cells.
fn csv_text(headings: Str, rows: Str) -> Text {
  width = rows.lines().map(row => row.count(",") + 1).max() else panic("there's a row")
  "{headings.split(',').list()[..width].join(",")}\n{rows}"
}

fn stop_times(timed: [Str]) -> Text {
  var text = "trip_id,departure_time,stop_id,stop_sequence"
  for trip in timed {
    words = trip.words().list()
    for at, call in words[1..] {
      time: Text = if call.size > 1 { "{call[1..]}:00" } else { "" }
      text.add("\n{words[0].cut(',').0},{time},{call[..1]},{at + 1}")
    }
  }

  text
}
