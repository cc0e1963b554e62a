// nevercame TIMETABLE WATCHES SIGHTINGS
//
// Reads the files and prints the report. Only this module touches the outside world.
import cli
import io
import system
import ./by_stop
import ./findings { Standards }
import ./gtfs
import ./report
import ./sheet { InvalidInput, Sheet }
import ./survey
import ./trips { Allowance, Minutes }
import ./waits

// Pairs volunteers' sightings of buses with the timetable, and reports late, turned and missing
// trips, and how long riders waited.
data Options {
  timetable: cli.File,          // the folder of an unzipped GTFS feed
  watches: cli.File,            // a CSV file with the columns date, stop, from and until
  sightings: cli.File,          // a CSV file with date, stop, time, fleet and, if noted, route
  max_early: Minutes = 5,       // how long before it is due a trip may pass a stop
  max_late: Minutes = 30,       // how long after it is due a trip may pass a stop
  late_after: Minutes = 5,      // a bus is late if it's more than this far behind
  bunched_within: Minutes = 2,  // buses are bunched if they're this close
  shows_stops: Bool,            // add a table of the buses and waits at each stop
}

Options is cli.Cli {
  timetable as "TIMETABLE",
  watches as "WATCHES",
  sightings as "SIGHTINGS",
  max_early as "--max-early MINUTES",
  max_late as "--max-late MINUTES",
  late_after as "--late-after MINUTES",
  bunched_within as "--bunched-within MINUTES",
  shows_stops as "--by-stop"
}

fn read_sheet(file: cli.File) -> Sheet {
  Sheet { name: file.text(), text: io.read_text(file.path()) }
}

fn read_part(folder: Path, name: Str) -> Sheet {
  Sheet { name, text: io.read_text("{folder}/{name}") }
}

fn read_optional_part(folder: Path, name: Str) -> Sheet? {
  read_part(folder, name) catch io.Error { reason: :missing, .. } { none }
}

fn read_feed(timetable: cli.File) -> gtfs.Feed {
  folder = timetable.path()
  if io.stat(folder)?.kind == :file {
    fail InvalidInput {
      file: timetable.text(),
      line: none,
      problem: "unzip the feed, and name its folder",
    }
  }

  files = gtfs.Files {
    stops: read_part(folder, "stops.txt"),
    routes: read_part(folder, "routes.txt"),
    trips: read_part(folder, "trips.txt"),
    stop_times: read_part(folder, "stop_times.txt"),
    calendar: read_optional_part(folder, "calendar.txt"),
    calendar_dates: read_optional_part(folder, "calendar_dates.txt"),
    frequencies: read_optional_part(folder, "frequencies.txt"),
  }

  if files.calendar is none and files.calendar_dates is none {
    problem = "there's neither a calendar.txt nor a calendar_dates.txt"
    fail InvalidInput { file: timetable.text(), line: none, problem }
  }

  gtfs.parse(files)
}

fn run(options: Options) -> Text {
  feed = read_feed(options.timetable)
  (watches, sightings) = (read_sheet(options.watches), read_sheet(options.sightings))
  observed = survey.parse(watches, sightings, feed.stops, feed.bus_routes)

  allowance = Allowance { early: options.max_early, late: options.max_late }
  standards = Standards {
    allowance,
    late_after: options.late_after,
    bunched_within: options.bunched_within,
  }

  scheduled = feed.trips_on(observed.days(), observed.stops(), allowance)
  found = findings.of(observed, scheduled, feed.stops, feed.movements, standards)
  stop_rows: List<by_stop.Row> = if options.shows_stops {
    by_stop.rows(scheduled, found)
  } else {
    []
  }

  report.text(observed, found, waits.by_route_and_hour(scheduled, found), stop_rows, feed.stops)
}

// Prints the message on standard error, with any control characters escaped, and returns the code.
fn report_error(exit_code: u8, message: Str) -> u8 {
  io.report(exit_code, "nevercame: {system.unquoted_line(message)}")
}

fn main() -> u8 {
  options = cli.read<Options>("nevercame") catch e { return cli.report(e) }
  output = run(options) catch e {
    return match e {
      InvalidInput(invalid) => report_error(1, "{invalid.message()}")
      io.Error(unreadable) => report_error(2, "{unreadable}")
    }
  }

  io.with_stdout(print => print(output)) catch e {
    return report_error(3, "the output is incomplete: {e.text()}")
  }

  0
}
