// These tests run the real main on a simulated machine, with the files in example/.
import random
import server/scenarios { CommandResult, run_command, start_command, write_file }

const timetable: [(Str, [u8])] = embed "../example/timetable/"
const watches: [u8] = embed "../example/watches.csv"
const sightings: [u8] = embed "../example/sightings.csv"
const example_report: [u8] = embed "../example/report.txt"

const inputs = "feed watches.csv sightings.csv"

fn example_files() -> List<(Text, List<u8>)> {
  var files: List<(Text, List<u8>)> = [("watches.csv", watches), ("sightings.csv", sightings)]
  for (name, contents) in timetable { files.push(("feed/{name}", contents)) }
  files
}

fn with_files(files: [(Text, List<u8>)], scene: fn()) {
  borrowed = files.map(file => (file.0[..], file.1[..]))
  scenarios.run(main, autostart: false, files: borrowed, scene)
}

fn with_example(scene: fn()) { with_files(example_files(), scene) }

fn refusal(exit_code: u8, message: Str) -> CommandResult {
  CommandResult { exit_code, stderr: "nevercame: {message}\n" }
}

test "the example gives its report" with scenarios {
  with_example(() => {
    expect run_command(inputs) == CommandResult { stdout: example_report.utf8_lossy() }
  })
}

test "the options change the window and what counts as late or bunched" with scenarios {
  with_example(() => {
    expect run_command("{inputs} --max-early 2 --max-late 20").stdout
      .contains("from 07:23 to 07:45")
    expect not run_command("{inputs} --max-late 120").stdout.contains("missing")
    expect run_command("{inputs} --late-after 13").stdout.contains("14 min late")
    expect not run_command("{inputs} --late-after 14").stdout.contains("14 min late")
    expect not run_command("{inputs} --bunched-within 0").stdout.contains("bunched with")
    expect run_command("{inputs} --max-late 721").exit_code == 2
  })
}

test "doubtful notes are listed, and nothing is called missing because of them" with scenarios {
  with_example(() => {
    write_file(
      "watches.csv",
      """
        date,stop,from,until
        2027-01-08,105,7:00,8:15
        2027-01-08,202,6:00,6:30
        """,
    )
    write_file(
      "sightings.csv",
      """
        date,stop,time,fleet
        2027-01-08,105,7:05,9
        2027-01-08,105,7:45,8
        2027-01-08,103,7:45,8
        """,
    )

    printed = run_command(inputs).stdout
    expect printed.contains("not seen, unless it was the bus at College (105) at 07:45 (line 3)")
    expect not printed.contains("missing")
    expect printed.ends_with("""
      2027-01-08 06:00  no bus was noted at Library (202) from 06:00 to 06:30
      2027-01-08 07:05  bus 9 fills no trip: College (105) at 07:05 (line 2)
      2027-01-08 07:45  bus 8 can't have been at both Hospital (103) at 07:45 (line 4) and College (105) at 07:45 (line 3)
      2027-01-08 07:45  no watch is listed for Hospital (103) at 07:45 (line 4)

      """)
  })
}

test "a bus that's seen coming back too soon is reported as turned" with scenarios {
  with_example(() => {
    write_file(
      "sightings.csv",
      "date,stop,time,fleet\n2027-01-08,101,7:05,1\n2027-01-08,202,7:20,1",
    )
    write_file(
      "watches.csv",
      "date,stop,from,until\n2027-01-08,101,7:00,7:10\n2027-01-08,202,7:15,7:25",
    )
    expect run_command(inputs).stdout
      .contains("last seen at Market (101) at 07:05, on its next trip at Library (202) at 07:20")
  })
}

test "a bus isn't called turned back at a stop that its trip lists twice in a row" with scenarios {
  with_example(() => {
    write_file(
      "feed/stop_times.txt",
      """
        trip_id,departure_time,stop_id,stop_sequence
        7-north,07:00:00,100,1
        7-north,07:05:00,101,2
        7-north,07:05:00,101,3
        7-north,07:30:00,104,4
        """,
    )
    write_file("watches.csv", "date,stop,from,until\n2027-01-08,101,7:00,7:40")
    rows = [0, 1, 2, 3].map(bus => "2027-01-08,101,7:{bus}5,{bus}")
    write_file("sightings.csv", "date,stop,time,fleet\n{rows.join("\n")}")
    printed = run_command(inputs).stdout
    expect printed.contains("\n7          4        4  ") and not printed.contains("WENT WRONG")
  })
}

test "an early bus is reported where it was farthest ahead" with scenarios {
  with_example(() => {
    write_file(
      "sightings.csv",
      "date,stop,time,fleet\n2027-01-08,101,7:04,1\n2027-01-08,103,7:22:30,1",
    )
    expect run_command(inputs).stdout.contains("early    2 min 30 s early at Hospital (103)")
  })
}

test "a survey on a day with no service says so" with scenarios {
  with_example(() => {
    write_file("watches.csv", "date,stop,from,until\n2027-01-09,101,7:00,9:00")
    write_file("sightings.csv", "date,stop,time,fleet")
    expect run_command(inputs).stdout.starts_with("No trip in the timetable was due")
  })
}

test "there's no table by stop if nobody could board where the volunteers were" with scenarios {
  with_example(() => {
    write_file("watches.csv", "date,stop,from,until\n2027-01-08,105,7:00,9:00")
    plain = run_command(inputs)
    expect plain.stdout.starts_with("TRIPS BY ROUTE")
    expect run_command("--by-stop {inputs}") == plain
  })
}

test "a mistake in a file exits with 1, and a file that can't be read with 2" with scenarios {
  with_example(() => {
    expect run_command("feed sightings.csv watches.csv")
      == refusal(1, "sightings.csv: there's no column called from")
    expect run_command("watches.csv watches.csv sightings.csv")
      == refusal(1, "watches.csv: unzip the feed, and name its folder")
    expect run_command("feed watches.csv x") == refusal(2, `"x": no such file or folder`)
  })
}

test "a feed needs a calendar" with scenarios {
  with_files(example_files().filter(file => file.0 != "feed/calendar.txt"), () => {
    expect run_command(inputs)
      == refusal(1, "feed: there's neither a calendar.txt nor a calendar_dates.txt")
  })
}

test "a damaged file gives a report or a message, and never a crash" (
  file: u8,
  position: u16,
  new_byte: u8?,
) with scenarios {
  var files = example_files()
  edit contents = files[Int(file) % files.size].1
  index = Int(position) % contents.size
  if new_byte is some(byte) { contents[index] = byte } else { contents.truncate(index) }
  with_files(files, () => {
    result = run_command(inputs)
    if result.exit_code == 0 {
      expect result.stdout != "" and result.stderr == ""
    } else {
      expect result.exit_code == if result.stderr.contains("UTF-8") { 2 } else { 1 }
      expect result.stdout == "" and result.stderr.starts_with("nevercame: ")
    }
  })
}

test "a reader that goes away ends the tool with 141" with scenarios {
  with_example(() => {
    process = start_command(inputs)
    process.close_output()
    expect process.wait_for_exit(1m) == 141
  })
}

// Runs the command on a small feed, whose trips run on weekdays, and expects the whole report.
// - A trip is `trip_id,route_id,direction_id` and then its calls, as in "first,r7,0 A08:00 B08:10".
// - A watch is `date,stop,from,until`, and a sighting is `date,stop,time,fleet,route`.
// If no row has a direction_id or a route, the file has no such column.
fn expect_report(timed: [Str], watched: [Str], seen: [Str], printed: Str, options: Str = "") {
  trip_rows = timed.map(trip => "w,{trip.cut(' ').0}")
  files: [(Str, Str)] = [
    ("feed/stops.txt", stops),
    ("feed/routes.txt", "route_id,route_short_name,route_type\nr7,7,3\nr12,12,3"),
    ("feed/calendar.txt", weekdays),
    ("feed/trips.txt", csv_text("service_id,trip_id,route_id,direction_id", trip_rows.join("\n"))),
    ("feed/stop_times.txt", stop_times(timed)),
    ("watches.csv", csv_text("date,stop,from,until", watched.join("\n"))),
    ("sightings.csv", csv_text("date,stop,time,fleet,route", seen.join("\n"))),
  ]

  with_files(files.map(((name, text)) => (name, copy text.bytes)), () => {
    expect run_command("{options} {inputs}") == CommandResult { stdout: printed }
  })
}

const stops = "stop_id,stop_name\nA,Station\nB,Market\nC,Hospital\nD,Moor Top\nE,Quarry\nF,Depot"
const weekdays = """
  service_id,monday,tuesday,wednesday,thursday,friday,saturday,sunday,start_date,end_date
  w,1,1,1,1,1,0,0,20270101,20271231
  """

// The file has as many of the headings as its longest row has cells.
fn csv_text(headings: Str, rows: Str) -> Text {
  width = rows.lines().map(row => row.count(",") + 1).max() else panic("there's a row")
  "{headings.split(',').list()[..width].join(",")}\n{rows}"
}

fn stop_times(timed: [Str]) -> Text {
  var text = "trip_id,departure_time,stop_id,stop_sequence"
  for trip in timed {
    words = trip.words().list()
    for at, call in words[1..] {
      text.add("\n{words[0].cut(',').0},{call[1..]}:00,{call[..1]},{at + 1}")
    }
  }

  text
}

const two_trips = ["first,r7 A08:00 B08:10 C08:20 D08:30", "second,r7 A09:30 B09:40 C09:50 D10:00"]

test "a turned bus isn't cleared by its trip on the next day" with scenarios {
  expect_report(
    timed: two_trips,
    watched: ["2027-01-04,B,08:00,09:00", "2027-01-04,C,08:00,09:00", "2027-01-05,C,08:00,09:00"],
    seen: ["2027-01-04,B,08:10,401", "2027-01-05,C,08:20,401"],
    printed: """
      TRIPS BY ROUTE
      Route  Trips  On time  Early  Late  Turned back  Started short  Missing  Unconfirmed  Unwatched  Also bunched
      7          2        1      0     0            1              0        0            0          0             0

      AVERAGE WAIT, IN MINUTES
      Route   Hour  Promised  Experienced    Extra  Minutes counted
      7      08:00       9.0      >= 25.0  >= 16.0               50
      >= means that riders were still waiting when a watch ended.

      TRIPS THAT WENT WRONG
      Starts            Route  Trip   Bus  Verdict      Details
      2027-01-04 08:00  7      first  401  turned back  last seen at Market (B) at 08:10, never reached Hospital (C)

      SIGHTINGS AND WATCHES TO CHECK
      When              What
      2027-01-04 08:00  no bus was noted at Hospital (C) from 08:00 to 09:00

      """,
  )
}

test "a turned bus isn't cleared by its later trip on the same day" with scenarios {
  expect_report(
    timed: two_trips,
    watched: ["2027-01-04,B,08:00,09:00", "2027-01-04,C,08:00,10:00"],
    seen: ["2027-01-04,B,08:10,401", "2027-01-04,C,09:50,401"],
    printed: """
      TRIPS BY ROUTE
      Route  Trips  On time  Early  Late  Turned back  Started short  Missing  Unconfirmed  Unwatched  Also bunched
      7          2        1      0     0            1              0        0            0          0             0

      AVERAGE WAIT, IN MINUTES
      Route   Hour  Promised  Experienced  Extra  Minutes counted
      7      08:00      43.6         69.3   25.7               70
      7      09:00      25.0         25.0    0.0               50

      TRIPS THAT WENT WRONG
      Starts            Route  Trip   Bus  Verdict      Details
      2027-01-04 08:00  7      first  401  turned back  last seen at Market (B) at 08:10, never reached Hospital (C)

      """,
  )
}

test "a turned bus isn't cleared by a sighting on the next day that fills no trip" with scenarios {
  expect_report(
    timed: two_trips,
    watched: ["2027-01-04,B,08:00,09:00", "2027-01-04,C,08:00,09:00", "2027-01-05,C,14:00,15:00"],
    seen: ["2027-01-04,B,08:10,401", "2027-01-05,C,14:20,401"],
    printed: """
      TRIPS BY ROUTE
      Route  Trips  On time  Early  Late  Turned back  Started short  Missing  Unconfirmed  Unwatched  Also bunched
      7          1        0      0     0            1              0        0            0          0             0

      AVERAGE WAIT, IN MINUTES
      Route   Hour  Promised  Experienced    Extra  Minutes counted
      7      08:00       8.3      >= 35.0  >= 26.7               30
      >= means that riders were still waiting when a watch ended.

      TRIPS THAT WENT WRONG
      Starts            Route  Trip   Bus  Verdict      Details
      2027-01-04 08:00  7      first  401  turned back  last seen at Market (B) at 08:10, never reached Hospital (C)

      SIGHTINGS AND WATCHES TO CHECK
      When              What
      2027-01-04 08:00  no bus was noted at Hospital (C) from 08:00 to 09:00
      2027-01-05 14:20  bus 401 fills no trip: Hospital (C) at 14:20 (line 3)

      """,
  )
}

test "a bus that's on no other trip, exactly two hours after it was due, was held up"
    with scenarios {
  expect_report(
    timed: two_trips,
    watched: ["2027-01-04,B,08:00,09:00", "2027-01-04,C,08:00,10:30"],
    seen: ["2027-01-04,B,08:16,401", "2027-01-04,C,09:50,402", "2027-01-04,C,10:20,401"],
    printed: """
      TRIPS BY ROUTE
      Route  Trips  On time  Early  Late  Turned back  Started short  Missing  Unconfirmed  Unwatched  Also bunched
      7          2        1      0     1            0              0        0            0          0             0

      AVERAGE WAIT, IN MINUTES
      Route   Hour  Promised  Experienced  Extra  Minutes counted
      7      08:00      43.6         70.1   26.5               70
      7      09:00      25.0         25.0    0.0               50

      TRIPS THAT WENT WRONG
      Starts            Route  Trip   Bus  Verdict  Details
      2027-01-04 08:00  7      first  401  late     6 min late at Market (B)

      SIGHTINGS AND WATCHES TO CHECK
      When              What
      2027-01-04 10:20  bus 401 fills no trip: Hospital (C) at 10:20 (line 4)

      """,
  )
}

test "a bus that's seen a minute past the two hours turned back" with scenarios {
  expect_report(
    timed: two_trips,
    watched: ["2027-01-04,B,08:00,09:00", "2027-01-04,C,08:00,10:30"],
    seen: ["2027-01-04,B,08:16,401", "2027-01-04,C,09:50,402", "2027-01-04,C,10:21,401"],
    printed: """
      TRIPS BY ROUTE
      Route  Trips  On time  Early  Late  Turned back  Started short  Missing  Unconfirmed  Unwatched  Also bunched
      7          2        1      0     0            1              0        0            0          0             0

      AVERAGE WAIT, IN MINUTES
      Route   Hour  Promised  Experienced  Extra  Minutes counted
      7      08:00      43.6         70.1   26.5               70
      7      09:00      25.0         25.0    0.0               50

      TRIPS THAT WENT WRONG
      Starts            Route  Trip   Bus  Verdict      Details
      2027-01-04 08:00  7      first  401  turned back  last seen at Market (B) at 08:16, never reached Hospital (C)

      SIGHTINGS AND WATCHES TO CHECK
      When              What
      2027-01-04 10:21  bus 401 fills no trip: Hospital (C) at 10:21 (line 4)

      """,
  )
}

test "an unidentified bus in the window spares a bus that's next seen on another trip"
    with scenarios {
  expect_report(
    timed: two_trips,
    watched: ["2027-01-04,B,08:00,09:00", "2027-01-04,C,08:00,09:00", "2027-01-05,C,08:00,09:00"],
    seen: ["2027-01-04,B,08:10,401", "2027-01-04,C,08:22,?", "2027-01-05,C,08:20,401"],
    printed: """
      TRIPS BY ROUTE
      Route  Trips  On time  Early  Late  Turned back  Started short  Missing  Unconfirmed  Unwatched  Also bunched
      7          2        2      0     0            0              0        0            0          0             0

      AVERAGE WAIT, IN MINUTES
      Route   Hour  Promised  Experienced  Extra  Minutes counted
      7      08:00       9.0          9.8    0.8               50

      """,
  )
}

test "a watch that's too short spares a bus that's next seen on another trip" with scenarios {
  expect_report(
    timed: two_trips,
    watched: ["2027-01-04,B,08:00,09:00", "2027-01-04,C,08:00,08:49", "2027-01-05,C,08:00,09:00"],
    seen: ["2027-01-04,B,08:10,401", "2027-01-05,C,08:20,401"],
    printed: """
      TRIPS BY ROUTE
      Route  Trips  On time  Early  Late  Turned back  Started short  Missing  Unconfirmed  Unwatched  Also bunched
      7          2        2      0     0            0              0        0            0          0             0

      AVERAGE WAIT, IN MINUTES
      Route   Hour  Promised  Experienced    Extra  Minutes counted
      7      08:00       9.0      >= 20.6  >= 11.6               50
      >= means that riders were still waiting when a watch ended.

      SIGHTINGS AND WATCHES TO CHECK
      When              What
      2027-01-04 08:00  no bus was noted at Hospital (C) from 08:00 to 08:49

      """,
  )
}

test "a misread number doesn't fill a canceled trip, or turn its own bus back" with scenarios {
  expect_report(
    timed: ["first,r7 A08:00 B08:10 C08:20 D08:30", "second,r7 A08:10 B08:20 C08:30 D08:40"],
    watched: ["2027-01-04,A,07:50,09:10", "2027-01-04,B,07:50,09:10", "2027-01-04,C,07:50,09:10"],
    seen: ["2027-01-04,A,08:10,401", "2027-01-04,B,08:20,401", "2027-01-04,C,08:30,407"],
    printed: """
      TRIPS BY ROUTE
      Route  Trips  On time  Early  Late  Turned back  Started short  Missing  Unconfirmed  Unwatched  Also bunched
      7          2        1      0     0            0              0        0            1          0             0

      AVERAGE WAIT, IN MINUTES
      Route   Hour  Promised  Experienced  Extra  Minutes counted
      7      07:00      15.0         25.0   10.0               30
      7      08:00       6.7         11.7    5.0               60

      TRIPS THAT WENT WRONG
      Starts            Route  Trip   Bus  Verdict      Details
      2027-01-04 08:00  7      first  -    unconfirmed  not seen, unless it was the bus at Hospital (C) at 08:30 (line 4)

      SIGHTINGS AND WATCHES TO CHECK
      When              What
      2027-01-04 08:30  bus 407 was noted only once, and may be misread: Hospital (C) at 08:30 (line 4)

      """,
  )
}

test "a number is doubted 5 minutes from when another bus should have passed" with scenarios {
  expect_report(
    timed: ["first,r7 A08:00 B08:10 C08:20 D08:30", "second,r7 A08:20 B08:30 C08:40 D08:50"],
    watched: ["2027-01-04,A,07:50,09:20", "2027-01-04,B,07:50,09:20", "2027-01-04,C,07:50,09:20"],
    seen: ["2027-01-04,A,08:18,407", "2027-01-04,B,08:33,401", "2027-01-04,C,08:44,401"],
    printed: """
      TRIPS BY ROUTE
      Route  Trips  On time  Early  Late  Turned back  Started short  Missing  Unconfirmed  Unwatched  Also bunched
      7          2        1      0     0            0              0        0            1          0             0

      AVERAGE WAIT, IN MINUTES
      Route   Hour  Promised  Experienced    Extra  Minutes counted
      7      07:00      15.0         36.7     21.7               30
      7      08:00       9.4      >= 19.8  >= 10.4               90
      >= means that riders were still waiting when a watch ended.

      TRIPS THAT WENT WRONG
      Starts            Route  Trip   Bus  Verdict      Details
      2027-01-04 08:00  7      first  -    unconfirmed  not seen, unless it was the bus at Station (A) at 08:18 (line 2)

      SIGHTINGS AND WATCHES TO CHECK
      When              What
      2027-01-04 08:18  bus 407 was noted only once, and may be misread: Station (A) at 08:18 (line 2)

      """,
  )
}

test "a number is believed 6 minutes from when another bus should have passed" with scenarios {
  expect_report(
    timed: ["first,r7 A08:00 B08:10 C08:20 D08:30", "second,r7 A08:20 B08:30 C08:40 D08:50"],
    watched: ["2027-01-04,A,07:50,09:20", "2027-01-04,B,07:50,09:20", "2027-01-04,C,07:50,09:20"],
    seen: ["2027-01-04,A,08:17,407", "2027-01-04,B,08:33,401", "2027-01-04,C,08:44,401"],
    printed: """
      TRIPS BY ROUTE
      Route  Trips  On time  Early  Late  Turned back  Started short  Missing  Unconfirmed  Unwatched  Also bunched
      7          2        0      0     0            1              1        0            0          0             0

      AVERAGE WAIT, IN MINUTES
      Route   Hour  Promised  Experienced    Extra  Minutes counted
      7      07:00      15.0         36.3     21.3               30
      7      08:00       9.4      >= 20.3  >= 10.9               90
      >= means that riders were still waiting when a watch ended.

      TRIPS THAT WENT WRONG
      Starts            Route  Trip    Bus  Verdict        Details
      2027-01-04 08:00  7      first   407  turned back    last seen at Station (A) at 08:17, never reached Market (B)
      2027-01-04 08:20  7      second  401  started short  first seen at Market (B) at 08:33, never came to Station (A)

      """,
  )
}

test "a waiting bus that's noted twice doesn't fill a canceled trip" with scenarios {
  expect_report(
    timed: ["first,r7 A08:00 B08:10 C08:20 D08:30", "second,r7 A08:10 B08:20 C08:30 D08:40"],
    watched: ["2027-01-04,A,07:50,09:10", "2027-01-04,B,07:50,09:10", "2027-01-04,C,07:50,09:10"],
    seen: [
      "2027-01-04,A,08:10,401", "2027-01-04,B,08:18,401", "2027-01-04,B,08:21,401",
      "2027-01-04,C,08:30,401",
    ],
    printed: """
      TRIPS BY ROUTE
      Route  Trips  On time  Early  Late  Turned back  Started short  Missing  Unconfirmed  Unwatched  Also bunched
      7          2        1      0     0            0              0        0            1          0             0

      AVERAGE WAIT, IN MINUTES
      Route   Hour  Promised  Experienced  Extra  Minutes counted
      7      07:00      15.0         24.3    9.3               30
      7      08:00       6.7         11.1    4.4               60

      TRIPS THAT WENT WRONG
      Starts            Route  Trip   Bus  Verdict      Details
      2027-01-04 08:00  7      first  -    unconfirmed  not seen, unless it was the bus at Market (B) at 08:18 (line 3)

      SIGHTINGS AND WATCHES TO CHECK
      When              What
      2027-01-04 08:18  bus 401 can't have been at both Market (B) at 08:18 (line 3) and Market (B) at 08:21 (line 4)

      """,
  )
}

test "a bus that's noted twice at its first stop, 10 minutes apart, clashes" with scenarios {
  expect_report(
    timed: ["first,r7 A08:00 B08:10 C08:20 D08:30", "second,r7 A08:10 B08:20 C08:30 D08:40"],
    watched: ["2027-01-04,A,07:50,09:10", "2027-01-04,B,07:50,09:10", "2027-01-04,C,07:50,09:10"],
    seen: [
      "2027-01-04,A,08:00,401", "2027-01-04,A,08:10,401", "2027-01-04,B,08:20,401",
      "2027-01-04,C,08:30,401",
    ],
    printed: """
      TRIPS BY ROUTE
      Route  Trips  On time  Early  Late  Turned back  Started short  Missing  Unconfirmed  Unwatched  Also bunched
      7          2        1      0     0            0              0        0            1          0             0

      AVERAGE WAIT, IN MINUTES
      Route   Hour  Promised  Experienced  Extra  Minutes counted
      7      07:00      15.0         21.7    6.7               30
      7      08:00       6.7         11.7    5.0               60

      TRIPS THAT WENT WRONG
      Starts            Route  Trip   Bus  Verdict      Details
      2027-01-04 08:00  7      first  -    unconfirmed  not seen, unless it was the bus at Station (A) at 08:00 (line 2)

      SIGHTINGS AND WATCHES TO CHECK
      When              What
      2027-01-04 08:00  bus 401 can't have been at both Station (A) at 08:00 (line 2) and Station (A) at 08:10 (line 3)

      """,
  )
}

test "a bus that's back at a stop after a short spur doesn't clash" with scenarios {
  expect_report(
    timed: ["spur,r7 A08:00 B08:10 C08:13 B08:16 D08:26"],
    watched: ["2027-01-04,B,08:00,09:00"],
    seen: ["2027-01-04,B,08:10,401", "2027-01-04,B,08:16,401"],
    printed: """
      TRIPS BY ROUTE
      Route  Trips  On time  Early  Late  Turned back  Started short  Missing  Unconfirmed  Unwatched  Also bunched
      7          1        1      0     0            0              0        0            0          0             0

      AVERAGE WAIT, IN MINUTES
      Route   Hour  Promised  Experienced  Extra  Minutes counted
      7      08:00       4.3          4.3    0.0               16

      """,
  )
}

test "buses that pass each other aren't bunched, in a feed with no direction_id" with scenarios {
  expect_report(
    timed: [
      "out1,r7 A08:00 B08:10 C08:20 D08:30",
      "out2,r7 A08:30 B08:40 C08:50 D09:00",
      "back1,r7 D08:05 C08:15 B08:25 A08:35",
      "back2,r7 D08:35 C08:45 B08:55 A09:05",
    ],
    watched: ["2027-01-04,B,08:00,09:00"],
    seen: [
      "2027-01-04,B,08:24,401", "2027-01-04,B,08:25,402", "2027-01-04,B,08:40,403",
      "2027-01-04,B,08:55,404",
    ],
    printed: """
      TRIPS BY ROUTE
      Route  Trips  On time  Early  Late  Turned back  Started short  Missing  Unconfirmed  Unwatched  Also bunched
      7          4        3      0     1            0              0        0            0          0             0

      AVERAGE WAIT, IN MINUTES
      Route   Hour  Promised  Experienced  Extra  Minutes counted
      7      08:00      13.3         12.4   -0.9               95

      TRIPS THAT WENT WRONG
      Starts            Route  Trip  Bus  Verdict  Details
      2027-01-04 08:00  7      out1  401  late     14 min late at Market (B)

      """,
  )
}

test "a short trip with no direction_id is bunched with a long one that goes its way"
    with scenarios {
  expect_report(
    timed: [
      "short,r7 A08:00 B08:10 C08:20",
      "long,r7 A08:10 B08:20 C08:30 D08:40",
      "back,r7 C08:20 B08:30 A08:40",
    ],
    watched: ["2027-01-04,A,07:55,08:20", "2027-01-04,B,08:00,09:00"],
    seen: [
      "2027-01-04,A,08:00,401", "2027-01-04,A,08:10,402", "2027-01-04,B,08:19,401",
      "2027-01-04,B,08:20,402", "2027-01-04,B,08:30,403",
    ],
    printed: """
      TRIPS BY ROUTE
      Route  Trips  On time  Early  Late  Turned back  Started short  Missing  Unconfirmed  Unwatched  Also bunched
      7          3        2      0     1            0              0        0            0          0             2

      AVERAGE WAIT, IN MINUTES
      Route   Hour  Promised  Experienced  Extra  Minutes counted
      7      07:00       2.5          2.5    0.0                5
      7      08:00      10.0         11.4    1.4               60

      TRIPS THAT WENT WRONG
      Starts            Route  Trip   Bus  Verdict  Details
      2027-01-04 08:00  7      short  401  late     9 min late at Market (B); bunched with 402 at Market (B) at 08:19
      2027-01-04 08:10  7      long   402  on time  bunched with 401 at Market (B) at 08:20

      """,
  )
}

test "a bus that's first seen on its second visit to a stop didn't start short there"
    with scenarios {
  expect_report(
    timed: ["spur,r7,0 A08:00 B08:10 C08:20 B08:30 D08:40"],
    watched: ["2027-01-04,B,08:00,09:10"],
    seen: ["2027-01-04,B,08:30,401,7"],
    printed: """
      TRIPS BY ROUTE
      Route  Trips  On time  Early  Late  Turned back  Started short  Missing  Unconfirmed  Unwatched  Also bunched
      7          1        1      0     0            0              0        0            0          0             0

      AVERAGE WAIT, IN MINUTES
      Route   Hour  Promised  Experienced  Extra  Minutes counted
      7      08:00       8.3         15.0    6.7               30

      """,
  )
}

test "a bus that turns back starts its return trip short" with scenarios {
  expect_report(
    timed: [
      "out1,r7,0 A08:00 B08:10 C08:20 D08:30",
      "out2,r7,0 A08:20 B08:30 C08:40 D08:50",
      "back1,r7,1 D08:35 C08:45 B08:55 A09:05",
    ],
    watched: ["2027-01-04,B,08:00,09:30", "2027-01-04,C,08:00,09:30"],
    seen: [
      "2027-01-04,B,08:10,401,7", "2027-01-04,B,08:30,402,7", "2027-01-04,C,08:40,402,7",
      "2027-01-04,B,08:55,401,7",
    ],
    printed: """
      TRIPS BY ROUTE
      Route  Trips  On time  Early  Late  Turned back  Started short  Missing  Unconfirmed  Unwatched  Also bunched
      7          3        1      0     0            1              1        0            0          0             0

      AVERAGE WAIT, IN MINUTES
      Route   Hour  Promised  Experienced    Extra  Minutes counted
      7      08:00      18.7      >= 32.9  >= 14.2              170
      >= means that riders were still waiting when a watch ended.

      TRIPS THAT WENT WRONG
      Starts            Route  Trip   Bus  Verdict        Details
      2027-01-04 08:00  7      out1   401  turned back    last seen at Market (B) at 08:10, never reached Hospital (C)
      2027-01-04 08:35  7      back1  401  started short  first seen at Market (B) at 08:55, never came to Hospital (C), after turning back on the 08:00

      """,
  )
}

test "a short start follows a turn for exactly two hours" with scenarios {
  expect_report(
    timed: [
      "out1,r7,0 A08:00 B08:10 C08:20 D08:30",
      "out2,r7,0 A08:40 B08:50 C09:00 D09:10",
      "back1,r7,1 D09:50 C10:00 B10:10 A10:20",
      "back2,r7,1 D10:30 C10:40 B10:50 A11:00",
    ],
    watched: ["2027-01-04,B,08:00,11:30", "2027-01-04,C,08:00,11:30"],
    seen: [
      "2027-01-04,B,08:10,401,7", "2027-01-04,B,08:50,402,7", "2027-01-04,B,10:10,401,7",
      "2027-01-04,B,10:51,402,7",
    ],
    printed: """
      TRIPS BY ROUTE
      Route  Trips  On time  Early  Late  Turned back  Started short  Missing  Unconfirmed  Unwatched  Also bunched
      7          4        0      0     0            2              2        0            0          0             0

      AVERAGE WAIT, IN MINUTES
      Route   Hour  Promised  Experienced    Extra  Minutes counted
      7      08:00      57.6     >= 123.7  >= 66.1              230
      7      09:00      35.0      >= 80.0  >= 45.0              120
      7      10:00      18.3      >= 41.0  >= 22.7               90
      >= means that riders were still waiting when a watch ended.

      TRIPS THAT WENT WRONG
      Starts            Route  Trip   Bus  Verdict        Details
      2027-01-04 08:00  7      out1   401  turned back    last seen at Market (B) at 08:10, never reached Hospital (C)
      2027-01-04 08:40  7      out2   402  turned back    last seen at Market (B) at 08:50, never reached Hospital (C)
      2027-01-04 09:50  7      back1  401  started short  first seen at Market (B) at 10:10, never came to Hospital (C), after turning back on the 08:00
      2027-01-04 10:30  7      back2  402  started short  first seen at Market (B) at 10:51, never came to Hospital (C)

      SIGHTINGS AND WATCHES TO CHECK
      When              What
      2027-01-04 08:00  no bus was noted at Hospital (C) from 08:00 to 11:30

      """,
  )
}

test "the table by stop shows where buses turned, started short or were missing" with scenarios {
  expect_report(
    timed: [
      "out1,r7,0 A08:00 B08:10 C08:20 D08:30",
      "out2,r7,0 A08:20 B08:30 C08:40 D08:50",
      "back1,r7,1 D08:35 C08:45 B08:55 A09:05",
      "back2,r7,1 D08:55 C09:05 B09:15 A09:25",
      "out3,r7,0 A09:20 B09:30 C09:40 D09:50",
    ],
    watched: ["2027-01-04,B,08:00,10:00", "2027-01-04,C,08:00,10:00"],
    seen: [
      "2027-01-04,B,08:10,401,7", "2027-01-04,B,08:30,402,7", "2027-01-04,C,08:40,402,7",
      "2027-01-04,B,08:55,401,7", "2027-01-04,C,09:05,402,7", "2027-01-04,B,09:15,402,7",
    ],
    printed: """
      TRIPS BY ROUTE
      Route  Trips  On time  Early  Late  Turned back  Started short  Missing  Unconfirmed  Unwatched  Also bunched
      7          5        2      0     0            1              1        1            0          0             0

      AVERAGE WAIT, IN MINUTES
      Route   Hour  Promised  Experienced    Extra  Minutes counted
      7      08:00      24.2      >= 35.0  >= 10.8              240
      7      09:00      15.3      >= 34.2  >= 18.9               90
      >= means that riders were still waiting when a watch ended.

      BUSES AND WAITS BY STOP
      Route  Toward        Stop          Due  Came  Never came  Unknown  Promised  Experienced  Longest
      7      Station (A)   Market (B)      2     2           0        0      22.8         22.8     55.0
      7      Station (A)   Hospital (C)    2     1           1        0      18.7         32.5     65.0
      7      Moor Top (D)  Market (B)      3     2           1        0      22.8      >= 42.8  >= 90.0
      7      Moor Top (D)  Hospital (C)    3     1           1        1      22.0      >= 38.0  >= 80.0

      TRIPS THAT WENT WRONG
      Starts            Route  Trip   Bus  Verdict        Details
      2027-01-04 08:00  7      out1   401  turned back    last seen at Market (B) at 08:10, never reached Hospital (C)
      2027-01-04 08:35  7      back1  401  started short  first seen at Market (B) at 08:55, never came to Hospital (C), after turning back on the 08:00
      2027-01-04 09:20  7      out3   -    missing        due at Market (B) at 09:30, watched from 09:25 to 10:00

      """,
    options: "--by-stop",
  )
}

test "a short start needs a watch that's stretched for a late or an early bus" with scenarios {
  expect_report(
    timed: [
      "first,r7,0 A08:00 B08:10 C08:20 D08:30",
      "second,r7,0 A09:00 B09:10 C09:20 D09:30",
      "third,r7,0 A10:00 B10:10 C10:20 D10:30",
      "fourth,r7,0 A11:00 B11:10 C11:20 D11:30",
    ],
    watched: [
      "2027-01-04,B,08:05,08:28", "2027-01-04,B,09:05,09:27", "2027-01-04,B,10:02,10:17",
      "2027-01-04,B,11:03,11:17", "2027-01-04,C,08:00,12:00",
    ],
    seen: [
      "2027-01-04,C,08:28,401,7", "2027-01-04,C,09:28,402,7", "2027-01-04,C,10:17,403,7",
      "2027-01-04,C,11:17,404,7",
    ],
    printed: """
      TRIPS BY ROUTE
      Route  Trips  On time  Early  Late  Turned back  Started short  Missing  Unconfirmed  Unwatched  Also bunched
      7          4        0      1     1            0              2        0            0          0             0

      AVERAGE WAIT, IN MINUTES
      Route   Hour  Promised  Experienced    Extra  Minutes counted
      7      08:00      27.9      >= 29.3   >= 1.4               65
      7      09:00      27.9      >= 23.8  >= -4.1               65
      7      10:00      26.9      >= 27.8   >= 0.9               68
      7      11:00       8.3      >= 12.7   >= 4.4               27
      >= means that riders were still waiting when a watch ended.

      BUSES AND WAITS BY STOP
      Route  Toward        Stop          Due  Came  Never came  Unknown  Promised  Experienced  Longest
      7      Moor Top (D)  Market (B)      4     0           2        2       3.3      >= 14.5  >= 23.0
      7      Moor Top (D)  Hospital (C)    4     4           0        0      28.0      >= 26.6  >= 60.0

      TRIPS THAT WENT WRONG
      Starts            Route  Trip    Bus  Verdict        Details
      2027-01-04 08:00  7      first   401  started short  first seen at Hospital (C) at 08:28, never came to Market (B)
      2027-01-04 09:00  7      second  402  late           8 min late at Hospital (C)
      2027-01-04 10:00  7      third   403  started short  first seen at Hospital (C) at 10:17, never came to Market (B)
      2027-01-04 11:00  7      fourth  404  early          3 min early at Hospital (C)

      SIGHTINGS AND WATCHES TO CHECK
      When              What
      2027-01-04 08:05  no bus was noted at Market (B) from 08:05 to 08:28
      2027-01-04 09:05  no bus was noted at Market (B) from 09:05 to 09:27
      2027-01-04 10:02  no bus was noted at Market (B) from 10:02 to 10:17
      2027-01-04 11:03  no bus was noted at Market (B) from 11:03 to 11:17

      """,
    options: "--by-stop",
  )
}

test "an unread bus spares a short start if it's near enough, and could be on the route"
    with scenarios {
  expect_report(
    timed: [
      "first,r7,0 A08:00 B08:10 C08:20 D08:30",
      "second,r7,0 A09:00 B09:10 C09:20 D09:30",
      "third,r7,0 A10:00 B10:10 C10:20 D10:30",
      "other,r12,0 B10:10 E10:20",
    ],
    watched: ["2027-01-04,B,08:00,11:00", "2027-01-04,C,08:00,11:00"],
    seen: [
      "2027-01-04,C,08:20,401,7", "2027-01-04,B,08:22,?,", "2027-01-04,C,09:20,402,7",
      "2027-01-04,B,09:23,?,", "2027-01-04,B,10:10,?,12", "2027-01-04,C,10:20,403,7",
    ],
    printed: """
      TRIPS BY ROUTE
      Route  Trips  On time  Early  Late  Turned back  Started short  Missing  Unconfirmed  Unwatched  Also bunched
      7          3        1      0     0            0              2        0            0          0             0
      12         1        0      0     0            0              0        0            1          0             0

      AVERAGE WAIT, IN MINUTES
      Route   Hour  Promised  Experienced    Extra  Minutes counted
      7      08:00      30.0         30.3      0.3              120
      7      09:00      30.0      >= 41.4  >= 11.4              120
      7      10:00       8.3      >= 25.0  >= 16.7               30
      12     08:00     100.0         30.6    -69.4               60
      12     09:00      40.0         22.0    -18.0               60
      12     10:00       5.0          5.0      0.0               10
      >= means that riders were still waiting when a watch ended.

      BUSES AND WAITS BY STOP
      Route  Toward        Stop          Due  Came  Never came  Unknown  Promised  Experienced  Longest
      7      Moor Top (D)  Market (B)      3     0           2        1      28.1      >= 42.7  >= 97.0
      7      Moor Top (D)  Hospital (C)    3     3           0        0      27.1         27.1     60.0
      12     Quarry (E)    Market (B)      1     0           0        1      65.0         24.7     61.0

      TRIPS THAT WENT WRONG
      Starts            Route  Trip    Bus  Verdict        Details
      2027-01-04 09:00  7      second  402  started short  first seen at Hospital (C) at 09:20, never came to Market (B)
      2027-01-04 10:00  7      third   403  started short  first seen at Hospital (C) at 10:20, never came to Market (B)
      2027-01-04 10:10  12     other   -    unconfirmed    not seen, unless it was the bus at Market (B) at 10:10 (line 6)

      """,
    options: "--by-stop",
  )
}

test "a bus that starts short, turns and is bunched has all three in its details" with scenarios {
  expect_report(
    timed: [
      "first,r7,0 A08:00 B08:10 C08:20 D08:30 E08:40",
      "second,r7,0 A08:06 B08:16 C08:26 D08:36 E08:46",
    ],
    watched: [
      "2027-01-04,A,07:50,09:20", "2027-01-04,B,07:50,09:20", "2027-01-04,C,07:50,09:20",
      "2027-01-04,D,07:50,09:20", "2027-01-04,E,07:50,09:20",
    ],
    seen: [
      "2027-01-04,A,08:06,402,7", "2027-01-04,B,08:16,402,7", "2027-01-04,C,08:24,401,7",
      "2027-01-04,C,08:26,402,7", "2027-01-04,D,08:36,402,7", "2027-01-04,E,08:46,402,7",
    ],
    printed: """
      TRIPS BY ROUTE
      Route  Trips  On time  Early  Late  Turned back  Started short  Missing  Unconfirmed  Unwatched  Also bunched
      7          2        1      0     0            1              0        0            0          0             2

      AVERAGE WAIT, IN MINUTES
      Route   Hour  Promised  Experienced  Extra  Minutes counted
      7      07:00      20.0         25.5    5.5               40
      7      08:00       9.2         12.9    3.7               84

      BUSES AND WAITS BY STOP
      Route  Toward      Stop          Due  Came  Never came  Unknown  Promised  Experienced  Longest
      7      Quarry (E)  Station (A)     2     1           1        0       4.3          8.0     16.0
      7      Quarry (E)  Market (B)      2     1           1        0       8.4         13.0     26.0
      7      Quarry (E)  Hospital (C)    2     2           0        0      13.0         16.1     34.0
      7      Quarry (E)  Moor Top (D)    2     1           1        0      17.8         23.0     46.0

      TRIPS THAT WENT WRONG
      Starts            Route  Trip    Bus  Verdict      Details
      2027-01-04 08:00  7      first   401  turned back  first seen at Hospital (C) at 08:24, never came to Market (B); last seen at Hospital (C) at 08:24, never reached Moor Top (D); bunched with 402 at Hospital (C) at 08:24
      2027-01-04 08:06  7      second  402  on time      bunched with 401 at Hospital (C) at 08:26

      """,
    options: "--by-stop",
  )
}

test "a skipped middle stop is unknown, and a stop with no riders has no waits" with scenarios {
  expect_report(
    timed: [
      "long1,r7,0 A08:00 B08:10 C08:20 D08:30 E08:40",
      "short,r7,0 A08:40 B08:50 C09:00 D09:10",
      "long2,r7,0 A09:20 B09:30 C09:40 D09:50 E10:00",
    ],
    watched: ["2027-01-04,A,08:00,08:15", "2027-01-04,B,08:00,09:35", "2027-01-04,C,08:00,09:10"],
    seen: [
      "2027-01-04,A,08:00,401,7", "2027-01-04,C,08:20,401,7", "2027-01-04,B,08:50,402,7",
      "2027-01-04,C,09:00,402,7", "2027-01-04,B,09:30,403,7",
    ],
    printed: """
      TRIPS BY ROUTE
      Route  Trips  On time  Early  Late  Turned back  Started short  Missing  Unconfirmed  Unwatched  Also bunched
      7          3        3      0     0            0              0        0            0          0             0

      AVERAGE WAIT, IN MINUTES
      Route   Hour  Promised  Experienced  Extra  Minutes counted
      7      08:00      18.3         21.7    3.4              120
      7      09:00      15.0         15.0    0.0               30

      BUSES AND WAITS BY STOP
      Route  Toward      Stop          Due  Came  Never came  Unknown  Promised  Experienced  Longest
      7      Quarry (E)  Station (A)     1     1           0        0         -            -        -
      7      Quarry (E)  Market (B)      3     2           0        1      18.3         22.8     50.0
      7      Quarry (E)  Hospital (C)    2     2           0        0      16.7         16.7     40.0

      """,
    options: "--by-stop",
  )
}

test "a watch with no end lasts until its stop's last sighting" with scenarios {
  expect_report(
    timed: [
      "out1,r7,0 A08:00 B08:10 C08:20 D08:30",
      "out2,r7,0 A08:20 B08:30 C08:40 D08:50",
      "out3,r7,0 A08:40 B08:50 C09:00 D09:10",
      "out4,r7,0 A09:00 B09:10 C09:20 D09:30",
      "out5,r7,0 A09:20 B09:30 C09:40 D09:50",
    ],
    watched: ["2027-01-04,B,08:00,"],
    seen: ["2027-01-04,B,08:10,401,7", "2027-01-04,B,08:52,403,7", "2027-01-04,B,09:14,404,7"],
    printed: """
      TRIPS BY ROUTE
      Route  Trips  On time  Early  Late  Turned back  Started short  Missing  Unconfirmed  Unwatched  Also bunched
      7          4        3      0     0            0              0        1            0          0             0

      AVERAGE WAIT, IN MINUTES
      Route   Hour  Promised  Experienced  Extra  Minutes counted
      7      08:00      10.0         17.9    7.9               60
      7      09:00       5.0          9.0    4.0               10

      TRIPS THAT WENT WRONG
      Starts            Route  Trip  Bus  Verdict  Details
      2027-01-04 08:20  7      out2  -    missing  due at Market (B) at 08:30, watched from 08:25 to 09:00

      SIGHTINGS AND WATCHES TO CHECK
      When              What
      2027-01-04 08:00  the watch at Market (B) has no end, and is taken to end at 09:14

      """,
  )
}

test "an unread bus on another route ends a watch, to the second, wherever it is in the file"
    with scenarios {
  expect_report(
    timed: [
      "out1,r7,0 A08:00 B08:10 C08:20 D08:30",
      "out2,r7,0 A08:20 B08:30 C08:40 D08:50",
      "out3,r7,0 A08:40 B08:50 C09:00 D09:10",
      "out4,r12,0 A08:55 B09:05 C09:15 D09:25",
    ],
    watched: ["2027-01-04,B,08:00,", "2027-01-04,C,08:00,"],
    seen: [
      "2027-01-04,B,09:06:30,?,12", "2027-01-04,C,09:00,403,7", "2027-01-04,B,08:10,401,7",
      "2027-01-04,B,08:30,402,7", "2027-01-04,C,08:40,402,7", "2027-01-04,B,08:50,403,7",
    ],
    printed: """
      TRIPS BY ROUTE
      Route  Trips  On time  Early  Late  Turned back  Started short  Missing  Unconfirmed  Unwatched  Also bunched
      7          3        2      0     0            1              0        0            0          0             0
      12         1        0      0     0            0              0        0            0          1             0

      AVERAGE WAIT, IN MINUTES
      Route   Hour  Promised  Experienced  Extra  Minutes counted
      7      08:00       9.5         13.2    3.7              110
      12     08:00      35.0         36.5    1.5               60
      12     09:00       2.5          4.0    1.5                5

      BUSES AND WAITS BY STOP
      Route  Toward        Stop          Due  Came  Never came  Unknown  Promised  Experienced  Longest
      7      Moor Top (D)  Market (B)      3     3           0        0       9.0          9.0     20.0
      7      Moor Top (D)  Hospital (C)    3     2           1        0      10.0         16.7     40.0
      12     Moor Top (D)  Market (B)      1     0           0        1      32.5         34.0     66.5

      TRIPS THAT WENT WRONG
      Starts            Route  Trip  Bus  Verdict      Details
      2027-01-04 08:00  7      out1  401  turned back  last seen at Market (B) at 08:10, never reached Hospital (C)

      SIGHTINGS AND WATCHES TO CHECK
      When              What
      2027-01-04 08:00  the watch at Hospital (C) has no end, and is taken to end at 09:00
      2027-01-04 08:00  the watch at Market (B) has no end, and is taken to end at 09:06

      """,
    options: "--by-stop",
  )
}

test "a repeat ends a watch, and each date has its own end" with scenarios {
  expect_report(
    timed: [
      "out1,r7,0 A08:00 B08:10 C08:20 D08:30",
      "out2,r7,0 A08:20 B08:30 C08:40 D08:50",
      "out3,r7,0 A08:40 B08:50 C09:00 D09:10",
    ],
    watched: ["2027-01-04,B,08:00,", "2027-01-05,B,08:00,"],
    seen: [
      "2027-01-04,B,08:10,401,7", "2027-01-04,B,08:50,403,7", "2027-01-05,B,08:10,401,7",
      "2027-01-05,B,08:53,403,7", "2027-01-04,B,08:51,403,7", "2027-01-05,C,09:03,403,7",
    ],
    printed: """
      TRIPS BY ROUTE
      Route  Trips  On time  Early  Late  Turned back  Started short  Missing  Unconfirmed  Unwatched  Also bunched
      7          6        4      0     0            0              0        0            0          2             0

      AVERAGE WAIT, IN MINUTES
      Route   Hour  Promised  Experienced  Extra  Minutes counted
      7      08:00       9.0         18.2    9.2              100

      SIGHTINGS AND WATCHES TO CHECK
      When              What
      2027-01-04 08:00  the watch at Market (B) has no end, and is taken to end at 08:51
      2027-01-05 08:00  the watch at Market (B) has no end, and is taken to end at 08:53
      2027-01-05 09:03  no watch is listed for Hospital (C) at 09:03 (line 7)

      """,
  )
}

test "a watch with no end goes by the date that's written, past midnight" with scenarios {
  expect_report(
    timed: [
      "out1,r7,0 A23:30 B23:40 C23:50 D24:00",
      "out2,r7,0 A24:10 B24:20 C24:30 D24:40",
      "out3,r7,0 A24:40 B24:50 C25:00 D25:10",
    ],
    watched: ["2027-01-04,B,23:30,"],
    seen: ["2027-01-04,B,23:40,401,7", "2027-01-04,B,24:20,402,7", "2027-01-05,B,00:50,403,7"],
    printed: """
      TRIPS BY ROUTE
      Route  Trips  On time  Early  Late  Turned back  Started short  Missing  Unconfirmed  Unwatched  Also bunched
      7          3        3      0     0            0              0        0            0          0             0

      AVERAGE WAIT, IN MINUTES
      Route   Hour  Promised  Experienced  Extra  Minutes counted
      7      00:00      10.0         10.0    0.0               20
      7      23:00      21.7         21.7    0.0               30

      SIGHTINGS AND WATCHES TO CHECK
      When              What
      2027-01-04 23:30  the watch at Market (B) has no end, and is taken to end at 00:20
      2027-01-05 00:50  no watch is listed for Market (B) at 00:50 (line 4)

      """,
  )
}

test "a watch with no end is left out if no sighting is later than its start" with scenarios {
  expect_report(
    timed: ["out1,r7,0 A08:00 B08:10 C08:20 D08:30", "out2,r7,0 A08:20 B08:30 C08:40 D08:50"],
    watched: ["2027-01-04,A,07:50,", "2027-01-04,B,08:00,09:00", "2027-01-04,C,08:20,"],
    seen: ["2027-01-04,B,08:10,401,7", "2027-01-04,C,08:20,401,7", "2027-01-04,B,08:30,402,7"],
    printed: """
      TRIPS BY ROUTE
      Route  Trips  On time  Early  Late  Turned back  Started short  Missing  Unconfirmed  Unwatched  Also bunched
      7          2        2      0     0            0              0        0            0          0             0

      AVERAGE WAIT, IN MINUTES
      Route   Hour  Promised  Experienced  Extra  Minutes counted
      7      08:00       8.3          8.3    0.0               30

      SIGHTINGS AND WATCHES TO CHECK
      When              What
      2027-01-04 07:50  the watch at Station (A) has no end, and is left out
      2027-01-04 08:20  no watch is listed for Hospital (C) at 08:20 (line 3)
      2027-01-04 08:20  the watch at Hospital (C) has no end, and is left out

      """,
  )
}

test "a watch with no end joins the one that it relieves" with scenarios {
  expect_report(
    timed: [
      "out1,r7,0 A08:00 B08:10 C08:20 D08:30",
      "out2,r7,0 A08:20 B08:30 C08:40 D08:50",
      "out3,r7,0 A08:50 B09:00 C09:10 D09:20",
    ],
    watched: ["2027-01-04,B,08:00,08:40", "2027-01-04,B,08:40,"],
    seen: ["2027-01-04,B,08:10,401,7", "2027-01-04,B,09:00,403,7"],
    printed: """
      TRIPS BY ROUTE
      Route  Trips  On time  Early  Late  Turned back  Started short  Missing  Unconfirmed  Unwatched  Also bunched
      7          3        2      0     0            0              0        1            0          0             0

      AVERAGE WAIT, IN MINUTES
      Route   Hour  Promised  Experienced  Extra  Minutes counted
      7      08:00      11.7         21.7   10.0               60

      TRIPS THAT WENT WRONG
      Starts            Route  Trip  Bus  Verdict  Details
      2027-01-04 08:20  7      out2  -    missing  due at Market (B) at 08:30, watched from 08:25 to 09:00

      SIGHTINGS AND WATCHES TO CHECK
      When              What
      2027-01-04 08:40  the watch at Market (B) has no end, and is taken to end at 09:00

      """,
  )
}

test "a watch still needs a start, an until column, and an end that's blank or a time"
    with scenarios {
  with_example(() => {
    write_file("watches.csv", "date,stop,from,until\n2027-01-08,101,,")
    expect run_command(inputs) == refusal(1, "watches.csv, line 2: from is blank")
    write_file("watches.csv", "date,stop,from,until\n2027-01-08,101,08:00,?")
    expect run_command(inputs)
      == refusal(1, `watches.csv, line 2: until is "?", which isn't a time such as 08:05`)
    write_file("watches.csv", "date,stop,from\n2027-01-08,101,08:00")
    expect run_command(inputs) == refusal(1, "watches.csv: there's no column called until")
  })
}

test "nothing is missing, and nobody waits, between a watch with no end and a later one"
    with scenarios {
  expect_report(
    timed: [
      "morning,r7 A08:00 B08:10 C08:20",
      "noon,r7 A12:00 B12:10 C12:20",
      "evening,r7 A17:00 B17:10 C17:20",
    ],
    watched: ["2027-01-04,B,08:00,", "2027-01-04,B,17:00,18:00"],
    seen: ["2027-01-04,B,08:10,401", "2027-01-04,B,17:10,403"],
    printed: """
      TRIPS BY ROUTE
      Route  Trips  On time  Early  Late  Turned back  Started short  Missing  Unconfirmed  Unwatched  Also bunched
      7          2        2      0     0            0              0        0            0          0             0

      AVERAGE WAIT, IN MINUTES
      Route   Hour  Promised  Experienced  Extra  Minutes counted
      7      08:00       5.0          5.0    0.0               10
      7      17:00       5.0          5.0    0.0               10

      SIGHTINGS AND WATCHES TO CHECK
      When              What
      2027-01-04 08:00  the watch at Market (B) has no end, and is taken to end at 08:10

      """,
  )
}

fn time_to_the_second(at: Int) -> Text {
  "{at / 3_600}:{(at / 60 % 60).zero_pad(2)}:{(at % 60).zero_pad(2)}"
}

// The report's lines, but for those on watches with no end, and the headings above them.
fn without_endings(printed: Str) -> List<Str> {
  printed.lines().filter(line => {
    not (line.is_blank()
      or line.contains("has no end")
      or line.contains("TO CHECK")
      or line.starts_with("When "))
  })
}

test "however muddled the notes, blank ends give the report that writing them in does"
    with scenarios {
  var rng = random.new(1)
  with_example(() => {
    for _ in 0..40 {
      var blank = "date,stop,from,until", filled = "date,stop,from,until"
      var seen = "date,stop,time,fleet"
      for place in ["2027-01-07,101", "2027-01-08,101", "2027-01-08,103", "2027-01-08,202"] {
        from = 7 * 3_600 + rng.below(3_600)
        times = List.filled_by(rng.below(10), _ => 7 * 3_600 + rng.below(7_200))
        for at in times {
          seen.add(
            "\n{place},{time_to_the_second(at)},{["?", "1", "2", "3", "{at}"][rng.below(5)]}"
          )
        }

        blank.add("\n{place},{time_to_the_second(from)},")
        if times.max() is some(last) and last > from {
          filled.add("\n{place},{time_to_the_second(from)},{time_to_the_second(last)}")
        }
      }

      write_file("sightings.csv", seen)
      write_file("watches.csv", blank)
      result = run_command("--by-stop {inputs}")
      expect result.exit_code == 0 and result.stdout.count("has no end") == 4
      write_file("watches.csv", filled)
      expect without_endings(result.stdout)
        == without_endings(run_command("--by-stop {inputs}").stdout)
    }
  })
}

test "a bus that's noted after the evening's watch doesn't stretch the morning's" with scenarios {
  expect_report(
    timed: [
      "n0700,r7,0 A07:00 B07:05 C07:15 D07:25",
      "n0730,r7,0 A07:30 B07:35 C07:45 D07:55",
      "n1200,r7,0 A12:00 B12:05 C12:15 D12:25",
      "n1700,r7,0 A17:00 B17:05 C17:15 D17:25",
      "n1730,r7,0 A17:30 B17:35 C17:45 D17:55",
      "n1800,r7,0 A18:00 B18:05 C18:15 D18:25",
    ],
    watched: ["2027-01-08,B,07:00,", "2027-01-08,B,17:00,18:00"],
    seen: [
      "2027-01-08,B,07:05,401,", "2027-01-08,B,07:35,402,", "2027-01-08,B,17:05,403,",
      "2027-01-08,B,17:35,404,", "2027-01-08,B,18:05,405,",
    ],
    printed: """
      TRIPS BY ROUTE
      Route  Trips  On time  Early  Late  Turned back  Started short  Missing  Unconfirmed  Unwatched  Also bunched
      7          5        5      0     0            0              0        0            0          0             0

      AVERAGE WAIT, IN MINUTES
      Route   Hour  Promised  Experienced  Extra  Minutes counted
      7      07:00      13.2         13.2    0.0               35
      7      17:00      13.2         13.2    0.0               35

      SIGHTINGS AND WATCHES TO CHECK
      When              What
      2027-01-08 07:00  the watch at Market (B) has no end, and is taken to end at 07:35
      2027-01-08 18:05  no watch is listed for Market (B) at 18:05 (line 6)

      """,
  )
}

test "a watch with no end runs across two hours with no sighting, but not a second more"
    with scenarios {
  expect_report(
    timed: [
      "n0700,r7,0 A07:00 B07:05 C07:15 D07:25",
      "n0800,r7,0 A08:00 B08:05 C08:15 D08:25",
      "n0900,r7,0 A09:00 B09:05 C09:15 D09:25",
      "n1000,r7,0 A10:00 B10:05 C10:15 D10:25",
      "n1100,r7,0 A11:00 B11:05 C11:15 D11:25",
      "n1200,r7,0 A12:00 B12:05 C12:15 D12:25",
    ],
    watched: ["2027-01-08,B,07:00,", "2027-01-08,B,11:06,12:30"],
    seen: [
      "2027-01-08,B,07:05,401,", "2027-01-08,B,09:05,403,", "2027-01-08,B,11:05:01,405,",
      "2027-01-08,B,12:05,406,",
    ],
    printed: """
      TRIPS BY ROUTE
      Route  Trips  On time  Early  Late  Turned back  Started short  Missing  Unconfirmed  Unwatched  Also bunched
      7          5        4      0     0            0              0        1            0          0             0

      AVERAGE WAIT, IN MINUTES
      Route   Hour  Promised  Experienced  Extra  Minutes counted
      7      07:00      30.0         85.0   55.0               60
      7      08:00      30.0         35.0    5.0               60
      7      09:00       2.5          2.5    0.0                5
      7      11:00      32.0         32.0    0.0               54
      7      12:00       2.5          2.5    0.0                5

      TRIPS THAT WENT WRONG
      Starts            Route  Trip   Bus  Verdict  Details
      2027-01-08 08:00  7      n0800  -    missing  due at Market (B) at 08:05, watched from 08:00 to 08:35

      SIGHTINGS AND WATCHES TO CHECK
      When              What
      2027-01-08 07:00  the watch at Market (B) has no end, and is taken to end at 09:05
      2027-01-08 11:05  no watch is listed for Market (B) at 11:05 (line 4)

      """,
  )
}

test "buses that pass a shared stop together, one each way, aren't called turned back"
    with scenarios {
  expect_report(
    timed: [
      "n0700,r7,0 A07:00 B07:45 C07:50",
      "s0741,r7,1 C07:41 B07:46 A08:31",
      "s0800,r7,1 C08:00 B08:05 A08:50",
    ],
    watched: ["2027-01-08,B,07:30,09:00"],
    seen: ["2027-01-08,B,07:46,120,", "2027-01-08,B,07:47,140,", "2027-01-08,B,08:05,140,"],
    printed: """
      TRIPS BY ROUTE
      Route  Trips  On time  Early  Late  Turned back  Started short  Missing  Unconfirmed  Unwatched  Also bunched
      7          3        3      0     0            0              0        0            0          0             0

      AVERAGE WAIT, IN MINUTES
      Route   Hour  Promised  Experienced  Extra  Minutes counted
      7      07:00       9.1          9.7    0.6               45
      7      08:00       2.5          2.5    0.0                5

      """,
  )
}

test "a short trip's bus that's overtaken isn't called turned back" with scenarios {
  expect_report(
    timed: [
      "short,r7,0 A08:00 B08:05 C08:10",
      "long,r7,0 A08:05 B08:10 C08:15 D08:45",
      "back,r7,1 C08:20 E08:25 F08:30",
    ],
    watched: ["2027-01-08,B,07:30,09:30", "2027-01-08,E,07:30,09:30"],
    seen: ["2027-01-08,B,08:10,402,", "2027-01-08,B,08:11,401,", "2027-01-08,E,08:25,401,"],
    printed: """
      TRIPS BY ROUTE
      Route  Trips  On time  Early  Late  Turned back  Started short  Missing  Unconfirmed  Unwatched  Also bunched
      7          3        2      0     1            0              0        0            0          0             2

      AVERAGE WAIT, IN MINUTES
      Route   Hour  Promised  Experienced  Extra  Minutes counted
      7      07:00      30.0         32.5    2.5               60
      7      08:00       9.6         10.4    0.8               35

      TRIPS THAT WENT WRONG
      Starts            Route  Trip   Bus  Verdict  Details
      2027-01-08 08:00  7      short  401  late     6 min late at Market (B); bunched with 402 at Market (B) at 08:11
      2027-01-08 08:05  7      long   402  on time  bunched with 401 at Market (B) at 08:10

      """,
  )
}

test "two late buses aren't a missing trip and an extra bus" with scenarios {
  expect_report(
    timed: ["n0800,r7,0 A08:00 B08:05 C08:15 D08:25", "n0830,r7,0 A08:30 B08:35 C08:45 D08:55"],
    watched: ["2027-01-08,B,07:30,10:00"],
    seen: ["2027-01-08,B,08:30,401,", "2027-01-08,B,08:48,402,"],
    printed: """
      TRIPS BY ROUTE
      Route  Trips  On time  Early  Late  Turned back  Started short  Missing  Unconfirmed  Unwatched  Also bunched
      7          2        0      0     2            0              0        0            0          0             0

      AVERAGE WAIT, IN MINUTES
      Route   Hour  Promised  Experienced  Extra  Minutes counted
      7      07:00      20.0         45.0   25.0               30
      7      08:00      13.2         15.1    1.9               35

      TRIPS THAT WENT WRONG
      Starts            Route  Trip   Bus  Verdict  Details
      2027-01-08 08:00  7      n0800  401  late     25 min late at Market (B)
      2027-01-08 08:30  7      n0830  402  late     13 min late at Market (B)

      """,
  )
}

test "two buses that come together fill both their trips, though a third is missing"
    with scenarios {
  expect_report(
    timed: [
      "n0800,r7,0 A08:00 B08:05 C08:15 D08:25",
      "n0830,r7,0 A08:30 B08:35 C08:45 D08:55",
      "n0900,r7,0 A09:00 B09:05 C09:15 D09:25",
    ],
    watched: ["2027-01-08,B,07:30,10:00", "2027-01-08,C,07:30,10:00"],
    seen: [
      "2027-01-08,B,08:34,401,", "2027-01-08,B,08:38,402,", "2027-01-08,C,08:44,401,",
      "2027-01-08,C,08:48,402,",
    ],
    printed: """
      TRIPS BY ROUTE
      Route  Trips  On time  Early  Late  Turned back  Started short  Missing  Unconfirmed  Unwatched  Also bunched
      7          3        1      0     1            0              0        1            0          0             0

      AVERAGE WAIT, IN MINUTES
      Route   Hour  Promised  Experienced    Extra  Minutes counted
      7      07:00      25.0         54.0     29.0               60
      7      08:00      15.0      >= 32.6  >= 17.6              120
      7      09:00       6.3      >= 53.8  >= 47.5               20
      >= means that riders were still waiting when a watch ended.

      TRIPS THAT WENT WRONG
      Starts            Route  Trip   Bus  Verdict  Details
      2027-01-08 08:00  7      n0800  401  late     29 min late at Market (B)
      2027-01-08 09:00  7      n0900  -    missing  due at Market (B) at 09:05, watched from 09:00 to 09:35

      """,
  )
}

test "a bus that's noted at two stops the wrong way round clashes, and fills no trip"
    with scenarios {
  expect_report(
    timed: ["n0800,r7,0 A08:00 B08:05 C08:06 D08:25", "n0815,r7,0 A08:15 B08:20 C08:21 D08:40"],
    watched: ["2027-01-08,B,08:10,09:30", "2027-01-08,C,08:10,09:30"],
    seen: ["2027-01-08,B,08:21,401,", "2027-01-08,C,08:19,401,"],
    printed: """
      TRIPS BY ROUTE
      Route  Trips  On time  Early  Late  Turned back  Started short  Missing  Unconfirmed  Unwatched  Also bunched
      7          1        0      0     0            0              0        0            1          0             0

      AVERAGE WAIT, IN MINUTES
      Route   Hour  Promised  Experienced   Extra  Minutes counted
      7      08:00       5.3      >= 11.5  >= 6.2               21
      >= means that riders were still waiting when a watch ended.

      TRIPS THAT WENT WRONG
      Starts            Route  Trip   Bus  Verdict      Details
      2027-01-08 08:15  7      n0815  -    unconfirmed  not seen, unless it was the bus at Market (B) at 08:21 (line 2)

      SIGHTINGS AND WATCHES TO CHECK
      When              What
      2027-01-08 08:19  bus 401 can't have been at both Hospital (C) at 08:19 (line 3) and Market (B) at 08:21 (line 2)

      """,
  )
}

test "a perfect service is on time on a route that goes out and back" with scenarios {
  expect_report(
    timed: [
      "n0700,r7,0 A07:00 B07:10 C07:35 B08:00 A08:10",
      "n0720,r7,0 A07:20 B07:30 C07:55 B08:20 A08:30",
      "n0740,r7,0 A07:40 B07:50 C08:15 B08:40 A08:50",
      "n0800,r7,0 A08:00 B08:10 C08:35 B09:00 A09:10",
      "n0820,r7,0 A08:20 B08:30 C08:55 B09:20 A09:30",
    ],
    watched: ["2027-01-08,B,07:45,08:45"],
    seen: [
      "2027-01-08,B,07:50,403,", "2027-01-08,B,08:00,401,", "2027-01-08,B,08:10,404,",
      "2027-01-08,B,08:20,402,", "2027-01-08,B,08:30,401,", "2027-01-08,B,08:40,403,",
    ],
    printed: """
      TRIPS BY ROUTE
      Route  Trips  On time  Early  Late  Turned back  Started short  Missing  Unconfirmed  Unwatched  Also bunched
      7          5        5      0     0            0              0        0            0          0             0

      AVERAGE WAIT, IN MINUTES
      Route   Hour  Promised  Experienced  Extra  Minutes counted
      7      07:00       4.2          4.2    0.0               15
      7      08:00       5.0          5.0    0.0               40

      """,
  )
}
