// What the report takes the feed to promise.
import server/scenarios { run_command, write_file }
import ../command { expect_report, inputs, with_example }

test "a survey on a day with no service says so" with scenarios {
  with_example(() => {
    write_file("watches.csv", "date,stop,from,until\n2027-01-09,101,7:00,9:00")
    write_file("sightings.csv", "date,stop,time,fleet")
    expect run_command(inputs).stdout.starts_with("No trip in the timetable was due")
  })
}

test "a bus isn't called turned back at a stop that its trip lists twice in a row" with scenarios {
  with_example(() => {
    write_file(
      "feed/stop_times.txt",
      """
        trip_id,departure_time,stop_id,stop_sequence
        7-north,07:00:00,100,1
        7-north,07:05:00,101,2
        7-north,07:05:00,101,3
        7-north,07:30:00,104,4
        """,
    )
    write_file("watches.csv", "date,stop,from,until\n2027-01-08,101,7:00,7:40")
    rows = [0, 1, 2, 3].map(bus => "2027-01-08,101,7:{bus}5,{bus}")
    write_file("sightings.csv", "date,stop,time,fleet\n{rows.join("\n")}")
    printed = run_command(inputs).stdout
    expect printed.contains("\n7          4        4  ") and not printed.contains("WENT WRONG")
  })
}

test "each trip of a frequency is due at a stop that has no time" with scenarios {
  expect_report(
    timed: ["often,r7,0 A08:00 B C08:20"],
    watched: ["2027-01-08,B,08:00,09:20"],
    seen: ["2027-01-08,B,08:10,401", "2027-01-08,B,08:50,403"],
    printed: """
      TRIPS BY ROUTE
      Route  Trips  On time  Early  Late  Turned back  Started short  Missing  Unconfirmed  Unwatched  Also bunched
      7          3        2      0     0            0              0        1            0          0             0

      AVERAGE WAIT, IN MINUTES
      Route   Hour  Promised  Experienced  Extra  Minutes counted
      7      08:00       9.0         17.0    8.0               50

      TRIPS THAT WENT WRONG
      Starts            Route  Trip   Bus  Verdict  Details
      2027-01-08 08:20  7      often  -    missing  due at Market (B) at 08:30, watched from 08:25 to 09:00

      """,
    feed: [
      ("frequencies.txt", "trip_id,start_time,end_time,headway_secs\noften,08:00:00,09:00:00,1200"),
    ],
  )
}

test "no trip is due on a holiday" with scenarios {
  expect_report(
    timed: ["n0800,r7,0 A08:00 B08:05 C08:15 D08:25"],
    watched: ["2027-01-08,B,08:00,09:00"],
    seen: ["2027-01-08,B,08:05,401"],
    printed: """
      No trip in the timetable was due while a volunteer was watching.

      SIGHTINGS AND WATCHES TO CHECK
      When              What
      2027-01-08 08:05  bus 401 fills no trip: Market (B) at 08:05 (line 2)

      """,
    feed: [("calendar_dates.txt", "service_id,date,exception_type\nw,20270108,2")],
  )
}
