// Reports of buses that were early, late or bunched.
import server/scenarios { run_command, write_file }
import ../command { expect_report, inputs, with_example }

test "an early bus is reported where it was farthest ahead" with scenarios {
  with_example(() => {
    write_file(
      "sightings.csv",
      "date,stop,time,fleet\n2027-01-08,101,7:04,1\n2027-01-08,103,7:22:30,1",
    )
    expect run_command(inputs).stdout.contains("early    2 min 30 s early at Hospital (103)")
  })
}

test "buses that pass each other aren't bunched, in a feed with no direction_id" with scenarios {
  expect_report(
    timed: [
      "out1,r7 A08:00 B08:10 C08:20 D08:30",
      "out2,r7 A08:30 B08:40 C08:50 D09:00",
      "back1,r7 D08:05 C08:15 B08:25 A08:35",
      "back2,r7 D08:35 C08:45 B08:55 A09:05",
    ],
    watched: ["2027-01-04,B,08:00,09:00"],
    seen: [
      "2027-01-04,B,08:24,401", "2027-01-04,B,08:25,402", "2027-01-04,B,08:40,403",
      "2027-01-04,B,08:55,404",
    ],
    printed: """
      TRIPS BY ROUTE
      Route  Trips  On time  Early  Late  Turned back  Started short  Missing  Unconfirmed  Unwatched  Also bunched
      7          4        3      0     1            0              0        0            0          0             0

      AVERAGE WAIT, IN MINUTES
      Route   Hour  Promised  Experienced  Extra  Minutes counted
      7      08:00      13.3         12.4   -0.9               95

      TRIPS THAT WENT WRONG
      Starts            Route  Trip  Bus  Verdict  Details
      2027-01-04 08:00  7      out1  401  late     14 min late at Market (B)

      """,
  )
}

test "a short trip with no direction_id is bunched with a long one that goes its way"
    with scenarios {
  expect_report(
    timed: [
      "short,r7 A08:00 B08:10 C08:20",
      "long,r7 A08:10 B08:20 C08:30 D08:40",
      "back,r7 C08:20 B08:30 A08:40",
    ],
    watched: ["2027-01-04,A,07:55,08:20", "2027-01-04,B,08:00,09:00"],
    seen: [
      "2027-01-04,A,08:00,401", "2027-01-04,A,08:10,402", "2027-01-04,B,08:19,401",
      "2027-01-04,B,08:20,402", "2027-01-04,B,08:30,403",
    ],
    printed: """
      TRIPS BY ROUTE
      Route  Trips  On time  Early  Late  Turned back  Started short  Missing  Unconfirmed  Unwatched  Also bunched
      7          3        2      0     1            0              0        0            0          0             2

      AVERAGE WAIT, IN MINUTES
      Route   Hour  Promised  Experienced  Extra  Minutes counted
      7      07:00       2.5          2.5    0.0                5
      7      08:00      10.0         11.4    1.4               60

      TRIPS THAT WENT WRONG
      Starts            Route  Trip   Bus  Verdict  Details
      2027-01-04 08:00  7      short  401  late     9 min late at Market (B); bunched with 402 at Market (B) at 08:19
      2027-01-04 08:10  7      long   402  on time  bunched with 401 at Market (B) at 08:20

      """,
  )
}

test "an early bus is one bus, whatever the case of its number" with scenarios {
  expect_report(
    timed: ["n0800,r7,0 A08:00 B08:05 C08:15 D08:25"],
    watched: ["2027-01-08,B,08:00,08:30", "2027-01-08,C,08:00,08:30"],
    seen: ["2027-01-08,B,08:04,e12", "2027-01-08,C,08:12:30,E12"],
    printed: """
      TRIPS BY ROUTE
      Route  Trips  On time  Early  Late  Turned back  Started short  Missing  Unconfirmed  Unwatched  Also bunched
      7          1        0      1     0            0              0        0            0          0             0

      AVERAGE WAIT, IN MINUTES
      Route   Hour  Promised  Experienced   Extra  Minutes counted
      7      08:00       6.3       >= 7.6  >= 1.3               20
      >= means that riders were still waiting when a watch ended.

      TRIPS THAT WENT WRONG
      Starts            Route  Trip   Bus  Verdict  Details
      2027-01-08 08:00  7      n0800  E12  early    2 min 30 s early at Hospital (C)

      """,
  )
}
