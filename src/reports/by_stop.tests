// Reports with the table by stop.
import server/scenarios { run_command, write_file }
import ../command { expect_report, inputs, with_example }

test "the table by stop shows where buses turned, started short or were missing" with scenarios {
  expect_report(
    timed: [
      "out1,r7,0 A08:00 B08:10 C08:20 D08:30",
      "out2,r7,0 A08:20 B08:30 C08:40 D08:50",
      "back1,r7,1 D08:35 C08:45 B08:55 A09:05",
      "back2,r7,1 D08:55 C09:05 B09:15 A09:25",
      "out3,r7,0 A09:20 B09:30 C09:40 D09:50",
    ],
    watched: ["2027-01-04,B,08:00,10:00", "2027-01-04,C,08:00,10:00"],
    seen: [
      "2027-01-04,B,08:10,401,7", "2027-01-04,B,08:30,402,7", "2027-01-04,C,08:40,402,7",
      "2027-01-04,B,08:55,401,7", "2027-01-04,C,09:05,402,7", "2027-01-04,B,09:15,402,7",
    ],
    printed: """
      TRIPS BY ROUTE
      Route  Trips  On time  Early  Late  Turned back  Started short  Missing  Unconfirmed  Unwatched  Also bunched
      7          5        2      0     0            1              1        1            0          0             0

      AVERAGE WAIT, IN MINUTES
      Route   Hour  Promised  Experienced    Extra  Minutes counted
      7      08:00      24.2      >= 35.0  >= 10.8              240
      7      09:00      15.3      >= 34.2  >= 18.9               90
      >= means that riders were still waiting when a watch ended.

      BUSES AND WAITS BY STOP
      Route  Toward        Stop          Due  Came  Never came  Unknown  Promised  Experienced  Longest
      7      Station (A)   Market (B)      2     2           0        0      22.8         22.8     55.0
      7      Station (A)   Hospital (C)    2     1           1        0      18.7         32.5     65.0
      7      Moor Top (D)  Market (B)      3     2           1        0      22.8      >= 42.8  >= 90.0
      7      Moor Top (D)  Hospital (C)    3     1           1        1      22.0      >= 38.0  >= 80.0

      TRIPS THAT WENT WRONG
      Starts            Route  Trip   Bus  Verdict        Details
      2027-01-04 08:00  7      out1   401  turned back    last seen at Market (B) at 08:10, never reached Hospital (C)
      2027-01-04 08:35  7      back1  401  started short  first seen at Market (B) at 08:55, never came to Hospital (C), after turning back on the 08:00
      2027-01-04 09:20  7      out3   -    missing        due at Market (B) at 09:30, watched from 09:25 to 10:00

      """,
    options: "--by-stop",
  )
}

test "a skipped middle stop is unknown, and a stop with no riders has no waits" with scenarios {
  expect_report(
    timed: [
      "long1,r7,0 A08:00 B08:10 C08:20 D08:30 E08:40",
      "short,r7,0 A08:40 B08:50 C09:00 D09:10",
      "long2,r7,0 A09:20 B09:30 C09:40 D09:50 E10:00",
    ],
    watched: ["2027-01-04,A,08:00,08:15", "2027-01-04,B,08:00,09:35", "2027-01-04,C,08:00,09:10"],
    seen: [
      "2027-01-04,A,08:00,401,7", "2027-01-04,C,08:20,401,7", "2027-01-04,B,08:50,402,7",
      "2027-01-04,C,09:00,402,7", "2027-01-04,B,09:30,403,7",
    ],
    printed: """
      TRIPS BY ROUTE
      Route  Trips  On time  Early  Late  Turned back  Started short  Missing  Unconfirmed  Unwatched  Also bunched
      7          3        3      0     0            0              0        0            0          0             0

      AVERAGE WAIT, IN MINUTES
      Route   Hour  Promised  Experienced  Extra  Minutes counted
      7      08:00      18.3         21.7    3.4              120
      7      09:00      15.0         15.0    0.0               30

      BUSES AND WAITS BY STOP
      Route  Toward      Stop          Due  Came  Never came  Unknown  Promised  Experienced  Longest
      7      Quarry (E)  Station (A)     1     1           0        0         -            -        -
      7      Quarry (E)  Market (B)      3     2           0        1      18.3         22.8     50.0
      7      Quarry (E)  Hospital (C)    2     2           0        0      16.7         16.7     40.0

      """,
    options: "--by-stop",
  )
}

test "there's no table by stop if nobody could board where the volunteers were" with scenarios {
  with_example(() => {
    write_file("watches.csv", "date,stop,from,until\n2027-01-08,105,7:00,9:00")
    plain = run_command(inputs)
    expect plain.stdout.starts_with("TRIPS BY ROUTE")
    expect run_command("--by-stop {inputs}") == plain
  })
}
