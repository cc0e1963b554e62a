// Reports of sightings that can't both be right.
import server/scenarios { run_command, write_file }
import ../command { expect_report, inputs, with_example }

test "slips in the notes are listed, and nothing is called missing because of them" with scenarios {
  with_example(() => {
    write_file(
      "watches.csv",
      """
        date,stop,from,until
        2027-01-08,105,7:00,8:15
        2027-01-08,202,6:00,6:30
        """,
    )
    write_file(
      "sightings.csv",
      """
        date,stop,time,fleet
        2027-01-08,105,7:05,9
        2027-01-08,105,7:45,8
        2027-01-08,103,7:45,8
        """,
    )

    printed = run_command(inputs).stdout
    expect printed.contains("not seen, unless it was the bus at College (105) at 07:45 (line 3)")
    expect not printed.contains("missing")
    expect printed.ends_with("""
      2027-01-08 06:00  no bus was noted at Library (202) from 06:00 to 06:30
      2027-01-08 07:05  bus 9 fills no trip: College (105) at 07:05 (line 2)
      2027-01-08 07:45  bus 8 can't have been at both Hospital (103) at 07:45 (line 4) and College (105) at 07:45 (line 3)
      2027-01-08 07:45  no watch is listed for Hospital (103) at 07:45 (line 4)

      """)
  })
}

test "a waiting bus that's noted twice doesn't fill a canceled trip" with scenarios {
  expect_report(
    timed: ["first,r7 A08:00 B08:10 C08:20 D08:30", "second,r7 A08:10 B08:20 C08:30 D08:40"],
    watched: ["2027-01-04,A,07:50,09:10", "2027-01-04,B,07:50,09:10", "2027-01-04,C,07:50,09:10"],
    seen: [
      "2027-01-04,A,08:10,401", "2027-01-04,B,08:18,401", "2027-01-04,B,08:21,401",
      "2027-01-04,C,08:30,401",
    ],
    printed: """
      TRIPS BY ROUTE
      Route  Trips  On time  Early  Late  Turned back  Started short  Missing  Unconfirmed  Unwatched  Also bunched
      7          2        1      0     0            0              0        0            1          0             0

      AVERAGE WAIT, IN MINUTES
      Route   Hour  Promised  Experienced  Extra  Minutes counted
      7      07:00      15.0         24.3    9.3               30
      7      08:00       6.7         11.1    4.4               60

      TRIPS THAT WENT WRONG
      Starts            Route  Trip   Bus  Verdict      Details
      2027-01-04 08:00  7      first  -    unconfirmed  not seen, unless it was the bus at Market (B) at 08:18 (line 3)

      SIGHTINGS AND WATCHES TO CHECK
      When              What
      2027-01-04 08:18  bus 401 can't have been at both Market (B) at 08:18 (line 3) and Market (B) at 08:21 (line 4)

      """,
  )
}

test "a bus that's noted twice at its first stop, 10 minutes apart, clashes" with scenarios {
  expect_report(
    timed: ["first,r7 A08:00 B08:10 C08:20 D08:30", "second,r7 A08:10 B08:20 C08:30 D08:40"],
    watched: ["2027-01-04,A,07:50,09:10", "2027-01-04,B,07:50,09:10", "2027-01-04,C,07:50,09:10"],
    seen: [
      "2027-01-04,A,08:00,401", "2027-01-04,A,08:10,401", "2027-01-04,B,08:20,401",
      "2027-01-04,C,08:30,401",
    ],
    printed: """
      TRIPS BY ROUTE
      Route  Trips  On time  Early  Late  Turned back  Started short  Missing  Unconfirmed  Unwatched  Also bunched
      7          2        1      0     0            0              0        0            1          0             0

      AVERAGE WAIT, IN MINUTES
      Route   Hour  Promised  Experienced  Extra  Minutes counted
      7      07:00      15.0         21.7    6.7               30
      7      08:00       6.7         11.7    5.0               60

      TRIPS THAT WENT WRONG
      Starts            Route  Trip   Bus  Verdict      Details
      2027-01-04 08:00  7      first  -    unconfirmed  not seen, unless it was the bus at Station (A) at 08:00 (line 2)

      SIGHTINGS AND WATCHES TO CHECK
      When              What
      2027-01-04 08:00  bus 401 can't have been at both Station (A) at 08:00 (line 2) and Station (A) at 08:10 (line 3)

      """,
  )
}

test "a bus that's back at a stop after a short spur doesn't clash" with scenarios {
  expect_report(
    timed: ["spur,r7 A08:00 B08:10 C08:13 B08:16 D08:26"],
    watched: ["2027-01-04,B,08:00,09:00"],
    seen: ["2027-01-04,B,08:10,401", "2027-01-04,B,08:16,401"],
    printed: """
      TRIPS BY ROUTE
      Route  Trips  On time  Early  Late  Turned back  Started short  Missing  Unconfirmed  Unwatched  Also bunched
      7          1        1      0     0            0              0        0            0          0             0

      AVERAGE WAIT, IN MINUTES
      Route   Hour  Promised  Experienced  Extra  Minutes counted
      7      08:00       4.3          4.3    0.0               16

      """,
  )
}

test "a bus that's noted at two stops the wrong way round clashes, and fills no trip"
    with scenarios {
  expect_report(
    timed: ["n0800,r7,0 A08:00 B08:05 C08:06 D08:25", "n0815,r7,0 A08:15 B08:20 C08:21 D08:40"],
    watched: ["2027-01-08,B,08:10,09:30", "2027-01-08,C,08:10,09:30"],
    seen: ["2027-01-08,B,08:21,401,", "2027-01-08,C,08:19,401,"],
    printed: """
      TRIPS BY ROUTE
      Route  Trips  On time  Early  Late  Turned back  Started short  Missing  Unconfirmed  Unwatched  Also bunched
      7          1        0      0     0            0              0        0            1          0             0

      AVERAGE WAIT, IN MINUTES
      Route   Hour  Promised  Experienced   Extra  Minutes counted
      7      08:00       5.3      >= 11.5  >= 6.2               21
      >= means that riders were still waiting when a watch ended.

      TRIPS THAT WENT WRONG
      Starts            Route  Trip   Bus  Verdict      Details
      2027-01-08 08:15  7      n0815  -    unconfirmed  not seen, unless it was the bus at Market (B) at 08:21 (line 2)

      SIGHTINGS AND WATCHES TO CHECK
      When              What
      2027-01-08 08:19  bus 401 can't have been at both Hospital (C) at 08:19 (line 3) and Market (B) at 08:21 (line 2)

      """,
  )
}

test "a bus clashes if it's noted at two stops too far apart for any bus" with scenarios {
  expect_report(
    timed: ["far,r7,0 A08:00 B08:05 C08:35 D08:45"],
    watched: ["2027-01-08,B,08:00,08:40", "2027-01-08,C,08:00,09:10"],
    seen: ["2027-01-08,B,08:05,0401", "2027-01-08,C,08:10,401"],
    printed: """
      TRIPS BY ROUTE
      Route  Trips  On time  Early  Late  Turned back  Started short  Missing  Unconfirmed  Unwatched  Also bunched
      7          1        0      0     0            0              0        0            1          0             0

      AVERAGE WAIT, IN MINUTES
      Route   Hour  Promised  Experienced    Extra  Minutes counted
      7      08:00      15.6      >= 31.3  >= 15.7               40
      >= means that riders were still waiting when a watch ended.

      TRIPS THAT WENT WRONG
      Starts            Route  Trip  Bus  Verdict      Details
      2027-01-08 08:00  7      far   -    unconfirmed  not seen, unless it was the bus at Market (B) at 08:05 (line 2)

      SIGHTINGS AND WATCHES TO CHECK
      When              What
      2027-01-08 08:05  bus 401 can't have been at both Market (B) at 08:05 (line 2) and Hospital (C) at 08:10 (line 3)

      """,
    feed: [
      (
        "stops.txt",
        """
          stop_id,stop_name,stop_lat,stop_lon
          A,Station,49.99,0
          B,Market,50,0
          C,Hospital,50.2,0
          D,Moor Top,50.22,0
          """,
      ),
    ],
  )
}

test "three notes of one wait are two clashes" with scenarios {
  expect_report(
    timed: ["slow,r7,0 A07:45 B08:05 C08:25 D08:45"],
    watched: ["2027-01-08,B,08:00,08:40", "2027-01-08,C,08:15,09:00"],
    seen: [
      "2027-01-08,B,08:01,401", "2027-01-08,B,08:05,401", "2027-01-08,B,08:09,401",
      "2027-01-08,C,08:29,401",
    ],
    printed: """
      TRIPS BY ROUTE
      Route  Trips  On time  Early  Late  Turned back  Started short  Missing  Unconfirmed  Unwatched  Also bunched
      7          1        1      0     0            0              0        0            0          0             0

      AVERAGE WAIT, IN MINUTES
      Route   Hour  Promised  Experienced  Extra  Minutes counted
      7      08:00       4.2          6.6    2.4               15

      SIGHTINGS AND WATCHES TO CHECK
      When              What
      2027-01-08 08:01  bus 401 can't have been at both Market (B) at 08:01 (line 2) and Market (B) at 08:05 (line 3)
      2027-01-08 08:05  bus 401 can't have been at both Market (B) at 08:05 (line 3) and Market (B) at 08:09 (line 4)

      """,
  )
}
