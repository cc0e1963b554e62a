// Reports of fleet numbers that may be misread.
import server/scenarios
import ../command { expect_report }

test "a misread number doesn't fill a canceled trip, or turn its own bus back" with scenarios {
  expect_report(
    timed: ["first,r7 A08:00 B08:10 C08:20 D08:30", "second,r7 A08:10 B08:20 C08:30 D08:40"],
    watched: ["2027-01-04,A,07:50,09:10", "2027-01-04,B,07:50,09:10", "2027-01-04,C,07:50,09:10"],
    seen: ["2027-01-04,A,08:10,401", "2027-01-04,B,08:20,401", "2027-01-04,C,08:30,407"],
    printed: """
      TRIPS BY ROUTE
      Route  Trips  On time  Early  Late  Turned back  Started short  Missing  Unconfirmed  Unwatched  Also bunched
      7          2        1      0     0            0              0        0            1          0             0

      AVERAGE WAIT, IN MINUTES
      Route   Hour  Promised  Experienced  Extra  Minutes counted
      7      07:00      15.0         25.0   10.0               30
      7      08:00       6.7         11.7    5.0               60

      TRIPS THAT WENT WRONG
      Starts            Route  Trip   Bus  Verdict      Details
      2027-01-04 08:00  7      first  -    unconfirmed  not seen, unless it was the bus at Hospital (C) at 08:30 (line 4)

      SIGHTINGS AND WATCHES TO CHECK
      When              What
      2027-01-04 08:30  bus 407 was noted only once, and may be misread: Hospital (C) at 08:30 (line 4)

      """,
  )
}

test "a number is doubted 5 minutes from when another bus should have passed" with scenarios {
  expect_report(
    timed: ["first,r7 A08:00 B08:10 C08:20 D08:30", "second,r7 A08:20 B08:30 C08:40 D08:50"],
    watched: ["2027-01-04,A,07:50,09:20", "2027-01-04,B,07:50,09:20", "2027-01-04,C,07:50,09:20"],
    seen: ["2027-01-04,A,08:18,407", "2027-01-04,B,08:33,401", "2027-01-04,C,08:44,401"],
    printed: """
      TRIPS BY ROUTE
      Route  Trips  On time  Early  Late  Turned back  Started short  Missing  Unconfirmed  Unwatched  Also bunched
      7          2        1      0     0            0              0        0            1          0             0

      AVERAGE WAIT, IN MINUTES
      Route   Hour  Promised  Experienced    Extra  Minutes counted
      7      07:00      15.0         36.7     21.7               30
      7      08:00       9.4      >= 19.8  >= 10.4               90
      >= means that riders were still waiting when a watch ended.

      TRIPS THAT WENT WRONG
      Starts            Route  Trip   Bus  Verdict      Details
      2027-01-04 08:00  7      first  -    unconfirmed  not seen, unless it was the bus at Station (A) at 08:18 (line 2)

      SIGHTINGS AND WATCHES TO CHECK
      When              What
      2027-01-04 08:18  bus 407 was noted only once, and may be misread: Station (A) at 08:18 (line 2)

      """,
  )
}

test "a number is believed 6 minutes from when another bus should have passed" with scenarios {
  expect_report(
    timed: ["first,r7 A08:00 B08:10 C08:20 D08:30", "second,r7 A08:20 B08:30 C08:40 D08:50"],
    watched: ["2027-01-04,A,07:50,09:20", "2027-01-04,B,07:50,09:20", "2027-01-04,C,07:50,09:20"],
    seen: ["2027-01-04,A,08:17,407", "2027-01-04,B,08:33,401", "2027-01-04,C,08:44,401"],
    printed: """
      TRIPS BY ROUTE
      Route  Trips  On time  Early  Late  Turned back  Started short  Missing  Unconfirmed  Unwatched  Also bunched
      7          2        0      0     0            1              1        0            0          0             0

      AVERAGE WAIT, IN MINUTES
      Route   Hour  Promised  Experienced    Extra  Minutes counted
      7      07:00      15.0         36.3     21.3               30
      7      08:00       9.4      >= 20.3  >= 10.9               90
      >= means that riders were still waiting when a watch ended.

      TRIPS THAT WENT WRONG
      Starts            Route  Trip    Bus  Verdict        Details
      2027-01-04 08:00  7      first   407  turned back    last seen at Station (A) at 08:17, never reached Market (B)
      2027-01-04 08:20  7      second  401  started short  first seen at Market (B) at 08:33, never came to Station (A)

      """,
  )
}
