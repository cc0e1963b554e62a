// Reports where the trip that's nearest in time isn't the one that a bus ran.
import server/scenarios
import ../command { expect_report }

test "buses that pass a shared stop together, one each way, aren't called turned back"
    with scenarios {
  expect_report(
    timed: [
      "n0700,r7,0 A07:00 B07:45 C07:50",
      "s0741,r7,1 C07:41 B07:46 A08:31",
      "s0800,r7,1 C08:00 B08:05 A08:50",
    ],
    watched: ["2027-01-08,B,07:30,09:00"],
    seen: ["2027-01-08,B,07:46,120,", "2027-01-08,B,07:47,140,", "2027-01-08,B,08:05,140,"],
    printed: """
      TRIPS BY ROUTE
      Route  Trips  On time  Early  Late  Turned back  Started short  Missing  Unconfirmed  Unwatched  Also bunched
      7          3        3      0     0            0              0        0            0          0             0

      AVERAGE WAIT, IN MINUTES
      Route   Hour  Promised  Experienced  Extra  Minutes counted
      7      07:00       9.1          9.7    0.6               45
      7      08:00       2.5          2.5    0.0                5

      """,
  )
}

test "a short trip's bus that's overtaken isn't called turned back" with scenarios {
  expect_report(
    timed: [
      "short,r7,0 A08:00 B08:05 C08:10",
      "long,r7,0 A08:05 B08:10 C08:15 D08:45",
      "back,r7,1 C08:20 E08:25 F08:30",
    ],
    watched: ["2027-01-08,B,07:30,09:30", "2027-01-08,E,07:30,09:30"],
    seen: ["2027-01-08,B,08:10,402,", "2027-01-08,B,08:11,401,", "2027-01-08,E,08:25,401,"],
    printed: """
      TRIPS BY ROUTE
      Route  Trips  On time  Early  Late  Turned back  Started short  Missing  Unconfirmed  Unwatched  Also bunched
      7          3        2      0     1            0              0        0            0          0             2

      AVERAGE WAIT, IN MINUTES
      Route   Hour  Promised  Experienced  Extra  Minutes counted
      7      07:00      30.0         32.5    2.5               60
      7      08:00       9.6         10.4    0.8               35

      TRIPS THAT WENT WRONG
      Starts            Route  Trip   Bus  Verdict  Details
      2027-01-08 08:00  7      short  401  late     6 min late at Market (B); bunched with 402 at Market (B) at 08:11
      2027-01-08 08:05  7      long   402  on time  bunched with 401 at Market (B) at 08:10

      """,
  )
}

test "two late buses aren't a missing trip and an extra bus" with scenarios {
  expect_report(
    timed: ["n0800,r7,0 A08:00 B08:05 C08:15 D08:25", "n0830,r7,0 A08:30 B08:35 C08:45 D08:55"],
    watched: ["2027-01-08,B,07:30,10:00"],
    seen: ["2027-01-08,B,08:30,401,", "2027-01-08,B,08:48,402,"],
    printed: """
      TRIPS BY ROUTE
      Route  Trips  On time  Early  Late  Turned back  Started short  Missing  Unconfirmed  Unwatched  Also bunched
      7          2        0      0     2            0              0        0            0          0             0

      AVERAGE WAIT, IN MINUTES
      Route   Hour  Promised  Experienced  Extra  Minutes counted
      7      07:00      20.0         45.0   25.0               30
      7      08:00      13.2         15.1    1.9               35

      TRIPS THAT WENT WRONG
      Starts            Route  Trip   Bus  Verdict  Details
      2027-01-08 08:00  7      n0800  401  late     25 min late at Market (B)
      2027-01-08 08:30  7      n0830  402  late     13 min late at Market (B)

      """,
  )
}

test "two buses that come together fill both their trips, though a third is missing"
    with scenarios {
  expect_report(
    timed: [
      "n0800,r7,0 A08:00 B08:05 C08:15 D08:25",
      "n0830,r7,0 A08:30 B08:35 C08:45 D08:55",
      "n0900,r7,0 A09:00 B09:05 C09:15 D09:25",
    ],
    watched: ["2027-01-08,B,07:30,10:00", "2027-01-08,C,07:30,10:00"],
    seen: [
      "2027-01-08,B,08:34,401,", "2027-01-08,B,08:38,402,", "2027-01-08,C,08:44,401,",
      "2027-01-08,C,08:48,402,",
    ],
    printed: """
      TRIPS BY ROUTE
      Route  Trips  On time  Early  Late  Turned back  Started short  Missing  Unconfirmed  Unwatched  Also bunched
      7          3        1      0     1            0              0        1            0          0             0

      AVERAGE WAIT, IN MINUTES
      Route   Hour  Promised  Experienced    Extra  Minutes counted
      7      07:00      25.0         54.0     29.0               60
      7      08:00      15.0      >= 32.6  >= 17.6              120
      7      09:00       6.3      >= 53.8  >= 47.5               20
      >= means that riders were still waiting when a watch ended.

      TRIPS THAT WENT WRONG
      Starts            Route  Trip   Bus  Verdict  Details
      2027-01-08 08:00  7      n0800  401  late     29 min late at Market (B)
      2027-01-08 09:00  7      n0900  -    missing  due at Market (B) at 09:05, watched from 09:00 to 09:35

      """,
  )
}

test "a perfect service is on time on a route that goes out and back" with scenarios {
  expect_report(
    timed: [
      "n0700,r7,0 A07:00 B07:10 C07:35 B08:00 A08:10",
      "n0720,r7,0 A07:20 B07:30 C07:55 B08:20 A08:30",
      "n0740,r7,0 A07:40 B07:50 C08:15 B08:40 A08:50",
      "n0800,r7,0 A08:00 B08:10 C08:35 B09:00 A09:10",
      "n0820,r7,0 A08:20 B08:30 C08:55 B09:20 A09:30",
    ],
    watched: ["2027-01-08,B,07:45,08:45"],
    seen: [
      "2027-01-08,B,07:50,403,", "2027-01-08,B,08:00,401,", "2027-01-08,B,08:10,404,",
      "2027-01-08,B,08:20,402,", "2027-01-08,B,08:30,401,", "2027-01-08,B,08:40,403,",
    ],
    printed: """
      TRIPS BY ROUTE
      Route  Trips  On time  Early  Late  Turned back  Started short  Missing  Unconfirmed  Unwatched  Also bunched
      7          5        5      0     0            0              0        0            0          0             0

      AVERAGE WAIT, IN MINUTES
      Route   Hour  Promised  Experienced  Extra  Minutes counted
      7      07:00       4.2          4.2    0.0               15
      7      08:00       5.0          5.0    0.0               40

      """,
  )
}
