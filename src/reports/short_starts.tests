// Reports of buses that joined their trips partway.
import server/scenarios
import ../command { expect_report }

test "a bus that turns back starts its return trip short" with scenarios {
  expect_report(
    timed: [
      "out1,r7,0 A08:00 B08:10 C08:20 D08:30",
      "out2,r7,0 A08:20 B08:30 C08:40 D08:50",
      "back1,r7,1 D08:35 C08:45 B08:55 A09:05",
    ],
    watched: ["2027-01-04,B,08:00,09:30", "2027-01-04,C,08:00,09:30"],
    seen: [
      "2027-01-04,B,08:10,401,7", "2027-01-04,B,08:30,402,7", "2027-01-04,C,08:40,402,7",
      "2027-01-04,B,08:55,401,7",
    ],
    printed: """
      TRIPS BY ROUTE
      Route  Trips  On time  Early  Late  Turned back  Started short  Missing  Unconfirmed  Unwatched  Also bunched
      7          3        1      0     0            1              1        0            0          0             0

      AVERAGE WAIT, IN MINUTES
      Route   Hour  Promised  Experienced    Extra  Minutes counted
      7      08:00      18.7      >= 32.9  >= 14.2              170
      >= means that riders were still waiting when a watch ended.

      TRIPS THAT WENT WRONG
      Starts            Route  Trip   Bus  Verdict        Details
      2027-01-04 08:00  7      out1   401  turned back    last seen at Market (B) at 08:10, never reached Hospital (C)
      2027-01-04 08:35  7      back1  401  started short  first seen at Market (B) at 08:55, never came to Hospital (C), after turning back on the 08:00

      """,
  )
}

test "a short start follows a turn for exactly two hours" with scenarios {
  expect_report(
    timed: [
      "out1,r7,0 A08:00 B08:10 C08:20 D08:30",
      "out2,r7,0 A08:40 B08:50 C09:00 D09:10",
      "back1,r7,1 D09:50 C10:00 B10:10 A10:20",
      "back2,r7,1 D10:30 C10:40 B10:50 A11:00",
    ],
    watched: ["2027-01-04,B,08:00,11:30", "2027-01-04,C,08:00,11:30"],
    seen: [
      "2027-01-04,B,08:10,401,7", "2027-01-04,B,08:50,402,7", "2027-01-04,B,10:10,401,7",
      "2027-01-04,B,10:51,402,7",
    ],
    printed: """
      TRIPS BY ROUTE
      Route  Trips  On time  Early  Late  Turned back  Started short  Missing  Unconfirmed  Unwatched  Also bunched
      7          4        0      0     0            2              2        0            0          0             0

      AVERAGE WAIT, IN MINUTES
      Route   Hour  Promised  Experienced    Extra  Minutes counted
      7      08:00      57.6     >= 123.7  >= 66.1              230
      7      09:00      35.0      >= 80.0  >= 45.0              120
      7      10:00      18.3      >= 41.0  >= 22.7               90
      >= means that riders were still waiting when a watch ended.

      TRIPS THAT WENT WRONG
      Starts            Route  Trip   Bus  Verdict        Details
      2027-01-04 08:00  7      out1   401  turned back    last seen at Market (B) at 08:10, never reached Hospital (C)
      2027-01-04 08:40  7      out2   402  turned back    last seen at Market (B) at 08:50, never reached Hospital (C)
      2027-01-04 09:50  7      back1  401  started short  first seen at Market (B) at 10:10, never came to Hospital (C), after turning back on the 08:00
      2027-01-04 10:30  7      back2  402  started short  first seen at Market (B) at 10:51, never came to Hospital (C)

      SIGHTINGS AND WATCHES TO CHECK
      When              What
      2027-01-04 08:00  no bus was noted at Hospital (C) from 08:00 to 11:30

      """,
  )
}

test "a short start needs a watch that's stretched for a late or an early bus" with scenarios {
  expect_report(
    timed: [
      "first,r7,0 A08:00 B08:10 C08:20 D08:30",
      "second,r7,0 A09:00 B09:10 C09:20 D09:30",
      "third,r7,0 A10:00 B10:10 C10:20 D10:30",
      "fourth,r7,0 A11:00 B11:10 C11:20 D11:30",
    ],
    watched: [
      "2027-01-04,B,08:05,08:28", "2027-01-04,B,09:05,09:27", "2027-01-04,B,10:02,10:17",
      "2027-01-04,B,11:03,11:17", "2027-01-04,C,08:00,12:00",
    ],
    seen: [
      "2027-01-04,C,08:28,401,7", "2027-01-04,C,09:28,402,7", "2027-01-04,C,10:17,403,7",
      "2027-01-04,C,11:17,404,7",
    ],
    printed: """
      TRIPS BY ROUTE
      Route  Trips  On time  Early  Late  Turned back  Started short  Missing  Unconfirmed  Unwatched  Also bunched
      7          4        0      1     1            0              2        0            0          0             0

      AVERAGE WAIT, IN MINUTES
      Route   Hour  Promised  Experienced    Extra  Minutes counted
      7      08:00      27.9      >= 29.3   >= 1.4               65
      7      09:00      27.9      >= 23.8  >= -4.1               65
      7      10:00      26.9      >= 27.8   >= 0.9               68
      7      11:00       8.3      >= 12.7   >= 4.4               27
      >= means that riders were still waiting when a watch ended.

      BUSES AND WAITS BY STOP
      Route  Toward        Stop          Due  Came  Never came  Unknown  Promised  Experienced  Longest
      7      Moor Top (D)  Market (B)      4     0           2        2       3.3      >= 14.5  >= 23.0
      7      Moor Top (D)  Hospital (C)    4     4           0        0      28.0      >= 26.6  >= 60.0

      TRIPS THAT WENT WRONG
      Starts            Route  Trip    Bus  Verdict        Details
      2027-01-04 08:00  7      first   401  started short  first seen at Hospital (C) at 08:28, never came to Market (B)
      2027-01-04 09:00  7      second  402  late           8 min late at Hospital (C)
      2027-01-04 10:00  7      third   403  started short  first seen at Hospital (C) at 10:17, never came to Market (B)
      2027-01-04 11:00  7      fourth  404  early          3 min early at Hospital (C)

      SIGHTINGS AND WATCHES TO CHECK
      When              What
      2027-01-04 08:05  no bus was noted at Market (B) from 08:05 to 08:28
      2027-01-04 09:05  no bus was noted at Market (B) from 09:05 to 09:27
      2027-01-04 10:02  no bus was noted at Market (B) from 10:02 to 10:17
      2027-01-04 11:03  no bus was noted at Market (B) from 11:03 to 11:17

      """,
    options: "--by-stop",
  )
}

test "an unread bus spares a short start if it's near enough, and could be on the route"
    with scenarios {
  expect_report(
    timed: [
      "first,r7,0 A08:00 B08:10 C08:20 D08:30",
      "second,r7,0 A09:00 B09:10 C09:20 D09:30",
      "third,r7,0 A10:00 B10:10 C10:20 D10:30",
      "other,r12,0 B10:10 E10:20",
    ],
    watched: ["2027-01-04,B,08:00,11:00", "2027-01-04,C,08:00,11:00"],
    seen: [
      "2027-01-04,C,08:20,401,7", "2027-01-04,B,08:22,?,", "2027-01-04,C,09:20,402,7",
      "2027-01-04,B,09:23,?,", "2027-01-04,B,10:10,?,12", "2027-01-04,C,10:20,403,7",
    ],
    printed: """
      TRIPS BY ROUTE
      Route  Trips  On time  Early  Late  Turned back  Started short  Missing  Unconfirmed  Unwatched  Also bunched
      7          3        1      0     0            0              2        0            0          0             0
      12         1        0      0     0            0              0        0            1          0             0

      AVERAGE WAIT, IN MINUTES
      Route   Hour  Promised  Experienced    Extra  Minutes counted
      7      08:00      30.0         30.3      0.3              120
      7      09:00      30.0      >= 41.4  >= 11.4              120
      7      10:00       8.3      >= 25.0  >= 16.7               30
      12     08:00     100.0         30.6    -69.4               60
      12     09:00      40.0         22.0    -18.0               60
      12     10:00       5.0          5.0      0.0               10
      >= means that riders were still waiting when a watch ended.

      BUSES AND WAITS BY STOP
      Route  Toward        Stop          Due  Came  Never came  Unknown  Promised  Experienced  Longest
      7      Moor Top (D)  Market (B)      3     0           2        1      28.1      >= 42.7  >= 97.0
      7      Moor Top (D)  Hospital (C)    3     3           0        0      27.1         27.1     60.0
      12     Quarry (E)    Market (B)      1     0           0        1      65.0         24.7     61.0

      TRIPS THAT WENT WRONG
      Starts            Route  Trip    Bus  Verdict        Details
      2027-01-04 09:00  7      second  402  started short  first seen at Hospital (C) at 09:20, never came to Market (B)
      2027-01-04 10:00  7      third   403  started short  first seen at Hospital (C) at 10:20, never came to Market (B)
      2027-01-04 10:10  12     other   -    unconfirmed    not seen, unless it was the bus at Market (B) at 10:10 (line 6)

      """,
    options: "--by-stop",
  )
}

test "a bus that's first seen on its second visit to a stop didn't start short there"
    with scenarios {
  expect_report(
    timed: ["spur,r7,0 A08:00 B08:10 C08:20 B08:30 D08:40"],
    watched: ["2027-01-04,B,08:00,09:10"],
    seen: ["2027-01-04,B,08:30,401,7"],
    printed: """
      TRIPS BY ROUTE
      Route  Trips  On time  Early  Late  Turned back  Started short  Missing  Unconfirmed  Unwatched  Also bunched
      7          1        1      0     0            0              0        0            0          0             0

      AVERAGE WAIT, IN MINUTES
      Route   Hour  Promised  Experienced  Extra  Minutes counted
      7      08:00       8.3         15.0    6.7               30

      """,
  )
}

test "a bus that starts short, turns and is bunched has all three in its details" with scenarios {
  expect_report(
    timed: [
      "first,r7,0 A08:00 B08:10 C08:20 D08:30 E08:40",
      "second,r7,0 A08:06 B08:16 C08:26 D08:36 E08:46",
    ],
    watched: [
      "2027-01-04,A,07:50,09:20", "2027-01-04,B,07:50,09:20", "2027-01-04,C,07:50,09:20",
      "2027-01-04,D,07:50,09:20", "2027-01-04,E,07:50,09:20",
    ],
    seen: [
      "2027-01-04,A,08:06,402,7", "2027-01-04,B,08:16,402,7", "2027-01-04,C,08:24,401,7",
      "2027-01-04,C,08:26,402,7", "2027-01-04,D,08:36,402,7", "2027-01-04,E,08:46,402,7",
    ],
    printed: """
      TRIPS BY ROUTE
      Route  Trips  On time  Early  Late  Turned back  Started short  Missing  Unconfirmed  Unwatched  Also bunched
      7          2        1      0     0            1              0        0            0          0             2

      AVERAGE WAIT, IN MINUTES
      Route   Hour  Promised  Experienced  Extra  Minutes counted
      7      07:00      20.0         25.5    5.5               40
      7      08:00       9.2         12.9    3.7               84

      BUSES AND WAITS BY STOP
      Route  Toward      Stop          Due  Came  Never came  Unknown  Promised  Experienced  Longest
      7      Quarry (E)  Station (A)     2     1           1        0       4.3          8.0     16.0
      7      Quarry (E)  Market (B)      2     1           1        0       8.4         13.0     26.0
      7      Quarry (E)  Hospital (C)    2     2           0        0      13.0         16.1     34.0
      7      Quarry (E)  Moor Top (D)    2     1           1        0      17.8         23.0     46.0

      TRIPS THAT WENT WRONG
      Starts            Route  Trip    Bus  Verdict      Details
      2027-01-04 08:00  7      first   401  turned back  first seen at Hospital (C) at 08:24, never came to Market (B); last seen at Hospital (C) at 08:24, never reached Moor Top (D); bunched with 402 at Hospital (C) at 08:24
      2027-01-04 08:06  7      second  402  on time      bunched with 401 at Hospital (C) at 08:26

      """,
    options: "--by-stop",
  )
}
