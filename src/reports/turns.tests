// Reports of buses that turned back, and of those that are spared.
import server/scenarios { run_command, write_file }
import ../command { expect_report, inputs, with_example }

const two_trips = ["first,r7 A08:00 B08:10 C08:20 D08:30", "second,r7 A09:30 B09:40 C09:50 D10:00"]

test "a turned bus isn't cleared by its trip on the next day" with scenarios {
  expect_report(
    timed: two_trips,
    watched: ["2027-01-04,B,08:00,09:00", "2027-01-04,C,08:00,09:00", "2027-01-05,C,08:00,09:00"],
    seen: ["2027-01-04,B,08:10,401", "2027-01-05,C,08:20,401"],
    printed: """
      TRIPS BY ROUTE
      Route  Trips  On time  Early  Late  Turned back  Started short  Missing  Unconfirmed  Unwatched  Also bunched
      7          2        1      0     0            1              0        0            0          0             0

      AVERAGE WAIT, IN MINUTES
      Route   Hour  Promised  Experienced    Extra  Minutes counted
      7      08:00       9.0      >= 25.0  >= 16.0               50
      >= means that riders were still waiting when a watch ended.

      TRIPS THAT WENT WRONG
      Starts            Route  Trip   Bus  Verdict      Details
      2027-01-04 08:00  7      first  401  turned back  last seen at Market (B) at 08:10, never reached Hospital (C)

      SIGHTINGS AND WATCHES TO CHECK
      When              What
      2027-01-04 08:00  no bus was noted at Hospital (C) from 08:00 to 09:00

      """,
  )
}

test "a turned bus isn't cleared by its later trip on the same day" with scenarios {
  expect_report(
    timed: two_trips,
    watched: ["2027-01-04,B,08:00,09:00", "2027-01-04,C,08:00,10:00"],
    seen: ["2027-01-04,B,08:10,401", "2027-01-04,C,09:50,401"],
    printed: """
      TRIPS BY ROUTE
      Route  Trips  On time  Early  Late  Turned back  Started short  Missing  Unconfirmed  Unwatched  Also bunched
      7          2        1      0     0            1              0        0            0          0             0

      AVERAGE WAIT, IN MINUTES
      Route   Hour  Promised  Experienced  Extra  Minutes counted
      7      08:00      43.6         69.3   25.7               70
      7      09:00      25.0         25.0    0.0               50

      TRIPS THAT WENT WRONG
      Starts            Route  Trip   Bus  Verdict      Details
      2027-01-04 08:00  7      first  401  turned back  last seen at Market (B) at 08:10, never reached Hospital (C)

      """,
  )
}

test "a turned bus isn't cleared by a sighting on the next day that fills no trip" with scenarios {
  expect_report(
    timed: two_trips,
    watched: ["2027-01-04,B,08:00,09:00", "2027-01-04,C,08:00,09:00", "2027-01-05,C,14:00,15:00"],
    seen: ["2027-01-04,B,08:10,401", "2027-01-05,C,14:20,401"],
    printed: """
      TRIPS BY ROUTE
      Route  Trips  On time  Early  Late  Turned back  Started short  Missing  Unconfirmed  Unwatched  Also bunched
      7          1        0      0     0            1              0        0            0          0             0

      AVERAGE WAIT, IN MINUTES
      Route   Hour  Promised  Experienced    Extra  Minutes counted
      7      08:00       8.3      >= 35.0  >= 26.7               30
      >= means that riders were still waiting when a watch ended.

      TRIPS THAT WENT WRONG
      Starts            Route  Trip   Bus  Verdict      Details
      2027-01-04 08:00  7      first  401  turned back  last seen at Market (B) at 08:10, never reached Hospital (C)

      SIGHTINGS AND WATCHES TO CHECK
      When              What
      2027-01-04 08:00  no bus was noted at Hospital (C) from 08:00 to 09:00
      2027-01-05 14:20  bus 401 fills no trip: Hospital (C) at 14:20 (line 3)

      """,
  )
}

test "a bus that's on no other trip, exactly two hours after it was due, was held up"
    with scenarios {
  expect_report(
    timed: two_trips,
    watched: ["2027-01-04,B,08:00,09:00", "2027-01-04,C,08:00,10:30"],
    seen: ["2027-01-04,B,08:16,401", "2027-01-04,C,09:50,402", "2027-01-04,C,10:20,401"],
    printed: """
      TRIPS BY ROUTE
      Route  Trips  On time  Early  Late  Turned back  Started short  Missing  Unconfirmed  Unwatched  Also bunched
      7          2        1      0     1            0              0        0            0          0             0

      AVERAGE WAIT, IN MINUTES
      Route   Hour  Promised  Experienced  Extra  Minutes counted
      7      08:00      43.6         70.1   26.5               70
      7      09:00      25.0         25.0    0.0               50

      TRIPS THAT WENT WRONG
      Starts            Route  Trip   Bus  Verdict  Details
      2027-01-04 08:00  7      first  401  late     6 min late at Market (B)

      SIGHTINGS AND WATCHES TO CHECK
      When              What
      2027-01-04 10:20  bus 401 fills no trip: Hospital (C) at 10:20 (line 4)

      """,
  )
}

test "a bus that's seen a minute past the two hours turned back" with scenarios {
  expect_report(
    timed: two_trips,
    watched: ["2027-01-04,B,08:00,09:00", "2027-01-04,C,08:00,10:30"],
    seen: ["2027-01-04,B,08:16,401", "2027-01-04,C,09:50,402", "2027-01-04,C,10:21,401"],
    printed: """
      TRIPS BY ROUTE
      Route  Trips  On time  Early  Late  Turned back  Started short  Missing  Unconfirmed  Unwatched  Also bunched
      7          2        1      0     0            1              0        0            0          0             0

      AVERAGE WAIT, IN MINUTES
      Route   Hour  Promised  Experienced  Extra  Minutes counted
      7      08:00      43.6         70.1   26.5               70
      7      09:00      25.0         25.0    0.0               50

      TRIPS THAT WENT WRONG
      Starts            Route  Trip   Bus  Verdict      Details
      2027-01-04 08:00  7      first  401  turned back  last seen at Market (B) at 08:16, never reached Hospital (C)

      SIGHTINGS AND WATCHES TO CHECK
      When              What
      2027-01-04 10:21  bus 401 fills no trip: Hospital (C) at 10:21 (line 4)

      """,
  )
}

test "an unidentified bus in the window spares a bus that's next seen on another trip"
    with scenarios {
  expect_report(
    timed: two_trips,
    watched: ["2027-01-04,B,08:00,09:00", "2027-01-04,C,08:00,09:00", "2027-01-05,C,08:00,09:00"],
    seen: ["2027-01-04,B,08:10,401", "2027-01-04,C,08:22,?", "2027-01-05,C,08:20,401"],
    printed: """
      TRIPS BY ROUTE
      Route  Trips  On time  Early  Late  Turned back  Started short  Missing  Unconfirmed  Unwatched  Also bunched
      7          2        2      0     0            0              0        0            0          0             0

      AVERAGE WAIT, IN MINUTES
      Route   Hour  Promised  Experienced  Extra  Minutes counted
      7      08:00       9.0          9.8    0.8               50

      """,
  )
}

test "a watch that's too short spares a bus that's next seen on another trip" with scenarios {
  expect_report(
    timed: two_trips,
    watched: ["2027-01-04,B,08:00,09:00", "2027-01-04,C,08:00,08:49", "2027-01-05,C,08:00,09:00"],
    seen: ["2027-01-04,B,08:10,401", "2027-01-05,C,08:20,401"],
    printed: """
      TRIPS BY ROUTE
      Route  Trips  On time  Early  Late  Turned back  Started short  Missing  Unconfirmed  Unwatched  Also bunched
      7          2        2      0     0            0              0        0            0          0             0

      AVERAGE WAIT, IN MINUTES
      Route   Hour  Promised  Experienced    Extra  Minutes counted
      7      08:00       9.0      >= 20.6  >= 11.6               50
      >= means that riders were still waiting when a watch ended.

      SIGHTINGS AND WATCHES TO CHECK
      When              What
      2027-01-04 08:00  no bus was noted at Hospital (C) from 08:00 to 08:49

      """,
  )
}

test "a bus that's seen coming back too soon is reported as turned" with scenarios {
  with_example(() => {
    write_file(
      "sightings.csv",
      "date,stop,time,fleet\n2027-01-08,101,7:05,1\n2027-01-08,202,7:20,1",
    )
    write_file(
      "watches.csv",
      "date,stop,from,until\n2027-01-08,101,7:00,7:10\n2027-01-08,202,7:15,7:25",
    )
    expect run_command(inputs).stdout
      .contains("last seen at Market (101) at 07:05, on its next trip at Library (202) at 07:20")
  })
}

test "a bus that's back too soon turned, though no later stop was watched" with scenarios {
  expect_report(
    timed: ["out,r7,0 A08:00 B08:10 C08:40", "back,r7,1 D08:01 E08:30 F08:40"],
    watched: ["2027-01-08,B,08:00,08:20", "2027-01-08,E,08:25,08:35"],
    seen: ["2027-01-08,B,08:10,401", "2027-01-08,E,08:30,401"],
    printed: """
      TRIPS BY ROUTE
      Route  Trips  On time  Early  Late  Turned back  Started short  Missing  Unconfirmed  Unwatched  Also bunched
      7          2        1      0     0            1              0        0            0          0             0

      AVERAGE WAIT, IN MINUTES
      Route   Hour  Promised  Experienced  Extra  Minutes counted
      7      08:00       4.2          4.2    0.0               15

      TRIPS THAT WENT WRONG
      Starts            Route  Trip  Bus  Verdict      Details
      2027-01-08 08:00  7      out   401  turned back  last seen at Market (B) at 08:10, on its next trip at Quarry (E) at 08:30

      """,
  )
}
