// Reports on watches whose ends weren't written down.
import random
import server/scenarios { run_command, write_file }
import ../command { expect_report, inputs, with_example }

test "a watch with no end lasts until its stop's last sighting" with scenarios {
  expect_report(
    timed: [
      "out1,r7,0 A08:00 B08:10 C08:20 D08:30",
      "out2,r7,0 A08:20 B08:30 C08:40 D08:50",
      "out3,r7,0 A08:40 B08:50 C09:00 D09:10",
      "out4,r7,0 A09:00 B09:10 C09:20 D09:30",
      "out5,r7,0 A09:20 B09:30 C09:40 D09:50",
    ],
    watched: ["2027-01-04,B,08:00,"],
    seen: ["2027-01-04,B,08:10,401,7", "2027-01-04,B,08:52,403,7", "2027-01-04,B,09:14,404,7"],
    printed: """
      TRIPS BY ROUTE
      Route  Trips  On time  Early  Late  Turned back  Started short  Missing  Unconfirmed  Unwatched  Also bunched
      7          4        3      0     0            0              0        1            0          0             0

      AVERAGE WAIT, IN MINUTES
      Route   Hour  Promised  Experienced  Extra  Minutes counted
      7      08:00      10.0         17.9    7.9               60
      7      09:00       5.0          9.0    4.0               10

      TRIPS THAT WENT WRONG
      Starts            Route  Trip  Bus  Verdict  Details
      2027-01-04 08:20  7      out2  -    missing  due at Market (B) at 08:30, watched from 08:25 to 09:00

      SIGHTINGS AND WATCHES TO CHECK
      When              What
      2027-01-04 08:00  the watch at Market (B) has no end, and is taken to end at 09:14

      """,
  )
}

test "an unread bus on another route ends a watch, to the second, wherever it is in the file"
    with scenarios {
  expect_report(
    timed: [
      "out1,r7,0 A08:00 B08:10 C08:20 D08:30",
      "out2,r7,0 A08:20 B08:30 C08:40 D08:50",
      "out3,r7,0 A08:40 B08:50 C09:00 D09:10",
      "out4,r12,0 A08:55 B09:05 C09:15 D09:25",
    ],
    watched: ["2027-01-04,B,08:00,", "2027-01-04,C,08:00,"],
    seen: [
      "2027-01-04,B,09:06:30,?,12", "2027-01-04,C,09:00,403,7", "2027-01-04,B,08:10,401,7",
      "2027-01-04,B,08:30,402,7", "2027-01-04,C,08:40,402,7", "2027-01-04,B,08:50,403,7",
    ],
    printed: """
      TRIPS BY ROUTE
      Route  Trips  On time  Early  Late  Turned back  Started short  Missing  Unconfirmed  Unwatched  Also bunched
      7          3        2      0     0            1              0        0            0          0             0
      12         1        0      0     0            0              0        0            0          1             0

      AVERAGE WAIT, IN MINUTES
      Route   Hour  Promised  Experienced  Extra  Minutes counted
      7      08:00       9.5         13.2    3.7              110
      12     08:00      35.0         36.5    1.5               60
      12     09:00       2.5          4.0    1.5                5

      BUSES AND WAITS BY STOP
      Route  Toward        Stop          Due  Came  Never came  Unknown  Promised  Experienced  Longest
      7      Moor Top (D)  Market (B)      3     3           0        0       9.0          9.0     20.0
      7      Moor Top (D)  Hospital (C)    3     2           1        0      10.0         16.7     40.0
      12     Moor Top (D)  Market (B)      1     0           0        1      32.5         34.0     66.5

      TRIPS THAT WENT WRONG
      Starts            Route  Trip  Bus  Verdict      Details
      2027-01-04 08:00  7      out1  401  turned back  last seen at Market (B) at 08:10, never reached Hospital (C)

      SIGHTINGS AND WATCHES TO CHECK
      When              What
      2027-01-04 08:00  the watch at Hospital (C) has no end, and is taken to end at 09:00
      2027-01-04 08:00  the watch at Market (B) has no end, and is taken to end at 09:06

      """,
    options: "--by-stop",
  )
}

test "a repeat ends a watch, and each date has its own end" with scenarios {
  expect_report(
    timed: [
      "out1,r7,0 A08:00 B08:10 C08:20 D08:30",
      "out2,r7,0 A08:20 B08:30 C08:40 D08:50",
      "out3,r7,0 A08:40 B08:50 C09:00 D09:10",
    ],
    watched: ["2027-01-04,B,08:00,", "2027-01-05,B,08:00,"],
    seen: [
      "2027-01-04,B,08:10,401,7", "2027-01-04,B,08:50,403,7", "2027-01-05,B,08:10,401,7",
      "2027-01-05,B,08:53,403,7", "2027-01-04,B,08:51,403,7", "2027-01-05,C,09:03,403,7",
    ],
    printed: """
      TRIPS BY ROUTE
      Route  Trips  On time  Early  Late  Turned back  Started short  Missing  Unconfirmed  Unwatched  Also bunched
      7          6        4      0     0            0              0        0            0          2             0

      AVERAGE WAIT, IN MINUTES
      Route   Hour  Promised  Experienced  Extra  Minutes counted
      7      08:00       9.0         18.2    9.2              100

      SIGHTINGS AND WATCHES TO CHECK
      When              What
      2027-01-04 08:00  the watch at Market (B) has no end, and is taken to end at 08:51
      2027-01-05 08:00  the watch at Market (B) has no end, and is taken to end at 08:53
      2027-01-05 09:03  no watch is listed for Hospital (C) at 09:03 (line 7)

      """,
  )
}

test "a watch with no end goes by the date that's written, past midnight" with scenarios {
  expect_report(
    timed: [
      "out1,r7,0 A23:30 B23:40 C23:50 D24:00",
      "out2,r7,0 A24:10 B24:20 C24:30 D24:40",
      "out3,r7,0 A24:40 B24:50 C25:00 D25:10",
    ],
    watched: ["2027-01-04,B,23:30,"],
    seen: ["2027-01-04,B,23:40,401,7", "2027-01-04,B,24:20,402,7", "2027-01-05,B,00:50,403,7"],
    printed: """
      TRIPS BY ROUTE
      Route  Trips  On time  Early  Late  Turned back  Started short  Missing  Unconfirmed  Unwatched  Also bunched
      7          3        3      0     0            0              0        0            0          0             0

      AVERAGE WAIT, IN MINUTES
      Route   Hour  Promised  Experienced  Extra  Minutes counted
      7      00:00      10.0         10.0    0.0               20
      7      23:00      21.7         21.7    0.0               30

      SIGHTINGS AND WATCHES TO CHECK
      When              What
      2027-01-04 23:30  the watch at Market (B) has no end, and is taken to end at 00:20
      2027-01-05 00:50  no watch is listed for Market (B) at 00:50 (line 4)

      """,
  )
}

test "a watch with no end is left out if no sighting is later than its start" with scenarios {
  expect_report(
    timed: ["out1,r7,0 A08:00 B08:10 C08:20 D08:30", "out2,r7,0 A08:20 B08:30 C08:40 D08:50"],
    watched: ["2027-01-04,A,07:50,", "2027-01-04,B,08:00,09:00", "2027-01-04,C,08:20,"],
    seen: ["2027-01-04,B,08:10,401,7", "2027-01-04,C,08:20,401,7", "2027-01-04,B,08:30,402,7"],
    printed: """
      TRIPS BY ROUTE
      Route  Trips  On time  Early  Late  Turned back  Started short  Missing  Unconfirmed  Unwatched  Also bunched
      7          2        2      0     0            0              0        0            0          0             0

      AVERAGE WAIT, IN MINUTES
      Route   Hour  Promised  Experienced  Extra  Minutes counted
      7      08:00       8.3          8.3    0.0               30

      SIGHTINGS AND WATCHES TO CHECK
      When              What
      2027-01-04 07:50  the watch at Station (A) has no end, and is left out
      2027-01-04 08:20  no watch is listed for Hospital (C) at 08:20 (line 3)
      2027-01-04 08:20  the watch at Hospital (C) has no end, and is left out

      """,
  )
}

test "a watch with no end joins the one that it relieves" with scenarios {
  expect_report(
    timed: [
      "out1,r7,0 A08:00 B08:10 C08:20 D08:30",
      "out2,r7,0 A08:20 B08:30 C08:40 D08:50",
      "out3,r7,0 A08:50 B09:00 C09:10 D09:20",
    ],
    watched: ["2027-01-04,B,08:00,08:40", "2027-01-04,B,08:40,"],
    seen: ["2027-01-04,B,08:10,401,7", "2027-01-04,B,09:00,403,7"],
    printed: """
      TRIPS BY ROUTE
      Route  Trips  On time  Early  Late  Turned back  Started short  Missing  Unconfirmed  Unwatched  Also bunched
      7          3        2      0     0            0              0        1            0          0             0

      AVERAGE WAIT, IN MINUTES
      Route   Hour  Promised  Experienced  Extra  Minutes counted
      7      08:00      11.7         21.7   10.0               60

      TRIPS THAT WENT WRONG
      Starts            Route  Trip  Bus  Verdict  Details
      2027-01-04 08:20  7      out2  -    missing  due at Market (B) at 08:30, watched from 08:25 to 09:00

      SIGHTINGS AND WATCHES TO CHECK
      When              What
      2027-01-04 08:40  the watch at Market (B) has no end, and is taken to end at 09:00

      """,
  )
}

test "nothing is missing, and nobody waits, between a watch with no end and a later one"
    with scenarios {
  expect_report(
    timed: [
      "morning,r7 A08:00 B08:10 C08:20",
      "noon,r7 A12:00 B12:10 C12:20",
      "evening,r7 A17:00 B17:10 C17:20",
    ],
    watched: ["2027-01-04,B,08:00,", "2027-01-04,B,17:00,18:00"],
    seen: ["2027-01-04,B,08:10,401", "2027-01-04,B,17:10,403"],
    printed: """
      TRIPS BY ROUTE
      Route  Trips  On time  Early  Late  Turned back  Started short  Missing  Unconfirmed  Unwatched  Also bunched
      7          2        2      0     0            0              0        0            0          0             0

      AVERAGE WAIT, IN MINUTES
      Route   Hour  Promised  Experienced  Extra  Minutes counted
      7      08:00       5.0          5.0    0.0               10
      7      17:00       5.0          5.0    0.0               10

      SIGHTINGS AND WATCHES TO CHECK
      When              What
      2027-01-04 08:00  the watch at Market (B) has no end, and is taken to end at 08:10

      """,
  )
}

test "a bus that's noted after the evening's watch doesn't stretch the morning's" with scenarios {
  expect_report(
    timed: [
      "n0700,r7,0 A07:00 B07:05 C07:15 D07:25",
      "n0730,r7,0 A07:30 B07:35 C07:45 D07:55",
      "n1200,r7,0 A12:00 B12:05 C12:15 D12:25",
      "n1700,r7,0 A17:00 B17:05 C17:15 D17:25",
      "n1730,r7,0 A17:30 B17:35 C17:45 D17:55",
      "n1800,r7,0 A18:00 B18:05 C18:15 D18:25",
    ],
    watched: ["2027-01-08,B,07:00,", "2027-01-08,B,17:00,18:00"],
    seen: [
      "2027-01-08,B,07:05,401,", "2027-01-08,B,07:35,402,", "2027-01-08,B,17:05,403,",
      "2027-01-08,B,17:35,404,", "2027-01-08,B,18:05,405,",
    ],
    printed: """
      TRIPS BY ROUTE
      Route  Trips  On time  Early  Late  Turned back  Started short  Missing  Unconfirmed  Unwatched  Also bunched
      7          5        5      0     0            0              0        0            0          0             0

      AVERAGE WAIT, IN MINUTES
      Route   Hour  Promised  Experienced  Extra  Minutes counted
      7      07:00      13.2         13.2    0.0               35
      7      17:00      13.2         13.2    0.0               35

      SIGHTINGS AND WATCHES TO CHECK
      When              What
      2027-01-08 07:00  the watch at Market (B) has no end, and is taken to end at 07:35
      2027-01-08 18:05  no watch is listed for Market (B) at 18:05 (line 6)

      """,
  )
}

test "a watch with no end runs across two hours with no sighting, but not a second more"
    with scenarios {
  expect_report(
    timed: [
      "n0700,r7,0 A07:00 B07:05 C07:15 D07:25",
      "n0800,r7,0 A08:00 B08:05 C08:15 D08:25",
      "n0900,r7,0 A09:00 B09:05 C09:15 D09:25",
      "n1000,r7,0 A10:00 B10:05 C10:15 D10:25",
      "n1100,r7,0 A11:00 B11:05 C11:15 D11:25",
      "n1200,r7,0 A12:00 B12:05 C12:15 D12:25",
    ],
    watched: ["2027-01-08,B,07:00,", "2027-01-08,B,11:06,12:30"],
    seen: [
      "2027-01-08,B,07:05,401,", "2027-01-08,B,09:05,403,", "2027-01-08,B,11:05:01,405,",
      "2027-01-08,B,12:05,406,",
    ],
    printed: """
      TRIPS BY ROUTE
      Route  Trips  On time  Early  Late  Turned back  Started short  Missing  Unconfirmed  Unwatched  Also bunched
      7          5        4      0     0            0              0        1            0          0             0

      AVERAGE WAIT, IN MINUTES
      Route   Hour  Promised  Experienced  Extra  Minutes counted
      7      07:00      30.0         85.0   55.0               60
      7      08:00      30.0         35.0    5.0               60
      7      09:00       2.5          2.5    0.0                5
      7      11:00      32.0         32.0    0.0               54
      7      12:00       2.5          2.5    0.0                5

      TRIPS THAT WENT WRONG
      Starts            Route  Trip   Bus  Verdict  Details
      2027-01-08 08:00  7      n0800  -    missing  due at Market (B) at 08:05, watched from 08:00 to 08:35

      SIGHTINGS AND WATCHES TO CHECK
      When              What
      2027-01-08 07:00  the watch at Market (B) has no end, and is taken to end at 09:05
      2027-01-08 11:05  no watch is listed for Market (B) at 11:05 (line 4)

      """,
  )
}

fn time_to_the_second(at: Int) -> Text {
  "{at / 3_600}:{(at / 60 % 60).zero_pad(2)}:{(at % 60).zero_pad(2)}"
}

// The report's lines, but for those on watches with no end, and the headings above them.
fn without_endings(printed: Str) -> List<Str> {
  printed.lines().filter(line => {
    not (line.is_blank()
      or line.contains("has no end")
      or line.contains("TO CHECK")
      or line.starts_with("When "))
  })
}

test "however muddled the notes, blank ends give the report that writing them in does"
    with scenarios {
  var rng = random.new(1)
  with_example(() => {
    for _ in 0..40 {
      var blank = "date,stop,from,until", filled = "date,stop,from,until"
      var seen = "date,stop,time,fleet"
      for place in ["2027-01-07,101", "2027-01-08,101", "2027-01-08,103", "2027-01-08,202"] {
        from = 7 * 3_600 + rng.below(3_600)
        times = List.filled_by(rng.below(10), _ => 7 * 3_600 + rng.below(7_200))
        for at in times {
          seen.add(
            "\n{place},{time_to_the_second(at)},{["?", "1", "2", "3", "{at}"][rng.below(5)]}"
          )
        }

        blank.add("\n{place},{time_to_the_second(from)},")
        if times.max() is some(last) and last > from {
          filled.add("\n{place},{time_to_the_second(from)},{time_to_the_second(last)}")
        }
      }

      write_file("sightings.csv", seen)
      write_file("watches.csv", blank)
      result = run_command("--by-stop {inputs}")
      expect result.exit_code == 0 and result.stdout.count("has no end") == 4
      write_file("watches.csv", filled)
      expect without_endings(result.stdout)
        == without_endings(run_command("--by-stop {inputs}").stdout)
    }
  })
}
