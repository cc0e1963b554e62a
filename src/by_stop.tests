import ./helpers { bus, findings_of, surveyed, town, trip }
import ./survey { Sighting }

fn rows_of(scheduled: [Trip], shifts: Str, sightings: List<Sighting> = []) -> List<Row> {
  rows(scheduled, findings_of(surveyed(shifts, sightings), scheduled))
}

fn name(stop: StopId) -> Text { town().all[stop].name }

// Each row has the stop, and the calls that were due, came, never came and are unknown.
fn counted(scheduled: [Trip], shifts: Str, sightings: List<Sighting> = []) -> List<Text> {
  rows_of(scheduled, shifts, sightings).map(row => {
    Counts { due, came, never_came, unknown, .. } = row.counts
    "{name(row.stop)} {due} {came} {never_came} {unknown}"
  })
}

test "a call counts if riders can board it, and it's due during a watch or at either end of one" {
  var scheduled = [9, 10, 20, 21].map(due => trip("A{due} B{due + 10}"))
  for edit each in scheduled { each.calls[1].can_board = false }
  expect counted(scheduled, "A10 A20 B0 B99") == ["A 2 0 0 2"]
  expect counted(scheduled, "B0 B99", bus("1", "A10 B20")) == []
}

test "a missing trip never came only where its whole window was watched" {
  (scheduled, shifts) = ([trip("A10 B20 C30")], "A5 A40 B15 B49")
  expect counted(scheduled, shifts) == ["A 1 0 1 0", "B 1 0 0 1"]
  expect counted(scheduled, shifts, bus(none, "C30")) == ["A 1 0 0 1", "B 1 0 0 1"]
}

test "a bus that starts short and turns never came at either end, by the stretched windows" {
  (scheduled, sightings) = ([trip("A10 B50 C60 D70 E110")], bus("1", "B48 D78"))
  expect counted(scheduled, "A3 A40 C0 C999 D0 D999 E105 E148", sightings)
    == ["A 1 0 1 0", "C 1 0 0 1", "D 1 1 0 0", "E 1 0 1 0"]
  expect counted(scheduled, "A4 A40 E105 E148", sightings) == ["A 1 0 0 1", "E 1 0 1 0"]
  expect counted(scheduled, "A3 A40 E105 E147", sightings) == ["A 1 0 1 0", "E 1 0 0 1"]
}

test "one watched stop gives the verdict, but each of the others needs its own watch" {
  shifts = "A5 A37 B15 B38 D38 D78 E45 E87"
  expect counted([trip("A10 B20 C30 D40 E50")], shifts, bus("1", "C38"))
    == ["A 1 0 0 1", "B 1 0 1 0", "D 1 0 1 0", "E 1 0 0 1"]
}

test "an earlier visit to the stop where a bus was first seen is unknown" {
  expect counted([trip("A10 B20 C30 B40")], "A0 A99 B0 B99", bus("1", "B40"))
    == ["A 1 0 1 0", "B 2 1 0 1"]
}

test "a bus came even if it's noted after the watch, but not if the sighting fills no trip" {
  expect counted([trip("A10 B20")], "B0 B21", bus("1", "A10 B25")) == ["B 1 1 0 0"]
  expect counted([trip("A10 B20")], "B0 B99", bus("1", "A10 B90")) == ["B 1 0 0 1"]
}

fn toward(scheduled: [Trip], shifts: Str) -> Text {
  rows_of(scheduled, shifts).map(row => name(row.toward)).join(" ")
}

test "a line goes toward the last stop with the most counted calls, or the first on a tie" {
  scheduled = [trip("A10 B20 C30 G40"), trip("A20 F30"), trip("A30 F40")]
  expect toward(scheduled, "A0 A99 B0 B99 C0 C99") == "G G G"
  expect toward(scheduled, "A0 A99 B0 B99") == "F F"
  expect toward(scheduled, "A0 A15") == "G"
}

test "rows are sorted by route, last stop, stop and earliest call" {
  scheduled = [
    trip("A1 B9", route: "10"),
    trip("C2 A30 E40", direction: "slow"),
    trip("C3 A20 E30", direction: "fast"),
    trip("B50 A60 D70", direction: "back"),
  ]
  expect rows_of(scheduled, "A0 A99 B10 B99").map(row => "{row.line.direction} {name(row.stop)}")
    == ["back A", "back B", "fast A", "slow A", "out A"]
}
