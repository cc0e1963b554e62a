import random

fn survey_of(watches: Str = "", sightings: Str = "") -> Survey {
  parse(
    Sheet { name: "w", text: "date,stop,from,until\n{watches}" },
    Sheet { name: "s", text: "date,stop,time,fleet,route\n{sightings}" },
    stops.parse(Sheet { name: "stops.txt", text: "stop_id\nA\nB\nC" }),
    Set.of(["7"]),
  )
}

test "watches are joined across midnight, and only at the same stop" {
  survey = survey_of(
    watches: "1970-01-01,A,23:00,24:30\n1970-01-02,A,0:30,1:00\n1970-01-02,B,1:00,2:00",
    sightings: "1970-01-05,C,8:00,1,",
  )

  expect survey.coverage[0].spans == [Span { from: 23 * clock.hour, until: 25 * clock.hour }]
  expect survey.days() == Set.of([0, 1, 4]) and survey.stops() == Set.of([0, 1, 2])
}

test "fleet numbers are compared without case or leading zeros, and may be unread" {
  rows = ["0412", "e12", "00", "", "41?"].map(fleet => "2027-01-08,A,8:00,{fleet},")
  expect survey_of(sightings: rows.join("\n")).sightings.map(sighting => sighting.fleet else "-")
    == ["412", "E12", "0", "-", "-"]
}

test "a backward watch, an unknown stop and an unknown route are refused" {
  expect survey_of(
    watches: "2027-01-08,{each("A,9:00,8:00", "A,9:00,9:00", "Z,8:00,9:00")}"
  ) fails sheet.InvalidInput { file: "w", line: 2, .. }
  expect survey_of(
    sightings: "2027-01-08,{each("Z,8:00,1,7", "A,8:00,1,77")}"
  ) fails sheet.InvalidInput { file: "s", line: 2, .. }
}

// The watches, such as "8:00,", and the sightings' times are at one stop on one date. Returns the
// end of each watch that had none, in the order that they start.
fn ends_of(watches: [Str], times: [Str]) -> List<Text> {
  survey = survey_of(
    watches: watches.map(watch => "1970-01-01,A,{watch}").join("\n"),
    sightings: times.map(time => "1970-01-01,A,{time},1,").join("\n"),
  )

  in_order = survey.endings.map(((_, ending)) => ending).sorted_by(ending => ending.watch.from)
  in_order.map(ending => ending.until.map(end => clock.time_text(end)) else "left out")
}

test "a watch with no end isn't stretched over a break to a sighting in a later watch" {
  expect ends_of(["8:00,", "17:00,18:00"], ["8:10", each("17:00", "17:10", "18:00")]) == ["08:10"]
  expect ends_of(["8:00,", "17:00,18:00"], ["17:10"]) == ["left out"]
  expect ends_of(["12:00,", "17:00,", "8:00,"], ["17:10", "8:10", "12:10"])
    == ["08:10", "12:10", "17:10"]
  expect ends_of(["8:00,", "17:00,"], ["8:10", "17:00"]) == ["08:10", "left out"]
}

test "a sighting in another watch ends one with no end if that covers no break" {
  expect ends_of(["8:00,", each("7:00,9:00", "8:00,9:00")], ["8:10", "8:50"]) == ["08:50"]
  expect ends_of(["8:00,", "7:00,8:30", "8:30,9:00"], ["8:10", "8:50"]) == ["08:50"]
  expect ends_of(["8:00,", "8:00,"], ["8:10", "8:50"]) == ["08:50", "08:50"]
  expect ends_of(["8:00,", "7:00,9:00", "8:30,"], ["8:10", "9:14"]) == ["09:14", "09:14"]
}

test "a watch with no end outlasts another if a later sighting is in no other watch" {
  expect ends_of(["8:00,", "8:30,9:00"], ["8:10", "8:40", "9:14"]) == ["09:14"]
}

test "a watch with no end stops at its first gap of over two hours, even the one from its start" {
  expect ends_of(["8:00,"], ["14:00:01", "10:00", "14:10", "12:00"]) == ["12:00"]
  expect ends_of(["8:00,"], ["10:00:01", "10:10"]) == ["left out"]
}

test "a sighting that doesn't count for a watch with no end doesn't bridge a gap in it" {
  expect ends_of(["8:00,", "9:00,11:00"], ["8:10", "9:30", "10:30", "11:05"]) == ["08:10"]
}

// Volunteers come and go at two stops over two dates, and note buses only while they're there.
// Returns their true watches, the same with some ends blank, and their sightings.
fn forgetful_notes(edit rng: random.Rng) -> (Text, Text, Text) {
  var actual = "", written = "", sightings = ""
  for _ in 0..rng.between(1, 10) {
    place = "1970-01-0{rng.between(1, 2)},{["A", "B"][rng.below(2)]}"
    from = rng.below(30)
    until = from + rng.between(1, 6)
    actual.add("{place},{from}:00,{until}:00\n")
    written.add("{place},{from}:00,{if rng.chance(0.5) { "" } else { "{until}:00" }}\n")
    for _ in 0..rng.below(4) { sightings.add("{place},{rng.between(from, until)}:00,1,\n") }
  }

  (actual, written, sightings)
}

test "whichever ends are forgotten, no unwatched time is counted, and no sighting is lost" {
  var rng = random.new(1), left_out = 0, ended = 0
  for _ in 0..2_000 {
    (actual, written, sightings) = forgetful_notes(edit rng)
    (truth, survey) = (survey_of(actual, sightings), survey_of(written, sightings))
    for stop, watched in survey.coverage {
      expect watched.spans.all(span => truth.coverage[stop].covers(span))
    }

    // Only a bus that came just as a watch began, or over two hours after its end, can be in none.
    for sighting in survey.unwatched_sightings() {
      expect survey.endings.any(((stop, ending)) => {
        is_at_start = ending.watch.from == sighting.time and ending.until is none
        is_after_gap = sighting.time > (ending.until else ending.watch.from) + 2 * clock.hour
        stop == sighting.stop and (is_at_start or is_after_gap)
      })
    }

    expect survey.endings.size == written.count(",\n")
    left_out += survey.endings.count(((_, ending)) => ending.until is none)
    ended += survey.endings.count(((_, ending)) => ending.until is not none)
  }

  expect left_out > 1_000 and ended > 1_000
}
