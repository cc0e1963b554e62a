// Words the findings for a reader.
import unicode { Align }
import ./by_stop
import ./clock { Seconds, Time }
import ./findings { Finding, Findings }
import ./pairing { Pass }
import ./stops { StopId, Stops }
import ./survey { Sighting, Survey }
import ./tracks { Clash }
import ./trips { Allowance }
import ./verdicts { Verdict }
import ./waits { RouteHour, Totals }

table Outcome   | heading: Str {
  on_time       | "On time"
  early         | "Early"
  late          | "Late"
  turned_back   | "Turned back"
  started_short | "Started short"
  missing       | "Missing"
  unconfirmed   | "Unconfirmed"
  unwatched     | "Unwatched"
}

table outcome(verdict: Verdict) -> Outcome {
  :on_time        => :on_time
  :early          => :early
  :late           => :late
  :turned_back(_) => :turned_back
  :started_short  => :started_short
  :missing(_)     => :missing
  :unconfirmed(_) => :unconfirmed
  :unwatched      => :unwatched
}

pub fn text(
  observed: Survey,
  found: Findings,
  hours: [RouteHour],
  stop_rows: [by_stop.Row],
  stops: Stops,
) -> Text {
  sections: List<Text> = [
    summary(found),
    waiting_times(hours),
    stop_table(stop_rows, stops),
    problems(found, stops),
    things_to_check(observed, found, stops),
  ]
  sections.filter(section => not section.is_empty()).join("\n")
}

// A section with no rows is empty.
fn section(
  title: Str,
  headings: List<Text>,
  rows: List<List<Text>>,
  alignments: [Align] = [],
) -> Text {
  if rows.is_empty() { return "" }
  "{title}\n{unicode.format_table([headings] + rows, alignments)}"
}

// The names are on the left, and the figures are on the right.
fn figures(
  title: Str,
  headings: List<Text>,
  rows: List<List<Text>>,
  name_columns: Size = 1,
) -> Text {
  alignments = List.filled_by(headings.size, column => if column < name_columns {
    Align.left
  } else {
    Align.right
  })

  section(title, headings, rows, alignments)
}

fn summary(found: Findings) -> Text {
  if found.trips.is_empty() {
    return "No trip in the timetable was due while a volunteer was watching.\n"
  }

  var headings: List<Text> = ["Route", "Trips"]
  for kind in Outcome.all { headings.push(kind.heading) }
  headings.push("Also bunched")

  var by_route = Map<Text, List<read Finding>>()
  for finding in found.trips {
    by_route.get_or_insert(finding.trip.line.route, []).push(finding)
  }

  rows = by_route.map((route, listed) => {
    var row: List<Text> = [route, "{listed.size}"]
    for kind in Outcome.all {
      row.push("{listed.count(finding => outcome(finding.verdict) == kind)}")
    }

    row.push("{listed.count(finding => finding.bunch is not none)}")
    row
  })

  figures("TRIPS BY ROUTE", headings, rows.sorted_by(row => trips.route_order(row[0])))
}

fn waiting_times(hours: [RouteHour]) -> Text {
  rows: List<List<Text>> = hours.map(row => {
    (promised, experienced) = (row.totals.promised(), row.totals.experienced())
    mark = lower_bound_mark(row.totals)
    [
      row.route,
      clock.time_text(row.hour * clock.hour),
      "{promised}",
      "{mark}{experienced}",
      "{mark}{experienced - promised}",
      "{minutes_counted(row)}",
    ]
  })

  headings: List<Text> = ["Route", "Hour", "Promised", "Experienced", "Extra", "Minutes counted"]
  var shown = figures("AVERAGE WAIT, IN MINUTES", headings, rows)
  if hours.any(row => row.totals.is_lower_bound) {
    shown.add(">= means that riders were still waiting when a watch ended.\n")
  }

  shown
}

// One rider is counted for each second at each stop.
fn minutes_counted(row: RouteHour) -> Int { row.totals.riders.ceil_div(clock.minute) }

fn lower_bound_mark(totals: Totals) -> Str {
  if totals.is_lower_bound { ">= " } else { "" }
}

fn stop_table(stop_rows: [by_stop.Row], stops: Stops) -> Text {
  rows = stop_rows.map(row => {
    names: List<Text> = [row.line.route, stops.all[row.toward].name, stops.all[row.stop].name]
    counts = [row.counts.due, row.counts.came, row.counts.never_came, row.counts.unknown]
    names + counts.map(count => "{count}") + wait_cells(row.totals)
  })

  headings: List<Text> = [
    "Route", "Toward", "Stop", "Due", "Came", "Never came", "Unknown", "Promised", "Experienced",
    "Longest",
  ]
  figures("BUSES AND WAITS BY STOP", headings, rows, name_columns: 3)
}

fn wait_cells(totals: Totals) -> List<Text> {
  if totals.riders == 0 { return ["-", "-", "-"] }
  mark = lower_bound_mark(totals)
  ["{totals.promised()}", "{mark}{totals.experienced()}", "{mark}{totals.longest()}"]
}

fn problems(found: Findings, stops: Stops) -> Text {
  var rows = List<List<Text>>()
  for finding in found.trips {
    if finding.verdict is :on_time | :unwatched and finding.bunch is none { continue }
    rows.push([
      clock.date_and_time_text(finding.trip.starts),
      finding.trip.line.route,
      finding.trip.id,
      finding.fleet else "-",
      outcome(finding.verdict).heading.lower_ascii(),
      details(finding, found.evidence.allowance, stops),
    ])
  }

  section("TRIPS THAT WENT WRONG", ["Starts", "Route", "Trip", "Bus", "Verdict", "Details"], rows)
}

fn details(finding: Finding, allowance: Allowance, stops: Stops) -> Text {
  parts: List<Text> = [
    short_start_text(finding, stops),
    reason(finding, allowance, stops),
    bunch_text(finding, stops),
  ]
  parts.filter(part => not part.is_empty()).join("; ")
}

fn short_start_text(finding: Finding, stops: Stops) -> Text {
  missed = finding.short_start else return ""
  first = finding.passes[0]
  joined = place(first.stop, first.time, stops)
  shown = "first seen at {joined}, never came to {stops.all[missed.stop].name}"
  turned_trip_starts = finding.turn_before else return shown
  "{shown}, after turning back on the {clock.time_text(turned_trip_starts)}"
}

fn bunch_text(finding: Finding, stops: Stops) -> Text {
  bunch = finding.bunch else return ""
  "bunched with {bunch.other} at {place(bunch.stop, bunch.time, stops)}"
}

fn reason(finding: Finding, allowance: Allowance, stops: Stops) -> Text {
  match finding.verdict {
    :on_time => ""
    :started_short => ""  // It's worded separately, since a bus that turned can start short too.
    :early => {
      punctuality(finding.passes.min_by(pass => pass.delay) else panic("it was seen"), stops)
    }
    :late => {
      punctuality(finding.passes.max_by(pass => pass.delay) else panic("it was seen"), stops)
    }
    :turned_back(turn) => {
      last = finding.passes.last() else panic("it was seen")
      ending = match turn {
        :never_reached(call) => "never reached {stops.all[call.stop].name}"
        :came_back(next) => "on its next trip at {place(next.stop, next.time, stops)}"
      }

      "last seen at {place(last.stop, last.time, stops)}, {ending}"
    }
    :missing(call) => {
      window = allowance.window(call.due)
      times = "from {clock.time_text(window.from)} to {clock.time_text(window.until)}"
      "due at {place(call.stop, call.due, stops)}, watched {times}"
    }
    :unconfirmed(stray) => {
      "not seen, unless it was the bus at {sighting_text(stray, stops)}"
    }
    :unwatched => "no stop was watched for its whole window"
  }
}

// A slip in the volunteers' notes can look like a missing bus, so the signs of one are listed.
fn things_to_check(observed: Survey, found: Findings, stops: Stops) -> Text {
  notes = sightings_to_check(observed, found, stops) + watches_to_check(observed, stops)
  rows: List<List<Text>> =
    notes.sorted().map(((time, note)) => [clock.date_and_time_text(time), note])
  section("SIGHTINGS AND WATCHES TO CHECK", ["When", "What"], rows)
}

fn sightings_to_check(observed: Survey, found: Findings, stops: Stops) -> List<(Time, Text)> {
  var notes = List<(Time, Text)>()
  for Clash { first, second } in found.clashes {
    places = "{sighting_text(first, stops)} and {sighting_text(second, stops)}"
    fleet = first.fleet else panic("a clash is between sightings of one number")
    notes.push((first.time, "bus {fleet} can't have been at both {places}"))
  }

  for sighting in found.doubted {
    fleet = sighting.fleet else panic("only a number that was read is doubted")
    doubt = "bus {fleet} was noted only once, and may be misread"
    notes.push((sighting.time, "{doubt}: {sighting_text(sighting, stops)}"))
  }

  for journey in found.unpaired {
    places = journey.sightings.map(sighting => sighting_text(sighting, stops)).join(", ")
    notes.push((journey.sightings[0].time, "bus {journey.fleet} fills no trip: {places}"))
  }

  for sighting in observed.unwatched_sightings() {
    notes.push((sighting.time, "no watch is listed for {sighting_text(sighting, stops)}"))
  }

  notes
}

fn watches_to_check(observed: Survey, stops: Stops) -> List<(Time, Text)> {
  var notes = List<(Time, Text)>()
  for (stop, shift) in observed.empty_shifts() {
    times = "from {clock.time_text(shift.from)} to {clock.time_text(shift.until)}"
    notes.push((shift.from, "no bus was noted at {stops.all[stop].name} {times}"))
  }

  for (stop, ending) in observed.endings {
    fate: Text = if ending.until is some(end) {
      "taken to end at {clock.time_text(end)}"
    } else {
      "left out"
    }

    notes.push((ending.watch.from, "the watch at {stops.all[stop].name} has no end, and is {fate}"))
  }

  notes
}

fn sighting_text(sighting: Sighting, stops: Stops) -> Text {
  "{place(sighting.stop, sighting.time, stops)} (line {sighting.row})"
}

fn punctuality(pass: Pass, stops: Stops) -> Text {
  direction = if pass.delay < 0 { "early" } else { "late" }
  "{duration_text(pass.delay.abs())} {direction} at {stops.all[pass.stop].name}"
}

fn duration_text(length: Seconds) -> Text {
  (minutes, seconds) = (length / clock.minute, length % clock.minute)
  if seconds == 0 { "{minutes} min" } else { "{minutes} min {seconds} s" }
}

fn place(stop: StopId, time: Time, stops: Stops) -> Text {
  "{stops.all[stop].name} at {clock.time_text(time)}"
}

expect duration_text(300) == "5 min" and duration_text(301) == "5 min 1 s"
