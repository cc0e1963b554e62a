// The rules that `findings.of` claims to keep, and then the terms that they're stated in. They
// speak of the volunteers' notes and the trips in the report, and never of how one becomes the
// other.
import ./coverage { Coverage, is_attended }
import ./findings { Finding, Findings }
import ./journeys { Journey }
import ./misreads
import ./pairing { Pass }
import ./stops { Stops }
import ./survey { Sighting, Survey }
import ./tracks { Clash, has_note }
import ./trips { Allowance, Call, Trip }
import ./verdicts { Evidence, calls_after, closes, is_over_two_hours_late, opens }

// A trip is listed at most once, and always if it was due during a watch.
pub spec fn lists_each_due_trip_once(found: Findings, scheduled: [Trip], survey: Survey) -> Bool {
  lists_once(found.trips, scheduled) and every position, trip in scheduled {
    if was_due_in_a_watch(trip, survey.coverage) { is_listed(position, found.trips) }
  }
}

pub spec fn keeps_each_bus_in_one_place(found: Findings, survey: Survey, stops: Stops) -> Bool {
  notes = as_judged(survey, found.doubted)

  // A trip is filled by one bus, which was noted at its stops one after another.
  are_as_noted = every finding in found.trips {
    is_as_noted(finding, notes) and moves_forward(finding.passes)
  }

  // A bus is done with one trip before it's seen on another, so no sighting fills two trips.
  are_apart = every j, a in found.trips {
    every b in found.trips[..j] {
      if a.fleet == b.fleet { is_over_before(a, b) or is_over_before(b, a) }
    }
  }

  // Nor does it get from one sighting to its next faster than a bus can.
  have_time = every a in found.trips {
    every b in found.trips {
      if a.fleet == b.fleet { leaves_time(a, b, notes, stops) }
    }
  }

  are_as_noted and are_apart and have_time
}

// The strays are just the unread, clashing and unpaired sightings.
pub spec fn accounts_for_every_note(found: Findings, survey: Survey) -> Bool {
  notes = as_judged(survey, found.doubted)
  loses_no_note(found.trips, found.evidence.strays, notes)
    and makes_up_no_stray(found.trips, found.evidence.strays, found.clashes, notes)
}

// A sighting that clashes fills no trip, and is a stray with no number. So is one that's doubted,
// and that's only ever a number that was noted once.
pub spec fn sets_aside_clashes_and_doubts(found: Findings, survey: Survey) -> Bool {
  (every clash in found.clashes {
    is_set_aside(clash.first, found.trips, found.evidence.strays)
      and is_set_aside(clash.second, found.trips, found.evidence.strays)
  })
    and every noted in found.doubted {
      misreads.is_the_only_row(noted, survey.sightings)
        and is_set_aside(noted, found.trips, found.evidence.strays)
    }
}

pub spec fn blames_only_on_evidence(found: Findings, survey: Survey, allowance: Allowance) -> Bool {
  notes = as_judged(survey, found.doubted)

  // A trip is called missing only if someone watched throughout its allowed window.
  were_watched = every finding in found.trips {
    if finding.verdict is :missing(call) {
      finding.trip.calls.has(call) and verdicts.was_watched(call, survey.coverage, allowance)
    }
  }

  // A turn needs a later stop that was watched throughout, or the bus's next trip on its route.
  have_grounds = every finding in found.trips {
    has_grounds_for_turn(finding, found.trips, found.evidence)
  }

  // The operator is blamed only if no bus that was noted in the window could have been this one.
  // That holds at each call that the table by stop can count as one that never came.
  were_not_noted = every finding in found.trips {
    none_could_have_called(finding, found.trips, notes, allowance)
  }

  // A bus didn't turn if it's next seen farther along, on no trip and within two hours.
  were_not_held_up = every finding in found.trips {
    every journey in found.unpaired {
      if shows_holdup(journey, finding, notes) { finding.verdict is not :turned_back(_) }
    }
  }

  were_watched and have_grounds and were_not_noted and were_not_held_up
}

// Where a call was watched throughout and its bus never came, only a stray or a holdup spares it.
pub spec fn blames_unless_excused(found: Findings) -> Bool {
  every finding in found.trips {
    is_missing_unless_excused(finding, found.evidence)
      and is_short_unless_excused(finding, found.evidence)
      and is_turned_unless_excused(finding, found.trips, found.unpaired, found.evidence)
  }
}

// The notes as they're judged, with `?` in place of each doubted number.
pub spec fn as_judged(survey: Survey, doubted: Set<Sighting>) -> [Sighting] {
  survey.sightings.map(noted => if doubted.has(noted) {
    Sighting { ..noted, fleet: none }
  } else {
    noted
  })
}

// Each finding is of a scheduled trip, and no trip has two.
pub spec fn lists_once(found: [Finding], scheduled: [Trip]) -> Bool {
  every j, finding in found {
    finding.position < scheduled.size
      and finding.trip == scheduled[finding.position]
      and every i in 0..j { found[i].position < finding.position }
  }
}

pub spec fn is_listed(position: Int, found: [Finding]) -> Bool {
  any finding in found { finding.position == position }
}

pub spec fn was_due_in_a_watch(trip: Trip, coverage: [Coverage]) -> Bool {
  any call in trip.calls {
    call.stop < coverage.size and is_attended(coverage[call.stop].shifts, call.due)
  }
}

// A trip has a bus just if it has passes, and each is a note of that bus at one of its calls.
pub spec fn is_as_noted(finding: Finding, notes: [Sighting]) -> Bool {
  (finding.fleet is none) == (finding.passes.size == 0)
    and pairing.follows_trip(finding.passes, finding.trip)
    and every pass in finding.passes { has_note(notes, finding.fleet, pass.stop, pass.time) }
}

pub spec fn moves_forward(passes: [Pass]) -> Bool {
  every i in 1..passes.size { passes[i - 1].time < passes[i].time }
}

pub spec fn is_over_before(earlier: Finding, later: Finding) -> Bool {
  every a in earlier.passes {
    every b in later.passes { a.time < b.time }
  }
}

pub spec fn was_noted_between(notes: [Sighting], fleet: Text?, from: Int, until: Int) -> Bool {
  any noted in notes { noted.fleet == fleet and from < noted.time < until }
}

// The bus had time to get from a pass of one trip to a pass of another, or of the same one, if
// that's where it was next noted.
pub spec fn leaves_time(from: Finding, to: Finding, notes: [Sighting], stops: Stops) -> Bool {
  every a in from.passes {
    every b in to.passes {
      if a.time < b.time and not was_noted_between(notes, from.fleet, a.time, b.time) {
        b.time - a.time + 120 >= stops.least_travel_time(a.stop, b.stop)
      }
    }
  }
}

// The note is one of a trip's passes, or repeats one within two minutes.
pub spec fn is_on_a_trip(noted: Sighting, found: [Finding]) -> Bool {
  any finding in found {
    finding.fleet == noted.fleet and any pass in finding.passes {
      pass.stop == noted.stop and 0 <= noted.time - pass.time <= 120
    }
  }
}

// Every note that's on no trip is among its stop's strays.
pub spec fn loses_no_note(found: [Finding], strays: [List<Sighting>], notes: [Sighting]) -> Bool {
  every noted in notes {
    is_on_a_trip(noted, found)
      or (noted.stop < strays.size
        and any stray in strays[noted.stop] { tracks.stands_for(stray, noted, notes) })
  }
}

pub spec fn is_a_pass(sighting: Sighting, found: [Finding]) -> Bool {
  any finding in found {
    finding.fleet == sighting.fleet and any pass in finding.passes { pass.time == sighting.time }
  }
}

// The sighting is on no trip, and is among its stop's strays as if `?` had been written.
pub spec fn is_set_aside(sighting: Sighting, found: [Finding], strays: [List<Sighting>]) -> Bool {
  not is_a_pass(sighting, found)
    and sighting.stop < strays.size
    and strays[sighting.stop].has(Sighting { ..sighting, fleet: none })
}

// Every stray is from a clash at its stop, or else was noted there and isn't a pass of any trip.
pub spec fn makes_up_no_stray(
  found: [Finding],
  strays: [List<Sighting>],
  clashes: [Clash],
  notes: [Sighting],
) -> Bool {
  every stop, at_stop in strays {
    every stray in at_stop {
      stray.stop == stop
        and (tracks.is_from_a_clash(stray, clashes)
          or (has_note(notes, stray.fleet, stop, stray.time) and not is_a_pass(stray, found)))
    }
  }
}

// The note gives another route, or so does one of the same bus at that stop within two minutes.
spec fn is_on_another_route(noted: Sighting, trip: Trip, notes: [Sighting]) -> Bool {
  if noted.route is some(route) { return route != trip.line.route }
  noted.fleet is not none and any other in notes {
    other.fleet == noted.fleet
      and other.stop == noted.stop
      and -120 <= other.time - noted.time <= 120
      and other.route is some(route)
      and route != trip.line.route
  }
}

// The notes show that this wasn't the trip's bus at the call.
spec fn is_ruled_out(
  noted: Sighting,
  call: Call,
  trip: Trip,
  found: [Finding],
  notes: [Sighting],
) -> Bool {
  noted.stop != call.stop or is_on_a_trip(noted, found) or is_on_another_route(noted, trip, notes)
}

// The call is a missing trip's, a turned trip's later one, or an earlier one of a short start.
pub spec fn is_left_out(index: Int, finding: Finding) -> Bool {
  first = finding.passes.first() else return finding.verdict is :missing(_)
  last = finding.passes[finding.passes.size - 1]
  if index > last.call { return finding.verdict is :turned_back(_) }
  finding.short_start is not none and verdicts.is_earlier(index, first, finding.trip)
}

// When such a call's window opens and closes.
pub spec fn window_of(
  index: Int,
  call: Call,
  finding: Finding,
  allowance: Allowance,
) -> (Int, Int) {
  first = finding.passes.first()
    else return (call.due - 60 * allowance.early, call.due + 60 * allowance.late)
  last = finding.passes[finding.passes.size - 1]
  if index > last.call {
    return (opens(call, last, allowance), closes(call, last, allowance))
  }

  (verdicts.opens_before(call, first, allowance), verdicts.closes_before(call, first, allowance))
}

// No bus that was noted in the window of a call that's left out could have been the trip's. After a
// turn, that leaves aside the bus's own sightings over two hours late.
pub spec fn none_could_have_called(
  finding: Finding,
  found: [Finding],
  notes: [Sighting],
  allowance: Allowance,
) -> Bool {
  every index, call in finding.trip.calls {
    (from, until) = window_of(index, call, finding, allowance)
    every noted in notes {
      if is_left_out(index, finding) and from <= noted.time <= until {
        is_ruled_out(noted, call, finding.trip, found, notes)
          or (finding.passes.last() is some(last)
            and index > last.call
            and noted.fleet == finding.fleet
            and is_over_two_hours_late(noted, call))
      }
    }
  }
}

// A trip that no bus fills is called missing if it was watched for, and no stray could have been
// it.
pub spec fn is_missing_unless_excused(finding: Finding, evidence: Evidence) -> Bool {
  was_watched = any call in finding.trip.calls {
    verdicts.was_watched(call, evidence.coverage, evidence.allowance)
  }

  (finding.verdict is :missing(_))
    == (finding.fleet is none and was_watched and not verdicts.may_have_run(finding.trip, evidence))
}

// `sighting` is the first pass of a later trip on the same route, and is too soon after `last`.
pub spec fn joins_too_soon(
  sighting: Sighting,
  next: Trip,
  passes: [Pass],
  trip: Trip,
  last: Pass,
) -> Bool {
  next.line.route == trip.line.route
    and passes.first() is some(first)
    and first.stop == sighting.stop
    and first.time == sighting.time
    and last.time < first.time
    and first.call < next.calls.size
    and verdicts.is_too_soon(first.time, next.calls[first.call].due - next.starts, trip, last)
}

pub spec fn has_grounds_for_turn(finding: Finding, found: [Finding], evidence: Evidence) -> Bool {
  :turned_back(turn) = finding.verdict else return true
  last = finding.passes.last() else return false
  match turn {
    :never_reached(call) =>
      calls_after(last, finding.trip).has(call) and verdicts.was_awaited(call, last, evidence)
    :came_back(sighting) => any next in found {
      next.fleet == finding.fleet
        and joins_too_soon(sighting, next.trip, next.passes, finding.trip, last)
    }
  }
}

// The journey is a later one of the same bus, and begins farther along the trip, within two hours.
pub spec fn resumes(journey: Journey, finding: Finding, last: Pass) -> Bool {
  journey.fleet == finding.fleet
    and journey.sightings.first() is some(first)
    and last.time < first.time
    and any call in calls_after(last, finding.trip) {
      call.stop == first.stop and not is_over_two_hours_late(first, call)
    }
}

// The bus never came to a stop where it was awaited, and no stray could have been it.
pub spec fn never_came(finding: Finding, last: Pass, evidence: Evidence) -> Bool {
  finding.fleet is some(fleet)
    and verdicts.would_be_seen(finding.trip, last, evidence)
    and not verdicts.may_have_passed(finding.trip, fleet, last, evidence)
}

pub spec fn is_turned_unless_excused(
  finding: Finding,
  found: [Finding],
  unpaired: [Journey],
  evidence: Evidence,
) -> Bool {
  last = finding.passes.last() else return true
  if never_came(finding, last, evidence) and finding.verdict is not :turned_back(_) {
    any journey in unpaired {
      resumes(journey, finding, last) and not is_a_pass(journey.sightings[0], found)
    }
  } else {
    true
  }
}

// The journey resumes the trip, and the bus wasn't noted anywhere in between.
pub spec fn shows_holdup(journey: Journey, finding: Finding, notes: [Sighting]) -> Bool {
  finding.passes.last() is some(last)
    and resumes(journey, finding, last)
    and not was_noted_between(notes, finding.fleet, last.time, journey.sightings[0].time)
}

// The finding has the short start that the evidence calls for, and only a turn outranks it.
pub spec fn is_short_unless_excused(finding: Finding, evidence: Evidence) -> Bool {
  is_short = finding.short_start is not none and finding.verdict is not :turned_back(_)
  (finding.verdict is :started_short) == is_short and match finding.passes.first() {
    some(first) => verdicts.is_short_start_of(finding.short_start, finding.trip, first, evidence)
    none => finding.short_start is none
  }
}
