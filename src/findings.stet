// Takes a survey through every stage, from sightings to a verdict on each trip.
part proofs/findings

import ./bunching { Bunch }
import ./clock { Time }
import ./journeys { Journey }
import ./misreads
import ./movements { Movements }
import ./pairing { Pairing, Pass, Run }
import ./rules { as_judged }
import ./setting { Setting }
import ./stops { Stops }
import ./survey { Sighting, Survey }
import ./tracing { Traced }
import ./tracks { Clash }
import ./trips { Allowance, Call, Minutes, Trip }
import ./verdicts { Evidence, Running, Sequel, Verdict, was_watched }

// A short start is put down to a turn only if the bus was out of sight for no longer than this.
const longest_gap_after_turn = 2 * clock.hour

pub data Standards {
  allowance: Allowance = Allowance {},
  late_after: Minutes = 5,
  bunched_within: Minutes = 2,
}

// If no journey fills the trip, there's no fleet number and there are no passes.
pub data Finding {
  position: Size,  // in the list of scheduled trips
  trip: Trip,
  verdict: Verdict,
  fleet: Text? = none,
  passes: List<Pass> = [],
  short_start: Call? = none,  // an earlier call that the bus never came to, even if it also turned
}

pub data Findings {
  trips: List<Finding>,
  bunches: List<Bunch?>,      // one for each of `trips`
  turns_before: List<Time?>,  // for each too, the start of a trip that its bus had just turned on
  unpaired: List<Journey>,
  clashes: List<Clash>,
  doubted: Set<Sighting>,  // as they were written, with the numbers that may be misread
  evidence: Evidence,
}

pub fn of(
  survey: Survey,
  scheduled: [Trip],
  stops: Stops,
  movements: Movements,
  standards: Standards,
) -> Findings {
  // A trip is listed at most once, and always if it was due during a watch.
  claim rules.lists_once(result.trips, scheduled)
  claim every position, trip in scheduled {
    if rules.was_due_in_a_watch(trip, survey.coverage) { rules.is_listed(position, result.trips) }
  }

  // A trip is filled by one bus, which was noted at its stops one after another.
  claim every finding in result.trips {
    rules.is_as_noted(finding, as_judged(survey, result.doubted))
      and rules.moves_forward(finding.passes)
  }

  // A bus is done with one trip before it's seen on another. So no sighting fills two trips, and
  // no bus is in two places at once.
  claim every j, a in result.trips {
    every b in result.trips[..j] {
      if a.fleet == b.fleet { rules.is_over_before(a, b) or rules.is_over_before(b, a) }
    }
  }

  // Nor does it get from one sighting to its next faster than a bus can.
  claim every a in result.trips {
    every b in result.trips {
      if a.fleet == b.fleet {
        rules.leaves_time(a, b, as_judged(survey, result.doubted), stops)
      }
    }
  }

  // A trip is called missing only if someone watched throughout its allowed window.
  claim every finding in result.trips {
    if finding.verdict is :missing(call) {
      finding.trip.calls.has(call) and was_watched(call, survey.coverage, standards.allowance)
    }
  }

  // The strays are just the unread, clashing and unpaired sightings.
  claim rules.loses_no_note(result.trips, result.evidence.strays, as_judged(survey, result.doubted))
  claim rules.makes_up_no_stray(
    result.trips,
    result.evidence.strays,
    result.clashes,
    as_judged(survey, result.doubted),
  )

  // A sighting that clashes fills no trip, and is a stray with no number.
  claim every clash in result.clashes {
    rules.is_set_aside(clash.first, result.trips, result.evidence.strays)
      and rules.is_set_aside(clash.second, result.trips, result.evidence.strays)
  }

  // So is one that's doubted, and that's only ever a number that was noted once.
  claim every noted in result.doubted {
    misreads.is_the_only_row(noted, survey.sightings)
      and rules.is_set_aside(noted, result.trips, result.evidence.strays)
  }

  // The operator is blamed only if no bus that was noted in the window could have been this one.
  claim every finding in result.trips {
    match finding.verdict {
      :missing(_) => rules.none_could_have_run(
        finding.trip,
        result.trips,
        as_judged(survey, result.doubted),
        standards.allowance,
      )
      :turned_back(_) => rules.none_could_have_finished(
        finding,
        result.trips,
        as_judged(survey, result.doubted),
        standards.allowance,
      )
      else => true
    }
  }

  claim every finding in result.trips {
    if finding.short_start is not none {
      rules.none_could_have_started(
        finding,
        result.trips,
        as_judged(survey, result.doubted),
        standards.allowance,
      )
    }
  }

  // So it is at each call that the table by stop can count as one that never came.
  claim every finding in result.trips {
    rules.none_could_have_called(
      finding,
      result.trips,
      as_judged(survey, result.doubted),
      standards.allowance,
    )
  }

  // The rest speak of the evidence, which has the survey's own watches.
  claim result.evidence.coverage == survey.coverage
    and result.evidence.allowance == standards.allowance
  claim every finding in result.trips { rules.is_missing_unless_excused(finding, result.evidence) }

  // A trip started short just if an earlier call was watched throughout, and no stray spares it.
  claim every finding in result.trips { rules.is_short_unless_excused(finding, result.evidence) }

  // A turn needs a later stop that was watched throughout, or the bus's next trip on its route.
  claim every finding in result.trips {
    rules.has_grounds_for_turn(finding, result.trips, result.evidence)
  }

  // A bus's later sighting clears it only if it's on no trip, and within two hours.
  claim every finding in result.trips {
    rules.is_turned_unless_excused(finding, result.trips, result.unpaired, result.evidence)
  }

  // If its next sighting is such a one, it does.
  claim every finding in result.trips {
    every journey in result.unpaired {
      if rules.shows_holdup(journey, finding, as_judged(survey, result.doubted)) {
        finding.verdict is not :turned_back(_)
      }
    }
  }

  allowance = standards.allowance
  setting = Setting { scheduled, coverage: survey.coverage, stops, movements, allowance }
  (Traced { tracked, observed, paired }, doubted) = tracing.of(survey, setting)

  spec notes = as_judged(survey, doubted)
  unpaired = unpaired_journeys(observed, paired)
  unidentified = tracked.unidentified()
  strays = strays_by_stop(unidentified, unpaired, stops.all.size)
  evidence = Evidence { coverage: survey.coverage, strays, allowance }
  found = judge_all(scheduled, observed, paired, evidence, standards.late_after)
  proof trips_are_as_noted(found, scheduled, observed, paired, tracked.tracks, notes)
  proof trips_are_apart(found, scheduled, observed, paired)
  proof trips_leave_time(found, tracked.tracks, notes, stops)
  proof no_note_is_lost(
    found, scheduled, observed, paired, tracked, unidentified, unpaired, evidence.strays, notes,
  )
  proof no_stray_is_made_up(
    found, scheduled, observed, paired, tracked, unidentified, unpaired, evidence.strays, notes,
  )
  proof doubted_are_set_aside(found, survey, doubted, evidence.strays)
  proof turns_are_fair(
    found, scheduled, observed, paired, tracked.tracks, unpaired, evidence, notes,
  )

  buses = found.map(finding => bunching.Bus { line: finding.trip.line, passes: finding.passes })
  bunches = bunching.find(buses, standards.bunched_within)
  turns_before = find_turns_before(found, observed, paired)
  clashes = tracked.clashes
  Findings { trips: found, bunches, turns_before, unpaired, clashes, doubted, evidence }
}

pub fn unpaired_journeys(observed: [Journey], paired: Pairing) -> List<Journey> {
  proved require paired.trip_of.size == observed.size
  claim are_unpaired(result, observed, paired)

  var unpaired = List<Journey>()
  for index, journey in observed {
    if paired.trip_of[index] is none { unpaired.push(journey) }
  }

  unpaired
}

pub fn strays_by_stop(
  unidentified: [Sighting],
  unpaired: [Journey],
  stop_count: Size,
) -> List<List<Sighting>> {
  claim are_strays(result, unidentified, unpaired)

  all_strays = unidentified + unpaired.flat_map(journey => journey.sightings)
  var strays = List.filled(stop_count, List<Sighting>())
  for at, stray in all_strays {
    invariant every i in 0..at { is_filed(all_strays[i], strays) }
    invariant every stop, at_stop in strays {
      every each in at_stop { each.stop == stop and all_strays.has(each) }
    }

    strays[stray.stop].push(stray)
  }

  strays
}

fn judge_all(
  scheduled: [Trip],
  observed: [Journey],
  paired: Pairing,
  evidence: Evidence,
  late_after: Minutes,
) -> List<Finding> {
  proved require journeys.are_listed_by_bus(observed)
    and pairing.is_pairing_of(paired, observed, scheduled)
  claim lists_pairing(result, scheduled, observed, paired)
  claim every finding in result { is_judged(finding, scheduled, observed, paired, evidence) }
  claim every position, trip in scheduled {
    if rules.was_due_in_a_watch(trip, evidence.coverage) { rules.is_listed(position, result) }
  }

  var found = List<Finding>()
  for position, trip in scheduled {
    invariant every finding in found {
      finding.position < position and is_filled_from(finding, observed, paired)
    }

    if paired.runs[position] is some(run) {
      found.push(judge_run(position, run, scheduled, observed, paired, evidence, late_after))
    } else if trip.calls.any(call => evidence.coverage[call.stop].has(call.due)) {
      found.push(Finding { position, trip, verdict: verdicts.of_unseen(trip, evidence) })
    }
  }

  found
}

fn judge_run(
  position: Size,
  run: Run,
  scheduled: [Trip],
  observed: [Journey],
  paired: Pairing,
  evidence: Evidence,
  late_after: Minutes,
) -> Finding {
  proved require journeys.are_listed_by_bus(observed)
  proved require pairing.is_pairing_of(paired, observed, scheduled)
  proved require position < scheduled.size and paired.runs[position] == run
  claim result.position == position and result.trip == scheduled[position]
  claim is_filled_from(result, observed, paired)
  claim is_judged(result, scheduled, observed, paired, evidence)

  trip = scheduled[position]
  sequel = sequel_of(run.journey, trip, observed, paired, scheduled)
  fleet = observed[run.journey].fleet
  short_start = verdicts.short_start(trip, run.passes[0], evidence)
  has_short_start = short_start is not none
  verdict = verdicts.of_seen(trip, fleet, run.passes, has_short_start, sequel, evidence, late_after)
  Finding { position, trip, verdict, fleet, passes: run.passes, short_start }
}

spec fn begins(journey: Journey) -> Int { journey.sightings.first()?.time else 0 }
spec fn ends(journey: Journey) -> Int { journey.sightings.last()?.time else 0 }

spec fn is_later_journey(later: Journey, journey: Journey) -> Bool {
  later.fleet == journey.fleet and ends(journey) < begins(later)
}

// `running` says which trip, if any, is filled by the journey at position `next`.
spec fn is_running(
  running: Running,
  next: Int,
  route: Str,
  paired: Pairing,
  scheduled: [Trip],
) -> Bool {
  if running is :no_trip {
    return every filled in paired.runs { not (filled is some(run) and run.journey == next) }
  }

  any position, trip in scheduled {
    position < paired.runs.size
      and paired.runs[position] is some(run)
      and run.journey == next
      and match running {
        :same_route(into_trip) => trip.line.route == route
          and run.passes.first() is some(first)
          and first.call < trip.calls.size
          and into_trip == trip.calls[first.call].due - trip.starts
        else => trip.line.route != route
      }
  }
}

pub fn sequel_of(
  journey: Size,
  trip: Trip,
  observed: [Journey],
  paired: Pairing,
  scheduled: [Trip],
) -> Sequel? {
  proved require journey < observed.size and journeys.are_listed_by_bus(observed)
  proved require pairing.is_pairing_of(paired, observed, scheduled)

  // There's a sequel if the bus was seen again, and it's the very next sighting of that bus.
  claim every later in observed {
    if is_later_journey(later, observed[journey]) {
      result is some(sequel) and sequel.sighting.time <= begins(later)
    }
  }

  claim if result is some(sequel) {
    is_later_journey(observed[journey + 1], observed[journey])
      and sequel.sighting == observed[journey + 1].sightings[0]
      and is_running(sequel.running, journey + 1, trip.line.route, paired, scheduled)
  }

  next = try observed.get(journey + 1)
  if next.fleet != observed[journey].fleet { return none }
  sighting = next.sightings[0]
  index = paired.trip_of[journey + 1] else return Sequel { sighting, running: :no_trip }
  next_trip = scheduled[index]
  if next_trip.line.route != trip.line.route { return Sequel { sighting, running: :other_route } }
  run = paired.runs[index] else panic("a trip that has a journey has a run")
  into_trip = next_trip.calls[run.passes[0].call].due - next_trip.starts
  Sequel { sighting, running: :same_route(into_trip) }
}

// This needs every verdict, since a bus's previous trip may start later in the timetable.
fn find_turns_before(found: [Finding], observed: [Journey], paired: Pairing) -> List<Time?> {
  found.map(finding => {
    journey = try paired.runs[finding.position]?.journey
    if observed.get(journey - 1)?.fleet != finding.fleet { return none }
    position = try paired.trip_of[journey - 1]
    previous = found[found.partition_point(each => each.position < position)]
    if follows_turn(finding, previous) { previous.trip.starts } else { none }
  })
}

fn follows_turn(finding: Finding, previous: Finding) -> Bool {
  last_seen = previous.passes[previous.passes.size - 1].time
  previous.verdict is :turned_back(_)
    and previous.trip.line.route == finding.trip.line.route
    and finding.passes[0].time - last_seen <= longest_gap_after_turn
}
