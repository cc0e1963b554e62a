// Says what became of each trip, once tracing.stet has paired the sightings with the timetable.
part proofs/findings

import ./bunching { Bunch, Bus }
import ./clock { Time }
import ./inquiry { Inquiry, are_strays, are_unpaired, begins, is_filed }
import ./journeys { Journey }
import ./misreads
import ./movements { Movements }
import ./pairing { Pairing, Pass, Run }
import ./rules { as_judged }
import ./setting { Setting }
import ./stops { Stops }
import ./survey { Sighting, Survey }
import ./tracing { Traced }
import ./tracks { Clash }
import ./trips { Allowance, Call, Minutes, Trip }
import ./verdicts { Evidence, Verdict, was_watched }

// A short start is put down to a turn only if the bus was out of sight for no longer than this.
const longest_gap_after_turn = 2 * clock.hour

pub data Standards {
  allowance: Allowance = Allowance {},
  late_after: Minutes = 5,
  bunched_within: Minutes = 2,
}

// If no journey fills the trip, there's no fleet number and there are no passes.
pub data Finding {
  position: Size,  // in the list of scheduled trips
  trip: Trip,
  verdict: Verdict,
  fleet: Text? = none,
  passes: List<Pass> = [],
  short_start: Call? = none,  // an earlier call that the bus never came to, even if it also turned
  turn_before: Time? = none,  // with a short start, the start of a trip that it had just turned on
  bunch: Bunch? = none,
}

pub data Findings {
  trips: List<Finding>,
  unpaired: List<Journey>,
  clashes: List<Clash>,
  doubted: Set<Sighting>,  // as they were written, with the numbers that may be misread
  evidence: Evidence,
}

pub fn of(
  survey: Survey,
  scheduled: [Trip],
  stops: Stops,
  movements: Movements,
  standards: Standards,
) -> Findings {
  claim rules.lists_each_due_trip_once(result, scheduled, survey)
  claim rules.keeps_each_bus_in_one_place(result, survey, stops)
  claim rules.accounts_for_every_note(result, survey)
  claim rules.sets_aside_clashes_and_doubts(result, survey)
  claim rules.blames_only_on_evidence(result, survey, standards.allowance)
  claim rules.blames_unless_excused(result)

  // Some of those speak of the evidence, which has the survey's own watches.
  claim result.evidence.coverage == survey.coverage
    and result.evidence.allowance == standards.allowance

  allowance = standards.allowance
  setting = Setting { scheduled, coverage: survey.coverage, stops, movements, allowance }
  (Traced { tracked, observed, paired }, doubted) = tracing.of(survey, setting)
  unidentified = tracked.unidentified()
  inquiry = Inquiry(observed, paired, unidentified, setting)
  found = judge_all(inquiry, paired, standards)
  Inquiry { unpaired, evidence, .. } = take inquiry

  spec notes = as_judged(survey, doubted)
  proof trips_are_as_noted(found, scheduled, observed, paired, tracked.tracks, notes)
  proof trips_are_apart(found, scheduled, observed, paired)
  proof trips_leave_time(found, tracked.tracks, notes, stops)
  proof no_note_is_lost(
    found, scheduled, observed, paired, tracked, unidentified, unpaired, evidence.strays, notes,
  )
  proof no_stray_is_made_up(
    found, scheduled, observed, paired, tracked, unidentified, unpaired, evidence.strays, notes,
  )
  proof clashes_are_set_aside(found, tracked, unidentified, evidence.strays)
  proof doubted_are_set_aside(found, survey, doubted, tracked.unread, evidence.strays)
  proof turns_are_fair(
    found, scheduled, observed, paired, tracked.tracks, unpaired, evidence, notes,
  )

  Findings { trips: found, unpaired, clashes: tracked.clashes, doubted, evidence }
}

fn judge_all(inquiry: Inquiry, paired: Pairing, standards: Standards) -> List<Finding> {
  proved require inquiry.has(paired)
  claim lists_pairing(result, inquiry.scheduled, inquiry.observed, paired)
  claim every finding in result { is_judged(finding, inquiry, paired) }
  claim every position, trip in inquiry.scheduled {
    if rules.was_due_in_a_watch(trip, inquiry.evidence.coverage) {
      rules.is_listed(position, result)
    }
  }

  Inquiry { observed, scheduled, evidence, .. } = inquiry
  bunches = find_bunches(inquiry, paired, standards.bunched_within)
  var found = List<Finding>()
  found.reserve(scheduled.size)
  for position, trip in scheduled {
    invariant every finding in found {
      finding.position < position and is_filled_from(finding, observed, paired)
    }

    if paired.runs[position] is some(run) {
      found.push(judge_run(position, run, bunches[position], inquiry, paired, standards.late_after))
    } else if trip.calls.any(call => evidence.coverage[call.stop].has(call.due)) {
      found.push(Finding { position, trip, verdict: verdicts.of_unseen(trip, evidence) })
    }
  }

  found
}

fn judge_run(
  position: Size,
  run: Run,
  bunch: Bunch?,
  inquiry: Inquiry,
  paired: Pairing,
  late_after: Minutes,
) -> Finding {
  proved require inquiry.has(paired)
  proved require position < inquiry.scheduled.size and paired.runs[position] == run
  claim result.position == position and result.trip == inquiry.scheduled[position]
  claim is_filled_from(result, inquiry.observed, paired)
  claim is_judged(result, inquiry, paired)

  shortfall = inquiry.shortfall(position, paired)
  turn_before: Time? = if shortfall.short_start is none {
    none
  } else {
    find_turn_before(position, run, inquiry, paired)
  }

  Finding {
    position,
    trip: inquiry.scheduled[position],
    verdict: verdicts.of_seen(run.passes, shortfall, late_after),
    fleet: inquiry.observed[run.journey].fleet,
    passes: run.passes,
    short_start: shortfall.short_start,
    turn_before,
    bunch,
  }
}

// If the run's bus had just turned back on another trip of its route, returns when that one starts.
fn find_turn_before(position: Size, run: Run, inquiry: Inquiry, paired: Pairing) -> Time? {
  proved require inquiry.has(paired)

  Inquiry { observed, scheduled, .. } = inquiry
  previous = try observed.get(run.journey - 1)
  if previous.fleet != observed[run.journey].fleet { return none }
  earlier = try paired.trip_of[run.journey - 1]
  last_seen = previous.sightings[previous.sightings.size - 1].time
  follows_turn = inquiry.shortfall(earlier, paired).turn is not none
    and scheduled[earlier].line.route == scheduled[position].line.route
    and run.passes[0].time - last_seen <= longest_gap_after_turn
  if follows_turn { scheduled[earlier].starts } else { none }
}

// For each scheduled trip, where its bus was first bunched.
fn find_bunches(inquiry: Inquiry, paired: Pairing, gap: Minutes) -> List<Bunch?> {
  buses: List<Bus?> = List.filled_by(inquiry.scheduled.size, position => {
    run = try paired.runs[position]
    fleet = inquiry.observed[run.journey].fleet
    Bus { fleet, line: inquiry.scheduled[position].line, passes: run.passes }
  })

  bunching.find(buses, gap)
}
