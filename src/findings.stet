// Takes a survey through every stage, from sightings to a verdict on each trip.
import ./bunching { Bunch }
import ./journeys { Courses, Journey }
import ./pairing { Pairing, Pass }
import ./stops { Stops }
import ./survey { Sighting, Survey }
import ./tracks { Clash }
import ./trips { Allowance, Minutes, Trip }
import ./verdicts { Evidence, Sequel, Verdict, was_watched }

pub data Standards {
  allowance: Allowance = Allowance {},
  late_after: Minutes = 5,
  bunched_within: Minutes = 2,
}

// If no journey fills the trip, there's no fleet number and there are no passes.
pub data Finding { trip: Trip, verdict: Verdict, fleet: Text? = none, passes: List<Pass> = [] }

pub data Findings {
  trips: List<Finding>,
  bunches: List<Bunch?>,  // one for each of `trips`
  unpaired: List<Journey>,
  clashes: List<Clash>,
  evidence: Evidence,
}

pub fn of(survey: Survey, scheduled: [Trip], stops: Stops, standards: Standards) -> Findings {
  // A trip is called missing only if someone watched throughout its allowed window.
  claim every finding in result.trips {
    if finding.verdict is :missing(call) {
      finding.trip.calls.has(call) and was_watched(call, survey.coverage, standards.allowance)
    }
  }

  allowance = standards.allowance
  tracked = tracks.sort_by_bus(survey.sightings, stops)
  courses = Courses(scheduled)
  observed = journeys.chain_all(tracked.tracks, courses, allowance)
  paired = pairing.pair(observed, scheduled, survey.coverage, allowance)

  var unpaired = List<Journey>()
  for index, journey in observed {
    if paired.trip_of[index] is none { unpaired.push(journey) }
  }

  var strays = List.filled(stops.all.size, List<Sighting>())
  for stray in tracked.unidentified() + unpaired.flat_map(journey => journey.sightings) {
    strays[stray.stop].push(stray)
  }

  evidence = Evidence { coverage: survey.coverage, strays, allowance }
  var found = List<Finding>()
  for index, trip in scheduled {
    if paired.runs[index] is some(run) {
      sequel = sequel_of(run.journey, trip, observed, paired, scheduled)
      fleet = observed[run.journey].fleet
      verdict = verdicts.of_seen(trip, fleet, run.passes, sequel, evidence, standards.late_after)
      found.push(Finding { trip, verdict, fleet, passes: run.passes })
    } else if trip.calls.any(call => survey.coverage[call.stop].has(call.due)) {
      found.push(Finding { trip, verdict: verdicts.of_unseen(trip, evidence) })
    }
  }

  buses = found.map(finding => bunching.Bus { line: finding.trip.line, passes: finding.passes })
  bunches = bunching.find(buses, standards.bunched_within)
  Findings { trips: found, bunches, unpaired, clashes: tracked.clashes, evidence }
}

// `observed` has each bus's journeys together, in order of time.
fn sequel_of(
  journey: Size,
  trip: Trip,
  observed: [Journey],
  paired: Pairing,
  scheduled: [Trip],
) -> Sequel? {
  // A sighting on a trip is never passed off as one on no trip.
  claim if result is some(sequel) and sequel.running is :no_trip {
    observed[journey + 1].sightings.has(sequel.sighting)
      and every filled in paired.runs { filled?.journey != journey + 1 }
  }

  next = try observed.get(journey + 1)
  if next.fleet != observed[journey].fleet { return none }
  sighting = next.sightings[0]
  index = paired.trip_of[journey + 1] else return Sequel { sighting, running: :no_trip }
  next_trip = scheduled[index]
  if next_trip.line.route != trip.line.route { return Sequel { sighting, running: :other_route } }
  run = paired.runs[index] else panic("a trip that has a journey has a run")
  into_trip = next_trip.calls[run.passes[0].call].due - next_trip.starts
  Sequel { sighting, running: :same_route(into_trip) }
}
