// Finds fleet numbers that may have been misread. Such a number is noted only once, just where and
// when another bus should have been noted and wasn't.
import ./clock { Time }
import ./coverage { Coverage }
import ./journeys { Journey }
import ./pairing { Pairing }
import ./survey { Sighting, Survey }
import ./trips { Trip }

// A row that's farther off than this doesn't show that a number was read correctly.
const longest_gap_between_rows = 12 * clock.hour

// How far from when a bus should have passed a sighting can still be that bus.
const farthest_from_expected = 5 * clock.minute

// A bus on `trip` should have passed a volunteer at `time`, and wasn't noted.
data Absence { time: Time, trip: Size }

// The row has a number, and no other within 12 hours has the same.
pub spec fn is_the_only_row(noted: Sighting, notes: [Sighting]) -> Bool {
  noted.fleet is not none and notes.has(noted) and every other in notes {
    if other.fleet == noted.fleet and -43_200 <= other.time - noted.time <= 43_200 {
      other == noted
    }
  }
}

// Returns the sightings to doubt, given the pairing that takes every number as it was written.
pub fn find(
  survey: Survey,
  scheduled: [Trip],
  observed: [Journey],
  paired: Pairing,
) -> Set<Sighting> {
  claim every noted in result { is_the_only_row(noted, survey.sightings) }

  lone = noted_only_once(survey.sightings)
  absent_at = absences_by_stop(scheduled, paired, survey.coverage)
  var doubted = Set<Sighting>()
  for filled in paired.runs {
    run = filled else continue
    for sighting in observed[run.journey].sightings {
      if lone.has(sighting) and could_be_one_of(absent_at[sighting.stop], sighting, scheduled) {
        doubted.add(sighting)
      }
    }
  }

  doubted
}

// Every row counts, even one that's a repeat or in a clash.
fn noted_only_once(notes: [Sighting]) -> Set<Sighting> {
  claim every noted in result { is_the_only_row(noted, notes) }

  var lone = Set<Sighting>()
  for fleet, rows in notes.group_by(each => each.fleet) {
    invariant every noted in lone { is_the_only_row(noted, notes) }

    if fleet is none { continue }
    in_order = rows.sorted_by(each => each.time)
    prove rows == notes.filter(each => each.fleet == fleet)

    for at, noted in in_order {
      if (at == 0 or are_far_apart(in_order[at - 1], noted))
          and (at == in_order.size - 1 or are_far_apart(noted, in_order[at + 1])) {
        lone.add(noted)
      }
    }
  }

  lone
}

fn are_far_apart(earlier: Sighting, later: Sighting) -> Bool {
  later.time - earlier.time > longest_gap_between_rows
}

// Each stop's absences are in order of time. A trip has none at a stop where its bus was noted, so
// a sighting is only ever compared with other trips.
fn absences_by_stop(
  scheduled: [Trip],
  paired: Pairing,
  coverage: [Coverage],
) -> List<List<Absence>> {
  var absent_at = List.filled(coverage.size, List<Absence>())
  for trip, filled in paired.runs {
    run = filled else continue
    for index, call in scheduled[trip].calls {
      if run.passes.any(pass => pass.stop == call.stop) { continue }
      delay = run.passes.last_where(pass => pass.call < index)?.delay else run.passes[0].delay
      time = call.due + delay
      if coverage[call.stop].has(time) { absent_at[call.stop].push(Absence { time, trip }) }
    }
  }

  for edit at_stop in absent_at { at_stop.sort_by_int(absence => absence.time) }
  absent_at
}

fn could_be_one_of(absences: [Absence], sighting: Sighting, scheduled: [Trip]) -> Bool {
  first = absences.partition_point(each => each.time < sighting.time - farthest_from_expected)
  end = absences.partition_point(each => each.time <= sighting.time + farthest_from_expected)
  absences[first..end].any(absence => sighting.could_be_on(scheduled[absence.trip].line.route))
}

// The notes as if `?` had been written for each doubted number.
pub fn as_unread(notes: [Sighting], doubted: Set<Sighting>) -> List<Sighting> {
  notes.map(noted => if doubted.has(noted) { Sighting { ..noted, fleet: none } } else { noted })
}
