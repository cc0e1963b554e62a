// The stages by which sightings become journeys that are paired with trips, in order.
import ./amendments
import ./changeovers
import ./journeys { Courses, Journey }
import ./misreads
import ./pairing { Pairing }
import ./punctual
import ./setting { Setting }
import ./survey { Sighting, Survey }
import ./tracks { Tracked }

pub data Traced { tracked: Tracked, observed: List<Journey>, paired: Pairing }

// Only a pairing shows which numbers may be misread. If any are, the buses are traced once more, as
// if `?` had been written for those. Also returns the sightings that were doubted.
pub fn of(survey: Survey, setting: Setting) -> (Traced, Set<Sighting>) {
  as_written = trace_buses(survey.sightings, setting)
  doubted = misreads.find(survey, setting.scheduled, as_written.observed, as_written.paired)
  if doubted.is_empty() { return (as_written, doubted) }
  (trace_buses(misreads.as_unread(survey.sightings, doubted), setting), doubted)
}

pub fn trace_buses(notes: [Sighting], setting: Setting) -> Traced {
  claim journeys.are_chained_from(result.observed, result.tracked.tracks)
  claim pairing.is_pairing_of(result.paired, result.observed, setting.scheduled)

  Setting { scheduled, coverage, stops, movements, allowance } = setting

  // 1. Sort the sightings by bus. Repeats count once, and those that clash are set aside.
  tracked = tracks.sort_by_bus(notes, stops, movements)

  // 2. Chain each bus's sightings into journeys, and pair those with trips at the least cost. A
  // journey is cut wherever the pairing shows that its bus changed trips.
  courses = Courses(scheduled)
  var (observed, cheapest) = changeovers.cut_in_rounds(tracked.tracks, courses, setting)

  // 3. On routes that go out and back, cut the buses that were exactly on time again, together.
  if punctual.recut(observed, cheapest, setting) is some(recut) {
    observed = journeys.chain_all(tracked.tracks, courses, recut.firsts, allowance)
    cheapest = pairing.pair(observed, scheduled, coverage, allowance, favored: recut.trips)
  }

  // 4. Change the pairing where it blames the operator for buses that may well have run.
  paired = amendments.amend(cheapest, observed, tracked.unidentified(), setting)
  Traced { tracked, observed, paired }
}
