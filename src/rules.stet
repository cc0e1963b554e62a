// The terms in which `findings.of` states the rules in NOTES.md. They speak of the volunteers'
// notes and the trips in the report, and never of how one becomes the other.
import ./coverage { Coverage, is_attended }
import ./findings { Finding }
import ./pairing { Pass }
import ./stops { Stops }
import ./survey { Sighting }
import ./tracks { has_note }
import ./trips { Trip }

// Each finding is of a scheduled trip, and no trip has two.
pub spec fn lists_once(found: [Finding], scheduled: [Trip]) -> Bool {
  every j, finding in found {
    finding.position < scheduled.size
      and finding.trip == scheduled[finding.position]
      and every i in 0..j { found[i].position < finding.position }
  }
}

pub spec fn is_listed(position: Int, found: [Finding]) -> Bool {
  any finding in found { finding.position == position }
}

pub spec fn was_due_in_a_watch(trip: Trip, coverage: [Coverage]) -> Bool {
  any call in trip.calls {
    call.stop < coverage.size and is_attended(coverage[call.stop].shifts, call.due)
  }
}

// A trip has a bus just if it has passes, and each is a note of that bus at one of its calls.
pub spec fn is_as_noted(finding: Finding, notes: [Sighting]) -> Bool {
  (finding.fleet is none) == (finding.passes.size == 0)
    and pairing.follows_trip(finding.passes, finding.trip)
    and every pass in finding.passes { has_note(notes, finding.fleet, pass.stop, pass.time) }
}

pub spec fn moves_forward(passes: [Pass]) -> Bool {
  every i in 1..passes.size { passes[i - 1].time < passes[i].time }
}

pub spec fn is_over_before(earlier: Finding, later: Finding) -> Bool {
  every a in earlier.passes {
    every b in later.passes { a.time < b.time }
  }
}

pub spec fn was_noted_between(notes: [Sighting], fleet: Text?, from: Int, until: Int) -> Bool {
  any noted in notes { noted.fleet == fleet and from < noted.time < until }
}

// The bus had time to get from a pass of one trip to a pass of another, or of the same one, if
// that's where it was next noted.
pub spec fn leaves_time(from: Finding, to: Finding, notes: [Sighting], stops: Stops) -> Bool {
  every a in from.passes {
    every b in to.passes {
      if a.time < b.time and not was_noted_between(notes, from.fleet, a.time, b.time) {
        b.time - a.time + 120 >= stops.least_travel_time(a.stop, b.stop)
      }
    }
  }
}
