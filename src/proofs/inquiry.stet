// The terms in which an inquiry states its claims.
part of inquiry

pub spec fn are_unpaired(unpaired: [Journey], observed: [Journey], paired: Pairing) -> Bool {
  paired.trip_of.size == observed.size
    and (every i, journey in observed { paired.trip_of[i] is not none or unpaired.has(journey) })
    and every journey in unpaired {
      any i in 0..observed.size { observed[i] == journey and paired.trip_of[i] is none }
    }
}

pub spec fn is_filed(stray: Sighting, strays: [List<Sighting>]) -> Bool {
  stray.stop < strays.size and strays[stray.stop].has(stray)
}

pub spec fn are_strays(
  strays: [List<Sighting>],
  unidentified: [Sighting],
  unpaired: [Journey],
) -> Bool {
  (every stray in unidentified { is_filed(stray, strays) })
    and (every journey in unpaired {
      every stray in journey.sightings { is_filed(stray, strays) }
    })
    and every stop, at_stop in strays {
      every stray in at_stop {
        stray.stop == stop and (unidentified.has(stray) or journeys.is_in_one_of(unpaired, stray))
      }
    }
}

pub spec fn begins(journey: Journey) -> Int { journey.sightings.first()?.time else 0 }
spec fn ends(journey: Journey) -> Int { journey.sightings.last()?.time else 0 }

spec fn is_later_journey(later: Journey, journey: Journey) -> Bool {
  later.fleet == journey.fleet and ends(journey) < begins(later)
}

// `running` says which trip, if any, is filled by the journey at position `next`.
spec fn is_running(
  running: Running,
  next: Int,
  route: Str,
  paired: Pairing,
  scheduled: [Trip],
) -> Bool {
  if running is :no_trip {
    return every filled in paired.runs { not (filled is some(run) and run.journey == next) }
  }

  any position, trip in scheduled {
    position < paired.runs.size
      and paired.runs[position] is some(run)
      and run.journey == next
      and match running {
        :same_route(into_trip) => trip.line.route == route
          and run.passes.first() is some(first)
          and first.call < trip.calls.size
          and into_trip == trip.calls[first.call].due - trip.starts
        else => trip.line.route != route
      }
  }
}
