// The terms in which sorting by bus states its claims, and a step of their proof.
part of tracks

// No two of the sightings are at the same time.
pub spec fn is_in_strict_order(sightings: [Sighting]) -> Bool {
  every j in 0..sightings.size {
    every i in 0..j { sightings[i].time < sightings[j].time }
  }
}

spec fn is_in_order(sightings: [Sighting]) -> Bool {
  every j in 0..sightings.size {
    every i in 0..j { sightings[i].time <= sightings[j].time }
  }
}

pub spec fn has_time_to_travel(sightings: [Sighting], stops: Stops) -> Bool {
  every i in 1..sightings.size {
    sightings[i].time - sightings[i - 1].time + clock.slack
      >= stops.least_travel_time(sightings[i - 1].stop, sightings[i].stop)
  }
}

// `noted` is `kept`, or a repeat of it within two minutes.
spec fn counts_as(noted: Sighting, kept: Sighting) -> Bool {
  kept.stop == noted.stop
    and 0 <= noted.time - kept.time <= 120
    and (noted.route is none or noted.route == kept.route)
}

pub spec fn has_note(notes: [Sighting], fleet: Text?, stop: Int, time: Int) -> Bool {
  any noted in notes {
    noted.fleet == fleet and noted.stop == stop and noted.time == time
  }
}

// A volunteer noted the bus there and then, and one gave its route within two minutes.
spec fn was_noted(kept: Sighting, seen: [Sighting]) -> Bool {
  has_note(seen, kept.fleet, kept.stop, kept.time)
    and any noted in seen { counts_as(noted, kept) and noted.route == kept.route }
}

// `kept` is what became of `noted`. It may have lost its number in a clash, or have the route that
// another volunteer gave the same bus.
pub spec fn stands_for(kept: Sighting, noted: Sighting, notes: [Sighting]) -> Bool {
  is_route_from_another = noted.fleet is not none and any other in notes {
    other.fleet == noted.fleet and other.route == kept.route and counts_as(other, kept)
  }

  counts_as(noted, kept)
    and (kept.fleet is none or kept.fleet == noted.fleet)
    and (kept.route == noted.route or is_route_from_another)
}

spec fn is_in_a_clash(sighting: Sighting, clashes: [Clash]) -> Bool {
  any clash in clashes { clash.first == sighting or clash.second == sighting }
}

// The bus was noted again at the same stop, over 2 and at most 10 minutes later, and neither the
// routes nor the timetable allow for two visits.
spec fn is_noted_twice_spec(first: Sighting, next: Sighting, movements: Movements) -> Bool {
  are_different_routes = first.route is some(a) and next.route is some(b) and a != b
  next.stop == first.stop
    and 120 < next.time - first.time <= 600
    and not (are_different_routes or movements.quick_returns.has(next.stop))
}

// The bus was next noted at most 2 minutes later, at a stop that buses only pass before this one.
spec fn is_wrong_way_round_spec(first: Sighting, next: Sighting, movements: Movements) -> Bool {
  next.time - first.time <= 120 and movements.backward_hops.has((first.stop, next.stop))
}

// The track has nothing at the time of either sighting, if they're of its bus.
spec fn leaves_out(track: Track, clash: Clash) -> Bool {
  clash.first.fleet != track.fleet or every kept in track.sightings {
    kept.time != clash.first.time and kept.time != clash.second.time
  }
}

pub spec fn are_different_buses(tracks: [Track]) -> Bool {
  every j in 0..tracks.size {
    every i in 0..j { tracks[i].fleet != tracks[j].fleet }
  }
}

pub spec fn is_drawn_from(track: Track, notes: [Sighting]) -> Bool {
  every kept in track.sightings {
    kept.fleet == track.fleet and has_note(notes, kept.fleet, kept.stop, kept.time)
  }
}

pub spec fn is_tracked(noted: Sighting, tracks: [Track], notes: [Sighting]) -> Bool {
  any track in tracks {
    any kept in track.sightings { stands_for(kept, noted, notes) }
  }
}

pub spec fn has_clashed(noted: Sighting, clashes: [Clash], notes: [Sighting]) -> Bool {
  any clash in clashes {
    stands_for(clash.first, noted, notes) or stands_for(clash.second, noted, notes)
  }
}

pub spec fn believes_no_clash(tracks: [Track], clashes: [Clash]) -> Bool {
  every clash in clashes {
    clash.first.fleet == clash.second.fleet and every track in tracks { leaves_out(track, clash) }
  }
}

// Every note is in a track, in a clash or unread.
pub spec fn accounts_for(tracked: Tracked, notes: [Sighting]) -> Bool {
  every noted in notes {
    is_tracked(noted, tracked.tracks, notes)
      or has_clashed(noted, tracked.clashes, notes)
      or tracked.unread.has(noted)
  }
}

proof fn bus_is_accounted_for(
  seen: [Sighting],
  distinct: [Sighting],
  track: Track,
  clashes: [Clash],
  notes: [Sighting],
) {
  require every noted in seen { notes.has(noted) and noted.fleet == track.fleet }
  require every noted in seen {
    any kept in distinct { counts_as(noted, kept) }
  }

  require every kept in distinct {
    was_noted(kept, seen) and (track.sightings.has(kept) or is_in_a_clash(kept, clashes))
  }

  claim every noted in seen {
    has_clashed(noted, clashes, notes)
      or any kept in track.sightings { stands_for(kept, noted, notes) }
  }
}

spec fn is_without_number(stray: Sighting, sighting: Sighting) -> Bool {
  stray == Sighting { ..sighting, fleet: none }
}

pub spec fn is_from_a_clash(stray: Sighting, clashes: [Clash]) -> Bool {
  any clash in clashes {
    is_without_number(stray, clash.first) or is_without_number(stray, clash.second)
  }
}

// The strays are just the unread sightings, and both of each clash's.
pub spec fn are_unidentified(strays: [Sighting], tracked: Tracked) -> Bool {
  (every noted in tracked.unread { strays.has(noted) })
    and (every clash in tracked.clashes {
      (any stray in strays { is_without_number(stray, clash.first) })
        and any stray in strays { is_without_number(stray, clash.second) }
    })
    and every stray in strays {
      tracked.unread.has(stray) or is_from_a_clash(stray, tracked.clashes)
    }
}
