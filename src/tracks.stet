// Sorts the sightings by bus, and sets aside those that would put a bus in two places at once.
import ./clock
import ./stops { Stops }
import ./survey { Sighting }

// Two volunteers' clocks may differ by this much, and most note only the minute.
pub const clock_slack = 2 * clock.minute

// Where one bus was seen, over the whole survey.
pub type Track { pub readonly fleet: Text, pub readonly sightings: List<Sighting> }
  claim is_in_strict_order(@sightings)

// No two of the sightings are at the same time.
pub spec fn is_in_strict_order(sightings: [Sighting]) -> Bool {
  every j in 0..sightings.size {
    every i in 0..j { sightings[i].time < sightings[j].time }
  }
}

spec fn has_time_to_travel(sightings: [Sighting], stops: Stops) -> Bool {
  every i in 1..sightings.size {
    sightings[i].time - sightings[i - 1].time + clock_slack
      >= stops.least_travel_time(sightings[i - 1].stop, sightings[i].stop)
  }
}

// Two sightings of one fleet number that can't both be right.
pub data Clash { first: Sighting, second: Sighting }

pub data Tracked { tracks: List<Track>, clashes: List<Clash>, unread: List<Sighting> }

pub fn sort_by_bus(sightings: [Sighting], stops: Stops) -> Tracked {
  claim every track in result.tracks { has_time_to_travel(track.sightings, stops) }

  var by_fleet = Map<Text, List<Sighting>>(), unread = List<Sighting>()
  for sighting in sightings.sorted_by(
    each => (each.time, each.stop, each.fleet else "", each.route else "")
  ) {
    if sighting.fleet is some(fleet) {
      by_fleet.get_or_insert(fleet, []).push(sighting)
    } else {
      unread.push(sighting)
    }
  }

  var tracks = List<Track>(), clashes = List<Clash>()
  for fleet, seen in by_fleet {
    tracks.push(track_of(fleet, without_repeats(seen), stops, edit clashes))
  }

  Tracked { tracks, clashes, unread }
}

// Where watches overlap, two volunteers note the same bus. If they give it different routes, both
// are kept.
fn without_repeats(seen: [Sighting]) -> List<Sighting> {
  var kept = List<Sighting>(), latest_at = Map<stops.StopId, Size>()
  for sighting in seen {
    if latest_at.get(sighting.stop) is some(index)
        and sighting.time - kept[index].time <= clock_slack
        and (kept[index].route is none
          or sighting.route is none
          or kept[index].route == sighting.route) {
      if kept[index].route is none { kept[index].route = sighting.route }
    } else {
      latest_at[sighting.stop] = kept.size
      kept.push(sighting)
    }
  }

  kept
}

// There's no telling which of two clashing sightings was misread, so neither is trusted.
fn track_of(fleet: Str, seen: [Sighting], stops: Stops, edit clashes: List<Clash>) -> Track {
  claim has_time_to_travel(result.sightings, stops)

  // Each sighting is either kept or reported.
  claim result.sightings.size + 2 * (clashes.size - old clashes.size) == seen.size

  var kept = List<Sighting>()
  for sighting in seen {
    if kept.last() is some(previous) and not can_follow(previous, sighting, stops) {
      clashes.push(Clash { first: previous, second: sighting })
      _ = kept.pop()
    } else {
      kept.push(sighting)
    }
  }

  Track { fleet, sightings: kept }
}

fn can_follow(first: Sighting, second: Sighting, stops: Stops) -> Bool {
  elapsed = second.time - first.time
  elapsed > 0 and elapsed + clock_slack >= stops.least_travel_time(first.stop, second.stop)
}

// The buses that certainly passed, but whose fleet numbers aren't known.
pub fn Tracked.unidentified(self) -> List<Sighting> {
  clashing = @clashes.flat_map(clash => [clash.first, clash.second])
  @unread + clashing.map(sighting => Sighting { ..sighting, fleet: none })
}
