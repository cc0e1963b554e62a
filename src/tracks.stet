// Sorts the sightings by bus, and sets aside those that would put a bus in two places at once, back
// at a stop too soon, or at two stops the wrong way round.
part proofs/tracks

import ./clock
import ./movements { Movements }
import ./stops { Stops }
import ./survey { Sighting }

// Sightings of a bus at one stop within this time are of one visit, and count once.
pub const longest_repeat = 2 * clock.minute

// A bus that's noted again at a stop within this time may never have left it.
const longest_wait = 10 * clock.minute

// Where one bus was seen, over the whole survey.
pub type Track { pub readonly fleet: Text, pub readonly sightings: List<Sighting> }
  claim is_in_strict_order(@sightings)

// Two sightings of one fleet number that can't both be right.
pub data Clash { first: Sighting, second: Sighting }

pub data Tracked { tracks: List<Track>, clashes: List<Clash>, unread: List<Sighting> }

pub fn sort_by_bus(sightings: [Sighting], stops: Stops, movements: Movements) -> Tracked {
  claim every track in result.tracks { has_time_to_travel(track.sightings, stops) }

  // Each bus has one track, which has only that bus's sightings.
  claim are_different_buses(result.tracks)
  claim every track in result.tracks { is_drawn_from(track, sightings) }

  claim accounts_for(result, sightings)
  claim believes_no_clash(result.tracks, result.clashes)
  claim every noted in result.unread { noted.fleet is none and sightings.has(noted) }
  claim every noted in sightings {
    if noted.fleet is none { result.unread.has(noted) }
  }

  in_order =
    sightings.sorted_by(each => (each.time, each.stop, each.fleet else "", each.route else ""))
  prove is_in_order(in_order)
  prove every noted in in_order { sightings.has(noted) }
  by_fleet = in_order.group_by(each => each.fleet)
  var tracks = List<Track>(), clashes = List<Clash>(), unread = List<Sighting>()
  for number, seen in by_fleet {
    invariant are_different_buses(tracks)
      and every track in tracks { not _rest.has(some(track.fleet)) }
    invariant every track in tracks { is_drawn_from(track, sightings) }
    invariant every noted in unread { noted.fleet is none and sightings.has(noted) }
    invariant every noted in sightings {
      if noted.fleet is none { _rest.has(noted.fleet) or unread.has(noted) }
    }

    invariant every noted in sightings {
      _rest.has(noted.fleet)
        or is_tracked(noted, tracks, sightings)
        or has_clashed(noted, clashes, sightings)
        or unread.has(noted)
    }

    invariant every track in tracks { has_time_to_travel(track.sightings, stops) }
    invariant believes_no_clash(tracks, clashes)
      and every clash in clashes { not _rest.has(clash.first.fleet) }

    // A group has just the sightings with its number.
    prove seen == in_order.filter(each => each.fleet == number)
    prove every noted in seen { in_order.has(noted) }
    prove every noted in seen { sightings.has(noted) and noted.fleet == number }
    if number is some(fleet) {
      spec earlier = clashes
      distinct = without_repeats(seen)
      track = track_of(fleet, distinct, stops, movements, edit clashes)
      prove every each in distinct { each.fleet == fleet }
      prove every clash in clashes[earlier.size..] {
        clash.first.fleet == fleet and clash.second.fleet == fleet and leaves_out(track, clash)
      }

      prove believes_no_clash(tracks, clashes)
      prove every clash in clashes { leaves_out(track, clash) }
      proof bus_is_accounted_for(seen, distinct, track, clashes, sightings)
      prove every noted in sightings {
        if has_clashed(noted, earlier, sightings) { has_clashed(noted, clashes, sightings) }
      }

      tracks.push(track)
      prove every noted in seen {
        is_tracked(noted, tracks, sightings) or has_clashed(noted, clashes, sightings)
      }
    } else {
      unread.extend(seen)
    }
  }

  Tracked { tracks, clashes, unread }
}

// Where watches overlap, two volunteers note the same bus. If they give it different routes, both
// are kept.
fn without_repeats(seen: [Sighting]) -> List<Sighting> {
  proved require is_in_order(seen)
  claim is_in_order(result)

  // No sighting is lost, and none is made up.
  claim every noted in seen {
    any kept in result { counts_as(noted, kept) }
  }

  claim every kept in result { was_noted(kept, seen) }

  var kept = List<Sighting>()
  for sighting in seen {
    if find_repeated(sighting, kept) is some(index) {
      if kept[index].route is none { kept[index].route = sighting.route }
    } else {
      kept.push(sighting)
    }
  }

  kept
}

// Returns the position of the latest sighting that this one repeats.
fn find_repeated(sighting: Sighting, kept: [Sighting]) -> Size? {
  claim if result is some(index) {
    index < kept.size
      and sighting.time - kept[index].time <= 120
      and kept[index].stop == sighting.stop
      and (kept[index].route is none
        or sighting.route is none
        or kept[index].route == sighting.route)
  }

  for index, earlier in reverse kept {
    if sighting.time - earlier.time > longest_repeat { break }
    if earlier.stop == sighting.stop and routes_agree(earlier, sighting) { return index }
  }

  none
}

fn routes_agree(first: Sighting, second: Sighting) -> Bool {
  first.route is none or second.route is none or first.route == second.route
}

// There's no telling which of two clashing sightings was misread, so neither is trusted.
fn track_of(
  fleet: Str,
  seen: [Sighting],
  stops: Stops,
  movements: Movements,
  edit clashes: List<Clash>,
) -> Track {
  claim result.fleet == fleet and has_time_to_travel(result.sightings, stops)

  // Each sighting is either kept or reported.
  claim every sighting in seen {
    result.sightings.has(sighting) or is_in_a_clash(sighting, clashes)
  }

  claim (old clashes).is_prefix_of(clashes)
  claim every sighting in result.sightings { seen.has(sighting) }

  // However many sightings share a time, none of them is believed.
  claim if is_in_order(seen) {
    every sighting in result.sightings {
      every i in 1..seen.size {
        if seen[i - 1].time == seen[i].time { sighting.time != seen[i].time }
      }
    }
  }

  // A bus that's noted twice as it waits, or at two stops the wrong way round, always clashes.
  claim every i in 1..seen.size {
    if is_noted_twice_spec(seen[i - 1], seen[i], movements)
        or is_wrong_way_round_spec(seen[i - 1], seen[i], movements) {
      clashes.has(Clash { first: seen[i - 1], second: seen[i] })
    }
  }

  // No sighting that clashes is believed.
  claim every clash in clashes[(old clashes).size..] {
    seen.has(clash.first)
      and seen.has(clash.second)
      and if is_in_order(seen) { leaves_out(result, clash) }
  }

  // If nothing clashes, all are believed.
  spec has_no_clash = is_in_strict_order(seen)
    and has_time_to_travel(seen, stops)
    and every i in 1..seen.size {
      not is_noted_twice_spec(seen[i - 1], seen[i], movements)
        and not is_wrong_way_round_spec(seen[i - 1], seen[i], movements)
    }

  claim if has_no_clash { result.sightings == seen }

  var kept = List<Sighting>()
  for at, sighting in seen {
    invariant every each in kept { seen[..at].has(each) }
    invariant is_in_strict_order(kept) and has_time_to_travel(kept, stops)
    invariant if is_in_order(seen) {
      every each in kept {
        every i in 1..at {
          if seen[i - 1].time == seen[i].time { each.time != seen[i].time }
        }
      }
    }

    invariant every clash in clashes[(old clashes).size..] {
      seen[..at].has(clash.first)
        and seen[..at].has(clash.second)
        and if is_in_order(seen) {
          every each in kept {
            each.time != clash.first.time and each.time != clash.second.time
          }
        }
    }

    rivals = rivals_of(sighting, seen[..at], kept, stops, movements)
    clashes.append(rivals.map(rival => Clash { first: rival, second: sighting }))

    // Both sightings of a clash are set aside. A rival that isn't the last kept has been already.
    if rivals.is_empty() {
      kept.push(sighting)
    } else if kept.last() is some(believed) and rivals.has(believed) {
      _ = kept.pop()
    }
  }

  Track { fleet, sightings: kept }
}

// The earlier sightings of a bus that this one clashes with. `kept` are those that are still
// believed. Two sightings that clash for several reasons are one clash.
fn rivals_of(
  sighting: Sighting,
  earlier: [Sighting],
  kept: [Sighting],
  stops: Stops,
  movements: Movements,
) -> List<Sighting> {
  previous = earlier.last() else return []
  var rivals = List<Sighting>()

  // A slip in the notes is a clash with the previous sighting, whether or not that's believed.
  if is_noted_twice(previous, sighting, movements)
      or is_wrong_way_round(previous, sighting, movements) {
    rivals.push(previous)
  }

  // An impossible run is a clash with the last sighting that's believed.
  if kept.last() is some(believed) and not can_follow(believed, sighting, stops) {
    rivals.push_unique(believed)
  }

  // A bus can't be in two places at once, even if the other sighting has been set aside already.
  if rivals.is_empty() and previous.time == sighting.time { rivals.push(previous) }
  rivals
}

fn can_follow(first: Sighting, second: Sighting, stops: Stops) -> Bool {
  elapsed = second.time - first.time
  elapsed > 0 and elapsed + clock.slack >= stops.least_travel_time(first.stop, second.stop)
}

// The two are too far apart to be a repeat, and too close to be two visits.
fn is_noted_twice(first: Sighting, next: Sighting, movements: Movements) -> Bool {
  claim result == is_noted_twice_spec(first, next, movements)

  first.stop == next.stop
    and longest_repeat < next.time - first.time <= longest_wait
    and routes_agree(first, next)
    and not movements.quick_returns.has(first.stop)
}

// One of the two volunteers' clocks must be wrong.
fn is_wrong_way_round(first: Sighting, next: Sighting, movements: Movements) -> Bool {
  claim result == is_wrong_way_round_spec(first, next, movements)

  next.time - first.time <= clock.slack and movements.backward_hops.has((first.stop, next.stop))
}

// The buses that certainly passed, but whose fleet numbers aren't known. A sighting that's in two
// clashes is listed twice.
pub fn Tracked.unidentified(self) -> List<Sighting> {
  claim are_unidentified(result, self)

  clashing = @clashes.flat_map(clash => [clash.first, clash.second])
  @unread + clashing.map(sighting => Sighting { ..sighting, fleet: none })
}
