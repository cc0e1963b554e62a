// Carries what's proved of each stage over to the trips in the report.
part of findings

// The finding has the bus and the passes of the journey that's paired with its trip.
spec fn is_filled_from(finding: Finding, observed: [Journey], paired: Pairing) -> Bool {
  finding.position < paired.runs.size and match paired.runs[finding.position] {
    some(run) => run.journey < observed.size
      and finding.fleet == observed[run.journey].fleet
      and finding.passes == run.passes
    none => finding.fleet is none and finding.passes.size == 0
  }
}

// There's a finding for each trip that's filled, and none is listed twice.
spec fn lists_pairing(
  found: [Finding],
  scheduled: [Trip],
  observed: [Journey],
  paired: Pairing,
) -> Bool {
  journeys.are_listed_by_bus(observed)
    and pairing.is_pairing_of(paired, observed, scheduled)
    and rules.lists_once(found, scheduled)
    and (every finding in found { is_filled_from(finding, observed, paired) })
    and every trip in 0..scheduled.size {
      paired.runs[trip] is none or rules.is_listed(trip, found)
    }
}

spec fn come_from(observed: [Journey], buses: [tracks.Track], notes: [Sighting]) -> Bool {
  tracks.are_different_buses(buses)
    and (every track in buses { tracks.is_drawn_from(track, notes) })
    and every journey in observed {
      any track in buses { journeys.is_part_of(journey, track) }
    }
}

proof fn trips_are_apart(
  found: [Finding],
  scheduled: [Trip],
  observed: [Journey],
  paired: Pairing,
) {
  require lists_pairing(found, scheduled, observed, paired)
  claim every j in 0..found.size {
    every i in 0..j {
      if found[i].fleet == found[j].fleet {
        rules.is_over_before(found[i], found[j]) or rules.is_over_before(found[j], found[i])
      }
    }
  }
}

spec fn lies_on(finding: Finding, track: tracks.Track) -> Bool {
  finding.fleet == track.fleet and every pass in finding.passes {
    any seen in track.sightings { seen.stop == pass.stop and seen.time == pass.time }
  }
}

proof fn trips_are_as_noted(
  found: [Finding],
  scheduled: [Trip],
  observed: [Journey],
  paired: Pairing,
  buses: [tracks.Track],
  notes: [Sighting],
) {
  require lists_pairing(found, scheduled, observed, paired), come_from(observed, buses, notes)
  claim every finding in found {
    rules.is_as_noted(finding, notes)
      and rules.moves_forward(finding.passes)
      and (finding.fleet is none or any track in buses { lies_on(finding, track) })
  }
}

proof fn trips_leave_time(
  found: [Finding],
  buses: [tracks.Track],
  notes: [Sighting],
  stops: Stops,
) {
  require tracks.are_different_buses(buses)
  require every track in buses {
    tracks.is_drawn_from(track, notes) and tracks.has_time_to_travel(track.sightings, stops)
  }

  require every finding in found {
    finding.passes.size == 0 or any track in buses { lies_on(finding, track) }
  }

  claim every a in found {
    every b in found {
      if a.fleet == b.fleet { rules.leaves_time(a, b, notes, stops) }
    }
  }
}

proof fn no_note_is_lost(
  found: [Finding],
  scheduled: [Trip],
  observed: [Journey],
  paired: Pairing,
  tracked: tracks.Tracked,
  unidentified: [Sighting],
  unpaired: [Journey],
  strays: [List<Sighting>],
  notes: [Sighting],
) {
  require lists_pairing(found, scheduled, observed, paired),
    come_from(observed, tracked.tracks, notes)
  require tracks.are_unidentified(unidentified, tracked), are_unpaired(unpaired, observed, paired)
  require are_strays(strays, unidentified, unpaired)
  require tracks.accounts_for(tracked, notes)
  require every track in tracked.tracks {
    every seen in track.sightings { journeys.is_in_one_of(observed, seen) }
  }

  claim rules.loses_no_note(found, strays, notes)

  prove every noted in notes {
    every journey in observed {
      every seen in journey.sightings {
        if tracks.stands_for(seen, noted, notes) {
          is_filed(seen, strays) or rules.is_on_a_trip(noted, found)
        }
      }
    }
  }
}

proof fn no_stray_is_made_up(
  found: [Finding],
  scheduled: [Trip],
  observed: [Journey],
  paired: Pairing,
  tracked: tracks.Tracked,
  unidentified: [Sighting],
  unpaired: [Journey],
  strays: [List<Sighting>],
  notes: [Sighting],
) {
  require lists_pairing(found, scheduled, observed, paired),
    come_from(observed, tracked.tracks, notes)
  require tracks.are_unidentified(unidentified, tracked), are_unpaired(unpaired, observed, paired)
  require are_strays(strays, unidentified, unpaired)
  require every noted in tracked.unread { noted.fleet is none and notes.has(noted) }
  claim rules.makes_up_no_stray(found, strays, tracked.clashes, notes)

  prove every i in 0..observed.size {
    if paired.trip_of[i] is none {
      every seen in observed[i].sightings {
        tracks.has_note(notes, seen.fleet, seen.stop, seen.time)
          and not rules.is_a_pass(seen, found)
      }
    }
  }
}

proof fn clashes_are_set_aside(
  found: [Finding],
  tracked: tracks.Tracked,
  unidentified: [Sighting],
  strays: [List<Sighting>],
) {
  require tracks.believes_no_clash(tracked.tracks, tracked.clashes)
  require tracks.are_unidentified(unidentified, tracked)
  require every stray in unidentified { is_filed(stray, strays) }
  require every finding in found {
    finding.passes.size == 0 or any track in tracked.tracks { lies_on(finding, track) }
  }

  claim every clash in tracked.clashes {
    rules.is_set_aside(clash.first, found, strays)
      and rules.is_set_aside(clash.second, found, strays)
  }
}

proof fn doubted_are_set_aside(
  found: [Finding],
  survey: Survey,
  doubted: Set<Sighting>,
  unread: [Sighting],
  strays: [List<Sighting>],
) {
  spec notes = as_judged(survey, doubted)

  require every noted in doubted { misreads.is_the_only_row(noted, survey.sightings) }
  require every finding in found { rules.is_as_noted(finding, notes) }
  require every noted in notes {
    if noted.fleet is none { unread.has(noted) }
  }

  require every noted in unread { is_filed(noted, strays) }

  claim every noted in doubted { rules.is_set_aside(noted, found, strays) }
}

spec fn heeds_strays(finding: Finding, evidence: Evidence) -> Bool {
  match finding.verdict {
    :missing(_) => not verdicts.may_have_run(finding.trip, evidence)
    :turned_back(_) => finding.fleet is some(fleet)
      and finding.passes.last() is some(last)
      and not verdicts.may_have_passed(finding.trip, fleet, last, evidence)
    else => true
  }
}

// The verdict goes by what the bus did next.
spec fn heeds_sequel(
  finding: Finding,
  scheduled: [Trip],
  observed: [Journey],
  paired: Pairing,
  evidence: Evidence,
) -> Bool {
  last = finding.passes.last() else return finding.verdict is not :turned_back(_)
  if paired.runs.size != scheduled.size or paired.trip_of.size != observed.size { return false }
  :turned_back(turn) = finding.verdict
    else return not rules.never_came(finding, last, evidence) or any i, journey in observed {
      paired.trip_of[i] is none and rules.resumes(journey, finding, last)
    }

  was_not_held_up = every i, journey in observed {
    if paired.trip_of[i] is none and rules.resumes(journey, finding, last) {
      any other in observed {
        other.fleet == finding.fleet and last.time < begins(other) < begins(journey)
      }
    }
  }

  was_not_held_up and match turn {
    :never_reached(call) => verdicts.calls_after(last, finding.trip).has(call)
      and verdicts.was_awaited(call, last, evidence)
    :came_back(sighting) => any position, next in scheduled {
      paired.runs[position] is some(run)
        and observed[run.journey].fleet == finding.fleet
        and rules.joins_too_soon(sighting, next, run.passes, finding.trip, last)
    }
  }
}

spec fn is_judged(finding: Finding, inquiry: Inquiry, paired: Pairing) -> Bool {
  Inquiry { observed, scheduled, evidence, .. } = inquiry
  heeds_strays(finding, evidence)
    and heeds_sequel(finding, scheduled, observed, paired, evidence)
    and rules.is_missing_unless_excused(finding, evidence)
    and rules.is_short_unless_excused(finding, evidence)
    and if finding.verdict is :missing(call) {
      finding.trip.calls.has(call) and was_watched(call, evidence.coverage, evidence.allowance)
    }
}

proof fn turns_are_fair(
  found: [Finding],
  scheduled: [Trip],
  observed: [Journey],
  paired: Pairing,
  buses: [tracks.Track],
  unpaired: [Journey],
  evidence: Evidence,
  notes: [Sighting],
) {
  require lists_pairing(found, scheduled, observed, paired), come_from(observed, buses, notes)
  require are_unpaired(unpaired, observed, paired)
  require every finding in found { heeds_sequel(finding, scheduled, observed, paired, evidence) }
  claim every finding in found { rules.has_grounds_for_turn(finding, found, evidence) }
  claim every finding in found {
    rules.is_turned_unless_excused(finding, found, unpaired, evidence)
  }

  claim every finding in found {
    every journey in unpaired {
      if rules.shows_holdup(journey, finding, notes) { finding.verdict is not :turned_back(_) }
    }
  }

  prove every journey in observed {
    journey.sightings[0].fleet == journey.fleet
      and tracks.has_note(notes, journey.fleet, journey.sightings[0].stop, begins(journey))
  }

  prove every i, journey in observed {
    if paired.trip_of[i] is none { not rules.is_a_pass(journey.sightings[0], found) }
  }
}
