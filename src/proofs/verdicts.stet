// The terms in which the verdicts state their claims.
part of verdicts

// Somebody was at the call's stop for every second of its allowed window.
pub spec fn was_watched(call: Call, coverage: [Coverage], allowance: Allowance) -> Bool {
  call.stop < coverage.size
    and is_watched_window(
      coverage[call.stop].shifts,
      call.due - 60 * allowance.early,
      call.due + 60 * allowance.late,
    )
}

// The sighting could be on the trip's route, and is in the window or within two minutes of it.
spec fn is_near(sighting: Sighting, trip: Trip, from: Int, until: Int) -> Bool {
  not (sighting.route is some(route) and route != trip.line.route)
    and from - 120 <= sighting.time <= until + 120
}

pub spec fn may_have_run(trip: Trip, evidence: Evidence) -> Bool {
  Allowance { early, late } = evidence.allowance
  any call in trip.calls {
    call.stop < evidence.strays.size and any stray in evidence.strays[call.stop] {
      is_near(stray, trip, call.due - 60 * early, call.due + 60 * late)
    }
  }
}

pub spec fn is_over_two_hours_late(sighting: Sighting, call: Call) -> Bool {
  sighting.time - call.due > 7_200
}

// The bus was next seen at one of the calls ahead, in time for it and on no other trip.
spec fn was_held_up(sequel: Sequel?, ahead: [Call]) -> Bool {
  sequel is some(next) and next.running is :no_trip and any call in ahead {
    call.stop == next.sighting.stop and not is_over_two_hours_late(next.sighting, call)
  }
}

// A later call's window opens sooner for a bus that was early, though not before it was last seen.
pub spec fn opens(call: Call, last: Pass, allowance: Allowance) -> Int {
  head_start = if last.delay < 0 { -last.delay } else { 0 }
  max(call.due - 60 * allowance.early - head_start, last.time)
}

// It closes later for a bus that was late.
pub spec fn closes(call: Call, last: Pass, allowance: Allowance) -> Int {
  call.due + 60 * allowance.late + if last.delay > 0 { last.delay } else { 0 }
}

// Somebody was at a later call's stop for as long as the bus might have come.
pub spec fn was_awaited(call: Call, last: Pass, evidence: Evidence) -> Bool {
  call.stop < evidence.coverage.size
    and is_watched_window(
      evidence.coverage[call.stop].shifts,
      opens(call, last, evidence.allowance),
      closes(call, last, evidence.allowance),
    )
}

pub spec fn calls_after(last: Pass, trip: Trip) -> [Call] {
  if last.call < trip.calls.size { trip.calls[last.call + 1..] } else { [] }
}

// A window can only close before it opens if the trip's times go backward, and such a feed is
// refused.
pub spec fn would_be_seen(trip: Trip, last: Pass, evidence: Evidence) -> Bool {
  any call in calls_after(last, trip) {
    was_awaited(call, last, evidence)
      and opens(call, last, evidence.allowance) <= closes(call, last, evidence.allowance)
  }
}

// A stray farther along could have been the bus. Its own sighting over two hours late isn't one.
pub spec fn may_have_passed(trip: Trip, fleet: Str, last: Pass, evidence: Evidence) -> Bool {
  any call in calls_after(last, trip) {
    call.stop < evidence.strays.size and any stray in evidence.strays[call.stop] {
      is_near(
        stray,
        trip,
        opens(call, last, evidence.allowance),
        closes(call, last, evidence.allowance),
      ) and not (stray.fleet == fleet and is_over_two_hours_late(stray, call))
    }
  }
}

// Some of the trip was left. To finish it, and be `into_trip` along another by `time`, the bus
// would have had to take under half of the timetable's time, even with two more minutes.
pub spec fn is_too_soon(time: Int, into_trip: Int, trip: Trip, last: Pass) -> Bool {
  last.call < trip.calls.size
    and trip.calls[last.call].due < trip.ends
    and 2 * (time - last.time + 120) < trip.ends - trip.calls[last.call].due + into_trip
}

spec fn came_back(trip: Trip, last: Pass, sequel: Sequel?) -> Bool {
  sequel is some(next)
    and next.running is :same_route(into_trip)
    and is_too_soon(next.sighting.time, into_trip, trip, last)
}

// The trip's call number `index` is before its first sighting, and at another stop.
pub spec fn is_earlier(index: Int, first: Pass, trip: Trip) -> Bool {
  index < first.call and trip.calls.get(index) is some(call) and call.stop != first.stop
}

// An earlier call's window opens sooner for a bus that was early.
pub spec fn opens_before(call: Call, first: Pass, allowance: Allowance) -> Int {
  head_start = if first.delay < 0 { -first.delay } else { 0 }
  call.due - 60 * allowance.early - head_start
}

// It closes later for a bus that was late, though not after it was first seen.
pub spec fn closes_before(call: Call, first: Pass, allowance: Allowance) -> Int {
  min(closes(call, first, allowance), first.time)
}

// Somebody was at an earlier call's stop for as long as the bus might have come.
pub spec fn was_awaited_before(call: Call, first: Pass, evidence: Evidence) -> Bool {
  call.stop < evidence.coverage.size
    and is_watched_window(
      evidence.coverage[call.stop].shifts,
      opens_before(call, first, evidence.allowance),
      closes_before(call, first, evidence.allowance),
    )
}

// That's so of an earlier call, from number `from` on, whose window doesn't close before it opens.
spec fn would_be_seen_sooner(trip: Trip, from: Int, first: Pass, evidence: Evidence) -> Bool {
  allowance = evidence.allowance
  any index, call in trip.calls {
    index >= from
      and is_earlier(index, first, trip)
      and was_awaited_before(call, first, evidence)
      and opens_before(call, first, allowance) <= closes_before(call, first, allowance)
  }
}

// A stray at an earlier call could have been the bus.
pub spec fn may_have_come_sooner(trip: Trip, first: Pass, evidence: Evidence) -> Bool {
  Evidence { strays, allowance, .. } = evidence
  any index, call in trip.calls {
    is_earlier(index, first, trip) and call.stop < strays.size and any stray in strays[call.stop] {
      is_near(
        stray,
        trip,
        opens_before(call, first, allowance),
        closes_before(call, first, allowance),
      )
    }
  }
}

// `named` is the last earlier call where the bus was awaited. It's none just if there's no such
// call, or a stray could have been the bus.
pub spec fn is_short_start_of(named: Call?, trip: Trip, first: Pass, evidence: Evidence) -> Bool {
  is_spared = may_have_come_sooner(trip, first, evidence)
  if named is none {
    return is_spared or not would_be_seen_sooner(trip, 0, first, evidence)
  }

  not is_spared and any index, call in trip.calls {
    named == call
      and is_earlier(index, first, trip)
      and was_awaited_before(call, first, evidence)
      and not would_be_seen_sooner(trip, index + 1, first, evidence)
  }
}
