// Decides what became of a trip. A bus that wasn't seen counts against the operator only where
// somebody would have seen it.
part proofs/verdicts

import ./clock { Seconds, Span, Time }
import ./coverage { Coverage, is_watched_window }
import ./pairing { Pass }
import ./survey { Sighting }
import ./tracks { longest_repeat }
import ./trips { Allowance, Call, Minutes, Trip }

const early_after = clock.minute

// A bus that's later than this is taken to have come round again.
const longest_holdup = 2 * clock.hour

pub type Verdict =
  | on_time
  | early
  | late
  | turned_back(Turn)
  | started_short
  | missing(Call)          // The call is one whose whole window was watched.
  | unconfirmed(Sighting)  // It would be missing, but this bus could have been it.
  | unwatched

pub type Turn =
  | never_reached(Call)
  | came_back(Sighting)  // The bus was on its next trip too soon to have finished this one.

pub data Evidence {
  coverage: List<Coverage>,      // for each stop
  strays: List<List<Sighting>>,  // for each stop, the buses that aren't paired with any trip
  allowance: Allowance,
}

// Judges a trip that no journey fills.
pub fn of_unseen(trip: Trip, evidence: Evidence) -> Verdict {
  claim if result is :missing(call) {
    trip.calls.has(call) and was_watched(call, evidence.coverage, evidence.allowance)
  }

  // The evidence has the strays of each of its stops, so `may_have_run` passes over none.
  claim if result is :missing(_) {
    every call in trip.calls { call.stop < evidence.strays.size }
  }

  // Only a gap in the watch, or a stray that could have been it, spares a trip.
  spec is_watched = any call in trip.calls {
    was_watched(call, evidence.coverage, evidence.allowance)
  }

  claim match result {
    :missing(_) => is_watched and not may_have_run(trip, evidence)
    :unconfirmed(_) => is_watched and may_have_run(trip, evidence)
    :unwatched => not is_watched
    else => false
  }

  watched = trip.calls.first_where(call => {
    evidence.coverage[call.stop].covers(evidence.allowance.window(call.due))
  }) else return :unwatched

  for call in trip.calls {
    window = evidence.allowance.window(call.due)
    if evidence.strays_in(window, call, trip).first() is some(stray) { return :unconfirmed(stray) }
  }

  :missing(watched)
}

// A stray just outside the window counts too, since another volunteer may have noted it just
// inside, and that repeat wasn't kept.
fn Evidence.strays_in(self, window: Span, call: Call, trip: Trip) -> List<Sighting> {
  near = Span { from: window.from - longest_repeat, until: window.until + longest_repeat }
  @strays[call.stop].filter(stray => near.has(stray.time) and stray.could_be_on(trip.line.route))
}

// Where a bus was next seen after a journey, and what it was running then.
pub data Sequel { sighting: Sighting, running: Running }

pub type Running =
  | no_trip
  | other_route
  | same_route(into_trip: Seconds)  // how long the timetable gives that trip to get there

// If the bus joined its trip partway, returns the last earlier call that was watched throughout.
pub fn short_start(trip: Trip, first: Pass, evidence: Evidence) -> Call? {
  claim is_short_start_of(result, trip, first, evidence)

  earlier = trip.calls[..first.call]
  watched = try earlier.last_where(call => {
    call.stop != first.stop
      and evidence.coverage[call.stop].covers(expected_before(call, first, evidence.allowance))
  })

  for call in earlier {
    if call.stop == first.stop { continue }
    window = expected_before(call, first, evidence.allowance)
    if not evidence.strays_in(window, call, trip).is_empty() { return none }
  }

  watched
}

// The parts of its trip that a bus left out, at either end.
pub data Shortfall { short_start: Call?, turn: Turn? }

// Judges a trip that a journey fills.
pub fn of_seen(passes: [Pass], shortfall: Shortfall, late_after: Minutes) -> Verdict {
  claim result is :on_time | :early | :late | :turned_back(_) | :started_short
  claim if result is :turned_back(how) { shortfall.turn == how } else { shortfall.turn is none }

  // Only a turn outranks a short start.
  spec has_short_start = shortfall.short_start is not none
  claim (result is :started_short) == (has_short_start and result is not :turned_back(_))

  // Any other bus is judged by its worst stop, and lateness comes first.
  spec was_late = any pass in passes { pass.delay > 60 * late_after }
  spec was_early = any pass in passes { pass.delay < -60 }
  claim if result is not :turned_back(_) and not has_short_start {
    (result is :late) == was_late and (result is :early) == (was_early and not was_late)
  }

  if shortfall.turn is some(how) { return :turned_back(how) }
  if shortfall.short_start is not none { return :started_short }
  if passes.any(pass => pass.delay > late_after * clock.minute) { return :late }
  if passes.any(pass => pass.delay < -early_after) { return :early }
  :on_time
}

// If the bus `fleet` turned back after its `last` pass on the trip, returns what shows that.
pub fn turn(trip: Trip, fleet: Str, last: Pass, sequel: Sequel?, evidence: Evidence) -> Turn? {
  // A bus is called turned back only on evidence, which the result names.
  claim if result is some(:never_reached(call)) {
    calls_after(last, trip).has(call) and was_awaited(call, last, evidence)
  }

  claim if result is some(:came_back(sighting)) {
    came_back(trip, last, sequel) and sequel?.sighting == sighting
  }

  // A bus that was seen to finish its trip didn't turn back.
  claim if last.call == trip.calls.size - 1 and trip.calls[last.call].due == trip.ends {
    result is none
  }

  // The operator isn't blamed when the bus was held up, or one that passed could have been it.
  spec is_excused =
    was_held_up(sequel, calls_after(last, trip)) or may_have_passed(trip, fleet, last, evidence)
  claim if is_excused { result is none }

  // Nothing else excuses it.
  claim if (would_be_seen(trip, last, evidence) or came_back(trip, last, sequel))
      and not is_excused {
    result is not none
  }

  ahead = trip.calls[last.call + 1..]

  if sequel is some(next) and ahead.any(call => next.shows_holdup(call)) { return none }

  // A stray farther along may be this bus with its number misread. A window can last longer than a
  // holdup, so a stray with this bus's own number has to be in time too.
  for call in ahead {
    strays = evidence.strays_in(expected_after(call, last, evidence.allowance), call, trip)
    if strays.any(stray => stray.fleet != fleet or is_in_time_for(stray, call)) { return none }
  }

  for call in ahead {
    window = expected_after(call, last, evidence.allowance)
    if evidence.coverage[call.stop].covers(window) { return :never_reached(call) }
  }

  next = try sequel
  :same_route(into_trip) = next.running else return none
  if not is_back_too_soon(next.sighting.time, into_trip, trip, last) { return none }
  :came_back(next.sighting)
}

// Whether a bus had no time to finish its trip, and be `into_trip` along another by `time`.
pub fn is_back_too_soon(time: Time, into_trip: Seconds, trip: Trip, last: Pass) -> Bool {
  to_finish = trip.ends - trip.calls[last.call].due
  if to_finish <= 0 { return false }  // It finished this trip, whatever it skipped of the next.
  elapsed = time - last.time + clock.slack

  // An empty bus may beat the timetable, but it won't go twice as fast.
  2 * elapsed < to_finish + into_trip
}

// A bus that's next seen at a later call may only have been held up on its way there.
fn Sequel.shows_holdup(self, call: Call) -> Bool {
  @running is :no_trip and @sighting.stop == call.stop and is_in_time_for(@sighting, call)
}

fn is_in_time_for(sighting: Sighting, call: Call) -> Bool {
  sighting.time <= call.due + longest_holdup
}

// When a bus could have made an earlier call.
pub fn expected_before(call: Call, first: Pass, allowance: Allowance) -> Span {
  window = stretched_window(call, first.delay, allowance)
  Span { ..window, until: min(window.until, first.time) }
}

// When a bus could reach a later call.
pub fn expected_after(call: Call, last: Pass, allowance: Allowance) -> Span {
  window = stretched_window(call, last.delay, allowance)
  Span { ..window, from: max(window.from, last.time) }
}

// A bus may have all of the delay that it had at another stop, or none of it.
fn stretched_window(call: Call, delay: Seconds, allowance: Allowance) -> Span {
  Span {
    from: allowance.window(call.due + min(delay, 0)).from,
    until: allowance.window(call.due + max(delay, 0)).until,
  }
}
