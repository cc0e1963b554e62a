// Works out when the watches at one stop ended, where that wasn't written down.
part proofs/open_watches

import time { Date }
import ./clock { Span, Time }
import ./coverage { Coverage, is_attended, is_watched, is_watched_throughout }

// A volunteer who notes no bus for longer than this is taken to have left.
const longest_gap = 2 * clock.hour

// Each date is the one that was written, so 24:20 and the next date's 00:20 differ in it.
pub data OpenWatch { date: Date, from: Time }
pub data Noted { date: Date, time: Time }

// `until` is none if the watch is left out.
pub data Ending { watch: OpenWatch, until: Time? }

pub fn Ending.shift(self) -> Span? { Span { from: @watch.from, until: try @until } }

spec fn is_later_that_date(noted: Noted, watch: OpenWatch) -> Bool {
  noted.date == watch.date and noted.time > watch.from
}

spec fn ends_at_a_sighting(ending: Ending, noted: [Noted]) -> Bool {
  if ending.until is some(end) {
    any each in noted { is_later_that_date(each, ending.watch) and each.time == end }
  }
}

// The watch lasts until the sighting, or else stops over two hours before it.
spec fn reaches_unless_far(ending: Ending, noted: Noted) -> Bool {
  stops = ending.until else ending.watch.from
  noted.time <= stops or noted.time - stops > 7_200
}

// No other watch starts after this one does, and by the time of the sighting.
spec fn is_latest_to_start(
  watch: OpenWatch,
  noted: Noted,
  open: [OpenWatch],
  closed: [Span],
) -> Bool {
  (every other in open { not (watch.from < other.from <= noted.time) })
    and every other in closed { not (watch.from < other.from <= noted.time) }
}

spec fn lasts_until_another_starts(
  ending: Ending,
  open: [OpenWatch],
  closed: [Span],
  noted: [Noted],
) -> Bool {
  every each in noted {
    if is_later_that_date(each, ending.watch)
        and is_latest_to_start(ending.watch, each, open, closed) {
      reaches_unless_far(ending, each)
    }
  }
}

// The sighting is in no watch that has an end, and none that lacks one started later on its date.
spec fn is_own_sighting(noted: Noted, watch: OpenWatch, open: [OpenWatch], closed: [Span]) -> Bool {
  noted.date == watch.date and not is_attended(closed, noted.time) and every other in open {
    not (other.date == watch.date and watch.from < other.from <= noted.time)
  }
}

// The notes show that somebody was there for the second that begins at `at`.
spec fn is_vouched_for(at: Int, open: [OpenWatch], closed: [Span], noted: [Noted]) -> Bool {
  is_watched(closed, at) or any watch in open {
    any each in noted {
      watch.from <= at < each.time and is_own_sighting(each, watch, open, closed)
    }
  }
}

spec fn covers_no_break(ending: Ending, open: [OpenWatch], closed: [Span], noted: [Noted]) -> Bool {
  if ending.until is some(end) {
    every at in ending.watch.from..end { is_vouched_for(at, open, closed, noted) }
  }
}

// At each moment from `from` until `until`, a bus is noted within the next two hours, and by then.
spec fn has_no_long_gap(from: Int, until: Int, noted: [Noted]) -> Bool {
  every at in from..until {
    any each in noted { at < each.time <= until and each.time - at <= 7_200 }
  }
}

// `closed` are the stop's other watches. The latest watch is ended first, since the sightings in it
// may be no evidence for an earlier one.
pub fn endings(open: [OpenWatch], closed: [Span], noted: [Noted]) -> List<Ending> {
  // Each watch is either given an end or left out, once.
  claim is_permutation(result.map(ending => ending.watch), open)

  // It ends at a sighting on its date, and goes on to any within two hours of that, unless another
  // watch has started since.
  claim every ending in result { ends_at_a_sighting(ending, noted) }
  claim every ending in result { lasts_until_another_starts(ending, open, closed, noted) }

  // Another volunteer's sightings never turn a break into time that was watched.
  claim every ending in result { covers_no_break(ending, open, closed, noted) }

  // Whoever noted its buses, it never runs across more than two hours without one.
  claim every ending in result {
    if ending.until is some(end) { has_no_long_gap(ending.watch.from, end, noted) }
  }

  latest_first = open.sorted_by(each => each.from).reversed()
  var ended = List<Ending>(), others = copy closed
  for done, watch in latest_first {
    invariant ended.map(ending => ending.watch) == latest_first[..done]
    invariant every i in 0..done { take_in_two_hours(others, latest_first[i], noted) }

    ending = Ending { watch, until: end_of(watch, Coverage(others), noted) }
    proof lasts_long_enough(ending, others, open, closed, noted)
    proof stops_in_time(ending, others, open, closed, noted)
    ended.push(ending)

    // Even if it's left out, its volunteer was there to note a bus as it started.
    others.push(Span { from: watch.from, until: ending.until else watch.from })
  }

  ended
}

spec fn counts(noted: Noted, watch: OpenWatch, others: [Span]) -> Bool {
  is_later_that_date(noted, watch)
    and if is_attended(others, noted.time) { is_watched_throughout(others, watch.from, noted.time) }
}

spec fn ends_at_first_gap(ending: Ending, others: [Span], noted: [Noted]) -> Bool {
  watch = ending.watch
  (every each in noted {
    if counts(each, watch, others) { reaches_unless_far(ending, each) }
  })
    and if ending.until is some(end) {
      (any each in noted { counts(each, watch, others) and each.time == end })
        and every at in watch.from..end {
          any each in noted {
            counts(each, watch, others) and at < each.time <= end and each.time - at <= 7_200
          }
        }
    }
}

fn end_of(watch: OpenWatch, others: Coverage, noted: [Noted]) -> Time? {
  claim ends_at_first_gap(Ending { watch, until: result }, others.shifts, noted)

  times = noted.filter(each => can_end(watch, each, others)).map(each => each.time).sorted()
  var end: Time? = none
  for time in times {
    if time - (end else watch.from) > longest_gap { break }
    end = time
  }

  end
}

// A sighting in another watch doesn't show that this one lasted until then. To end there could turn
// a break into hours of missing buses, so it counts only if the others leave no break.
fn can_end(watch: OpenWatch, noted: Noted, others: Coverage) -> Bool {
  claim result == counts(noted, watch, others.shifts)

  noted.date == watch.date
    and noted.time > watch.from
    and (not others.has(noted.time) or others.covers(Span { from: watch.from, until: noted.time }))
}
