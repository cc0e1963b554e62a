// Works out when the watches at one stop ended, where that wasn't written down.
import time { Date }
import ./clock { Span, Time }
import ./coverage { Coverage }

// Each date is the one that was written, so 24:20 and the next date's 00:20 differ in it.
pub data OpenWatch { date: Date, from: Time }
pub data Noted { date: Date, time: Time }

// `until` is none if the watch is left out.
pub data Ending { from: Time, until: Time? }

pub fn Ending.shift(self) -> Span? { Span { from: @from, until: try @until } }

// `closed` are the stop's other watches. The latest watch is ended first, since the sightings in it
// may be no evidence for an earlier one.
pub fn endings(open: [OpenWatch], closed: [Span], noted: [Noted]) -> List<Ending> {
  var ended = List<Ending>(), others = copy closed
  for watch in open.sorted_by(each => each.from).reversed() {
    until = end_of(watch, Coverage(others), noted)
    ended.push(Ending { from: watch.from, until })

    // Even if it's left out, its volunteer was there to note a bus as it started.
    others.push(Span { from: watch.from, until: until else watch.from })
  }

  ended
}

fn end_of(watch: OpenWatch, others: Coverage, noted: [Noted]) -> Time? {
  noted.filter(each => can_end(watch, each, others)).map(each => each.time).max()
}

// A sighting in another watch doesn't show that this one lasted until then. To end there could turn
// a break into hours of missing buses, so it counts only if the others leave no break.
fn can_end(watch: OpenWatch, noted: Noted, others: Coverage) -> Bool {
  noted.date == watch.date
    and noted.time > watch.from
    and (not others.has(noted.time) or others.covers(Span { from: watch.from, until: noted.time }))
}
