// Works out when the watches at one stop ended, where that wasn't written down.
import time { Date }
import ./clock { Span, Time }

// Each date is the one that was written, so 24:20 and the next date's 00:20 differ in it.
pub data OpenWatch { date: Date, from: Time }
pub data Noted { date: Date, time: Time }

// `until` is none if the watch is left out.
pub data Ending { from: Time, until: Time? }

pub fn Ending.shift(self) -> Span? { Span { from: @from, until: try @until } }

pub fn endings(open: [OpenWatch], noted: [Noted]) -> List<Ending> {
  open.map(watch => Ending { from: watch.from, until: end_of(watch, noted) })
}

fn end_of(watch: OpenWatch, noted: [Noted]) -> Time? {
  noted
    .filter(each => each.date == watch.date and each.time > watch.from)
    .map(each => each.time)
    .max()
}
