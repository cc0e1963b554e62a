// When somebody was watching one stop.
import ./clock { Span, Time }

// `shifts` are the volunteers' own times, and `spans` joins those that overlap or touch.
pub type Coverage { pub readonly shifts: List<Span>, pub readonly spans: List<Span> }
  // Joining shifts never papers over a gap between them.
  claim every span in @spans { is_watched_throughout(@shifts, span.from, span.until) }
  claim every span in @spans {
    if span.from == span.until { is_attended(@shifts, span.from) }
  }
  // No shift is lost, and there's a real break between any two spans.
  claim every shift in @shifts { is_within_one(shift, @spans) }
  claim are_apart(@spans)

// Whether somebody was on a shift for the second that begins at `at`.
pub spec fn is_watched(shifts: [Span], at: Int) -> Bool {
  any shift in shifts { shift.from <= at < shift.until }
}

pub spec fn is_watched_throughout(shifts: [Span], from: Int, until: Int) -> Bool {
  every at in from..until { is_watched(shifts, at) }
}

// Whether somebody was there at the moment `at`, if only as their shift ended.
pub spec fn is_attended(shifts: [Span], at: Int) -> Bool {
  any shift in shifts { shift.from <= at <= shift.until }
}

// The options can leave a window with no length, and somebody still has to be there for it.
pub spec fn is_watched_window(shifts: [Span], from: Int, until: Int) -> Bool {
  is_watched_throughout(shifts, from, until) and if from == until { is_attended(shifts, from) }
}

spec fn is_within_one(part: Span, spans: [Span]) -> Bool {
  any span in spans { span.from <= part.from and part.until <= span.until }
}

spec fn are_apart(spans: [Span]) -> Bool {
  every j in 0..spans.size {
    every i in 0..j { spans[i].until < spans[j].from }
  }
}

pub fn Coverage.new(shifts: [Span]) -> Coverage {
  claim result.shifts == shifts

  in_order = shifts.sorted_by(each => each.from)
  var spans = List<Span>()
  for at, shift in in_order {
    invariant every i in 0..at { is_within_one(in_order[i], spans) }
    invariant every span in spans {
      every i in at..in_order.size { span.from <= in_order[i].from }
    }

    if spans.last() is some(latest) and shift.from <= latest.until {
      spans[spans.size - 1].until = max(latest.until, shift.until)
    } else {
      spans.push(shift)
    }
  }

  Coverage { shifts: copy shifts, spans }
}

pub fn Coverage.covers(self, window: Span) -> Bool {
  claim if result { is_watched_window(@shifts, window.from, window.until) }
  claim if window.from <= window.until and is_watched_window(@shifts, window.from, window.until) {
    result
  }

  // A span ends only where nobody was watching, so a window that's watched can't run past it.
  prove every span in @spans {
    if span.from <= span.until { not is_watched(@shifts, span.until) }
  }

  @spans.any(span => span.from <= window.from and window.until <= span.until)
}

pub fn Coverage.has(self, at: Time) -> Bool {
  claim result == is_attended(@shifts, at)

  @spans.any(span => span.has(at))
}
