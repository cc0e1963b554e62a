// When somebody was watching one stop.
import ./clock { Span, Time }

// `shifts` are the volunteers' own times, and `spans` joins those that overlap or touch.
pub type Coverage { pub readonly shifts: List<Span>, pub readonly spans: List<Span> }
  // Joining shifts never papers over a gap between them.
  claim every span in @spans { is_watched_throughout(@shifts, span.from, span.until) }

// Whether somebody was on a shift for the second that begins at `at`.
pub spec fn is_watched(shifts: [Span], at: Int) -> Bool {
  any shift in shifts { shift.from <= at < shift.until }
}

pub spec fn is_watched_throughout(shifts: [Span], from: Int, until: Int) -> Bool {
  every at in from..until { is_watched(shifts, at) }
}

pub fn Coverage.new(shifts: [Span]) -> Coverage {
  claim result.shifts == shifts

  var spans = List<Span>()
  for shift in shifts.sorted_by(each => each.from) {
    if spans.last() is some(latest) and shift.from <= latest.until {
      spans[spans.size - 1].until = max(latest.until, shift.until)
    } else {
      spans.push(shift)
    }
  }

  Coverage { shifts: copy shifts, spans }
}

pub fn Coverage.covers(self, window: Span) -> Bool {
  claim if result { is_watched_throughout(@shifts, window.from, window.until) }

  @spans.any(span => span.from <= window.from and window.until <= span.until)
}

pub fn Coverage.has(self, at: Time) -> Bool { @spans.any(span => span.has(at)) }
