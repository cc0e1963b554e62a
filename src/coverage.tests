type Tick = Int where 0 <= it <= 12
type Length = Int where 1 <= it <= 5

fn span(from: Time, until: Time) -> Span { Span { from, until } }

test "a handover leaves no gap, but a break does" {
  coverage = Coverage([span(20, 30), span(0, 10), span(10, 19), span(2, 4)])
  expect coverage.spans == [span(0, 19), span(20, 30)]
  expect coverage.covers(span(0, 19)) and not coverage.covers(span(15, 25))
}

test "a window is covered exactly when each of its seconds is" (
  shifts: List<(Tick, Length)>,
  from: Tick,
  length: Length,
) {
  coverage = Coverage(shifts.map(((start, size)) => span(start, start + size)))
  expected = every at in from..from + length {
    shifts.any(((start, size)) => start <= at < start + size)
  }

  expect coverage.covers(span(from, from + length)) == expected
}

test "a window with no length is covered only at a moment when somebody was there" {
  coverage = Coverage([span(10, 20), span(22, 30)])
  at = each(9..=31)
  expect coverage.covers(span(at, at)) == (at is not 9 | 21 | 31)
}
