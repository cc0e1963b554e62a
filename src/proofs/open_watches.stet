// Why `endings` keeps its claims. `others` are the closed watches, and the open ones ended so far.
part of open_watches

spec fn are_sound(others: [Span], open: [OpenWatch], closed: [Span], noted: [Noted]) -> Bool {
  (every shift in closed { others.has(shift) })
    and (every shift in others {
      closed.has(shift) or any watch in open { watch.from == shift.from }
    })
    and every shift in others {
      every at in shift.from..shift.until { is_vouched_for(at, open, closed, noted) }
    }
}

// From when the watch starts, each sighting on its date is in one of the others.
spec fn take_in_the_rest(others: [Span], watch: OpenWatch, noted: [Noted]) -> Bool {
  every each in noted {
    if each.date == watch.date and each.time >= watch.from { is_attended(others, each.time) }
  }
}

proof fn lasts_long_enough(
  ending: Ending,
  others: [Span],
  open: [OpenWatch],
  closed: [Span],
  noted: [Noted],
) {
  require are_sound(others, open, closed, noted)
  require is_last_that_counts(ending.until, ending.watch, others, noted)
  claim lasts_until_another_starts(ending, open, closed, noted)
}

proof fn stops_in_time(
  ending: Ending,
  others: [Span],
  open: [OpenWatch],
  closed: [Span],
  noted: [Noted],
) {
  require open.has(ending.watch) and are_sound(others, open, closed, noted)
  require is_last_that_counts(ending.until, ending.watch, others, noted)
  require every other in open {
    if other.from > ending.watch.from { take_in_the_rest(others, other, noted) }
  }

  claim covers_no_break(ending, open, closed, noted)
}
