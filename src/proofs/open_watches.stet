// Why `endings` keeps its claims. `others` are the closed watches, and the open ones ended so far.
part of open_watches

spec fn are_sound(others: [Span], open: [OpenWatch], closed: [Span], noted: [Noted]) -> Bool {
  (every shift in closed { others.has(shift) })
    and (every shift in others {
      closed.has(shift) or any watch in open { watch.from == shift.from }
    })
    and every shift in others {
      every at in shift.from..shift.until { is_vouched_for(at, open, closed, noted) }
    }
}

// For two hours from when the watch starts, each sighting on its date is in one of the others.
spec fn take_in_two_hours(others: [Span], watch: OpenWatch, noted: [Noted]) -> Bool {
  every each in noted {
    if each.date == watch.date and 0 <= each.time - watch.from <= 7_200 {
      is_attended(others, each.time)
    }
  }
}

proof fn lasts_long_enough(
  ending: Ending,
  others: [Span],
  open: [OpenWatch],
  closed: [Span],
  noted: [Noted],
) {
  require are_sound(others, open, closed, noted)
  require ends_at_first_gap(ending, others, noted)
  claim lasts_until_another_starts(ending, open, closed, noted)
}

proof fn stops_in_time(
  ending: Ending,
  others: [Span],
  open: [OpenWatch],
  closed: [Span],
  noted: [Noted],
) {
  require open.has(ending.watch) and are_sound(others, open, closed, noted)
  require ends_at_first_gap(ending, others, noted)
  require every other in open {
    if other.from > ending.watch.from { take_in_two_hours(others, other, noted) }
  }

  claim covers_no_break(ending, open, closed, noted)

  prove every each in noted {
    if counts(each, ending.watch, others) and not is_attended(others, each.time) {
      any watch in open {
        is_own_sighting(each, watch, open, closed)
          and (watch.from == ending.watch.from or each.time - watch.from > 7_200)
      }
    }
  } by {
    has_an_owner(each, ending.watch, open, closed)
  }
}

// A sighting that's in no closed watch belongs to the open one that started last before it.
proof fn has_an_owner(noted: Noted, watch: OpenWatch, open: [OpenWatch], closed: [Span]) {
  claim if open.has(watch)
      and is_later_that_date(noted, watch)
      and not is_attended(closed, noted.time) {
    any owner in open {
      watch.from <= owner.from <= noted.time and is_own_sighting(noted, owner, open, closed)
    }
  }

  started = open.filter(each => each.date == noted.date and each.from <= noted.time)
  if started.max_by(each => each.from) is some(latest) {
    prove open.has(latest) and every other in started { other.from <= latest.from }
  }
}
