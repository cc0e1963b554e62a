// The terms in which the waits state their claims.
part of waits

spec fn waits_within(riders: Riders, watch: Span) -> Bool {
  watch.from <= riders.arrive.from < riders.arrive.until
    and riders.arrive.until <= riders.promised <= watch.until
    and riders.arrive.until <= riders.waited_until <= watch.until
}

// Each group arrives within one hour of the clock, and after the groups before it.
spec fn arrive_in_turn(groups: [Riders]) -> Bool {
  every j, riders in groups {
    riders.arrive.from.floor_div(3_600) == (riders.arrive.until - 1).floor_div(3_600)
      and every i in 0..j { groups[i].arrive.until <= riders.arrive.from }
  }
}

spec fn were_watched(riders: Riders, coverage: Coverage) -> Bool {
  is_watched_throughout(coverage.shifts, riders.arrive.from, riders.waited_until)
    and is_watched_throughout(coverage.shifts, riders.arrive.from, riders.promised)
}

pub spec type Figure = riders | doubled_promised | doubled_experienced

// The first rider's wait and the last's add up to twice the average.
spec fn share_of(riders: Riders, figure: Figure) -> Int {
  Span { from, until } = riders.arrive
  match figure {
    :riders => until - from
    :doubled_promised => (until - from) * ((riders.promised - from) + (riders.promised - until))
    :doubled_experienced =>
      (until - from) * ((riders.waited_until - from) + (riders.waited_until - until))
  }
}

pub spec fn figure_of(totals: Totals?, figure: Figure) -> Int {
  sums = totals else return 0
  match figure {
    :riders => sums.riders
    :doubled_promised => sums.doubled_promised
    :doubled_experienced => sums.doubled_experienced
  }
}

spec fn sum_in_hour(groups: [Riders], hour: Int, figure: Figure) -> Int {
  groups.sum(riders => if riders.arrive.from.floor_mod(86_400) / 3_600 == hour {
    share_of(riders, figure)
  } else {
    0
  })
}

spec fn sum_for(queues: [Queue], route: Str, hour: Int, figure: Figure) -> Int {
  queues.sum(queue => if queue.line.route == route {
    sum_in_hour(queue.groups, hour, figure)
  } else {
    0
  })
}

// Each row has the waits of its own route and hour, and no others. No rider is left without a row.
spec fn are_sums_of(rows: [RouteHour], queues: [Queue]) -> Bool {
  (every row in rows {
    every figure: Figure {
      figure_of(row.totals, figure) == sum_for(queues, row.route, row.hour, figure)
    }
  })
    and every key: (Text, Int) {
      sum_for(queues, key.0, key.1, :riders) == 0
        or any row in rows { row.route == key.0 and row.hour == key.1 }
    }
}

spec fn sum_of(groups: [Riders], figure: Figure) -> Int {
  groups.sum(riders => share_of(riders, figure))
}

spec fn sum_on_route(queues: [Queue], route: Str, figure: Figure) -> Int {
  queues.sum(queue => if queue.line.route == route { sum_of(queue.groups, figure) } else { 0 })
}

pub spec fn sum_over_hours(rows: [RouteHour], route: Str, figure: Figure) -> Int {
  rows.sum(row => if row.route == route { figure_of(row.totals, figure) } else { 0 })
}

pub spec fn sum_over_stops(rows: [LineStop], route: Str, figure: Figure) -> Int {
  rows.sum(row => if row.line.route == route { figure_of(row.totals, figure) } else { 0 })
}

spec fn sum_so_far(totals: Map<(Text, Int), Totals>, route: Str, figure: Figure) -> Int {
  totals.entry_list()
    .sum(each => if each.key.0 == route { figure_of(each.value, figure) } else { 0 })
}

pub spec fn was_due_in_a_watch(
  line: Line,
  stop: Int,
  scheduled: [Trip],
  coverage: [Coverage],
) -> Bool {
  coverage.get(stop) is some(watched) and any trip in scheduled {
    trip.line == line and any call in trip.calls {
      call.stop == stop and call.can_board and is_attended(watched.shifts, call.due)
    }
  }
}

spec fn is_promised(due: Int, line: Line, stop: Int, scheduled: [Trip]) -> Bool {
  any trip in scheduled {
    trip.line == line
      and any call in trip.calls { call.stop == stop and call.due == due and call.can_board }
  }
}
