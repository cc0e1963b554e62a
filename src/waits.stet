// Compares promised and experienced waits, for riders who turn up at an even rate while a stop is
// watched. Both figures are for the same riders: those whose bus was due before the watch ended.
part proofs/waits

import ./clock { Seconds, Span, Time }
import ./coverage { Coverage, is_attended, is_watched_throughout }
import ./findings { Findings }
import ./stops { StopId }
import ./trips { Line, Trip }

// Riders who arrive in the same hour, and wait for the same bus. If the watch ended before a bus
// came, `waited_until` is when it ended.
data Riders { arrive: Span, promised: Time, waited_until: Time, is_cut_short: Bool }

// `due` and `seen` are sorted.
fn riders_during(watch: Span, due: [Time], seen: [Time]) -> List<Riders> {
  claim every riders in result { waits_within(riders, watch) and due.has(riders.promised) }
  claim arrive_in_turn(result)

  var groups = List<Riders>(), from = watch.from
  while next_after(from, watch, due) is some(promised) {
    invariant from >= watch.from and every riders in groups { waits_within(riders, watch) }
    invariant arrive_in_turn(groups) and every riders in groups { riders.arrive.until <= from }

    came = next_after(from, watch, seen)
    waited_until = came else watch.until
    next_hour = from - from.floor_mod(clock.hour) + clock.hour
    until = min(min(promised, waited_until), next_hour)
    groups.push(Riders {
      arrive: Span { from, until },
      promised,
      waited_until,
      is_cut_short: came is none,
    })

    from = until
  }

  groups
}

fn next_after(now: Time, watch: Span, times: [Time]) -> Time? {
  next = try times.get(times.partition_point(time => time <= now))
  if next <= watch.until { next } else { none }
}

fn riders_at(coverage: Coverage, due: [Time], seen: [Time]) -> List<Riders> {
  claim every riders in result { were_watched(riders, coverage) and due.has(riders.promised) }
  claim every riders in result { is_attended(coverage.shifts, riders.promised) }
  claim arrive_in_turn(result)

  var groups = List<Riders>()
  for at, watch in coverage.spans {
    invariant every riders in groups {
      every i in at..coverage.spans.size { riders.arrive.until <= coverage.spans[i].from }
    }

    groups.append(riders_during(watch, due, seen))
  }

  groups
}

// The waits of one rider a second. The sums are doubled, which keeps them whole.
pub type Totals {
  pub readonly riders: Int = 0,
  doubled_promised: Int = 0,
  doubled_experienced: Int = 0,
  longest_experienced: Seconds = 0,
  pub readonly is_lower_bound: Bool = false,
}

fn Totals.add(edit self, riders: Riders) {
  Span { from, until } = riders.arrive
  @riders += until - from
  @doubled_promised += (until - from) * (2 * riders.promised - from - until)
  @doubled_experienced += (until - from) * (2 * riders.waited_until - from - until)
  @longest_experienced = max(@longest_experienced, riders.waited_until - from)
  if riders.is_cut_short { @is_lower_bound = true }
}

pub type WaitMinutes = Decimal(1)

pub fn Totals.promised(self) -> WaitMinutes { in_minutes(@doubled_promised, 2 * @riders) }
pub fn Totals.experienced(self) -> WaitMinutes { in_minutes(@doubled_experienced, 2 * @riders) }
pub fn Totals.longest(self) -> WaitMinutes { in_minutes(@longest_experienced) }

fn in_minutes(length: Seconds, divisor: Int = 1) -> WaitMinutes {
  WaitMinutes.units(
    length.mul_div(10, divisor * clock.minute, :half_up) else panic("there are riders")
  )
}

pub data RouteHour { route: Text, hour: Int, totals: Totals }
pub data LineStop { line: Line, stop: StopId, totals: Totals }

data Times { due: List<Time> = [], seen: List<Time> = [] }

// Everybody who waited for one line at one stop.
data Queue { line: Line, stop: StopId, groups: List<Riders> }

// Adds up both directions, every watched stop and every date.
pub fn by_route_and_hour(scheduled: [Trip], found: Findings) -> List<RouteHour> {
  claim are_sums_of(result, queues_at_stops(scheduled, found))
  claim every route: Text {
    every figure: Figure {
      sum_over_hours(result, route, figure)
        == sum_on_route(queues_at_stops(scheduled, found), route, figure)
    }
  }

  add_up(queues_at_stops(scheduled, found))
}

fn add_up(queues: [Queue]) -> List<RouteHour> {
  claim are_sums_of(result, queues)
  claim every route: Text {
    every figure: Figure {
      sum_over_hours(result, route, figure) == sum_on_route(queues, route, figure)
    }
  }

  var totals = Map<(Text, Int), Totals>()
  for at, queue in queues {
    invariant every key: (Text, Int) {
      every figure: Figure {
        figure_of(totals.get(key), figure) == sum_for(queues[..at], key.0, key.1, figure)
      }
    }

    invariant every route: Text {
      every figure: Figure {
        sum_so_far(totals, route, figure) == sum_on_route(queues[..at], route, figure)
      }
    }

    add_queue(edit totals, queue)
  }

  totals
    .map(((route, hour), sums) => RouteHour { route, hour, totals: sums })
    .sorted_by(row => (trips.route_order(row.route), row.hour))
}

fn add_queue(edit totals: Map<(Text, Int), Totals>, queue: Queue) {
  claim every key: (Text, Int) {
    every figure: Figure {
      figure_of(totals.get(key), figure)
        == figure_of((old totals).get(key), figure)
          + if key.0 == queue.line.route { sum_in_hour(queue.groups, key.1, figure) } else { 0 }
    }
  }

  claim every route: Text {
    every figure: Figure {
      sum_so_far(totals, route, figure) - sum_so_far(old totals, route, figure)
        == if route == queue.line.route { sum_of(queue.groups, figure) } else { 0 }
    }
  }

  for at, riders in queue.groups {
    invariant every key: (Text, Int) {
      every figure: Figure {
        figure_of(totals.get(key), figure)
          == figure_of((old totals).get(key), figure)
            + if key.0 == queue.line.route {
              sum_in_hour(queue.groups[..at], key.1, figure)
            } else {
              0
            }
      }
    }

    invariant every route: Text {
      every figure: Figure {
        sum_so_far(totals, route, figure) - sum_so_far(old totals, route, figure)
          == if route == queue.line.route { sum_of(queue.groups[..at], figure) } else { 0 }
      }
    }

    hour = clock.hour_of_day(riders.arrive.from)
    totals.get_or_insert((queue.line.route, hour), Totals {}).add(riders)
  }
}

// Adds up every hour and date, wherever a line can be boarded. There may have been no riders.
pub fn by_line_and_stop(scheduled: [Trip], found: Findings) -> List<LineStop> {
  // These are the same riders and waiting time as by the hour.
  claim if by_route_and_hour(scheduled, found) returns hours {
    every route: Text {
      every figure: Figure {
        sum_over_stops(result, route, figure) == sum_over_hours(hours, route, figure)
      }
    }
  }

  // Nobody waits unless a bus was due while the stop was watched.
  claim every each in result {
    was_due_in_a_watch(each.line, each.stop, scheduled, found.evidence.coverage)
      or every figure: Figure { figure_of(each.totals, figure) == 0 }
  }

  // Each place to board is listed, and only once.
  claim every trip in scheduled {
    every call in trip.calls {
      if call.can_board {
        any each in result { each.line == trip.line and each.stop == call.stop }
      }
    }
  }

  claim every j, each in result {
    every other in result[..j] { other.line != each.line or other.stop != each.stop }
  }

  queues_at_stops(scheduled, found).map(queue => {
    LineStop { line: queue.line, stop: queue.stop, totals: total_of(queue.groups) }
  })
}

fn total_of(groups: [Riders]) -> Totals {
  claim every figure: Figure { figure_of(result, figure) == sum_of(groups, figure) }

  var totals = Totals {}
  for riders in groups { totals.add(riders) }

  totals
}

fn queues_at_stops(scheduled: [Trip], found: Findings) -> List<Queue> {
  spec coverage = found.evidence.coverage

  // Unwatched periods never add to waiting time. The watch is at the stop where the bus was due.
  claim every queue in result {
    queue.stop < coverage.size and every riders in queue.groups {
      were_watched(riders, coverage[queue.stop])
        and is_promised(riders.promised, queue.line, queue.stop, scheduled)
    }
  }

  // No rider is counted twice, even where watches overlap.
  claim every j, queue in result {
    arrive_in_turn(queue.groups)
      and every other in result[..j] { other.line != queue.line or other.stop != queue.stop }
  }

  claim every queue in result {
    queue.groups.is_empty() or was_due_in_a_watch(queue.line, queue.stop, scheduled, coverage)
  }

  // There's a queue wherever a trip can be boarded.
  claim every trip in scheduled {
    every call in trip.calls {
      if call.can_board {
        any queue in result { queue.line == trip.line and queue.stop == call.stop }
      }
    }
  }

  by_stop = times_by_stop(scheduled, found)
  var queues = List<Queue>()
  for (line, stop), times in by_stop {
    invariant every queue in queues { not _rest.has((queue.line, queue.stop)) }
    invariant every key, _ in by_stop {
      _rest.has(key) or any queue in queues { queue.line == key.0 and queue.stop == key.1 }
    }

    // A stray bus ends the wait for any route that it could be on.
    strays = found.evidence.strays[stop].filter(stray => stray.could_be_on(line.route))
    seen = times.seen + strays.map(stray => stray.time)
    groups = riders_at(found.evidence.coverage[stop], times.due.sorted(), seen.sorted())
    queues.push(Queue { line, stop, groups })
  }

  queues
}

fn times_by_stop(scheduled: [Trip], found: Findings) -> Map<(Line, StopId), Times> {
  claim every (line, stop), times in result {
    every due in times.due { is_promised(due, line, stop, scheduled) }
  }

  claim every trip in scheduled {
    every call in trip.calls {
      if call.can_board { result.has((trip.line, call.stop)) }
    }
  }

  var times = Map<(Line, StopId), Times>()
  for trip in scheduled {
    for call in trip.calls {
      if call.can_board {
        times.get_or_insert((trip.line, call.stop), Times {}).due.push(call.due)
      }
    }
  }

  for finding in found.trips {
    for pass in finding.passes {
      if finding.trip.calls[pass.call].can_board {
        times.get_or_insert((finding.trip.line, pass.stop), Times {}).seen.push(pass.time)
      }
    }
  }

  times
}
