// Compares promised and experienced waits, for riders who turn up at an even rate while a stop is
// watched. Both figures are for the same riders: those whose bus was due before the watch ended.
import ./clock { Span, Time }
import ./coverage { Coverage, is_watched_throughout }
import ./findings { Findings }
import ./stops { StopId }
import ./trips { Line, Trip }

// Riders who arrive in the same hour, and wait for the same bus. If the watch ended before a bus
// came, `waited_until` is when it ended.
data Riders { arrive: Span, promised: Time, waited_until: Time, is_cut_short: Bool }

spec fn waits_within(riders: Riders, watch: Span) -> Bool {
  watch.from <= riders.arrive.from < riders.arrive.until
    and riders.arrive.until <= riders.promised <= watch.until
    and riders.arrive.until <= riders.waited_until <= watch.until
}

// `due` and `seen` are sorted.
fn riders_during(watch: Span, due: [Time], seen: [Time]) -> List<Riders> {
  claim every riders in result { waits_within(riders, watch) }

  var groups = List<Riders>(), from = watch.from
  while next_after(from, watch, due) is some(promised) {
    invariant from >= watch.from and every riders in groups { waits_within(riders, watch) }

    came = next_after(from, watch, seen)
    waited_until = came else watch.until
    next_hour = from - from.floor_mod(clock.hour) + clock.hour
    until = min(min(promised, waited_until), next_hour)
    groups.push(Riders {
      arrive: Span { from, until },
      promised,
      waited_until,
      is_cut_short: came is none,
    })

    from = until
  }

  groups
}

fn next_after(now: Time, watch: Span, times: [Time]) -> Time? {
  next = try times.get(times.partition_point(time => time <= now))
  if next <= watch.until { next } else { none }
}

fn riders_at(coverage: Coverage, due: [Time], seen: [Time]) -> List<Riders> {
  // Unwatched periods never add to waiting time.
  claim every riders in result {
    is_watched_throughout(coverage.shifts, riders.arrive.from, riders.waited_until)
      and is_watched_throughout(coverage.shifts, riders.arrive.from, riders.promised)
  }

  coverage.spans.flat_map(watch => riders_during(watch, due, seen))
}

// The waits of one rider a second. They're doubled, which keeps them whole.
pub type Totals {
  pub readonly riders: Int = 0,
  doubled_promised: Int = 0,
  doubled_experienced: Int = 0,
  pub readonly is_lower_bound: Bool = false,
}

fn Totals.add(edit self, riders: Riders) {
  Span { from, until } = riders.arrive
  @riders += until - from
  @doubled_promised += (until - from) * (2 * riders.promised - from - until)
  @doubled_experienced += (until - from) * (2 * riders.waited_until - from - until)
  if riders.is_cut_short { @is_lower_bound = true }
}

pub type MeanMinutes = Decimal(1)

pub fn Totals.promised(self) -> MeanMinutes { @mean(@doubled_promised) }
pub fn Totals.experienced(self) -> MeanMinutes { @mean(@doubled_experienced) }

fn Totals.mean(self, doubled: Int) -> MeanMinutes {
  MeanMinutes.units(
    doubled.mul_div(10, 2 * @riders * clock.minute, :half_up) else panic("there are riders")
  )
}

pub data RouteHour { route: Text, hour: Int, totals: Totals }

data Times { due: List<Time> = [], seen: List<Time> = [] }

// Adds up both directions, every watched stop and every date.
pub fn by_route_and_hour(scheduled: [Trip], found: Findings) -> List<RouteHour> {
  var totals = Map<(Text, Int), Totals>()
  for (line, stop), times in times_by_stop(scheduled, found) {
    // A stray bus ends the wait for any route that it could be on.
    strays = found.evidence.strays[stop].filter(stray => stray.could_be_on(line.route))
    seen = times.seen + strays.map(stray => stray.time)
    for riders in riders_at(found.evidence.coverage[stop], times.due.sorted(), seen.sorted()) {
      hour = clock.hour_of_day(riders.arrive.from)
      totals.get_or_insert((line.route, hour), Totals {}).add(riders)
    }
  }

  totals
    .map(((route, hour), sums) => RouteHour { route, hour, totals: sums })
    .sorted_by(row => (trips.route_order(row.route), row.hour))
}

fn times_by_stop(scheduled: [Trip], found: Findings) -> Map<(Line, StopId), Times> {
  var times = Map<(Line, StopId), Times>()
  for trip in scheduled {
    for call in trip.calls {
      if call.can_board {
        times.get_or_insert((trip.line, call.stop), Times {}).due.push(call.due)
      }
    }
  }

  for finding in found.trips {
    for pass in finding.passes {
      if finding.trip.calls[pass.call].can_board {
        times.get_or_insert((finding.trip.line, pass.stop), Times {}).seen.push(pass.time)
      }
    }
  }

  times
}
