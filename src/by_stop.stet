// Counts the buses that each stop was due and those that it lost, beside its riders' waits.
import ./clock { Span, Time }
import ./coverage { is_attended, is_watched_window }
import ./findings { Finding, Findings }
import ./rules
import ./stops { StopId }
import ./trips { Allowance, Call, Line, Trip }
import ./verdicts { Evidence }
import ./waits { Totals }

// What became of one call.
pub type Fate = came | never_came | unknown

// `index` is a position in the trip's calls.
pub fn fate_of(index: Size, finding: Finding, evidence: Evidence) -> Fate {
  require index < finding.trip.calls.size
  spec call = finding.trip.calls[index]
  spec times = rules.window_of(index, call, finding, evidence.allowance)
  spec was_lost = rules.is_left_out(index, finding)
    and evidence.coverage.get(call.stop) is some(watched)
    and is_watched_window(watched.shifts, times.0, times.1)

  claim (result is :came) == any pass in finding.passes { pass.call == index }

  // A bus never came just if it left the call out, and somebody watched for all of its window.
  claim if result is :never_came { was_lost }
  claim if was_lost and times.0 <= times.1 { result is not :unknown }

  if finding.passes.any(pass => pass.call == index) { return :came }
  window = missed_window(index, finding, evidence.allowance) else return :unknown
  if evidence.coverage[finding.trip.calls[index].stop].covers(window) {
    :never_came
  } else {
    :unknown
  }
}

// If the finding says that the bus left out this part of its trip, returns the call's window.
fn missed_window(index: Size, finding: Finding, allowance: Allowance) -> Span? {
  call = finding.trip.calls[index]
  if finding.passes.is_empty() {
    return if finding.verdict is :missing(_) { allowance.window(call.due) } else { none }
  }

  (first, last) = (finding.passes[0], finding.passes[finding.passes.size - 1])
  if index > last.call {
    if finding.verdict is not :turned_back(_) { return none }
    return verdicts.expected_after(call, last, allowance)
  }

  if finding.short_start is not none and index < first.call and call.stop != first.stop {
    return verdicts.expected_before(call, first, allowance)
  }

  none
}

// One line's calls at one stop.
pub data Counts {
  earliest: Time,
  due: Int = 0,
  came: Int = 0,
  never_came: Int = 0,
  unknown: Int = 0,
}

fn Counts.add(edit self, due: Time, fate: Fate) {
  @earliest = min(@earliest, due)
  @due += 1
  match fate {
    :came => @came += 1
    :never_came => @never_came += 1
    :unknown => @unknown += 1
  }
}

pub data Row { line: Line, toward: StopId, stop: StopId, counts: Counts, totals: Totals }

// Of the trip's first `limit` calls, how many were due at `stop` during a watch, for riders to
// board, and had that fate. With no fate, it counts them all.
spec fn calls_of(finding: Finding, limit: Int, stop: Int, fate: Fate?, evidence: Evidence) -> Int {
  range_list(0, limit).count(index => {
    finding.trip.calls.get(index) is some(call)
      and call.stop == stop
      and call.can_board
      and evidence.coverage.get(stop) is some(watched)
      and is_attended(watched.shifts, call.due)
      and (fate is none or fate == fate_of(index, finding, evidence))
  })
}

spec fn calls_at(key: (Line, StopId), fate: Fate?, found: [Finding], evidence: Evidence) -> Int {
  found.sum(finding => if finding.trip.line == key.0 {
    calls_of(finding, finding.trip.calls.size, key.1, fate, evidence)
  } else {
    0
  })
}

spec fn column(counts: Counts?, fate: Fate?) -> Int {
  sums = counts else return 0
  match fate {
    none => sums.due
    some(:came) => sums.came
    some(:never_came) => sums.never_came
    some(:unknown) => sums.unknown
  }
}

spec fn adds_up(counts: Counts) -> Bool {
  counts.due > 0 and counts.due == counts.came + counts.never_came + counts.unknown
}

// There's a row for each line and stop with a call that's counted, on any date.
pub fn rows(scheduled: [Trip], found: Findings) -> List<Row> {
  counted = count_calls(found)
  toward = commonest_destinations(found)
  waits.by_line_and_stop(scheduled, found)
    .filter_map(each => {
      counts = try counted.get((each.line, each.stop))
      destination = toward.get(each.line) else panic("a counted call's trip has a last stop")
      Row { line: each.line, toward: destination, stop: each.stop, counts, totals: each.totals }
    })
    .sorted_by(
      row => (trips.route_order(row.line.route), row.toward, row.stop, row.counts.earliest)
    )
}

fn is_counted(call: Call, evidence: Evidence) -> Bool {
  call.can_board and evidence.coverage[call.stop].has(call.due)
}

fn count_calls(found: Findings) -> Map<(Line, StopId), Counts> {
  claim every _, counts in result { adds_up(counts) }
  claim every key: (Line, StopId) {
    every fate: Fate? {
      column(result.get(key), fate) == calls_at(key, fate, found.trips, found.evidence)
    }
  }

  var counted = Map<(Line, StopId), Counts>()
  for at, finding in found.trips {
    invariant every key: (Line, StopId) {
      every fate: Fate? {
        column(counted.get(key), fate) == calls_at(key, fate, found.trips[..at], found.evidence)
      }
    }

    count_trip(edit counted, finding, found.evidence)
  }

  counted
}

// The counts have gained just the trip's first `limit` calls.
spec fn has_counted(
  counted: Map<(Line, StopId), Counts>,
  earlier: Map<(Line, StopId), Counts>,
  finding: Finding,
  limit: Int,
  evidence: Evidence,
) -> Bool {
  every key: (Line, StopId) {
    every fate: Fate? {
      gain = column(counted.get(key), fate) - column(earlier.get(key), fate)
      gain
        == if key.0 == finding.trip.line {
          calls_of(finding, limit, key.1, fate, evidence)
        } else {
          0
        }
    }
  }
}

fn count_trip(edit counted: Map<(Line, StopId), Counts>, finding: Finding, evidence: Evidence) {
  claim if (every _, counts in old counted { adds_up(counts) }) {
    every _, counts in counted { adds_up(counts) }
  }

  claim has_counted(counted, old counted, finding, finding.trip.calls.size, evidence)

  for index, call in finding.trip.calls {
    invariant has_counted(counted, old counted, finding, index, evidence)

    if not is_counted(call, evidence) { continue }
    edit counts =
      counted.get_or_insert((finding.trip.line, call.stop), Counts { earliest: call.due })
    counts.add(call.due, fate_of(index, finding, evidence))
  }
}

// A trip has a vote for each of its counted calls, and the first in stops.txt wins a tie.
fn commonest_destinations(found: Findings) -> Map<Line, StopId> {
  var votes = Map<Line, Map<StopId, Int>>()
  for Finding { trip, .. } in found.trips {
    votes.get_or_insert(trip.line, Map()).get_or_insert(trip.destination, 0) += trip.calls.count(
      call => is_counted(call, found.evidence)
    )
  }

  Map.of_pairs(votes.map((line, by_destination) => {
    entries = by_destination.entry_list()
    winner = entries.min_by(entry => (-entry.value, entry.key)) else panic("a line has a trip")
    (copy line, winner.key)
  }))
}
