// Counts the buses that each stop was due and those that it lost, beside its riders' waits.
part proofs/by_stop

import ./clock { Span, Time }
import ./coverage { is_attended, is_watched_window }
import ./findings { Finding, Findings }
import ./rules
import ./stops { StopId }
import ./trips { Allowance, Call, Line, Trip, route_order }
import ./verdicts { Evidence }
import ./waits { Figure, LineStop, Totals, figure_of }

// What became of one call.
pub type Fate = came | never_came | unknown

// `index` is a position in the trip's calls.
pub fn fate_of(index: Size, finding: Finding, evidence: Evidence) -> Fate {
  require index < finding.trip.calls.size
  spec call = finding.trip.calls[index]
  spec times = rules.window_of(index, call, finding, evidence.allowance)
  spec was_lost = rules.is_left_out(index, finding)
    and evidence.coverage.get(call.stop) is some(watched)
    and is_watched_window(watched.shifts, times.0, times.1)

  claim (result is :came) == any pass in finding.passes { pass.call == index }

  // A bus never came just if it left the call out, and somebody watched for all of its window.
  claim if result is :never_came { was_lost }
  claim if was_lost and times.0 <= times.1 { result is not :unknown }

  if finding.passes.any(pass => pass.call == index) { return :came }
  window = missed_window(index, finding, evidence.allowance) else return :unknown
  if evidence.coverage[finding.trip.calls[index].stop].covers(window) {
    :never_came
  } else {
    :unknown
  }
}

// If the finding says that the bus left out this part of its trip, returns the call's window.
fn missed_window(index: Size, finding: Finding, allowance: Allowance) -> Span? {
  call = finding.trip.calls[index]
  if finding.passes.is_empty() {
    return if finding.verdict is :missing(_) { allowance.window(call.due) } else { none }
  }

  (first, last) = (finding.passes[0], finding.passes[finding.passes.size - 1])
  if index > last.call {
    if finding.verdict is not :turned_back(_) { return none }
    return verdicts.expected_after(call, last, allowance)
  }

  if finding.short_start is not none and index < first.call and call.stop != first.stop {
    return verdicts.expected_before(call, first, allowance)
  }

  none
}

// One line's calls at one stop.
pub data Counts {
  earliest: Time,
  due: Int = 0,
  came: Int = 0,
  never_came: Int = 0,
  unknown: Int = 0,
}

fn Counts.add(edit self, due: Time, fate: Fate) {
  @earliest = min(@earliest, due)
  @due += 1
  match fate {
    :came => @came += 1
    :never_came => @never_came += 1
    :unknown => @unknown += 1
  }
}

pub data Row { line: Line, toward: StopId, stop: StopId, counts: Counts, totals: Totals }

// There's a row for each line and stop with a call that's counted, on any date.
pub fn rows(scheduled: [Trip], found: Findings) -> List<Row> {
  proved require rules.lists_once(found.trips, scheduled)
  proved require every position, trip in scheduled {
    if rules.was_due_in_a_watch(trip, found.evidence.coverage) {
      rules.is_listed(position, found.trips)
    }
  }

  // Every call that's due is in exactly one row, and there in exactly one of the three columns.
  claim every key: (Line, StopId) {
    calls_at(key, none, found.trips, found.evidence) == 0 or has_row(result, key.0, key.1)
  }

  claim are_distinct(result)
  claim every row in result {
    adds_up(row.counts) and every fate: Fate? {
      column(row.counts, fate) == calls_at((row.line, row.stop), fate, found.trips, found.evidence)
    }
  }

  // A route's waits by stop and by hour count exactly the same riders and waiting time.
  claim if waits.by_route_and_hour(scheduled, found) returns hours {
    every route: Text {
      every figure: Figure {
        sum_over_rows(result, route, figure) == waits.sum_over_hours(hours, route, figure)
      }
    }
  }

  waited = waits.by_line_and_stop(scheduled, found)
  counted = count_calls(found)

  prove every key, _ in counted {
    any each in waited { each.line == key.0 and each.stop == key.1 }
  }

  listed = joined(waited, counted, commonest_destinations(found))
  prove every key: (Line, StopId) {
    calls_at(key, none, found.trips, found.evidence) == column(counted.get(key), none)
  }

  in_order(listed)
}

fn joined(
  waited: [LineStop],
  counted: Map<(Line, StopId), Counts>,
  toward: Map<Line, StopId>,
) -> List<Row> {
  proved require every j, each in waited {
    every other in waited[..j] { other.line != each.line or other.stop != each.stop }
  }

  proved require every each in waited {
    counted.has((each.line, each.stop))
      or every figure: Figure { figure_of(each.totals, figure) == 0 }
  }

  claim are_distinct(result)
  claim every row in result { counted.get((row.line, row.stop)) == row.counts }
  claim every each in waited {
    if counted.has((each.line, each.stop)) { has_row(result, each.line, each.stop) }
  }

  claim has_same_waits(result, waited)

  var listed = List<Row>()
  for at, each in waited {
    invariant are_distinct(listed) and has_same_waits(listed, waited[..at])
    invariant every i, other in waited {
      has_row(listed, other.line, other.stop) == (i < at and counted.has((other.line, other.stop)))
    }

    LineStop { line, stop, totals } = each
    counts = counted.get((line, stop)) else continue
    destination = toward.get(line) else panic("a counted call's trip has a last stop")
    listed.push(Row { line, toward: destination, stop, counts, totals })
  }

  listed
}

fn in_order(listed: [Row]) -> List<Row> {
  claim is_permutation(result, listed)
  claim if are_distinct(listed) { are_distinct(result) }
  claim every route: Text {
    every figure: Figure {
      sum_over_rows(result, route, figure) == sum_over_rows(listed, route, figure)
    }
  }

  listed.sorted_by(row => (route_order(row.line.route), row.toward, row.stop, row.counts.earliest))
}

fn is_counted(call: Call, evidence: Evidence) -> Bool {
  call.can_board and evidence.coverage[call.stop].has(call.due)
}

fn count_calls(found: Findings) -> Map<(Line, StopId), Counts> {
  claim every _, counts in result { adds_up(counts) }
  claim every key: (Line, StopId) {
    every fate: Fate? {
      column(result.get(key), fate) == calls_at(key, fate, found.trips, found.evidence)
    }
  }

  claim every finding in found.trips { has_keys_of(result, finding, found.evidence) }
  claim every key, _ in result {
    any finding in found.trips { can_be_boarded(finding.trip, key) }
  }

  var counted = Map<(Line, StopId), Counts>()
  for finding in found.trips { count_trip(edit counted, finding, found.evidence) }

  counted
}

fn count_trip(edit counted: Map<(Line, StopId), Counts>, finding: Finding, evidence: Evidence) {
  claim if (every _, counts in old counted { adds_up(counts) }) {
    every _, counts in counted { adds_up(counts) }
  }

  claim has_keys_of(counted, finding, evidence)
  claim every key, _ in old counted { counted.has(key) }
  claim every key, _ in counted { (old counted).has(key) or can_be_boarded(finding.trip, key) }
  claim has_counted(counted, old counted, finding, finding.trip.calls.size, evidence)

  for index, call in finding.trip.calls {
    invariant has_counted(counted, old counted, finding, index, evidence)

    if not is_counted(call, evidence) { continue }
    edit counts =
      counted.get_or_insert((finding.trip.line, call.stop), Counts { earliest: call.due })
    counts.add(call.due, fate_of(index, finding, evidence))
  }
}

// A trip has a vote for each of its counted calls, and the first in stops.txt wins a tie.
fn commonest_destinations(found: Findings) -> Map<Line, StopId> {
  var votes = Map<Line, Map<StopId, Int>>()
  for Finding { trip, .. } in found.trips {
    votes.get_or_insert(trip.line, Map()).get_or_insert(trip.destination, 0) += trip.calls.count(
      call => is_counted(call, found.evidence)
    )
  }

  Map.of_pairs(votes.map((line, by_destination) => {
    entries = by_destination.entry_list()
    winner = entries.min_by(entry => (-entry.value, entry.key)) else panic("a line has a trip")
    (copy line, winner.key)
  }))
}
