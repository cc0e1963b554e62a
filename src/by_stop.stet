// Counts the buses that each stop was due and those that it lost, beside its riders' waits.
import ./clock { Span, Time }
import ./findings { Finding, Findings }
import ./stops { StopId }
import ./trips { Allowance, Line, Trip }
import ./verdicts { Evidence }
import ./waits { Totals }

// What became of one call.
pub type Fate = came | never_came | unknown

// `index` is a position in the trip's calls.
pub fn fate_of(index: Size, finding: Finding, evidence: Evidence) -> Fate {
  if finding.passes.any(pass => pass.call == index) { return :came }
  window = missed_window(index, finding, evidence.allowance) else return :unknown
  if evidence.coverage[finding.trip.calls[index].stop].covers(window) {
    :never_came
  } else {
    :unknown
  }
}

// If the finding says that the bus left out this part of its trip, returns the call's window.
fn missed_window(index: Size, finding: Finding, allowance: Allowance) -> Span? {
  call = finding.trip.calls[index]
  if finding.verdict is :missing(_) { return allowance.window(call.due) }

  (first, last) = (try finding.passes.first(), try finding.passes.last())
  if finding.verdict is :turned_back(_) and index > last.call {
    return verdicts.expected_after(call, last, allowance)
  }

  if finding.short_start is not none and index < first.call and call.stop != first.stop {
    return verdicts.expected_before(call, first, allowance)
  }

  none
}

// One line's calls at one stop.
pub data Counts {
  earliest: Time,
  due: Int = 0,
  came: Int = 0,
  never_came: Int = 0,
  unknown: Int = 0,
}

fn Counts.add(edit self, due: Time, fate: Fate) {
  @earliest = min(@earliest, due)
  @due += 1
  match fate {
    :came => @came += 1
    :never_came => @never_came += 1
    :unknown => @unknown += 1
  }
}

pub data Row { line: Line, toward: StopId, stop: StopId, counts: Counts, totals: Totals }

// There's a row for each line and stop with a call that's counted, on any date.
pub fn rows(scheduled: [Trip], found: Findings) -> List<Row> {
  counted = count_calls(found)
  toward = commonest_destinations(found)
  waits.by_line_and_stop(scheduled, found)
    .filter_map(each => {
      counts = try counted.get((each.line, each.stop))
      destination = toward.get(each.line) else panic("a counted call's trip has a last stop")
      Row { line: each.line, toward: destination, stop: each.stop, counts, totals: each.totals }
    })
    .sorted_by(
      row => (trips.route_order(row.line.route), row.toward, row.stop, row.counts.earliest)
    )
}

fn is_counted(call: trips.Call, evidence: Evidence) -> Bool {
  call.can_board and evidence.coverage[call.stop].has(call.due)
}

fn count_calls(found: Findings) -> Map<(Line, StopId), Counts> {
  var counted = Map<(Line, StopId), Counts>()
  for finding in found.trips { count_trip(edit counted, finding, found.evidence) }
  counted
}

fn count_trip(edit counted: Map<(Line, StopId), Counts>, finding: Finding, evidence: Evidence) {
  for index, call in finding.trip.calls {
    if not is_counted(call, evidence) { continue }
    edit counts =
      counted.get_or_insert((finding.trip.line, call.stop), Counts { earliest: call.due })
    counts.add(call.due, fate_of(index, finding, evidence))
  }
}

// A trip has a vote for each of its counted calls, and the first in stops.txt wins a tie.
fn commonest_destinations(found: Findings) -> Map<Line, StopId> {
  var votes = Map<Line, Map<StopId, Int>>()
  for Finding { trip, .. } in found.trips {
    votes.get_or_insert(trip.line, Map()).get_or_insert(trip.destination, 0) += trip.calls.count(
      call => is_counted(call, found.evidence)
    )
  }

  Map.of_pairs(votes.map((line, by_destination) => {
    entries = by_destination.entry_list()
    winner = entries.min_by(entry => (-entry.value, entry.key)) else panic("a line has a trip")
    (copy line, winner.key)
  }))
}
