// The terms in which the table by stop states its claims.
part of by_stop

// Riders can board the call, and it was due while its stop was watched.
spec fn is_due(call: Call, evidence: Evidence) -> Bool {
  call.can_board
    and evidence.coverage.get(call.stop) is some(watched)
    and is_attended(watched.shifts, call.due)
}

// How many of the trip's first `limit` calls were due at `stop`, and had that fate if one is given.
spec fn calls_of(finding: Finding, limit: Int, stop: Int, fate: Fate?, evidence: Evidence) -> Int {
  range_list(0, limit).count(index => {
    finding.trip.calls.get(index) is some(call)
      and call.stop == stop
      and is_due(call, evidence)
      and (fate is none or fate == fate_of(index, finding, evidence))
  })
}

spec fn calls_at(key: (Line, StopId), fate: Fate?, found: [Finding], evidence: Evidence) -> Int {
  found.sum(finding => if finding.trip.line == key.0 {
    calls_of(finding, finding.trip.calls.size, key.1, fate, evidence)
  } else {
    0
  })
}

spec fn column(counts: Counts?, fate: Fate?) -> Int {
  sums = counts else return 0
  match fate {
    none => sums.due
    some(:came) => sums.came
    some(:never_came) => sums.never_came
    some(:unknown) => sums.unknown
  }
}

// The counts have gained just the trip's first `limit` calls.
spec fn has_counted(
  counted: Map<(Line, StopId), Counts>,
  earlier: Map<(Line, StopId), Counts>,
  finding: Finding,
  limit: Int,
  evidence: Evidence,
) -> Bool {
  every key: (Line, StopId) {
    every fate: Fate? {
      gain = column(counted.get(key), fate) - column(earlier.get(key), fate)
      gain
        == if key.0 == finding.trip.line {
          calls_of(finding, limit, key.1, fate, evidence)
        } else {
          0
        }
    }
  }
}

spec fn adds_up(counts: Counts) -> Bool {
  counts.due > 0 and counts.due == counts.came + counts.never_came + counts.unknown
}

spec fn sum_over_rows(listed: [Row], route: Str, figure: Figure) -> Int {
  listed.sum(row => if row.line.route == route { figure_of(row.totals, figure) } else { 0 })
}

spec fn has_same_waits(listed: [Row], waited: [LineStop]) -> Bool {
  every route: Text {
    every figure: Figure {
      sum_over_rows(listed, route, figure) == waits.sum_over_stops(waited, route, figure)
    }
  }
}

spec fn has_row(listed: [Row], line: Line, stop: Int) -> Bool {
  any row in listed { row.line == line and row.stop == stop }
}

spec fn are_distinct(listed: [Row]) -> Bool {
  every j in 0..listed.size {
    every i in 0..j {
      listed[i].line != listed[j].line or listed[i].stop != listed[j].stop
    }
  }
}

spec fn has_keys_of(
  counted: Map<(Line, StopId), Counts>,
  finding: Finding,
  evidence: Evidence,
) -> Bool {
  every call in finding.trip.calls {
    if is_due(call, evidence) { counted.has((finding.trip.line, call.stop)) }
  }
}

spec fn can_be_boarded(trip: Trip, key: (Line, StopId)) -> Bool {
  trip.line == key.0 and any call in trip.calls { call.stop == key.1 and call.can_board }
}
