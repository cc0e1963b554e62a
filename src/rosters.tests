// Simulates buses that run one trip after another, on routes where a bus's sightings on two trips
// can look like one run. Times are in minutes.
import random { Rng }
import ./clock { Span, minute }
import ./coverage { Coverage }
import ./findings { Findings, Standards }
import ./helpers { trip, trip_to_terminus }
import ./movements { Movements }
import ./sheet { Sheet }
import ./stops { Stops }
import ./survey { Sighting, Survey }
import ./trips { Trip }

type Network = short_trips | circular | one_stop_for_both_ways | through_running | out_and_back

// Each is what one bus runs over and over, such as route 7 from A to D and then back.
fn rosters(network: Network) -> List<Text> {
  match network {
    :short_trips => ["7:ABCD 7:DCFA", "7:ABC 7:CFA"]
    :circular => ["7:ABCDA"]
    :one_stop_for_both_ways => ["7:ABCD 7:DCBA"]
    :through_running => ["7:ABC 9:CDE 9:EFC 7:CGA", "5:ABDE 5:EFGA"]
    :out_and_back => ["7:ABCDCBA", "7:ABCBA 9:AEFA"]
  }
}

// The stops are about a kilometer apart.
fn district() -> Stops {
  rows = List.filled_by(7, at => "{Char(u8('A' + at))},50.0{at},0")
  text = "stop_id,stop_lat,stop_lon\n{rows.join("\n")}"
  stops.parse(Sheet { name: "stops.txt", text }) catch e { panic("{e.message()}") }
}

data Assignment { fleet: Text, trip: Trip }

// Every trip ends where another starts, so no arrival is expected or noted.
fn assignments_on(network: Network, edit rng: Rng) -> List<Assignment> {
  hop = 3 + rng.below(10)
  var assignments = List<Assignment>()
  for roster in rosters(network) {
    legs = roster.words().list()
    for _ in 0..1 + rng.below(3) {
      fleet = "{assignments.size}"
      var starts = rng.below(60)
      for count in 0..8 {
        leg = legs[count % legs.size]
        calls = List.filled_by(leg.size - 2, at => "{leg[at + 2..at + 3]}{starts + at * hop}")
        timed = trip_to_terminus(calls.join(" "), leg[..1], direction: leg)
        assignments.push(Assignment { fleet, trip: timed })
        starts += (calls.size - 1) * hop + rng.below(9)
      }
    }
  }

  assignments
}

// A stop may be watched throughout, now and then, or never.
fn some_watches(edit rng: Rng) -> List<Coverage> {
  List.filled_by(district().all.size, _ => {
    if rng.chance(0.2) { return Coverage([Span { from: 0, until: 600 * minute }]) }
    Coverage(List.filled_by(rng.below(5), _ => {
      from = rng.below(300)
      Span { from: from * minute, until: (from + 10 + rng.below(80)) * minute }
    }))
  })
}

fn punctual_findings(
  scheduled: [Trip],
  assignments: [Assignment],
  coverage: List<Coverage>,
) -> Findings {
  var sightings = List<Sighting>()
  for Assignment { fleet, trip: run } in assignments {
    for call in run.calls {
      if coverage[call.stop].has(call.due) {
        sightings.push(Sighting { row: 0, stop: call.stop, time: call.due, fleet })
      }
    }
  }

  findings.of(
    Survey { coverage, sightings },
    scheduled,
    district(),
    Movements(scheduled, termini: Set()),
    Standards {},
  )
}

test "a perfect service is reported as perfect, wherever and whenever it's watched" {
  network = each(Network.all)
  var rng = random.new(1), reported = 0
  for _ in 0..500 {
    assignments = assignments_on(network, edit rng)
    found = punctual_findings(
      assignments.map(assignment => assignment.trip),
      assignments,
      some_watches(edit rng),
    )
    expect found.unpaired == []
    for finding in found.trips {
      expect finding.verdict == :on_time and finding.passes.all(pass => pass.delay == 0)
    }

    reported += found.trips.size
  }

  expect reported >= 3_000
}

// The route passes a stop going out and coming back, and its buses take the trips in turn. On a
// timetable in steps of 5 minutes, they're often at a stop together. Some trips may be canceled.
fn in_turn(edit rng: Rng) -> (List<Trip>, List<Assignment>) {
  route = ["ABCBA", "ABCDCBA", "ABCDBA", "ABCBD"][rng.below(4)]
  step = [1, 5][rng.below(2)]
  hops = List.filled_by(route.size - 1, _ => rng.between(3, 25).round_up(step))
  headway = rng.between(5, 40).round_up(step)
  to_start_again = if route.ends_with("A") { 0 } else { 1 }  // No bus is in two places at once.
  buses = (hops.sum() + to_start_again).ceil_div(headway) + rng.below(2)
  share_canceled = [0.0, 0.1][rng.below(2)]

  var scheduled = List<Trip>(), assignments = List<Assignment>()
  for count in 0..400 / headway {
    calls = List
      .filled_by(route.size, at => "{route[at..at + 1]}{count * headway + hops[..at].sum()}")
      .join(" ")
    timed = if route.ends_with("A") { trip_to_terminus(calls) } else { trip(calls) }
    scheduled.push(timed)
    if not rng.chance(share_canceled) {
      assignments.push(Assignment { fleet: "{count % buses}", trip: timed })
    }
  }

  (scheduled, assignments)
}

test "on a route that goes out and back, each trip that's seen is on time if every bus is" {
  var rng = random.new(2), seen = 0
  for _ in 0..1_000 {
    (scheduled, assignments) = in_turn(edit rng)
    found = punctual_findings(scheduled, assignments, some_watches(edit rng))
    expect found.unpaired == []
    for finding in found.trips.filter(each => each.fleet is not none) {
      expect finding.verdict == :on_time and finding.passes.all(pass => pass.delay == 0)
      seen += 1
    }
  }

  expect seen >= 10_000
}
