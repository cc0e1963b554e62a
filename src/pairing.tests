import random
import ./helpers { bus, trip, watching }

// Returns the journey that fills each trip, or "-".
fn paired(trips: [Trip], seen: [Str], shifts: Str = "") -> List<Text> {
  observed = seen.map(each => Journey { fleet: "1", sightings: bus("1", each) })
  pair(observed, trips, watching(shifts), Allowance {}).runs.map(filled => {
    if filled is some(run) { "{seen[run.journey]}" } else { "-" }
  })
}

test "a canceled trip doesn't make the buses after it late" {
  expect paired([trip("A0"), trip("A10"), trip("A20")], ["A11", "A21"]) == ["-", "A11", "A21"]
}

test "a bus that's overtaken keeps its trip" {
  expect paired([trip("A0 B20 C40"), trip("A5 B25 C45")], ["A5 B25 C45", "A2 B33 C55"])
    == ["A2 B33 C55", "A5 B25 C45"]
}

test "a slow bus isn't handed to a canceled trip behind it" {
  expect paired([trip("A20 B30 C40"), trip("A30 B40 C50")], ["A23 B45 C67"]) == ["A23 B45 C67", "-"]
}

test "two late buses take their trips in order" {
  expect paired([trip("A0"), trip("A10")], ["A13", "A12"]) == ["A12", "A13"]
}

test "the window includes its ends" {
  expect paired([trip("A10")], [each("A5", "A40")]) != ["-"]
  expect paired([trip("A10")], [each("A4", "A41")]) == ["-"]
}

test "a bus that set out in its window keeps its trip however late it gets" {
  expect paired([trip("A0 B10 C20")], ["A10 B45 C80"]) == ["A10 B45 C80"]
}

test "an extra bus doesn't hide a cancellation hours before" {
  trips = List.filled_by(20, index => trip("A{index * 10}"))
  seen = List.filled_by(19, index => "A{index * 10 + 10}") + ["A195"]
  expect paired(trips, seen.map(each => each[..])) == ["-"] + seen[..19]
}

test "a whole journey beats a stray sighting" {
  expect paired([trip("A0 B10 C20")], ["B10", "A4 B14 C24"]) == ["A4 B14 C24"]
}

test "a bus that wasn't seen on one branch was on the other" {
  trips = [trip("A2 C12"), trip("A0 G10", route: "9")]
  expect paired(trips, ["A2"]) == ["A2", "-"]
  expect paired(trips, ["A2"], shifts: "C0 C60") == ["-", "A2"]
}

test "on a loop, a sighting goes with the nearer call" {
  journey = Journey { fleet: "1", sightings: bus("1", "B21") }
  run = pair([journey], [trip("B0 G10 B20")], watching(""), Allowance {}).runs[0]
  expect run?.passes == [Pass { call: 2, stop: 1, time: 21 * 60, delay: 60 }]
}

// Every way to lay the sightings along the trip's calls from number `from` on.
fn all_layouts(seen: [Sighting], route: Trip, from: Size) -> List<List<Pass>> {
  if seen.is_empty() { return [[]] }
  var layouts = List<List<Pass>>()
  for call in from..route.calls.size {
    if route.calls[call].stop != seen[0].stop { continue }
    delay = seen[0].time - route.calls[call].due
    for rest in all_layouts(seen[1..], route, call + 1) {
      if rest.first() is some(next) and next.delay - delay > 35 * clock.minute { continue }
      first: List<Pass> = [Pass { call, stop: seen[0].stop, time: seen[0].time, delay }]
      layouts.push(first + rest)
    }
  }

  layouts
}

fn wandering(count: Int, longest_hop: Int, edit rng: random.Rng) -> Text {
  var now = 0
  hops = List.filled_by(count, _ => {
    now += 1 + rng.below(longest_hop)
    "{["A", "B", "C"][rng.below(3)]}{now}"
  })

  hops.join(" ")
}

test "on any loops, the fit is the cheapest of all that have a sighting in its window" {
  var rng = random.new(1), fitted = 0
  coverage = watching("A0 A60 B40 B120")
  for _ in 0..3_000 {
    route = trip(wandering(10, longest_hop: 20, edit rng))
    seen = bus("1", wandering(1 + rng.below(5), longest_hop: 60, edit rng))
    layouts = all_layouts(seen, route, 0)
      .filter(passes => passes.any(pass => -5 * clock.minute <= pass.delay <= 30 * clock.minute))
    fit = best_fit(seen, route, coverage, Allowance {})
    expect fit?.cost == layouts.map(passes => cost_of(passes, route, coverage)).min()
    if layouts.size > 1 { fitted += 1 }
  }

  expect fitted >= 500
}
