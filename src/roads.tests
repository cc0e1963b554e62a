import random
import ./helpers { trip }

test "a hop is backward if its stops are due the other way round, at most 5 minutes apart" {
  var timed = trip("A0 B10 C12 D15")
  expect find_backward_hops([timed]) == Set.of([(2, 1), (3, 1), (3, 2)])
  timed.calls[3].due += 1
  expect find_backward_hops([timed]) == Set.of([(2, 1), (3, 2)])
}

test "it isn't if any trip calls at them in that order, however far apart" {
  expect find_backward_hops([trip("B10 C11"), trip("C500 D520 B560", route: "9")]) == Set()
  expect find_backward_hops([trip("A0 B10 C11 D30 B50")]) == Set()
}

test "a route goes out and back if any of its trips passes a stop twice" {
  timed = [trip("A0 B10"), trip("A0 B10 C20 B30"), trip("A0 B10", "9"), trip("B20 A30", "9")]
  expect find_out_and_back(timed) == Set.of(["7"])
}

test "the backward hops are just those that some two calls give, and no two rule out" {
  var rng = random.new(1), found = 0
  for _ in 0..500 {
    all_trips = List.filled_by(rng.below(4), _ => {
      var calls = List<Text>(), due = rng.below(100)
      for _ in 0..2 + rng.below(5) {
        calls.push("{["A", "B", "C", "D", "E", "F"][rng.below(6)]}{due}")
        due += rng.below(7)
      }

      trip(calls.join(" "))
    })

    var opposite = Set<(StopId, StopId)>(), in_order = Set<(StopId, StopId)>()
    for each in all_trips {
      for at, second in each.calls {
        for first in each.calls[..at] {
          in_order.add((first.stop, second.stop))
          if second.due - first.due <= 300 { opposite.add((second.stop, first.stop)) }
        }
      }
    }

    expect find_backward_hops(all_trips) == opposite.difference(in_order)
    found += opposite.difference(in_order).size
  }

  expect found >= 500
}
