import random
import ./helpers { trip }

fn quick(all_trips: [Trip]) -> Set<StopId> { find_quick_returns(all_trips, termini: Set()) }

test "a trip that calls twice within 20 minutes brings a bus back" {
  expect quick([trip("A0 B30 C40 B50 D80")]) == Set.of([1])
  expect quick([trip("A0 B30 C40 B51 D80")]) == Set()
}

test "so does the end of one trip and the start of another, on any route" {
  expect quick([trip("A0 B30 C38"), trip("D500 B512 E560", route: "9")]) == Set.of([1])
  expect quick([trip("A0 B30 C38"), trip("D500 B513 E560", route: "9")]) == Set()
}

test "a stop has a quick return just if some two calls there allow one" {
  var rng = random.new(1), with_return = 0
  for _ in 0..500 {
    all_trips = List.filled_by(rng.below(4), _ => {
      var calls = List<Text>(), due = rng.below(100)
      for _ in 0..2 + rng.below(6) {
        calls.push("{["A", "B", "C", "D"][rng.below(4)]}{due}")
        due += rng.below(25)
      }

      trip(calls.join(" "))
    })

    var expected = Set<StopId>()
    for i, first in all_trips {
      for j, second in all_trips {
        for m, leaves in first.calls {
          for n, back in second.calls {
            is_loop = i == j and m < n and back.due - leaves.due <= 1_200
            is_turnaround = (first.ends - leaves.due) + (back.due - second.starts) <= 1_200
            if leaves.stop == back.stop and (is_loop or is_turnaround) { expected.add(back.stop) }
          }
        }
      }
    }

    expect quick(all_trips) == expected
    with_return += expected.size
  }

  expect 400 <= with_return <= 1_200
}

test "a hop is backward if its stops are due the other way round, at most 5 minutes apart" {
  var timed = trip("A0 B10 C12 D15")
  expect find_backward_hops([timed]) == Set.of([(2, 1), (3, 1), (3, 2)])
  timed.calls[3].due += 1
  expect find_backward_hops([timed]) == Set.of([(2, 1), (3, 2)])
}

test "it isn't if any trip calls at them in that order, however far apart" {
  expect find_backward_hops([trip("B10 C11"), trip("C500 D520 B560", route: "9")]) == Set()
  expect find_backward_hops([trip("A0 B10 C11 D30 B50")]) == Set()
}

test "the backward hops are just those that some two calls give, and no two rule out" {
  var rng = random.new(1), found = 0
  for _ in 0..500 {
    all_trips = List.filled_by(rng.below(4), _ => {
      var calls = List<Text>(), due = rng.below(100)
      for _ in 0..2 + rng.below(5) {
        calls.push("{["A", "B", "C", "D", "E", "F"][rng.below(6)]}{due}")
        due += rng.below(7)
      }

      trip(calls.join(" "))
    })

    var opposite = Set<(StopId, StopId)>(), in_order = Set<(StopId, StopId)>()
    for each in all_trips {
      for at, second in each.calls {
        for first in each.calls[..at] {
          in_order.add((first.stop, second.stop))
          if second.due - first.due <= 300 { opposite.add((second.stop, first.stop)) }
        }
      }
    }

    expect find_backward_hops(all_trips) == opposite.difference(in_order)
    found += opposite.difference(in_order).size
  }

  expect found >= 500
}

test "a route goes out and back if any of its trips passes a stop twice" {
  timed = [trip("A0 B10"), trip("A0 B10 C20 B30"), trip("A0 B10", "9"), trip("B20 A30", "9")]
  expect find_out_and_back(timed, termini: Set()) == Set.of(["7"])
}

test "a circle doesn't go out and back, since its arrival isn't expected" {
  expect find_out_and_back([trip("A0 B10 C20 A30")], termini: Set.of([0])) == Set()
}
