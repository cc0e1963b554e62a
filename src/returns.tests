import random
import ./helpers { trip }

test "a trip that calls twice within 20 minutes brings a bus back" {
  expect quick([trip("A0 B30 C40 B50 D80")]) == Set.of([1])
  expect quick([trip("A0 B30 C40 B51 D80")]) == Set()
}

test "so does the end of one trip and the start of another, on any route" {
  expect quick([trip("A0 B30 C38"), trip("D500 B512 E560", route: "9")]) == Set.of([1])
  expect quick([trip("A0 B30 C38"), trip("D500 B513 E560", route: "9")]) == Set()
}

test "a stop has a quick return just if some two calls there allow one" {
  var rng = random.new(1), with_return = 0
  for _ in 0..500 {
    all_trips = List.filled_by(rng.below(4), _ => {
      var calls = List<Text>(), due = rng.below(100)
      for _ in 0..2 + rng.below(6) {
        calls.push("{["A", "B", "C", "D"][rng.below(4)]}{due}")
        due += rng.below(25)
      }

      trip(calls.join(" "))
    })

    var expected = Set<StopId>()
    for i, first in all_trips {
      for j, second in all_trips {
        for m, leaves in first.calls {
          for n, back in second.calls {
            is_loop = i == j and m < n and back.due - leaves.due <= 1_200
            is_turnaround = (first.ends - leaves.due) + (back.due - second.starts) <= 1_200
            if leaves.stop == back.stop and (is_loop or is_turnaround) { expected.add(back.stop) }
          }
        }
      }
    }

    expect quick(all_trips) == expected
    with_return += expected.size
  }

  expect 400 <= with_return <= 1_200
}
