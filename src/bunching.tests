import ./helpers { visits }

const out = Line { route: "7", direction: "out" }

fn passes(seen: Str, due: Str) -> List<Pass> {
  (times, promised) = (visits(seen), visits(due))
  List.filled_by(times.size, call => {
    (stop, time) = times[call]
    Pass { call, stop, time, delay: time - promised[call].1 }
  })
}

fn partners(first: [Pass], second: [Pass], line: Line = out) -> List<Text?> {
  buses: [Bus?] = [
    Bus { fleet: "1", line: out, passes: first },
    Bus { fleet: "2", line, passes: second },
  ]
  find(buses, 2).map(bunch => bunch?.other)
}

test "both buses are bunched, whichever is in front" {
  expect partners(passes(each("A8", "A10", "A12"), due: "A0"), passes("A10", due: "A10"))
    == ["2", "1"]
  expect partners(passes(each("A7", "A13"), due: "A0"), passes("A10", due: "A10")) == [none, none]
}

test "buses that were due together, or are on different lines, aren't bunched" {
  on_time = passes("A10", due: "A10")
  expect partners(passes("A9", due: "A6"), on_time) == [none, none]
  expect partners(passes("A9", due: "A5"), on_time) == ["2", "1"]

  line = each(Line { ..out, route: "9" }, Line { ..out, direction: "back" })
  expect partners(passes("A9", due: "A0"), on_time, line) == [none, none]
}

test "the place that's reported is where they first met" {
  (first, second) = (passes("C0 B19 A30", due: "C0 B10 A20"), passes("A30", due: "A30"))
  third = passes("B20", due: "B20")
  buses: [Bus?] = [
    Bus { fleet: "2", line: out, passes: second },
    Bus { fleet: "1", line: out, passes: first },
    Bus { fleet: "3", line: out, passes: third },
  ]
  expect find(buses, 2)[1] == Bunch { other: "3", stop: 1, time: 19 * 60 }
}
