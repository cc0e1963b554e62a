import ./helpers { bus, town, trip, visits, watching }

// This trip is judged throughout. Its windows are 95 to 130, 115 to 150 and 135 to 170.
fn scheduled() -> Trip { trip("A100 B120 C140") }

fn evidence_of(shifts: Str, strays: [Sighting]) -> Evidence {
  Evidence {
    coverage: watching(shifts),
    strays: List.filled_by(town().all.size, stop => strays.filter(stray => stray.stop == stop)),
    allowance: Allowance {},
  }
}

fn unseen(shifts: Str, strays: [Sighting] = []) -> Verdict {
  of_unseen(scheduled(), evidence_of(shifts, strays))
}

fn seen(at: Str, shifts: Str = "", strays: [Sighting] = [], sequel: Sequel? = none) -> Verdict {
  passes = visits(at).map(((stop, time)) => {
    Pass { call: stop, stop, time, delay: time - scheduled().calls[stop].due }
  })

  evidence = evidence_of(shifts, strays)
  shortfall = Shortfall {
    short_start: short_start(scheduled(), passes[0], evidence),
    turn: turn(scheduled(), "1", passes[passes.size - 1], sequel, evidence),
  }

  of_seen(passes, shortfall, late_after: 5)
}

fn next_seen(at: Str, running: Running = :no_trip) -> Sequel {
  Sequel { sighting: bus("1", at)[0], running }
}

test "a trip is missing if one stop was watched for its whole window" {
  expect unseen(each("B115 B150", "B115 B130 B130 B150")) == :missing(scheduled().calls[1])
}

test "a trip isn't missing if its window has a gap, or is pieced together from two stops" {
  shifts =
    each("", "B116 B150", "B115 B149", "B115 B130 B131 B150", "A95 A115 B135 B150", "D0 D999")
  expect unseen(shifts) == :unwatched
}

test "a stray bus at any of its stops could have been the trip" {
  expect unseen("B0 B999", bus(none, each("A93", "A95", "B150", "B152", "C140"))) is :unconfirmed(_)
  expect unseen("B0 B999", bus(none, each("A92", "B153", "D120"))) is :missing(_)
  expect unseen("B0 B999", bus(none, "B120", route: "7")) is :unconfirmed(_)
  expect unseen("B0 B999", bus(none, "B120", route: "9")) is :missing(_)
}

test "punctuality goes by the worst stop" {
  expect seen("A99 B125 C140") == :on_time
  expect seen("A98 B126 C140") == :late
  expect seen("A100 B118 C140") == :early
}

test "a bus turned back if it never reached a later stop that was watched" {
  expect seen("A100 B120", "C135 C170") == :turned_back(:never_reached(scheduled().calls[2]))
  expect seen("A100 B120", each("", "C136 C170", "C135 C169")) == :on_time
}

test "a late bus has to be watched for longer, and an early one sooner" {
  expect seen("B130", "C135 C179") == :late and seen("B130", "C135 C180") is :turned_back(_)
  expect seen("B117", "C133 C170") == :early and seen("B117", "C132 C170") is :turned_back(_)
}

test "a bus that was overlooked, misread or held up didn't turn back" {
  expect seen("A100 C140", "B0 B999") == :on_time
  expect seen("A100", "B0 B999", strays: bus("8", "C141")) == :on_time
  expect seen("A100", "B0 B999", sequel: next_seen("B160")) == :on_time
}

test "a bus turned back if it's seen returning too soon to have finished" {
  expect seen("B120", sequel: next_seen("E137", :same_route(20 * 60)))
    is :turned_back(:came_back(_))
  expect seen("B120", sequel: next_seen("E138", :same_route(20 * 60))) == :on_time
  expect seen("B120", sequel: next_seen("E125")) == :on_time
}

test "a bus started short if an earlier stop was watched for its whole window" {
  expect seen("C140", each("A95 A130", "A95 A110 A110 A130")) == :started_short
  expect seen("C140", each("", "A96 A130", "A95 A129", "A95 A110 A111 A130")) == :on_time
}

test "an earlier stop's window is stretched, but closes by the first sighting" {
  expect seen("C150", "A95 A139") == :late and seen("C150", "A95 A140") == :started_short
  expect seen("C137", "A93 A130") == :early and seen("C137", "A92 A130") == :started_short
  expect seen("C150", "A96 A140") == :late and seen("C137", "A92 A129") == :early
  expect seen("C150", "B115 B149") == :late and seen("C150", "B115 B150") == :started_short
}

test "a short start names the last earlier call that was watched throughout" {
  first = Pass { call: 2, stop: 2, time: 140 * clock.minute, delay: 0 }
  expect short_start(scheduled(), first, evidence_of("A0 A999 B0 B140", []))?.stop == 1
  expect short_start(scheduled(), first, evidence_of("A0 A999 B0 B139", []))?.stop == 0
}

test "a stray at any earlier stop spares a short start, even where the watch was too short" {
  expect seen("C140", "B0 B999", bus(each(none, "8"), each("A93", "A132", "B113", "B142")))
    == :on_time
  expect seen("C140", "B0 B999", bus(none, each("A92", "A133", "B112", "B143", "C139")))
    == :started_short
  expect seen("C140", "B0 B999", bus(none, "B120", route: "7")) == :on_time
  expect seen("C140", "B0 B999", bus(none, "B120", route: "9")) == :started_short
}

test "a turn outranks a short start, and each is spared by itself" {
  shifts = "A0 A999 C0 C999"
  expect seen("B120", shifts) is :turned_back(_)
  expect seen("B120", shifts, bus(none, "A100")) is :turned_back(_)
  expect seen("B120", shifts, bus(none, "C140")) == :started_short
}
