import random
import ./clock
import ./helpers { bus, findings_of, surveyed, trip, trip_to_terminus, watching }

fn verdicts_on(
  scheduled: [Trip],
  shifts: Str,
  sightings: List<Sighting>,
  allowance: Allowance = Allowance {},
) -> List<Verdict> {
  observed = surveyed(shifts, sightings)
  findings_of(observed, scheduled, Standards { allowance }).trips.map(finding => finding.verdict)
}

test "a trip that wasn't seen is left out unless it was due during a watch" {
  scheduled = [trip("A0"), trip("A50"), trip("A70"), trip("A115"), trip("A125")]
  expect verdicts_on(scheduled, "A60 A120", bus("1", "A62")) is [:late, :missing(_), :unwatched]
}

test "a bus in two places at once fills neither trip, and neither is called missing" {
  scheduled = [trip("A10 B20"), trip("D10 E20", direction: "back")]
  expect verdicts_on(scheduled, "A0 A60 D0 D60", bus("1", "A10 D10"))
    is [:unconfirmed(_), :unconfirmed(_)]
}

test "a bus in three places at once fills no trip either" {
  scheduled = [trip("A10 B20"), trip("D10 E20", route: "8"), trip("F10 G20", route: "9")]
  expect verdicts_on(scheduled, "A0 A60 D0 D60 F0 F60 G0 G60", bus("1", "A10 D10 F10"))
    is [:unconfirmed(_), :unconfirmed(_), :unconfirmed(_)]
}

test "a misread number at the last stop doesn't turn a bus back" {
  (scheduled, shifts) = ([trip("A10 B20 C30")], "C0 C99")
  expect verdicts_on(scheduled, shifts, bus("1", "A10 B20")) is [:turned_back(_)]
  expect verdicts_on(scheduled, shifts, bus("1", "A10 B20") + bus("7", "C30")) == [:on_time]
}

test "a bus that's soon back the other way turned, but another bus says nothing about it" {
  scheduled = [trip("A0 B10 C40"), trip("D0 E30 F40", direction: "back")]
  expect verdicts_on(scheduled, "", bus("1", "A0 B10 E30 F40"))
    is [:turned_back(:came_back(_)), :on_time]
  expect verdicts_on(scheduled, "", bus("1", "A0 B10") + bus("2", "E30")) == [:on_time, :on_time]
}

test "a bus that was seen at the end of its trip didn't turn, however soon it joins the next" {
  var scheduled = [trip("A0 B10 C20"), trip("D0 E30 F40", direction: "back")]
  expect verdicts_on(scheduled, "", bus("1", "A0 B10 C20 E30 F40")) == [:on_time, :on_time]
  scheduled[0].ends += 1
  expect verdicts_on(scheduled, "", bus("1", "A0 B10 C20 E30 F40")) is [:turned_back(_), :on_time]
}

test "a stray that one volunteer noted inside a window and another outside stops a missing verdict" {
  expect verdicts_on([trip("A20")], "A0 A60", bus("1", "A14 A15")) is [:unconfirmed(_)]
}

test "a turned bus isn't cleared by its later trip on another route" {
  scheduled = [trip("B10 C20"), trip("D60 C70", route: "9")]
  expect verdicts_on(scheduled, "C0 C99", bus("1", "B10 C70")) is [:turned_back(_), :on_time]
}

test "the two hours run to the second, from when the trip was due, however late the bus was" {
  var sightings = bus("1", "B{each(1426, 1430, 1450)} C1560")
  (scheduled, shifts) = ([trip("B1430 C1440")], "C1400 C1600")
  expect verdicts_on(scheduled, shifts, sightings) is [:early | :on_time | :late]
  sightings[1].time += 1
  expect verdicts_on(scheduled, shifts, sightings) is [:turned_back(_)]
}

test "where a trip has two calls ahead at one stop, the two hours run from the later" {
  (scheduled, shifts) = ([trip("A0 B10 C20 B30")], "C0 C99")
  expect verdicts_on(scheduled, shifts, bus("1", "A0 B150")) == [:on_time]
  expect verdicts_on(scheduled, shifts, bus("1", "A0 B151")) is [:turned_back(_)]
}

test "a bus that passes a stop twice is on time if only its second visit was watched" {
  expect verdicts_on([trip("A0 B10 C20 B30 D40")], "A0 A60 B25 B99", bus("1", "A0 B30"))
    == [:on_time]
}

test "a short trip and its return aren't taken for a trip along the whole route" {
  scheduled = [
    trip_to_terminus("A0 B10 C20"),
    trip("A10 B20 C30 D40"),
    trip("C25 F35", direction: "back"),
  ]
  expect verdicts_on(scheduled, "B0 B99 C0 C99", bus("1", "B10 C25") + bus("2", "B20 C30"))
    == [:on_time, :on_time, :on_time]
}

test "a bus on its second lap isn't late on its first, when the volunteer has moved on a stop" {
  scheduled = [trip("A0 B10 C20 A30"), trip("A30 B40 C50 A60")]
  expect verdicts_on(scheduled, "B5 B15 C35 C99", bus("1", "B10 C50")) == [:on_time, :on_time]
}

test "a bus can be on its next trip too soon in the same direction" {
  scheduled = [trip("A0 B10 C120"), trip("A50 B60 C170")]
  expect verdicts_on(scheduled, "", bus("1", "A0 B60")) is [:turned_back(:came_back(_)), :on_time]
  expect verdicts_on(scheduled, "", bus("1", "A0 B60") + bus(none, "B10")) == [:on_time, :on_time]
}

// The trip's window at C lasts until 200. The bus's journey ends at B, since it's next seen at G.
fn verdicts_in_wide_window(later: List<Sighting>) -> List<Verdict> {
  verdicts_on([trip("B10 C20")], "C0 C300", bus("1", "B10 G30") + later, Allowance { late: 180 })
}

test "a wide window doesn't let a bus's own sighting clear it after two hours" {
  expect verdicts_in_wide_window(bus("1", "C140")) == [:on_time]
  expect verdicts_in_wide_window(bus("1", "C141")) is [:turned_back(_)]
}

test "an unread, misread or clashing number anywhere in a wide window spares a bus" {
  expect verdicts_in_wide_window(each(bus(none, "C141"), bus("7", "C141"), bus("1", "C141 D141")))
    == [:on_time]
}

// The notes are the same as for one canceled trip and one extra bus, and the owner chose this
// reading.
test "when every bus is over a headway late, the first trip is missing and the last bus is left over" {
  scheduled = [trip("A10"), trip("A20"), trip("A30"), trip("A40")]
  sightings = bus("1", "A22") + bus("2", "A32") + bus("3", "A42") + bus("4", "A52")
  found = findings_of(surveyed("A0 A99", sightings), scheduled)
  expect found.trips.map(finding => finding.verdict) is [:missing(_), :on_time, :on_time, :on_time]
  expect found.unpaired.map(journey => journey.fleet) == ["4"]
}

test "a slow bus that's taken for the next trip isn't spared by a note before that trip's window" {
  (scheduled, shifts) = ([trip("A20 B30"), trip("A30 B40")], "A0 A99 B0 B99")
  expect verdicts_on(scheduled, shifts, bus(none, "A20") + bus("1", "B45"))
    is [:unconfirmed(_), :started_short]
}

test "a short start isn't spared by the bus's own sighting on its previous trip" {
  scheduled = [trip("B10 C20 D30"), trip("D35 C45 B55", direction: "back")]
  expect verdicts_on(scheduled, "B0 B99 C0 C99", bus("1", "B10 C45 B55"))
    is [:turned_back(:came_back(_)), :started_short]
}

// Each is the minute when the turned trip starts. B and C are watched throughout.
fn turns_before(scheduled: [Trip], sightings: List<Sighting>) -> List<Int?> {
  found = findings_of(surveyed("B0 B999 C0 C999", sightings), scheduled)
  found.trips.map(finding => finding.turn_before.map(starts => starts / clock.minute))
}

test "a short start follows a turn by the same bus, on the same route, on its last journey" {
  (out, back) = (trip("A5 B15 C25"), trip("C70 E80", direction: "back"))
  expect turns_before([out, back], bus("1", "B15 E80")) == [none, 5]
  expect turns_before([back, out], bus("1", "B15 E80")) == [5, none]
  expect turns_before([out, back], bus("1", "B15 F40 G40 E80")) == [none, 5]  // F and G clash.
  expect turns_before([out, back], bus("1", each("B15 C25 E80", "B15 G40 E80"))) == [none, none]
  expect turns_before([out, back], bus("1", "B15") + bus("2", "E80")) == [none, none]
  expect turns_before([out, trip("C70 E80", route: "9")], bus("1", "B15 E80")) == [none, none]
}

test "the two hours after a turn run to the second, from the last sighting to the first" {
  scheduled = [trip("A5 B15 C25"), trip("C125 E135 F145", direction: "back")]
  var sightings = bus("1", "A5 B15 E135 F145")
  expect turns_before(scheduled, sightings) == [none, 5]
  sightings[2].time += 1
  expect turns_before(scheduled, sightings) == [none, none]
}

type History = runs | crawls | turns | canceled

// Buses are due every ten minutes, and each sets out up to three minutes late. One that crawls
// loses 24 minutes on the way, so it's overtaken twice.
test "what really happened is recovered from a full watch" (histories: List<History>, seed: u32) {
  var rng = random.new(seed), scheduled = List<Trip>(), sightings = List<Sighting>()
  for index, history in histories {
    due = 10 + index * 10
    scheduled.push(trip("A{due} B{due + 10} C{due + 20}"))
    start = due + rng.below(4)
    seen: Text = match history {
      :runs => "A{start} B{start + 10} C{start + 20}"
      :crawls => "A{start} B{start + 22} C{start + 44}"
      :turns => "A{start} B{start + 10}"
      :canceled => ""
    }

    sightings += bus("{index}", seen)
  }

  rng.shuffle(edit sightings)
  given = verdicts_on(scheduled, "A0 A99999 B0 B99999 C0 C99999", sightings)
  expect given.size == histories.size
  for index, history in histories {
    expect match history {
      :runs => given[index] is :on_time
      :crawls => given[index] is :late
      :turns => given[index] is :turned_back(_)
      :canceled => given[index] is :missing(_)
    }
  }
}

// Buses are due every ten minutes, and any may be canceled. The others set out up to three minutes
// late, lose up to five more between stops, and all finish. One number is misread, at any stop.
test "a misread number never fills a trip or turns a bus back, whichever trips are canceled" {
  var rng = random.new(5), unconfirmed = 0
  for _ in 0..1_000 {
    var scheduled = List<Trip>(), sightings = List<Sighting>(), fleets = List<Text?>()
    for due in 10..70 by 10 {
      scheduled.push(trip("A{due} B{due + 10} C{due + 20}"))
      fleet: Text? = if rng.chance(0.3) { none } else { "{due}" }
      fleets.push(fleet)
      if fleet is none { continue }
      at_a = due + rng.below(4)
      at_b = at_a + 10 + rng.below(6)
      sightings += bus(fleet, "A{at_a} B{at_b} C{at_b + 10 + rng.below(6)}")
    }

    if sightings.is_empty() { continue }
    slip = rng.below(sightings.size)
    sightings[slip].fleet = "407"
    observed = surveyed("A0 A200 B0 B200 C0 C200", sightings)
    found = findings_of(observed, scheduled).trips
    expect not found.any(finding => finding.verdict is :turned_back(_))
    expect Set.of(found.filter_map(finding => finding.fleet))
      == Set.of(fleets.filter_map(fleet => fleet))
    unconfirmed += found.count(finding => finding.verdict is :unconfirmed(_))
  }

  expect unconfirmed >= 200
}

// Buses are due every ten minutes, and any may be canceled. The others all finish. Each may wait
// for 3 to 10 minutes at one stop, where it's noted as it arrives and again as it leaves.
test "a bus that's noted twice as it waits fills one trip, and isn't called turned back" {
  var rng = random.new(6), waited = 0
  for _ in 0..1_000 {
    var scheduled = List<Trip>(), sightings = List<Sighting>(), fleets = List<Text>()
    for due in 20..80 by 10 {
      scheduled.push(trip("A{due} B{due + 15} C{due + 30} D{due + 45}"))
      if rng.chance(0.3) { continue }
      fleets.push("{due}")
      leaves = due + rng.below(4)
      seen = bus("{due}", "A{leaves} B{leaves + 15} C{leaves + 30}")
      sightings += seen
      if rng.chance(0.5) { continue }
      waited += 1
      halt = seen[rng.below(3)]
      sightings.push(Sighting { ..halt, time: halt.time - (3 + rng.below(8)) * clock.minute })
    }

    observed = surveyed("A0 A200 B0 B200 C0 C200", sightings)
    found = findings_of(observed, scheduled).trips
    expect not found.any(finding => finding.verdict is :turned_back(_))
    expect found.filter_map(finding => finding.fleet) == fleets
  }

  expect waited >= 1_000
}

// Buses are due every 15 minutes, and any may be canceled. The others all finish. B and C are close
// together, and any volunteer's clock may be up to 2 minutes slow.
test "however the clocks differ, a run fills at most one trip, and no bus is blamed for it" {
  var rng = random.new(7), set_aside = 0
  for _ in 0..1_000 {
    var scheduled = List<Trip>(), sightings = List<Sighting>()
    (hop, slow_by) = (rng.between(1, 5), List.filled_by(4, _ => rng.between(0, 120)))
    for due in 20..110 by 15 {
      scheduled.push(trip("A{due} B{due + 10} C{due + 10 + hop} D{due + 25}"))
      if rng.chance(0.3) { continue }
      at = due + rng.below(3)
      at_c = at + 10 + rng.between(1, hop)
      for seen in bus("{due}", "A{at} B{at + 10} C{at_c} D{at + 25}") {
        sightings.push(Sighting { ..seen, time: seen.time - slow_by[seen.stop] })
      }
    }

    observed = surveyed("A0 A200 B0 B200 C0 C200 D0 D200", sightings)
    found = findings_of(observed, scheduled)
    expect not found.trips.any(finding => finding.verdict is :turned_back(_) | :started_short)
    fleets = found.trips.filter_map(finding => finding.fleet)
    expect Set.of(fleets).size == fleets.size
    set_aside += found.clashes.size
  }

  expect set_aside >= 200
}

// The route wanders among four stops, and each has volunteers who come and go.
test "a punctual bus is on time at each stop, whatever its route and whenever it's watched" {
  var rng = random.new(4), seen_trips = 0
  for _ in 0..2_000 {
    var calls = List<Text>(), due = 0
    for _ in 0..2 + rng.below(8) {
      due += 3 + rng.below(10)
      calls.push("{stop_names[rng.below(4)]}{due}")
    }

    coverage = watching(some_shifts(edit rng))
    sightings = bus("1", calls.join(" ")).filter(seen => coverage[seen.stop].has(seen.time))
    if sightings.is_empty() { continue }
    seen_trips += 1
    found = findings_of(Survey { coverage, sightings }, [trip(calls.join(" "))]).trips
    expect found.map(finding => finding.verdict) == [:on_time]
    expect found[0].passes.map(pass => pass.delay) == List.filled(sightings.size, 0)
  }

  expect seen_trips >= 500
}

type Duty = runs | turns | turns_and_retires | joins_at_end | is_held_up | ends_unread

// Two buses take turns at six trips a day, on two routes that share a street. Only one direction is
// watched, so a bus is next seen on that street again, after 110 minutes or on the next day.
test "what really happened is recovered when the same buses come round again" (
  duties: List<Duty>,
  seed: u32,
) {
  var rng = random.new(seed), scheduled = List<Trip>(), sightings = List<Sighting>()
  var fleets = [0, 1]
  for index, duty in duties {
    due = index / 6 * 24 * 60 + 480 + index % 6 * 55
    route = if rng.chance(0.7) { "7" } else { "9" }
    scheduled.push(trip("A{due} B{due + 10} C{due + 20}", route))
    start = due + rng.below(4)

    // A bus that's held up, or on its way to the depot, passes C between two trips' windows.
    seen: Text = match duty {
      :runs => "A{start} B{start + 10} C{start + 20}"
      :turns | :ends_unread => "A{start} B{start + 10}"
      :turns_and_retires => "A{start} B{start + 10} C{start + 170}"
      :joins_at_end => "C{start + 20}"
      :is_held_up => "A{start} B{start + 10} C{start + 60 + 55 * rng.below(2)}"
    }

    sightings += bus("{fleets[index % 2]}", seen)
    if duty is :ends_unread { sightings += bus(none, "C{start + 20}") }
    if duty is :turns_and_retires | :is_held_up { fleets[index % 2] += 2 }  // A spare takes over.
  }

  rng.shuffle(edit sightings)
  given = verdicts_on(scheduled, "A0 A9999999 B0 B9999999 C0 C9999999", sightings)
  expect given.size == duties.size
  for index, duty in duties {
    expect match duty {
      :turns | :turns_and_retires => given[index] is :turned_back(:never_reached(_))
      :joins_at_end => given[index] is :started_short
      :runs | :is_held_up | :ends_unread => given[index] is :on_time
    }
  }
}

const stop_names = ["A", "B", "C", "D", "E"]

fn some_shifts(edit rng: random.Rng) -> Text {
  shifts = List.filled_by(rng.below(8), _ => {
    (stop, from) = (stop_names[rng.below(5)], rng.below(90))
    "{stop}{from} {stop}{from + 1 + rng.below(60)}"
  })

  shifts.join(" ")
}

// A few buses are noted anywhere at any time, by volunteers who come and go.
fn few_buses_anywhere(edit rng: random.Rng) -> Survey {
  shifts = some_shifts(edit rng)
  var sightings = List<Sighting>()
  for _ in 0..rng.below(25) {
    fleet: Text? = if rng.chance(0.05) { none } else { "{rng.below(4)}" }
    route: Str? = if rng.chance(0.8) { none } else if rng.chance(0.5) { "7" } else { "9" }
    sightings += bus(fleet, "{stop_names[rng.below(5)]}{rng.below(100)}", route)
  }

  surveyed(shifts, sightings)
}

fn both_ways_and_a_loop() -> List<Trip> {
  var scheduled = List<Trip>()
  for due in 0..90 by 15 {
    scheduled.push(trip("A{due} B{due + 8} C{due + 16}"))
    scheduled.push(trip("C{due} D{due + 8} E{due + 16}", direction: "back"))
    scheduled.push(trip("B{due + 3} D{due + 9} B{due + 15}", route: "9"))
  }

  scheduled
}

test "however muddled the notes, no bus is on two trips at once" {
  var rng = random.new(1)
  for _ in 0..500 {
    observed = few_buses_anywhere(edit rng)
    filled =
      findings_of(observed, both_ways_and_a_loop()).trips.filter(each => each.fleet is not none)
    for index, finding in filled {
      expect every pass in finding.passes {
        observed.sightings.any(
          seen => (seen.fleet, seen.stop, seen.time) == (finding.fleet, pass.stop, pass.time)
        )
      }

      for other in filled[..index] {
        if other.fleet != finding.fleet { continue }
        expect finding.passes.all(a => other.passes.all(b => a.time < b.time))
          or finding.passes.all(a => other.passes.all(b => a.time > b.time))
      }
    }
  }
}

test "however muddled the notes, each bus in a missing trip's window is on another trip" {
  var rng = random.new(2), missing = 0
  for _ in 0..500 {
    observed = few_buses_anywhere(edit rng)
    found = findings_of(observed, both_ways_and_a_loop()).trips
    for finding in found {
      if finding.verdict is not :missing(_) { continue }
      missing += 1
      for seen in observed.sightings {
        is_in_window = finding.trip.calls.any(call => {
          call.stop == seen.stop and -5 * clock.minute <= seen.time - call.due <= 30 * clock.minute
        })

        if not is_in_window or not seen.could_be_on(finding.trip.line.route) { continue }

        is_noted_on_another_route = observed.sightings.any(other => {
          other.fleet is not none
            and (other.fleet, other.stop) == (seen.fleet, seen.stop)
            and (other.time - seen.time).abs() <= 2 * clock.minute
            and not other.could_be_on(finding.trip.line.route)
        })

        if is_noted_on_another_route { continue }

        // A repeat of a sighting is up to two minutes after it.
        expect found.any(
          other => other.fleet == seen.fleet and other.passes.any(pass => {
            pass.stop == seen.stop and 0 <= seen.time - pass.time <= 2 * clock.minute
          })
        )
      }
    }
  }

  expect missing > 100
}

test "the order of the rows doesn't matter" {
  var rng = random.new(3)
  for _ in 0..500 {
    var observed = few_buses_anywhere(edit rng)
    before = findings_of(observed, both_ways_and_a_loop()).trips
    rng.shuffle(edit observed.sightings)
    expect findings_of(observed, both_ways_and_a_loop()).trips == before
  }
}
