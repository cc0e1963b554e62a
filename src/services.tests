// Simulates a badly run service, and volunteers who take breaks, and compares the findings with
// what really happened. Times are in minutes, and nothing here uses the program's own rules.
import random { Rng }
import ./by_stop
import ./clock { Span, minute }
import ./coverage { Coverage }
import ./findings { Findings }
import ./helpers { findings_of, town }
import ./stops { StopId }
import ./survey { Sighting, Survey }
import ./trips { Call, Line, Trip }
import ./verdicts { Verdict }
import ./waits

// `came` is none if the trip was canceled, or the bus joined it farther on or turned before.
data Visit { stop: StopId, due: Int, came: Int?, is_legible: Bool }

// Each trip has its own bus, whose fleet number is the trip's position.
data Working { line: Line, visits: List<Visit> }

data Shift { stop: StopId, from: Int, until: Int }
data Service { workings: List<Working>, shifts: List<Shift> }

// Half of the buses set out anywhere from 5 minutes early to 45 late, and any may lose up to 15
// more between stops.
fn working(line: Line, route_stops: [StopId], starts: Int, edit rng: Rng) -> Working {
  reached = if rng.chance(0.6) { route_stops.size } else { rng.below(route_stops.size) }
  joined = if rng.chance(0.8) { 0 } else { rng.below(route_stops.size) }
  var delay = if rng.chance(0.5) { rng.below(51) - 5 } else { rng.below(6) - 2 }
  var visits = List<Visit>()
  for index, stop in route_stops {
    due = starts + 10 * index
    came: Int? = if joined <= index < reached { due + delay } else { none }
    visits.push(Visit { stop, due, came, is_legible: rng.chance(0.9) })
    if rng.chance(0.4) { delay += rng.below(16) }
  }

  Working { line, visits }
}

// A relief comes early, on the dot, a minute late or after a long break.
fn rota(minutes: Int, edit rng: Rng) -> List<Shift> {
  var shifts = List<Shift>()
  for stop in 0..6 {
    var from = rng.below(30)
    while from < minutes {
      until = from + 10 + rng.below(80)
      shifts.push(Shift { stop, from, until })
      from = until + [-5, 0, 1, rng.below(90)][rng.below(4)]
    }
  }

  rng.shuffle(edit shifts)
  shifts
}

fn one_line(trip_count: Size, headway: Int, edit rng: Rng) -> Service {
  line = Line { route: "7", direction: "out" }
  workings =
    List.filled_by(trip_count, index => working(line, [0, 1, 2], 20 + index * headway, edit rng))
  Service { workings, shifts: rota(trip_count * headway + 120, edit rng) }
}

fn Service.scheduled(self) -> List<Trip> {
  @workings.map(each => {
    calls = each.visits.map(visit => Call { stop: visit.stop, due: visit.due * minute })
    (first, last) = (calls[0], calls[calls.size - 1])
    Trip {
      id: "",
      line: each.line,
      origin: first.stop,
      starts: first.due,
      destination: last.stop,
      ends: last.due,
      calls,
    }
  })
}

// Every volunteer who's there notes the bus, and nobody else does.
fn Service.findings(self) -> Findings {
  var sightings = List<Sighting>()
  for shift in @shifts {
    for number, each in @workings {
      for visit in each.visits {
        came = visit.came else continue
        if visit.stop != shift.stop or came < shift.from or came > shift.until { continue }
        fleet: Text? = if visit.is_legible { "{number}" } else { none }
        sightings.push(Sighting {
          row: 0,
          stop: visit.stop,
          time: came * minute,
          fleet,
          route: each.line.route,
        })
      }
    }
  }

  watched = List.filled_by(town().all.size, stop => {
    at_stop = @shifts.filter(shift => shift.stop == stop)
    Coverage(at_stop.map(shift => Span { from: shift.from * minute, until: shift.until * minute }))
  })

  findings_of(Survey { coverage: watched, sightings }, @scheduled())
}

// The first minute from `from` on when nobody is at the stop.
fn Service.next_break(self, stop: StopId, from: Int) -> Int {
  var now = from
  while @shifts.first_where(each => each.stop == stop and each.from <= now < each.until)
      is some(shift) {
    now = shift.until
  }

  now
}

fn Service.is_attended(self, stop: StopId, at: Int) -> Bool {
  @shifts.any(shift => shift.stop == stop and shift.from <= at <= shift.until)
}

// Returns none unless a volunteer saw the bus.
fn Service.noted_delay(self, visit: Visit) -> Int? {
  came = try visit.came
  if @is_attended(visit.stop, came) { came - visit.due } else { none }
}

// In these two, `least` and `most` are delays.
fn Service.watched_any(self, visits: [Visit], least: Int, most: Int) -> Bool {
  visits.any(visit => @next_break(visit.stop, visit.due + least) >= visit.due + most)
}

fn Service.noted_any(self, visits: [Visit], least: Int, most: Int) -> Bool {
  visits.any(visit => @noted_delay(visit) is some(delay) and least <= delay <= most)
}

type Outcome =
  | on_time
  | early
  | late
  | turned_back
  | started_short
  | missing
  | unconfirmed
  | unwatched
  | left_out

table outcome(verdict: Verdict) -> Outcome {
  :on_time        => :on_time
  :early          => :early
  :late           => :late
  :turned_back(_) => :turned_back
  :started_short  => :started_short
  :missing(_)     => :missing
  :unconfirmed(_) => :unconfirmed
  :unwatched      => :unwatched
}

// The bus was first identified where it was due at `first_due`.
fn Service.shows_short_start(self, visits: [Visit], first_due: Int, first_delay: Int) -> Bool {
  var was_awaited = false
  for visit in visits.filter(each => each.due < first_due) {
    least = min(first_delay, 0) - 5
    most = min(max(first_delay, 0) + 30, first_due + first_delay - visit.due)
    if @noted_any([visit], least - 2, most + 2) { return false }
    if @watched_any([visit], least, most) { was_awaited = true }
  }

  was_awaited
}

// What README.md says of a trip, when no other trip's bus can be taken for its own.
fn Service.fair_outcome(self, visits: [Visit]) -> Outcome {
  identified = visits.filter(visit => visit.is_legible and @noted_delay(visit) is not none)
  if not @noted_any(identified, -5, 30) {
    if not visits.any(visit => @is_attended(visit.stop, visit.due)) { return :left_out }
    if not @watched_any(visits, -5, 30) { return :unwatched }
    return if @noted_any(visits, -7, 32) { :unconfirmed } else { :missing }
  }

  delays = identified.filter_map(visit => @noted_delay(visit))
  (last_due, last_delay) = (identified[identified.size - 1].due, delays[delays.size - 1])
  var was_awaited = false, was_noted = false
  for visit in visits.filter(each => each.due > last_due) {
    // Nobody has to be watching for a bus before it has left the stop where it was last seen.
    least = max(min(last_delay, 0) - 5, last_due + last_delay - visit.due)
    most = max(last_delay, 0) + 30
    if @watched_any([visit], least, most) { was_awaited = true }
    if @noted_any([visit], least - 2, most + 2) { was_noted = true }
  }

  if was_awaited and not was_noted { return :turned_back }
  if @shows_short_start(visits, identified[0].due, delays[0]) { return :started_short }
  if delays.any(delay => delay > 5) { return :late }
  if delays.any(delay => delay < -1) { :early } else { :on_time }
}

test "on a sparse service, each trip gets the verdict that its own bus and the watches call for" {
  var rng = random.new(1), counts = Map<Outcome, Int>()
  for _ in 0..2_000 {
    service = one_line(5, headway: 150, edit rng)
    found = service.findings().trips
    for position, each in service.workings {
      finding = found.first_where(listed => listed.position == position)
      given = if finding is some(listed) { outcome(listed.verdict) } else { Outcome.left_out }
      expect given == service.fair_outcome(each.visits)
      counts.increment(given)
    }
  }

  expect every kind in Outcome.all { (counts.get(kind) else 0) >= 20 }
}

test "on a sparse service, a call came or never came only if that's what really happened" {
  var rng = random.new(6), counts = Map<by_stop.Fate, Int>()
  for _ in 0..1_000 {
    service = one_line(5, headway: 150, edit rng)
    found = service.findings()
    for finding in found.trips {
      for index, visit in service.workings[finding.position].visits {
        fate = by_stop.fate_of(index, finding, found.evidence)
        was_identified = visit.is_legible and service.noted_delay(visit) is not none
        expect (fate is :came) == (was_identified and finding.fleet is not none)

        // A bus that's later than its window allows is given up on.
        if fate is :never_came and visit.came is some(came) { expect came - visit.due > 30 }
        counts.increment(fate)
      }
    }
  }

  expect every fate in by_stop.Fate.all { (counts.get(fate) else 0) >= 1_000 }
}

// Buses here are up to seven headways behind, so the notes can't show which trip each was on.
test "on a frequent service, no bus is blamed for a turn that it didn't make, or overlooked" {
  var rng = random.new(2), turned = 0, short = 0, missing = 0, swapped = 0
  for _ in 0..200 {
    service = one_line(20, headway: 10, edit rng)
    found = service.findings().trips
    for number, each in service.workings {
      filled = found.filter(finding => finding.fleet == "{number}")
      expect filled.size <= 1
      finding = filled.first() else continue
      if finding.position != number { swapped += 1 }

      identified =
        each.visits.filter(visit => visit.is_legible and service.noted_delay(visit) is not none)
      expect finding.passes.map(pass => pass.time / minute)
        == identified.filter_map(visit => visit.came)
      if finding.verdict is :turned_back(turn) {
        turned += 1
        expect turn is :never_reached(call) and each.visits[call.stop].came is none
      }

      // A bus can have come only if it's taken for a later trip, and passed before that one's
      // window.
      if finding.short_start is some(call) {
        short += 1
        came = each.visits[call.stop].came else continue
        opens = call.due + min(finding.passes[0].delay, 0) - 5 * minute
        expect finding.position > number and came * minute < opens
      }
    }

    // Every bus that really passed in a missing trip's window, seen or not, fills another trip.
    for finding in found {
      :missing(call) = finding.verdict else continue
      missing += 1
      for number, each in service.workings {
        if each.visits[call.stop].came is some(came) and -5 <= came - call.due / minute <= 30 {
          expect found.any(other => other.fleet == "{number}")
        }
      }
    }
  }

  expect turned >= 50 and short >= 50 and missing >= 50 and swapped >= 500
}

test "no bus is left over while a trip whose window it was in is empty" {
  var rng = random.new(3), left_over = 0
  for _ in 0..200 {
    service = one_line(20, headway: 10, edit rng)
    (found, scheduled) = (service.findings(), service.scheduled())
    for journey in found.unpaired {
      left_over += 1
      for position, trip in scheduled {
        if journey.sightings.any(
          seen => -5 <= (seen.time - trip.calls[seen.stop].due) / minute <= 30
        ) {
          expect found.trips.any(
            finding => finding.position == position and finding.fleet is not none
          )
        }
      }
    }
  }

  expect left_over >= 50
}

fn is_in_window(stop: StopId, time: clock.Time, trip: Trip) -> Bool {
  -5 * minute <= time - trip.calls[stop].due <= 30 * minute
}

test "no trip is missing that the next trip's bus could fill, if a spare bus could fill the next" {
  var rng = random.new(7), near_misses = 0
  for _ in 0..1_000 {
    service = one_line(10, headway: rng.between(10, 35), edit rng)
    found = service.findings()
    for finding in found.trips {
      if finding.verdict is not :missing(_) { continue }
      next = found.trips.first_where(each => each.position == finding.position + 1) else continue
      could_move_up = next.passes.any(pass => is_in_window(pass.stop, pass.time, finding.trip))
      has_spare = found.unpaired.any(journey => {
        journey.sightings.any(seen => is_in_window(seen.stop, seen.time, next.trip))
      })

      expect not (could_move_up and has_spare)
      if could_move_up or has_spare { near_misses += 1 }
    }
  }

  expect near_misses >= 100
}

// Two routes share a stop, and one has a second direction. They run in the same hours on two dates.
fn three_lines(edit rng: Rng) -> Service {
  lines: List<(Line, List<StopId>)> = [
    (Line { route: "7", direction: "out" }, [0, 1, 2]),
    (Line { route: "7", direction: "back" }, [3, 4]),
    (Line { route: "9", direction: "out" }, [5, 1]),
  ]

  var service = Service { workings: [], shifts: [] }
  for midnight in [0, 24 * 60] {
    for (line, route_stops) in lines {
      for starts in 20..180 by 20 {
        service.workings.push(
          working(line, route_stops, midnight + starts + rng.below(9), edit rng)
        )
      }
    }

    for shift in rota(200, edit rng) {
      service.shifts.push(Shift {
        ..shift,
        from: midnight + shift.from,
        until: midnight + shift.until,
      })
    }
  }

  service
}

// The sums of the waits are in half minutes, and the longest is in whole ones.
data Tally {
  riders: Int = 0,
  promised: Int = 0,
  experienced: Int = 0,
  longest: Int = 0,
  is_lower_bound: Bool = false,
}

// One rider turns up for each line at each stop, in the middle of each minute that's watched.
// `row_of` is given a rider's line, stop and hour.
fn Service.tallies<K: Key + Copy + Owned>(
  self,
  row_of: fn(Line, StopId, Int) -> K,
) -> Map<K, Tally> {
  var by_queue = Map<(Line, StopId), List<Visit>>()
  for each in @workings {
    for visit in each.visits {
      by_queue.get_or_insert((each.line, visit.stop), []).push(visit)
    }
  }

  var tallies = Map<K, Tally>()
  for (line, stop), visits in by_queue {
    for now in 0..2 * 24 * 60 {
      watch_ends = @next_break(stop, now)
      if watch_ends == now { continue }
      due = visits.map(visit => visit.due).filter(at => now < at <= watch_ends).min() else continue
      came = visits.filter_map(visit => visit.came).filter(at => now < at <= watch_ends).min()
      edit tally = tallies.get_or_insert(row_of(line, stop, now / 60 % 24), Tally {})
      tally.riders += 1
      tally.promised += 2 * (due - now) - 1
      tally.experienced += 2 * ((came else watch_ends) - now) - 1
      tally.longest = max(tally.longest, (came else watch_ends) - now)
      if came is none { tally.is_lower_bound = true }
    }
  }

  tallies
}

fn average(half_minutes: Int, riders: Int) -> Text {
  tenths = (10 * half_minutes + riders) / (2 * riders)
  "{tenths / 10}.{tenths % 10}"
}

fn expect_same_waits(totals: waits.Totals, tally: Tally) {
  expect totals.riders == tally.riders * minute
  expect "{totals.promised()}" == average(tally.promised, tally.riders)
  expect "{totals.experienced()}" == average(tally.experienced, tally.riders)
  expect "{totals.longest()}" == "{tally.longest}.0"
  expect totals.is_lower_bound == tally.is_lower_bound
}

test "each route and hour has the waits that riders really had while somebody was watching" {
  var rng = random.new(4), exact = 0, cut_short = 0
  for _ in 0..40 {
    service = three_lines(edit rng)
    rows = waits.by_route_and_hour(service.scheduled(), service.findings())
    tallies = service.tallies((line, _, hour) => (copy line.route, hour))
    expect rows.map(row => (row.route, row.hour)) == tallies.keys().sorted()
    for row in rows {
      tally = tallies.get((row.route, row.hour)) else panic("the keys were just compared")
      expect_same_waits(row.totals, tally)
      if tally.is_lower_bound { cut_short += 1 } else { exact += 1 }
    }
  }

  expect exact >= 20 and cut_short >= 20
}

test "each line and stop has the waits that riders really had while somebody was watching" {
  var rng = random.new(5)
  for _ in 0..40 {
    service = three_lines(edit rng)
    rows = waits.by_line_and_stop(service.scheduled(), service.findings())
      .filter(row => row.totals.riders > 0)
    tallies = service.tallies((line, stop, _) => (copy line, stop))
    expect rows.map(row => (row.line, row.stop)) == tallies.keys()
    for index, tally in tallies.values() { expect_same_waits(rows[index].totals, tally) }
  }
}
