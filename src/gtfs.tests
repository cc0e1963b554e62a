import random

const friday = 20_826  // 2027-01-08

fn sheet_of(name: Str, text: Str) -> Sheet { Sheet { name, text } }

// Trips t and u run on that Friday alone, and so does a tram.
fn files_with(stop_times: Str) -> Files {
  header = "trip_id,stop_sequence,stop_id,arrival_time,departure_time"
  Files {
    stops: sheet_of("stops.txt", "stop_id\nA\nB\nC\nD"),
    routes: sheet_of("routes.txt", "route_id,route_short_name,route_type\nr,7,3\nrails,T,0"),
    trips: sheet_of("trips.txt", "route_id,service_id,trip_id\nr,s,t\nr,s,u\nrails,s,tram"),
    stop_times: sheet_of("stop_times.txt", "{header}\n{stop_times}"),
    calendar_dates: sheet_of("calendar_dates.txt", "service_id,date,exception_type\ns,20270108,1"),
  }
}

fn listed(files: Files, day: Int = friday, surveyed: [StopId] = [0, 1, 2, 3]) -> Text {
  feed = parse(files) catch e { return e.message() }
  feed.trips_on(Set.of([day]), Set.of(surveyed), Allowance {})
    .map(trip => {
      calls = trip.calls.map(call => "{feed.stops.all[call.stop].name} {clock.time_text(call.due)}")
      "{trip.line.route} {trip.id}: {calls.join(", ")}"
    })
    .join("; ")
}

test "stops are put in sequence, and those with no time are spaced evenly" {
  files = files_with("t,40,D,8:30,8:40\nt,1,A,7:55,8:00\nt,5,B,,\nt,6,C,,")
  expect listed(files) == "7 t: A 08:00, B 08:10, C 08:20, D 08:30"
  expect listed(files, surveyed: [2]) == "7 t: C 08:20"
  expect listed(files, day: friday + each(-1, 1)) == ""
}

test "trams and trips that are booked on demand are left out" {
  expect listed(files_with("tram,1,A,8:00,\ntram,2,B,8:10,\nt,1,A,,\nt,2,,,")) == ""
}

test "a trip is listed on each day that its windows reach" {
  files = files_with("t,1,A,0:02,\nt,2,B,0:10,\nu,1,A,24:20,\nu,2,B,24:30,")
  expect listed(files, day: friday - 1) == "7 t: A 00:02, B 00:10"
  expect listed(files, day: friday + 1) == "7 u: A 00:20, B 00:30"
}

test "an arrival isn't expected at a stop where trips start" {
  expect listed(files_with("t,1,A,8:00,\nt,2,B,8:10,\nu,1,B,8:15,\nu,2,C,8:25,"))
    == "7 t: A 08:00; 7 u: B 08:15, C 08:25"
}

test "a tour that starts and ends at its only stop is due there when it leaves" {
  expect listed(files_with("t,1,A,8:00,\nt,2,A,8:40,")) == "7 t: A 08:00"
}

test "a backward hop goes by arrivals too, even where trips start, but not by trams" {
  expect parse(files_with("tram,1,A,8:00,\ntram,2,B,8:01,")).movements.backward_hops == Set()

  one_way = "t,1,A,8:00,\nt,2,B,8:01,\nu,1,B,9:00,\nu,2,"
  expect parse(files_with("{one_way}C,9:30,")).movements.backward_hops == Set.of([(1, 0)])
  expect parse(files_with("{one_way}A,9:30,")).movements.backward_hops == Set()
}

test "a quick return counts on any date, but not by tram or to an arrival that isn't expected" {
  expect parse(files_with("tram,1,A,8:00,\ntram,2,B,8:05,")).movements.quick_returns == Set()
  out_and_back = "t,1,A,8:00,\nt,2,B,8:20,\nt,3,C,8:30,\nu,1,C,9:00,\nu,2,B,9:10,\nu,3,A,9:30,"
  files = Files { ..files_with(out_and_back), calendar_dates: none }
  expect parse(files).movements.quick_returns == Set.of([1])

  // One trip ends at B and the other starts there, so a bus is noted there only once.
  end_to_end = "t,1,A,8:00,\nt,2,B,8:30,\nu,1,B,8:30,\nu,2,C,9:00,"
  expect parse(files_with(end_to_end)).movements.quick_returns == Set()
}

test "frequencies repeat a trip" {
  text = "trip_id,start_time,end_time,headway_secs\nt,8:00,8:20,600\nt,8:20,8:21,900"
  files = Files { ..files_with("t,1,A,0:00,\nt,2,B,0:07,"), frequencies: sheet_of("f", text) }
  expect listed(files, surveyed: [1]) == "7 t: B 08:07; 7 t: B 08:17; 7 t: B 08:27"
}

test "a damaged feed is refused" {
  expect listed(files_with("t,1,A,8:00,\nt,2,B,7:59,"))
    == "stop_times.txt: the times of trip t go backward"
  expect listed(files_with("t,1,A,8:00,\nt,2,B,,\nt,3,C,{each("7:59", "8:11")},8:10\nt,4,D,8:20,"))
    == "stop_times.txt: the times of trip t go backward"
  expect listed(files_with("t,1,A,8:00,\nt,2,B,,"))
    == "stop_times.txt: trip t has no time at its last stop"
  expect listed(files_with("x,1,A,8:00,"))
    == `stop_times.txt, line 2: trip_id is "x", which isn't in trips.txt`
  expect listed(files_with("t,1,Z,8:00,"))
    == `stop_times.txt, line 2: stop_id is "Z", which isn't a stop_id in the timetable`
}

test "an id that's listed twice, a headway of 0 and an untimed start are refused" {
  files = files_with("t,1,A,8:00,\nt,2,B,8:10,")
  expect listed(Files { ..files, routes: sheet_of("r", "route_id,route_type\nr,3\nr,3") })
    == "r, line 3: route r is listed twice"
  expect listed(Files {
    ..files,
    trips: sheet_of("t", "route_id,service_id,trip_id\nr,s,t\nr,s,t"),
  }) == "t, line 3: trip t is listed twice"

  frequencies = sheet_of("f", "trip_id,start_time,end_time,headway_secs\nt,8:00,9:00,0")
  expect listed(Files { ..files, frequencies })
    == `f, line 2: headway_secs is "0", which isn't above 0`
  expect listed(files_with("t,1,A,,\nt,2,B,8:10,"))
    == "stop_times.txt: trip t has no time at its first stop"
}

fn repeating(rows: Str) -> Files {
  frequencies = sheet_of("f", "trip_id,start_time,end_time,headway_secs\n{rows}")
  Files { ..files_with("t,1,A,0:00,\nt,2,B,0:07,"), frequencies }
}

test "a period of frequencies that doesn't end after it starts is refused" {
  expect listed(repeating("t,23:00,{each("23:00", "1:00")},600"))
    == "f, line 2: the period has to end after it starts (1 a.m. the next day is 25:00)"
}

test "a period of frequencies that's listed twice is refused" {
  expect listed(repeating("t,8:00,9:00,1800\nt,8:00,9:00,1800"))
    == "f, line 3: the period overlaps another of trip t"
}

test "a tram's periods don't matter" {
  expect listed(repeating("tram,9:00,8:00,600"), surveyed: [1]) == "7 t: B 00:07"
}

type Hour = Int where 0 <= it <= 23
type Headway = Int where 10 <= it <= 90
type Periods = List<(Hour, Hour, Headway)> where 1 <= it.size <= 4

test "a trip is promised once on each headway of its periods, unless they can't all be kept" (
  periods: Periods,
) {
  rows = periods.map(((from, until, headway)) => "t,{from}:00,{until}:00,{headway * 60}")
  answer = listed(repeating(rows.join("\n")), surveyed: [0])

  var departures = List<Text>(), can_be_kept = periods.all(((from, until, _)) => from < until)
  for minute in 0..24 * 60 {
    running = periods.filter(((from, until, _)) => from * 60 <= minute < until * 60)
    if running.size > 1 { can_be_kept = false }
    if running.any(((from, _, headway)) => (minute - from * 60) % headway == 0) {
      departures.push("7 t: A {clock.time_text(minute * 60)}")
    }
  }

  expect if can_be_kept { answer == departures.join("; ") } else { answer.starts_with("f, line ") }
}

test "a stop with no time isn't pushed back by a wait at the next stop" {
  expect listed(files_with("t,1,A,8:00,8:00\nt,2,B,,\nt,3,C,8:10,8:30\nt,4,D,8:40,8:40"))
    == "7 t: A 08:00, B 08:05, C 08:30, D 08:40"
}

type Wait = Int where 0 <= it <= 20
type Timed = one_row(Wait) | two_rows(Wait)  // Two rows are an arrival and a departure.
type Halt = untimed | timed(Timed)

// The bus takes five minutes from each stop to the next, and goes round them as often as needed.
test "a bus that keeps a steady pace is due just when it leaves each stop, or reaches its last" (
  at_start: Timed,
  on_the_way: List<Halt>,
  at_end: Timed,
) {
  var halts: List<Halt> = [:timed(at_start)]
  halts.extend(on_the_way.first_items(20))
  halts.push(:timed(at_end))

  var rows = List<Text>(), calls = List<Text>(), now = 8 * clock.hour
  for index, halt in halts {
    stop = if index == 0 { "A" } else { ["B", "C", "D"][index % 3] }
    arrives = clock.time_text(now)
    if halt is :timed(:one_row(wait) | :two_rows(wait)) { now += wait * clock.minute }
    leaves = clock.time_text(now)
    match halt {
      :untimed => rows.push("t,{rows.size},{stop},,")
      :timed(:one_row(_)) => rows.push("t,{rows.size},{stop},{arrives},{leaves}")
      :timed(:two_rows(_)) => for time in [arrives, leaves] {
        rows.push("t,{rows.size},{stop},{time},{time}")
      }
    }

    calls.push("{stop} {if index == halts.size - 1 { arrives } else { leaves }}")
    now += 5 * clock.minute
  }

  expect listed(files_with(rows.join("\n"))) == "7 t: {calls.join(", ")}"
}

// Two routes share a street of four stops. On each, one trip runs its whole length, and the others
// call at any two or more of the stops. Each may go either way, and come anywhere in trips.txt.
test "with no direction_id, trips are on one line just if they go the same way on the same route" {
  var rng = random.new(1)
  for _ in 0..300 {
    var ways = List<(Text, Bool)>(), trip_rows = List<Text>(), stop_times = List<Text>()
    for id in 0..8 {
      (route, is_outward) = (["r", "q"][id % 2], rng.chance(0.5))
      var calls: List<Text> = ["A", "B", "C", "D"]
      for _ in 0..if id < 2 { 0 } else { rng.below(3) } { _ = calls.remove(rng.below(calls.size)) }
      if not is_outward { calls.reverse() }
      ways.push((route, is_outward))
      trip_rows.push("{route},s,{id}")
      for at, stop in calls { stop_times.push("{id},{at},{stop},8:{at}0,") }
    }

    rng.shuffle(edit trip_rows)
    feed = parse(Files {
      ..files_with(stop_times.join("\n")),
      routes: sheet_of("routes.txt", "route_id,route_type\nr,3\nq,3"),
      trips: sheet_of("trips.txt", "route_id,service_id,trip_id\n{trip_rows.join("\n")}"),
    })

    by_id = feed.trips_on(Set.of([friday]), Set.of([0, 1, 2, 3]), Allowance {})
      .sorted_by(trip => trip.id[..])
    expect by_id.size == ways.size
    for i, first in by_id {
      for j, second in by_id { expect (first.line == second.line) == (ways[i] == ways[j]) }
    }
  }
}
