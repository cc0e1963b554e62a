#!/usr/bin/env python3
"""Runs $PROGRAM on a city's feed and four weeks of sightings, where the truth is known.

The feed has over a million stop times. Twenty of its routes are watched all day at three stops in
each direction, with no route noted. Each bus runs back and forth, and loses time as it goes.
"""
import collections
import os
import random
import subprocess

ROUTES, WATCHED_ROUTES, STOPS, DAYS = 150, 20, 40, 28
WATCHED_STOPS = (3, 18, 33)
STOPS_SERVED = {"ran": (3, 18, 33), "turned back": (3, 18), "started short": (18, 33)}
STARTS = range(6 * 60, 22 * 60, 10)
MINUTES_PER_LEG = 60  # the running time and the layover


def clock(minutes):
    return f"{minutes // 60:02}:{minutes % 60:02}:00"


def write(path, header, rows):
    with open(path, "w") as file:
        file.write(header + "\n")
        file.writelines(",".join(map(str, row)) + "\n" for row in rows)


def run(watches_file):
    command = [os.environ["PROGRAM"], "--by-stop", "feed", watches_file, "sightings.csv"]
    return subprocess.run(command, check=True, capture_output=True, text=True).stdout


lines = [(route, way) for route in range(ROUTES) for way in (0, 1)]
os.mkdir("feed")
write("feed/routes.txt", "route_id,route_type", ((route, 3) for route in range(ROUTES)))
write("feed/stops.txt", "stop_id,stop_lat,stop_lon", (
    (f"{route}-{way}-{stop}", 50 + 0.003 * (STOPS - 1 - stop if way else stop), route / 100)
    for route, way in lines for stop in range(STOPS)))
write("feed/calendar_dates.txt", "service_id,date,exception_type",
      (("daily", 20270201 + day, 1) for day in range(DAYS)))
write("feed/trips.txt", "route_id,service_id,trip_id,direction_id", (
    (route, "daily", f"{route}-{way}-{start}", way) for route, way in lines for start in STARTS))
write("feed/stop_times.txt", "trip_id,departure_time,stop_id,stop_sequence", (
    (f"{route}-{way}-{start}", clock(start + stop), f"{route}-{way}-{stop}", stop)
    for route, way in lines for start in STARTS for stop in range(STOPS)))

rng = random.Random(1)
watches, sightings, truth = [], [], {}
came = collections.Counter()
for day in range(DAYS):
    date = f"2027-02-{day + 1:02}"
    for route, way in lines[:2 * WATCHED_ROUTES]:
        watches += [(date, f"{route}-{way}-{stop}", "05:30", "23:30") for stop in WATCHED_STOPS]
        for start in STARTS:
            trip = (date, f"{route}-{way}-{start}")
            fate = rng.choices(["ran", "turned back", "started short", "missing"], [85, 5, 5, 5])[0]
            if fate == "missing":
                truth[trip] = fate
                continue

            fleet = f"{route + 1}-{(start + way * MINUTES_PER_LEG) % (2 * MINUTES_PER_LEG)}"
            delay = rng.randrange(4)
            for index, stop in enumerate(STOPS_SERVED[fate]):
                came[f"{route}-{way}-{stop}"] += 1
                delay += rng.choice([0, 0, 1, 2, 8]) if index else 0
                sightings.append((date, f"{route}-{way}-{stop}", clock(start + stop + delay), fleet))

            if fate != "ran" or delay > 5:
                truth[trip] = "late" if fate == "ran" else fate

rng.shuffle(sightings)
write("watches.csv", "date,stop,from,until", watches)
write("sightings.csv", "date,stop,time,fleet", sightings)

report = run("watches.csv")
assert "TO CHECK" not in report, report.split("TO CHECK")[1][:1000]

reported = {}
for row in report.split("TRIPS THAT WENT WRONG\n")[1].splitlines()[1:]:
    starts, _, trip, _, verdict, *_ = (cell.strip() for cell in row.split("  ") if cell)
    if verdict != "on time":
        reported[(starts.split()[0], trip)] = verdict

wrong = set(reported.items()) ^ set(truth.items())
assert not wrong, sorted(wrong)[:10]

# Every window was watched throughout, so no call is unknown.
table = report.split("BUSES AND WAITS BY STOP\n")[1].split("\n\n")[0]
due = DAYS * len(STARTS)
expected = [[route, f"{route}-{way}-{STOPS - 1}", stop, due, came[stop], due - came[stop], 0]
            for route, way in lines[:2 * WATCHED_ROUTES]
            for stop in (f"{route}-{way}-{number}" for number in WATCHED_STOPS)]
counted = [row.split()[:7] for row in table.splitlines()[1:]]
assert counted == [list(map(str, row)) for row in expected], table[:1000]

# With every end blank, the report is as if each stop's last sighting of the day had been written.
last = {(date, stop): time for date, stop, time, _ in sorted(sightings)}
write("blank.csv", "date,stop,from,until", ((*watch[:3], "") for watch in watches))
write("filled.csv", "date,stop,from,until", ((*watch[:3], last[watch[:2]]) for watch in watches))
findings, to_check = run("blank.csv").split("\nSIGHTINGS AND WATCHES TO CHECK\n")
assert findings == run("filled.csv")
assert to_check.splitlines()[1:] == sorted(
    f"{date} {start}  the watch at {stop} has no end, and is taken to end at {last[date, stop][:5]}"
    for date, stop, start, _ in watches), to_check[:1000]

print(f"{len(sightings)} sightings: {dict(collections.Counter(reported.values()))}")
