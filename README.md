# Buses That Never Came

`nevercame` chains volunteers' sightings at bus stops into journeys, pairs them with the published timetable, and reports which trips ran late, came bunched, turned back, started short or never ran. It also compares promised and experienced waits by route and hour, and with `--by-stop` shows what each stop lost.

    stet build -o tmp/nevercame
    tmp/nevercame example/timetable example/watches.csv example/sightings.csv

```
TRIPS BY ROUTE
Route  Trips  On time  Early  Late  Turned back  Started short  Missing  Unconfirmed  Unwatched  Also bunched
7         11        7      0     1            1              0        1            0          1             2
12         3        1      0     0            0              0        1            0          1             0

AVERAGE WAIT, IN MINUTES
Route   Hour  Promised  Experienced   Extra  Minutes counted
7      07:00       5.0          8.1     3.1              100
7      08:00       4.8       >= 6.4  >= 1.6              100
12     07:00      15.0         31.0    16.0               60
12     08:00      15.0         18.0     3.0               30
>= means that riders were still waiting when a watch ended.

TRIPS THAT WENT WRONG
Starts            Route  Trip     Bus  Verdict      Details
2027-01-08 07:20  7      7-north  -    missing      due at Market (101) at 07:25, watched from 07:20 to 07:55
2027-01-08 07:40  7      7-north  405  late         14 min late at Hospital (103); bunched with 406 at Market (101) at 07:54
2027-01-08 07:50  7      7-north  406  on time      bunched with 405 at Market (101) at 07:55
2027-01-08 07:55  12     12-east  -    missing      due at Market (101) at 08:00, watched from 07:55 to 08:30
2027-01-08 08:00  7      7-north  407  turned back  last seen at Market (101) at 08:06, never reached Hospital (103)
```

## What it reads
1. **The timetable:** the folder of an unzipped GTFS feed.
2. **The watches:** a CSV file with `date,stop,from,until`, and a row for each spell that somebody watched a stop. Leave breaks out. If the end wasn't written down, leave `until` blank (see "Slips in the notes").
3. **The sightings:** a CSV file with `date,stop,time,fleet`, and a row for every bus that passed. Write `?` for a fleet number that couldn't be read. An optional `route` column is worth filling in where routes share a stop, since otherwise the route is inferred from times and stops.

A stop is a `stop_id` from the feed, a date is `2027-01-08`, and a time is `08:05` or `08:05:30`. A watch that runs past midnight ends at, say, `25:00`. Other columns are ignored. Note a bus that waits at a stop once, as it leaves. At a stop where trips start, don't note buses that finish there. At any other last stop, note them as they arrive.

## Verdicts
A trip's *window* at a stop runs from 5 minutes before it's due (`--max-early`) until 30 minutes after (`--max-late`).

| Verdict | Meaning |
|-|-|
| turned back | The bus never reached a later stop that was watched, or was on its next trip too soon to have finished |
| started short | The bus never came to an earlier stop that was watched. One that also turned stays turned back, and its details give both |
| late | It was more than 5 minutes behind at some stop (`--late-after`) |
| early | It was more than a minute ahead at some stop |
| on time | It was seen, and none of those applies |
| missing | No bus fills the trip, and one of its stops was watched for the whole window |
| unconfirmed | It would be missing, but a bus that isn't accounted for could have been it |
| unwatched | No bus fills the trip, but no stop was watched for the whole window |

A *later stop* is one after the bus's last sighting on the trip. The trip's last stop doesn't count if any trip starts there, so to catch turns, watch the stop before a terminus.

The notes can't always tell a bus that was held up from one that came round again. So when a bus is next seen, after its journey, at a stop farther along the trip, that sighting shows that it didn't turn back only if both of these hold:
- It isn't part of a journey that fills another trip.
- It's at most two hours after this trip was due at that stop. Exactly two hours counts.

Otherwise the usual rules judge the trip: the bus isn't blamed for missing a stop whose watch was too short, or if an unidentified bus in the window could have been it.

The rule can be wrong either way. A bus that was held up for over two hours, or until it fits another trip that's empty, can be called turned back. One that turned, and then passed within the two hours on no trip, is spared.

A trip's *earlier calls* are those before its first sighting, at other stops than that one. Each one's window is stretched by how early or late the bus was at that sighting, but closes no later than that sighting. The trip started short if one of them was watched throughout its window, and the details name the last such call. It's spared if a bus that isn't accounted for, and could be on its route, passed any earlier call in its window or within 2 minutes of it. The details add "after turning back" if the bus's previous journey fills a trip of the same route that's called turned back, and was last seen at most two hours before.

An overlooked bus can look like a short start: if the volunteer at a trip's first watched stop misses it, the notes are just the same. So can a bus whose sighting there is given to another trip, as when a misread number is believed. And so can one that passed unread or unwatched, and then lost so much time that it's taken for a later trip.

A bus isn't spared a short start by its own sighting at the earlier stop on its previous trip. So where both directions share a `stop_id`, a bus that turns at a watched stop can be said never to have come to it on the way back.

**Buses that pass together.** Two buses change trips if they passed a stop at most 5 minutes apart, each could fill the other's trip, and that clears a turn or a short start and leaves neither with one on its new trip. So a real turn or short start is missed if the bus beside it offers an innocent reading, and one of the two may then be called late or early. A false one remains if they passed farther apart, or if it would take more than two such swaps to clear.

**Two late buses.** A trip isn't called missing if the bus on the next trip of its route and direction could fill it, and a bus that fills no trip could fill that next one. They're paired that way. So a real cancellation is missed if an extra bus, or one that was held up, follows the next trip's. The held-up bus can then be called turned back. The rule looks only one trip ahead, so a longer run of buses that are all a headway late can still be a missing trip and an extra bus.

**Routes that go out and back.** Where a trip passes a stop twice, a bus's way back and its next way out can look like one trip. A bus whose sightings for the day all fit trips to the second is taken to have run those trips, unless a bus that isn't so exact has one of them. So a perfect service is on time. But one whose buses are even a minute off can still be read out of step, and called late, turned back or missing. It helps to watch the far end. On 140 timetables that run A-B-C-B-A, with every bus 0 to 3 minutes behind, 31 had a false verdict when only B was watched. None did when C was watched too.

A bus is also *bunched* if it came within 2 minutes (`--bunched-within`) of another on its route and in its direction, when they were due more than twice that far apart.

Waits are averages for riders who turn up at an even rate while a stop is watched. Both figures are for the same riders: those whose bus was due before the watch ended. "Minutes counted" is how long they were arriving for, summed over stops and dates.

Bunching and waits go by the feed's `direction_id`. Of a route's trips that have none, the one with the most stops, or the first in trips.txt on a tie, numbers the stops by its first visit to each. Each of the others goes the opposite way if its stops' numbers fall more often than they rise, and otherwise the same way. So a trip that shares fewer than two stops with that one is taken to go the same way, and one that goes out and back has a single direction throughout.

## What each stop lost
`--by-stop` adds a table after the average waits:

```
BUSES AND WAITS BY STOP
Route  Toward        Stop          Due  Came  Never came  Unknown  Promised  Experienced  Longest
7      Station (A)   Market (B)      2     2           0        0      22.8         22.8     55.0
7      Station (A)   Hospital (C)    2     1           1        0      18.7         32.5     65.0
7      Moor Top (D)  Market (B)      3     2           1        0      22.8      >= 42.8  >= 90.0
7      Moor Top (D)  Hospital (C)    3     1           1        1      22.0      >= 38.0  >= 80.0
```

It counts the calls that riders can board and that were due while their stop was watched. There's a row for each route, direction and stop that has any, pooling dates, and with no rows there's no table. Rows are sorted by route, then by Toward and Stop in the order of stops.txt, then by earliest call.

| Column | Meaning |
|-|-|
| Toward | The commonest last stop over the counted calls of that whole route and direction. The first in stops.txt wins a tie |
| Due | The row's calls |
| Came | Those where the trip's bus was noted |
| Never came | A missing trip's calls, a turned trip's later calls, and the earlier calls of one that started short, even if it also turned. Each counts only if its own window, as that rule stretches it, was watched throughout |
| Unknown | The rest, including skipped middle stops |
| Promised, Experienced | The average waits of the row's riders, in minutes |
| Longest | Their longest experienced wait, as for a rider who came just as a bus left or the watch began |

Experienced and Longest both get `>=` if any of the row's waits was cut off by a watch's end. A row with no riders has `-` for all three waits.

## Slips in the notes
If the notes look doubtful, as when one bus is in two places or a watch has no sightings, the report ends with a list to check.

**A watch with no end.** A watch whose `until` is blank goes from its `from` through the later sightings at its stop on its date, and stops at the first gap of over two hours, to the second. It ends at the last sighting before that gap, and is then an ordinary watch. A sighting can be on any route, and can be unread, a repeat, doubted or in a clash. The date is the one that's written, so `24:20` on the watch's date counts, and `00:20` on the next date doesn't. If there's none before the gap, the watch is left out. Either way it's listed to check:

    the watch at Market (B) has no end, and is taken to end at 09:14
    the watch at Market (B) has no end, and is left out

There's one exception, so that a morning's watch isn't stretched to the evening's buses. A sighting that's in another watch at the stop doesn't count, unless other watches cover all the time from this one's start until then. If several have no end, the latest is ended first.

The end can be wrong either way, so check those that are listed. The time after a volunteer's last bus is lost, along with any bus that never came in it. So is everything from a real gap of over two hours on, and the time until a relief's watch began. And a sighting that's in no other watch counts even if someone else noted it, up to two hours after the volunteer's last. The time between is then taken as watched, and its trips can be called missing.

**A number that may be misread.** After the sightings are paired, one is *doubted* if all of these hold:
- It fills a trip, and no other row within 12 hours has its number.
- A bus on another trip should have passed that stop during a watch, at most 5 minutes before or after it, and wasn't noted there on that trip. It should have passed when due, plus its delay at its previous sighting on the trip, or else at its first.
- It names no route, or that other trip's.

The survey is then judged once more, as if `?` had been written for each doubted number, and no others are doubted. Each is listed to check.

The rule can be wrong either way. A real turn is spared if a bus that's noted only once passed in its place. A misreading is believed if it gives a number that's noted elsewhere within 12 hours, if the real bus gained or lost over 5 minutes or fills no trip, or if it fills a trip only the second time.

**A bus that's noted twice as it waits.** Sightings of a bus at one stop within 2 minutes are a repeat, and count once. Repeats aside, a bus's sighting *clashes* with its next if that's at the same stop, over 2 and at most 10 minutes later. As when a bus is in two places at once, both count as unidentified, and are listed to check. They don't clash if they name different routes, or if the feed's bus trips, on any date, can bring a bus back to that stop in 20 minutes or less. That's so if either of these holds, leaving out arrivals where trips start:
- One trip calls there twice within 20 minutes.
- The shortest time from there to a trip's end, plus the shortest from a trip's start to there, is at most 20 minutes.

This can be wrong either way too. At such a stop, or after a wait of over 10 minutes, a bus that's noted twice can still fill a canceled trip and be called turned back. Elsewhere, a bus that really turned and was back within 10 minutes is spared.

**A slow clock.** Repeats aside, a bus's sighting also clashes with its next if that's at another stop, at most 2 minutes later, and both of these hold of the feed's bus trips, on any date:
- Some trip is due at the two stops in the opposite order, at most 5 minutes apart.
- No trip calls at them in the order noted.

So a clock that's further out, or one at stops that buses pass in both orders, can still make one run fill two trips. And a bus that really turned between two such stops is spared.

## Other limits
The owner has decided that these stay as they are. Each can mislead, often with nothing listed to check.

**In the notes**
- Only a blank or a `?` marks an unread number. Buses that are all written as `-` count as one bus.
- Two ditto marks (`"`) in a column make one cell of the rows between them, and those sightings are lost.

**False or hidden turns**
- A bus that's held up for over 35 minutes between stops can be called on time. If the next trip was canceled, it can be called turned back, and started short on that one.
- A bus that's noted on a diversion, off its route, can be called turned back, and fill a canceled trip.
- A bus that doesn't go on to a stop that's served only on request can be called turned back.
- On a route that goes out and back, a turn can be reported as a late trip and then a short start. A bus that cuts out the far end can be called on time.
- A last stop shows no turns or late arrivals if any trip starts there, even another route's on another day.
- If other trips in the survey are given more running time, even on another day, a turn and the bus's next trip can both become unconfirmed.

**False missing or late trips**
- A bus that's more than 5 minutes early can leave its trip missing, even at its last stop, or at one whose time was estimated.
- A watch's first bus, if it's early, can be called late for the trip before, and its own trip missing.
- A late short trip can be taken for a canceled long one, and reported as a missing trip and a turn.
- A service that promises only a headway is judged as if it had exact times, so it can be called late.
- On the night when the clocks go forward, a trip can be missing in the hour that didn't exist.
- A frequencies.txt that's a link to nowhere is taken as no file, and its buses fill no trip.

**Directions**
- On a route that goes out and back, buses that go opposite ways can be called bunched, and their riders' waits are pooled.
- With no `direction_id`, both sides of a street can be shown as going toward the same end.

## Exit codes
The exit code is 0 for a report, 1 for a mistake in a file, 2 for a wrong option or a file that can't be read, and 3 if the output couldn't be written.

## What's proved, and what's tested
The proofs start from the sightings, watches and trips as they were read, and end at the findings and totals that the report is written from. Most of the claims are on `findings.of`, in the terms of src/rules.stet. These gaps apply throughout:
- **A verdict can keep every rule below and still be wrong.** Cutting a bus's sightings into journeys, and choosing each journey's trip, are only tested. That includes the rules on buses that pass together, two late buses and routes that go out and back. So one real run can fill two trips, and a trip that ran can be called turned back or missing. The limits above say when.
- "Watched" means that a watch is listed for that time, even one whose end was worked out.
- A doubted number is read as `?`.
- Nothing rules out a crash.

**Watches with no end**
- Each is either given one end or left out. The end is the time of a sighting at its stop, on its date and after its start.
- It never runs across more than two hours without a sighting at its stop.
- It doesn't stop, and isn't left out, while another such sighting follows within two hours, unless another watch at the stop has started by then. Which sightings count from then on is only tested.
- It isn't stretched over a break by a sighting that's in a watch with a written end, or that comes once a later watch with no end has started on the same date. Any other sighting is taken as its own volunteer's, and can stretch it by up to two hours when nobody was there.
- These are proved for one stop's rows. Passing the rows in, using the ends as ordinary watches and listing them to check are only tested.

**Trips and buses**
- One journey fills at most one trip. A trip is listed at most once, and always if it was due during a watch. It's filled by one bus, which was noted at its stops in order.
- A bus is done with one trip before it's seen on another, so no sighting fills two trips, and no bus is reported in two places at the same time.
- If two sightings of a bus in a row are both on trips, it had time to get from one to the other, with 2 minutes' grace. The least time between two stops is only tested, and is zero if either has no position.

**Buses that aren't accounted for**
- No sighting is lost. Each one, or the one that it repeats, is on a trip or counts as a bus that isn't accounted for.
- A bus counts that way only if its sighting clashes or is on no trip. Which sightings are too far apart to believe is only tested.
- A sighting that's doubted or clashes fills no trip, and counts as a bus with no number at its stop, just as an unread one does. That the report lists it is only tested.
- A number is doubted only if no other row within 12 hours has it. The rest of the rule for doubting is only tested, against a model that takes one row at a time.
- Given one bus's sightings, without repeats, each clashes with the next if that's at the same stop, over 2 and at most 10 minutes later, unless they name different routes or a bus can soon be back there. It also clashes with a next that's at most 2 minutes later, at a stop that's the wrong way round. Finding both kinds of stop, and passing them and the sightings to this rule, is only tested.
- A trip is called missing only if every sighting at its stops in the window was given to some trip, or was noted on another route. The same goes for the earlier calls of a bus that started short, and the later stops of one that turned back. There, the bus's own sightings over two hours after it was due don't count.

**Verdicts**
- A trip is called missing exactly when no bus fills it, some volunteer was at one of its stops for every second of the window, and no bus that isn't accounted for could have been it.
- "Never reached" needs a later stop that was watched for every second of its window, stretched by how late or early the bus was, and from no sooner than it was last seen.
- "On its next trip" needs the same bus on a later trip of the same route, in under half of the timetable's time. A trip isn't called turned back if it was given a sighting at its end.
- A bus that never came to a fully watched later stop is called turned back, unless it has one of these two excuses. With either, it's never called turned back.
  - It's next seen farther along, on no trip and at most two hours after it was due there. A sighting that clashes counts here as unidentified.
  - A bus that isn't accounted for, and could be on its route, passed a later stop in the window or within 2 minutes of it. Its own sighting after the two hours isn't such a bus.
- A trip has a short start exactly when an earlier call was watched for every second of its stretched window, and no bus that isn't accounted for could have been it at any earlier call. The call that's named is the last that was so watched. The trip is then called started short, unless it turned back. Which turn it followed is only tested.
- Any other bus that fills a trip is late, early or on time as the table says, going only by its sightings on that trip. So a bus that's held up for so long that its next sighting fills no trip can be called on time. Passing this verdict on to the findings, and the options to these rules, is only tested.

**Waits**
- Every wait that's counted, promised or experienced, lies wholly in time that was watched at the stop where its bus was due, and no rider is counted twice.
- The totals for each route and hour are exactly the sums of its waits.
- That every rider is counted, that a wait ends with the first bus that will do, the averages, the longest wait and the `>=` mark are only tested, against a count of each rider.

**The table by stop**
- Every call that riders can board, and that was due while its stop was watched, counts exactly once: in its own route, direction and stop's row, as came, never came or unknown. No other call counts.
- A call came exactly when its bus was noted there on that trip. Any other never came exactly when it's one of those that the column lists, and was watched for every second of its window. The rule above on buses that aren't accounted for holds at each such call.
- A route's rows by stop and by hour add up to exactly the same riders, promised waiting time and experienced waiting time. That each rider is in the right row, Toward and the order of the rows are only tested.

The rest is only tested: reading the files, choosing each date's trips, working out directions, bunching, and the report's counts and wording. The matching is compared with trying every possibility. The verdicts and waits are compared with simulated services whose truth is known, where buses set out up to 45 minutes late, numbers go unread and watches have gaps. Where a bus is nearly a headway late, or more, it can be taken for the next trip, so a trip that ran can be called missing (see NOTES.md).

Routes that go out and back, circles and buses that change route are simulated only with buses that are exactly on time. Short trips and stops that both directions share are also simulated with buses that are a few minutes behind, on days when every trip ran. Where one bus's two trips look like a single run along a route, the program looks for the place to cut its journey, and can miss it if other trips are due within minutes.

The largest service has a million stop times and 300,000 sightings, and takes about a second with or without `--by-stop`, or two if any number is doubted. As many sightings on routes that go out and back take two to four seconds. The program hasn't been tried on a real operator's feed.
