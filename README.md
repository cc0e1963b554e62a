# Buses That Never Came

`nevercame` is a command for a riders' association that wants to know which buses really ran. Volunteers stand at a few stops, and note the time and fleet number of each bus that passes. The program chains their sightings into journeys, and pairs those with the trips in the published timetable. It reports which trips ran late, came bunched, turned back, started short or never ran, and how much longer riders waited than they were promised.

## Running it
The program needs a timetable, a list of watches and a list of sightings. The folder example/ has all three.

The timetable is the folder of an unzipped GTFS feed, which is the form that most operators publish.

The watches say when somebody was at each stop. This is example/watches.csv:

```
date,stop,from,until,volunteer
2027-01-08,101,07:00,08:00,Ann
2027-01-08,101,08:00,08:50,Bo
2027-01-08,103,07:20,09:00,Cy
```

The sightings have a row for every bus that passed. These are some of the rows in example/sightings.csv:

```
date,stop,time,fleet,route
2027-01-08,101,07:05,401,7
2027-01-08,101,07:16,402,7
2027-01-08,101,08:06,407,7
2027-01-08,101,08:33,?,12
2027-01-08,103,07:26,401,
2027-01-08,103,07:37,402,
```

Build the program and run it from the top of this project:

    stet build -o tmp/nevercame
    tmp/nevercame example/timetable example/watches.csv example/sightings.csv

It prints this report:

```
TRIPS BY ROUTE
Route  Trips  On time  Early  Late  Turned back  Started short  Missing  Unconfirmed  Unwatched  Also bunched
7         11        7      0     1            1              0        1            0          1             2
12         3        1      0     0            0              0        1            0          1             0

AVERAGE WAIT, IN MINUTES
Route   Hour  Promised  Experienced   Extra  Minutes counted
7      07:00       5.0          8.1     3.1              100
7      08:00       4.8       >= 6.4  >= 1.6              100
12     07:00      15.0         31.0    16.0               60
12     08:00      15.0         18.0     3.0               30
>= means that riders were still waiting when a watch ended.

TRIPS THAT WENT WRONG
Starts            Route  Trip     Bus  Verdict      Details
2027-01-08 07:20  7      7-north  -    missing      due at Market (101) at 07:25, watched from 07:20 to 07:55
2027-01-08 07:40  7      7-north  405  late         14 min late at Hospital (103); bunched with 406 at Market (101) at 07:54
2027-01-08 07:50  7      7-north  406  on time      bunched with 405 at Market (101) at 07:55
2027-01-08 07:55  12     12-east  -    missing      due at Market (101) at 08:00, watched from 07:55 to 08:30
2027-01-08 08:00  7      7-north  407  turned back  last seen at Market (101) at 08:06, never reached Hospital (103)
```

Bus 407 passed the Market, and never reached the Hospital while Cy was watching there, so it turned back. No bus came for the 07:20 trip while Ann was watching, so that trip is missing.

## Writing the notes
- A stop is a `stop_id` from the feed, a date is written `2027-01-08`, and a time is written `08:05` or `08:05:30`. Other columns, such as the volunteer's name, are ignored.
- Give each spell of watching its own row, and leave breaks out. A watch that runs past midnight ends at, say, `25:00`. If the end wasn't written down, leave `until` blank.
- Write `?` for a fleet number that couldn't be read.
- The `route` column is optional. Fill it in where routes share a stop, since otherwise the route is inferred from times and stops.
- Note a bus that waits at a stop once, as it leaves. At a stop where trips start, don't note buses that finish there. At any other last stop, note them as they arrive.
- Note the seconds if two watched stops are under a minute apart.

To catch buses that turn back, watch the stop before a terminus, and not the terminus itself.

On a route that goes out and back, watch the far end too. On 140 timetables that run A-B-C-B-A, with every bus 0 to 3 minutes behind, 31 had a false verdict when only B was watched. None did when the far end was watched too.

## Reading the report
A trip *calls* at each of its stops. A call's *window* runs from 5 minutes before the bus is due until 30 minutes after. A journey *fills* the trip that it's paired with. A bus *isn't accounted for* if its number isn't known or its journey fills no trip.

| Verdict | Meaning |
|-|-|
| on time | The bus was seen, and none of the next four applies. |
| early | It was more than a minute ahead at some stop. |
| late | It was more than 5 minutes behind at some stop. |
| started short | It never came to an earlier stop that was watched. |
| turned back | It never reached a later stop that was watched, or it was on its next trip too soon to have finished. |
| missing | No bus fills the trip, and one of its stops was watched for the whole window. |
| unconfirmed | The trip would be missing, but a bus that isn't accounted for could have been it. |
| unwatched | No bus fills the trip, but no stop was watched for the whole window. |

If several apply to a bus, it gets the lowest in the table. One that started short and also turned has both in its details. A bus is also *bunched* if it came within 2 minutes of another on its route and in its direction, when they were due more than twice that far apart.

The waits are averages for riders who turn up at an even rate while a stop is watched. The promised and experienced figures are for the same riders: those whose bus was due before the watch ended. "Minutes counted" is how long they were arriving for, summed over stops and dates.

If the notes seem to have slips, as when one bus is in two places or a watch has no sightings, the report ends with a list to check. A verdict can be wrong with nothing listed, so read [Limits](#limits) before you publish one.

| Option | What it does |
|-|-|
| `--max-early MINUTES` | It sets how long before a bus is due its window opens, in place of 5. |
| `--max-late MINUTES` | It sets how long after a bus is due its window closes, in place of 30. |
| `--late-after MINUTES` | It sets how far behind a bus may be before it's late, in place of 5. |
| `--bunched-within MINUTES` | It sets how close two buses are if they're bunched, in place of 2. |
| `--by-stop` | It adds [a table of what each stop lost](#the-table-by-stop). |

The exit code is 0 for a report, 1 for a mistake in a file, 2 for a wrong option or a file that can't be read, and 3 if the output couldn't be written.

## What's proved, and what's only tested
Stet proves these rules for every survey. The proofs start from the sightings, watches and trips as they were read, and end at the findings and totals that the report is written from. "Watched" means that a watch is listed for that time, even one whose end was worked out.

- **One journey fills at most one trip.** A trip is listed at most once, and always if it was due during a watch. If it's filled, that's by one bus, which was noted at its stops in order.
- **No bus is reported in two places at once.** A bus is done with one trip before it's seen on another. If two of its sightings in a row are both on trips, it had time to get between them, with 2 minutes' grace.
- **A trip is called missing only if someone watched throughout its window.** It's missing exactly when that's so at one of its stops, no bus fills it, and no bus that isn't accounted for could have been it.
- **A turn or a short start needs evidence.** That's a later or an earlier call that was watched throughout, or for a turn, the same bus on its route's next trip too soon. A bus that never came to such a call is reported, unless it's spared as the fine rules say.
- **No sighting is overlooked.** Each one, or the one that it repeats, is on a trip or counts as a bus that isn't accounted for. A bus is said not to have come only if every sighting in the windows of the calls that it missed went to some trip, or was noted on another route. After a turn, the bus's own sightings over two hours late don't count.
- **Unwatched periods never add to waiting time.** Every wait lies wholly in time that was watched at its stop, and no rider is counted twice. The totals for each route and hour are exactly the sums of its waits.

**A verdict can keep all of these rules and still be wrong.** Cutting a bus's sightings into journeys, and choosing each journey's trip, are only tested. So one real run can fill two trips, and a trip that ran can be called turned back or missing.

These are only tested too:
- Reading the files, choosing each date's trips, working out directions, bunching, and the report's counts and wording are tested on examples, and some on random inputs.
- The choice of the cheapest pairing is compared with trying every possibility.
- The averages, the longest wait and the `>=` mark are compared with a count of each rider. That also tests that every rider is counted, and that a wait ends with the first bus that will do.
- Whole surveys are compared with simulated services whose truth is known, where buses set out up to 45 minutes late, numbers go unread and watches have gaps.

Nothing rules out a crash. [The last section](#the-proofs-of-the-fine-rules) says what's proved of the fine rules.

## The fine rules
NOTES.md settles the cases that these leave open.

### Turns and short starts
A *later call* is one after the bus's last sighting on the trip, and an *earlier call* is one before its first, at another stop than that one. Stops that it skipped in between aren't judged. The trip's last stop doesn't count if any trip starts there. These calls' windows are stretched by how early or late the bus was at that sighting. A later one opens no sooner than the sighting, and an earlier one closes no later.

A bus that's next seen farther along the trip, after its journey, was held up and didn't turn if both of these hold:
- That sighting isn't part of a journey that fills another trip.
- It's at most two hours after this trip was due at that stop. Exactly two hours counts.

A turn is also spared if a bus that isn't accounted for, and could be on the route, passed any later call in its window or within 2 minutes of it. In the same way, such a bus at any earlier call spares a short start, and at any call it makes a missing trip unconfirmed. A bus isn't spared a turn by its own sighting after the two hours, or a short start by its own sighting on its previous trip.

A short start's details name the last earlier call that was watched throughout. They add "after turning back" if the bus's previous journey fills a trip of the same route that's called turned back, and was last seen at most two hours before.

### Which trip a bus ran
**Buses that pass together.** Two buses change trips if they passed a stop at most 5 minutes apart, each could fill the other's trip, and that clears a turn or a short start and leaves neither with one on its new trip.

**Two late buses.** A trip isn't called missing if the bus on the next trip of its route and direction could fill it, and a bus that fills no trip could fill that next one. They're paired that way.

**Routes that go out and back.** Where a trip passes a stop twice, a bus's way back and its next way out can look like one trip. A bus whose sightings for the day all fit trips to the second is taken to have run those trips, unless a bus that isn't so exact has one of them. So a perfect service is on time.

### Directions
Bunching and waits go by the feed's `direction_id`. Of a route's trips that have none, the one with the most stops, or the first in trips.txt on a tie, numbers the stops by its first visit to each. Each of the others goes the opposite way if its stops' numbers fall more often than they rise, and otherwise the same way.

### The table by stop
With `--by-stop`, the example's report has this table after the average waits:

```
BUSES AND WAITS BY STOP
Route  Toward          Stop            Due  Came  Never came  Unknown  Promised  Experienced  Longest
7      Moor Top (104)  Market (101)     11     9           1        1       4.9       >= 7.0  >= 20.0
7      Moor Top (104)  Hospital (103)   10     8           2        0       4.9          7.5     20.0
12     College (105)   Market (101)      3     1           1        1      15.0         26.6     62.0
```

It counts the calls that riders can board and that were due while their stop was watched. There's a row for each route, direction and stop that has any, pooling dates, and with no rows there's no table. Rows are sorted by route, then by Toward and Stop in the order of stops.txt, then by earliest call.

| Column | Meaning |
|-|-|
| Toward | This is the commonest last stop over the counted calls of that whole route and direction. The first in stops.txt wins a tie. |
| Due | These are the row's calls. |
| Came | The trip's bus was noted at these. |
| Never came | These are a missing trip's calls, a turned trip's later calls, and the earlier calls of one that started short, even if it also turned. Each counts only if its own window, as stretched, was watched throughout. |
| Unknown | These are the rest, including skipped middle stops. |
| Promised, Experienced | These are the average waits of the row's riders, in minutes. |
| Longest | This is their longest experienced wait, as for a rider who came just as a bus left or the watch began. |

Experienced and Longest both get `>=` if any of the row's waits was cut off by a watch's end. A row with no riders has `-` for all three waits.

### Repeats and clashes
Sightings of a bus at one stop within 2 minutes are a *repeat*, unless they name different routes. They count once, at the first time.

Two sightings of a bus *clash* if they can't both be right. Both then count as buses with no number, and are listed to check. Repeats aside, there are three kinds of clash. The last two go by the feed's bus trips on any date.
- **The bus is in two places at once.** The sightings are at the same time, or too far apart for any bus.
- **The bus is noted twice as it waits.** Its next sighting is at the same stop, over 2 and at most 10 minutes later. They don't clash if they name different routes, or if a bus can be back at that stop in 20 minutes or less. Leaving out arrivals where trips start, that's so if one trip calls there twice within 20 minutes. It's also so if the shortest time from there to a trip's end, plus the shortest from a trip's start to there, is at most 20 minutes.
- **A volunteer's clock is slow.** The bus's next sighting is at another stop, at most 2 minutes later. Some trip is due at the two stops in the opposite order, at most 5 minutes apart, and no trip calls at them in the order noted.

### A number that may be misread
After the sightings are paired, one is *doubted* if all of these hold:
- It fills a trip, and no other row within 12 hours has its number.
- A bus on another trip should have passed that stop during a watch, at most 5 minutes before or after it, and wasn't noted there on that trip. It should have passed when due, plus its delay at its previous sighting on the trip, or else at its first.
- It names no route, or that other trip's.

The survey is then judged once more, as if `?` had been written for each doubted number, and no others are doubted. Each is listed to check.

### A watch with no end
A watch whose `until` is blank goes from its `from` through the later sightings at its stop on its date, and stops at the first gap of over two hours, to the second. It ends at the last sighting before that gap, and is then an ordinary watch. If there's none before the gap, the watch is left out. Either way it's listed to check.

A sighting can be on any route, and can be unread, a repeat, doubted or in a clash. The date is the one that's written, so `24:20` on the watch's date counts, and `00:20` on the next date doesn't. A sighting that's in another watch at the stop doesn't count, unless other watches cover all the time from this one's start until then. If several have no end, the latest is ended first.

## Limits
Each of these can mislead, often with nothing listed to check. The owner has decided that they stay as they are.

**In the notes**
- Only a blank or a `?` marks an unread number. Buses that are all written as `-` count as one bus.
- Two ditto marks (`"`) in a column make one cell of the rows between them, and those sightings are lost.
- A watch with no end loses the time after its volunteer's last bus, along with any bus that never came in it. It also loses everything from a real gap of over two hours on, and the time until a relief's watch began.
- Such a watch can also run too long. A sighting that's in no other watch counts even if someone else noted it, up to two hours after the volunteer's last. Trips in the time between can be called missing. So check the ends that are listed.
- A misread number is believed if it's noted elsewhere within 12 hours, if the real bus gained or lost over 5 minutes or fills no trip, or if the number fills a trip only when the survey is judged again. It's also believed at one of a bus's two visits to a stop, if the bus was noted at the other, and can then give a false turn.
- A bus that's noted twice as it waits can still fill a canceled trip and be called turned back, if it waited over 10 minutes or a bus can soon be back at that stop.
- A bus that's really back at a stop within 2 minutes is taken for a repeat. It can be called turned back, or its return trip missing.
- A clock that's over 2 minutes out, or one at stops that buses pass in both orders, can make one run fill two trips.
- A stop with no position, or several short hops, can hide a run that's too fast for any bus.

**False turns**
- A bus that's held up for over two hours, or until it fits another trip that's empty, can be called turned back. If it loses over 35 minutes between stops and the next trip was canceled, it can be called turned back, and started short on that one.
- A bus that's noted on a diversion, off its route, can be called turned back, and fill a canceled trip.
- A bus that doesn't go on to a stop that's served only on request can be called turned back.
- Two buses that were given each other's trips keep a false turn or short start if they passed over 5 minutes apart, or if it would take more than two swaps to clear.

**Hidden turns and delays**
- A bus that turned, and then passed farther along within the two hours on no trip, is spared.
- A real turn or short start is missed if a bus that passed beside it offers an innocent reading. One of the two may then be called late or early.
- A real turn is spared if a bus that's noted only once passed in its place.
- A real turn is spared if it looks like a clash: the bus was back at a stop within 10 minutes, or it turned between two close stops that buses pass in only one order.
- A last stop shows no turns or late arrivals if any trip starts there, even another route's on another day.
- If other trips in the survey are given more running time, even on another day, a turn and the bus's next trip can both become unconfirmed.
- A bus that's held up for over 35 minutes between stops can be called on time, since its next sighting fills no trip.

**False short starts**
- If the volunteer at a trip's first watched stop overlooks the bus, the notes are just the same as for a short start. So they are if its sighting there is given to another trip, as when a misread number is believed.
- A bus that passed that stop unread or unwatched, and then lost so much time that it's taken for a later trip, can be said never to have come there.
- Where both directions share a `stop_id`, a bus that turns at a watched stop can be said never to have come to it on the way back.

**Missing and late trips**
- A bus that's nearly a headway late, or more, can be taken for the next trip, and its own called missing. The rule on two late buses looks only one trip ahead, so a longer run of such buses is a missing trip and an extra bus.
- That rule misses a real cancellation if an extra bus, or one that was held up, follows the next trip's. The held-up bus can then be called turned back.
- A bus that's more than 5 minutes early can leave its trip missing, even at its last stop, or at one whose time was estimated.
- A watch's first bus, if it's early, can be called late for the trip before, and its own trip missing.
- A late short trip can be taken for a canceled long one, and reported as a missing trip and a turn.
- Where one bus's two trips look like a single run along a route, the place to cut its journey can be missed if other trips are due within minutes.
- A service that promises only a headway is judged as if it had exact times, so it can be called late.
- On the night when the clocks go forward, a trip can be missing in the hour that didn't exist.
- A frequencies.txt that's a link to nowhere is taken as no file, and its buses fill no trip.

**Routes that go out and back, and directions**
- On such a route, buses that are even a minute off can be read out of step, and called late, turned back or missing. It helps to watch the far end.
- A turn there can be reported as a late trip and then a short start. A bus that cuts out the far end can be called on time.
- A trip that goes out and back has a single direction throughout. So buses that go opposite ways can be called bunched, and their riders' waits are pooled.
- With no `direction_id`, a trip that shares fewer than two stops with its route's longest is taken to go the same way. Both sides of a street can then be shown as going toward the same end.

**What has been tried**
- The program hasn't been tried on a real operator's feed.
- The tests simulate routes that go out and back, circles and buses that change route only with buses that are exactly on time. They also simulate short trips, and stops that both directions share, with buses that are a few minutes behind on days when every trip ran.
- The largest service has a million stop times and 300,000 sightings. It takes about a second with or without `--by-stop`, or two if any number is doubted. As many sightings on routes that go out and back take two to four seconds.

## The proofs of the fine rules
In all of the proofs, a doubted number is read as `?`.

**Verdicts**
- "Never reached" needs a later call that was watched for every second of its stretched window. "On its next trip" needs the same bus on a later trip of the same route, in under half of the timetable's time. A trip isn't called turned back if it was given a sighting at its end.
- A bus that never came to a fully watched later call is called turned back, unless it was held up or a bus that isn't accounted for could have been it. With either excuse, it never is. A sighting that clashes counts here as one with no number.
- A trip has a short start exactly when the rule above says, and the right call is named. Which turn it followed is only tested.
- Any other bus that fills a trip is late, early or on time as the table says, going only by its sightings on that trip. Passing this verdict on to the findings, and the options to these rules, is only tested.
- The three rules on which trip a bus ran are only tested.

**Clashes and doubts**
- A bus counts as not accounted for only if its sighting clashes or is on no trip. A sighting that's doubted or clashes fills no trip, and counts as a bus with no number at its stop. That the report lists it is only tested.
- Given one bus's sightings, without repeats, a bus that's noted twice as it waits always clashes, and so does one that a slow clock puts in the wrong order. Finding the stops where those rules apply, and passing them and the sightings in, is only tested.
- Which sightings are too far apart to believe is only tested. So is the least time between two stops, which is zero if either has no position.
- A number is doubted only if no other row within 12 hours has it. The rest of that rule is only tested, against a model that takes one row at a time.

**The table by stop**
- Every call that riders can board, and that was due while its stop was watched, counts exactly once, in its own row. No other call counts. It's under Came, Never came or Unknown exactly as those columns say.
- A route's rows by stop and by hour add up to exactly the same riders, promised waiting time and experienced waiting time. That each rider is in the right row, Toward and the order of the rows are only tested.

**Watches with no end**
- Each is either given one end or left out. The end is the time of a sighting at its stop, on its date and after its start. The watch never runs across more than two hours without a sighting at its stop.
- It doesn't stop, and isn't left out, while another such sighting follows within two hours, unless another watch at the stop has started by then. Which sightings count from then on is only tested.
- It isn't stretched over a break by a sighting that's in a watch with a written end, or that comes once a later watch with no end has started on the same date.
- These are proved for one stop's rows. Passing the rows in, using the ends as ordinary watches and listing them to check are only tested.
