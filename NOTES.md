# Notes

## Open questions about the spec
There are none.

## Rules that must always hold
1. One observed journey fills at most one scheduled trip, and a trip is filled by at most one journey.
2. No bus is in two places at once.
3. A trip is called missing only if someone watched throughout its allowed window.
4. The operator isn't blamed for a missing or turned bus when an unidentified one that passed could have been it.
5. Unwatched periods never add to waiting time.
6. After a bus's journey, its sighting on another trip, or more than two hours after it was due there, is never taken to show that it finished this one.
7. A sighting that's doubted or clashes fills no trip, is listed to check, and spares the operator just as an unread one does.
8. A bus is said never to have come to a stop, in a verdict or the table by stop, only if someone watched that stop throughout its window and no unidentified bus could have been it.
9. Every call that's due counts exactly once, as came, never came or unknown.
10. A route's waits by stop and by hour count exactly the same riders and waiting time.
11. Every watch with a blank end is listed to check, once.
12. The verdicts and waits are just those that come of writing in the listed ends, to the second, and deleting the watches that are left out.
13. A watch with no end never runs across more than two hours without a sighting at its stop.

## Other rules
### Decided by the owner
- A watch at a terminus can't show a turn, since an arrival isn't expected where trips start.
- Skipped middle stops aren't a turn or a short start. Only the stops before a bus's first sighting on the trip and after its last are judged.
- Sightings of one bus at one stop within 2 minutes are a repeat, whatever the timetable says, unless they name different routes. They count once, at the first time. So a bus that's really back that soon can be called turned back, or its return trip missing.
- A run of buses that are all a headway late is a cancellation and an extra bus, since the notes are the same. The rule on two late buses outranks this.
- The speed limit looks only at the last sighting that's still believed. So a stop with no position, or several short hops, can hide an impossible run.
- The two hours don't cut a journey. A sighting that's chained into the trip's own journey counts however late it is.
- "Came back too soon" needs no watch, and applies even if the bus's next trip is in the same direction.
- A bus that was noted at only one of its two calls at a stop casts no doubt on a number at the other. So on a route that passes a stop twice, a number that's misread at one visit can still give a false turn.
- A stop that's visited twice counts twice toward a trip's "most stops", so A-B-C-B-A sets its route's directions ahead of A-B-C-D.
- An unread bus doesn't spare a short start from more than 2 minutes before the window. So a bus that's unread at its first stop, and then loses enough time to be taken for the next trip, is said never to have come to that stop.
- A bus that was held up doesn't count as "came" at the stop where it's next seen. That call is unknown, since the sighting fills no trip.
- A bus isn't spared a short start by its own sighting at the earlier stop on its previous trip.
- A watch with no end doesn't run on into a later watch at its stop. A sighting in another watch doesn't count, unless other watches cover all the time from this one's start until then.

### Sightings
- Times are by the local clock, with no allowance for the night when the clocks change.
- Fleet numbers are compared without case or leading zeros. One that's blank or has a `?` in it is unread.
- Two sightings of one bus clash if they're at the same time, or if it would have had to beat 126 km/h in a straight line even with 2 more minutes. Neither is believed, and both count as unidentified buses. So volunteers at stops that are under a minute apart should note seconds.
- A bus that's noted twice at a stop clashes even if one of the two has clashed already, so three notes of one wait are two clashes. A bus's sightings at the same time are taken in the order of stops.txt, to say which is its next.
- For a quick return, every bus trip in the feed counts, on any route, even one whose service has no dates. So it does for a slow clock, and there a trip's last stop counts even where trips start. The routes that the two sightings name make no difference.
- Numbers are doubted once the rules on buses that pass together and on two late buses have been applied.
- Two sightings that clash for several reasons are listed once.
- For doubting a number, every other row counts, even a repeat or one in a clash. Exactly 12 hours is within 12 hours. A bus isn't expected at an arrival where trips start.
- A sighting outside any watch still shows that a trip ran, but doesn't count toward waits.
- An unknown stop or route, or a watch that doesn't end after it starts, stops the run.

### Watches with no end
- A sighting that doesn't count for a watch doesn't bridge a gap in it either. Where a later watch has no end, it's taken as already cut at its own first gap.
- Two such watches with the same stop, date and start get the same end, and each is listed.
- A sighting just as another watch starts or ends is in that watch, even if that one has no end and is left out.

### The timetable
- The timetable is an unzipped GTFS feed.
- Only buses, coaches and trolleybuses count. Trips with no times are left out.
- A route goes by its `route_short_name`, or its `route_id` if it has none. Routes with the same name count as one.
- Stops with no time are spaced evenly, from leaving the last stop that has one to arriving at the next.
- A bus is due at a stop when it should leave, or at its last stop when it should arrive. A stop that a trip lists twice in a row is one call, unless the trip has no other stop.
- Trips in frequencies.txt are taken to leave exactly on their headway. A bus trip's period that doesn't end after it starts, or that overlaps another of its periods, stops the run.
- For working out directions, a trip's last stop counts even where it isn't expected to be seen. The trips that a row of frequencies.txt repeats all go one way.
- A trip with no `direction_id` is never in the same direction as one that has one.
- A trip isn't expected to be seen at its last stop if any bus trip in the feed starts there.

### Journeys and verdicts
- A trip's allowed window at a stop runs from 5 minutes before it's due until 30 minutes after. Options change both.
- One of a trip's stops being watched throughout its window is enough, and volunteers who relieve each other with no gap count as one watch. Two stops that were each watched for half of the window don't.
- A journey ends when the bus is next seen somewhere that isn't farther along a route, or has lost more than a window's width since its last sighting.
- A journey is also cut where its parts fit two trips better than the whole fits one, and no other bus needs those trips. The timetable has to let one bus run both, getting from one to the other at 30 km/h in a straight line, and nobody may have been watching where it would have passed in between. If the trips end and start at different stops, both need a position. Wider windows than the usual ones add no trips to cut for.
- A bus that's noted at a stop of a route that passes some stop twice is cut again if it kept exactly to the timetable. That takes in its sightings up to a gap that's longer than any trip. It has to have been noted at every call that was watched, and each of its trips has to end by the time that the next starts.
- Where a trip passes a stop twice, each sighting goes with the call that fits best.
- A journey can fill a trip if at least one of its sightings is in the trip's window. The pairing favors small delays at the first sighting, lateness over earliness, and routes whose watched stops the bus was seen at. So a bus that's about one headway late when it's first seen is taken for the next trip, if that one is empty.
- A swap between buses that passed together can clear a turn on a bus's previous trip, and is never made if it would put one there. One swap is preferred to two, and then the one that fits the timetable best.
- For two late buses, the next trip is the next to start, of those that call at a stop in the survey. A bus fills no trip if that journey of it doesn't, and of several, the one that fits best is taken. A trip that's unwatched or unconfirmed stays so.
- A trip is in the report if a journey fills it, or if it was due at a stop during a watch.
- A bus that isn't accounted for is an unidentified one, or one whose journey fills no trip. It stops a verdict of missing, turned back or started short if it passed in the window, or within 2 minutes of it. But a bus isn't spared a turn by its own sighting after the two hours, even if the window lasts that long.
- To show that a bus never reached a stop, the watch has to cover that stop's window, stretched by how late or early the bus was. It needn't cover the time before the bus was last seen.
- The two hours for a bus that was held up run from the timetable's time, to the second, and no option changes them. If the trip has two calls ahead at that stop, they run from the later.
- A bus came back too soon if it's on another trip of its route in under half of the running time that the timetable gives, even with 2 more minutes. That doesn't apply if it was seen at the trip's end, or at a stop that's due at the same time.
- A trip that's joined partway started short if an earlier call was watched throughout its window, even one where it takes no passengers.
- A short start and a turn are spared separately: the first by a bus at an earlier call, and the second by one at a later call.
- For "after turning back", the two hours run from the previous journey's last sighting to this one's first, to the second. A journey in between that fills no trip breaks the link, and a sighting that's doubted or clashes doesn't.

### Waits
- A wait that's cut off by a watch's end counts until then, and the figure is marked as a lower bound.
- A wait belongs to the hour in which the rider arrived. A route's directions, stops and dates are pooled.
- A wait ends with a bus that was noted at that stop, on that route and in that direction. A bus that isn't accounted for ends the wait for every route that it could be on.
- Nobody waits for a trip at its last stop, or where it takes no passengers.

### The table by stop
- A call that's due just as a watch starts or ends was due while its stop was watched.
- A trip that passes a stop twice has two calls in that row, and a sighting counts for only one of them.
- A call came if its bus was noted there on that trip, however late, and even outside a watch.
- "Earliest call" is the row's first counted call, by date and then time. Rows that still tie are in the order that their first trips start.
