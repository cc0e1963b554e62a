# Notes

## Open questions about the spec
There are none.

## Rules that must always hold
1. One observed journey fills at most one scheduled trip, and a trip is filled by at most one journey.
2. No bus is in two places at once.
3. A trip is called missing only if someone watched throughout its allowed window. Likewise, a verdict or the table by stop says that a bus never came to a stop only if someone watched that stop throughout its window.
4. The operator isn't blamed for a missing trip, a turn or a bus that never came to a stop, when an unidentified bus that passed could have been it.
5. Unwatched periods never add to waiting time.
6. After a bus's journey, its sighting on another trip, or more than two hours after it was due there, is never taken to show that it finished this one.
7. A sighting that's doubted or clashes fills no trip, is listed to check, and spares the operator just as an unread one does.
8. Every call that's due counts exactly once, as came, never came or unknown.
9. A route's waits by stop and by hour count exactly the same riders and waiting time.
10. Every watch with a blank end is listed to check, once. The verdicts and waits are just those that come of writing in the listed ends, to the second, and deleting the watches that are left out.
11. A watch with no end never runs across more than two hours without a sighting at its stop.

## Other rules
These are the rules that neither SPEC.md nor README.md gives.

### The timetable
- Only buses, coaches and trolleybuses count. Trips with no times are left out.
- A route goes by its `route_short_name`, or its `route_id` if it has none. Routes with the same name count as one.
- Stops with no time are spaced evenly, from leaving the last stop that has one to arriving at the next.
- A bus is due at a stop when it should leave, or at its last stop when it should arrive. A stop that a trip lists twice in a row is one call, unless the trip has no other stop.
- Trips in frequencies.txt are taken to leave exactly on their headway. A bus trip's period that doesn't end after it starts, or that overlaps another of its periods, stops the run.
- A trip's last stop counts for directions and for a slow clock, even where trips start. For a quick return and a slow clock, every bus trip counts, on any route, even one whose service has no dates.
- A stop that's visited twice counts twice toward a trip's "most stops", so A-B-C-B-A sets its route's directions ahead of A-B-C-D. The trips that a row of frequencies.txt repeats all go one way. A trip with no `direction_id` is never in the same direction as one that has one.

### Watches
- Times are by the local clock, with no allowance for the night when the clocks change.
- An unknown stop or route in the notes, or a watch that doesn't end after it starts, stops the run.
- Volunteers who relieve each other with no gap count as one watch. Two stops that were each watched for half of a window don't.
- A call that's due, or a sighting that's noted, just as a watch starts or ends is in that watch. For a sighting, that's so even if the watch has no end and is left out.
- A sighting that doesn't count for a watch with no end doesn't bridge a gap in it either. Where a later watch has no end, it's taken as already cut at its own first gap.
- Two watches with no end and the same stop, date and start get the same end, and each is listed.

### Sightings
- Fleet numbers are compared without case or leading zeros. One that has a `?` anywhere in it is unread.
- A sighting outside any watch still shows that a trip ran, but doesn't count toward waits.
- Sightings are a repeat even if the timetable could bring the bus back that soon.
- Two sightings are too far apart if the bus would have had to beat 126 km/h in a straight line, even with 2 more minutes. That's measured from its last sighting that's still believed.
- The other clashes are with a bus's next sighting, even if one of the two has clashed already, so three notes of one wait are two clashes. Its sightings at the same time are taken in the order of stops.txt. For a slow clock, the routes that the two name make no difference. Two that clash for several reasons are listed once.
- Numbers are doubted once the rules on buses that pass together and on two late buses have been applied. Every other row with the number counts, even a repeat or one in a clash, and exactly 12 hours is within 12 hours. A bus isn't expected at an arrival where trips start.

### Journeys and their trips
- A journey ends when the bus is next seen somewhere that isn't farther along a route, or has lost more than a window's width since its last sighting.
- A journey is also cut where its parts fit two trips better than the whole fits one, and no other bus needs those trips. The timetable has to let one bus run both, getting from one to the other at 30 km/h in a straight line, and nobody may have been watching where it would have passed in between. If the trips end and start at different stops, both need a position. Wider windows than the usual ones add no trips to cut for.
- An exact bus is cut again only if it's noted at a stop of a route that passes some stop twice. Its day is its sightings up to a gap that's longer than any trip. It has to have been noted at every call that was watched, and each of its trips has to end by the time that the next starts.
- A journey can fill a trip if at least one of its sightings is in the trip's window. The pairing favors small delays at the first sighting, lateness over earliness, and routes whose watched stops the bus was seen at.
- Where a trip passes a stop twice, each sighting goes with the one call that fits best. Both calls count in that stop's row of the table by stop.
- A swap between buses that passed together can clear a turn on a bus's previous trip, and is never made if it would put one there. One swap is preferred to two, and then the one that fits the timetable best.
- For two late buses, the next trip is the next to start, of those that call at a stop in the survey. A bus fills no trip if that journey of it doesn't, and of several, the one that fits best is taken. A trip that's unwatched or unconfirmed stays so.

### Verdicts
- A trip is in the report only if a journey fills it, or it was due at a stop during a watch.
- The two hours for a bus that was held up run from the timetable's time, to the second, and no option changes them. If the trip has two calls ahead at that stop, they run from the later. They don't cut a journey, so a sighting that's chained into the trip's own journey counts however late it is.
- A bus came back too soon if it's on another trip of its route, in either direction, in under half of the running time that the timetable gives, even with 2 more minutes. That needs no watch. It doesn't apply if the bus was seen at the trip's end, or at a stop that's due at the same time.
- An earlier call can show a short start even if the trip takes no passengers there.
- For "after turning back", the two hours run from the previous journey's last sighting to this one's first, to the second. A journey in between that fills no trip breaks the link, and a sighting that's doubted or clashes doesn't.

### Waits and the table by stop
- A wait that's cut off by a watch's end counts until then.
- A wait belongs to the hour in which the rider arrived. A route's directions, stops and dates are pooled.
- A wait ends with a bus that was noted at that stop, on that route and in that direction. A bus that isn't accounted for ends the wait for every route that it could be on.
- Nobody waits for a trip at its last stop, or where it takes no passengers.
- A call came if its bus was noted there on that trip, however late, and even outside a watch. Where a bus that was held up is next seen, the call is unknown, since that sighting fills no trip.
- "Earliest call" is the row's first counted call, by date and then time. Rows that still tie are in the order that their first trips start.
