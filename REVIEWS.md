# Reviews

Since these reviews, the first one's three bugs and its question 1 have been mended, and so have the second one's bugs 1 and 3. The owner has decided that the rest stay as built.

## 2027-01-09, of a67f40e
All of this was run on the built program.

- **Files:** a byte-order mark, CR LF, blank and short rows, a file cut short or given twice, control characters, and the years 0 and 9999. Each gave a sound report or a clear message.
- **12,000 random feeds and notes,** with loops, midnight, blank ends and the widest options. None crashed, and each blank end was listed once. Shuffling the rows changed nothing, and repeating the day a week later doubled each count of trips.
- **17,000 simulated services** whose truth is known, with shared stops, branches, short trips and buses that lose time. These found bugs 1 and 3.
- **Size:** a year of sightings, 20 routes on one street, 40 watched stops, and every end blank. The slowest took 6 seconds, for 300,000 sightings at three stops with half of them unread.

### Bugs
Each example has one route, 7, which runs daily, and uses the default options. The notes are all for 2027-01-08.

**1. At a stop that both directions share, punctual buses are called turned back.** The notes are exact.

    trip n0700, direction 0:  A 07:00, B 07:45, C 07:50
    trip s0741, direction 1:  C 07:41, B 07:46, A 08:31
    trip s0800, direction 1:  C 08:00, B 08:05, A 08:50
    watch:      B from 07:30 to 09:00
    sightings:  B 07:46 bus 120, B 07:47 bus 140, B 08:05 bus 140

- *Right answer:* all three are on time. Bus 140 ran n0700 two minutes behind, and then s0800, and 120 ran s0741 to the minute. Nothing in the notes suggests a turn. With 07:45 in place of 07:47, that's the report.
- *The program:* s0741 is "turned back", by bus 140, "last seen at B at 07:47, on its next trip at B at 08:05". Nothing is listed to check.
- It adds up. Take a 30-minute route with a bus every 20 minutes, and watch all day at the stop 5 minutes from one end, where both directions are due in the same minute. With every trip run, and each 0 to 3 minutes behind, 22 of 96 were called turned back. With the directions due a minute apart, 7 were.

**2. If two volunteers' clocks differ a little, one bus fills two trips and is blamed for two turns.**

    trip n0800:  A 08:00, B 08:05, C 08:06, D 08:25
    trip n0815:  A 08:15, B 08:20, C 08:21, D 08:40
    watches:     B and C, each from 08:10 to 09:30
    sightings:   B 08:20 bus 401, C 08:19 bus 401

- *Right answer:* 401 ran n0815 on time, and the clock at C is 2 minutes slow, which README.md says is allowed for. n0800 passed before anyone was watching. It would also do to set the two sightings aside and list them, as happens if C says 08:20. One run can't be two trips (SPEC.md).
- *The program:* 401 fills both trips, and both are "turned back". n0800 has "last seen at C at 08:19, on its next trip at B at 08:20", and n0815 has "last seen at B at 08:20, never reached C". Nothing is listed to check.
- With the watches from 07:30, n0800 was really canceled. It's still called turned back, and no trip is missing.
- Noting seconds, as NOTES.md advises, doesn't help. With B at 08:20:30, C at 08:20:20 and the bus seen farther on, it still filled both trips.

**3. Two late buses for two trips are reported as a missing trip and an extra bus.**

    trip n0800:  A 08:00, B 08:05, C 08:15, D 08:25
    trip n0830:  A 08:30, B 08:35, C 08:45, D 08:55
    watch:       B from 07:30 to 10:00
    sightings:   B 08:30 bus 401, B 08:48 bus 402

- *Right answer:* both ran, 25 and 13 minutes late, and each in its own window. With 08:47 in place of 08:48, they're both called late. NOTES.md lets a bus be taken for the next trip only "if that one is empty", and here it has a bus of its own. Nor are the buses "all a headway late".
- *The program:* n0800 is "missing", 401 is "5 min early" on n0830, and 402 "fills no trip".
- Buses at 08:34 and 08:38, which are 29 and 3 minutes late, give a missing trip too. That's the usual way for two buses to come together.

### For the owner to decide
Each of these was seen, and could hurt a user. README.md or NOTES.md allows it.

1. **Should one sighting stretch a blank end over a whole day?** Watch B from 07:00 with no end, and from 17:00 to 18:00. If the evening's volunteer also notes a bus at 18:05, the morning's watch ends then. On a half-hourly route that gave 18 false missing trips and average waits of up to 515 minutes. The only sign is "taken to end at 18:05". A bus noted a minute before the evening's watch does the same. So does one noted at `24:05` by a volunteer whose own blank watch starts at `00:00` on the next date.
2. **Should a watch with no end be left out though its stop has later sightings?** Watch B from 07:00 with no end, and from 07:30 to 09:00, with the first bus at 08:05. The first watch is left out, so the canceled 07:05 isn't reported. The ticket says that any sighting counts. This is the open question in NOTES.md.
3. **Should a bus that was held up be "on time"?** One that's on time at B and 90 minutes late at the next stop is counted as on time. Its second sighting is listed as filling no trip. If the next trip was canceled, a bus that's only 36 minutes late there is called turned back on its own trip, and started short on that one.
4. **Should a fleet number with no digit or letter be unread?** Only a blank or `?` is. With `-` for two unread buses, they became one bus, and two punctual trips were called late and turned back.
5. **Should a cell be allowed to span lines in the notes?** In a file that's typed by hand, two ditto marks (`"`) in a column of remarks make one cell of the rows between them. Two sightings were lost that way, with no warning, and their trips were called missing.
6. **Should a diversion cut a journey?** A bus that's noted at a stop off its route, between two that are on it, was called turned back. It also filled the canceled trip ahead, as started short.
7. **Should these false verdicts come with a warning?** Nothing is listed to check when a volunteer overlooks a bus at its first watched stop (started short), or notes a waiting bus twice, 11 minutes apart (turned back). Nor is it when a bus turns at a watched stop that both directions share ("never came to" that stop), which is already down for a later ticket.

## 2027-01-09, a second review, of a15a9d1
This looked where the first didn't, on the built program. The code is the same, so the three bugs above are still open.

- **27,000 simulated mornings** whose truth is known, with loops, circles, express and short trips, buses that change route, and slower running at the peak. Buses were exact or up to 3 minutes behind, and some were canceled or turned. Also **2,300 whole days** of regular timetables. These led to bugs 1 to 3.
- **Adding another day's notes,** where that day has its own timetable. This found bug 4.
- **The feed:** holidays on trips that run past midnight, frequencies, untimed stops, request stops, routes that share a name, no `direction_id`, and the night when the clocks change. Each did as documented, but see the questions below.
- **Files** through pipes and links, swapped files, and a full disk. Each gave a sound report or a clear message. A link to nowhere in place of frequencies.txt is taken as no file, and the buses then fill no trip.
- **Wide windows on a busy street:** 38,000 sightings of eight routes, with no route noted. That took 1 second by default, and 11 with both options at 720. Nothing crashed.

### Bugs
Each example has one route, 7, and uses the default options. Trips run daily and the notes are for Friday 2027-01-08, unless it says otherwise. All the notes are exact.

**1. On a route that passes a stop going out and coming back, a perfect service is called late.**

    trip n0700:  A 07:00, B 07:10, C 07:35, B 08:00, A 08:10
    and n0720, n0740, n0800 and n0820, the same every 20 minutes
    watch:       B from 07:45 to 08:45
    sightings:   all at B: 07:50 bus 403, 08:00 bus 401, 08:10 bus 404,
                 08:20 bus 402, 08:30 bus 401, 08:40 bus 403

- *Right answer:* all five are on time. Six buses were due at B, and each came to the minute. Bus 401 ran n0700 and then n0820.
- *The program:* n0700 is 10 minutes late, n0720 is 30, and n0800 is 10, each with the wrong bus. n0820 is "unwatched". Nothing is listed to check.
- It lasts all day. Run that timetable from 06:00 to 22:00 with four buses in turn, and watch B from 07:00 to 19:00. Of 39 trips, 19 are called late, beside waits that are exactly as promised. Of 160 such routes with other headways and running times, 28 had false verdicts, and 7 of those had a missing trip.
- README.md warns that a cut can be missed "if other trips are due within minutes". Here they're 10 minutes apart.

**2. On such a route, a bus's next trip hides its turn, and that trip is blamed instead.**

    trip n0800:  A 08:00, B 08:05, C 08:15, B 08:25, A 08:30
    trip n0835:  A 08:35, B 08:40, C 08:50, B 09:00, A 09:05
    watches:     B and C, each from 07:30 to 10:00
    sightings:   all of bus 401: B 08:05, B 08:40, C 08:50, B 09:00

- *Right answer:* n0800 turned back and never reached C, and n0835 was noted at all three calls to the minute. That's the report if bus 402 runs n0835. A sighting on another trip mustn't show that a bus finished this one (NOTES.md, rule 6).
- *The program:* n0800 is just "15 min late at B". n0835 "started short" and "never came to B", though its bus was noted there in the minute that it was due. Nothing is listed to check. With `--by-stop`, the lost call is put at B, and C has none.
- README.md's limit on a bus that turns at a shared stop allows for a false short start. It doesn't allow for losing the turn.

**3. If a bus on a short trip is overtaken, it's called turned back.**

    trip short, direction 0:  A 08:00, B 08:05, C 08:10
    trip long, direction 0:   A 08:05, B 08:10, C 08:15, D 08:45
    trip back, direction 1:   C 08:20, E 08:25, F 08:30
    watches:    B and E, each from 07:30 to 09:30
    sightings:  B 08:10 bus 402, B 08:11 bus 401, E 08:25 bus 401

- *Right answer:* 402 ran the long trip on time. 401 ran the short one 6 minutes late, and came back from C on time. SPEC.md allows buses to overtake, and nothing in the notes suggests a turn.
- *The program:* 402 is on time on the short trip. The long one is "turned back", by 401, "on its next trip at E at 08:25". Nothing is listed to check.
- If both pass B at 08:10, the fleet numbers decide. There's a turn if the other bus is 402, and none if it's 400.
- This is like the first review's bug 1, but no stop is shared by both directions.

**4. Adding Saturday's notes takes away Friday's verdicts.**

    trip n0800, weekdays:   A 08:00, B 08:05, C 08:15, D 08:25
    trip n0845, weekdays:   A 08:45, B 08:50, C 09:00, D 09:10
    trip s1200, Saturdays:  A 12:00, B 12:05, C 12:25, D 12:35
    Friday:    watch B from 07:30 to 08:30, and C from 07:30 to 10:00
               B 08:05 bus 401, C 09:00 bus 401
    Saturday:  watch B from 11:30 to 13:00
               B 12:05 bus 500

- *Right answer:* n0800 turned back and never reached C, and n0845 is on time. That's the report from Friday's notes alone, and Saturday's say nothing about Friday. The bus lost 45 minutes from B to C, and by NOTES.md a journey ends once it has lost 35.
- *The program:* with both days, both of Friday's trips are "unconfirmed", and 401 "fills no trip".
- The same happens within one day if s1200 runs on weekdays, as where the peak's trips are given more time.

### For the owner to decide
Each of these was seen, and could hurt a user. README.md or NOTES.md allows it.

1. **Should a bus that's noted just before its window opens leave its trip missing?** Where the feed gives B no time, even spacing put it at 08:10, and a bus there at 08:02 gave a missing trip. So did a bus that reached its last stop 8 minutes ahead, which hurts no rider. Each bus is listed as filling no trip.
2. **Should the first bus of a watch go to a trip that was due before the watch?** With a bus every 10 minutes, one that's 3 minutes early is called 7 minutes late for the trip before. Its own trip is then missing, and nothing is listed to check.
3. **Should a late short trip be taken for a canceled long one?** In bug 3's timetable, watch B and D, cancel the long trip, and run the short one 5 minutes late. The short trip is called missing and the long one turned back, so one fault is reported as two.
4. **Should cutting out a loop count as a turn?** In bug 2's timetable, let 401 also pass B at 08:24 on its way back. Both trips are on time, though the first never came to C. Skipped middle stops aren't judged, and on such a route the far end is one.
5. **Should buses that go opposite ways on one trip be bunched?** On a route like bug 1's, one going out and one coming back were called bunched at B. Their waits are pooled too, so its riders are promised a bus every 10 minutes where they have one every 20.
6. **Should a service that promises only a headway be called late?** With `exact_times` 0 and a bus exactly every 10 minutes, but 7 minutes off the feed's `start_time`, all 11 were late.
7. **Should a stop that's served only on request show a turn?** A bus that didn't go on to one with `pickup_type` 2 was called turned back.
8. **Should another route's trips stop a last stop from showing turns?** If only a Sunday trip of another route starts at D, a weekday's watch at D is no use for route 7. A bus that never got there, or arrived 20 minutes late, was on time.
9. **Should Toward be left blank when a direction is a guess?** With no `direction_id`, a `stop_id` for each side of the street and at most one stop in common, both sides' rows name the same end of the route.
10. **Should the night when the clocks go forward be left out?** A punctual hourly service had a missing trip, "watched from 02:00 to 02:35", in the hour that didn't exist.
