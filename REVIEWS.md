# Reviews

## 2027-01-09, of a67f40e
All of this was run on the built program.

- **Files:** a byte-order mark, CR LF, blank and short rows, a file cut short or given twice, control characters, and the years 0 and 9999. Each gave a sound report or a clear message.
- **12,000 random feeds and notes,** with loops, midnight, blank ends and the widest options. None crashed, and each blank end was listed once. Shuffling the rows changed nothing, and repeating the day a week later doubled each count of trips.
- **17,000 simulated services** whose truth is known, with shared stops, branches, short trips and buses that lose time. These found bugs 1 and 3.
- **Size:** a year of sightings, 20 routes on one street, 40 watched stops, and every end blank. The slowest took 6 seconds, for 300,000 sightings at three stops with half of them unread.

### Bugs
Each example has one route, 7, which runs daily, and uses the default options. The notes are all for 2027-01-08.

**1. At a stop that both directions share, punctual buses are called turned back.** The notes are exact.

    trip n0700, direction 0:  A 07:00, B 07:45, C 07:50
    trip s0741, direction 1:  C 07:41, B 07:46, A 08:31
    trip s0800, direction 1:  C 08:00, B 08:05, A 08:50
    watch:      B from 07:30 to 09:00
    sightings:  B 07:46 bus 120, B 07:47 bus 140, B 08:05 bus 140

- *Right answer:* all three are on time. Bus 140 ran n0700 two minutes behind, and then s0800, and 120 ran s0741 to the minute. Nothing in the notes suggests a turn. With 07:45 in place of 07:47, that's the report.
- *The program:* s0741 is "turned back", by bus 140, "last seen at B at 07:47, on its next trip at B at 08:05". Nothing is listed to check.
- It adds up. Take a 30-minute route with a bus every 20 minutes, and watch all day at the stop 5 minutes from one end, where both directions are due in the same minute. With every trip run, and each 0 to 3 minutes behind, 22 of 96 were called turned back. With the directions due a minute apart, 7 were.

**2. If two volunteers' clocks differ a little, one bus fills two trips and is blamed for two turns.**

    trip n0800:  A 08:00, B 08:05, C 08:06, D 08:25
    trip n0815:  A 08:15, B 08:20, C 08:21, D 08:40
    watches:     B and C, each from 08:10 to 09:30
    sightings:   B 08:20 bus 401, C 08:19 bus 401

- *Right answer:* 401 ran n0815 on time, and the clock at C is 2 minutes slow, which README.md says is allowed for. n0800 passed before anyone was watching. It would also do to set the two sightings aside and list them, as happens if C says 08:20. One run can't be two trips (SPEC.md).
- *The program:* 401 fills both trips, and both are "turned back". n0800 has "last seen at C at 08:19, on its next trip at B at 08:20", and n0815 has "last seen at B at 08:20, never reached C". Nothing is listed to check.
- With the watches from 07:30, n0800 was really canceled. It's still called turned back, and no trip is missing.
- Noting seconds, as NOTES.md advises, doesn't help. With B at 08:20:30, C at 08:20:20 and the bus seen farther on, it still filled both trips.

**3. Two late buses for two trips are reported as a missing trip and an extra bus.**

    trip n0800:  A 08:00, B 08:05, C 08:15, D 08:25
    trip n0830:  A 08:30, B 08:35, C 08:45, D 08:55
    watch:       B from 07:30 to 10:00
    sightings:   B 08:30 bus 401, B 08:48 bus 402

- *Right answer:* both ran, 25 and 13 minutes late, and each in its own window. With 08:47 in place of 08:48, they're both called late. NOTES.md lets a bus be taken for the next trip only "if that one is empty", and here it has a bus of its own. Nor are the buses "all a headway late".
- *The program:* n0800 is "missing", 401 is "5 min early" on n0830, and 402 "fills no trip".
- Buses at 08:34 and 08:38, which are 29 and 3 minutes late, give a missing trip too. That's the usual way for two buses to come together.

### For the owner to decide
Each of these was seen, and could hurt a user. README.md or NOTES.md allows it.

1. **Should one sighting stretch a blank end over a whole day?** Watch B from 07:00 with no end, and from 17:00 to 18:00. If the evening's volunteer also notes a bus at 18:05, the morning's watch ends then. On a half-hourly route that gave 18 false missing trips and average waits of up to 515 minutes. The only sign is "taken to end at 18:05". A bus noted a minute before the evening's watch does the same. So does one noted at `24:05` by a volunteer whose own blank watch starts at `00:00` on the next date.
2. **Should a watch with no end be left out though its stop has later sightings?** Watch B from 07:00 with no end, and from 07:30 to 09:00, with the first bus at 08:05. The first watch is left out, so the canceled 07:05 isn't reported. The ticket says that any sighting counts. This is the open question in NOTES.md.
3. **Should a bus that was held up be "on time"?** One that's on time at B and 90 minutes late at the next stop is counted as on time. Its second sighting is listed as filling no trip. If the next trip was canceled, a bus that's only 36 minutes late there is called turned back on its own trip, and started short on that one.
4. **Should a fleet number with no digit or letter be unread?** Only a blank or `?` is. With `-` for two unread buses, they became one bus, and two punctual trips were called late and turned back.
5. **Should a cell be allowed to span lines in the notes?** In a file that's typed by hand, two ditto marks (`"`) in a column of remarks make one cell of the rows between them. Two sightings were lost that way, with no warning, and their trips were called missing.
6. **Should a diversion cut a journey?** A bus that's noted at a stop off its route, between two that are on it, was called turned back. It also filled the canceled trip ahead, as started short.
7. **Should these false verdicts come with a warning?** Nothing is listed to check when a volunteer overlooks a bus at its first watched stop (started short), or notes a waiting bus twice, 11 minutes apart (turned back). Nor is it when a bus turns at a watched stop that both directions share ("never came to" that stop), which is already down for a later ticket.
