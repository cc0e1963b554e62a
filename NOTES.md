# Notes

## Open questions about the spec
- **What form does the timetable take?** The spec doesn't say. It's an unzipped GTFS feed, since that's what operators publish.
- **How wide is a trip's "allowed window"?** From 5 minutes before it's due at a stop until 30 minutes after. Options change both.
- **Does "someone watched throughout" mean one person, or every stop?** One of the trip's stops is enough, and volunteers who relieve each other with no gap count as one watch. Two stops that were each watched for half of the window don't.
- **What about riders who are still waiting when a watch ends?** Their wait counts until the watch ends, and the figure is marked as a lower bound. Leaving them out would hide the worst gaps.

## Rules that must always hold
1. One observed journey fills at most one scheduled trip, and a trip is filled by at most one journey.
2. No bus is in two places at once.
3. A trip is called missing only if someone watched throughout its allowed window.
4. The operator isn't blamed for a missing or turned bus when an unidentified one that passed could have been it.
5. Unwatched periods never add to waiting time.
