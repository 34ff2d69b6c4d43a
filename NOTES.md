# Notes

## Rules that must always hold
1. No two trains hold the same section at once, and the gap passes between one leaving a section
   and the next entering it, however long a stop is and whatever running time each was given.
2. A booked train never moves, and nor does an extra one once it's placed. So a later booking that
   clashes with an extra train is refused, and canceling one train doesn't speed up another.
3. An extra train follows the track, and waits only where waiting is allowed.
4. Canceling a train frees exactly the moments that it had reserved.
5. An extra train arrives as early as it can over all platforms and routes, and is only refused if
   there's no path for it.
6. An input gets the same answers, exit code and line numbers whether its lines end in LF, CR LF or
   CR.
7. An extra train visits every place that was asked for, in order, and stands there for its whole
   stop.
8. A train runs through each section in the time that the last `section` or `retime` line above it
   gave, however early or late in the day it runs. A `retime` never changes a train above it, and
   bookings below it that clash because of it stop the run.
9. If the rules for ties would bring an extra train to any section twice, it starts as late as it
   can for the same arrival and last platform. It gets the path that it would get if it were asked
   for at that time, which may no longer come back to a section.

## Other rules

### Ties
Of the paths that arrive equally early, an extra train gets the one that these rules lead to. That
isn't always the one with the latest start or the least waiting.
- It ends at the platform that's listed first. The order of a station's platforms only matters at
  the last place.
- Then, section by section from the destination back, it takes the most direct way in, then the
  shortest wait, and then the track that was laid first. A way is more direct if it's quicker on an
  empty line, from the start and through the places visited so far. All the ways into the last
  section are compared, from either end.
- It never runs out and back to a section where it could have kept waiting, unless it makes a visit
  on the way that it couldn't have made by the time it left.

### Trains
- A train is a point: it leaves one section in the second that it enters the next.
- A train needs no gap behind itself, so it may go straight back into a section that it just left.
- A booked train has to follow the track, but may stop or turn back anywhere.
- An extra train may start late from any section, and holds no track until it starts. It leaves the
  line once it has run through its last section.
- A visit to a section without `wait` doesn't let an extra train turn back there.
- If several of a train's stays could be the visit to a place, the stop is shown on the first.
- A request that finds no path reserves nothing and isn't tried again, so there's no train of that
  name to cancel.
- Canceling a train frees its name.

### Input
- `+0` counts as writing a stop. So it needs a station or a `wait` section, and
  `extra x 8:00 a+0 a` isn't the request for one section twice.
- Track may be added between trains.
- A name is one word, with no `+`, `#` or control character.
