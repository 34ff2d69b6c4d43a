# Notes

## Open questions
None.

## Rules that must always hold
1. No two trains hold the same section at once, and the gap passes between one leaving a section
   and the next entering it, however long a stop is and whatever running time each was given.
2. A booked train never moves, and nor does an extra one once it's placed, even if a section on its
   path is retimed.
3. An extra train follows the track, and waits only where waiting is allowed.
4. Canceling a train frees exactly the moments that it had reserved.
5. An extra train arrives as early as it can over all platforms and routes, and is only refused if
   there's no path for it.
6. An input gets the same answers, exit code and line numbers whether its lines end in LF, CR LF or
   CR.
7. An extra train visits every place that was asked for, in order, and stands there for its whole
   stop.
8. A train that's booked or requested below a `retime` line is given that running time, until the
   section's next one.
9. An extra train whose path comes to a section twice couldn't have started later for the same
   arrival and last platform.

## Other rules
- A train is a point: it leaves one section in the second that it enters the next.
- The gap is at least 1 second, or two trains could pass through each other on single track. It's at
  most a day, or a slip of a few digits could use up the memory.
- Only the clock limits a running time or a stay, since a section may be closed for years.
- A train needs no gap behind itself, so it may go straight back into a section that it just left.
- An extra train may start late from any section, and holds no track until it starts. It leaves the
  line once it has run through its last section.
- A later booking never pushes out an extra train. The booking is refused.
- A booked train can be canceled.
- All extra trains run at the sections' latest speeds, and stand only for their stops and waits.
- A `retime` goes by its place in the input, and not by the clock. A train above it keeps the old
  time however late in the day it runs, and isn't listed. One below it gets the new time however
  early, and bookings that clash because of that stop the run.
- `+0` counts as writing a stop. So it needs a station or a `wait` section, and
  `extra x 8:00 a+0 a` isn't the request for one section twice.
- A booked train has to follow the track, but may stop or turn back anywhere.
- Requests are served one at a time, so an early one may take a path that a later one needed.
- Of the paths that arrive equally early, one that ends at the platform listed first is taken. Then
  direct routes and short waits are favored, section by section from the destination back, and then
  the track that was laid first. A route is more direct if it's quicker on an empty line, from the
  start and by way of the calls so far. All the ways into the last section are compared, from either
  end. That isn't always the latest start or the least waiting, and the order of a station's
  platforms only matters at the last place.
- An extra train never runs out and back to a section where it could have kept waiting, unless it
  makes a call on the way that it couldn't have made by the time it left.
- If the path that those rules give would come to any section twice, the train starts as late as it
  can for the same arrival and last platform. It gets the path that it would get if it were asked
  for at that time, which may no longer come back to a section.
- If several of a train's stays could be the visit to a place, the stop is shown on the first.
- A call in a section without `wait` doesn't let a train turn back there.
- A station can't be changed once it's named.
- A request that finds no path reserves nothing, so there's no train of that name to cancel.
- Canceling a train frees its name, and doesn't retry or speed up any other.
- Track may be added between trains. A name is one word, with no `+`, `#` or control character.
- Times are 32-bit counts of seconds, so the clock ends at 1193046:28:15.
