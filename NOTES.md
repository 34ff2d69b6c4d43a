# Notes

## Open questions
- **May an extra train start late from a section where waiting isn't allowed?** For now it may. A
  request gives the earliest start, and the train holds no track until it starts, as if it stood in
  a car shed. In the same way, it leaves the line once it has run through its last section.
- **Should a booked train push out an extra one that was placed first?** For now it doesn't. Lines
  are carried out in order, and the later booking is refused. List the booked trains first.
- **Can a booked train be canceled?** For now it can. "Booked trains never move" is taken to mean
  that the planner never changes one by itself.

## Rules that must always hold
1. No two trains hold the same section at once, and the gap passes between one leaving a section
   and the next entering it.
2. A booked train never moves, and nor does an extra one once it's placed.
3. An extra train follows the track, and waits only where waiting is allowed.
4. Canceling a train frees exactly the moments that it had reserved.
5. An extra train arrives as early as it can, and is only refused if there's no path for it.
