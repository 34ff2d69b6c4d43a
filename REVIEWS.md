# Reviews

## 2027-01-07, after speed restrictions
I found no wrong answer, lost answer or panic. Both bugs are misses of the ticket's time.

### Bugs
Both inputs are the month on the large line, which `PROGRAM=tmp/main python3 test/large.py 30` leaves
in large.txt. Its bookings end at line 39049, and it takes 0.3 seconds on four cores.

1. **Two `retime` lines make the month take 102 seconds.**
   - Input: put `retime down-fast-74 240` and `retime down-slow-74 240` after line 39049. That's one
     flood over both down tracks, with the ticket's own running time.
   - Right: "a few seconds at most", as TICKET.md says of the month with a few dozen such lines. It
     makes no exception for restrictions that stay, which NOTES.md asks about.
   - Seen: exit 0 after 102 seconds. With the same on both up tracks too, it had answered 57% of the
     requests when I stopped it at 100 seconds. README.md's nearest figure is 14 seconds for six.
2. **Restrictions that are all lifted take up to 43 seconds,** if they cover both tracks of a heading.
   - Input: nine floods, one at a time, in 36 lines. For k from 0 to 8, take `down-fast-N` and
     `down-slow-N` with N = 16k + 2. Retime both to T after line 39049 + 5426k of the original file,
     and give both their old times again 2,713 lines later.
   - Right: a few seconds at most, as above. NOTES.md's question doesn't cover lifted restrictions,
     and README.md promises under a second for T = 240, and 4 to 5 for ten minutes to an hour.
   - Seen: 4 seconds for T = 240, 26 for T = 600 and 43 for T = 3600. With the cancellations first
     and the requests in time order, as a controller would give them, T = 240 takes 9 seconds.

### For the owner to decide
These are as NOTES.md and README.md describe, but could hurt a user.
- A train above a `retime` line keeps its full speed, and nothing says which trains those are. On
  example/line.txt, `extra early 18:00 Churchgate-2 Central-2` above `retime fast-2 240` has 70
  seconds in fast-2, while a 17:00 train below it has 240. Should a restriction list such trains?
- A restriction above the bookings can make a good timetable clash with itself, and then no request
  is answered. `retime fast-2 240` before example/booked.txt stops the run with 2 at fast-806.
- Closing a section for good makes a request that needs it very slow, unless it has `by`. On the
  large line with no other train, `book shut 0:00 down-slow-144+4294967000` and then
  `extra x 8:00 down-slow-0 down-slow-144` take 65 seconds, for a path 136 years away.

### What I tried
- 94,000 random inputs with 2.2 million requests, against a planner that I wrote from README.md.
  They had loops, single track, stations, stops, deadlines, cancellations, `retime` lines, track
  added late, and times at slice edges and at the clock's end. Arrivals, last platforms, refusals,
  gaps, printed stops and waits, and exit codes all agreed, and no path had a needless loop. Each
  input gave the same output all at once as line by line. I didn't check ties between routes.
- 50,000 copies of the example with odd bytes, comments, line endings and numbers put in or cut out.
  None panicked, hung or echoed an escape character.
- Each mistake in a `retime` line, the largest running time, and a slowed booking around a quicker one.
- The month from a file, a link, a pipe and on one core, which all gave the same output. Also a file
  given twice, cut short or emptied during the run, a folder, and the program piped into itself.
- test/large.py's check of every path passes on bug 2's output for T = 3600.
