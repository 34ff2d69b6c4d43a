# Reviews

## 2027-01-07, after speed restrictions
I found no wrong answer, lost answer or panic. Both bugs are misses of the ticket's time.

### Bugs
Both inputs are the month on the large line, which `PROGRAM=tmp/main python3 test/large.py 30` leaves
in large.txt. Its bookings end at line 39049, and it takes 0.3 seconds on four cores.

1. **Two `retime` lines make the month take 102 seconds.**
   - Input: put `retime down-fast-74 240` and `retime down-slow-74 240` after line 39049. That's one
     flood over both down tracks, with the ticket's own running time.
   - Right: "a few seconds at most", as TICKET.md says of the month with a few dozen such lines. It
     makes no exception for restrictions that stay, which NOTES.md asks about.
   - Seen: exit 0 after 102 seconds. With the same on both up tracks too, it had answered 57% of the
     requests when I stopped it at 100 seconds. README.md's nearest figure is 14 seconds for six.
2. **Restrictions that are all lifted take up to 43 seconds,** if they cover both tracks of a heading.
   - Input: nine floods, one at a time, in 36 lines. For k from 0 to 8, take `down-fast-N` and
     `down-slow-N` with N = 16k + 2. Retime both to T after line 39049 + 5426k of the original file,
     and give both their old times again 2,713 lines later.
   - Right: a few seconds at most, as above. NOTES.md's question doesn't cover lifted restrictions,
     and README.md promises under a second for T = 240, and 4 to 5 for ten minutes to an hour.
   - Seen: 4 seconds for T = 240, 26 for T = 600 and 43 for T = 3600. With the cancellations first
     and the requests in time order, as a controller would give them, T = 240 takes 9 seconds.

### For the owner to decide
These are as NOTES.md and README.md describe, but could hurt a user.
- A train above a `retime` line keeps its full speed, and nothing says which trains those are. On
  example/line.txt, `extra early 18:00 Churchgate-2 Central-2` above `retime fast-2 240` has 70
  seconds in fast-2, while a 17:00 train below it has 240. Should a restriction list such trains?
- A restriction above the bookings can make a good timetable clash with itself, and then no request
  is answered. `retime fast-2 240` before example/booked.txt stops the run with 2 at fast-806.
- Closing a section for good makes a request that needs it very slow, unless it has `by`. On the
  large line with no other train, `book shut 0:00 down-slow-144+4294967000` and then
  `extra x 8:00 down-slow-0 down-slow-144` take 65 seconds, for a path 136 years away.

### What I tried
- 94,000 random inputs with 2.2 million requests, against a planner that I wrote from README.md.
  They had loops, single track, stations, stops, deadlines, cancellations, `retime` lines, track
  added late, and times at slice edges and at the clock's end. Arrivals, last platforms, refusals,
  gaps, printed stops and waits, and exit codes all agreed, and no path had a needless loop. Each
  input gave the same output all at once as line by line. I didn't check ties between routes.
- 50,000 copies of the example with odd bytes, comments, line endings and numbers put in or cut out.
  None panicked, hung or echoed an escape character.
- Each mistake in a `retime` line, the largest running time, and a slowed booking around a quicker one.
- The month from a file, a link, a pipe and on one core, which all gave the same output. Also a file
  given twice, cut short or emptied during the run, a folder, and the program piped into itself.
- test/large.py's check of every path passes on bug 2's output for T = 3600.

## 2027-01-07, second review: ties, and other shapes of input
I found one bug, in the choice between routes. The program hasn't changed since the review above, so
its two bugs still stand.

### Bug
1. **A train takes a needless detour if it ends in a section without `wait` that it can enter from
   either end.** The track that it holds can get a later request refused.
   - Input:

         gap 60
         section A 30 wait
         section main 60
         section loop 600
         section B 30 wait
         both A main B
         both A loop B
         book works 8:00 main+1800
         extra x 8:00 A main
         extra y 8:20 A loop by 8:35

   - Right: x starts at 08:31:30 and runs straight from A into main, to arrive at 08:33:00. NOTES.md
     says that of the paths that arrive equally early, direct routes are favored. Then y runs from
     08:20:00 to 08:30:30, and the exit code is 0. The program gives just that if the track is
     written as `both B main A` and `both B loop A`, or if main is a `wait` section.
   - Seen: x starts at 08:21:00 and goes A, loop, B, main, to arrive at the same 08:33:00. Then comes
     `y: no path arrives by 08:35:00`, and the exit code is 1.
   - Requests with calls and stops do it too. It was 405 of the 127,000 random paths below.

### For the owner to decide
- A train that has to go out and back for a call, and is held up later, makes the call at once and
  then stands on the line for the whole hold-up, where it could have started late. On
  example/line.txt:

      book works 8:00 Dadar-1+14400
      extra x 8:00 Central-1 siding Dadar-1
      extra y 9:00 Churchgate-1 Charni-Road-1 Central-1 by 10:00

  x starts at 08:01:00, waits 14,175 seconds in Central-1 and arrives at 12:02:00, and y is refused.
  Asked for at 11:57:15, x takes the same route with no waits and arrives as early, and y runs. On
  single track, a return trip stood for 21 hours in this way. NOTES.md favors short waits, but its
  rule about running out and back can be read to require this, so I don't count it as a bug. Should
  that rule apply where it saves no trip?

### What I tried
- 127,000 paths on 20,000 random layouts, with stations, stops and `retime` lines, against a planner
  that I wrote from NOTES.md's rule for ties. Apart from the bug, they differed only where its path
  came back to a `wait` section, since it lacks the rule about running out and back. In 407 of those
  the program's path had fewer sections, and in 922 it didn't, as in the case above.
- The same inputs with all times shifted, the sections declared in another order, the track laid
  twice, the platforms reversed at all but the last place, and `by` set to each arrival. No path
  changed. Swapping `up` and `down` changed some, each first at a train that ended without `wait`.
- The month with no `retime`, against the build from before the ticket. Both take 0.33 seconds.
- The month with bookings and requests interleaved, in reverse order, with deadlines, with each
  request canceled, with a `retime` after each, between stations, on a ring, with single track, and
  with one section slowed to as much as 11 days and then restored. Each took under 4 seconds.
- 10,000 short requests on a line of 10,000 sections take 4.5 seconds, and on one of 50,000 take 29.
  That's far larger than any suburban line.
- Three busy days with restrictions, stops and deadlines gave the same output in batches as singly.
- Names in Devanagari, over 32 bytes long, or like keywords. Standard input that's closed or partly
  read, a pipe among the files, a conversation over non-blocking pipes, and a reader that stalls for
  15 seconds. All gave the right output or a clean error.
