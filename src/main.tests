// These tests run the real main on a simulated machine.
import tasks
import server/scenarios { CommandResult, becomes_true, run_command, start_command }

// A platform, a stretch of line where no train may wait, and another platform.
const line = "gap 30\nsection a 20 wait\nsection b 60\nsection c 20 wait\ndown a b c\n"

fn with_tool(scene: fn()) {
  scenarios.run(
    main,
    autostart: false,
    files: [("line", line), ("trains", "book t 8:00 a b c\ncancel t\ncancel t\n")],
    scene,
  )
}

// Runs the tool on the five lines above, followed by these.
fn run_on_line(input: Str) -> CommandResult { run_command("", input: line + input) }

fn refusal(message: Str) -> CommandResult {
  CommandResult { exit_code: 2, stderr: "track-planner: {message}\n" }
}

test "a booking that comes too close is refused until the other is canceled" with scenarios {
  with_tool(() => {
    first = "book first 8:00 a+10 b c\n"
    expect run_on_line(first + "book second 8:01:40 a b c") == CommandResult {}
    expect run_on_line(first + "book second 8:01:39 a b c") == refusal(
      "<stdin>:7: b at 08:01:59-08:02:59 is too close to first, which is there at 08:00:30-08:01:30"
    )
    expect run_on_line(first + "cancel first\nbook second 8:01:39 a b c")
      == CommandResult { stdout: "first: canceled\n" }
  })
}

// An extra train has to leave the shed before one train blocks it, and then wait for the other.
const squeeze = """
  gap 10
  section shed 5
  section a 20 wait
  section b 60
  down shed a b
  book ahead 8:00 b
  book behind 8:00:20 shed+200

  """

test "an extra train's path and waits are printed" with scenarios {
  with_tool(() => {
    expected = """
      relief: starts 08:00:05, arrives 08:02:10, waits 40 s
        08:00:05-08:00:10  shed
        08:00:10-08:01:10  a  waits 40 s
        08:01:10-08:02:10  b

      """
    expect run_command("", input: squeeze + "extra relief 8:00 shed b")
      == CommandResult { stdout: expected }
  })
}

test "an extra train holds its track until it's canceled" with scenarios {
  with_tool(() => {
    input = "extra x 8:00 b b\nextra y 8:00 b b\ncancel x\nextra z 8:00 b b\n"
    expected = """
      x: starts 08:00:00, arrives 08:01:00, no waits
        08:00:00-08:01:00  b
      y: starts 08:01:30, arrives 08:02:30, no waits
        08:01:30-08:02:30  b
      x: canceled
      z: starts 08:00:00, arrives 08:01:00, no waits
        08:00:00-08:01:00  b

      """
    expect run_on_line(input) == CommandResult { stdout: expected }
  })
}

test "an extra train takes a slow diversion, timed to come in behind another" with scenarios {
  with_tool(() => {
    input = """
      gap 60
      section start 60
      section main 60
      section goods 7200
      section end 60
      down start main end
      down start goods end
      book works 8:00 main+21600
      book local 10:01 end+600
      extra x 8:00 start end

      """
    expected = """
      x: starts 08:12:00, arrives 10:14:00, no waits
        08:12:00-08:13:00  start
        08:13:00-10:13:00  goods
        10:13:00-10:14:00  end

      """
    expect run_command("", input: input) == CommandResult { stdout: expected }
  })
}

// A slow line and a fast one, with three stations.
const suburb = """
  gap 60
  section Churchgate-1 30 wait
  section Churchgate-2 30 wait
  section slow-1 90
  section fast-1 60
  section Central-1 30 wait
  section Central-2 30 wait
  section slow-2 90
  section fast-2 60
  section Dadar-1 30 wait
  section Dadar-2 30 wait
  down Churchgate-1 slow-1 Central-1 slow-2 Dadar-1
  down Churchgate-2 fast-1 Central-2 fast-2 Dadar-2
  station Churchgate Churchgate-1 Churchgate-2
  station Central Central-1 Central-2
  station Dadar Dadar-1 Dadar-2

  """

test "a train stops at whichever platforms get it there soonest" with scenarios {
  with_tool(() => {
    input = """
      extra relief 8:00 Churchgate+20 Central+30 Dadar+40
      extra second 8:00 Churchgate+20 Central+30 Dadar+40
      extra empty 9:00 Churchgate slow-2 Dadar+0

      """
    expected = """
      relief: starts 08:00:00, arrives 08:05:00, no waits
        08:00:00-08:00:50  Churchgate-2  stops 20 s
        08:00:50-08:01:50  fast-1
        08:01:50-08:02:50  Central-2  stops 30 s
        08:02:50-08:03:50  fast-2
        08:03:50-08:05:00  Dadar-2  stops 40 s
      second: starts 08:00:00, arrives 08:06:00, no waits
        08:00:00-08:00:50  Churchgate-1  stops 20 s
        08:00:50-08:02:20  slow-1
        08:02:20-08:03:20  Central-1  stops 30 s
        08:03:20-08:04:50  slow-2
        08:04:50-08:06:00  Dadar-1  stops 40 s
      empty: starts 09:00:00, arrives 09:04:30, no waits
        09:00:00-09:00:30  Churchgate-1
        09:00:30-09:02:00  slow-1
        09:02:00-09:02:30  Central-1
        09:02:30-09:04:00  slow-2
        09:04:00-09:04:30  Dadar-1

      """
    expect run_command("", input: suburb + input) == CommandResult { stdout: expected }
  })
}

test "a train takes the platform that leads on soonest, and not the one that it can reach first"
    with scenarios {
  with_tool(() => {
    input = """
      book works 8:00 fast-2+1800
      extra relief 8:00 Churchgate Central+30 Dadar

      """
    expected = """
      relief: starts 08:00:00, arrives 08:05:00, no waits
        08:00:00-08:00:30  Churchgate-1
        08:00:30-08:02:00  slow-1
        08:02:00-08:03:00  Central-1  stops 30 s
        08:03:00-08:04:30  slow-2
        08:04:30-08:05:00  Dadar-1

      """
    expect run_command("", input: suburb + input) == CommandResult { stdout: expected }
  })
}

test "a stop is never made around another train" with scenarios {
  with_tool(() => {
    input = """
      book fast 8:05 Central-2
      extra relief 8:00 Churchgate Central-2+600 Dadar

      """
    expected = """
      relief: starts 08:05:00, arrives 08:18:30, no waits
        08:05:00-08:05:30  Churchgate-2
        08:05:30-08:06:30  fast-1
        08:06:30-08:17:00  Central-2  stops 600 s
        08:17:00-08:18:00  fast-2
        08:18:00-08:18:30  Dadar-2

      """
    expect run_command("", input: suburb + input) == CommandResult { stdout: expected }
  })
}

test "a wait beyond a stop is shown after it, and only the wait is in the total" with scenarios {
  with_tool(() => {
    input = """
      book behind 8:02:30 fast-1+3600
      book ahead 8:01:15 fast-2
      extra relief 8:00 Churchgate-2 Central+30 Dadar

      """
    expected = """
      relief: starts 08:00:00, arrives 08:04:45, waits 45 s
        08:00:00-08:00:30  Churchgate-2
        08:00:30-08:01:30  fast-1
        08:01:30-08:03:15  Central-2  stops 30 s, waits 45 s
        08:03:15-08:04:15  fast-2
        08:04:15-08:04:45  Dadar-2

      """
    expect run_command("", input: suburb + input) == CommandResult { stdout: expected }
  })
}

test "a train passes its last place out of turn, and canceling it frees its stops" with scenarios {
  with_tool(() => {
    input = """
      gap 120
      section a 30 wait
      section ab 60
      section b 30 wait
      section bc 20
      section c 30 wait
      both a ab b bc c
      extra shuttle 8:00 a c+15 b+10
      extra follower 8:00 a b by 8:06:34
      cancel shuttle
      book local 8:00 a ab b bc c+15 bc b+10

      """
    expected = """
      shuttle: starts 08:00:00, arrives 08:04:05, no waits
        08:00:00-08:00:30  a
        08:00:30-08:01:30  ab
        08:01:30-08:02:00  b
        08:02:00-08:02:20  bc
        08:02:20-08:03:05  c  stops 15 s
        08:03:05-08:03:25  bc
        08:03:25-08:04:05  b  stops 10 s
      follower: no path arrives by 08:06:34
      shuttle: canceled

      """
    expect run_command("", input: input) == CommandResult { exit_code: 1, stdout: expected }
  })
}

test "a refusal names the first place that can't be reached, and a deadline counts the last stop"
    with scenarios {
  with_tool(() => {
    input = """
      extra x 8:00 Dadar+20 Central Churchgate
      extra x 8:00 Churchgate slow-1 Central+30 fast-2 Dadar
      extra x 8:00 Churchgate Central+30 Dadar+40 by 8:04:39
      extra x 8:00 Churchgate Central+30 Dadar+40 by 8:04:40

      """
    expected = """
      x: no route leads from Dadar to Central
      x: no route leads from Churchgate to fast-2 by way of slow-1, Central
      x: no path arrives by 08:04:39
      x: starts 08:00:00, arrives 08:04:40, no waits
        08:00:00-08:00:30  Churchgate-2
        08:00:30-08:01:30  fast-1
        08:01:30-08:02:30  Central-2  stops 30 s
        08:02:30-08:03:30  fast-2
        08:03:30-08:04:40  Dadar-2  stops 40 s

      """
    expect run_command("", input: suburb + input)
      == CommandResult { exit_code: 1, stdout: expected }
  })
}

test "of equally early paths, one ends at the platform that's listed first" with scenarios {
  with_tool(() => {
    input = """
      gap 60
      section yard 30
      section Bandra-1 30 wait
      section Bandra-2 30 wait
      down yard Bandra-1
      down yard Bandra-2
      station Bandra Bandra-2 Bandra-1
      extra first 8:00 yard Bandra+300
      extra second 8:00 yard Bandra+300
      extra third 8:00 yard yard

      """
    expected = """
      first: starts 08:00:00, arrives 08:06:00, no waits
        08:00:00-08:00:30  yard
        08:00:30-08:06:00  Bandra-2  stops 300 s
      second: starts 08:01:30, arrives 08:07:30, no waits
        08:01:30-08:02:00  yard
        08:02:00-08:07:30  Bandra-1  stops 300 s
      third: starts 08:03:00, arrives 08:03:30, no waits
        08:03:00-08:03:30  yard

      """
    expect run_command("", input: input) == CommandResult { stdout: expected }
  })
}

test "a return trip on single track starts late, and leaves the line free" with scenarios {
  with_tool(() => {
    input = """
      gap 60
      section A 30 wait
      section ab 120
      section B 30 wait
      section bc 120
      section C 30 wait
      both A ab B bc C
      book works 8:05 A+7200
      extra x 8:00 B C+60 A
      extra y 9:00 C B by 9:30

      """
    expected = """
      x: starts 09:58:00, arrives 10:07:00, no waits
        09:58:00-09:58:30  B
        09:58:30-10:00:30  bc
        10:00:30-10:02:00  C  stops 60 s
        10:02:00-10:04:00  bc
        10:04:00-10:04:30  B
        10:04:30-10:06:30  ab
        10:06:30-10:07:00  A
      y: starts 09:00:00, arrives 09:03:00, no waits
        09:00:00-09:00:30  C
        09:00:30-09:02:30  bc
        09:02:30-09:03:00  B

      """
    expect run_command("", input: input) == CommandResult { stdout: expected }
  })
}

test "a return trip starts as late as its call allows, and waits for the rest" with scenarios {
  with_tool(() => {
    input = """
      gap 60
      section A 30 wait
      section ab 120
      section B 30 wait
      section bc 120
      section C 30 wait
      both A ab B bc C
      book works 8:05 A+7200
      book stabled 8:30 C+10800
      extra x 8:00 B C+60 A

      """
    expected = """
      x: starts 08:25:00, arrives 10:07:00, waits 5580 s
        08:25:00-08:25:30  B
        08:25:30-08:27:30  bc
        08:27:30-08:29:00  C  stops 60 s
        08:29:00-08:31:00  bc
        08:31:00-10:04:30  B  waits 5580 s
        10:04:30-10:06:30  ab
        10:06:30-10:07:00  A

      """
    expect run_command("", input: input) == CommandResult { stdout: expected }
  })
}

test "a train starts late, rather than run a lap of a ring" with scenarios {
  with_tool(() => {
    input = """
      gap 10
      section A 30 wait
      section ab 20
      section B 30 wait
      section bc 20
      section C 30 wait
      section cd 20
      section D 30 wait
      section back 60
      down A ab B bc C cd D back A
      book k1 8:00:40 A+250
      book k2 8:02 B+220
      book k3 8:02:50 C+250
      book k4 8:03:10 cd+380
      book k5 8:07:30 B
      book k6 8:08:50 B
      extra x 8:00 A B+30 C+30 D

      """
    expected = """
      x: starts 08:05:30, arrives 08:10:50, waits 80 s
        08:05:30-08:06:00  A
        08:06:00-08:06:20  ab
        08:06:20-08:07:20  B  stops 30 s
        08:07:20-08:07:40  bc
        08:07:40-08:10:00  C  stops 30 s, waits 80 s
        08:10:00-08:10:20  cd
        08:10:20-08:10:50  D

      """
    expect run_command("", input: input) == CommandResult { stdout: expected }
  })
}

test "a train that would come to a section twice starts at the last second that it can"
    with scenarios {
  with_tool(() => {
    input = """
      gap 2
      section A 5 wait
      section B 3 wait
      section C 2 wait
      section D 4 wait
      section E 5 wait
      both A B C D E
      down A C
      up E A
      book local 8:00:40 A C D
      extra x 8:00:28 B+2 D A+8

      """
    expected = """
      x: starts 08:00:31, arrives 08:01:00, no waits
        08:00:31-08:00:36  B  stops 2 s
        08:00:36-08:00:38  C
        08:00:38-08:00:42  D
        08:00:42-08:00:47  E
        08:00:47-08:01:00  A  stops 8 s

      """
    expect run_command("", input: input) == CommandResult { stdout: expected }
  })
}

// It could start much later and arrive as early, but at E2.
test "a train doesn't start later if that would take it to another last platform" with scenarios {
  with_tool(() => {
    input = """
      gap 60
      section B 30 wait
      section C 30 wait
      section link 60
      section loop 30 wait
      section E1 30 wait
      section E2 30 wait
      both B C
      down B link loop E1
      down B E2
      station End E1 E2
      book w1 8:00 E1+7110
      book w2 8:00 E2+7110
      book w3 8:30 link+7200
      extra x 8:00 B C+60 End

      """
    expected = """
      x: starts 08:25:30, arrives 10:00:30, waits 5430 s
        08:25:30-08:26:00  B
        08:26:00-08:27:30  C  stops 60 s
        08:27:30-08:28:00  B
        08:28:00-08:29:00  link
        08:29:00-10:00:00  loop  waits 5430 s
        10:00:00-10:00:30  E1

      """
    expect run_command("", input: input) == CommandResult { stdout: expected }
  })
}

// Without the shunter, the ties would send the train into the siding and back, so it starts as late
// as it can, by the goods line. The shunter comes nowhere near that path.
test "a request sees a new train that's only in the way of the loop that made it start late"
    with scenarios {
  with_tool(() => {
    input = """
      gap 60
      section yard 30
      section main 60
      section junction 30
      section siding 30 wait
      section branch 120
      section halt 30 wait
      section goods 600
      section depot 30
      down yard main junction depot
      down junction siding junction
      down yard branch halt junction
      down yard goods depot
      book w1 8:03 main+7200
      book w2 8:03 junction+3330
      book w3 8:10 branch+7200
      book w4 8:00 depot+3540
      extra shunter 8:30 siding siding
      extra x 8:00 yard depot
      cancel x
      cancel shunter
      extra y 8:00 yard depot

      """
    expected = """
      shunter: starts 08:30:00, arrives 08:30:30, no waits
        08:30:00-08:30:30  siding
      x: starts 08:06:30, arrives 09:01:00, waits 3030 s
        08:06:30-08:07:00  yard
        08:07:00-08:09:00  branch
        08:09:00-09:00:00  halt  waits 3030 s
        09:00:00-09:00:30  junction
        09:00:30-09:01:00  depot
      x: canceled
      shunter: canceled
      y: starts 08:50:00, arrives 09:01:00, no waits
        08:50:00-08:50:30  yard
        08:50:30-09:00:30  goods
        09:00:30-09:01:00  depot

      """
    expect run_command("", input: input) == CommandResult { stdout: expected }
  })
}

test "a train takes the direct way into its last section, and leaves the loop free" with scenarios {
  with_tool(() => {
    input = """
      gap 60
      section A 30 wait
      section main 60
      section loop 600
      section B 30 wait
      both A main B
      both A loop B
      book works 8:00 main+1800
      extra x 8:00 A main
      extra y 8:20 A loop by 8:35

      """
    expected = """
      x: starts 08:31:30, arrives 08:33:00, no waits
        08:31:30-08:32:00  A
        08:32:00-08:33:00  main
      y: starts 08:20:00, arrives 08:30:30, no waits
        08:20:00-08:20:30  A
        08:20:30-08:30:30  loop

      """
    expect run_command("", input: input) == CommandResult { stdout: expected }
  })
}

test "a train with calls takes the direct way into its last section" with scenarios {
  with_tool(() => {
    input = """
      gap 60
      section O 30 wait
      section oa 60
      section A 30 wait
      section main 60
      section loop 600
      section B 30 wait
      both O oa A main B
      both A loop B
      book works 8:00 main+1800
      extra x 8:00 O A+45 main

      """
    expected = """
      x: starts 08:29:15, arrives 08:33:00, no waits
        08:29:15-08:29:45  O
        08:29:45-08:30:45  oa
        08:30:45-08:32:00  A  stops 45 s
        08:32:00-08:33:00  main

      """
    expect run_command("", input: input) == CommandResult { stdout: expected }
  })
}

test "a stop where trains may not wait ends the run" with scenarios {
  with_tool(() => {
    input = """
      extra x 8:00 Central Dadar
      extra y 9:00 Churchgate fast-1+30 Dadar
      extra z 10:00 Central Dadar

      """
    expected = """
      x: starts 08:00:00, arrives 08:02:00, no waits
        08:00:00-08:00:30  Central-2
        08:00:30-08:01:30  fast-2
        08:01:30-08:02:00  Dadar-2

      """
    expect run_command("", input: suburb + input) == CommandResult {
      ..refusal("<stdin>:18: an extra train can't stop in fast-1, as it isn't a wait section"),
      stdout: expected,
    }
  })
}

// Two routes to B1, and one to B2.
const monsoon = """
  gap 30
  section A 20 wait
  section fast 60
  section slow 90
  section B1 20 wait
  section B2 25 wait
  down A fast B1
  down A slow B1
  down fast B2
  station B B1 B2

  """

test "a request goes by a section's latest running time, and so does its choice of route"
    with scenarios {
  with_tool(() => {
    expected = """
      x: starts 08:00:00, arrives 08:02:00, no waits
        08:00:00-08:00:20  A
        08:00:20-08:01:40  fast
        08:01:40-08:02:00  B1

      """
    expect run_command("", input: monsoon + "retime fast 80\nextra x 8:00 A B1\n")
      == CommandResult { stdout: expected }

    input = "retime fast 150\nextra x 8:00 A B1\nretime fast 60\nextra y 9:00 A B1\n"
    lifted = """
      x: starts 08:00:00, arrives 08:02:10, no waits
        08:00:00-08:00:20  A
        08:00:20-08:01:50  slow
        08:01:50-08:02:10  B1
      y: starts 09:00:00, arrives 09:01:40, no waits
        09:00:00-09:00:20  A
        09:00:20-09:01:20  fast
        09:01:20-09:01:40  B1

      """
    expect run_command("", input: monsoon + input) == CommandResult { stdout: lifted }
  })
}

test "a booking goes by the new running time" with scenarios {
  with_tool(() => {
    input = "retime fast 120\nretime slow 300\nbook k 8:00 A fast B1+10\nextra x 8:00 A B1\n"
    expected = """
      x: starts 08:02:30, arrives 08:05:10, no waits
        08:02:30-08:02:50  A
        08:02:50-08:04:50  fast
        08:04:50-08:05:10  B1

      """
    expect run_command("", input: monsoon + input) == CommandResult { stdout: expected }
  })
}

test "a retimed platform may lose its trains, and stops and waits are on top of the new time"
    with scenarios {
  with_tool(() => {
    input = "retime B1 40\nextra x 8:00 A+10 B+30\nextra y 9:00 A B1+30\n"
    expected = """
      x: starts 08:00:00, arrives 08:02:25, no waits
        08:00:00-08:00:30  A  stops 10 s
        08:00:30-08:01:30  fast
        08:01:30-08:02:25  B2  stops 30 s
      y: starts 09:00:00, arrives 09:02:30, no waits
        09:00:00-09:00:20  A
        09:00:20-09:01:20  fast
        09:01:20-09:02:30  B1  stops 30 s

      """
    expect run_command("", input: monsoon + input) == CommandResult { stdout: expected }

    squeezed = """
      section a 10
      section p 20 wait
      section c 10
      retime p 45
      down a p c
      gap 10
      book k1 8:00:20 a+100
      book k2 8:00 c+80
      extra x 8:00 a p+15 c

      """
    waited = """
      x: starts 08:00:00, arrives 08:01:50, waits 30 s
        08:00:00-08:00:10  a
        08:00:10-08:01:40  p  stops 15 s, waits 30 s
        08:01:40-08:01:50  c

      """
    expect run_command("", input: squeezed) == CommandResult { stdout: waited }
  })
}

test "a new running time lasts into the next file, and counts toward a deadline" with scenarios {
  with_tool(() => {
    request = "extra x 8:00 A B1 by 8:01:40\n"
    scenarios.write_file("monsoon", monsoon + "retime fast 61\n")
    scenarios.write_file("today", request + "retime fast 500\nretime fast 45  # relaid\n" + request)
    expected = """
      x: no path arrives by 08:01:40
      x: starts 08:00:00, arrives 08:01:25, no waits
        08:00:00-08:00:20  A
        08:00:20-08:01:05  fast
        08:01:05-08:01:25  B1

      """
    expect run_command("monsoon today") == CommandResult { exit_code: 1, stdout: expected }
  })
}

test "a train above a restriction keeps its times, and canceling it frees just those"
    with scenarios {
  with_tool(() => {
    input = """
      book early 8:02 b
      retime b 600
      extra x 8:00 b b
      cancel early
      retime b 150
      extra y 8:00:30 b b
      book close 8:13:59 b

      """
    expected = """
      x: starts 08:03:30, arrives 08:13:30, no waits
        08:03:30-08:13:30  b
      early: canceled
      y: starts 08:00:30, arrives 08:03:00, no waits
        08:00:30-08:03:00  b

      """
    clash = "b at 08:13:59-08:16:29 is too close to x, which is there at 08:03:30-08:13:30"
    expect run_on_line(input)
      == CommandResult { ..refusal("<stdin>:12: {clash}"), stdout: expected }
  })
}

test "a section can be slowed until no train gets through before the clock ends" with scenarios {
  with_tool(() => {
    expect run_on_line("retime b 4294967295\nextra x 0:00 a c\nbook t 0:00 a b") == CommandResult {
      ..refusal("<stdin>:8: the train would run past 1193046:28:15"),
      stdout: "x: no path arrives by 1193046:28:15\n",
    }
  })
}

test "each mistake in a retime line is explained, and ends the run" with scenarios {
  with_tool(() => {
    (operands, message) = each(
      ("x 40", "there's no section named x"),
      ("B 40", "B is a station, and this line takes only sections"),
      ("fast 0", "0 isn't a number of seconds from 1 to 4294967295"),
      ("fast -1", "-1 isn't a number of seconds from 1 to 4294967295"),
      ("fast 4294967296", "4294967296 isn't a number of seconds from 1 to 4294967295"),
      ("", "expected retime SECTION SECONDS"),
      ("fast", "expected retime SECTION SECONDS"),
      ("fast 40 wait", "expected retime SECTION SECONDS"),
    )

    input = "extra x 8:00 A A\nretime {operands}\nextra y 9:00 A B1\n"
    expect run_command("", input: monsoon + input) == CommandResult {
      ..refusal("<stdin>:12: {message}"),
      stdout: "x: starts 08:00:00, arrives 08:00:20, no waits\n  08:00:00-08:00:20  A\n",
    }
  })
}

test "a train that has to start at once waits out a closure in a spur" with scenarios {
  with_tool(() => {
    input = """
      gap 30
      section shed 20
      section platform 20 wait
      section spur 20 wait
      section line 60
      down shed platform line
      both platform spur
      book works 8:00 line+21510
      book behind 8:00:50 shed+30000
      book through 8:01:10 platform
      book stabled 8:03 platform+21380
      extra x 8:00 shed line

      """
    expected = """
      x: starts 08:00:00, arrives 14:01:30, waits 21550 s
        08:00:00-08:00:20  shed
        08:00:20-08:00:40  platform
        08:00:40-14:00:10  spur  waits 21550 s
        14:00:10-14:00:30  platform
        14:00:30-14:01:30  line

      """
    expect run_command("", input: input) == CommandResult { stdout: expected }
  })
}

test "a slowed train waits for a quicker one, until that's canceled" with scenarios {
  with_tool(() => {
    input = """
      gap 30
      section A 20 wait
      section bridge 40
      section B 20 wait
      down A bridge B
      book quick 8:03 A bridge B
      retime bridge 600
      extra x 8:00 A B
      cancel quick
      cancel x
      extra x 8:00 A B

      """
    expected = """
      x: starts 08:04:10, arrives 08:14:50, no waits
        08:04:10-08:04:30  A
        08:04:30-08:14:30  bridge
        08:14:30-08:14:50  B
      quick: canceled
      x: canceled
      x: starts 08:00:00, arrives 08:10:40, no waits
        08:00:00-08:00:20  A
        08:00:20-08:10:20  bridge
        08:10:20-08:10:40  B

      """
    expect run_command("", input: input) == CommandResult { stdout: expected }
  })
}

test "a booking a second too close to an extra train ends the run, after that train's answer"
    with scenarios {
  with_tool(() => {
    input = """
      gap 60
      section A 30 wait
      section ab 90
      section B 30 wait
      down A ab B
      extra relief 8:00 A B
      book fits 8:02:30 A ab B
      book early 7:57:31 A ab B
      extra never 9:00 A B

      """
    expected = """
      relief: starts 08:00:00, arrives 08:02:30, no waits
        08:00:00-08:00:30  A
        08:00:30-08:02:00  ab
        08:02:00-08:02:30  B

      """
    clash = "ab at 07:58:01-07:59:31 is too close to relief, which is there at 08:00:30-08:02:00"
    expect run_command("", input: input)
      == CommandResult { ..refusal("<stdin>:8: {clash}"), stdout: expected }
  })
}

test "only a booked train may turn back in a section without wait" with scenarios {
  with_tool(() => {
    input = """
      gap 60
      section A 30 wait
      section neck 40
      section B 30 wait
      down A neck
      up neck B
      extra x 8:00 A B
      book shunt 8:00 A neck+20 B
      extra x 8:00 neck B
      cancel x
      extra y 8:00 B A
      cancel y

      """
    expected = """
      x: no route leads from A to B
      x: starts 08:02:30, arrives 08:03:40, no waits
        08:02:30-08:03:10  neck
        08:03:10-08:03:40  B
      x: canceled
      y: no route leads from B to A

      """
    expect run_command("", input: input)
      == CommandResult { ..refusal("<stdin>:12: there's no train named y"), stdout: expected }
  })
}

test "a request that can't be met reserves nothing, and the rest go on" with scenarios {
  with_tool(() => {
    expect run_on_line("extra x 8:00 c a\nextra x 8:00 a c by 8:01:39\nbook x 8:00 a b c")
      == CommandResult {
        exit_code: 1,
        stdout: "x: no route leads from c to a\nx: no path arrives by 08:01:39\n",
      }
  })
}

test "files are read in order, up to the first mistake" with scenarios {
  with_tool(() => {
    expect run_command("line trains")
      == CommandResult { ..refusal("trains:3: there's no train named t"), stdout: "t: canceled\n" }
    expect run_command("line x") == refusal("\"x\": no such file or folder")
    expect run_command("") == CommandResult {}
  })
}

test "each mistake is explained" with scenarios {
  with_tool(() => {
    expect run_command("", input: "section a 1\nbook t 0:00 a")
      == refusal("<stdin>:2: a gap line has to come before the first train")
    expect run_on_line("book t 8:00 a\nextra t 8:00 c a")
      == refusal("<stdin>:7: there's already a train named t")
    expect run_on_line("gap 30") == refusal("<stdin>:6: the gap has been given already")
    expect run_on_line("up c x") == refusal("<stdin>:6: there's no section named x")
    expect run_on_line("book t 8:00 b a") == refusal("<stdin>:6: no track leads from b to a")
    expect run_on_line("book t 8:00")
      == refusal("<stdin>:6: expected book TRAIN TIME SECTION[+SECONDS]...")
    expect run_on_line("book t 8:00 a+4294967295")
      == refusal("<stdin>:6: the train would run past 1193046:28:15")
  })
}

test "a train's first mistake is the one that's explained, with or without a gap" with scenarios {
  with_tool(() => {
    no_gap = "a gap line has to come before the first train"
    no_calls = "expected book TRAIN TIME SECTION[+SECONDS]..."
    bad_stop = "a+ needs a number of seconds up to 4294967295 after its +"
    (mistake, message, message_without_gap) = each(
      ("book t 8:00 # a", no_calls, no_calls),
      ("book t 8:00# a", no_calls, no_calls),
      ("book t 8:00 x a+", bad_stop, bad_stop),
      ("book t 8:00 x", "there's no section named x", no_gap),
      ("book t 1193046:28:00 a", "the train would run past 1193046:28:15", no_gap),
      ("extra t 8:00 a x", "there's no section or station named x", no_gap),
      ("cancel t", "there's no train named t", no_gap),
      ("cancel t u", "expected cancel TRAIN", "expected cancel TRAIN"),
    )

    expect run_on_line(mistake) == refusal("<stdin>:6: {message}")
    expect run_command("", input: "section a 20\n{mistake}")
      == refusal("<stdin>:2: {message_without_gap}")
  })
}

test "each mistake with a station is explained" with scenarios {
  with_tool(() => {
    only_sections = "S is a station, and this line takes only sections"
    (mistake, message) = each(
      ("station T", "expected station NAME SECTION..."),
      ("station T a x", "there's no section named x"),
      ("station T a b", "b can't be a platform, as it isn't a wait section"),
      ("station T a c a", "a is listed twice"),
      ("station a c", "there's already a section named a"),
      ("station S c", "there's already a station named S"),
      ("section S 10", "there's already a station named S"),
      ("station T S", only_sections),
      ("down b S", only_sections),
      ("book t 8:00 S b", only_sections),
      ("book t 8:00 b S+5", only_sections),
    )

    expect run_on_line("station S a c\n{mistake}") == refusal("<stdin>:7: {message}")
  })
}

test "each mistake in a request's places is explained" with scenarios {
  with_tool(() => {
    (places, message) = each(
      ("a", "expected extra TRAIN TIME PLACE[+SECONDS] PLACE[+SECONDS]... [by TIME]"),
      ("a x c", "there's no section or station named x"),
      ("a c by", "there's no section or station named by"),
      ("a by 9:00", "there's no section or station named by"),
      ("a c+86401", "c+86401 isn't a place with a stop of 0 to 86400 seconds"),
      ("a b+1 c", "an extra train can't stop in b, as it isn't a wait section"),
      ("a b+0", "an extra train can't stop in b, as it isn't a wait section"),
      ("b c Both", "Both can't come straight after c, as they share the section c"),
      ("One Both", "Both can't come straight after One, as they share the section a"),
      ("One One", "One can't come straight after One, as they share the section a"),
      ("a a c", "a can't come straight after a, as they share the section a"),
      ("a a+5", "a can't come straight after a, as they share the section a"),
      ("a+0 a+0", "a can't come straight after a, as they share the section a"),
    )

    expect run_on_line("station One a\nstation Both c a\nextra x 8:00 {places}")
      == refusal("<stdin>:8: {message}")
  })
}

test "a train stops at a station, and a route that doesn't exist is named" with scenarios {
  with_tool(() => {
    expected = """
      x: starts 08:00:00, arrives 32:01:45, no waits
        08:00:00-08:00:25  a  stops 5 s
        08:00:25-08:01:25  b
        08:01:25-32:01:45  c  stops 86400 s
      y: no route leads from a to b by way of End

      """
    expect run_on_line("station End c\nextra x 8:00 a+5 End+86400\nextra y 8:00 a End+5 b c")
      == CommandResult { exit_code: 1, stdout: expected }
  })
}

test "a gap of more than a day is refused" with scenarios {
  with_tool(() => {
    gap = each(86401, 900_000_000)
    rest = "section a 60\nsection b 60\ndown a b\nextra x 8:00 a b\n"
    expect run_command("", input: "gap {gap}\n{rest}")
      == refusal("<stdin>:1: {gap} isn't a number of seconds from 1 to 86400")
  })
}

test "the gap may be a whole day, and a stay or a running time much longer" with scenarios {
  with_tool(() => {
    expected = """
      x: starts 8784:00:00, arrives 8784:01:00, no waits
        8784:00:00-8784:01:00  a

      """
    input = "gap 86400\nsection a 60\nbook works 0:00 a+31535940\nextra x 8:00 a a\n"
    expect run_command("", input: input + "section slow 4294967295\n")
      == CommandResult { stdout: expected }
  })
}

test "a large file's lines are counted across its pieces" with scenarios {
  with_tool(() => {
    comment = "#" + "-".repeat(piece_bytes / 3) + "\n"
    scenarios.write_file(
      "large",
      line + "book t 8:00 a\n" + comment.repeat(7) + "cancel t\ncancel t",
    )
    expect run_command("large")
      == CommandResult { ..refusal("large:15: there's no train named t"), stdout: "t: canceled\n" }
  })
}

test "a carriage return ends a comment, so the booking after it is kept" with scenarios {
  with_tool(() => {
    scenarios.write_file("layout", "gap 60\nsection a 60\nsection b 60\ndown a b\n")
    scenarios.write_file("booked", "# Morning bookings\rbook local 8:00 a b\r")
    scenarios.write_file("requests", "extra relief 8:00 a b\n")
    expected = """
      relief: starts 08:02:00, arrives 08:04:00, no waits
        08:02:00-08:03:00  a
        08:03:00-08:04:00  b

      """
    expect run_command("layout booked requests") == CommandResult { stdout: expected }
  })
}

test "CR LF is one line ending, while LF CR and CR CR LF are two each" with scenarios {
  with_tool(() => {
    layout = "gap 60 # a minute\rsection a 60\r\nsection b 60\n\rdown a b\r\r\n"
    trains = "extra x 8:00 a b\rbook y 9:00 c\rextra z 10:00 a b\r"
    expected = """
      x: starts 08:00:00, arrives 08:02:00, no waits
        08:00:00-08:01:00  a
        08:01:00-08:02:00  b

      """
    expect run_command("", input: layout + trains)
      == CommandResult { ..refusal("<stdin>:8: there's no section named c"), stdout: expected }
  })
}

test "a reader that goes away ends the tool with 141" with scenarios {
  with_tool(() => {
    process = start_command("line trains")
    process.close_output()
    expect process.wait_for_exit(1m) == 141
  })
}

const example_line: [u8] = embed "../example/line.txt"
const example_booked: [u8] = embed "../example/booked.txt"
const example_requests: [u8] = embed "../example/requests.txt"
const example_answers: [u8] = embed "../example/answers.txt"

fn example_input() -> List<u8> { concat([example_line, example_booked, example_requests]) }

const readme: [u8] = embed "../README.md"

fn readme_between(start: Str, end: Str) -> Text {
  text = readme.utf8_lossy()
  rest = text.cut_text(start).1 else panic("README.md has no {start}")
  rest.cut_text(end).0
}

test "the example in README.md prints what's shown" with scenarios {
  with_tool(() => {
    expect run_command("", input: readme_between("<<'END'\n", "END\n"))
      == CommandResult { stdout: readme_between("```text\n", "```") }
  })
}

test "the example in example/ prints its answers" with scenarios {
  with_tool(() => {
    expect run_command("", input: example_input().utf8_lossy())
      == CommandResult { exit_code: 1, stdout: example_answers.utf8_lossy() }
  })
}

test "a train that goes out and back starts late, and leaves the platform free" with scenarios {
  with_tool(() => {
    input = """
      book works 8:00 Dadar-1+14400
      extra x 8:00 Central-1 siding Dadar-1
      extra y 9:00 Churchgate-1 Charni-Road-1 Central-1 by 10:00

      """
    expected = """
      x: starts 11:57:15, arrives 12:02:00, no waits
        11:57:15-11:57:45  Central-1
        11:57:45-11:58:30  siding
        11:58:30-11:59:00  Central-1
        11:59:00-12:00:15  fast-3
        12:00:15-12:01:30  fast-4
        12:01:30-12:02:00  Dadar-1
      y: starts 09:00:00, arrives 09:04:20, no waits
        09:00:00-09:00:30  Churchgate-1
        09:00:30-09:01:50  slow-1
        09:01:50-09:02:20  Charni-Road-1
        09:02:20-09:03:50  slow-2
        09:03:50-09:04:20  Central-1

      """
    expect run_command("", input: example_line.utf8_lossy() + input)
      == CommandResult { stdout: expected }
  })
}

const endings = ["\n", "\r\n", "\r"]

// A first line is added, whose ending is on either side of where a large file's first piece ends.
// The last line is a mistake, so that its number is printed.
test "the example reads the same with any line ending, from any source" with scenarios {
  with_tool(() => {
    comment = "#".repeat(each(1, piece_bytes - 2, piece_bytes - 1, piece_bytes))
    text = "{comment}\n{example_input().utf8_lossy()}cancel nobody\n"
    input = text.replace("\n", each(endings))
    scenarios.write_file("input", input)
    (name, result) = if each(true, false) {
      ("input", run_command("input"))
    } else {
      ("<stdin>", run_command("", input))
    }

    expect result == CommandResult {
      ..refusal("{name}:{text.count("\n")}: there's no train named nobody"),
      stdout: example_answers.utf8_lossy(),
    }
  })
}

test "a line is answered before any more is sent, whatever its ending" with scenarios {
  with_tool(() => {
    process = start_command("")
    process.type_text((line + "book t 8:00 a\ncancel t\n").replace("\n", each(endings)))
    expect becomes_true(1s, () => process.stdout() == "t: canceled\n")
  })
}

// Changes one byte of the example, or cuts it short there.
test "damaged input can be refused, but causes no panic or hang" (position: u16, new_byte: u8?) {
  var input = example_input()
  index = Int(position) % input.size
  if new_byte is some(byte) { input[index] = byte } else { input.truncate(index) }
  tasks.isolated(limits: tasks.Limits { cpu: :total(1s), memory: 1 << 28 }, () => {
    var state = Planner.new(), joiner = Joiner.new(), out = Printouts.new(), at = 0
    lines = joiner.join([Piece.of(input), Piece.of("\n")])
    while at < lines.lines.size {
      state.run_some(lines, edit at, edit out) catch _ { return }
    }
  })
}
