import random
import tasks
import ./plain
import ./script { Joiner, Piece }

// What was printed, and the number of the line that had a mistake, if any did.
data Outcome { printed: Text, bad_line: Int? }

fn run_all(text: Str, piece_size: Int) -> Outcome {
  var state = Planner.new()
  var joiner = Joiner.new()
  var out = Printouts.new()
  var at = 0
  var bad_line: Int? = none
  lines = joiner.join(text.bytes.chunks(piece_size).map(bytes => Piece.of(bytes)))
  while at < lines.lines.size and bad_line is none {
    state.run_some(lines, edit at, edit out) catch _ { bad_line = at + 1 }
  }

  Outcome { printed: out.filled().map(page => page.bytes().utf8_lossy()).join(""), bad_line }
}

// The plain version, which takes a line at a time and has no table.
type PlainPlanner {
  track: Layout,
  gap: Int = 0,
  trains: Map<Text, Stays> = Map(),
  printed: Text = "",
  layout_lines: List<Text> = [],
}

// Lays all the track again, as if the section's own line had given the new time.
fn PlainPlanner.retime(edit self, name: Str, running_time: Int) {
  @track = Layout.new()
  for line in replace(edit @layout_lines, []) {
    var words = line.words().map(word => copy word)
    if words[0] == "section" and words[1] == name { words[2] = "{running_time}" }
    @run(words.join(" "))
  }
}

fn PlainPlanner.run(edit self, line: Str) {
  others = @trains.values().flatten()
  parsed = statement.parse(line)
  if parsed is :section(_, _, _) | :station(_, _) | :one_way(_, _) { @layout_lines.push(line) }
  match parsed {
    :gap(gap) => @gap = gap
    :retime(name, running_time) => @retime(name, running_time)
    :section(name, running_time, may_wait) => @track.add_section(name, running_time, may_wait)
    :station(name, platforms) => @track.add_station(name, platforms)
    :one_way(heading, [from, to]) => @track.add_link(@track.find(from), @track.find(to), heading)
    :book(train, start, calls) => {
      stays = booked_stays(@track, start, calls)
      if @trains.has(train)
          or stays.any(own => others.any(other => plain.are_too_close(own, other, @gap))) {
        fail TrainError.duplicate(train)
      }

      @trains[train] = stays
    }
    :extra(extra) => {
      if @trains.has(extra.train) { fail TrainError.duplicate(extra.train) }
      wanted = request_of(@track, extra)
      if plain.path(@track, others, @gap, wanted) is some(stays) {
        @printed.add(plain.path_text(@track, extra.train, stays, wanted.visits))
        @trains[extra.train] = stays
      } else {
        @printed.add("{extra.train}: no path arrives by {clock.format(extra.deadline)}\n")
      }
    }
    :cancel(train) => {
      if @trains.swap_remove(train) is none { fail TrainError.unknown(train) }
      @printed.add("{train}: canceled\n")
    }
    else => panic("the generator writes no other line")
  }
}

// Trains come in a few rushes, each at the end of a slice or an era, so that some lines of a batch
// affect each other and some don't. Requests go down the line, so each has a route.
fn random_line(
  edit rng: random.Rng,
  is_booking: Bool,
  has_visits: Bool,
  name: Str,
  model: PlainPlanner,
) -> Text {
  size = model.track.sections.size
  time = u32(rng.between(1, 4) * 8192 - rng.below(150))
  from = rng.below(size)
  to = rng.between(from, size - 1)
  if is_booking {
    stops = List.filled_by(to - from + 1, i => if i == 1 { "s{from + i}+9" } else { "s{from + i}" })
    return "book {name} {clock.format(time)} {stops.join(" ")}"
  }

  if rng.chance(0.02) and from != to { return "up s{to} s{from}" }
  if rng.chance(0.25) and rng.choice(model.trains.keys()) is some(train) { return "cancel {train}" }
  places = if has_visits and rng.chance(0.7) {
    random_places(edit rng, model.track)
  } else {
    "s{from} s{to}"
  }

  "extra {name} {clock.format(time)} {places} by {clock.format(time + u32(rng.below(200)))}"
}

// From the first section to the last, by way of some others or of the station Middle.
fn random_places(edit rng: random.Rng, track: Layout) -> Text {
  var places: List<Text> = ["s0", "s1", "s2", "s3", "s4"]
  if (track.find_place("Middle") catch _ { [] }).size > 0 and rng.chance(0.5) {
    places = ["s0", "Middle", "s4"]
  }

  var text = ""
  for i, place in places {
    if 0 < i < places.size - 1 and rng.chance(0.3) { continue }
    may_stop = track.sections[track.find_place(place)[0]].may_wait
    text.add(if may_stop and rng.chance(0.6) { " {place}+{rng.below(50)}" } else { " {place}" })
  }

  text
}

fn check_against_plain_planner(seed: Int, has_visits: Bool, has_retimes: Bool = false) {
  var rng = random.new(seed), model = PlainPlanner { track: Layout.new() }
  var lines: List<Text> = ["gap {rng.between(1, 20)}"]
  for i in 0..5 {
    lines.push("section s{i} {rng.between(3, 15)}{if rng.chance(0.5) { " wait" } else { "" }}")
  }

  for i in 1..5 { lines.push("down s{i - 1} s{i}") }
  lines.push("down s0 s{rng.between(2, 4)}")
  for line in lines { model.run(line) }

  platforms = [3, 1, 2].filter(i => model.track.sections[i].may_wait).map(i => "s{i}")
  if has_visits and not platforms.is_empty() {
    lines.push("station Middle {platforms.join(" ")}")
    model.run(lines[lines.size - 1])
  }

  // Now and then a name is used twice or a clash is left in, and the run has to stop there.
  var bad_line: Int? = none
  for i in 0..70 {
    name = if rng.chance(0.005) { "t0" } else { "t{i}" }
    line = if has_retimes and rng.chance(0.12) {
      "retime s{rng.below(5)} {rng.between(1, if rng.chance(0.5) { 15 } else { 90 })}"
    } else {
      random_line(edit rng, is_booking: i < 25 or rng.chance(0.03), has_visits, name, model)
    }

    if bad_line is none {
      model.run(line) catch _ {
        if rng.chance(0.95) { continue }
        bad_line = lines.size + 1
      }
    }

    lines.push(line)
  }

  expect run_all(lines.join("\n") + "\n", rng.between(20, 2000))
    == Outcome { printed: model.printed, bad_line }
}

test "batches give the answers of a plain planner that takes a line at a time" (seed: u32) {
  check_against_plain_planner(seed, has_visits: false)
}

test "batches with calls and stops give the plain planner's answers too" (seed: u32) {
  check_against_plain_planner(seed, has_visits: true)
}

test "trains below a retime line get the plain planner's answers for the new time" (seed: u32) {
  check_against_plain_planner(seed, has_visits: true, has_retimes: true)
}

// There are enough of them to be booked in bulk, and they all have the same calls.
test "bookings that are written alike each get the running time of their own line" {
  var input = "gap 10\nsection a 10\n"
  for hour in 0..2 * few_bookings {
    if hour == few_bookings { input.add("retime a 100\n") }
    input.add("book t{hour} {hour}:00 a+5\n")
  }

  hour = each(0..2 * few_bookings)
  start = clock.format(u32(3600 * hour + if hour < few_bookings { 25 } else { 115 }))
  expect run_all(input + "extra x {hour}:00 a a\n", 1000).printed.starts_with("x: starts {start},")
}

// Each guess but the first is wrong, so the second batch goes without any.
test "requests that all want the same track are served in turn" {
  count = 300
  requests = List.filled_by(count, i => "extra x{i} 0:00 a a\n")
  answers = List.filled_by(count, i => {
    (start, end) = (clock.format(u32(100 * i)), clock.format(u32(100 * i + 40)))
    "x{i}: starts {start}, arrives {end}, no waits\n  {start}-{end}  a\n"
  })

  expect run_all("gap 60\nsection a 40\n" + requests.join(""), 1000)
    == Outcome { printed: answers.join(""), bad_line: none }
}

test "a request sees a long closure, unless it's just been canceled" {
  closed = "gap 60\nsection a 40\nbook works 0:00 a+359900\n"
  expect run_all(closed + "extra x 0:00 a a\n", 1000).printed.starts_with("x: starts 100:00:00,")
  expect run_all(closed + "cancel works\nextra x 0:00 a a\n", 1000).printed
    .starts_with("works: canceled\nx: starts 00:00:00,")
}

// The closure is too long for a guess, so the late train is searched for up to its deadline. The
// other train enters in the last second of the gap that would follow.
test "a request sees a change that begins within the gap after its deadline" {
  closed = "gap 60\nsection a 40\nbook works 0:00 a+359900\n"
  late = "extra late 0:00 a a by 100:00:40\n"
  expect run_all(closed + "book other 100:01:39 a\ncancel other\n" + late, 1000).printed
    .contains("late: starts 100:00:00,")
  expect run_all(closed + "extra other 100:01:39 a a\n" + late, 1000).printed
    .ends_with("late: no path arrives by 100:00:40\n")
}

// Without the shunter, the search has the relief train start at once and pass the time by running
// in and out of the spur, and then cuts those trips out. The shunter is only in the way of the
// trips.
test "a guess is dropped if a new train is in the way of a loop that was cut from it" {
  input = """
    gap 10
    section start 10
    section quick 10
    section slow 60
    section spur 10 wait
    section platform 10 wait
    section end 10
    down start quick spur platform end
    down start slow platform spur
    book works 0:00 quick+900
    book ahead 0:00 end+180

    """
  (shunter, relief) = ("extra shunter 0:01:20 spur spur\n", "extra relief 0:00 start end\n")
  expect run_all(input + relief, 1000).printed.starts_with("relief: starts 00:00:00,")

  // A line that isn't an order ends the batch.
  expect run_all(input + shunter + each("", "section unused 1\n") + relief, 1000).printed
    .contains("relief: starts 00:00:20, arrives 00:03:30, waits 100 s\n")
}

// The same, where the trip is from the loop to the near platform and back, to make the stop there.
test "a guess is dropped if a new train is in the way of a visit that was cut from it" {
  input = """
    gap 10
    section start 10
    section quick 10
    section slow 60
    section near 10 wait
    section far 10 wait
    section loop 10 wait
    section end 10
    down start quick near loop end
    down start slow far loop near
    station Middle near far
    book works 0:00 quick+2000
    book parked 0:00 near+820
    book ahead 0:00 end+880

    """
  shunter = "extra shunter 0:14:20 near near\n"
  relief = "extra relief 0:00 start Middle+30 end\n"
  expect run_all(input + relief, 1000).printed.starts_with("relief: starts 00:12:10,")
  expect run_all(input + shunter + each("", "section unused 1\n") + relief, 1000).printed
    .contains("relief: starts 00:12:00, arrives 00:15:10, waits 60 s\n")
}

test "a request may name a section that was added after earlier requests" {
  before = "gap 60\nsection a 40\nextra x 0:00 a a\nsection b 40\n"
  expect run_all(before + "extra y 0:00 b a\n", 1000).printed
    .ends_with("y: no route leads from b to a\n")
  expect run_all(before + "extra y 0:00 b a\ndown b a\nextra y 0:00 b a\n", 1000).printed
    .contains("y: starts 00:01:00, arrives 00:02:20,")
}

// A line that isn't an order ends a batch, so one after each line cuts every batch down to one.
fn expect_the_same_line_by_line(lines: [Text]) {
  apart = List.filled_by(lines.size, i => "{lines[i]}\nsection unused{i} 1\n")
  together = run_all(lines.join("\n") + "\n", 1000)
  expect together.bad_line is none
  expect together == run_all(apart.join(""), 1000)
}

// Track with loops and new sections, and times on scales that reach past a guess's limits. The
// plain planner would take too long on those.
fn busy_lines(edit rng: random.Rng, unit: Int) -> List<Text> {
  var lines: List<Text> = ["gap {unit * rng.between(1, 3)}"], running = List<Text>(), size = 0
  for i in 0..30 {
    if size < 3 or rng.chance(0.1) {
      waiting = if rng.chance(0.6) { "wait" } else { "" }
      lines.push("section s{size} {unit * rng.between(1, 4)} {waiting}")
      start = clock.format(u32(unit * rng.below(12)))
      lines.push("book b{i} {start} s{size}+{unit * rng.below(40)}")
      running.push("b{i}")
      if size > 0 { lines.push("extra early{i} 0:00 s{size} s0") }
      if size > 0 {
        lines.push("down s{size - 1} s{size}\nboth s{rng.below(size)} s{size}")
      }

      size += 1
    } else if rng.chance(0.2) and not running.is_empty() {
      lines.push("cancel {running.swap_remove(rng.below(running.size))}")
    } else {
      (ready, from, to) = (unit * rng.below(20), rng.below(size), rng.below(size))
      wanted = "extra x{i} {clock.format(u32(ready))} s{from} s{to}"
      if from <= to and rng.chance(0.6) {
        lines.push(wanted)
        running.push("x{i}")
      } else {
        lines.push("{wanted} by {clock.format(u32(ready + unit * rng.below(60)))}")
      }
    }
  }

  lines
}

test "cutting every batch down to one line changes no answer" (seed: u32) {
  var rng = random.new(seed)
  lines = busy_lines(edit rng, unit: [1, 70, 900][seed % 3])
  expect_the_same_line_by_line(lines)
}

// Single track with branches, and requests that go back and forth on it. Closures make some trains
// pass the time on the line, so their paths have loops to cut.
fn shuttle_lines(edit rng: random.Rng, unit: Int) -> List<Text> {
  var lines: List<Text> = ["gap {unit}"], running = List<Text>()
  for i in 0..6 {
    lines.push("section s{i} {unit * rng.between(1, 3)} wait")
    if i > 0 { lines.push("both s{rng.below(i)} s{i}") }
    lines.push("book b{i} {clock.format(u32(unit * rng.below(40)))} s{i}+{unit * rng.below(60)}")
    running.push("b{i}")
  }

  for i in 0..20 {
    if rng.chance(0.2) and not running.is_empty() {
      lines.push("cancel {running.swap_remove(rng.below(running.size))}")
      continue
    }

    var wanted = "extra x{i} {clock.format(u32(unit * rng.below(200)))}", at = rng.below(6)
    for _ in 0..rng.between(2, 4) {
      at = (at + rng.between(1, 5)) % 6
      wanted.add(" s{at}+{unit * rng.below(2) * rng.below(10)}")
    }

    lines.push(wanted)
    running.push("x{i}")
  }

  lines
}

test "cutting every batch down to one line changes no answer for a train with calls" (seed: u32) {
  var rng = random.new(seed)
  lines = shuttle_lines(edit rng, unit: [1, 70, 900][seed % 3])
  expect_the_same_line_by_line(lines)
}

// No booking follows a retime line, so none can clash because of it.
test "cutting every batch down to one line changes no answer where sections are retimed" (
  seed: u32,
) {
  var rng = random.new(seed), lines = List<Text>()
  unit = [1, 70, 900][seed % 3]
  for line in shuttle_lines(edit rng, unit) {
    lines.push(line)
    if line.starts_with("extra") and rng.chance(0.25) {
      lines.push("retime s{rng.below(6)} {unit * rng.between(1, 20)}")
    }
  }

  expect_the_same_line_by_line(lines)
}

// Returns the first line that's printed, and fails if that takes too long. A test counts CPU time
// in steps, so the machine's speed doesn't matter.
fn first_line_in_time(text: Str, limit: Duration = 5s) -> Text {
  tasks.isolated(limits: tasks.Limits { cpu: :total(limit) }, () => {
    copy run_all(text, 1000).printed.cut('\n').0
  })
}

// It has to start at once and let a train through the platform, so the search's first path runs in
// and out of the spur for the whole time.
test "a train waits out a year's closure in a spur" {
  input = """
    gap 10
    section start 10
    section platform 10 wait
    section end 10
    section spur 10 wait
    down start platform end
    both platform spur
    book works 0:00 end+31536000
    book behind 0:00:20 start+31536000
    book through 0:00:30 platform
    extra x 0:00 start end

    """
  expect first_line_in_time(input) == "x: starts 00:00:00, arrives 8760:00:30, waits 31535980 s"
}

// The search's first path goes back to the platform for its stop, again and again.
test "a train makes its stop and then waits out a year's closure in a spur" {
  input = """
    gap 10
    section start 10
    section platform 10 wait
    section loop 10 wait
    section end 10
    down start platform loop end
    up loop platform
    book works 0:00 end+31536000
    book behind 0:01:40 start+31536000
    book through 0:01:50 platform
    extra x 0:00 start platform+30 end

    """
  expect first_line_in_time(input) == "x: starts 00:00:50, arrives 8760:00:30, waits 31535910 s"
}

test "a train waits out a long closure beside a route that takes as long" {
  input = """
    gap 10
    section start 10
    section quick 10
    section slow 180000000
    section end 10
    down start quick end
    down start slow end
    book works 0:00 quick+179990000
    extra x 0:00 start end

    """
  expect first_line_in_time(input) == "x: starts 49997:13:30, arrives 49997:14:00, no waits"
}

// The search tries the slowed section in every round. It may be free for as far as the train would
// hold it, or have one quick train near the end of that.
test "a train waits out a long closure behind a section that's been slowed for years" {
  (booking, start) = each(("", "2777:46:50"), ("book quick 17000:00 slow\n", "17000:00:10"))
  input = """
    gap 10
    section start 10
    section slow 10
    section end 10
    down start slow end
    book works 0:00 end+73000000
    {booking}
    retime slow 63000000
    extra x 0:00 start end

    """
  expect first_line_in_time(input).starts_with("x: starts {start},")
}

// Track with loops and sidings. The last section is closed, and the first soon is too, so the train
// has to pass that time on the line. Some sections take nearly as long to run through.
fn closed_line(edit rng: random.Rng, closure: Int) -> Text {
  size = rng.between(4, 6)
  var text = "gap {rng.between(1, 60)}\n"
  for i in 0..size {
    is_slow = 1 < i < size - 1 and rng.chance(0.25)
    running_time = if is_slow { rng.between(closure / 2, closure) } else { rng.between(100, 200) }
    text.add("section s{i} {running_time}{if rng.chance(0.8) { " wait" } else { "" }}\n")
  }

  text.add("down s0 s1 s{size - 1}\n")
  for i in 2..size - 1 {
    text.add("both s{rng.below(i)} s{i}\n")
    if rng.chance(0.5) { text.add("down s{i} s{size - 1}\n") }
  }

  text.add("book behind 0:05 s0+{closure}\nbook works 0:00 s{size - 1}+{closure}\n")
  text.add("book through {clock.format(u32(rng.between(500, 1500)))} s1\n")
  text + "extra x 0:00 s0 s{size - 1}\n"
}

// The limit is about three times what the slowest of these needs.
test "on any track, a search's time only grows in step with how long its train is held up" {
  set_time_limit(120s)
  var rng = random.new(each(0..12))
  input = closed_line(edit rng, closure: 4 * 365 * 24 * 3600)
  expect first_line_in_time(input, limit: 15s).starts_with("x: starts ")
}

// Two tracks of 40 sections, with crossovers, which may be single track or a ring. Returns the
// layout, and some places on the way from the first station to the last.
fn long_line(edit rng: random.Rng) -> (Text, Text) {
  var text = "gap {rng.between(1, 60)}\n"
  shape = ["down", "both", "ring"][rng.below(3)]
  for track in ["a", "b"] {
    for i in 0..=40 {
      text.add("section {track}{i} {rng.between(20, 40)}{if i % 4 == 0 { " wait" } else { "" }}\n")
    }

    names = List.filled_by(41, i => "{track}{i}").join(" ")
    text.add(if shape == "ring" { "down {names} {track}0\n" } else { "{shape} {names}\n" })
  }

  for i in 0..40 by 8 { text.add("down a{i} b{i + 1}\ndown b{i} a{i + 1}\n") }
  for i in 0..=40 by 4 { text.add("station S{i} a{i} b{i}\n") }
  choices = ["a0 b40", "S0+20 S12+30 S40", "a8+20 S16+30 a8+30 S40"]
  (text, choices[rng.below(if shape == "down" { 2 } else { 3 })])
}

// The limit is a small part of what it takes to search the track before the blockage all that time.
test "on any line, a search passes over the time for which the line is blocked" {
  set_time_limit(120s)
  var rng = random.new(each(0..16))
  (layout, places) = long_line(edit rng)
  (at, year) = (rng.between(26, 40), 365 * 24 * 3600)
  var input = layout + "book early 9:00 a0 a1 a2 a3 a4 a5 a6 a7 a8 b9 b10 b11 b12\n"
  for track in ["a", "b"] {
    if rng.chance(0.5) {
      input.add("book shut-{track} 0:00 {track}{at}+{year}\n")
      continue
    }

    // The trains of a queue leave gaps, but none that's long enough.
    input.add("retime {track}{at} 86400\n")
    for day in 0..365 {
      input.add("book {track}-{day} {clock.format(u32(day * (86400 + 3600)))} {track}{at}\n")
    }
  }

  expect first_line_in_time(input + "extra x 8:00 {places}\n", limit: 1s).starts_with("x: starts ")
}
