import random
import ./layout { Heading }
import ./plain
import ./timetable { Clash }

fn earliest_path(track: Layout, trains: Timetable, request: Request) -> Outcome {
  var search = Search.new()
  search.path_on(track, trains, request)
}

fn Search.path_on(edit self, track: Layout, trains: Timetable, request: Request) -> Outcome {
  var maps = Atlas.new()
  maps.prepare(track, [request])
  @earliest_path(track, maps, trains, request)
}

// The plain version. It tries each second in turn, and compares the train with the others directly,
// without the table.
fn plain_arrival(track: Layout, trains: Timetable, request: Request) -> Int? {
  others = trains.trains.values().flat_map(other => other.stays())
  var entries = Set<(u32, Heading, Int)>(), standing = Set<(u32, Int)>(), best: Int? = none
  for time in Int(request.ready)..=request.deadline {
    if best is some(arrival) and arrival <= time { break }
    for heading in Heading.all { entries.add((request.from, heading, time)) }
    for index, section in track.sections {
      id = u32(index)
      headings = Heading.all.filter(heading => entries.has((id, heading, time)))
      if headings.is_empty() and not standing.has((id, time)) { continue }
      leaves = time + section.running_time
      if others.any(
        other => other.section == id and are_too_close(other, time, leaves, trains.gap)
      ) {
        continue
      }

      if id == request.to and leaves <= request.deadline { best = min(best else leaves, leaves) }
      if section.may_wait { standing.add((id, time + 1)) }
      for link in section.exits {
        if section.may_wait or headings.has(link.heading) {
          entries.add((link.section, link.heading, leaves))
        }
      }
    }
  }

  best
}

fn are_too_close(other: Stay, enters: Int, leaves: Int, gap: Int) -> Bool {
  enters < other.leaves + gap and other.enters < leaves + gap
}

// A line from the first section to the last, with random links that make loops and sidings.
fn random_layout(edit rng: random.Rng, longest: Int) -> Layout {
  var track = Layout.new()
  size = rng.between(2, 7)
  for i in 0..size {
    track.add_section("{i}", u32(rng.between(1, longest)), rng.chance(0.4))
  }

  for i in 1..size { track.add_link(u32(i - 1), u32(i), :down) }
  for _ in 0..rng.below(2 * size) {
    (from, to) = (u32(rng.below(size)), u32(rng.below(size)))
    if from != to {
      track.add_link(from, to, if rng.chance(0.5) { :up } else { :down })
    }
  }

  track
}

fn check_random_world(seed: Int, longest: Int) {
  var rng = random.new(seed)
  track = random_layout(edit rng, longest)
  size = track.sections.size
  var trains = Timetable.new(u32(rng.between(1, longest)))
  for i in 0..5 * size {
    enters = u32(rng.below(15 * longest))
    section = u32(rng.below(size))
    length = track.sections[section].running_time + u32(rng.below(longest))
    stay = Stay { section, enters, leaves: enters + length }

    trains.add("booked {i}", Journey.of([stay])) catch Clash(_) {}
  }

  var search = Search.new()
  for i in 0..4 {
    ready = u32(rng.below(4 * longest))
    (from, to) = if i < 2 { (0, size - 1) } else { (rng.below(size), rng.below(size)) }
    request = Request {
      from: u32(from),
      to: u32(to),
      ready,
      deadline: ready + u32(rng.below(30 * longest)),
    }

    expected = plain_arrival(track, trains, request)
    :found(stays) = search.path_on(track, trains, request) else {
      expect expected is none
      continue
    }

    expect expected == Int(stays[stays.size - 1].leaves)
    others = trains.trains.values().flat_map(other => other.stays())
    expect plain.path(track, others, trains.gap, request) == stays
    for other in others {
      expect not stays.any(own => {
        own.section == other.section and are_too_close(other, own.enters, own.leaves, trains.gap)
      })
    }

    for at, visit in stays {
      if not track.sections[visit.section].may_wait { continue }
      earlier = stays[..at].last_where(own => own.section == visit.section) else continue
      expect not trains.has_room(Stay { ..visit, enters: earlier.enters })
    }

    trains.add("extra {i}", Journey.of(stays))
  }
}

test "it arrives when the plain version does, where sections take less than a round" (seed: u32) {
  check_random_world(seed, longest: 12)
}

test "it arrives when the plain version does, where sections can take much of a round" {
  for seed in 0..60 { check_random_world(seed, longest: 150) }
}

// Two routes lead from 0 to 3. The one through 2 is slower by the given time.
fn two_routes(detour: u32) -> Layout {
  var track = Layout.new()
  for i, running_time in [u32(10), 10, 10 + detour, 10] {
    track.add_section("{i}", running_time, false)
  }

  for middle in u32(1)..=2 {
    track.add_link(0, middle, :down)
    track.add_link(middle, 3, :down)
  }

  track
}

test "a detour is timed exactly, even past the end of the calendar" {
  detour = u32(each(0, 1, 63, 64, 65, 255, 256, 257, 1023, 1024, 1025, 4095, 4096, 4097, 5000))
  var trains = Timetable.new(5)
  trains.add("works", Journey.of([Stay { section: 1, enters: 0, leaves: 9000 }]))
  request = Request { from: 0, to: 3, ready: 0, deadline: 30 + detour }
  expect earliest_path(two_routes(detour), trains, request) == :found([
    Stay { section: 0, enters: 0, leaves: 10 },
    Stay { section: 2, enters: 10, leaves: 20 + detour },
    Stay { section: 3, enters: 20 + detour, leaves: 30 + detour },
  ])

  expect earliest_path(two_routes(detour), trains, Request { ..request, deadline: 29 + detour })
    == :too_late
}

test "it stops at once if there's no route, or at the end of the clock" {
  (track, trains) = (two_routes(100), Timetable.new(clock.max_gap))
  request = Request { from: 3, to: 0, ready: 0, deadline: clock.last_time }
  expect earliest_path(track, trains, request) == :no_route
  late = Request { ..request, from: 0, to: 3, ready: clock.last_time - 30 }
  expect earliest_path(track, Timetable.new(60), late) is :found(_)
  expect earliest_path(track, trains, Request { ..late, ready: late.ready + 1 }) == :too_late
}

// It has to start early and let a train through the platform, and then has time to spare.
test "a train waits in a spur instead of shuttling in and out" {
  var track = Layout.new(), trains = Timetable.new(10)
  for name in ["start", "platform", "end", "spur"] {
    track.add_section(name, 10, name == "platform" or name == "spur")
  }

  for (from, to) in [(u32(0), u32(1)), (1, 2), (1, 3)] { track.add_link(from, to, :down) }
  track.add_link(3, 1, :up)
  trains.add("works", Journey.of([Stay { section: 2, enters: 0, leaves: 500 }]))
  trains.add("behind", Journey.of([Stay { section: 0, enters: 20, leaves: 900 }]))
  trains.add("through", Journey.of([Stay { section: 1, enters: 30, leaves: 40 }]))
  expect earliest_path(track, trains, Request { from: 0, to: 2, ready: 0, deadline: 1000 })
    == :found([
      Stay { section: 0, enters: 0, leaves: 10 },
      Stay { section: 1, enters: 10, leaves: 20 },
      Stay { section: 3, enters: 20, leaves: 500 },
      Stay { section: 1, enters: 500, leaves: 510 },
      Stay { section: 2, enters: 510, leaves: 520 },
    ])
}
