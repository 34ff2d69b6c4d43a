import random
import ./layout { Heading }
import ./plain
import ./request { Visit }
import ./timetable { Clash }

// An outcome, apart from which track its path relies on.
type Answer = found(Stays) | no_route(visit: Size) | too_late

fn earliest_path(track: Layout, trains: Timetable, request: Request) -> Answer {
  var search = Search.new()
  search.path_on(track, trains, request)
}

fn Search.path_on(edit self, track: Layout, trains: Timetable, request: Request) -> Answer {
  match @outcome_on(track, trains, request) {
    :found(stays, _) => :found(stays)
    :no_route(visit) => :no_route(visit)
    :too_late => :too_late
  }
}

fn Search.outcome_on(edit self, track: Layout, trains: Timetable, request: Request) -> Outcome {
  var maps = Atlas.new()
  maps.prepare(track, [request].filter_map(wanted => wanted.direct_ends()))
  @earliest_path(track, maps, trains, request)
}

fn stays_of(trains: Timetable) -> Stays { trains.trains.values().flat_map(train => train.stays()) }

// A layout and its trains. One search serves all of its requests, as in the planner.
type World { track: Layout, trains: Timetable, search: Search }

fn World.new(take track: Layout, gap: Int) -> World {
  World { track, trains: Timetable.new(u32(gap)), search: Search.new() }
}

fn World.add(edit self, stays: [Stay]) {
  @trains.add("train {@trains.trains.size}", Journey.of(stays))
}

// A train that's only in one section, and stands there for `dwell` beyond its running time.
data Booking { section: Int, enters: Int, dwell: Int }

// Draws that many trains, and books those that don't clash.
fn World.book_some(edit self, count: Int, draw: fn() -> Booking) {
  for _ in 0..count {
    Booking { section, enters, dwell } = draw()
    leaves = enters + @track.sections[section].running_time + dwell
    @add([
      Stay { section: u32(section), enters: u32(enters), leaves: u32(leaves) },
    ]) catch Clash(_) {}
  }
}

fn World.answer(edit self, request: Request) -> Answer { @search.path_on(@track, @trains, request) }

fn World.plain_path(self, request: Request) -> Stays? {
  plain.path(@track, stays_of(@trains), @trains.gap, request)
}

// The plain version. It tries each second in turn, and compares the train with the others directly,
// without the table.
fn plain_arrival(track: Layout, trains: Timetable, request: Request) -> Int? {
  others = stays_of(trains)

  // Each has the number of visits that the train made before it came to the section.
  var entries = Set<(Int, u32, Heading, Int)>(), standing = Set<(Int, u32, Int)>()
  var best: Int? = none
  for time in Int(request.ready)..=request.deadline {
    if best is some(arrival) and arrival <= time { break }
    for made, visit in request.visits {
      for index, section in track.sections {
        id = u32(index)
        may_start = made == 0 and visit.sections.has(id)
        headings =
          Heading.all.filter(heading => may_start or entries.has((made, id, heading, time)))
        if headings.is_empty() and not standing.has((made, id, time)) { continue }
        for is_visit in [false, true] {
          if not (if is_visit { visit.sections.has(id) } else { made > 0 }) { continue }
          leaves = time + section.running_time + if is_visit { visit.stop } else { 0 }
          if others.any(
            other => other.section == id and are_too_close(other, time, leaves, trains.gap)
          ) {
            continue
          }

          if is_visit and made + 1 == request.visits.size and leaves <= request.deadline {
            best = min(best else leaves, leaves)
          }

          if section.may_wait { standing.add((made, id, time + 1)) }
          for link in section.exits {
            if section.may_wait or headings.has(link.heading) {
              entries.add((made + Int(is_visit), link.section, link.heading, leaves))
            }
          }
        }
      }
    }
  }

  best
}

fn are_too_close(other: Stay, enters: Int, leaves: Int, gap: Int) -> Bool {
  enters < other.leaves + gap and other.enters < leaves + gap
}

// A train that comes to a section twice would arrive later, or at another platform, if it started a
// second later. Asking for it at the time that it starts changes nothing.
fn expect_no_needless_start(track: Layout, trains: Timetable, request: Request, stays: [Stay]) {
  if not plain.comes_back(stays) { return }
  (start, last) = (stays[0].enters, stays[stays.size - 1])
  var later = Request { ..request, ready: start + 1, deadline: last.leaves }
  later.visits[later.visits.size - 1].sections = [last.section]
  expect plain_arrival(track, trains, later) is none
  expect earliest_path(track, trains, Request { ..request, ready: start }) == :found(stays)
}

// A line from the first section to the last, with random links that make loops and sidings.
fn random_layout(edit rng: random.Rng, longest: Int) -> Layout {
  var track = Layout.new()
  size = rng.between(2, 7)
  for i in 0..size {
    track.add_section("{i}", u32(rng.between(1, longest)), rng.chance(0.4))
  }

  for i in 1..size { track.add_link(u32(i - 1), u32(i), :down) }
  for _ in 0..rng.below(2 * size) {
    (from, to) = (u32(rng.below(size)), u32(rng.below(size)))
    if from != to {
      track.add_link(from, to, if rng.chance(0.5) { :up } else { :down })
    }
  }

  track
}

// Some sections become quicker, and some so slow that a train which is there already could come and
// go while a new one runs through.
fn retime_some(edit rng: random.Rng, edit track: Layout, longest: Int) {
  for i in 0..track.sections.size {
    if rng.chance(0.3) {
      track.retime("{i}", u32(rng.between(1, rng.between(1, 6) * longest)))
    }
  }
}

fn check_random_world(seed: Int, longest: Int, has_retimes: Bool = false) {
  var rng = random.new(seed)
  var world = World(random_layout(edit rng, longest), gap: rng.between(1, longest))
  size = world.track.sections.size
  world.book_some(5 * size, () => {
    Booking { enters: rng.below(15 * longest), section: rng.below(size), dwell: rng.below(longest) }
  })

  for i in 0..4 {
    if has_retimes { retime_some(edit rng, edit world.track, longest) }
    ready = u32(rng.below(4 * longest))
    (from, to) = if i < 2 { (0, size - 1) } else { (rng.below(size), rng.below(size)) }
    request = plain.direct(u32(from), u32(to), ready, ready + u32(rng.below(30 * longest)))
    outcome = world.answer(request)
    World { track, trains, .. } = world
    expected = plain_arrival(track, trains, request)
    :found(stays) = outcome else {
      expect expected is none
      continue
    }

    expect expected == Int(stays[stays.size - 1].leaves)
    expect_no_needless_start(track, trains, request, stays)
    expect world.plain_path(request) == stays
    for other in stays_of(trains) {
      expect not stays.any(own => {
        own.section == other.section and are_too_close(other, own.enters, own.leaves, trains.gap)
      })
    }

    for at, visit in stays {
      if not track.sections[visit.section].may_wait { continue }
      earlier = stays[..at].last_where(own => own.section == visit.section) else continue
      expect not trains.has_room(Stay { ..visit, enters: earlier.enters })
    }

    world.add(stays)
  }
}

test "it arrives when the plain version does, where sections take less than a round" (seed: u32) {
  check_random_world(seed, longest: 12)
}

test "it arrives when the plain version does, where sections can take much of a round" {
  for seed in 0..60 { check_random_world(seed, longest: 150) }
}

test "it arrives when the plain version does, where sections are retimed between trains" (
  seed: u32,
) {
  check_random_world(seed, longest: 8, has_retimes: true)
}

test "it arrives when the plain version does, where a retimed section can outlast a round" {
  check_random_world(each(0..40), longest: 150, has_retimes: true)
}

// Mostly single track with places to wait, so that a train can go out and back in many ways.
fn shunting_layout(edit rng: random.Rng, longest: Int) -> Layout {
  var track = Layout.new()
  for i in 0..rng.between(4, 6) {
    track.add_section("{i}", u32(rng.between(1, longest)), rng.chance(0.75))
    for _ in 0..min(i, rng.between(1, 2)) {
      from = u32(rng.below(i))
      track.add_link(from, u32(i), :down)
      if rng.chance(0.8) { track.add_link(u32(i), from, :up) }
    }
  }

  track
}

// A stop may be long enough for other trains to come and go within it.
fn random_visits(edit rng: random.Rng, track: Layout, longest: Int) -> List<Visit> {
  var visits = List<Visit>()
  for _ in 0..rng.between(2, 5) {
    var free = List.filled_by(track.sections.size, i => u32(i))
    if visits.last() is some(last) { free.retain(id => not last.sections.has(id)) }
    rng.shuffle(edit free)
    platforms = free.filter(id => track.sections[id].may_wait).first_items(rng.between(1, 2)).list()
    if platforms.is_empty() or rng.chance(0.3) {
      visits.push(Visit { sections: free.first_items(1).list() })
    } else {
      visits.push(Visit { sections: platforms, stop: u32(rng.below(4) * rng.below(2 * longest)) })
    }
  }

  visits
}

// Leaving out a trip that comes back to where the train could have stood always loses a visit.
fn expect_no_needless_loop(track: Layout, trains: Timetable, request: Request, stays: [Stay]) {
  for back, later in stays {
    for out, earlier in stays[..back] {
      standing = Stay { ..later, enters: earlier.enters }
      if earlier.section == later.section and trains.has_room(standing) {
        expect not request.allows(track, stays[..out] + [standing] + stays[back + 1..])
      }
    }
  }
}

fn check_world_with_visits(seed: Int, longest: Int, has_retimes: Bool = false) {
  var rng = random.new(seed)
  var world = World(shunting_layout(edit rng, longest), gap: rng.between(1, longest))
  size = world.track.sections.size
  world.book_some(rng.below(6 * size), () => Booking {
    section: rng.below(size),
    enters: rng.below(30 * longest),
    dwell: rng.below(if rng.chance(0.2) { 30 * longest } else { 2 }),
  })

  for _ in 0..4 {
    if has_retimes { retime_some(edit rng, edit world.track, longest) }
    ready = u32(rng.below(4 * longest))
    visits = random_visits(edit rng, world.track, longest)
    request = Request { visits, ready, deadline: ready + u32(rng.between(10, 80) * longest) }
    outcome = world.answer(request)
    World { track, trains, .. } = world
    reached = plain.reachable_visits(track, request)
    arrival = plain_arrival(track, trains, request) else {
      expect outcome == if reached < visits.size { :no_route(reached) } else { :too_late }
      continue
    }

    if outcome is :found(found) { expect_no_needless_start(track, trains, request, found) }
    stays = world.plain_path(request) else panic("the plain versions disagree")
    expect outcome == :found(stays) and stays[stays.size - 1].leaves == arrival
    expect stays[0].leaves
      == stays[0].enters + track.sections[stays[0].section].running_time + visits[0].stop
    expect_no_needless_loop(track, trains, request, stays)

    // No platform that's listed before the one it ends at would do as well.
    last = visits[visits.size - 1]
    chosen = last.sections.find(stays[stays.size - 1].section) else panic("it ends at a platform")
    sections = last.sections[..chosen].list()
    rivals = Request {
      visits: visits[..visits.size - 1] + [Visit { ..last, sections }],
      ready,
      deadline: u32(arrival),
    }

    expect sections.is_empty() or plain_arrival(track, trains, rivals) is none

    world.add(stays)
  }
}

test "a train with calls arrives when the plain versions do, and runs no needless loop" (
  seed: u32,
) {
  check_world_with_visits(seed, longest: 5)
}

test "a train with calls arrives when the plain versions do, where a stop can outlast a round" {
  check_world_with_visits(each(0..25), longest: 90)
}

test "a train with calls arrives when the plain versions do, where sections are retimed" (
  seed: u32,
) {
  check_world_with_visits(seed, longest: 4, has_retimes: true)
}

// The same track, with `up` and `down` swapped.
fn written_backward(track: Layout) -> Layout {
  var swapped = Layout.new()
  for section in track.sections {
    swapped.add_section(section.name, section.running_time, section.may_wait)
  }

  for to, section in track.sections {
    for link in section.entries {
      swapped.add_link(link.section, u32(to), if link.heading == :up { :down } else { :up })
    }
  }

  swapped
}

// Running times are so alike that many routes are equally direct.
test "a path is the same whichever way is called up, and is the plain version's" (seed: u32) {
  var rng = random.new(seed), trains = Timetable.new(1)
  var track = shunting_layout(edit rng, longest: 3)
  (last, size) = (u32(track.sections.size), track.sections.size)
  track.add_section("last", 2, may_wait: false)
  for _ in 0..rng.between(2, 4) {
    track.add_link(u32(rng.below(size)), last, if rng.chance(0.5) { :up } else { :down })
  }

  closure = Stay { section: last, enters: 0, leaves: u32(rng.between(2, 30)) }
  trains.add("works", Journey.of([closure]))
  visits = random_visits(edit rng, track, longest: 3).filter(visit => not visit.sections.has(last))
  for request in [
    plain.direct(0, last, ready: 0, deadline: 100),
    Request {
      visits: visits.first_items(1) + [Visit { sections: [last] }],
      ready: 0,
      deadline: 100,
    },
  ] {
    outcome = earliest_path(track, trains, request)
    expect outcome == earliest_path(written_backward(track), trains, request)
    if outcome is :found(stays) { expect plain.path(track, [closure], 1, request) == stays }
  }
}

// A short main line, whose last section is the given one. Each diversion leaves it, takes from one
// to five hours, and joins it again. That may be further back, or by way of another diversion.
fn layout_with_diversions(edit rng: random.Rng, last: Int, hour: Int) -> Layout {
  var track = Layout.new()
  for i in 0..=last {
    track.add_section("{i}", u32(rng.between(1, 4)), rng.chance(0.3))
  }

  for i in 0..last { track.add_link(u32(i), u32(i + 1), :down) }
  for id in last + 1..=last + rng.between(1, 4) {
    track.add_section("{id}", u32(rng.between(hour, 5 * hour)), rng.chance(0.3))
    (from, to) = if rng.chance(0.7) {
      (rng.below(2), last - rng.below(2))
    } else {
      (rng.below(id), rng.below(id))
    }

    track.add_link(u32(from), u32(id), :down)
    track.add_link(u32(id), u32(to), :down)
  }

  track
}

fn stretch_layout(track: Layout, tick: u32) -> Layout {
  var stretched = Layout.new()
  for section in track.sections {
    stretched.add_section(section.name, section.running_time * tick, section.may_wait)
  }

  // The order of a section's ways in settles ties.
  for to, section in track.sections {
    for link in section.entries { stretched.add_link(link.section, u32(to), link.heading) }
  }

  stretched
}

fn stretch_stays(stays: [Stay], tick: u32) -> Stays {
  stays.map(stay => Stay { ..stay, enters: stay.enters * tick, leaves: stay.leaves * tick })
}

// The plain versions are too slow to go through hours by the second. So a world may be drawn in
// ticks of a minute or more, and this gives the search a copy in seconds. Every bound on a train's
// times is then a whole number of ticks, and so is its earliest arrival.
fn World.stretched_answer(edit self, request: Request, tick: u32) -> Answer {
  var trains = Timetable.new(@trains.gap * tick)
  for name, train in @trains.trains {
    trains.add(name, Journey.of(stretch_stays(train.stays(), tick)))
  }

  @search.path_on(stretch_layout(@track, tick), trains, Request {
    visits: request.visits.map(visit => Visit { ..visit, stop: visit.stop * tick }),
    ready: request.ready * tick,
    deadline: request.deadline * tick,
  })
}

fn check_world_with_diversions(seed: Int) {
  var rng = random.new(seed)
  tick = u32(rng.between(60, 300))
  (hour, last, gap) = (3600 / Int(tick), rng.between(4, 6), rng.between(1, 3))
  var world = World(layout_with_diversions(edit rng, last, hour), gap)
  size = world.track.sections.size

  // The middle of the main line is closed for hours, and other trains run everywhere.
  world.add([Stay { section: 2, enters: 0, leaves: u32(rng.between(3 * hour, 14 * hour)) }])
  world.book_some(10 * last, () => {
    Booking { section: rng.below(size), enters: rng.below(14 * hour), dwell: rng.below(hour / 2) }
  })

  for _ in 0..4 {
    ready = u32(rng.below(3 * hour))
    deadline = ready + u32(rng.between(2 * hour, 16 * hour))
    request = plain.direct(0, u32(last), ready, deadline)
    outcome = world.stretched_answer(request, tick)
    arrival = plain_arrival(world.track, world.trains, request) else {
      expect outcome == :too_late
      continue
    }

    stays = world.plain_path(request) else panic("the plain versions disagree")
    expect stays[stays.size - 1].leaves == arrival
    expect outcome == :found(stretch_stays(stays, tick))
    world.add(stays)
  }
}

test "it arrives when the plain version does, where diversions take hours" (seed: u32) {
  check_world_with_diversions(seed)
}

// Sections close and open again at random, for long enough that a search skips rounds. So a train
// often has to get under way early, and stand or run about until the line ahead opens.
fn check_world_with_blockages(seed: Int) {
  var rng = random.new(seed)
  (tick, gap) = (u32(rng.between(60, 600)), rng.between(1, 2))
  track = if rng.chance(0.5) {
    shunting_layout(edit rng, longest: 3)
  } else {
    random_layout(edit rng, longest: [3, 20][rng.below(2)])
  }

  size = track.sections.size
  var world = World(track, gap)
  world.book_some(rng.between(2, 6 * size), () => Booking {
    section: rng.below(size),
    enters: rng.below(rng.between(1, 300)),
    dwell: rng.below(2) * rng.below(200),
  })

  for _ in 0..4 {
    (ready, deadline) = (u32(rng.below(40)), u32(rng.between(100, 600)))
    request = if rng.chance(0.5) {
      plain.direct(u32(rng.below(2)), u32(size - 1), ready, deadline)
    } else {
      Request { visits: random_visits(edit rng, track, longest: 2), ready, deadline }
    }

    outcome = world.stretched_answer(request, tick)
    stays = world.plain_path(request) else {
      expect outcome is not :found(_)
      continue
    }

    expect outcome == :found(stretch_stays(stays, tick))
    world.add(stays)
  }
}

test "skipping over blockages changes no path" (seed: u32) { check_world_with_blockages(seed) }

// The path is held while the new trains are booked, so that they fill the track around it.
test "a path that only relies on its own track is still the answer when others are added" (
  seed: u32,
) {
  var rng = random.new(seed)
  var world = World(shunting_layout(edit rng, longest: 4), gap: rng.between(1, 3))
  size = world.track.sections.size
  world.book_some(2 * size, () => {
    Booking {
      section: rng.below(size),
      enters: rng.below(60),
      dwell: rng.below(2) * rng.below(100),
    }
  })

  for _ in 0..20 {
    request = if rng.chance(0.5) {
      plain.direct(u32(rng.below(size)), u32(rng.below(size)), ready: 0, deadline: 400)
    } else {
      Request { visits: random_visits(edit rng, world.track, longest: 2), ready: 0, deadline: 400 }
    }

    :found(stays, :own_track) =
      world.search.outcome_on(world.track, world.trains, request) else continue
    var busier = copy world
    busier.trains.add("held", Journey.of(stays))
    busier.book_some(20 * size, () => Booking {
      section: rng.below(size),
      enters: rng.below(200),
      dwell: 0,
    })

    busier.trains.cancel("held")
    busier.trains.settle()
    expect busier.answer(request) == :found(stays)
  }
}

// Two routes lead from 0 to 3. The one through 2 is slower by the given time.
fn two_routes(detour: u32) -> Layout {
  var track = Layout.new()
  for i, running_time in [u32(10), 10, 10 + detour, 10] {
    track.add_section("{i}", running_time, false)
  }

  for middle in u32(1)..=2 {
    track.add_link(0, middle, :down)
    track.add_link(middle, 3, :down)
  }

  track
}

test "a detour is timed exactly, even past the end of the calendar" {
  detour = u32(each(0, 1, 63, 64, 65, 255, 256, 257, 1023, 1024, 1025, 4095, 4096, 4097, 5000))
  var trains = Timetable.new(5)
  trains.add("works", Journey.of([Stay { section: 1, enters: 0, leaves: 9000 }]))
  request = plain.direct(from: 0, to: 3, ready: 0, deadline: 30 + detour)
  expect earliest_path(two_routes(detour), trains, request) == :found([
    Stay { section: 0, enters: 0, leaves: 10 },
    Stay { section: 2, enters: 10, leaves: 20 + detour },
    Stay { section: 3, enters: 20 + detour, leaves: 30 + detour },
  ])

  expect earliest_path(two_routes(detour), trains, Request { ..request, deadline: 29 + detour })
    == :too_late
}

test "a train may set out on a detour during the time that's skipped" {
  var trains = Timetable.new(5)
  trains.add("behind", Journey.of([Stay { section: 0, enters: 20_000, leaves: 90_000 }]))
  trains.add("works", Journey.of([Stay { section: 1, enters: 0, leaves: 90_000 }]))
  trains.add("ahead", Journey.of([Stay { section: 3, enters: 0, leaves: 45_015 }]))
  expect earliest_path(two_routes(30_000), trains, plain.direct(0, 3, ready: 0, deadline: 90_000))
    == :found([
      Stay { section: 0, enters: 15_000, leaves: 15_010 },
      Stay { section: 2, enters: 15_010, leaves: 45_020 },
      Stay { section: 3, enters: 45_020, leaves: 45_030 },
    ])
}

// The slowed section is the origin, plain running line or the destination.
test "a slowed train is never run around a quicker one that was there before" {
  var track = Layout.new(), trains = Timetable.new(10)
  for name in ["0", "1", "2"] { track.add_section(name, 10, false) }
  for from in u32(0)..2 { track.add_link(from, from + 1, :down) }
  slowed = u32(each(0..3))
  trains.add("quick", Journey.of([Stay { section: slowed, enters: 100, leaves: 110 }]))
  track.retime("{slowed}", u32(each(200, 20_000)))
  outcome = earliest_path(track, trains, plain.direct(from: 0, to: 2, ready: 0, deadline: 30_000))
  expect outcome is :found(stays) and stays[slowed].enters == 120
}

test "it stops at once if there's no route, or at the end of the clock" {
  (track, trains) = (two_routes(100), Timetable.new(clock.max_gap))
  request = plain.direct(from: 3, to: 0, ready: 0, deadline: clock.last_time)
  expect earliest_path(track, trains, request) == :no_route(1)
  late = plain.direct(from: 0, to: 3, ready: clock.last_time - 30, deadline: clock.last_time)
  expect earliest_path(track, Timetable.new(60), late) is :found(_)
  expect earliest_path(track, trains, Request { ..late, ready: late.ready + 1 }) == :too_late
}

// It has to start early and let a train through the platform, and then has time to spare.
test "a train waits in a spur instead of shuttling in and out" {
  var track = Layout.new(), trains = Timetable.new(10)
  for name in ["start", "platform", "end", "spur"] {
    track.add_section(name, 10, name == "platform" or name == "spur")
  }

  for (from, to) in [(u32(0), u32(1)), (1, 2), (1, 3)] { track.add_link(from, to, :down) }
  track.add_link(3, 1, :up)
  trains.add("works", Journey.of([Stay { section: 2, enters: 0, leaves: 500 }]))
  trains.add("behind", Journey.of([Stay { section: 0, enters: 20, leaves: 900 }]))
  trains.add("through", Journey.of([Stay { section: 1, enters: 30, leaves: 40 }]))
  expect earliest_path(track, trains, plain.direct(from: 0, to: 2, ready: 0, deadline: 1000))
    == :found([
      Stay { section: 0, enters: 0, leaves: 10 },
      Stay { section: 1, enters: 10, leaves: 20 },
      Stay { section: 3, enters: 20, leaves: 500 },
      Stay { section: 1, enters: 500, leaves: 510 },
      Stay { section: 2, enters: 510, leaves: 520 },
    ])
}

// It has to clear the platform for another train, and then wait in the loop. The shortest waits
// would have it start at the last moment, and come back from the loop to make its stop.
test "a train makes its stop the first time round, rather than go back for it" {
  var track = Layout.new(), trains = Timetable.new(10)
  for name in ["start", "platform", "loop", "end"] {
    track.add_section(name, 10, name == "platform" or name == "loop")
  }

  for from in u32(0)..3 { track.add_link(from, from + 1, :down) }
  track.add_link(2, 1, :up)
  trains.add("works", Journey.of([Stay { section: 3, enters: 0, leaves: 890 }]))
  trains.add("behind", Journey.of([Stay { section: 0, enters: 100, leaves: 2000 }]))
  trains.add("through", Journey.of([Stay { section: 1, enters: 110, leaves: 120 }]))
  visits = [Visit { sections: [0] }, Visit { sections: [1], stop: 30 }, Visit { sections: [3] }]
  expect earliest_path(track, trains, Request { visits, ready: 0, deadline: 1000 }) == :found([
    Stay { section: 0, enters: 50, leaves: 60 },
    Stay { section: 1, enters: 60, leaves: 100 },
    Stay { section: 2, enters: 100, leaves: 900 },
    Stay { section: 3, enters: 900, leaves: 910 },
  ])
}

// The train has to start at once and clear the platform for another, and its way out is closed for
// much longer. It could pass that time in the spur, or come back and pass it at the platform.
test "where two loops overlap, a direct request loses the earlier one and any other the later" {
  var track = Layout.new(), trains = Timetable.new(10)
  for name in ["start", "platform", "link", "end", "spur"] {
    track.add_section(name, 10, name == "platform" or name == "spur")
  }

  for (from, to) in [(u32(0), u32(1)), (1, 2), (2, 3), (1, 4)] { track.add_link(from, to, :down) }
  track.add_link(4, 1, :up)
  trains.add("works", Journey.of([Stay { section: 3, enters: 0, leaves: 500 }]))
  trains.add("behind", Journey.of([Stay { section: 0, enters: 20, leaves: 900 }]))
  trains.add("through", Journey.of([Stay { section: 1, enters: 30, leaves: 40 }]))
  (visited, back_at) = each(([u32(0), 3].list(), u32(490)), ([u32(0), 2, 3].list(), u32(50)))
  visits = visited.map(section => Visit { sections: [section] })
  expect earliest_path(track, trains, Request { visits, ready: 0, deadline: 1000 }) == :found([
    Stay { section: 0, enters: 0, leaves: 10 },
    Stay { section: 1, enters: 10, leaves: 20 },
    Stay { section: 4, enters: 20, leaves: back_at },
    Stay { section: 1, enters: back_at, leaves: 500 },
    Stay { section: 2, enters: 500, leaves: 510 },
    Stay { section: 3, enters: 510, leaves: 520 },
  ])
}
