import ./plain

// A single track of four sections, each of 10 seconds. Trains may wait in 2 alone.
fn single_track() -> Layout {
  var track = Layout.new()
  for i in 0..4 { track.add_section("{i}", 10, may_wait: i == 2) }
  for i in u32(1)..4 {
    track.add_link(i - 1, i, :down)
    track.add_link(i, i - 1, :up)
  }

  track
}

fn is_allowed(from: SectionId, to: SectionId, stays: [(u32, u32, u32)]) -> Bool {
  makes_visits(plain.direct(from, to, ready: 100, deadline: 200).visits, stays)
}

fn makes_visits(visits: [Visit], stays: [(u32, u32, u32)]) -> Bool {
  Request { visits, ready: 100, deadline: 200 }.allows(
    single_track(),
    stays.map(((section, enters, leaves)) => Stay { section, enters, leaves }),
  )
}

test "a train waits only where it may, and never runs fast" {
  expect is_allowed(1, 3, [(1, 100, 110), (2, 110, 150), (3, 150, 160)])
  expect not is_allowed(1, 2, [(1, 100, 111), (2, 111, 121)])
  expect not is_allowed(1, 2, [(1, 100, 110), (2, 110, 119)])
  expect not is_allowed(1, 2, [(1, 100, 110), (2, 111, 121)])
}

test "a train follows the track, and turns back only where it may wait" {
  expect is_allowed(1, 1, [(1, 100, 110), (2, 110, 120), (1, 120, 130)])
  expect not is_allowed(0, 0, [(0, 100, 110), (1, 110, 120), (0, 120, 130)])
  expect not is_allowed(0, 2, [(0, 100, 110), (2, 110, 120)])
}

test "a path has the ends and times that were asked for" {
  expect is_allowed(0, 0, [(0, 190, 200)])
  expect not is_allowed(0, 0, [(0, 191, 201)]) and not is_allowed(0, 0, [(0, 99, 109)])
  expect not is_allowed(1, 0, [(0, 100, 110)]) and not is_allowed(0, 1, [(0, 100, 110)])
  expect not is_allowed(0, 0, [])
}

fn visit(section: SectionId, stop: Stop = 0) -> Visit { Visit { sections: [section], stop } }

test "a path makes every visit in order, and passing through out of turn doesn't count" {
  there = [(u32(0), u32(100), u32(110)), (1, 110, 120), (2, 120, 130)]
  and_back = there[..] + [(1, 130, 140)]
  expect makes_visits([visit(0), visit(2), visit(1)], and_back)
  expect not makes_visits([visit(0), visit(3), visit(1)], and_back)
  expect not makes_visits([visit(0), visit(2), visit(1), visit(2)], there)
  expect makes_visits([visit(0), Visit { sections: [3, 1] }, visit(2)], there)
}

test "a train stands for its whole stop, wherever in the request that is" {
  stays = [(u32(1), u32(100), u32(110)), (2, 110, 130), (3, 130, 140)]
  visits = [visit(1), visit(2, u32(each(10, 11))), visit(3)]
  (start, end) = each((0, 2), (0, 3), (1, 3))
  expect makes_visits(visits[start..end], stays[start..end]) == (visits[1].stop == 10)
}
