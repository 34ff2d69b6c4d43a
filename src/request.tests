// A single track of four sections, each of 10 seconds. Trains may wait in 2 alone.
fn single_track() -> Layout {
  var track = Layout.new()
  for i in 0..4 { track.add_section("{i}", 10, may_wait: i == 2) }
  for i in u32(1)..4 {
    track.add_link(i - 1, i, :down)
    track.add_link(i, i - 1, :up)
  }

  track
}

fn is_allowed(from: SectionId, to: SectionId, stays: [(u32, u32, u32)]) -> Bool {
  Request { from, to, ready: 100, deadline: 200 }.allows(
    single_track(),
    stays.map(((section, enters, leaves)) => Stay { section, enters, leaves }),
  )
}

test "a train waits only where it may, and never runs fast" {
  expect is_allowed(1, 3, [(1, 100, 110), (2, 110, 150), (3, 150, 160)])
  expect not is_allowed(1, 2, [(1, 100, 111), (2, 111, 121)])
  expect not is_allowed(1, 2, [(1, 100, 110), (2, 110, 119)])
  expect not is_allowed(1, 2, [(1, 100, 110), (2, 111, 121)])
}

test "a train follows the track, and turns back only where it may wait" {
  expect is_allowed(1, 1, [(1, 100, 110), (2, 110, 120), (1, 120, 130)])
  expect not is_allowed(0, 0, [(0, 100, 110), (1, 110, 120), (0, 120, 130)])
  expect not is_allowed(0, 2, [(0, 100, 110), (2, 110, 120)])
}

test "a path has the ends and times that were asked for" {
  expect is_allowed(0, 0, [(0, 190, 200)])
  expect not is_allowed(0, 0, [(0, 191, 201)]) and not is_allowed(0, 0, [(0, 99, 109)])
  expect not is_allowed(1, 0, [(0, 100, 110)]) and not is_allowed(0, 1, [(0, 100, 110)])
  expect not is_allowed(0, 0, [])
}
