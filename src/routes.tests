// Two branches, 0 and 1, join at 2. Trains run down from 0 and up to 1.
fn junction(may_wait: Bool) -> Layout {
  var track = Layout.new()
  track.add_section("left", 10, true)
  track.add_section("right", 20, true)
  track.add_section("trunk", 40, may_wait)
  track.add_link(0, 2, :down)
  track.add_link(2, 1, :up)
  track
}

// For each passage, the least time from entering it to leaving the destination.
fn times_to(track: Layout, destination: SectionId) -> List<Int> {
  least_times(track, track, passages_of(track, destination), is_backward: true)
}

test "a train turns back only where it may wait" {
  expect times_to(junction(may_wait: true), 1)[0] == 70
  expect times_from(junction(may_wait: true), 0)[2] == 70
  expect times_to(junction(may_wait: false), 1)[0] == unreachable
  expect times_from(junction(may_wait: false), 0)[2] == unreachable
}

test "the quickest route counts, and not the one with the fewest sections" {
  var track = junction(may_wait: true)
  track.add_section("near", 5, false)
  track.add_section("far", 6, false)
  track.add_link(0, 3, :down)
  track.add_link(3, 4, :down)
  track.add_link(4, 1, :down)
  expect times_to(track, 1)[0] == 41 and times_from(track, 0)[2] == 41
}
