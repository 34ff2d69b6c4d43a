// Two routes lead from 0 to 3, and the one through 2 is slower by 5 seconds. 4 is a dead end.
fn diamond() -> Layout {
  var track = Layout.new()
  for i, running_time in [u32(10), 10, 15, 10, 10] { track.add_section("{i}", running_time, true) }
  for (from, to) in [(u32(0), u32(1)), (0, 2), (1, 3), (2, 3), (0, 4)] {
    track.add_link(from, to, :down)
  }

  track
}

test "each step comes after those that lead to it, and dead ends are left out" {
  approach = Approach.new(diamond(), 3)
  expect approach.steps[..4].map(step => routes.section_of(step.passage)) == [0, 2, 1, 3]
  expect approach.steps.size == 5
  expect approach.entries_of(3).list() == [2, 1]
  approach.each_step_of(4, _ => panic("a dead end has no step"))
}

test "only a link with no detour leads on" {
  approach = Approach.new(diamond(), 3)
  expect approach.steps[..4].map(step => step.leads_on) == [false, false, true, false]
  expect approach.other_exits(0).list() == [2, 1] and approach.other_exits(2).is_empty()
  expect approach.detour(0, 1) == 5 and approach.detour(0, 2) == 0
}
