fn two_sections() -> Layout {
  var layout = Layout.new()
  layout.add_section("a", 30, true)
  layout.add_section("b", 45, false)
  layout
}

test "each name stands for one section" {
  var layout = two_sections()
  expect layout.sections[layout.find("b")].running_time == 45
  expect layout.find("c") fails :unknown("c")
  expect layout.add_section("a", 1, false) fails :duplicate("a")
}

test "a link goes one way, with one heading" {
  var layout = two_sections()
  layout.add_link(0, 1, :down)
  expect layout.has_link(0, 1, :down)
  expect not layout.has_link(0, 1, :up) and not layout.has_link(1, 0, each(Heading.all))
  expect layout.sections[1].entries == [Link { section: 0, heading: :down }]
  expect layout.add_link(1, 1, :up) fails :links_to_itself("b")
}

test "a place is a section, or a station's platforms in the order that they were listed" {
  var layout = two_sections()
  layout.add_section("c", 30, true)
  layout.add_station("East", ["c", "a"])
  layout.add_station("West", ["a"])
  expect layout.find_place("East") == [2, 0] and layout.find_place("West") == [0]
  expect layout.find_place("b") == [1]
  expect layout.find_place("North") fails :unknown_place("North")
}

test "a section that's retimed keeps all else, and is slowed while it has ever been quicker" {
  var layout = two_sections()
  layout.add_link(0, 1, :down)
  layout.add_station("East", ["a"])
  before = copy layout.sections
  for (running_time, shortest_time) in [(u32(90), u32(30)), (30, 30), (20, 20), (30, 20)] {
    layout.retime("a", running_time)
    expect layout.sections == [Section { ..before[0], running_time, shortest_time }, before[1]]
    expect layout.sections[0].is_slowed() == (running_time != shortest_time)
  }

  expect layout.find_place("East") == [0]
  expect layout.retime("East", 1) fails :not_a_section("East")
  expect layout.retime("c", 1) fails :unknown("c")
}
