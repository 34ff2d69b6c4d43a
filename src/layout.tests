fn two_sections() -> Layout {
  var layout = Layout.new()
  layout.add_section("a", 30, true)
  layout.add_section("b", 45, false)
  layout
}

test "each name stands for one section" {
  var layout = two_sections()
  expect layout.sections[layout.find("b")].running_time == 45
  expect layout.find("c") fails :unknown("c")
  expect layout.add_section("a", 1, false) fails :duplicate("a")
}

test "a link goes one way, with one heading" {
  var layout = two_sections()
  layout.add_link(0, 1, :down)
  expect layout.has_link(0, 1, :down)
  expect not layout.has_link(0, 1, :up) and not layout.has_link(1, 0, each(Heading.all))
  expect layout.sections[1].entries == [Link { section: 0, heading: :down }]
  expect layout.add_link(1, 1, :up) fails :links_to_itself("b")
}
