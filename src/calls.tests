// One name begins with another.
fn fork() -> Layout {
  var track = Layout.new()
  for name in ["a", "b", "bb"] { track.add_section(name, 10, false) }
  track.add_link(0, 1, :down)
  track.add_link(0, 2, :up)
  track
}

test "calls follow the track, and may have stops" {
  expect journey_of(fork(), each(" a+5 bb", "\ta+05\u{c}bb+0\r", "a+5 bb# b"))?.stays()
    == [Stay { section: 0, enters: 0, leaves: 15 }, Stay { section: 2, enters: 15, leaves: 25 }]
}

test "any mistake is refused" {
  text =
    each("", " # a", "c", "b a", "a bbb", "a+", "a+ 5", "a+1+1", "a +1", "a+4294967295", "a\u{b}b")
  expect journey_of(fork(), text) is none
}
