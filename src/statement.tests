test "comments and extra spaces are ignored" {
  expect parse(each("", " \t", "# gap 1")) == :blank
  expect parse("  gap\t90 # signals") == :gap(90)
}

test "each kind of line is read" {
  expect parse("gap 1") == :gap(1)
  expect parse("gap 86400") == :gap(86400)
  expect parse("section दादर 40 wait") == :section("दादर", 40, true)
  expect parse("section a 40") == :section("a", 40, false)
  expect parse("retime a 1") == :retime("a", 1)
  expect parse("retime a 4294967295") == :retime("a", 4294967295)
  expect parse("station S b a") == :station("S", ["b", "a"])
  expect parse("up a b c") == :one_way(:up, ["a", "b", "c"])
  expect parse("down a b") == :one_way(:down, ["a", "b"])
  expect parse("both a b") == :both_ways(["a", "b"])
  expect parse("book 91 0:01 a b+20")
    == :book("91", 60, [Call { section: "a", dwell: 0 }, Call { section: "b", dwell: 20 }])
  places = [Waypoint { name: "a" }, Waypoint { name: "b" }]
  extra = Extra { train: "r", places, ready: 60, deadline: 120 }
  expect parse("extra r 0:01 a b by 0:02") == :extra(extra)
  expect parse("extra r 0:01 a b") == :extra(Extra { ..extra, deadline: clock.last_time })
  expect parse("cancel 91") == :cancel("91")
}

// The places of a request, as they'd be written, and its deadline.
fn request_in(rest: Str) -> (Text, Time) {
  line = "extra r 0:00 {rest}"
  :extra(extra) = parse(line) else panic("it's a request")
  words = extra.places.map(place => if place.stop is some(stop) {
    "{place.name}+{stop}"
  } else {
    "{place.name}"
  })

  (words.join(" "), extra.deadline)
}

test "a request has any number of places, and `by` is one unless two come before it" {
  places = each("a+0 b c+86400", "by b", "a by", "a by 0:02", "a b by", "a b by c d", "a b by+0 c")
  expect request_in(places) == (places, clock.last_time)
  expect request_in("{places} by 0:02") == (places, 120)
}

test "a malformed line is refused" {
  expect parse([0xff]) fails :not_utf8
  expect parse("stop a") fails :unknown_keyword("stop")
  expect parse(
    each(
      "gap",
      "gap 1 2",
      "section a 1 halt",
      "station S",
      "up a",
      "book t 1:00",
      "extra r 1:00 a",
      "cancel",
    )
  ) fails :bad_shape(_)
  expect parse(each("section a+b 1", "station a+b c", "book \u{1b} 1:00 a")) fails :bad_name(_)
  expect parse(each("gap 0", "gap -1", "gap 86401", "gap 4294967296", "gap x")) fails :bad_gap(_)
  expect parse(each("section a 0", "section a -1", "section a 4294967296")) fails :bad_seconds(_)
  expect parse(each("book t 1:00 a+", "book t 1:00 a+4294967296")) fails :bad_dwell(_)
  expect parse("extra r 1:00 a {each("b+", "b+86401", "b+-1", "b+1+1", "+1")}") fails :bad_stop(_)
  expect parse("extra r 1:00 a b by c") fails :bad_time("c")
  expect parse("book t 100 a") fails :bad_time("100")
}
