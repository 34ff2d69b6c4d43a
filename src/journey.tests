import ./plain

test "any stays come back as they were" (stays: List<Stay>) {
  journey = Journey.of(stays)
  expect journey.stays() == stays
  expect stays.all(stay => journey.start <= stay.enters and stay.leaves <= journey.end)
}

test "a run along sections in a row takes a byte for each short stay" {
  length = u32(each(1, 255, 256))
  stays = List.filled_by(100, i => {
    Stay { section: u32(i), enters: 50 + u32(i) * length, leaves: 50 + u32(i + 1) * length }
  })

  journey = Journey.of(stays)
  expect journey.stays() == stays
  expect (journey.packed.value.size == 100) == (length < 256)
}

test "a journey can be moved as far as the end of the clock" {
  journey = Journey.of([Stay { section: 3, enters: 10, leaves: 30 }])
  latest = clock.last_time - 20
  moved = try journey.starting_at(latest)
  expect moved.start == latest and moved.end == clock.last_time
  expect moved.stays() == [Stay { section: 3, enters: latest, leaves: clock.last_time }]
  expect journey.starting_at(latest + 1) is none
}

type Track = u32 where it < 3
type Short = u32 where 1 <= it <= 30

fn in_order(start: u8, calls: [(Track, Short)]) -> Stays {
  var time = u32(start)
  calls.first_items(4).map(((section, length)) => {
    time += length
    Stay { section, enters: time - length, leaves: time }
  })
}

test "two journeys come within the gap just when two of their stays do" (
  gap: Short,
  one: (u8, List<(Track, Short)>),
  other: (u8, List<(Track, Short)>),
) {
  (own, others) = (in_order(one.0 / 4, one.1), in_order(other.0 / 4, other.1))
  expect Journey.of(own).comes_within(gap, Journey.of(others))
    == own.any(stay => others.any(near => plain.are_too_close(stay, near, gap)))
}
