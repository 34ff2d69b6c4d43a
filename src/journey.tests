test "any stays come back as they were" (stays: List<Stay>) {
  journey = Journey.of(stays)
  expect journey.stays() == stays
  expect stays.all(stay => journey.start <= stay.enters and stay.leaves <= journey.end)
}

test "a run along sections in a row takes a byte for each short stay" {
  length = u32(each(1, 255, 256))
  stays = List.filled_by(100, i => {
    Stay { section: u32(i), enters: 50 + u32(i) * length, leaves: 50 + u32(i + 1) * length }
  })

  journey = Journey.of(stays)
  expect journey.stays() == stays
  expect (journey.packed.value.size == 100) == (length < 256)
}

test "a journey can be moved as far as the end of the clock" {
  journey = Journey.of([Stay { section: 3, enters: 10, leaves: 30 }])
  latest = clock.last_time - 20
  expect journey.starting_at(latest)
    == Journey.of([Stay { section: 3, enters: latest, leaves: clock.last_time }])
  expect journey.starting_at(latest + 1) is none
}
