import random

type Track = u32 where it < 3
type Length = Int where 1 <= it <= 200
data Step { is_release: Bool, section: Track, start: u8, length: Length }

test "a span holds its first second but not its end" {
  var occupancy = Occupancy.new()
  occupancy.reserve(7, Span { start: 60, end: 128 })
  expect occupancy.is_free(7, Span { start: 0, end: 60 })
  expect occupancy.is_free(7, Span { start: 128, end: 500 })
  expect occupancy.is_free(8, Span { start: 60, end: 128 })
  expect not occupancy.is_free(7, Span { start: 0, end: 61 })
  expect not occupancy.is_free(7, Span { start: 127, end: 500 })
  expect occupancy.used == 2
}

test "the earliest starts and the largest keys work" {
  var occupancy = Occupancy.new()
  expect occupancy.free_starts(0, -63, 1) == moments.all
  last = Span { start: (1 << 37) - 2, end: (1 << 37) - 1 }
  occupancy.reserve(u32.max_value(), last)
  expect not occupancy.is_free(u32.max_value(), last) and occupancy.is_free(0, last)
}

test "it agrees with a set of seconds" (steps: List<Step>, first: u8, length: Length) {
  var occupancy = Occupancy.new(), model = Set<(u32, Int)>()
  for step in steps {
    span = Span { start: step.start, end: step.start + step.length }
    if step.is_release {
      occupancy.release(step.section, span)
      for second in span.start..span.end { model.swap_remove((step.section, second)) }
    } else {
      occupancy.reserve(step.section, span)
      for second in span.start..span.end { model.add((step.section, second)) }
    }
  }

  for section in u32(0)..3 {
    for second in 0..500 {
      expect occupancy.is_free(section, Span { start: second, end: second + 1 })
        == not model.has((section, second))
    }

    starts = occupancy.free_starts(section, Int(first) - 63, length)
    for i in 0..64 {
      start = Int(first) - 63 + i
      is_free = every second in start..start + length { not model.has((section, second)) }
      expect ((starts >> i) & 1 == 1) == is_free
    }
  }
}

// The keys are scattered, so they collide, and some probes wrap around the table's end.
test "no key is lost as the table grows and others are removed" (seed: u32, size: u8) {
  var rng = random.new(seed), occupancy = Occupancy.new()
  var held = List.filled_by(size, i => {
    start = rng.below(1 << 30) * width
    (u32(i), Span { start, end: start + 1 })
  })

  for (section, span) in held { occupancy.reserve(section, span) }
  rng.shuffle(edit held)
  while held.pop() is some((section, span)) {
    occupancy.release(section, span)
    expect occupancy.is_free(section, span)
    expect occupancy.used == held.size
    expect held.all(((other, other_span)) => not occupancy.is_free(other, other_span))
  }

  expect occupancy.slots.all(slot => slot.reserved == 0)
}
