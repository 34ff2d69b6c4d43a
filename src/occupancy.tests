import random
import ./directory { group_size }

type Track = u32 where it < 3
type Length = Int where 1 <= it <= 400
data Step { is_release: Bool, section: Track, start: u8, length: Length }

fn Occupancy.used(self) -> Int { @shards.sum(shard => shard.ids.used) }

fn Occupancy.release(edit self, section: u32, span: Span) {
  @each_shard((_, edit shard) => if shard.covers(span) { shard.release(section, span) })
}

test "a span holds its first second but not its end" {
  var occupancy = Occupancy.new()
  occupancy.reserve(7, Span { start: 60, end: 128 })
  expect occupancy.is_free(7, Span { start: 0, end: 60 })
  expect occupancy.is_free(7, Span { start: 128, end: 500 })
  expect occupancy.is_free(8, Span { start: 60, end: 128 })
  expect not occupancy.is_free(7, Span { start: 0, end: 61 })
  expect not occupancy.is_free(7, Span { start: 127, end: 500 })
  expect occupancy.used() == 1
}

test "the earliest starts and the largest keys work" {
  var occupancy = Occupancy.new()
  expect occupancy.reserved_at_either(0, -255, 1) == window.empty
  last = Span { start: (1 << 37) - 2, end: (1 << 37) - 1 }
  occupancy.reserve(u32.max_value(), last)
  expect not occupancy.is_free(u32.max_value(), last) and occupancy.is_free(0, last)
}

test "the first room is the first that a plain search finds" (seed: u32) {
  var rng = random.new(seed), occupancy = Occupancy.new()
  (base, length) = (rng.below(2) * (slice_seconds - 1000), rng.between(1, 700))
  spans = List.filled_by(rng.below(12), _ => {
    start = base + rng.below(3000)
    Span { start, end: start + rng.between(1, rng.between(1, 700)) }
  })

  for span in spans { occupancy.reserve(0, span) }
  first = base + rng.between(-300, 1000)
  var expected = first
  while spans.any(span => span.start < expected + length and expected < span.end) { expected += 1 }

  limit = first + rng.below(3000)
  found = occupancy.first_room(0, first, limit, length)
  expect if expected < limit { found == expected } else { limit <= found <= expected }
}

test "it agrees with a set of seconds" (steps: List<Step>, first: u8, length: Length) {
  // The seconds lie at the clock's start, or across the end of a slice or of an era.
  base = each(0, slice_seconds - 300, (1 << era_bits) - 100)
  var occupancy = Occupancy.new(), model = Set<(u32, Int)>()
  for step in steps {
    span = Span { start: base + step.start, end: base + step.start + step.length }
    if step.is_release {
      occupancy.release(step.section, span)
      for second in span.start..span.end { model.swap_remove((step.section, second)) }
    } else {
      occupancy.reserve(step.section, span)
      for second in span.start..span.end { model.add((step.section, second)) }
    }
  }

  for section in u32(0)..3 {
    for second in base..base + 700 {
      expect occupancy.is_free(section, Span { start: second, end: second + 1 })
        == not model.has((section, second))
    }

    start = base + first - 200
    reserved = occupancy.reserved_at_either(section, start, length)
    for i in 0..window.width {
      expect ((reserved[i / 64] >> (i % 64)) & 1 == 1)
        == (model.has((section, start + i)) or model.has((section, start + i + length)))
    }
  }
}

test "a long stay is blocked by any second inside it, however short the reservations" (seed: u32) {
  var rng = random.new(seed), occupancy = Occupancy.new()
  length = rng.between(1, [4, 300, 3 * slice_seconds][seed % 3])
  first = rng.below(2 * slice_seconds) - window.width
  spans = List.filled_by(rng.below(6), _ => {
    start = max(first + rng.between(-20, length + window.width + 20), 0)
    Span { start, end: start + rng.between(1, if rng.chance(0.8) { 3 } else { 300 }) }
  })

  for span in spans { occupancy.reserve(0, span) }
  reserved = occupancy.reserved_within(0, first, length)
  for i in 0..window.width {
    expect ((reserved[i / 64] >> (i % 64)) & 1 == 1)
      == spans.any(span => span.start < first + i + length and first + i < span.end)
  }
}

// The keys are scattered, so they collide, and some probes wrap around the table's end.
test "no key is lost as the table grows and others are removed" (seed: u32, size: u8) {
  var rng = random.new(seed), occupancy = Occupancy.new()
  var held = List.filled_by(size, i => {
    start = rng.below(1 << 36)
    (u32(group_size * i + rng.below(group_size)), Span { start, end: start + 1 })
  })

  for (section, span) in held { occupancy.reserve(section, span) }
  rng.shuffle(edit held)
  while held.pop() is some((section, span)) {
    occupancy.release(section, span)
    expect occupancy.is_free(section, span)
    expect occupancy.used() == held.size
    expect held.all(((other, other_span)) => not occupancy.is_free(other, other_span))
  }

  for shard in occupancy.shards { expect shard.spare_masks.size == shard.masks.size - 1 }
}

test "a mask that's been emptied is used again, and its slot's other sections are kept" {
  var occupancy = Occupancy.new()
  span = Span { start: 10, end: 3000 }
  for section in u32(0)..2 { occupancy.reserve(section, span) }
  occupancy.release(0, span)
  occupancy.reserve(100, Span { start: 0, end: 1 })
  expect occupancy.is_free(each(0, 100), span) and not occupancy.is_free(1, span)
  expect occupancy.shards[0].masks.size == 3
}
