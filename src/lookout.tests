import random

// The questions mostly move on by a round, as a search's do, but may jump either way.
test "a stay is blocked by just the seconds inside it, whatever was asked before" (seed: u32) {
  var rng = random.new(seed), occupancy = Occupancy.new(), lookout = Lookout.new()
  length = [short_stay + rng.between(-1, 1), rng.between(1, 9000)][seed % 2]
  spans = List.filled_by(rng.below(5), _ => {
    start = rng.below(length + 12 * width)
    Span { start, end: start + rng.between(1, 3) }
  })

  for span in spans { occupancy.reserve(0, span) }
  var first = -rng.below(width)
  for _ in 0..20 {
    section = u32(if rng.chance(0.1) { 1 } else { 0 })
    reserved = lookout.reserved_within(occupancy, rng.below(2), section, first, length)
    for i in 0..width {
      is_blocked = spans.any(span => span.start < first + i + length and first + i < span.end)
      expect ((reserved[i / 64] >> (i % 64)) & 1 == 1) == (section == 0 and is_blocked)
    }

    first = if rng.chance(0.8) { first + width } else { rng.below(12 * width) }
  }
}
