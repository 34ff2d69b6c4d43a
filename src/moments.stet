// Sets of 64 consecutive seconds, each held in one word.

must not panic

pub const width = 64

// Bit i stands for the second that's i after the set's first.
pub type Moments = u64

pub const all: Moments = u64.max_value()

pub spec fn has(moments: Moments, i: Int) -> Bool { 0 <= i < 64 and (moments >> i) & 1 == 1 }

// Returns the moments from `start` up to, but not including, `end`. Either may be outside the word.
pub inline fn between(start: Int, end: Int) -> Moments {
  claim every i in 0..64 { has(result, i) == (start <= i < end) } by bits

  onward(start) & ~onward(end)
}

inline fn onward(start: Int) -> Moments {
  if start >= width { 0 } else { all <<% max(start, 0) }
}

// Spreads each seed forward until it meets a moment that isn't open. A seed that isn't on an open
// moment is dropped.
pub inline fn spread(seeds: Moments, open: Moments) -> Moments {
  claim every i in 0..64 {
    has(result, i) == (has(open, i) and (has(seeds, i) or has(result, i - 1)))
  } by bits

  // Adding a seed sends a carry through the open moments above it, which clears them.
  kept = seeds & open
  kept | (open & ~(open +% kept))
}
