// Sets of 256 consecutive seconds, which fit in one vector register.
import ./moments { Moments }

pub const lanes = 4
pub const width = 64 * lanes

// Bit i of word k stands for the second that's 64 * k + i after the window's first.
pub type Window = [Moments; lanes]

pub const empty: Window = [0; lanes]
pub const full: Window = [moments.all; lanes]

pub type Position = Int where 0 <= it < width

// Whether a window, or a longer set, has moment i.
pub spec fn has(words: [Moments], i: Int) -> Bool {
  0 <= i < 64 * words.size and moments.has(words[i / 64], i % 64)
}

// Item i has the moments from i on.
const onward: List<Window> = List.filled_by(width + 1, start => {
  var result = empty
  for k in 0..lanes { result[k] = moments.between(start - 64 * k, 64) }
  result
})

// The build works this out, so that a proof can rely on the table.
const is_onward_right: Bool = every start in 0..width + 1 {
  every k in 0..lanes { onward[start][k] == moments.between(start - 64 * k, 64) }
}

inline fn onward_from(start: Int) -> Window {
  claim every i in 0..width { has(result, i) == (start <= i) }

  prove is_onward_right
  set = onward[start]
  prove every k in 0..lanes { set[k] == moments.between(start - 64 * k, 64) }
  set
}

// The moments from `start` up to, but not including, `end`. Either may be outside the window.
pub inline fn between(start: Int, end: Int) -> Window {
  claim every i in 0..width { has(result, i) == (start <= i < end) }

  within(start.clamp(0, width), end.clamp(0, width))
}

// The same, where both are from 0 to the window's width.
pub inline fn within(start: Int, end: Int) -> Window {
  claim every i in 0..width { has(result, i) == (start <= i < end) }

  without(onward_from(start), onward_from(end))
}

// The window that starts `shift` seconds into word `at` of a longer set.
pub inline fn cut_from(words: [Moments], at: Int, shift: Int) -> Window {
  require 0 <= at < words.size - lanes, 0 <= shift < 64
  claim every i in 0..width { has(result, i) == has(words, 64 * at + shift + i) }

  var result = empty
  for k in 0..lanes {
    result[k] = (words[at + k] >> shift) | ((words[at + k + 1] <<% 1) <<% (63 - shift))
  }

  result
}

pub inline fn is_empty(set: Window) -> Bool {
  claim result == every i in 0..width { not has(set, i) }

  var found: Moments = 0
  for k in 0..lanes { found |= set[k] }
  found == 0
}

pub inline fn either(one: Window, other: Window) -> Window {
  claim every i in 0..width { has(result, i) == (has(one, i) or has(other, i)) }
  claim is_empty(result) == (is_empty(one) and is_empty(other))

  var result = empty
  for k in 0..lanes { result[k] = one[k] | other[k] }
  result
}

pub inline fn both(one: Window, other: Window) -> Window {
  claim every i in 0..width { has(result, i) == (has(one, i) and has(other, i)) }

  var result = empty
  for k in 0..lanes { result[k] = one[k] & other[k] }
  result
}

pub inline fn without(set: Window, removed: Window) -> Window {
  claim every i in 0..width { has(result, i) == (has(set, i) and not has(removed, i)) }

  var result = empty
  for k in 0..lanes { result[k] = set[k] & ~removed[k] }
  result
}

// Spreads each seed forward until it meets a moment that isn't open, as moments.spread does.
pub inline fn spread(seeds: Window, open: Window) -> Window {
  claim every i in 0..width {
    has(result, i) == (has(open, i) and (has(seeds, i) or has(result, i - 1)))
  }

  var within_words = empty, reach_end: Moments = 0, all_open: Moments = 0
  for k in 0..lanes { within_words[k] = moments.spread(seeds[k], open[k]) }
  for k in 0..lanes {
    reach_end |= if within_words[k] >> 63 != 0 { u64(1) << k } else { 0 }
  }

  for k in 0..lanes {
    all_open |= if open[k] == moments.all { u64(1) << k } else { 0 }
  }

  // The same trick, with a bit for each word, finds the words that a seed runs on into.
  entered = moments.spread(reach_end, reach_end | all_open) <<% 1
  var result = empty
  for k in 0..lanes {
    result[k] = moments.spread(seeds[k] | ((entered >> k) & 1), open[k])
  }

  result
}

// Moves each moment later. Returns those that stay in the window, and those that pass into the
// next.
pub inline fn delayed(set: Window, seconds: Position) -> (Window, Window) {
  claim every i in 0..width { has(result.0, i) == has(set, i - seconds) }
  claim every i in 0..width { has(result.1, i) == has(set, width + i - seconds) }

  var padded = [Moments(0); 4 * lanes]
  for k in 0..lanes { padded[lanes + k] = set[k] }
  start = width - seconds
  (cut_from(padded, start >> 6, start & 63), cut_from(padded, lanes + (start >> 6), start & 63))
}

pub inline fn has_last(set: Window) -> Bool {
  claim result == has(set, width - 1)

  set[lanes - 1] >> 63 != 0
}

pub inline fn first(set: Window) -> Int? {
  claim if result is some(found) { has(set, found) }
  claim every i in 0..(result else width) { not has(set, i) }

  for k in 0..lanes {
    if set[k] != 0 { return 64 * k + set[k].trailing_zeros() }
  }

  none
}

// The last moment in the set that's no later than `limit`.
pub inline fn last_up_to(set: Window, limit: Position) -> Int? {
  claim if result is some(found) { has(set, found) and found <= limit }
  claim every i in (result else -1) + 1..limit + 1 { not has(set, i) }

  var k = limit >> 6
  var word = set[k] & (moments.all >> (63 - (limit & 63)))
  while word == 0 {
    if k == 0 { return none }
    k -= 1
    word = set[k]
  }

  64 * k + 63 - word.leading_zeros()
}
