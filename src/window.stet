// Sets of 256 consecutive seconds, which fit in one vector register.
import ./moments { Moments }

pub const lanes = 4
pub const width = 64 * lanes

// Bit i of word k stands for the second that's 64 * k + i after the window's first.
pub type Window = [Moments; lanes]

pub const empty: Window = [0; lanes]

pub type Position = Int where 0 <= it < width

// The moments from `start` up to, but not including, `end`. Either may be outside the window.
pub inline fn between(start: Int, end: Int) -> Window {
  (from, to) = (start.clamp(0, width), end.clamp(0, width))
  var result = empty
  for k in 0..lanes { result[k] = onward(from - 64 * k) & ~onward(to - 64 * k) }
  result
}

inline fn onward(start: Int) -> Moments {
  shift = u64(max(start, 0))
  if shift < 64 { moments.all <<% Int(shift) } else { 0 }
}

// The window that starts `shift` seconds into word `at` of a longer set.
pub inline fn cut_from(words: [Moments], at: Int, shift: Int) -> Window {
  require 0 <= at < words.size - lanes, 0 <= shift < 64

  var result = empty
  for k in 0..lanes {
    result[k] = (words[at + k] >> shift) | ((words[at + k + 1] <<% 1) <<% (63 - shift))
  }

  result
}

pub inline fn is_empty(set: Window) -> Bool {
  var found: Moments = 0
  for k in 0..lanes { found |= set[k] }
  found == 0
}

pub inline fn either(one: Window, other: Window) -> Window {
  var result = empty
  for k in 0..lanes { result[k] = one[k] | other[k] }
  result
}

pub inline fn both(one: Window, other: Window) -> Window {
  var result = empty
  for k in 0..lanes { result[k] = one[k] & other[k] }
  result
}

pub inline fn without(set: Window, removed: Window) -> Window {
  var result = empty
  for k in 0..lanes { result[k] = set[k] & ~removed[k] }
  result
}
