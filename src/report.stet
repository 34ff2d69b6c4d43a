// How paths are printed.
import ./clock { Time }
import ./journey { Stay }
import ./layout { Layout, short_name }
import ./padding { Padding, blank_padding }
import ./request { PathStop }

// The most that a stay's line writes to, unless its section has a long name.
const line_room = 64 + short_name

// ":00" to ":59", with the first character in the lowest byte.
const sixtieths: List<u64> = List.filled_by(60, n => ":{n.zero_pad(2)}".bytes.load_le64_padded())

// Text that's waiting to be written. Lines are stored a word at a time, into the room past its end.
pub type Printout { buffer: List<u8> = [], size: Size = 0, padding: Padding = blank_padding }

// Printouts in order, so that several cores can each fill one. Their memory is used again.
pub type Printouts { pages: List<Printout> = [], used: Size = 0 }

pub fn Printouts.new() -> Printouts { Printouts {} }
pub fn Printouts.filled(self) -> [Printout] { @pages[..@used] }

pub fn Printouts.clear(edit self) {
  for edit page in @pages[..@used] { page.size = 0 }

  @used = 0
}

pub fn Printouts.add_pages(edit self, count: Size) {
  @used += count
  @pages.grow_to(@used, Printout {})
}

pub fn Printouts.last_pages(self, count: Size) -> edit [Printout] { @pages[@used - count..@used] }

pub fn Printout.bytes(self) -> [u8] { @buffer[..@size] }

pub inline fn Printout.add(edit self, text: [u8]) {
  @make_room(text.size)
  @buffer[@size..@size + text.size].copy_from(text)
  @size += text.size
}

inline fn Printout.make_room(edit self, room: Size) {
  if @buffer.size - @size < room { @buffer.grow_to(@size + @size / 4 + room, 0) }
}

// Adds a summary, and then a line for each section.
pub simd fn Printout.add_path(
  edit self,
  track: Layout,
  train: Str,
  stays: [Stay],
  stops: [PathStop],
) {
  require stays.size > 0

  var enters = Stamp.new(stays[0].enters)
  @add(train)
  @add(": starts ")
  @add_stamp(enters)
  @add(", arrives ")
  @add_stamp(Stamp.new(stays[stays.size - 1].leaves))
  total_wait =
    stays.sum(stay => request.wait_in(track, stay)) - stops.sum(stop => Int(stop.seconds))
  if total_wait == 0 { @add(", no waits") } else { @add(", waits {total_wait} s") }

  var stops_made = 0
  for at, stay in stays {
    section = track.sections[stay.section]
    enters = enters.moved_to(stay.enters)
    leaves = enters.moved_to(stay.leaves)
    @make_room(line_room)
    edit line = @buffer[@size..@size + line_room]
    line.store_le32(0, 0x20_20_0a)  // a newline and two spaces
    dash = enters.store(edit line, 3)
    line[dash] = '-'
    end = leaves.store(edit line, dash + 1)
    line.store_le16(end, 0x20_20)
    line[end + 2..end + 2 + short_name].copy_from(section.padded_name)
    @size += end + 2
    if section.name.size <= short_name { @size += section.name.size } else { @add(section.name) }

    wait = request.wait_in(track, stay)
    if wait > 0 {
      if stops.get(stops_made) is some(stop) and stop.at == at {
        @add_stop(stop.seconds, wait - stop.seconds)
        stops_made += 1
      } else {
        @add_wait(wait)
      }
    }

    enters = leaves
  }

  @add("\n")
}

fn Printout.add_stop(edit self, seconds: Int, wait: Int) {
  @add("  stops {seconds} s")
  if wait > 0 { @add(", waits {wait} s") }
}

inline fn Printout.add_wait(edit self, seconds: Int) {
  if seconds >= 10_000_000 { return @add("  waits {seconds} s") }

  @add("  waits ")
  @make_room(8)
  (digits, count) = digits_of(u32(seconds), 1)
  @buffer.store_le64(@size, digits)
  @size += count
  @add(" s")
}

inline fn Printout.add_stamp(edit self, stamp: Stamp) {
  @make_room(16)
  @size += stamp.store(edit @buffer[@size..], 0)
}

type DigitCount = Int where 0 <= it < 8

// The number's digits, with the first in the lowest byte.
inline fn digits_of(number: u32, at_least: Int) -> (u64, DigitCount) {
  var digits: u64 = 0, count = 0, rest = number
  while rest > 0 or count < at_least {
    digits = (digits << 8) | u64(rest % 10 + '0')
    count += 1
    rest /= 10
  }

  (digits, count)
}

// A time and its text, as clock.format gives it. A path's times mostly share their hours.
type Stamp { time: Time, hour_start: Time, hours: u64, hour_digits: DigitCount, rest: u64 }

inline fn Stamp.new(time: Time) -> Stamp {
  (hours, hour_digits) = digits_of(time / 3600, 2)
  past = time % 3600
  Stamp { time, hour_start: time - past, hours, hour_digits, rest: minutes_and_seconds(past) }
}

inline fn Stamp.moved_to(self, time: Time) -> Stamp {
  if time == @time { return self }
  past = Int(time) - @hour_start
  if 0 <= past < 3600 {
    Stamp { ..self, time, rest: minutes_and_seconds(u32(past)) }
  } else {
    Stamp.new(time)
  }
}

inline fn minutes_and_seconds(past_hour: u32) -> u64 {
  sixtieths[past_hour / 60] | (sixtieths[past_hour % 60] <<% 24)
}

// Returns where the text ends. It may write a little past there.
inline fn Stamp.store(self, edit line: [u8], at: Size) -> Size {
  line.store_le64(at, @hours)
  line.store_le64(at + @hour_digits, @rest)
  at + @hour_digits + 6
}

pub fn times_of(stay: Stay) -> Text { "{clock.format(stay.enters)}-{clock.format(stay.leaves)}" }
