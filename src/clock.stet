// Times on the timetable's clock, which counts whole seconds and runs on past 24:00.

must not panic

// Seconds since the first midnight.
pub type Time = u32

// How long something takes.
pub type Seconds = u32 where it > 0

pub const max_gap = 86400

// The least time between trains. Each train reserves it in every section, so it costs memory.
pub type Gap = u32 where 1 <= it <= max_gap

pub const max_stop = 86400

// How long an extra train is asked to stand in a section, on top of its running time.
pub type Stop = u32 where it <= max_stop

pub const last_time: Time = u32.max_value()

// Reads HH:MM or HH:MM:SS.
pub fn parse(text: Str) -> Time? {
  (hours_text, rest) = text.cut(':')
  (minutes_text, seconds_text) = (try rest).cut(':')
  hours = try u32.of(try hours_text.parse_digits(10))
  minutes = try parse_sixtieths(minutes_text)
  seconds = try parse_sixtieths(seconds_text else "00")
  Time.of(Int(hours) * 3600 + Int(minutes) * 60 + seconds)
}

fn parse_sixtieths(text: Str) -> u8? {
  number = try text.parse_digits(10)
  if text.size == 2 and number < 60 { u8(number) } else { none }
}

pub fn format(time: Time) -> Text {
  "{(time / 3600).zero_pad(2)}:{(time / 60 % 60).zero_pad(2)}:{(time % 60).zero_pad(2)}"
}
