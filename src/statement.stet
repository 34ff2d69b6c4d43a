// Reads one line of input. README.md describes the format.
import ./clock { Gap, Seconds, Stop, Time }
import ./layout { Heading }

// One section of a booking, where the train stands for `dwell` seconds beyond its running time.
pub data Call { section: Str, dwell: u32 }

// A section or a station that a request names, and the stop that's written after it, if any.
pub data Waypoint { name: Str, stop: Stop? = none }

pub data Extra { train: Str, places: List<Waypoint>, ready: Time, deadline: Time }

pub type Statement =
  | blank
  | gap(Gap)
  | section(name: Str, running_time: Seconds, may_wait: Bool)
  | retime(section: Str, running_time: Seconds)
  | station(name: Str, platforms: List<Str>)
  | one_way(Heading, sections: List<Str>)
  | both_ways(sections: List<Str>)
  | book(train: Str, start: Time, calls: List<Call>)
  | extra(Extra)
  | cancel(train: Str)

pub type SyntaxError =
  | not_utf8
  | unknown_keyword(Text)
  | bad_shape(Keyword)
  | bad_name(Text)
  | bad_gap(Text)
  | bad_seconds(Text)
  | bad_dwell(Text)
  | bad_stop(Text)
  | bad_time(Text)

SyntaxError is Shown {
  fn text(self) -> Text {
    match self {
      :not_utf8 => "the line isn't UTF-8"
      :unknown_keyword(word) =>
        "{word} isn't one of {Keyword.all.map(each => each.name).join(", ")}"
      :bad_shape(keyword) => "expected {keyword.name} {keyword.operands}"
      :bad_name(word) => "{word} can't be a name, as it has a + or a control character"
      :bad_gap(word) => "{word} isn't a number of seconds from 1 to {clock.max_gap}"
      :bad_seconds(word) => "{word} isn't a number of seconds from 1 to {u32.max_value()}"
      :bad_dwell(word) => "{word} needs a number of seconds up to {u32.max_value()} after its +"
      :bad_stop(word) => "{word} isn't a place with a stop of 0 to {clock.max_stop} seconds"
      :bad_time(word) =>
        "{word} isn't a time as HH:MM or HH:MM:SS, up to {clock.format(clock.last_time)}"
    }
  }
}

pub table Keyword | operands: Str {
  gap             | "SECONDS"
  section         | "NAME SECONDS [wait]"
  retime          | "SECTION SECONDS"
  station         | "NAME SECTION..."
  up              | "SECTION SECTION..."
  down            | "SECTION SECTION..."
  both            | "SECTION SECTION..."
  book            | "TRAIN TIME SECTION[+SECONDS]..."
  extra           | "TRAIN TIME PLACE[+SECONDS] PLACE[+SECONDS]... [by TIME]"
  cancel          | "TRAIN"
}

pub fn parse(line: [u8]) -> Statement {
  words = words_of(line)
  first = words.first() else return :blank
  keyword = Keyword.from_name(first) else fail SyntaxError.unknown_keyword(first)
  match (keyword, words[1..]) {
    (:gap, [seconds]) => :gap(parse_gap(seconds))
    (:section, [name, seconds]) => :section(new_name(name), parse_seconds(seconds), false)
    (:section, [name, seconds, "wait"]) => :section(new_name(name), parse_seconds(seconds), true)
    (:retime, [name, seconds]) => :retime(name, parse_seconds(seconds))
    (:station, [name, _, ..]) => :station(new_name(name), copy words[2..])
    (:up, [_, _, ..]) => :one_way(:up, copy words[1..])
    (:down, [_, _, ..]) => :one_way(:down, copy words[1..])
    (:both, [_, _, ..]) => :both_ways(copy words[1..])
    (:book, [train, start, _, ..]) =>
      :book(new_name(train), parse_time(start), words[3..].map(parse_call))
    (:extra, [train, ready, _, _, ..]) => :extra(parse_extra(train, ready, words[3..]))
    (:cancel, [train]) => :cancel(train)
    else => fail SyntaxError.bad_shape(keyword)
  }
}

// Reads the rest of a booking's line, after parse_booking_head.
pub fn parse_calls(rest: [u8]) -> List<Call> {
  words = words_of(rest)
  if words.is_empty() { fail SyntaxError.bad_shape(:book) }
  words.map(parse_call)
}

// Leaves out any comment.
fn words_of(line: [u8]) -> List<Str> {
  text = line.cut('#').0.utf8() else fail SyntaxError.not_utf8
  text.words().list()
}

fn new_name(word: Str) -> Str {
  for char in word.chars {
    if char == '+' or char.is_unsafe_to_print() { fail SyntaxError.bad_name(word) }
  }

  word
}

fn parse_call(word: Str) -> Call {
  (section, suffix) = word.cut('+')
  digits = suffix else return Call { section, dwell: 0 }
  Call { section, dwell: parse_u32(digits) else fail SyntaxError.bad_dwell(word) }
}

// A place may be named `by`, so that word only begins a deadline after two places.
fn parse_extra(train: Str, ready: Str, rest: [Str]) -> Extra {
  has_deadline = rest.size >= 4 and rest[rest.size - 2] == "by"
  Extra {
    train: new_name(train),
    ready: parse_time(ready),
    places: rest[..if has_deadline { rest.size - 2 } else { rest.size }].map(parse_waypoint),
    deadline: if has_deadline { parse_time(rest[rest.size - 1]) } else { clock.last_time },
  }
}

fn parse_waypoint(word: Str) -> Waypoint {
  (name, suffix) = word.cut('+')
  digits = suffix else return Waypoint { name }
  if name.is_empty() { fail SyntaxError.bad_stop(word) }
  number = parse_u32(digits) else fail SyntaxError.bad_stop(word)
  Waypoint { name, stop: Stop.of(number) else fail SyntaxError.bad_stop(word) }
}

fn parse_gap(word: Str) -> Gap {
  number = parse_u32(word) else fail SyntaxError.bad_gap(word)
  Gap.of(number) else fail SyntaxError.bad_gap(word)
}

fn parse_seconds(word: Str) -> Seconds {
  number = parse_u32(word) else fail SyntaxError.bad_seconds(word)
  Seconds.of(number) else fail SyntaxError.bad_seconds(word)
}

fn parse_u32(digits: Str) -> u32? { u32.of(try digits.parse_digits(10)) }

fn parse_time(word: Str) -> Time { clock.parse(word) else fail SyntaxError.bad_time(word) }

// Reads as far as a booking's time, and returns the rest of the line, with its calls. Returns none
// if the line is anything else, or has a mistake or a comment that soon.
pub fn parse_booking_head(line: [u8]) -> (Str, Time, [u8])? {
  (keyword, after_keyword) = cut_word(line)
  if keyword != "book" { return none }
  (name, after_name) = cut_word(after_keyword)
  (time, calls) = cut_word(after_name)
  if name.has('#') { return none }
  train = new_name(try name.utf8()) catch _ { return none }
  (train, try clock.parse(try time.utf8()), calls)
}

pub const whitespace = ascii_set(" \t\n\r\u{c}")

// Returns the first word, which is empty if there's none, and all that follows it.
pub inline fn cut_word(text: [u8]) -> ([u8], [u8]) {
  rest = text.trim_start()
  end = rest.find_in_or_end(whitespace)
  (rest[..end], rest[end..])
}
