// A stretch of input, cut into lines and sorted by what they ask for.
//
// Nearly all of a large input is the calls of booked trains, and trains mostly repeat each other's.
// So a script keeps each list of calls once. It finds no mistakes, and leaves any line that it's
// unsure of for statement.parse.
import ./clock { Time }
import ./statement

// How many lists of calls a booking's own is compared with.
const recent_patterns = 32

const byte_order_mark: [u8; 3] = [0xef, 0xbb, 0xbf]

const line_breaks = ascii_set("\n\r")

// A part of Script.text.
pub data Extent { start: Size, end: Size }

pub data Booking { train: Extent, start: Time, calls: Extent }

// An order is a line that begins with `extra` or `cancel`.
pub type Line = blank | booking(Booking) | order(Extent) | other(Extent)

pub type Script { text: List<u8> = [], pub readonly lines: List<Line> = [] }

pub fn Script.new() -> Script { Script {} }

pub fn Script.bytes(self, extent: Extent) -> [u8] { @text[extent.start..extent.end] }

pub fn Script.train_of(self, booking: Booking) -> Str {
  @bytes(booking.train).utf8() else panic("a booking's name has been checked")
}

// `patterns` has the latest different lists of calls.
fn Script.add_line(edit self, line: [u8], edit patterns: List<Extent>) {
  keyword = statement.cut_word(line).0.cut('#').0
  if keyword.is_empty() { return @lines.push(:blank) }
  if keyword == "extra" or keyword == "cancel" { return @lines.push(:order(@keep(line))) }
  (train, start, calls) =
    statement.parse_booking_head(line) else return @lines.push(:other(@keep(line)))

  if patterns.find_last_where(known => @bytes(known) == calls) is some(at) {
    return @lines.push(:booking(Booking { train: @keep(train), start, calls: patterns[at] }))
  }

  if patterns.size == recent_patterns { patterns.remove(0) }
  kept = @keep(calls)
  patterns.push(kept)
  @lines.push(:booking(Booking { train: @keep(train), start, calls: kept }))
}

fn Script.keep(edit self, bytes: [u8]) -> Extent {
  @text.extend(bytes)
  Extent { start: @text.size - bytes.size, end: @text.size }
}

fn Script.append(edit self, later: Script) {
  shift = @text.size
  @text.extend(later.text)
  for line in later.lines {
    @lines.push(match line {
      :blank => :blank
      :booking(Booking { train, start, calls }) =>
        :booking(Booking { train: train.after(shift), start, calls: calls.after(shift) })
      :order(text) => :order(text.after(shift))
      :other(text) => :other(text.after(shift))
    })
  }
}

fn Extent.after(self, shift: Size) -> Extent { Extent { start: @start + shift, end: @end + shift } }

// Returns what comes before the first LF, CR LF or CR, and what comes after it, if there is one.
inline fn cut_line(bytes: [u8]) -> ([u8], [u8]?) {
  end = bytes.find_in(line_breaks) else return (bytes, none)
  (bytes[..end], bytes[end..].strip_prefix("\r\n") else bytes[end + 1..])
}

// Any run of the input's bytes, which can be read without those before it. `head` comes before its
// first line ending. If it has one, `rest` has its whole lines, and what comes after the last of
// them.
pub type Piece { head: List<u8>, rest: (Script, List<u8>)?, first_byte: u8?, last_byte: u8? }

pub fn Piece.of(bytes: [u8]) -> Piece {
  (first_byte, last_byte) = (bytes.first(), bytes.last())
  (head, after_head) = cut_line(bytes)
  var unread = after_head else return Piece { head, rest: none, first_byte, last_byte }
  var whole = Script {}, patterns = List<Extent>()
  while cut_line(unread) is (line, some(after_line)) {
    whole.add_line(line, edit patterns)
    unread = after_line
  }

  Piece { head, rest: (whole, copy unread), first_byte, last_byte }
}

// Joins one file's pieces, in order.
pub type Joiner { unfinished: List<u8> = [], is_first_line: Bool = true, last_byte: u8? = none }

pub fn Joiner.new() -> Joiner { Joiner {} }

// Returns the lines that these pieces complete.
pub fn Joiner.join(edit self, pieces: [Piece]) -> Script {
  var script = Script {}
  for piece in pieces {
    // A CR ends its line at once, since there may be no more input until the line is answered.
    has_line_ended = @last_byte == '\r' and piece.first_byte == '\n'
    @last_byte = piece.last_byte else @last_byte
    @unfinished.extend(piece.head)
    (whole, tail) = piece.rest else continue
    if not has_line_ended { @end_line(edit script) }
    script.append(whole)
    @unfinished.extend(tail)
  }

  script
}

// Returns the last line, which is blank if the file ends with a line ending.
pub fn Joiner.finish(edit self) -> Script {
  var script = Script {}
  @end_line(edit script)
  script
}

fn Joiner.end_line(edit self, edit script: Script) {
  has_mark = @is_first_line and @unfinished.starts_with(byte_order_mark)
  var patterns = List<Extent>()
  script.add_line(@unfinished[if has_mark { byte_order_mark.size } else { 0 }..], edit patterns)
  @unfinished.clear()
  @is_first_line = false
}
