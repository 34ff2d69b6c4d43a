// The lines that the text comes to when it's read in pieces of this size.
fn lines_of(text: [u8], piece_size: Int) -> List<Text> {
  var joiner = Joiner.new()
  scripts = [joiner.join(text.chunks(piece_size).map(bytes => Piece.of(bytes))), joiner.finish()]
  scripts.flat_map(script => script.lines.map(line => match line {
    :blank => ""
    :booking(booking) => script.line_of(booking).utf8_lossy()
    :order(order) => "order {script.bytes(order).utf8_lossy()}"
    :other(other) => "other {script.bytes(other).utf8_lossy()}"
  }))
}

test "the lines are the same wherever the pieces are cut" {
  text = "\u{feff}gap 1\r\n # note\n\n book\tt 1:00 a b\nbook u 2:00 a b\nextra x\nbook v# 1:00 a\n\u{feff}\ncancel t"
  expect lines_of(text, each(1..100)) == [
    "other gap 1\r",
    "",
    "",
    "book t 01:00:00  a b",
    "book u 02:00:00  a b",
    "order extra x",
    "other book v# 1:00 a",
    "other \u{feff}",
    "order cancel t",
  ]
}

test "trains with the same calls share them" {
  var joiner = Joiner.new()
  script = joiner.join([Piece.of("\nbook t 1:00 a b\nbook u 1:00 a c\nbook v 2:00 a b\n")])
  expect script.text.utf8_lossy() == " a bt a cuv"
}
