// The lines that the text comes to when it's read in pieces of this size.
fn lines_of(text: [u8], piece_size: Int) -> List<Text> {
  var joiner = Joiner.new()
  scripts = [joiner.join(text.chunks(piece_size).map(bytes => Piece.of(bytes))), joiner.finish()]
  scripts.flat_map(script => script.describe())
}

fn Script.describe(self) -> List<Text> {
  @lines.map(line => match line {
    :blank => ""
    :booking(booking) => {
      calls = @bytes(booking.calls).utf8_lossy()
      "book {@train_of(booking)} {clock.format(booking.start)} {calls}"
    }
    :order(order) => "order {@bytes(order).utf8_lossy()}"
    :other(other) => "other {@bytes(other).utf8_lossy()}"
  })
}

test "the lines are the same wherever the pieces are cut" {
  text = "\u{feff}gap 1\r\n # note\n\n book\tt 1:00 a b\nbook u 2:00 a b\nextra x\nbook v# 1:00 a\n\u{feff}\ncancel t"
  expect lines_of(text, each(1..100)) == [
    "other gap 1",
    "",
    "",
    "book t 01:00:00  a b",
    "book u 02:00:00  a b",
    "order extra x",
    "other book v# 1:00 a",
    "other \u{feff}",
    "order cancel t",
  ]
}

table Fragment | text: Str {
  cr           | "\r"
  lf           | "\n"
  cr_lf        | "\r\n"
  comment      | "# note"
  booking      | "book t 1:00 a"
  order        | "cancel t"
  word         | " b"
}

// The plain version, which has all of the text at once. The last line is the one with no ending.
fn plain_lines(text: Str) -> List<Text> {
  var script = Script.new(), patterns = List<Extent>()
  for line in text.replace("\r\n", "\n").replace("\r", "\n").split('\n') {
    script.add_line(line, edit patterns)
  }

  script.describe()
}

// Each join takes any number of pieces, and a piece may be empty.
test "each line comes out as soon as it has ended, whatever the endings and the pieces" (
  joins: List<List<List<Fragment>>>,
) {
  var joiner = Joiner.new(), input = "", lines = List<Text>()
  for pieces in joins {
    texts = pieces.map(fragments => fragments.map(fragment => fragment.text).join(""))
    input.add(texts.join(""))
    lines.append(joiner.join(texts.map(text => Piece.of(text))).describe())
    expected = plain_lines(input)
    expect lines == expected[..expected.size - 1]
  }

  expect lines + joiner.finish().describe() == plain_lines(input)
}

test "trains with the same calls share them" {
  var joiner = Joiner.new()
  script = joiner.join([Piece.of("\nbook t 1:00 a b\nbook u 1:00 a c\nbook v 2:00 a b\n")])
  expect script.text.utf8_lossy() == " a bt a cuv"
}
