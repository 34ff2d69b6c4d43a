// track-planner [FILE]...
//
// Passes the lines of the files, or of standard input, to the planner, and prints its answers.
import cli
import cores
import io
import system
import ./planner { Planner }
import ./report { Printouts }
import ./script { Joiner, Piece, Script }

const extra_refused: u8 = 1
const bad_input: u8 = 2
const output_lost: u8 = 101

// A large file is read on all cores, in pieces that fit in a core's cache.
const piece_bytes = 1 << 18
const pieces_at_once = 64

// Fits extra trains into a timetable. Reads the files in order, or else standard input.
data Options { files: List<cli.File> }

Options is cli.Cli { files as "FILE" }

data Mistake { message: Text }

// A file that's being read.
type Source { name: Text, joiner: Joiner, buffers: List<Printouts>, lines_done: Int = 0 }

fn run_file(edit state: Planner, file: cli.File?) {
  name = if file is some(named) { named.text() } else { "<stdin>" }
  var source = Source { name, joiner: Joiner.new(), buffers: List.filled(2, Printouts.new()) }
  opened: io.File? = if file is some(named) { io.open(named.path()) } else { io.open_stdin() }
  match opened {
    some(input) if is_large(input) => source.run_large_file(edit state, input)
    some(input) => source.run_stream(edit state, input.reader())
    none => source.run_stream(edit state, io.stdin())
  }

  source.run(edit state, source.joiner.finish())
}

fn is_large(file: io.File) -> Bool {
  details = file.stat()
  details.kind is :file and details.size > piece_bytes
}

// Each line is answered before the next read, so that another program can hold a conversation.
fn Source.run_stream(edit self, edit state: Planner, take input: io.Reader) {
  while input.next() is some(bytes) { @run(edit state, @joiner.join([Piece.of(bytes)])) }
}

fn Source.run_large_file(edit self, edit state: Planner, file: io.File) {
  cores.use_huge_pages()
  size = file.size()
  starts = List.filled_by(size.ceil_div(piece_bytes), i => i * piece_bytes)
  for some_starts in starts.chunks(pieces_at_once) {
    lines = @joiner.join(cores.map(some_starts, start => {
      Piece.of(file.read_exact(start, min(piece_bytes, size - start)) else fail file.error(:busy))
    }))

    @run(edit state, lines)
  }
}

// Each batch's answers are written while the next batch is worked on.
fn Source.run(edit self, edit state: Planner, lines: Script) {
  var at = 0, mistake: Text? = none
  _ = @buffers.pipeline(
    Int.max_value(),
    (_, edit out) => {
      if at == lines.lines.size or mistake is not none { return false }
      while at < lines.lines.size and out.filled().is_empty() {
        state.run_some(lines, edit at, edit out) catch e {
          mistake = "{e}"
          break
        }
      }

      true
    },
    (_, edit out) => {
      for page in out.filled() { Stdout.write(page.bytes()) }
      out.clear()
    },
  )

  if mistake is some(message) {
    fail Mistake { message: "{@name}:{@lines_done + at + 1}: {message}" }
  }

  @lines_done += lines.lines.size
}

fn run(options: Options) -> u8 {
  claim never uses Stdout.write except [Source.run]

  var state = Planner.new()
  if options.files.is_empty() { run_file(edit state, none) }
  for file in options.files { run_file(edit state, file) }
  if Stdout.flush() is :failed(reason) {
    return io.report(output_lost, "track-planner: {io.error("standard output", reason)}")
  }

  if state.has_refused_extra { extra_refused } else { 0 }
}

fn main() -> u8 {
  // The codes for a finished run are only given once every answer has been written out.
  claim if result <= extra_refused {
    Source.run never failed and after Source.run returned _ { Stdout.flush returned :done }
  }

  options = cli.read<Options>("track-planner") catch e { return cli.report(e) }
  run(options) catch e {
    message = match e {
      Mistake(mistake) => mistake.message
      io.Error(error) => "{error}"
    }

    io.report(bad_input, "track-planner: {system.unquoted_line(message)}")
  }
}
