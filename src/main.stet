// track-planner [FILE]...
//
// Passes each line of the files, or of standard input, to the planner, and prints its answers.
import cli
import io
import system
import ./planner { Planner }
import ./report { Printout }

const extra_refused: u8 = 1
const bad_input: u8 = 2

// Fits extra trains into a timetable. Reads the files in order, or else standard input.
data Options { files: List<cli.File> }

Options is cli.Cli { files as "FILE" }

data Mistake { message: Text }

fn run_file(edit state: Planner, file: cli.File?) {
  source = if file is some(named) { named.text() } else { "<stdin>" }
  var line_number = 0, out = Printout.new()
  io.reader_or_stdin(file?.path()).each_line(line => {
    line_number += 1
    state.run(line, edit out) catch e { fail Mistake { message: "{source}:{line_number}: {e}" } }
    Stdout.write(out.bytes())
    out.clear()
  })
}

fn run(options: Options) -> u8 {
  var state = Planner.new()
  if options.files.is_empty() { run_file(edit state, none) }
  for file in options.files { run_file(edit state, file) }
  if state.has_refused_extra { extra_refused } else { 0 }
}

fn main() -> u8 {
  options = cli.read<Options>("track-planner") catch e { return cli.report(e) }
  run(options) catch e {
    message = match e {
      Mistake(mistake) => mistake.message
      io.Error(error) => "{error}"
    }

    io.report(bad_input, "track-planner: {system.unquoted_line(message)}")
  }
}
