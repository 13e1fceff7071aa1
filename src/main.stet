// The knots command. Only this module reads files or prints.
import cli
import io
import system
import ./compare { Comparison }
import ./drawing
import ./jones { Untwisted }
import ./report
import ./trace { Tracing }

// Traces knots that are drawn with -, | and +, where a gap shows one strand passing under another.
// Give - as a file's name to read standard input.
data Options { command: Command }

type Command =
  | show(file: cli.FileOrDash)  // print a drawing's crossings, code, linking numbers and colorings
  | simplify(file: cli.FileOrDash)  // remove simple twists, and print the code that's left
  | jones(file: cli.FileOrDash)  // print a drawing's Jones polynomial and determinant
  | compare(first: cli.FileOrDash, second: cli.FileOrDash)  // try to tell two drawings apart

Options is cli.Cli { command as "COMMAND" }

type Failure { exit_code: u8, message: Text }

const bad_drawing: u8 = 1
const bad_request: u8 = 2
const lost_output: u8 = 3
const too_large: u8 = 4

fn name_of(file: cli.FileOrDash) -> Text {
  if file.file() is some(named) { named.text() } else { "standard input" }
}

fn load(file: cli.FileOrDash) -> Tracing {
  contents = io.reader_or_stdin(file.path()).read_all() catch e {
    fail Failure { exit_code: bad_request, message: "{e.unquoted()}" }
  }

  // A byte that isn't UTF-8 is reported with its place, like any other stray character.
  picture = drawing.read(contents.utf8_lossy()) catch e {
    fail Failure { exit_code: bad_drawing, message: "{name_of(file)}: {e}" }
  }

  trace.follow_loops(picture)
}

fn run(command: Command) {
  output = match command {
    :show(file) => report.describe(load(file))
    :simplify(file) => report.simplify(load(file).code)
    :jones(file) => {
      traced = load(file).code
      untwisted = Untwisted.of(traced) catch e {
        fail Failure { exit_code: too_large, message: "{name_of(file)}: {e}" }
      }

      report.jones_polynomial(untwisted)
    }
    :compare(first, second) => {
      if first.file() is none and second.file() is none {
        fail Failure { exit_code: bad_request, message: "only one drawing can be standard input" }
      }

      report.comparison(Comparison.of(load(first).code, load(second).code))
    }
  }

  io.with_stdout(add => add(output)) catch e {
    fail Failure { exit_code: lost_output, message: "the output is incomplete: {e.unquoted()}" }
  }
}

fn main() -> u8 {
  options = cli.read<Options>("knots") catch e { return cli.report(e) }
  run(options.command) catch failure {
    return io.report(failure.exit_code, "knots: {system.unquoted_line(failure.message)}")
  }

  0
}
