// stepchart [--wide] [FILE]
//
// This is the only module that reads or prints anything.
import cli
import io
import printf
import ./drawing
import ./findings
import ./grid
import ./refusal { Refusal }

// Checks a robot's step chart, and prints its outline and the steps that compete.
data Options {
  file: cli.FileOrDash?,  // the chart, or standard input if it's left out
  wide: Bool,  // count symbols such as arrows and box lines as two columns, as Japanese fonts do
}

Options is cli.Cli { file as "FILE" }

table Outcome | exit_code: u8 {
  accepted    | 0
  competing   | 1
  cannot_run  | 2  // A wrong command line gets this code from cli too.
  refused     | 3
}

fn check(file: [u8], symbols: grid.Symbols) -> Outcome {
  chart = drawing.read(file, symbols)
  found = findings.examine(chart)
  clashes = found.clashes
  io.with_stdout(add => {
    for entry in found.outline { add("{entry.line(chart)}\n") }
    add(if clashes.is_empty() { "\nNo steps compete.\n" } else { "\nCompeting steps:\n" })
    for clash in clashes { add("  {clash.line(chart)}\n") }
  })

  if clashes.is_empty() { :accepted } else { :competing }
}

// Returns the reason, then the chart's line, then a pointer to the place.
fn explain(reason: Refusal, name: Str, file: [u8]) -> Text {
  place = reason.place
  heading = "{name}:{place.line}:{place.column}: {reason.problem.message()}"

  // `print_error` would let color codes through.
  line = printf.replace_control_chars(grid.lines(file)[place.line - 1].utf8_lossy())
  if line.is_blank() { heading } else { "{heading}\n{line}\n{" ".repeat(place.column - 1)}^" }
}

fn run(options: Options) -> Outcome {
  path = if options.file is some(named) { named.path() } else { none }
  var reader = io.reader_or_stdin(path)
  file = reader.read_all()
  check(file, if options.wide { :wide } else { :narrow }) catch Refusal(reason) {
    io.print_error(explain(reason, options.file?.text() else "-", file))
    :refused
  }
}

pub fn main() -> u8 {
  options = cli.read<Options>("stepchart") catch e { return cli.report(e) }
  outcome = run(options) catch e {
    return io.report(Outcome.cannot_run.exit_code, "stepchart: {e}")
  }

  outcome.exit_code
}
