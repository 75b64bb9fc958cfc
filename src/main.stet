// The command line: it opens the input and the output, and streams one into the other.
must only panic explicitly

import cli
import file_trees
import io
import ./dialects { Dialect }
import ./from_listing { FromListing }
import ./label { label_line }
import ./mistakes { BadListing }
import ./streaming { Converter }
import ./to_listing { Salvage, ToListing }

// Turns tokenized programs into listings, and listings back into the same bytes.
type Command =
  | list(file: cli.FileOrDash?, ListOptions)          // write a program file's listing
  | tokenize(file: cli.FileOrDash?, TokenizeOptions)  // write a listing's program file

data TokenizeOptions {
  out: cli.File?,  // write to this file, all or nothing, and not to standard output
}

data ListOptions {
  out: cli.File?,     // write to this file, all or nothing, and not to standard output
  salvage: Bool,      // set damage aside, and carry on with the lines that follow it
  dialect: Dialect?,  // salvage the file as this dialect, even if its signature is lost
  label: Bool,        // begin with a comment that says which file was listed
}

Command is cli.Cli
ListOptions is cli.Cli { out as "-o --out FILE", dialect as "--dialect NAME" }
TokenizeOptions is cli.Cli { out as "-o --out FILE" }

// The file that's read, or none for standard input.
fn Command.input(self) -> Path? {
  match self {
    :list(file, _) | :tokenize(file, _) => file?.path()
  }
}

// A path that leads to the input, even if that's standard input.
fn Command.input_path(self) -> Path { @input() else "/dev/stdin" }

type OutputIsInput {}
type InputIsLeftover {}

// What's written to a terminal or a socket doesn't come back as input, so one of those can be both.
fn would_change_input(input: Path, output: Path) -> Bool {
  from = io.stat(input) else return false
  to = io.stat(output) else return false
  from.is_same_file(to) and from.kind is not (:char_device | :socket)
}

// Whether the input leads to a hidden file that an interrupted save left, which the next save may
// remove. A pipe or a deleted file has no path.
fn is_leftover(input: Path) -> Bool {
  path = io.real_path(input) catch io.Error { reason: :missing, .. } { return false }
  file_trees.is_unfinished(path.cut_last('/').1 else path)
}

fn convert<C: Converter + Plain>(
  take converter: C,
  command: Command,
  output: Path?,
  heading: [u8] = [],
) {
  input = command.input_path()
  if would_change_input(input, output else "/dev/stdout") { fail OutputIsInput {} }
  if output is not none and is_leftover(input) { fail InputIsLeftover {} }

  var reader = io.reader_or_stdin(command.input())
  io.save_or_print(output, write => streaming.convert(edit converter, edit reader, heading, write))
}

fn salvage_of(options: ListOptions) -> Salvage {
  if options.dialect is some(dialect) { return :as_dialect(dialect) }
  if options.salvage { :on } else { :off }
}

fn label_of(file: cli.File?) -> List<u8> { label_line(file?.setting().exact_bytes()) }

fn run(command: Command) {
  match command {
    :list(file, options) => {
      heading = if options.label { label_of(file?.file()) } else { List<u8>() }
      convert(ToListing(salvage_of(options)), command, options.out?.path(), heading)
    }
    :tokenize(_, options) => convert(FromListing(), command, options.out?.path())
  }
}

// Returns the exit code, and prints the message unless that would put it in the input.
fn report(command: Command, code: u8, message: LogLine) -> u8 {
  // An input that can't be looked at is itself a failure to report.
  is_silent = would_change_input(command.input_path(), "/dev/stderr") catch _ { false }
  if is_silent { code } else { io.report(code, "relist: {message}") }
}

fn main() -> u8 {
  command = cli.read<Command>("relist") catch e { return cli.report(e) }
  run(command) catch e {
    return match e {
      BadListing(bad) =>
        report(command, 1, "line {bad.line}, column {bad.column}: {bad.problem.message}")
      OutputIsInput(_) => report(command, 2, "the output would replace the input")
      InputIsLeftover(_) =>
        report(command, 2, "the input is a temporary file that -o could remove. Rename it first")
      io.Error(error) => report(command, 2, "{error}")
    }
  }

  0
}
