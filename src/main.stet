// gearbox [OPTIONS] [FILE]
//
// Reads a drawing of a gearbox, and prints how its shafts turn. README.md describes the drawings.
import cli
import io
import ./amount { Amount }
import ./drawing
import ./mistakes { Mistake, NoMotor }
import ./report { Setup }

const exit_unsound: u8 = 1
const exit_bad_input: u8 = 2
const exit_output_lost: u8 = 3

// Works out the speeds and directions in a gearbox that's drawn in text, and finds loops that lock.
data Options {
  file: cli.FileOrDash?,  // the drawing, or standard input if it's left out
  rpm: Amount?,           // the motor's speed, in turns a minute
  ccw: Bool,              // the motor turns counterclockwise
}

Options is cli.Cli { file as "FILE", rpm as "--rpm N" }

fn Options.setup(self) -> Setup { Setup { rpm: @rpm?.value, is_counterclockwise: @ccw } }

fn main() -> u8 {
  options = cli.read<Options>("gearbox") catch e { return cli.report(e) }
  bytes = io.reader_or_stdin(options.file?.path()).read_all() catch e {
    return io.report(exit_bad_input, "gearbox: {e}")
  }

  marked_text = bytes.utf8() else return refuse("the drawing isn't UTF-8 text")
  text = marked_text.trim_prefix("\u{FEFF}")  // Some editors begin a file with a byte-order mark.
  gearbox = drawing.read(text) catch failure {
    return match failure {
      Mistake(mistake) => refuse(mistake.explain(text))
      NoMotor(_) => refuse("no shaft is named motor, so nothing drives the gearbox")
    }
  }

  findings = report.describe(gearbox, options.setup())
  io.with_stdout(print => print(findings.text)) catch e {
    return io.report(exit_output_lost, "gearbox: the output is incomplete: {e}")
  }

  if findings.is_sound { 0 } else { exit_unsound }
}

fn refuse(message: Str) -> u8 {
  io.print_error("gearbox: {message}")
  exit_bad_input
}
