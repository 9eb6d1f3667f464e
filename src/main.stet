// gearbox [OPTIONS] [FILE]
//
// Reads a drawing of a gearbox, and prints how its shafts turn. README.md describes the drawings.
import cli
import io
import ./amount { Amount }
import ./distance { ToothSize }
import ./drawing
import ./fraction { Fraction }
import ./mistakes { Mistake, NoMotor }
import ./report
import ./setup { Setup }
import ./verdict

const exit_unsound: u8 = 1
const exit_bad_input: u8 = 2
const exit_output_lost: u8 = 3

// Works out speeds, directions and spacings in a gearbox that's drawn in text, and finds locks.
data Options {
  file: cli.FileOrDash?,  // the drawing, or standard input if it's left out
  rpm: Amount?,  // the motor's speed, in turns a minute
  ccw: Bool,  // the motor turns counterclockwise
  metric: Amount?,  // the gears' module, for spacings in millimeters (1 if it's left out)
  dp: Amount?,  // the gears' diametral pitch, for spacings in inches
  shaft: Amount?,  // every shaft's diameter, in the spacings' unit (no thickness if it's left out)
  slack: Amount?,  // a length to add to every mesh's spacing, in the spacings' unit
  clearances: Bool,  // list the least spacings between shafts that don't mesh
} where metric is none or dp is none, "give --module or --dp, and not both"

Options is cli.Cli {
  file as "FILE",
  rpm as "--rpm N",
  metric as "--module N",
  dp as "--dp N",
  shaft as "--shaft N",
  slack as "--slack N"
}

spec fn follows(setup: Setup, options: Options) -> Bool {
  setup.is_counterclockwise == options.ccw
    and setup.rpm == options.rpm?.value
    and setup.shaft_diameter == options.shaft?.value
    and setup.slack == options.slack?.value
    and setup.shows_clearances == options.clearances
    and match (setup.tooth_size, options.metric, options.dp) {
      (:metric(size), none, none) => size.equals(1, 1)
      (:metric(size), some(given), none) | (:diametral(size), none, some(given)) =>
        size == given.value
      else => false
    }
}

fn Options.setup(self) -> Setup {
  tooth_size: ToothSize = match @dp {
    some(pitch) => :diametral(pitch.value)
    none => :metric(@metric?.value else Fraction(1))
  }

  Setup {
    rpm: @rpm?.value,
    is_counterclockwise: @ccw,
    tooth_size,
    shaft_diameter: @shaft?.value,
    slack: @slack?.value,
    shows_clearances: @clearances,
  }
}

fn main() -> u8 {
  // The report is about the drawing that was read, with the options that were given, and tells what
  // was found of it.
  claim before report.describe(gearbox, findings, setup) {
    (last drawing.read returned found and found == gearbox)
      and (any cli.read<Options>(_, _, _, _, _) returned options { follows(setup, options) })
      and findings == verdict.examine(gearbox, setup)
  }

  // No spacing is printed that has more than half a module of slack.
  claim before report.describe(gearbox, _, setup) {
    verdict.teeth_stay_in_mesh(gearbox, setup.ruler())
  }

  // Unless the output is lost, that report is all that's printed, and its findings set the exit
  // code.
  claim every report.describe(_, findings, _) returned text {
    if io.with_stdout failed _ {
      result == 3
    } else {
      io.printed() == text.bytes and result == if findings.is_sound() { 0 } else { 1 }
    }
  }

  // Lost output exits with 3. Console isn't used, even by a library, since it can't report a loss.
  claim Console.print never called
  claim Console.line never called
  claim if io.with_stdout failed _ { result == 3 }

  // A drawing that can be read gets a report, unless there's too much slack. A refusal prints
  // nothing.
  claim after drawing.read(_) returned gearbox {
    report.describe called or verdict.has_too_much_slack(gearbox, _) returned true
  }

  claim before verdict.has_too_much_slack(_, setup) {
    any cli.read<Options>(_, _, _, _, _) returned options { follows(setup, options) }
  }

  claim if drawing.read called and report.describe never called {
    result == 2 and io.printed() == []
  }

  options = cli.read<Options>("gearbox", prints_help: false) catch e {
    if e.reason is not :help { return cli.report(e) }
    return print_output(e.help.map(line => "{line}\n").join(""), 0)
  }

  bytes = io.reader_or_stdin(options.file?.path()).read_all() catch e {
    return io.report(exit_bad_input, "gearbox: {e}")
  }

  decoded = bytes.utf8() else return refuse("the drawing isn't UTF-8 text")
  text = decoded.trim_prefix("\u{FEFF}")  // Some editors begin a file with a byte-order mark.
  gearbox = drawing.read(text) catch failure {
    return match failure {
      Mistake(mistake) => refuse(mistake.explain(text))
      NoMotor(_) => refuse("no shaft is named motor, so nothing drives the gearbox")
    }
  }

  setup = options.setup()
  if verdict.has_too_much_slack(gearbox, setup) { return refuse(report.slack_limit_text(setup)) }

  findings = verdict.examine(gearbox, setup)
  exit_code: u8 = if findings.is_sound() { 0 } else { exit_unsound }
  print_output(report.describe(gearbox, findings, setup), exit_code)
}

// Returns `exit_code`, unless the text couldn't be written.
fn print_output(text: Str, exit_code: u8) -> u8 {
  io.with_stdout(print => print(text)) catch e {
    return io.report(exit_output_lost, "gearbox: the output is incomplete: {e}")
  }

  exit_code
}

fn refuse(message: Str) -> u8 {
  io.print_error("gearbox: {message}")
  exit_bad_input
}
