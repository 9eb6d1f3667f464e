// Helpers that run the real main on a simulated machine. The tests that use them are in command/,
// which has a file for each subject. Most take the form
//
//   expect run_tool("--rpm 100", drawing) == sound(stdout)
import server/scenarios { CommandResult, run_command, write_file }

const examples = embed "../examples/"

// The simplest gearbox.
pub const one_mesh = """
  motor --12--
          |
  wheel --36--

  """

// The speeds of that gearbox, and of any other whose one mesh is a reduction of 3:1.
pub const three_to_one = """
  Shaft  Direction         Ratio  Speed
  motor  clockwise         1:1    1
  wheel  counterclockwise  3:1    1/3
  """

// Runs one command. Its arguments can name any file in examples/.
pub fn run_tool(arguments: Str, input: Str = "") -> CommandResult {
  var outcome = CommandResult {}
  with_tool(() => { outcome = run_command(arguments, input: input) })
  outcome
}

// For a test that needs more of the machine than `run_tool` gives.
pub fn with_tool(scene: fn()) {
  scenarios.run(main, autostart: false, () => {
    for (name, bytes) in examples { write_file(name, bytes) }
    scene()
  })
}

pub fn sound(stdout: Str) -> CommandResult { CommandResult { stdout } }

pub fn unsound(stdout: Str) -> CommandResult { CommandResult { exit_code: 1, stdout } }

pub fn refusal(message: Str) -> CommandResult {
  CommandResult { exit_code: 2, stderr: "gearbox: {message}\n" }
}

pub fn too_slack(limit: Str) -> CommandResult {
  refusal("--slack must be at most {limit}, or teeth of this size won't stay in mesh")
}

// `message` is the refusal's first line, which a copy of the drawing's line may follow.
pub fn expect_refusal(input: Str, message: Str, options: Str = "") {
  outcome = run_tool(options, input)
  expect outcome.exit_code == 2 and outcome.stdout == ""
  expect outcome.stderr.starts_with("gearbox: {message}\n")
}
