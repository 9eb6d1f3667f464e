// These tests run the real main on a simulated machine.
import server/scenarios { CommandResult, run_command, start_command, write_file }

const reducer: [u8] = embed "../examples/reducer.txt"
const jammed: [u8] = embed "../examples/jammed.txt"
const two_speed: [u8] = embed "../examples/two-speed.txt"

fn with_tool(scene: fn()) {
  scenarios.run(main, autostart: false, () => {
    write_file("reducer", reducer)
    write_file("jammed", jammed)
    write_file("two-speed", two_speed)
    scene()
  })
}

fn refusal(message: Str) -> CommandResult {
  CommandResult { exit_code: 2, stderr: "gearbox: {message}\n" }
}

test "a reducer" with scenarios {
  stdout = """
    Shaft   Direction         Ratio                  Speed
    motor   clockwise         1:1                    1
    middle  counterclockwise  3:1                    1/3
    wheel   clockwise         60:7 (about 8.5714:1)  7/60

    Gear                  Connection   Gear                  Shaft spacing (module 1)
    12T on motor [3,12]   meshes with  36T on middle [7,12]  24 mm
    14T on middle [7,19]  meshes with  40T on wheel [11,19]  27 mm

    """
  with_tool(() => { expect run_command("reducer") == CommandResult { stdout } })
}

test "the motor's speed and direction can be given" with scenarios {
  speeds = """
    Shaft   Direction         Ratio                  Speed
    motor   counterclockwise  1:1                    100 rpm
    middle  clockwise         3:1                    100/3 rpm (about 33.3333)
    wheel   counterclockwise  60:7 (about 8.5714:1)  35/3 rpm (about 11.6667)

    """
  with_tool(() => {
    expect run_command("reducer --rpm 100 --ccw").stdout.starts_with(speeds)
    expect run_command("reducer --rpm 0").exit_code == 2
  })
}

test "a lock is reported with its gears, and exits with 1" with scenarios {
  stdout = """
    Shaft  Direction  Ratio  Speed
    motor  locked
    wheel  locked

    Gear                 Connection   Gear                 Shaft spacing (module 1)
    12T on motor [3,12]  meshes with  36T on wheel [6,12]  24 mm
    24T on motor [3,19]  meshes with  24T on wheel [6,19]  24 mm

    LOCKED: a loop demands two different speeds from wheel.
      For each clockwise turn of motor, it has to turn
      1/3 counterclockwise, because
        12T on motor [3,12] meshes with 36T on wheel [6,12]
      but also 1 counterclockwise, because
        24T on motor [3,19] meshes with 24T on wheel [6,19]

    """
  with_tool(() => {
    expect run_command("jammed") == CommandResult { exit_code: 1, stdout }
  })
}

test "a free gear turns at its own speed, and doesn't lock its shaft" with scenarios {
  stdout = """
    Shaft                      Direction         Ratio         Speed
    motor                      clockwise         1:1           1
    output                     counterclockwise  3:1           1/3
    free 24T on output [6,21]  counterclockwise  1:1           1
    wheel                      counterclockwise  22:5 (4.4:1)  5/22

    Gear                  Connection     Gear                       Shaft spacing (module 1)
    12T on motor [3,13]   meshes with    36T on output [6,13]       24 mm
    24T on motor [3,21]   meshes with    free 24T on output [6,21]  24 mm
    15T on output [6,29]  is chained to  22T on wheel [9,29]        depends on the chain

    """
  with_tool(() => { expect run_command("two-speed") == CommandResult { stdout } })
}

test "the tooth size is a module or a diametral pitch" with scenarios {
  with_tool(() => {
    metric = run_command("reducer --module 0.8").stdout
    expect metric.contains("(module 0.8)\n") and metric.ends_with("  21.6 mm\n")
    diametral = run_command("reducer --dp 24").stdout
    expect diametral.contains("(24 DP)\n") and diametral.ends_with("  1.125 in\n")
    expect run_command("reducer --dp 24 --module 1")
      == refusal("give --module or --dp, and not both (see --help)")
  })
}

test "shafts in line need the same spacing, and exit with 1 if they can't have it" with scenarios {
  input = """
    motor --12--   --41-- wheel
            |        |
    lay   -(36-------8)--
    """
  stdout = """
    Shaft                     Direction         Ratio             Speed
    motor                     clockwise         1:1               1
    wheel                     clockwise         123:8 (15.375:1)  8/123
    lay                       not driven
    free 36T+8T on lay [3,9]  counterclockwise  3:1               1/3

    Gear                 Connection   Gear                   Shaft spacing (module 1)
    12T on motor [1,9]   meshes with  free 36T on lay [3,9]  24 mm
    41T on wheel [1,18]  meshes with  free 8T on lay [3,18]  24.5 mm

    DOESN'T FIT: two meshes need different spacings between the same two lines.
      24 mm, where 12T on motor [1,9] meshes with free 36T on lay [3,9]
      24.5 mm, where 41T on wheel [1,18] meshes with free 8T on lay [3,18]

    """
  with_tool(() => {
    expect run_command("", input: input) == CommandResult { exit_code: 1, stdout }
    expect run_command("", input: input.replace("41", "40")).exit_code == 0
  })
}

test "standard input, with a byte-order mark and a shaft that isn't driven" with scenarios {
  stdout = """
    Shaft  Direction   Ratio  Speed
    motor  clockwise   1:1    1
    spare  not driven

    """
  with_tool(() => {
    expect run_command(each("", "-"), input: "\u{FEFF}motor ---\nspare ---")
      == CommandResult { stdout }
  })
}

test "input that can't be used exits with 2" with scenarios {
  with_tool(() => {
    expect run_command("x") == refusal("\"x\": no such file or folder")
    expect run_command("", input: "a ---")
      == refusal("no shaft is named motor, so nothing drives the gearbox")
    expect run_command("", input: "\nmotor --0--")
      == refusal("line 2, column 9: a gear needs at least one tooth\n  motor --0--\n          ^")

    write_file("binary", [u8(0xFF)])
    expect run_command("binary") == refusal("the drawing isn't UTF-8 text")
  })
}

test "a reader that goes away ends the tool with 141" with scenarios {
  with_tool(() => {
    process = start_command("reducer")
    process.close_output()
    expect process.wait_for_exit(1m) == 141
  })
}
