// These tests run the real main on a simulated machine.
import server/scenarios { CommandResult, run_command, start_command, write_file }

with scenarios

const examples = embed "../examples/"

// The simplest gearbox.
pub const one_mesh = """
  motor --12--
          |
  wheel --36--

  """

// The speeds of that gearbox, and of any other whose one mesh is a reduction of 3:1.
pub const three_to_one = """
  Shaft  Direction         Ratio  Speed
  motor  clockwise         1:1    1
  wheel  counterclockwise  3:1    1/3
  """

// Runs one command. Its arguments can name any file in examples/.
pub fn run_tool(arguments: Str, input: Str = "") -> CommandResult {
  var outcome = CommandResult {}
  with_tool(() => { outcome = run_command(arguments, input: input) })
  outcome
}

// For a test that needs more of the machine than `run_tool` gives.
pub fn with_tool(scene: fn()) {
  scenarios.run(main, autostart: false, () => {
    for (name, bytes) in examples { write_file(name, bytes) }
    scene()
  })
}

pub fn sound(stdout: Str) -> CommandResult { CommandResult { stdout } }

pub fn unsound(stdout: Str) -> CommandResult { CommandResult { exit_code: 1, stdout } }

pub fn refusal(message: Str) -> CommandResult {
  CommandResult { exit_code: 2, stderr: "gearbox: {message}\n" }
}

pub fn too_slack(limit: Str) -> CommandResult {
  refusal("--slack must be at most {limit}, or teeth of this size won't stay in mesh")
}

// `message` is the refusal's first line, which a copy of the drawing's line may follow.
pub fn expect_refusal(input: Str, message: Str, options: Str = "") {
  outcome = run_tool(options, input)
  expect outcome.exit_code == 2 and outcome.stdout == ""
  expect outcome.stderr.starts_with("gearbox: {message}\n")
}

test "a reducer" {
  stdout = """
    Shaft   Direction         Ratio                  Speed
    motor   clockwise         1:1                    1
    middle  counterclockwise  3:1                    1/3
    wheel   clockwise         60:7 (about 8.5714:1)  7/60

    Gear                  Connection   Gear                  Shaft spacing (module 1)
    12T on motor [3,12]   meshes with  36T on middle [7,12]  24 mm
    14T on middle [7,19]  meshes with  40T on wheel [11,19]  27 mm

    """
  expect run_tool("reducer.txt") == sound(stdout)
}

test "the motor's speed and direction can be given" {
  speeds = """
    Shaft   Direction         Ratio                  Speed
    motor   counterclockwise  1:1                    100 rpm
    middle  clockwise         3:1                    100/3 rpm (about 33.3333)
    wheel   counterclockwise  60:7 (about 8.5714:1)  35/3 rpm (about 11.6667)

    """
  expect run_tool("reducer.txt --rpm 100 --ccw").stdout.starts_with(speeds)
  expect run_tool("reducer.txt --rpm 0").exit_code == 2
}

test "a lock is reported with its gears, and exits with 1" {
  stdout = """
    Shaft  Direction  Ratio  Speed
    motor  locked
    wheel  locked

    Gear                 Connection   Gear                 Shaft spacing (module 1)
    12T on motor [3,12]  meshes with  36T on wheel [6,12]  24 mm
    24T on motor [3,19]  meshes with  24T on wheel [6,19]  24 mm

    LOCKED: a loop demands two different speeds from wheel.
      For each clockwise turn of motor, it has to turn
      1/3 counterclockwise, because
        12T on motor [3,12] meshes with 36T on wheel [6,12]
      but also 1 counterclockwise, because
        24T on motor [3,19] meshes with 24T on wheel [6,19]

    """
  expect run_tool("jammed.txt") == unsound(stdout)
}

test "a crossed chain reverses, and a plain one doesn't" {
  input = """
    motor --12------
            :
            x
            :
    idler --30--10--
                :
    wheel ------25--
    """
  stdout = """
    Shaft  Direction         Ratio          Speed
    motor  counterclockwise  1:1            100 rpm
    idler  clockwise         5:2 (2.5:1)    40 rpm
    wheel  clockwise         25:4 (6.25:1)  16 rpm

    Gear                 Connection           Gear                 Shaft spacing (module 1)
    12T on motor [1,9]   is cross-chained to  30T on idler [5,9]   depends on the chain
    10T on idler [5,13]  is chained to        25T on wheel [7,13]  depends on the chain

    """
  expect run_tool("--ccw --rpm 100", input) == sound(stdout)
}

test "a lock that the motor doesn't reach is reported, whatever the options" {
  input = """
    motor --12--
            |
    wheel --36--

    a     --10---------20--
            |          x
    b     -(30--15)--  :
                :      :
    c     ------45-----40--
    """
  speeds = """
    Shaft                    Direction         Ratio  Speed
    motor                    clockwise         1:1    1
    wheel                    counterclockwise  3:1    1/3
    a                        locked
    b                        not driven
    free 30T+15T on b [7,9]  locked
    c                        locked

    """
  lock = """

    LOCKED: a loop demands two different speeds from c.
      For each clockwise turn of a, it has to turn
      1/2 counterclockwise, because
        20T on a [5,20] is cross-chained to 40T on c [9,20]
      but also 1/9 counterclockwise, because
        10T on a [5,9] meshes with free 30T on b [7,9]
        free 15T on b [7,13] is chained to 45T on c [9,13]

    """
  expect run_tool("", input).stdout.starts_with(speeds)
  outcome = run_tool(each("", "--ccw --rpm 100"), input)
  expect outcome.exit_code == 1 and outcome.stdout.ends_with(lock)
}

test "every lock and misfit is in one report" {
  input = """
    motor --10--
            |
    a     --50--12--13--
                |   |
    b     ------36--36--

    c     --20--20--20--
            |   :   |
    d     --20--20--30--
    """
  faults = """
    LOCKED: a loop demands two different speeds from b.
      For each clockwise turn of a, it has to turn
      1/3 counterclockwise, because
        12T on a [3,13] meshes with 36T on b [5,13]
      but also 13/36 counterclockwise, because
        13T on a [3,17] meshes with 36T on b [5,17]

    LOCKED: a loop demands two different speeds from d.
      For each clockwise turn of c, it has to turn
      1 counterclockwise, because
        20T on c [7,9] meshes with 20T on d [9,9]
      but also 1 clockwise, because
        20T on c [7,13] is chained to 20T on d [9,13]

    LOCKED: a loop demands two different speeds from d.
      For each clockwise turn of c, it has to turn
      1 counterclockwise, because
        20T on c [7,9] meshes with 20T on d [9,9]
      but also 2/3 counterclockwise, because
        20T on c [7,17] meshes with 30T on d [9,17]

    DOESN'T FIT: two meshes need different spacings between the same two lines.
      1 in, where 12T on a [3,13] meshes with 36T on b [5,13]
      49/48 in (about 1.0208), where 13T on a [3,17] meshes with 36T on b [5,17]

    DOESN'T FIT: two meshes need different spacings between the same two lines.
      5/6 in (about 0.8333), where 20T on c [7,9] meshes with 20T on d [9,9]
      25/24 in (about 1.0417), where 20T on c [7,17] meshes with 30T on d [9,17]

    """
  outcome = run_tool("--dp 24", input)
  expect outcome.exit_code == 1 and outcome.stdout.ends_with(" (about 1.0417)\n\n{faults}")
}

test "a free gear turns at its own speed, and doesn't lock its shaft" {
  stdout = """
    Shaft                      Direction         Ratio         Speed
    motor                      clockwise         1:1           1
    output                     counterclockwise  3:1           1/3
    free 24T on output [6,21]  counterclockwise  1:1           1
    wheel                      counterclockwise  22:5 (4.4:1)  5/22

    Gear                  Connection     Gear                       Shaft spacing (module 1)
    12T on motor [3,13]   meshes with    36T on output [6,13]       24 mm
    24T on motor [3,21]   meshes with    free 24T on output [6,21]  24 mm
    15T on output [6,29]  is chained to  22T on wheel [9,29]        depends on the chain

    """
  expect run_tool("two-speed.txt") == sound(stdout)
}

test "the tooth size is a module or a diametral pitch" {
  metric = run_tool("reducer.txt --module 0.8").stdout
  expect metric.contains("(module 0.8)\n") and metric.ends_with("  21.6 mm\n")
  diametral = run_tool("reducer.txt --dp 24").stdout
  expect diametral.contains("(24 DP)\n") and diametral.ends_with("  1.125 in\n")
  expect run_tool("reducer.txt --dp 24 --module 1")
    == refusal("give --module or --dp, and not both (see --help)")
}

test "shafts in line need the same spacing, and exit with 1 if they can't have it" {
  input = """
    motor --12--   --41-- wheel
            |        |
    lay   -(36-------8)--
    """
  stdout = """
    Shaft                     Direction         Ratio             Speed
    motor                     clockwise         1:1               1
    wheel                     clockwise         123:8 (15.375:1)  8/123
    lay                       not driven
    free 36T+8T on lay [3,9]  counterclockwise  3:1               1/3

    Gear                 Connection   Gear                   Shaft spacing (module 1)
    12T on motor [1,9]   meshes with  free 36T on lay [3,9]  24 mm
    41T on wheel [1,18]  meshes with  free 8T on lay [3,18]  24.5 mm

    DOESN'T FIT: two meshes need different spacings between the same two lines.
      24 mm, where 12T on motor [1,9] meshes with free 36T on lay [3,9]
      24.5 mm, where 41T on wheel [1,18] meshes with free 8T on lay [3,18]

    """
  expect run_tool("", input) == unsound(stdout)
  expect run_tool("", input.replace("41", "40")).exit_code == 0
}

test "one line is one axis, even for gearboxes that aren't connected" {
  input = """
    motor --12--   a --10--
            |          |
    wheel --36--   b --20--
    """
  outcome = run_tool("", input)
  expect outcome.exit_code == 1 and outcome.stdout.contains("DOESN'T FIT")
}

test "standard input, with a byte-order mark and a shaft that isn't driven" {
  stdout = """
    Shaft  Direction   Ratio  Speed
    motor  clockwise   1:1    1
    spare  not driven

    """
  expect run_tool(each("", "-"), "\u{FEFF}motor ---\nspare ---") == sound(stdout)
}

test "input that can't be used exits with 2" {
  expect run_tool("x") == refusal("\"x\": no such file or folder")
  expect run_tool("", "a ---") == refusal("no shaft is named motor, so nothing drives the gearbox")
  expect run_tool("", "\nmotor --0--")
    == refusal("line 2, column 9: a gear needs at least one tooth\n  motor --0--\n          ^")
}

test "a file that isn't UTF-8 exits with 2" {
  with_tool(() => {
    write_file("binary", [u8(0xFF)])
    expect run_command("binary") == refusal("the drawing isn't UTF-8 text")
  })
}

test "a comment that may hide a mesh is pointed out" {
  beside_a_bar = """
    motor --12--------24--
            | # low   | # high
    wheel --36--------24--
    """
  on_lines_of_its_own = """
    motor --12--------24--
            |         |
    # both
    # speeds
            |         |
    wheel --36--------24--
    """
  message = "this comment may hide a mesh, so move the comment or leave a blank line"
  expect_refusal(beside_a_bar, "line 2, column 11: {message}")
  expect_refusal(on_lines_of_its_own, "line 3, column 1: {message}")
}

test "a comment over gears that mesh anyway is ignored" {
  input = """
    # A reducer.
            |
    motor --120-- # input
            | # low
    wheel --240--
            |
    # The end.

    """
  stdout = """
    Shaft  Direction         Ratio  Speed
    motor  clockwise         1:1    1
    wheel  counterclockwise  2:1    1/2

    Gear                 Connection   Gear                 Shaft spacing (module 1)
    120T on motor [3,9]  meshes with  240T on wheel [5,9]  180 mm

    """
  expect run_tool("", input) == sound(stdout)
}

test "a comment beside a blank line is ignored" {
  input = """
    motor --12--
            |
    wheel --36--
            |

    # The arm isn't driven yet.
            |
    arm   --12--

    """
  stdout = """
    Shaft  Direction         Ratio  Speed
    motor  clockwise         1:1    1
    wheel  counterclockwise  3:1    1/3
    arm    not driven

    Gear                Connection   Gear                Shaft spacing (module 1)
    12T on motor [1,9]  meshes with  36T on wheel [3,9]  24 mm

    """
  expect run_tool("", input) == sound(stdout)
}

test "bars that miss each other by two columns are pointed out" {
  input = """
    motor --12---120--
            |    |
            |      |
    wheel --36---120--
    """
  message = "this bar just misses another gear, so line them up or move them apart"
  expect_refusal(input, "line 2, column 14: {message}")
}

test "gears don't mesh if a line between them is clear of both bars" {
  input = """
    motor --12---120--
            |    |
            |
            |      |
    wheel --36---120--

    """
  stdout = """
    {three_to_one}

    Gear                Connection   Gear                Shaft spacing (module 1)
    12T on motor [1,9]  meshes with  36T on wheel [5,9]  24 mm

    DOESN'T FIT: 120T on motor [1,14] hits 120T on wheel [5,14].
      They need 122 mm, but the meshes allow at most 24 mm.

    """
  expect run_tool("", input) == unsound(stdout)
}

test "a comment that would swallow lines that end in carriage returns is refused" {
  input = "motor --12-- # input\r        |\rwheel --36--\r"
  message = "a carriage return alone doesn't end a comment, so save with LF or CR LF line ends"
  expect_refusal(input, "line 1, column 21: {message}")
}

test "comments can have Windows line ends" {
  input = "motor --12-- # input\r\n        |\r\nwheel --36-- # output\r\n"
  stdout = """
    {three_to_one}

    Gear                Connection   Gear                Shaft spacing (module 1)
    12T on motor [1,9]  meshes with  36T on wheel [3,9]  24 mm

    """
  expect run_tool("", input) == sound(stdout)
}

test "--clearances lists the lines that have a need and no mesh" {
  input = """
    motor  --12-------
             |
    middle --84---12--
                  |
    wheel        -36--

    """
  stdout = """
    Shaft   Direction         Ratio  Speed
    motor   clockwise         1:1    1
    middle  counterclockwise  7:1    1/7
    wheel   clockwise         21:1   1/21

    Gear                  Connection   Gear                  Shaft spacing (module 1)
    12T on motor [1,10]   meshes with  84T on middle [3,10]  48 mm
    12T on middle [3,15]  meshes with  36T on wheel [5,15]   24 mm

    Gear                 Must clear  Least spacing
    36T on wheel [5,15]  motor       more than 19 mm

    """
  expect run_tool("--clearances", input) == sound(stdout)
}

test "a sprocket counts only as shaft, which --shaft gives a thickness" {
  input = """
    motor  --12-------
             |
    middle --36---15--
                  :
    wheel  -------60--

    """
  stdout = """
    Shaft   Direction         Ratio  Speed
    motor   clockwise         1:1    1
    middle  counterclockwise  3:1    1/3
    wheel   counterclockwise  12:1   1/12

    Gear                  Connection     Gear                  Shaft spacing (24 DP)
    12T on motor [1,10]   meshes with    36T on middle [3,10]  1 in
    15T on middle [3,15]  is chained to  60T on wheel [5,15]   depends on the chain

    Gear                  Must clear  Least spacing
    12T on motor [1,10]   wheel       5/12 in (about 0.4167)
    36T on middle [3,10]  wheel       11/12 in (about 0.9167)

    """
  expect run_tool("--dp 24 --shaft 0.25 --clearances", input) == sound(stdout)
}

test "with no least spacings, there's no table of them" {
  input = """
    motor --12---(24)--
            |     |
    wheel --36----60---

    """
  stdout = """
    Shaft                     Direction         Ratio        Speed
    motor                     clockwise         1:1          1
    free 24T on motor [1,15]  clockwise         6:5 (1.2:1)  5/6
    wheel                     counterclockwise  3:1          1/3

    Gear                      Connection   Gear                 Shaft spacing (module 1)
    12T on motor [1,9]        meshes with  36T on wheel [3,9]   24 mm
    free 24T on motor [1,15]  meshes with  60T on wheel [3,15]  42 mm

    DOESN'T FIT: two meshes need different spacings between the same two lines.
      24 mm, where 12T on motor [1,9] meshes with 36T on wheel [3,9]
      42 mm, where free 24T on motor [1,15] meshes with 60T on wheel [3,15]

    """
  expect run_tool("--clearances", input) == unsound(stdout)
}

test "with no connections, the least spacings come after the speeds" {
  stdout = """
    Shaft  Direction   Ratio  Speed
    motor  clockwise   1:1    1
    spare  not driven

    Gear                Must clear          Least spacing
    12T on motor [1,9]  30T on spare [3,9]  18.4 mm

    """
  expect run_tool("--clearances --module 0.8", "motor --12--\n\nspare --30--") == sound(stdout)
}

test "a shaft's diameter and a slack are numbers above 0" {
  outcome = run_tool("{each("--shaft", "--slack")} {each("0", "-1", "x")}", one_mesh)
  expect outcome.exit_code == 2 and outcome.stdout == "" and outcome.stderr.contains("above 0")
}

test "a gear that runs through a shaft is reported, and exits with 1" {
  input = """
    motor  --12-------
             |
    middle --84---12--
                  |
    wheel  -------36--

    """
  stdout = """
    Shaft   Direction         Ratio  Speed
    motor   clockwise         1:1    1
    middle  counterclockwise  7:1    1/7
    wheel   clockwise         21:1   1/21

    Gear                  Connection   Gear                  Shaft spacing (module 1)
    12T on motor [1,10]   meshes with  84T on middle [3,10]  48 mm
    12T on middle [3,15]  meshes with  36T on wheel [5,15]   24 mm

    DOESN'T FIT: 84T on middle [3,10] hits wheel.
      They need more than 43 mm, but the meshes allow at most 24 mm.

    """
  expect run_tool("", input) == unsound(stdout)
}

test "a gear that reaches the very center of a shaft is a hit" {
  input = """
    motor  --12-------
             |
    middle --60---14--
                  |
    wheel  -------48--

    """
  stdout = """
    Shaft   Direction         Ratio                    Speed
    motor   clockwise         1:1                      1
    middle  counterclockwise  5:1                      1/5
    wheel   clockwise         120:7 (about 17.1429:1)  7/120

    Gear                  Connection   Gear                  Shaft spacing (module 1)
    12T on motor [1,10]   meshes with  60T on middle [3,10]  36 mm
    14T on middle [3,15]  meshes with  48T on wheel [5,15]   31 mm

    Gear                 Must clear  Least spacing
    48T on wheel [5,15]  motor       more than 25 mm

    DOESN'T FIT: 60T on middle [3,10] hits wheel.
      They need more than 31 mm, but the meshes allow at most 31 mm.

    """
  expect run_tool("--clearances", input) == unsound(stdout)
}

test "a gear can't reach the center of a shaft that its own line meshes with" {
  input = """
    motor --12---46--
            |
    wheel --36-------

    """
  stdout = """
    {three_to_one}

    Gear                Connection   Gear                Shaft spacing (module 1)
    12T on motor [1,9]  meshes with  36T on wheel [3,9]  24 mm

    DOESN'T FIT: 46T on motor [1,14] hits wheel.
      They need more than 24 mm, but the meshes allow at most 24 mm.

    """
  expect run_tool("", input) == unsound(stdout)
}

test "a hit comes after the least spacings, and exactly enough room is enough" {
  input = """
    motor  --14--------------
             |
    first  --50---16---------
                  |
    second -------48---20----
                       |
    wheel  ------------40----

    """
  stdout = """
    Shaft   Direction         Ratio                    Speed
    motor   clockwise         1:1                      1
    first   counterclockwise  25:7 (about 3.5714:1)    7/25
    second  clockwise         75:7 (about 10.7143:1)   7/75
    wheel   counterclockwise  150:7 (about 21.4286:1)  7/150

    Gear                  Connection   Gear                  Shaft spacing (20 DP)
    14T on motor [1,10]   meshes with  50T on first [3,10]   1.6 in
    16T on first [3,15]   meshes with  48T on second [5,15]  1.6 in
    20T on second [5,20]  meshes with  40T on wheel [7,20]   1.5 in

    Gear                  Must clear  Least spacing
    48T on second [5,15]  motor       1.55 in
    40T on wheel [7,20]   motor       1.35 in
    50T on first [3,10]   wheel       1.6 in

    DOESN'T FIT: 48T on second [5,15] hits wheel.
      They need 1.55 in, but the meshes allow at most 1.5 in.

    """
  expect run_tool("--dp 20 --shaft 0.6 --clearances", input) == unsound(stdout)
}

test "a free gear takes up room" {
  input = """
    motor  --12--------
             |
    middle --48---12---
                  |
    wheel  -(24)--60---

    """
  stdout = """
    Shaft                     Direction         Ratio  Speed
    motor                     clockwise         1:1    1
    middle                    counterclockwise  4:1    1/4
    wheel                     clockwise         20:1   1/20
    free 24T on wheel [5,10]  not driven

    Gear                  Connection   Gear                  Shaft spacing (module 1)
    12T on motor [1,10]   meshes with  48T on middle [3,10]  30 mm
    12T on middle [3,15]  meshes with  60T on wheel [5,15]   36 mm

    DOESN'T FIT: 48T on middle [3,10] hits free 24T on wheel [5,10].
      They need 38 mm, but the meshes allow at most 36 mm.

    """
  expect run_tool("", input) == unsound(stdout)
}

test "spacings that can't make a triangle are a hit" {
  input = """
    motor --10---------170--
            |          |
    idler --10---10--  |
                 |     |
    wheel  ------10---(10)--

    """
  stdout = """
    Shaft                     Direction         Ratio  Speed
    motor                     clockwise         1:1    1
    idler                     counterclockwise  1:1    1
    wheel                     clockwise         1:1    1
    free 10T on wheel [5,20]  counterclockwise  1:17   17

    Gear                  Connection   Gear                      Shaft spacing (module 1)
    10T on motor [1,9]    meshes with  10T on idler [3,9]        10 mm
    170T on motor [1,20]  meshes with  free 10T on wheel [5,20]  90 mm
    10T on idler [3,14]   meshes with  10T on wheel [5,14]       10 mm

    DOESN'T FIT: 170T on motor [1,20] hits free 10T on wheel [5,20].
      They need 90 mm, but the meshes allow at most 20 mm.

    """
  expect run_tool("", input) == unsound(stdout)
}

test "hits come after locks and misfits, but not between the lines of a misfit" {
  input = """
    motor -12-13-(99)-
           |  |
    a     -36-36--8---
                  |
    b     -(60)---8---
    """
  hits = """
      24.5 mm, where 13T on motor [1,11] meshes with 36T on a [3,11]

    DOESN'T FIT: free 99T on motor [1,15] hits 8T on b [5,15].
      They need 55.5 mm, but the meshes allow at most 32 mm.

    DOESN'T FIT: 36T on a [3,8] hits free 60T on b [5,9].
      They need 50 mm, but the meshes allow at most 8 mm.

    """
  outcome = run_tool(each("", "--clearances"), input)
  expect outcome.exit_code == 1 and outcome.stdout.ends_with(hits)
  expect outcome.stdout.contains("LOCKED") and outcome.stdout.count(" hits ") == 2
}

test "--slack is added to a mesh's spacing, and is given in the heading" {
  stdout = """
    {three_to_one}

    Gear                Connection   Gear                Shaft spacing (module 1, slack 0.2 mm)
    12T on motor [1,9]  meshes with  36T on wheel [3,9]  24.2 mm

    """
  expect run_tool("--slack 0.2", one_mesh) == sound(stdout)
}

test "a spacing with slack is an exact sum, in inches with --dp" {
  input = """
    motor --14--
            |
    wheel --60--

    """
  stdout = """
    Shaft  Direction         Ratio                  Speed
    motor  clockwise         1:1                    6000 rpm
    wheel  counterclockwise  30:7 (about 4.2857:1)  1400 rpm

    Gear                Connection   Gear                Shaft spacing (24 DP, slack 0.003 in)
    14T on motor [1,9]  meshes with  60T on wheel [3,9]  2317/1500 in (about 1.5447)

    """
  expect run_tool("--dp 24 --slack 0.003 --rpm 6000", input) == sound(stdout)
}

test "free gears get the slack too, and a chain doesn't" {
  input = """
    motor   --12--
              |
    cluster --40-----28-----14--
                     |      |
    output  --------(36)---(50)--------16--
                                       :
    wheel                           ---22--

    """
  stdout = """
    Shaft                      Direction         Ratio                     Speed
    motor                      clockwise         1:1                       1
    cluster                    counterclockwise  10:3 (about 3.3333:1)     3/10
    output                     not driven
    free 36T on output [5,18]  clockwise         30:7 (about 4.2857:1)     7/30
    free 50T on output [5,25]  clockwise         250:21 (about 11.9048:1)  21/250
    wheel                      not driven

    Gear                   Connection     Gear                       Shaft spacing (20 DP, slack 0.003 in)
    12T on motor [1,11]    meshes with    40T on cluster [3,11]      1.303 in
    28T on cluster [3,18]  meshes with    free 36T on output [5,18]  1.603 in
    14T on cluster [3,25]  meshes with    free 50T on output [5,25]  1.603 in
    16T on output [5,36]   is chained to  22T on wheel [7,36]        depends on the chain

    """
  expect run_tool("--dp 20 --slack 0.003", input) == sound(stdout)
}

test "slack doesn't scale with the tooth size, and least spacings get none" {
  input = """
    motor --20--
            |
    idler --30--
            |
    wheel --40--

    """
  stdout = """
    Shaft  Direction         Ratio        Speed
    motor  clockwise         1:1          1
    idler  counterclockwise  3:2 (1.5:1)  2/3
    wheel  clockwise         2:1          1/2

    Gear                Connection   Gear                Shaft spacing (module 2, slack 0.25 mm)
    20T on motor [1,9]  meshes with  30T on idler [3,9]  50.25 mm
    30T on idler [3,9]  meshes with  40T on wheel [5,9]  70.25 mm

    Gear                Must clear          Least spacing
    20T on motor [1,9]  40T on wheel [5,9]  64 mm

    """
  expect run_tool("--module 2 --slack 0.25 --clearances", input) == sound(stdout)
}

test "meshes that need different spacings are shown with their slack" {
  input = """
    motor --12----24---
            |     |
    wheel --36---(30)--

    """
  stdout = """
    Shaft                     Direction         Ratio         Speed
    motor                     clockwise         1:1           1
    wheel                     counterclockwise  3:1           1/3
    free 30T on wheel [3,15]  counterclockwise  5:4 (1.25:1)  4/5

    Gear                 Connection   Gear                      Shaft spacing (module 1, slack 0.1 mm)
    12T on motor [1,9]   meshes with  36T on wheel [3,9]        24.1 mm
    24T on motor [1,15]  meshes with  free 30T on wheel [3,15]  27.1 mm

    DOESN'T FIT: two meshes need different spacings between the same two lines.
      24.1 mm, where 12T on motor [1,9] meshes with 36T on wheel [3,9]
      27.1 mm, where 24T on motor [1,15] meshes with free 30T on wheel [3,15]

    """
  expect run_tool("--slack 0.1", input) == unsound(stdout)
}

test "a slack with more than four places is a fraction in the heading" {
  input = """
    motor --16--
            |
    wheel --48--

    """
  stdout = """
    {three_to_one}

    Gear                Connection   Gear                Shaft spacing (32 DP, slack 1/800 in)
    16T on motor [1,9]  meshes with  48T on wheel [3,9]  801/800 in (about 1.0012)

    """
  expect run_tool("--dp 32 --slack 0.00125", input) == sound(stdout)
}

test "the heading gives the slack even if there are only chains" {
  input = """
    motor --16--
            :
    wheel --48--

    """
  stdout = """
    Shaft  Direction  Ratio  Speed
    motor  clockwise  1:1    1
    wheel  clockwise  3:1    1/3

    Gear                Connection     Gear                Shaft spacing (module 1, slack 0.2 mm)
    16T on motor [1,9]  is chained to  48T on wheel [3,9]  depends on the chain

    """
  expect run_tool("--slack 0.20", input) == sound(stdout)
}

test "a slack of more than half a module is refused, and exactly half passes" {
  expect run_tool("reducer.txt --slack 0.5").stdout.ends_with("  27.5 mm\n")
  expect run_tool("reducer.txt --slack 0.5000000000000000000001") == too_slack("0.5 mm")
  expect run_tool("reducer.txt --slack 2") == too_slack("0.5 mm")
  expect run_tool("reducer.txt --module 3 --slack 1.5").stdout.ends_with("  82.5 mm\n")
  expect run_tool("two-speed.txt --module 0.5 --slack 1") == too_slack("0.25 mm")
  expect run_tool("reducer.txt --dp 20 --slack 0.025").stdout.ends_with("  1.375 in\n")
  expect run_tool("reducer.txt --dp 24 --slack 0.2") == too_slack("1/48 in (about 0.0208)")
}

test "a slack that's ten times what was meant is refused" {
  expect run_tool("--dp 48 --slack 0.03", one_mesh) == too_slack("1/96 in (about 0.0104)")
}

test "no slack is too much for a drawing with no mesh" {
  outcome = run_tool("--slack 100", "motor --16--\n        :\nwheel --48--\n")
  expect outcome.exit_code == 0 and outcome.stdout.contains("(module 1, slack 100 mm)\n")
}

test "slack can give a gear the room that it lacked" {
  input = """
    motor  --12-------
             |
    middle --47---12--
                  |
    wheel  -------36--
    """
  for slack in ["0.4", "0.5"] {
    hit = "They need more than 24.5 mm, but the meshes allow at most 24{slack[1..]} mm.\n"
    expect run_tool("--slack {slack}", input).stdout.ends_with(hit)
  }

  tips_at_center = input.replace("47", "46")
  expect run_tool("", tips_at_center).exit_code == 1
  expect run_tool("--slack 0.0001", tips_at_center).exit_code == 0
  expect run_tool("--slack 0.5 --shaft 1", tips_at_center).exit_code == 0
}

test "in a triangle, one mesh needs its slack and the other two each allow theirs" {
  input = """
    motor --10---------31--
            |          |
    idler --10---10--  |
                 |     |
    wheel  ------10---(10)--
    """
  hit = "They need 20.9 mm, but the meshes allow at most 20.8 mm.\n"
  expect run_tool("--slack 0.4", input).stdout.ends_with(hit)
  expect run_tool("--slack 0.5", input).exit_code == 0
}

test "a run of gears whose counts share no column is refused" {
  one_idler = """
    motor --60--
             |
    idler ---20-
              |
    wheel ----60--
    """
  two_idlers = """
    motor --12-----
             |
    a     ---24----
             |
    b     ---24----
              |
    wheel ----36---
    """
  message =
    "these gears lie in one plane, so line them up or draw a wide gear as two gears on one shaft"
  expect_refusal(one_idler, "line 5, column 11: {message}", each("", "--clearances", "--slack 9"))
  expect_refusal(two_idlers, "line 7, column 11: {message}")
}

test "a wide gear can be drawn as two gears on one shaft" {
  input = """
    motor --60-------
            |
    idler --20---20--
                 |
    wheel -------60--
                  |
    arm   -------120-

    """
  stdout = """
    Shaft  Direction         Ratio  Speed
    motor  clockwise         1:1    1
    idler  counterclockwise  1:3    3
    wheel  clockwise         1:1    1
    arm    counterclockwise  2:1    1/2

    Gear                 Connection   Gear                 Shaft spacing (module 1)
    60T on motor [1,9]   meshes with  20T on idler [3,9]   40 mm
    20T on idler [3,14]  meshes with  60T on wheel [5,14]  40 mm
    60T on wheel [5,14]  meshes with  120T on arm [7,14]   90 mm

    """
  expect run_tool("--shaft 2", input) == sound(stdout)
}

test "a name that's written right to left is refused" {
  name = "\u{5D2}\u{5DC}\u{5D2}\u{5DC}\u{5EA}"
  input = "motor --12--\n        |\n{name} --36--48------20--\n"
  message = "writing that runs right to left would move the columns, so use another name"
  expect_refusal(input, "line 3, column 1: {message}")
}

test "a comment may be in Hebrew, and a name in Greek" {
  input = """
    motor  --12------- # \u{5DE}\u{5E0}\u{5D5}\u{5E2}
             |
    middle --60---14--
                  |
    τροχός -------48--

    """
  stdout = """
    Shaft   Direction         Ratio                    Speed
    motor   clockwise         1:1                      1
    middle  counterclockwise  5:1                      1/5
    τροχός  clockwise         120:7 (about 17.1429:1)  7/120

    Gear                  Connection   Gear                  Shaft spacing (module 1, slack 0.5 mm)
    12T on motor [1,10]   meshes with  60T on middle [3,10]  36.5 mm
    14T on middle [3,15]  meshes with  48T on τροχός [5,15]  31.5 mm

    """
  expect run_tool("--slack 0.5", input) == sound(stdout)
}

test "the help goes to standard output" {
  outcome = run_tool(each("--help", "-h"))
  expect outcome.exit_code == 0 and outcome.stderr == ""
  expect outcome.stdout.starts_with("usage: gearbox [options] [FILE]\nWorks out speeds")
  expect outcome.stdout.contains("--slack N")
  expect outcome.stdout.ends_with("that don't mesh\n  -h, --help\n")
}

test "a reader that goes away ends the tool with 141" {
  with_tool(() => {
    process = start_command(each("reducer.txt", "--help"))
    process.close_output()
    expect process.wait_for_exit(1m) == 141
  })
}
