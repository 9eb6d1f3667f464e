// Loops that can't turn.
import server/scenarios { run_command, write_file }
import /src/main { run_tool, unsound, with_tool }

with scenarios

test "a lock is reported with its gears, and exits with 1" {
  stdout = """
    Shaft  Direction  Ratio  Speed
    motor  locked
    wheel  locked

    Gear                 Connection   Gear                 Shaft spacing (module 1)
    12T on motor [3,12]  meshes with  36T on wheel [6,12]  24 mm
    24T on motor [3,19]  meshes with  24T on wheel [6,19]  24 mm

    LOCKED: a loop demands two different speeds from wheel.
      For each clockwise turn of motor, it has to turn
      1/3 counterclockwise, because
        12T on motor [3,12] meshes with 36T on wheel [6,12]
      but also 1 counterclockwise, because
        24T on motor [3,19] meshes with 24T on wheel [6,19]

    """
  expect run_tool("jammed.txt") == unsound(stdout)
}

test "a lock that the motor doesn't reach is reported, whatever the options" {
  input = """
    motor --12--
            |
    wheel --36--

    a     --10---------20--
            |          x
    b     -(30--15)--  :
                :      :
    c     ------45-----40--
    """
  speeds = """
    Shaft                    Direction         Ratio  Speed
    motor                    clockwise         1:1    1
    wheel                    counterclockwise  3:1    1/3
    a                        locked
    b                        not driven
    free 30T+15T on b [7,9]  locked
    c                        locked

    """
  lock = """

    LOCKED: a loop demands two different speeds from c.
      For each clockwise turn of a, it has to turn
      1/2 counterclockwise, because
        20T on a [5,20] is cross-chained to 40T on c [9,20]
      but also 1/9 counterclockwise, because
        10T on a [5,9] meshes with free 30T on b [7,9]
        free 15T on b [7,13] is chained to 45T on c [9,13]

    """
  expect run_tool("", input).stdout.starts_with(speeds)
  outcome = run_tool(each("", "--ccw --rpm 100"), input)
  expect outcome.exit_code == 1 and outcome.stdout.ends_with(lock)
}

test "every lock and misfit is in one report" {
  input = """
    motor --10--
            |
    a     --50--12--13--
                |   |
    b     ------36--36--

    c     --20--20--20--
            |   :   |
    d     --20--20--30--
    """
  faults = """
    LOCKED: a loop demands two different speeds from b.
      For each clockwise turn of a, it has to turn
      1/3 counterclockwise, because
        12T on a [3,13] meshes with 36T on b [5,13]
      but also 13/36 counterclockwise, because
        13T on a [3,17] meshes with 36T on b [5,17]

    LOCKED: a loop demands two different speeds from d.
      For each clockwise turn of c, it has to turn
      1 counterclockwise, because
        20T on c [7,9] meshes with 20T on d [9,9]
      but also 1 clockwise, because
        20T on c [7,13] is chained to 20T on d [9,13]

    LOCKED: a loop demands two different speeds from d.
      For each clockwise turn of c, it has to turn
      1 counterclockwise, because
        20T on c [7,9] meshes with 20T on d [9,9]
      but also 2/3 counterclockwise, because
        20T on c [7,17] meshes with 30T on d [9,17]

    DOESN'T FIT: two meshes need different spacings between the same two lines.
      1 in, where 12T on a [3,13] meshes with 36T on b [5,13]
      49/48 in (about 1.0208), where 13T on a [3,17] meshes with 36T on b [5,17]

    DOESN'T FIT: two meshes need different spacings between the same two lines.
      5/6 in (about 0.8333), where 20T on c [7,9] meshes with 20T on d [9,9]
      25/24 in (about 1.0417), where 20T on c [7,17] meshes with 30T on d [9,17]

    """
  outcome = run_tool("--dp 24", input)
  expect outcome.exit_code == 1 and outcome.stdout.ends_with(" (about 1.0417)\n\n{faults}")
}

test "a lock in a named file stops the motor, which isn't in its loop" {
  drawing = """
    motor   --12--
              |
    cluster --40---28---14--
                   |    |
    output  -------36---50--

    """
  stdout = """
    Shaft    Direction  Ratio  Speed
    motor    locked
    cluster  locked
    output   locked

    Gear                   Connection   Gear                   Shaft spacing (module 1)
    12T on motor [1,11]    meshes with  40T on cluster [3,11]  26 mm
    28T on cluster [3,16]  meshes with  36T on output [5,16]   32 mm
    14T on cluster [3,21]  meshes with  50T on output [5,21]   32 mm

    LOCKED: a loop demands two different speeds from output.
      For each clockwise turn of cluster, it has to turn
      7/9 counterclockwise, because
        28T on cluster [3,16] meshes with 36T on output [5,16]
      but also 7/25 counterclockwise, because
        14T on cluster [3,21] meshes with 50T on output [5,21]

    """
  with_tool(() => {
    write_file("shifter.txt", drawing)
    expect run_command("shifter.txt") == unsound(stdout)
  })
}

test "a mesh and a chain lock two shafts, and the motor turns without them" {
  input = """
    motor --------------

    left  --20---15--
            |    :
    right --20---15--

    """
  stdout = """
    Shaft  Direction         Ratio  Speed
    motor  counterclockwise  1:1    100 rpm
    left   locked
    right  locked

    Gear                Connection     Gear                 Shaft spacing (module 1)
    20T on left [3,9]   meshes with    20T on right [5,9]   20 mm
    15T on left [3,14]  is chained to  15T on right [5,14]  depends on the chain

    LOCKED: a loop demands two different speeds from right.
      For each clockwise turn of left, it has to turn
      1 counterclockwise, because
        20T on left [3,9] meshes with 20T on right [5,9]
      but also 1 clockwise, because
        15T on left [3,14] is chained to 15T on right [5,14]

    """
  expect run_tool("--ccw --rpm 100", input) == unsound(stdout)
}
