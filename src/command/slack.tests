// What --slack adds, and when it's too much.
import server/scenarios
import /src/main { one_mesh, run_tool, sound, three_to_one, too_slack, unsound }

with scenarios

test "--slack is added to a mesh's spacing, and is given in the heading" {
  stdout = """
    {three_to_one}

    Gear                Connection   Gear                Shaft spacing (module 1, slack 0.2 mm)
    12T on motor [1,9]  meshes with  36T on wheel [3,9]  24.2 mm

    """
  expect run_tool("--slack 0.2", one_mesh) == sound(stdout)
}

test "a spacing with slack is an exact sum, in inches with --dp" {
  input = """
    motor --14--
            |
    wheel --60--

    """
  stdout = """
    Shaft  Direction         Ratio                  Speed
    motor  clockwise         1:1                    6000 rpm
    wheel  counterclockwise  30:7 (about 4.2857:1)  1400 rpm

    Gear                Connection   Gear                Shaft spacing (24 DP, slack 0.003 in)
    14T on motor [1,9]  meshes with  60T on wheel [3,9]  2317/1500 in (about 1.5447)

    """
  expect run_tool("--dp 24 --slack 0.003 --rpm 6000", input) == sound(stdout)
}

test "free gears get the slack too, and a chain doesn't" {
  input = """
    motor   --12--
              |
    cluster --40-----28-----14--
                     |      |
    output  --------(36)---(50)--------16--
                                       :
    wheel                           ---22--

    """
  stdout = """
    Shaft                      Direction         Ratio                     Speed
    motor                      clockwise         1:1                       1
    cluster                    counterclockwise  10:3 (about 3.3333:1)     3/10
    output                     not driven
    free 36T on output [5,18]  clockwise         30:7 (about 4.2857:1)     7/30
    free 50T on output [5,25]  clockwise         250:21 (about 11.9048:1)  21/250
    wheel                      not driven

    Gear                   Connection     Gear                       Shaft spacing (20 DP, slack 0.003 in)
    12T on motor [1,11]    meshes with    40T on cluster [3,11]      1.303 in
    28T on cluster [3,18]  meshes with    free 36T on output [5,18]  1.603 in
    14T on cluster [3,25]  meshes with    free 50T on output [5,25]  1.603 in
    16T on output [5,36]   is chained to  22T on wheel [7,36]        depends on the chain

    """
  expect run_tool("--dp 20 --slack 0.003", input) == sound(stdout)
}

test "slack doesn't scale with the tooth size, and least spacings get none" {
  input = """
    motor --20--
            |
    idler --30--
            |
    wheel --40--

    """
  stdout = """
    Shaft  Direction         Ratio        Speed
    motor  clockwise         1:1          1
    idler  counterclockwise  3:2 (1.5:1)  2/3
    wheel  clockwise         2:1          1/2

    Gear                Connection   Gear                Shaft spacing (module 2, slack 0.25 mm)
    20T on motor [1,9]  meshes with  30T on idler [3,9]  50.25 mm
    30T on idler [3,9]  meshes with  40T on wheel [5,9]  70.25 mm

    Gear                Must clear          Least spacing
    20T on motor [1,9]  40T on wheel [5,9]  64 mm

    """
  expect run_tool("--module 2 --slack 0.25 --clearances", input) == sound(stdout)
}

test "meshes that need different spacings are shown with their slack" {
  input = """
    motor --12----24---
            |     |
    wheel --36---(30)--

    """
  stdout = """
    Shaft                     Direction         Ratio         Speed
    motor                     clockwise         1:1           1
    wheel                     counterclockwise  3:1           1/3
    free 30T on wheel [3,15]  counterclockwise  5:4 (1.25:1)  4/5

    Gear                 Connection   Gear                      Shaft spacing (module 1, slack 0.1 mm)
    12T on motor [1,9]   meshes with  36T on wheel [3,9]        24.1 mm
    24T on motor [1,15]  meshes with  free 30T on wheel [3,15]  27.1 mm

    DOESN'T FIT: two meshes need different spacings between the same two lines.
      24.1 mm, where 12T on motor [1,9] meshes with 36T on wheel [3,9]
      27.1 mm, where 24T on motor [1,15] meshes with free 30T on wheel [3,15]

    """
  expect run_tool("--slack 0.1", input) == unsound(stdout)
}

test "a slack with more than four places is a fraction in the heading" {
  input = """
    motor --16--
            |
    wheel --48--

    """
  stdout = """
    {three_to_one}

    Gear                Connection   Gear                Shaft spacing (32 DP, slack 1/800 in)
    16T on motor [1,9]  meshes with  48T on wheel [3,9]  801/800 in (about 1.0012)

    """
  expect run_tool("--dp 32 --slack 0.00125", input) == sound(stdout)
}

test "the heading gives the slack even if there are only chains" {
  input = """
    motor --16--
            :
    wheel --48--

    """
  stdout = """
    Shaft  Direction  Ratio  Speed
    motor  clockwise  1:1    1
    wheel  clockwise  3:1    1/3

    Gear                Connection     Gear                Shaft spacing (module 1, slack 0.2 mm)
    16T on motor [1,9]  is chained to  48T on wheel [3,9]  depends on the chain

    """
  expect run_tool("--slack 0.20", input) == sound(stdout)
}

test "slack can give a gear the room that it lacked" {
  input = """
    motor  --12-------
             |
    middle --47---12--
                  |
    wheel  -------36--
    """
  for slack in ["0.4", "0.5"] {
    hit = "They need more than 24.5 mm, but the meshes allow at most 24{slack[1..]} mm.\n"
    expect run_tool("--slack {slack}", input).stdout.ends_with(hit)
  }

  tips_at_center = input.replace("47", "46")
  expect run_tool("", tips_at_center).exit_code == 1
  expect run_tool("--slack 0.0001", tips_at_center).exit_code == 0
  expect run_tool("--slack 0.5 --shaft 1", tips_at_center).exit_code == 0
}

test "in a triangle, one mesh needs its slack and the other two each allow theirs" {
  input = """
    motor --10---------31--
            |          |
    idler --10---10--  |
                 |     |
    wheel  ------10---(10)--
    """
  hit = "They need 20.9 mm, but the meshes allow at most 20.8 mm.\n"
  expect run_tool("--slack 0.4", input).stdout.ends_with(hit)
  expect run_tool("--slack 0.5", input).exit_code == 0
}

test "a slack of more than half a module is refused, and exactly half passes" {
  expect run_tool("reducer.txt --slack 0.5").stdout.ends_with("  27.5 mm\n")
  expect run_tool("reducer.txt --slack 0.5000000000000000000001") == too_slack("0.5 mm")
  expect run_tool("reducer.txt --slack 2") == too_slack("0.5 mm")
  expect run_tool("reducer.txt --module 3 --slack 1.5").stdout.ends_with("  82.5 mm\n")
  expect run_tool("two-speed.txt --module 0.5 --slack 1") == too_slack("0.25 mm")
  expect run_tool("reducer.txt --dp 20 --slack 0.025").stdout.ends_with("  1.375 in\n")
  expect run_tool("reducer.txt --dp 24 --slack 0.2") == too_slack("1/48 in (about 0.0208)")
}

test "a slack that's ten times what was meant is refused" {
  expect run_tool("--dp 48 --slack 0.03", one_mesh) == too_slack("1/96 in (about 0.0104)")
}

test "no slack is too much for a drawing with no mesh" {
  outcome = run_tool("--slack 100", "motor --16--\n        :\nwheel --48--\n")
  expect outcome.exit_code == 0 and outcome.stdout.contains("(module 1, slack 100 mm)\n")
}
