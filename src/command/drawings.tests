// Ways of drawing that are accepted.
import server/scenarios
import /src/main { run_tool, sound, three_to_one, unsound }

with scenarios

test "a comment over gears that mesh anyway is ignored" {
  input = """
    # A reducer.
            |
    motor --120-- # input
            | # low
    wheel --240--
            |
    # The end.

    """
  stdout = """
    Shaft  Direction         Ratio  Speed
    motor  clockwise         1:1    1
    wheel  counterclockwise  2:1    1/2

    Gear                 Connection   Gear                 Shaft spacing (module 1)
    120T on motor [3,9]  meshes with  240T on wheel [5,9]  180 mm

    """
  expect run_tool("", input) == sound(stdout)
}

test "a comment beside a blank line is ignored" {
  input = """
    motor --12--
            |
    wheel --36--
            |

    # The arm isn't driven yet.
            |
    arm   --12--

    """
  stdout = """
    Shaft  Direction         Ratio  Speed
    motor  clockwise         1:1    1
    wheel  counterclockwise  3:1    1/3
    arm    not driven

    Gear                Connection   Gear                Shaft spacing (module 1)
    12T on motor [1,9]  meshes with  36T on wheel [3,9]  24 mm

    """
  expect run_tool("", input) == sound(stdout)
}

test "comments can have Windows line ends" {
  input = "motor --12-- # input\r\n        |\r\nwheel --36-- # output\r\n"
  stdout = """
    {three_to_one}

    Gear                Connection   Gear                Shaft spacing (module 1)
    12T on motor [1,9]  meshes with  36T on wheel [3,9]  24 mm

    """
  expect run_tool("", input) == sound(stdout)
}

test "a comment may be in Hebrew, and a name in Greek" {
  input = """
    motor  --12------- # \u{5DE}\u{5E0}\u{5D5}\u{5E2}
             |
    middle --60---14--
                  |
    τροχός -------48--

    """
  stdout = """
    Shaft   Direction         Ratio                    Speed
    motor   clockwise         1:1                      1
    middle  counterclockwise  5:1                      1/5
    τροχός  clockwise         120:7 (about 17.1429:1)  7/120

    Gear                  Connection   Gear                  Shaft spacing (module 1, slack 0.5 mm)
    12T on motor [1,10]   meshes with  60T on middle [3,10]  36.5 mm
    14T on middle [3,15]  meshes with  48T on τροχός [5,15]  31.5 mm

    """
  expect run_tool("--slack 0.5", input) == sound(stdout)
}

test "gears don't mesh if a line between them is clear of both bars" {
  input = """
    motor --12---120--
            |    |
            |
            |      |
    wheel --36---120--

    """
  stdout = """
    {three_to_one}

    Gear                Connection   Gear                Shaft spacing (module 1)
    12T on motor [1,9]  meshes with  36T on wheel [5,9]  24 mm

    DOESN'T FIT: 120T on motor [1,14] hits 120T on wheel [5,14].
      They need 122 mm, but the meshes allow at most 24 mm.

    """
  expect run_tool("", input) == unsound(stdout)
}

test "a wide gear can be drawn as two gears on one shaft" {
  input = """
    motor --60-------
            |
    idler --20---20--
                 |
    wheel -------60--
                  |
    arm   -------120-

    """
  stdout = """
    Shaft  Direction         Ratio  Speed
    motor  clockwise         1:1    1
    idler  counterclockwise  1:3    3
    wheel  clockwise         1:1    1
    arm    counterclockwise  2:1    1/2

    Gear                 Connection   Gear                 Shaft spacing (module 1)
    60T on motor [1,9]   meshes with  20T on idler [3,9]   40 mm
    20T on idler [3,14]  meshes with  60T on wheel [5,14]  40 mm
    60T on wheel [5,14]  meshes with  120T on arm [7,14]   90 mm

    """
  expect run_tool("--shaft 2", input) == sound(stdout)
}
