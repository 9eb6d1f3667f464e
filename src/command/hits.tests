// Gears that haven't the room that they need.
import server/scenarios
import /src/main { run_tool, three_to_one, unsound }

with scenarios

test "a gear that runs through a shaft is reported, and exits with 1" {
  input = """
    motor  --12-------
             |
    middle --84---12--
                  |
    wheel  -------36--

    """
  stdout = """
    Shaft   Direction         Ratio  Speed
    motor   clockwise         1:1    1
    middle  counterclockwise  7:1    1/7
    wheel   clockwise         21:1   1/21

    Gear                  Connection   Gear                  Shaft spacing (module 1)
    12T on motor [1,10]   meshes with  84T on middle [3,10]  48 mm
    12T on middle [3,15]  meshes with  36T on wheel [5,15]   24 mm

    DOESN'T FIT: 84T on middle [3,10] hits wheel.
      They need more than 43 mm, but the meshes allow at most 24 mm.

    """
  expect run_tool("", input) == unsound(stdout)
}

test "a gear that reaches the very center of a shaft is a hit" {
  input = """
    motor  --12-------
             |
    middle --60---14--
                  |
    wheel  -------48--

    """
  stdout = """
    Shaft   Direction         Ratio                    Speed
    motor   clockwise         1:1                      1
    middle  counterclockwise  5:1                      1/5
    wheel   clockwise         120:7 (about 17.1429:1)  7/120

    Gear                  Connection   Gear                  Shaft spacing (module 1)
    12T on motor [1,10]   meshes with  60T on middle [3,10]  36 mm
    14T on middle [3,15]  meshes with  48T on wheel [5,15]   31 mm

    Gear                 Must clear  Least spacing
    48T on wheel [5,15]  motor       more than 25 mm

    DOESN'T FIT: 60T on middle [3,10] hits wheel.
      They need more than 31 mm, but the meshes allow at most 31 mm.

    """
  expect run_tool("--clearances", input) == unsound(stdout)
}

test "a gear can't reach the center of a shaft that its own line meshes with" {
  input = """
    motor --12---46--
            |
    wheel --36-------

    """
  stdout = """
    {three_to_one}

    Gear                Connection   Gear                Shaft spacing (module 1)
    12T on motor [1,9]  meshes with  36T on wheel [3,9]  24 mm

    DOESN'T FIT: 46T on motor [1,14] hits wheel.
      They need more than 24 mm, but the meshes allow at most 24 mm.

    """
  expect run_tool("", input) == unsound(stdout)
}

test "a free gear takes up room" {
  input = """
    motor  --12--------
             |
    middle --48---12---
                  |
    wheel  -(24)--60---

    """
  stdout = """
    Shaft                     Direction         Ratio  Speed
    motor                     clockwise         1:1    1
    middle                    counterclockwise  4:1    1/4
    wheel                     clockwise         20:1   1/20
    free 24T on wheel [5,10]  not driven

    Gear                  Connection   Gear                  Shaft spacing (module 1)
    12T on motor [1,10]   meshes with  48T on middle [3,10]  30 mm
    12T on middle [3,15]  meshes with  60T on wheel [5,15]   36 mm

    DOESN'T FIT: 48T on middle [3,10] hits free 24T on wheel [5,10].
      They need 38 mm, but the meshes allow at most 36 mm.

    """
  expect run_tool("", input) == unsound(stdout)
}

test "spacings that can't make a triangle are a hit" {
  input = """
    motor --10---------170--
            |          |
    idler --10---10--  |
                 |     |
    wheel  ------10---(10)--

    """
  stdout = """
    Shaft                     Direction         Ratio  Speed
    motor                     clockwise         1:1    1
    idler                     counterclockwise  1:1    1
    wheel                     clockwise         1:1    1
    free 10T on wheel [5,20]  counterclockwise  1:17   17

    Gear                  Connection   Gear                      Shaft spacing (module 1)
    10T on motor [1,9]    meshes with  10T on idler [3,9]        10 mm
    170T on motor [1,20]  meshes with  free 10T on wheel [5,20]  90 mm
    10T on idler [3,14]   meshes with  10T on wheel [5,14]       10 mm

    DOESN'T FIT: 170T on motor [1,20] hits free 10T on wheel [5,20].
      They need 90 mm, but the meshes allow at most 20 mm.

    """
  expect run_tool("", input) == unsound(stdout)
}

test "a hit comes after the least spacings, and exactly enough room is enough" {
  input = """
    motor  --14--------------
             |
    first  --50---16---------
                  |
    second -------48---20----
                       |
    wheel  ------------40----

    """
  stdout = """
    Shaft   Direction         Ratio                    Speed
    motor   clockwise         1:1                      1
    first   counterclockwise  25:7 (about 3.5714:1)    7/25
    second  clockwise         75:7 (about 10.7143:1)   7/75
    wheel   counterclockwise  150:7 (about 21.4286:1)  7/150

    Gear                  Connection   Gear                  Shaft spacing (20 DP)
    14T on motor [1,10]   meshes with  50T on first [3,10]   1.6 in
    16T on first [3,15]   meshes with  48T on second [5,15]  1.6 in
    20T on second [5,20]  meshes with  40T on wheel [7,20]   1.5 in

    Gear                  Must clear  Least spacing
    48T on second [5,15]  motor       1.55 in
    40T on wheel [7,20]   motor       1.35 in
    50T on first [3,10]   wheel       1.6 in

    DOESN'T FIT: 48T on second [5,15] hits wheel.
      They need 1.55 in, but the meshes allow at most 1.5 in.

    """
  expect run_tool("--dp 20 --shaft 0.6 --clearances", input) == unsound(stdout)
}

test "hits come after locks and misfits, but not between the lines of a misfit" {
  input = """
    motor -12-13-(99)-
           |  |
    a     -36-36--8---
                  |
    b     -(60)---8---
    """
  hits = """
      24.5 mm, where 13T on motor [1,11] meshes with 36T on a [3,11]

    DOESN'T FIT: free 99T on motor [1,15] hits 8T on b [5,15].
      They need 55.5 mm, but the meshes allow at most 32 mm.

    DOESN'T FIT: 36T on a [3,8] hits free 60T on b [5,9].
      They need 50 mm, but the meshes allow at most 8 mm.

    """
  outcome = run_tool(each("", "--clearances"), input)
  expect outcome.exit_code == 1 and outcome.stdout.ends_with(hits)
  expect outcome.stdout.contains("LOCKED") and outcome.stdout.count(" hits ") == 2
}
