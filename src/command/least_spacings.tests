// The table that --clearances adds.
import server/scenarios
import /src/main { run_tool, sound, unsound }

with scenarios

test "--clearances lists the lines that have a need and no mesh" {
  input = """
    motor  --12-------
             |
    middle --84---12--
                  |
    wheel        -36--

    """
  stdout = """
    Shaft   Direction         Ratio  Speed
    motor   clockwise         1:1    1
    middle  counterclockwise  7:1    1/7
    wheel   clockwise         21:1   1/21

    Gear                  Connection   Gear                  Shaft spacing (module 1)
    12T on motor [1,10]   meshes with  84T on middle [3,10]  48 mm
    12T on middle [3,15]  meshes with  36T on wheel [5,15]   24 mm

    Gear                 Must clear  Least spacing
    36T on wheel [5,15]  motor       more than 19 mm

    """
  expect run_tool("--clearances", input) == sound(stdout)
}

test "a sprocket counts only as shaft, which --shaft gives a thickness" {
  input = """
    motor  --12-------
             |
    middle --36---15--
                  :
    wheel  -------60--

    """
  stdout = """
    Shaft   Direction         Ratio  Speed
    motor   clockwise         1:1    1
    middle  counterclockwise  3:1    1/3
    wheel   counterclockwise  12:1   1/12

    Gear                  Connection     Gear                  Shaft spacing (24 DP)
    12T on motor [1,10]   meshes with    36T on middle [3,10]  1 in
    15T on middle [3,15]  is chained to  60T on wheel [5,15]   depends on the chain

    Gear                  Must clear  Least spacing
    12T on motor [1,10]   wheel       5/12 in (about 0.4167)
    36T on middle [3,10]  wheel       11/12 in (about 0.9167)

    """
  expect run_tool("--dp 24 --shaft 0.25 --clearances", input) == sound(stdout)
}

test "with no least spacings, there's no table of them" {
  input = """
    motor --12---(24)--
            |     |
    wheel --36----60---

    """
  stdout = """
    Shaft                     Direction         Ratio        Speed
    motor                     clockwise         1:1          1
    free 24T on motor [1,15]  clockwise         6:5 (1.2:1)  5/6
    wheel                     counterclockwise  3:1          1/3

    Gear                      Connection   Gear                 Shaft spacing (module 1)
    12T on motor [1,9]        meshes with  36T on wheel [3,9]   24 mm
    free 24T on motor [1,15]  meshes with  60T on wheel [3,15]  42 mm

    DOESN'T FIT: two meshes need different spacings between the same two lines.
      24 mm, where 12T on motor [1,9] meshes with 36T on wheel [3,9]
      42 mm, where free 24T on motor [1,15] meshes with 60T on wheel [3,15]

    """
  expect run_tool("--clearances", input) == unsound(stdout)
}

test "with no connections, the least spacings come after the speeds" {
  stdout = """
    Shaft  Direction   Ratio  Speed
    motor  clockwise   1:1    1
    spare  not driven

    Gear                Must clear          Least spacing
    12T on motor [1,9]  30T on spare [3,9]  18.4 mm

    """
  expect run_tool("--clearances --module 0.8", "motor --12--\n\nspare --30--") == sound(stdout)
}
