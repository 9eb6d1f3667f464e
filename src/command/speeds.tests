// Each part's direction, ratio and speed.
import server/scenarios
import /src/main { run_tool, sound }

with scenarios

test "a reducer" {
  stdout = """
    Shaft   Direction         Ratio                  Speed
    motor   clockwise         1:1                    1
    middle  counterclockwise  3:1                    1/3
    wheel   clockwise         60:7 (about 8.5714:1)  7/60

    Gear                  Connection   Gear                  Shaft spacing (module 1)
    12T on motor [3,12]   meshes with  36T on middle [7,12]  24 mm
    14T on middle [7,19]  meshes with  40T on wheel [11,19]  27 mm

    """
  expect run_tool("reducer.txt") == sound(stdout)
}

test "the motor's speed and direction can be given" {
  speeds = """
    Shaft   Direction         Ratio                  Speed
    motor   counterclockwise  1:1                    100 rpm
    middle  clockwise         3:1                    100/3 rpm (about 33.3333)
    wheel   counterclockwise  60:7 (about 8.5714:1)  35/3 rpm (about 11.6667)

    """
  expect run_tool("reducer.txt --rpm 100 --ccw").stdout.starts_with(speeds)
  expect run_tool("reducer.txt --rpm 0").exit_code == 2
}

test "a crossed chain reverses, and a plain one doesn't" {
  input = """
    motor --12------
            :
            x
            :
    idler --30--10--
                :
    wheel ------25--
    """
  stdout = """
    Shaft  Direction         Ratio          Speed
    motor  counterclockwise  1:1            100 rpm
    idler  clockwise         5:2 (2.5:1)    40 rpm
    wheel  clockwise         25:4 (6.25:1)  16 rpm

    Gear                 Connection           Gear                 Shaft spacing (module 1)
    12T on motor [1,9]   is cross-chained to  30T on idler [5,9]   depends on the chain
    10T on idler [5,13]  is chained to        25T on wheel [7,13]  depends on the chain

    """
  expect run_tool("--ccw --rpm 100", input) == sound(stdout)
}

test "a free gear turns at its own speed, and doesn't lock its shaft" {
  stdout = """
    Shaft                      Direction         Ratio         Speed
    motor                      clockwise         1:1           1
    output                     counterclockwise  3:1           1/3
    free 24T on output [6,21]  counterclockwise  1:1           1
    wheel                      counterclockwise  22:5 (4.4:1)  5/22

    Gear                  Connection     Gear                       Shaft spacing (module 1)
    12T on motor [3,13]   meshes with    36T on output [6,13]       24 mm
    24T on motor [3,21]   meshes with    free 24T on output [6,21]  24 mm
    15T on output [6,29]  is chained to  22T on wheel [9,29]        depends on the chain

    """
  expect run_tool("two-speed.txt") == sound(stdout)
}

test "a crossed chain can agree with a mesh" {
  input = """
    motor --12---10--
            |    :
            |    x
    wheel --36---30--

    """
  stdout = """
    Shaft  Direction         Ratio  Speed
    motor  counterclockwise  1:1    5330 rpm
    wheel  clockwise         3:1    5330/3 rpm (about 1776.6667)

    Gear                 Connection           Gear                 Shaft spacing (module 0.8)
    12T on motor [1,9]   meshes with          36T on wheel [4,9]   19.2 mm
    10T on motor [1,14]  is cross-chained to  30T on wheel [4,14]  depends on the chain

    """
  expect run_tool("--ccw --rpm 5330 --module 0.8", input) == sound(stdout)
}

test "joined free gears drive a shaft that's in line with the motor" {
  input = """
    \u{FEFF}Motor ==12==   ==40== wheel
            |        |
    lay   -(36-------8)--

    """
  stdout = """
    Shaft                     Direction         Ratio  Speed
    Motor                     clockwise         1:1    1
    wheel                     clockwise         15:1   1/15
    lay                       not driven
    free 36T+8T on lay [3,9]  counterclockwise  3:1    1/3

    Gear                 Connection   Gear                   Shaft spacing (module 1)
    12T on Motor [1,9]   meshes with  free 36T on lay [3,9]  24 mm
    40T on wheel [1,18]  meshes with  free 8T on lay [3,18]  24 mm

    """
  expect run_tool("-", input) == sound(stdout)
}

test "a chain can pass a shaft, or take in a sprocket on it" {
  input = """
    motor --12---10--
            :    :
    front --:----15--
            :    :
    back  --36--(20)--

    """
  stdout = """
    Shaft                    Direction  Ratio        Speed
    motor                    clockwise  1:1          1
    front                    clockwise  3:2 (1.5:1)  2/3
    back                     clockwise  3:1          1/3
    free 20T on back [5,14]  clockwise  2:1          1/2

    Gear                 Connection     Gear                     Shaft spacing (module 1)
    12T on motor [1,9]   is chained to  36T on back [5,9]        depends on the chain
    10T on motor [1,14]  is chained to  15T on front [3,14]      depends on the chain
    15T on front [3,14]  is chained to  free 20T on back [5,14]  depends on the chain

    """
  expect run_tool("", input) == sound(stdout)
}
