// Each mesh's spacing, and meshes that need different ones.
import server/scenarios
import /src/main { refusal, run_tool, unsound }

with scenarios

test "the tooth size is a module or a diametral pitch" {
  metric = run_tool("reducer.txt --module 0.8").stdout
  expect metric.contains("(module 0.8)\n") and metric.ends_with("  21.6 mm\n")
  diametral = run_tool("reducer.txt --dp 24").stdout
  expect diametral.contains("(24 DP)\n") and diametral.ends_with("  1.125 in\n")
  expect run_tool("reducer.txt --dp 24 --module 1")
    == refusal("give --module or --dp, and not both (see --help)")
}

test "shafts in line need the same spacing, and exit with 1 if they can't have it" {
  input = """
    motor --12--   --41-- wheel
            |        |
    lay   -(36-------8)--
    """
  stdout = """
    Shaft                     Direction         Ratio             Speed
    motor                     clockwise         1:1               1
    wheel                     clockwise         123:8 (15.375:1)  8/123
    lay                       not driven
    free 36T+8T on lay [3,9]  counterclockwise  3:1               1/3

    Gear                 Connection   Gear                   Shaft spacing (module 1)
    12T on motor [1,9]   meshes with  free 36T on lay [3,9]  24 mm
    41T on wheel [1,18]  meshes with  free 8T on lay [3,18]  24.5 mm

    DOESN'T FIT: two meshes need different spacings between the same two lines.
      24 mm, where 12T on motor [1,9] meshes with free 36T on lay [3,9]
      24.5 mm, where 41T on wheel [1,18] meshes with free 8T on lay [3,18]

    """
  expect run_tool("", input) == unsound(stdout)
  expect run_tool("", input.replace("41", "40")).exit_code == 0
}

test "one line is one axis, even for gearboxes that aren't connected" {
  input = """
    motor --12--   a --10--
            |          |
    wheel --36--   b --20--
    """
  outcome = run_tool("", input)
  expect outcome.exit_code == 1 and outcome.stdout.contains("DOESN'T FIT")
}
