// Drawings that are refused. Those that come close, and are read, are in drawings.tests.
import server/scenarios
import /src/main { expect_refusal, refusal, run_tool }

with scenarios

test "input that can't be used exits with 2" {
  expect run_tool("x") == refusal("\"x\": no such file or folder")
  expect run_tool("", "a ---") == refusal("no shaft is named motor, so nothing drives the gearbox")
  expect run_tool("", "\nmotor --0--")
    == refusal("line 2, column 9: a gear needs at least one tooth\n  motor --0--\n          ^")
}

test "a comment that may hide a mesh is pointed out" {
  beside_a_bar = """
    motor --12--------24--
            | # low   | # high
    wheel --36--------24--
    """
  on_lines_of_its_own = """
    motor --12--------24--
            |         |
    # both
    # speeds
            |         |
    wheel --36--------24--
    """
  message = "this comment may hide a mesh, so move the comment or leave a blank line"
  expect_refusal(beside_a_bar, "line 2, column 11: {message}")
  expect_refusal(on_lines_of_its_own, "line 3, column 1: {message}")
}

test "a comment that would swallow lines that end in carriage returns is refused" {
  input = "motor --12-- # input\r        |\rwheel --36--\r"
  message = "a carriage return alone doesn't end a comment, so save with LF or CR LF line ends"
  expect_refusal(input, "line 1, column 21: {message}")
}

test "bars that miss each other by two columns are pointed out" {
  input = """
    motor --12---120--
            |    |
            |      |
    wheel --36---120--
    """
  message = "this bar just misses another gear, so line them up or move them apart"
  expect_refusal(input, "line 2, column 14: {message}")
}

test "a run of gears whose counts share no column is refused" {
  one_idler = """
    motor --60--
             |
    idler ---20-
              |
    wheel ----60--
    """
  two_idlers = """
    motor --12-----
             |
    a     ---24----
             |
    b     ---24----
              |
    wheel ----36---
    """
  message =
    "these gears lie in one plane, so line them up or draw a wide gear as two gears on one shaft"
  expect_refusal(one_idler, "line 5, column 11: {message}", each("", "--clearances", "--slack 9"))
  expect_refusal(two_idlers, "line 7, column 11: {message}")
}

test "a name that's written right to left is refused" {
  name = "\u{5D2}\u{5DC}\u{5D2}\u{5DC}\u{5EA}"
  input = "motor --12--\n        |\n{name} --36--48------20--\n"
  message = "writing that runs right to left would move the columns, so use another name"
  expect_refusal(input, "line 3, column 1: {message}")
}

test "a missing motor is shown before a run that strays" {
  input = """
    rotor --60--
             |
    idler ---20-
              |
    wheel ----60--

    """
  expect_refusal(input, "no shaft is named motor, so nothing drives the gearbox")
}

test "a mistake in the drawing is shown before too much slack" {
  input = """
    motor --12-----
            |   |
    wheel --36-----

    """
  message = "this bar runs into a shaft, where there's no tooth count"
  expect_refusal(input, "line 2, column 13: {message}", "--slack 9")
}
