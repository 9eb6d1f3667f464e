// Options, files, standard input and output, and the help.
import server/scenarios { run_command, start_command, write_file }
import /src/main { one_mesh, refusal, run_tool, sound, with_tool }

with scenarios

test "standard input, with a byte-order mark and a shaft that isn't driven" {
  stdout = """
    Shaft  Direction   Ratio  Speed
    motor  clockwise   1:1    1
    spare  not driven

    """
  expect run_tool(each("", "-"), "\u{FEFF}motor ---\nspare ---") == sound(stdout)
}

test "a file that isn't UTF-8 exits with 2" {
  with_tool(() => {
    write_file("binary", [u8(0xFF)])
    expect run_command("binary") == refusal("the drawing isn't UTF-8 text")
  })
}

test "a shaft's diameter and a slack are numbers above 0" {
  outcome = run_tool("{each("--shaft", "--slack")} {each("0", "-1", "x")}", one_mesh)
  expect outcome.exit_code == 2 and outcome.stdout == "" and outcome.stderr.contains("above 0")
}

test "--module and --dp can't both be given" {
  expect run_tool("--module 1 --dp 24", one_mesh)
    == refusal("give --module or --dp, and not both (see --help)")
}

test "the help goes to standard output" {
  outcome = run_tool(each("--help", "-h"))
  expect outcome.exit_code == 0 and outcome.stderr == ""
  expect outcome.stdout.starts_with("usage: gearbox [options] [FILE]\nWorks out speeds")
  expect outcome.stdout.contains("--slack N")
  expect outcome.stdout.ends_with("that don't mesh\n  -h, --help\n")
}

test "a reader that goes away ends the tool with 141" {
  with_tool(() => {
    process = start_command(each("reducer.txt", "--help"))
    process.close_output()
    expect process.wait_for_exit(1m) == 141
  })
}
