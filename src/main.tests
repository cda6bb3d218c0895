// These tests run the real main on a simulated machine.
import server/scenarios { CommandResult, run_command, write_file }

fn with_tool(scene: fn()) { scenarios.run(main, autostart: false, scene) }

test "--help prints the usage" with scenarios {
  with_tool(() => { expect run_command("--help").stdout.contains("usage") })
}

fn refusal(exit_code: u8, message: Str) -> CommandResult {
  CommandResult { exit_code, stderr: "magic: {message}\n" }
}

test "describe prints a ready-made figure" with scenarios {
  with_tool(() => {
    expect run_command("describe triangle-3").stdout == """
      title Magic Triangle
      numbers 1-6
      around A B C radius 10
      line A a1 B
      line B b1 C
      line C c1 A

      """
    expect run_command("describe star-4") == refusal(2, "a ready-made star has 5 to 16 points")
  })
}

test "totals lists the possible totals, with their counts" with scenarios {
  with_tool(() => {
    expect run_command("totals triangle-4").stdout == """
      9 circles, 3 lines, 6 symmetries
      Total  Answers, not counting turns and reflections
         17  16
         19  32
         20  48
         21  32
         23  16
      No other total is possible.

      """
    expect run_command("totals star-5 --numbers 1-10")
      == CommandResult { stdout: "10 circles, 5 lines, 10 symmetries\nNo total is possible.\n" }
  })
}

test "totals reads a figure and its numbers from a file" with scenarios {
  with_tool(() => {
    write_file("cross", "numbers 0.1-0.5 by 0.1\naround N E S W radius 1\nline N o S\nline E o W")
    expect run_command("totals cross").stdout.contains("\n  0.8  1\n  0.9  1\n    1  1\nNo other")
    expect run_command("totals cross --numbers -2..2").stdout.contains("\n   -1  1\n")

    write_file("bad", "line A")
    expect run_command("totals bad") == refusal(2, "bad: row 1: a line needs at least two circles")
    expect run_command("totals nowhere") == refusal(2, "nowhere: no such file or folder")
  })
}
