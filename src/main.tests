// These tests run the real main on a simulated machine.
import server/scenarios { CommandResult, run_command }

fn with_tool(scene: fn()) { scenarios.run(main, autostart: false, scene) }

test "--help prints the usage" with scenarios {
  with_tool(() => { expect run_command("--help").stdout.contains("usage") })
}

fn refusal(exit_code: u8, message: Str) -> CommandResult {
  CommandResult { exit_code, stderr: "magic: {message}\n" }
}

test "describe prints a ready-made figure" with scenarios {
  with_tool(() => {
    expect run_command("describe triangle-3").stdout == """
      title Magic Triangle
      numbers 1-6
      around A B C radius 10
      line A a1 B
      line B b1 C
      line C c1 A

      """
    expect run_command("describe star-4") == refusal(2, "a ready-made star has 5 to 16 points")
  })
}
