// These tests run the real main on a simulated computer.
import server/scenarios { CommandResult, run_command }

fn with_tool(scene: fn()) { scenarios.run(main, autostart: false, scene) }

fn refusal(message: Str) -> CommandResult {
  CommandResult { exit_code: 1, stderr: "juggler: {message}\n" }
}

test "a pattern that lands two balls in one cup is rejected" with scenarios {
  with_tool(() => {
    expect run_command("plan 43")
      == refusal("the balls thrown on beats 1 and 2 both land in the left cup on beat 5")
    expect run_command("plan 441") == CommandResult { stdout: "Pattern 441: 3 balls\n" }
  })
}
