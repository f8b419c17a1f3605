// These tests run the real main on a simulated computer.
import server/scenarios { CommandResult, run_command }

fn with_tool(scene: fn()) { scenarios.run(main, autostart: false, scene) }

fn refusal(message: Str) -> CommandResult {
  CommandResult { exit_code: 1, stderr: "juggler: {message}\n" }
}

test "a pattern that lands two balls in one cup is rejected" with scenarios {
  with_tool(() => {
    expect run_command("plan 43")
      == refusal("the balls thrown on beats 1 and 2 both land in the left cup on beat 5")
  })
}

test "the plan for a three-ball cascade" with scenarios {
  expected = """
    Pattern 3: 3 balls, 320 ms a beat, slides of 2000 mm/s and 20 m/s²

    beat  cup    stroke   motor (mm/s)                   ms  then
       1  left   throw 3  908 until 207 ms, then 571    224  kick 3609 mm/s at -120 mm, to a height of 664 mm
                 return   -1940 until 126 ms, then 0    223  wait at -300 mm
       2  right  throw 3  -908 until 207 ms, then -571  224  kick 3609 mm/s at 120 mm, to a height of 664 mm
                 return   1940 until 126 ms, then 0     223  wait at 300 mm

    Positions are from the machine's middle, and to the right is positive.
    With perfect throws, 10 m/s² would be enough. Catching bad ones takes more.

    """
  with_tool(() => {
    expect run_command("plan 3") == CommandResult { stdout: expected }
  })
}

test "motors that are too weak are refused, with what it would take" with scenarios {
  with_tool(() => {
    expect run_command("plan 441") == refusal("the throw on beat 3 needs --speed 4375")
    expect run_command("plan 3 --accel 9") == refusal(
      "the left cup can't finish its throw stroke in time on beat 1. It takes --accel 10"
    )
    expect run_command("plan 3 --accel 10").exit_code == 0
  })
}

test "a machine that can't be built is a usage error" with scenarios {
  with_tool(() => {
    expect run_command("plan 3 {each("--beat 0", "--ball 80", "--carry 260")}").exit_code == 2
  })
}
