// Helpers that run the real main on a simulated computer, for the tests in src/command_*.tests,
// which are by subject. The tests here are of the Watch line, and need main's own types.
import server/scenarios { CommandResult, run_command }
import ./drawn
import ./setups { Setup }

with scenarios

pub fn with_tool(scene: fn()) { scenarios.run(main, autostart: false, scene) }

// Runs one command to its end.
pub fn juggler(arguments: Str) -> CommandResult {
  var result = CommandResult {}
  with_tool(() => { result = run_command(arguments) })
  result
}

// How a command ends if it succeeds, and prints just this.
pub fn printed(output: Str) -> CommandResult { CommandResult { stdout: output } }

pub fn refusal(message: Str) -> CommandResult {
  CommandResult { exit_code: 1, stderr: "juggler: {message}\n" }
}

pub fn option_names(help: Str) -> List<Text> {
  help.lines().filter_map(
    line => line.words().first_where(word => word.starts_with("--")).map(word => "{word}")
  )
}

test "on any machine, the Watch line reads back as the very same show" (seed: u64, is_blind: Bool) {
  Setup { plan, conditions: seeing, beats, .. } = drawn.setup(seed)
  conditions = if is_blind { Conditions { ..seeing, beam: [], blind: true } } else { seeing }
  series = Series { conditions, beats, first_seed: seed, shows: 1 }
  line = report.watch_arguments(plan, series)
  expect cli.parse<Command>("juggler", line.words().list()) == :watch(
    "{plan.pattern}",
    Length { beats, seed },
    Pace {},
    Refills {},
    plan.machine,
    conditions,
  )
}

test "the Watch line has its options in the order of watch's help" {
  machine = Machine { speed: 2001, kick: 8001, width: 601, cup: 81, ball: 41 }
  beam = [conditions.BeamEnds { left: 20, right: 20 }]
  unusual = Conditions { throw_error: 0, jitter: 0, miss: 0, delay: 0 }
  (conditions, unused) = each(
    (Conditions { ..unusual, beam }, "--blind"),
    (Conditions { ..unusual, blind: true }, "--beam"),
  )
  series = Series { conditions, beats: 9, first_seed: 9, shows: 1 }
  line = report.watch_arguments(Plan(pattern.parse("3"), machine), series)
  given = line.words().filter(word => word.starts_with("--")).map(word => "{word}")
  expect given[4..] == option_names(juggler("watch --help").stdout).filter(
    name => not given[..4].has(name)
      and name != unused
      and name is not "--slow" | "--refill" | "--help"
  )
}
