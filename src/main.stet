// The juggler command. This is the only module that reads arguments or prints.
import cli
import io
import system
import tasks
import ./conditions { Conditions }
import ./machine { Machine }
import ./pattern
import ./plan { Plan, least_acceleration }
import ./report
import ./show { BeatCount, Show }
import ./stage
import ./units { millisecond }

// Simulates a juggling machine with two sliding cups and a few light beams. A pattern has a digit
// for each beat, which says how many beats that ball stays aloft, as in 3, 441 or 531.
type Command =
  | plan(pattern: Text, Machine)  // print the motor movements for a pattern
  | run(pattern: Text, Length, Detail, Machine, Conditions)  // juggle it, and explain each drop
  | watch(pattern: Text, Length, Pace, Machine, Conditions)  // juggle it in the terminal

data Length {
  beats: BeatCount = 200,  // how many beats to juggle for
  seed: u64 = 1,           // chooses the errors
}

data Detail {
  log: Bool,  // list the catches as well as the drops
}

data Pace {
  slow: Slowdown = 1,  // play N times slower than life
}

type Slowdown = Int where 1 <= it <= 100

Command is cli.Cli
Length is cli.Cli
Detail is cli.Cli
Pace is cli.Cli

// Why the machine won't juggle, in words for the user.
data Refusal { message: Text }

fn make_plan(text: Str, machine: Machine) -> Plan {
  rhythm = pattern.parse(text) catch e { fail Refusal { message: "{e}" } }
  Plan(rhythm, machine) catch e {
    least = least_acceleration(rhythm, machine) else fail Refusal { message: "{e}" }
    fail Refusal { message: "{e}. It takes --accel {least}" }
  }
}

fn run(plan: Plan, conditions: Conditions, length: Length, detail: Detail) {
  Console.print(report.setting(plan, conditions))
  var show = Show(plan, conditions, length.beats, length.seed), has_listed = false
  show.finish(outcome => {
    if detail.log or outcome is :dropped(_) {
      Console.print(report.outcome_line(outcome, plan))
      has_listed = true
    }
  })

  if has_listed { Console.print("") }
  Console.print(report.summary(show))
}

const frame_ms = 25

// Each frame is drawn over the last, so nothing has to be undone if the user presses Ctrl-C. In a
// pipe or a file, the frames follow one another, with no waiting.
fn watch(plan: Plan, conditions: Conditions, length: Length, pace: Pace) {
  is_live = Terminal.is_terminal(:output)
  (columns, rows) = match Terminal.size(:output) {
    :ok(width, height) => (min(width - 1, 79), height - 7)
    :unknown => (79, 17)
  }

  Console.print(report.setting(plan, conditions))
  var show = Show(plan, conditions, length.beats, length.seed), rewind = ""
  start = Clock.monotonic()
  var frames = 0
  while not show.is_over() {
    frames += 1
    show.run_until(frames * frame_ms * millisecond / pace.slow, _ => {})
    var lines = stage.draw(show, max(columns, stage.min_columns), max(rows, stage.min_rows))
    lines.push(report.status(show).first_bytes(max(columns, 0)))
    if not is_live {
      Console.print(lines.join("\n"))
      continue
    }

    Console.print(rewind + lines.map(line => "{line}\u{1b}[K").join("\n"))
    rewind = "\u{1b}[{lines.size}F"
    if tasks.sleep(start + Duration.from_ms(frames * frame_ms) - Clock.monotonic()) is not :woke {
      break
    }
  }

  Console.print("")
  for drop in show.score.drops { Console.print(report.outcome_line(:dropped(drop), plan)) }
  if not show.score.drops.is_empty() { Console.print("") }
  Console.print(report.summary(show))
}

fn perform(command: Command) {
  match command {
    :plan(text, machine) => Console.print(report.plan_text(make_plan(text, machine)))
    :run(text, length, detail, machine, conditions) =>
      run(make_plan(text, machine), conditions, length, detail)
    :watch(text, length, pace, machine, conditions) =>
      watch(make_plan(text, machine), conditions, length, pace)
  }
}

fn main() -> u8 {
  command = cli.read<Command>("juggler") catch e { return cli.report(e) }
  perform(command) catch e {
    return io.report(1, "juggler: {system.unquoted_line(e.message)}")
  }

  0
}
