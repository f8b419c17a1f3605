// The juggler command. This is the only module that reads arguments or prints.
import cli
import io
import system
import ./conditions { Conditions }
import ./machine { Machine }
import ./pattern
import ./plan { Plan, least_acceleration }
import ./report
import ./show { BeatCount, Show }

// Simulates a juggling machine with two sliding cups and a few light beams. A pattern has a digit
// for each beat, which says how many beats that ball stays aloft, as in 3, 441 or 531.
type Command =
  | plan(pattern: Text, Machine)  // print the motor movements for a pattern
  | run(pattern: Text, Length, Detail, Machine, Conditions)  // juggle it, and explain each drop

data Length {
  beats: BeatCount = 200,  // how many beats to juggle for
  seed: u64 = 1,           // chooses the errors
}

data Detail {
  log: Bool,  // list the catches as well as the drops
}

Command is cli.Cli
Length is cli.Cli
Detail is cli.Cli

// Why the machine won't juggle, in words for the user.
data Refusal { message: Text }

fn make_plan(text: Str, machine: Machine) -> Plan {
  rhythm = pattern.parse(text) catch e { fail Refusal { message: "{e}" } }
  Plan(rhythm, machine) catch e {
    least = least_acceleration(rhythm, machine) else fail Refusal { message: "{e}" }
    fail Refusal { message: "{e}. It takes --accel {least}" }
  }
}

fn run(plan: Plan, conditions: Conditions, length: Length, detail: Detail) {
  Console.print(report.setting(plan, conditions))
  var show = Show(plan, conditions, length.beats, length.seed), has_listed = false
  show.finish(outcome => {
    if detail.log or outcome is :dropped(_) {
      Console.print(report.outcome_line(outcome, plan))
      has_listed = true
    }
  })

  if has_listed { Console.print("") }
  Console.print(report.summary(show))
}

fn perform(command: Command) {
  match command {
    :plan(text, machine) => Console.print(report.plan_text(make_plan(text, machine)))
    :run(text, length, detail, machine, conditions) =>
      run(make_plan(text, machine), conditions, length, detail)
  }
}

fn main() -> u8 {
  command = cli.read<Command>("juggler") catch e { return cli.report(e) }
  perform(command) catch e {
    return io.report(1, "juggler: {system.unquoted_line(e.message)}")
  }

  0
}
