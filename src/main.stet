// The juggler command. This is the only module that reads arguments or prints.
import cli
import io
import system
import ./pattern

// Simulates a juggling machine with two sliding cups and a few light beams.
type Command =
  | plan(pattern: Text)  // check a pattern, such as 3 or 441

Command is cli.Cli

fn perform(command: Command) {
  match command {
    :plan(text) => {
      rhythm = pattern.parse(text)
      Console.print("Pattern {rhythm}: {rhythm.ball_count().with_noun("ball")}")
    }
  }
}

fn main() -> u8 {
  command = cli.read<Command>("juggler") catch e { return cli.report(e) }
  perform(command) catch e {
    return io.report(1, "juggler: {system.unquoted_line("{e}")}")
  }

  0
}
