// The juggler command. This is the only module that reads arguments or prints.
import cli
import io
import system
import tasks
import ./choices { Choices }
import ./conditions { Conditions }
import ./length { Length }
import ./machine { Machine }
import ./motor { max_acceleration }
import ./pattern { Pattern, lands_within }
import ./plan { Plan, least_acceleration }
import ./report
import ./score { Outcome }
import ./show { Show }
import ./stage
import ./tray { Refill }
import ./trial { Series, ShowCount }
import ./tuning { Ceiling, Search }
import ./units { millisecond }

// No motor is judged by shows that end before every throw in the pattern is due.
claim before trial.run(plan, series) { lands_within(plan.pattern, series.beats) }
claim before Search.run(search) { lands_within(search.pattern, search.series.beats) }

// Simulates a juggling machine with two sliding cups and a few light beams. A pattern has a digit
// for each beat, which says how many beats that ball stays aloft, as in 3, 441 or 531.
type Command =
  | plan(pattern: Text, Machine)  // print the motor movements for a pattern
  // juggle it, and explain each drop
  | run(pattern: Text, Length, Detail, Refills, Machine, Conditions)
  | watch(pattern: Text, Length, Pace, Refills, Machine, Conditions)  // juggle it in the terminal
  | compare(pattern: Text, Length, Repeats, Machine, Conditions)  // try motors of several strengths
  // find the tempo and stroke that need the weakest motor
  | tune(pattern: Text, Length, Repeats, Choices, Conditions, Room)

data Detail {
  log: Bool,  // list the catches as well as the drops
}

data Pace {
  slow: Slowdown = 1,  // play N times slower than life
}

data Refills {
  refill: Refill? = none,  // roll each dropped ball back to the feeder, which takes this many beats
}

data Repeats {
  shows: ShowCount = 100,  // how many shows each motor gives, with seeds that count up from --seed
}

data Room {
  ceiling: Ceiling = 2500,  // how far above the cups' rims the top of a ball may go
}

type Slowdown = Int where 1 <= it <= 100

Command is cli.Cli
Detail is cli.Cli
Pace is cli.Cli
Refills is cli.Cli { refill as "--refill BEATS" }
Repeats is cli.Cli
Room is cli.Cli { ceiling as "--ceiling MM" }

// Why the machine won't juggle, in words for the user.
data Refusal { message: Text }

fn read_pattern(text: Str) -> Pattern {
  pattern.parse(text) catch e { fail Refusal { message: "{e}" } }
}

fn make_plan(rhythm: Pattern, machine: Machine) -> Plan {
  Plan(rhythm, machine) catch e {
    least = least_acceleration(rhythm, machine) else fail Refusal { message: "{e}" }
    fail Refusal { message: "{e}. It takes --accel {least}" }
  }
}

fn run(plan: Plan, conditions: Conditions, length: Length, detail: Detail, refills: Refills) {
  Console.print(report.show_heading(plan, conditions))
  var show = Show(plan, conditions, length.beats, length.seed, refills.refill), has_listed = false
  show.finish(outcome => {
    if detail.log or outcome is not :caught(_) {
      Console.print(report.outcome_line(outcome, plan))
      has_listed = true
    }
  })

  if has_listed { Console.print("") }
  Console.print(report.summary(show))
}

const frame_ms = 25

// Each frame is drawn over the last, so nothing has to be undone if the user presses Ctrl-C. In a
// pipe or a file, the frames follow one another, with no waiting.
fn watch(plan: Plan, conditions: Conditions, length: Length, pace: Pace, refills: Refills) {
  is_live = Terminal.is_terminal(:output)
  (columns, rows) = match Terminal.size(:output) {
    :ok(width, height) => (min(width - 1, 79), height - 7)
    :unknown => (79, 17)
  }

  Console.print(report.show_heading(plan, conditions))
  var show = Show(plan, conditions, length.beats, length.seed, refills.refill), rewind = ""
  start = Clock.monotonic()
  var frames = 0, listed = List<Outcome>()
  while not show.is_over() {
    frames += 1
    show.run_until(frames * frame_ms * millisecond / pace.slow, outcome => {
      if outcome is not :caught(_) { listed.push(outcome) }
    })

    var lines = stage.draw(show, max(columns, stage.min_columns), max(rows, stage.min_rows))
    lines.push(report.status(show).first_bytes(max(columns, 0)))
    if not is_live {
      Console.print(lines.join("\n"))
      continue
    }

    Console.print(rewind + lines.map(line => "{line}\u{1b}[K").join("\n"))
    rewind = "\u{1b}[{lines.size}F"
    if tasks.sleep(start + Duration.from_ms(frames * frame_ms) - Clock.monotonic()) is not :woke {
      break
    }
  }

  Console.print("")
  for outcome in listed { Console.print(report.outcome_line(outcome, plan)) }
  if not listed.is_empty() { Console.print("") }
  Console.print(report.summary(show))
}

fn refuse_if_too_short(rhythm: Pattern, series: Series) {
  claim fails == not lands_within(rhythm, series.beats)

  least = rhythm.beats_to_land()
  if series.beats < least {
    fail Refusal { message: "it takes --beats {least} for every throw in the pattern to come down" }
  }
}

// The user's own motor is tried too. One that can't follow the plan is left out.
fn compare(rhythm: Pattern, machine: Machine, series: Series) {
  refuse_if_too_short(rhythm, series)

  // If no motor works, the refusal says what stops the strongest.
  least = least_acceleration(rhythm, machine) else max_acceleration
  weakest = make_plan(rhythm, Machine { ..machine, accel: least })
  var motors = trial.ladder(least)
  motors.push_unique(machine.accel)
  motors.sort()

  records = motors.filter_map(accel => {
    plan = Plan(rhythm, Machine { ..machine, accel }) catch _ { return none }
    (accel, trial.run(plan, series))
  })

  Console.print(report.comparison(weakest, series, records))
}

// Returns whether any setting passed.
fn tune(search: Search) -> Bool {
  refuse_if_too_short(search.pattern, search.series)
  findings = search.run()
  Console.print(report.search_text(search, findings.counts))
  winner = findings.winner else {
    Console.print(report.no_winner_line)
    return false
  }

  plan = Plan(search.pattern, winner) catch _ { panic("the winner's motor can follow its plan") }
  Console.print(report.winner_text(plan, search.series.conditions))
  retest = search.series.next()
  Console.print(report.retest_line(retest, trial.run(plan, retest)))
  Console.print(report.watch_line(plan, search.series))
  true
}

fn series_of(length: Length, repeats: Repeats, conditions: Conditions) -> Series {
  Series { conditions, beats: length.beats, first_seed: length.seed, shows: repeats.shows }
}

// Returns the exit code.
fn perform(command: Command) -> u8 {
  match command {
    :plan(text, machine) => Console.print(report.plan_text(make_plan(read_pattern(text), machine)))
    :run(text, length, detail, refills, machine, conditions) =>
      run(make_plan(read_pattern(text), machine), conditions, length, detail, refills)
    :watch(text, length, pace, refills, machine, conditions) =>
      watch(make_plan(read_pattern(text), machine), conditions, length, pace, refills)
    :compare(text, length, repeats, machine, conditions) =>
      compare(read_pattern(text), machine, series_of(length, repeats, conditions))
    :tune(text, length, repeats, choices, conditions, room) => {
      series = series_of(length, repeats, conditions)
      search = Search { pattern: read_pattern(text), choices, ceiling: room.ceiling, series }
      if not tune(search) { return 1 }
    }
  }

  0
}

fn main() -> u8 {
  command = cli.read<Command>("juggler") catch e { return cli.report(e) }
  perform(command) catch e { io.report(1, "juggler: {system.unquoted_line(e.message)}") }
}
