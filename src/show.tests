import ./balls { Tally }
import ./machine { Machine }

const perfect = Conditions { throw_error: 0, jitter: 0, miss: 0 }
const strong = Machine { dwell: 40, speed: 4000, accel: 80, kick: 14_000 }

fn start(text: Str, machine: Machine, conditions: Conditions, seed: u64 = 1) -> Show {
  Show(Plan(pattern.parse(text), machine), conditions, 200, seed)
}

fn perform(text: Str, machine: Machine, conditions: Conditions, seed: u64 = 1) -> Score {
  var show = start(text, machine, conditions, seed)
  show.finish(_ => {})
  show.score
}

test "with no errors, every ball lands in the middle of its cup, on its beat" {
  text = each("1", "2", "3", "4", "5", "7", "40", "51", "441", "531", "330", "55500", "97531")
  var show = start(text, strong, perfect)
  show.finish(outcome => {
    :caught(caught) = outcome else panic("a ball was dropped")
    thrown_on = caught.airborne.thrown_on
    due = thrown_on + (text.bytes[thrown_on % text.size] - '0')
    expect (caught.time - due * 320_000).abs() <= 1
    expect caught.cup == if due % 2 == 0 { :left } else { :right }
    expect caught.off_center <= 500 and caught.off_plan <= 500
  })

  expect show.score.throws
    == List.filled_by(200, beat => text.bytes[beat % text.size]).count(digit => digit != '0')
  expect show.score.catches == show.score.throws - show.world.balls.tally().flying
}

test "the beams save a cascade that's lost without them" {
  seed = u64(each(1..6))
  sighted = perform("3", Machine {}, Conditions { throw_error: 2 }, seed)
  expect sighted.catches == 197 and sighted.drops.is_empty() and sighted.saves > 40

  blind = perform("3", Machine {}, Conditions { throw_error: 2, blind: true }, seed)
  expect blind.saves == 0
  expect blind.drops.map(drop => drop.cause) == [:unseen, :unseen, :unseen]
}

test "a blind cup drops a ball just when it lands outside the mouth" (seed: u64) {
  var show = start("3", Machine {}, Conditions { blind: true }, seed)
  show.finish(outcome => match outcome {
    :caught(caught) =>
      expect (caught.airborne.flight.landing_point().abs() - 300_000).abs() <= 20_010
    :dropped(drop) => expect (drop.airborne.flight.landing_point().abs() - 300_000).abs() > 19_990
  })
}

// If the controller had any other way to learn of a throw's error, the cups would give it away.
test "until a sensor reports, the cups move the same whatever the errors are" (
  one: u64,
  other: u64,
) {
  conditions =
    each(Conditions { throw_error: 3, miss: 100 }, Conditions { throw_error: 3, delay: 1000 })
  var first = start("3", Machine {}, conditions, one)
  var second = start("3", Machine {}, conditions, other)

  // The first ball is due at 960 ms, and can be 22 ms early.
  for time in 0..930_000 by 10_000 {
    first.run_until(time, _ => {})
    second.run_until(time, _ => {})
    expect first.world.encoders(time) == second.world.encoders(time)
  }
}

test "a show stops when its last ball is dropped" {
  var show = start("3", Machine {}, Conditions { throw_error: 20, blind: true })
  show.finish(_ => {})
  expect show.is_over() and show.now == show.score.drops[2].time
  expect show.world.balls.tally() == Tally { held: 0, flying: 0, dropped: 3 }
}
