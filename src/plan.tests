const strong = Machine { beat: 400, dwell: 40, speed: 4000, accel: 60, kick: 12_000 }

// It's none if the machine can't follow the plan.
pub fn plan_for(rhythm: Pattern, machine: Machine) -> Plan? {
  Plan(rhythm, machine) catch _ { return none }
}

fn obstacle(text: Str, machine: Machine) -> Obstacle? {
  rhythm = pattern.parse(text)
  _ = Plan(rhythm, machine) catch e { return e.obstacle }
  none
}

test "each throw lands on its beat, in that beat's cup" {
  plan = Plan(pattern.parse("531"), strong)
  expect plan.steps.size == 6
  for at, (beats, place) in [(5, 1), (4, -1), (3, 1), (8, -1), (7, 1), (6, -1)] {
    step = plan.steps[at]
    expect (step.flight.landing_time() - beats * 400_000).abs() <= 1
    expect (step.flight.landing_point() - place * 300_000).abs() <= 10
  }
}

test "a beat with no ball has no step" {
  expect Plan(pattern.parse("330"), Machine {}).steps.map(step => step.beat) == [0, 1, 3, 4]
}

test "each way that the motors can fall short" {
  expect obstacle("3", Machine {}) is none
  expect obstacle("7", Machine {}) is some(:weak_kick(_))
  expect obstacle("3", Machine { speed: 500 }) is some(:slow_slide(_))
  expect obstacle("3", Machine { accel: 5 }) == :late_throw
  expect obstacle("1", Machine { beat: 600, speed: 3000, accel: 15 }) == :off_the_rail
  expect obstacle("3", Machine { dwell: 90, carry: 40, accel: 6 }) == :late_return
}

test "a plan never asks for more than the motors' top speeds" {
  // A cascade's throw leaves at 3,608.8 mm/s upward, and 570.7 mm/s across.
  expect obstacle("3", Machine { kick: 3608 }) is some(:weak_kick(_))
  expect obstacle("3", Machine { kick: 3609 }) is none
  expect obstacle("3", Machine { speed: 570 }) is some(:slow_slide(_))
  expect obstacle("3", Machine { speed: 571 }) is not some(:slow_slide(_))
}

table Sample | text: Str {
  cascade    | "3"
  fountain   | "4"
  mixed      | "441"
  with_rests | "40"
}

test "the least acceleration is the first that works" (sample: Sample, machine: Machine) {
  works =
    List.filled_by(500, i => obstacle(sample.text, Machine { ..machine, accel: i + 1 }) is none)
  expect least_acceleration(pattern.parse(sample.text), machine) == works.find(true).map(i => i + 1)
}

test "the nearest miss is the one that watching every millisecond finds" {
  rhythm = pattern.parse(each("3", "4", "5", "423", "531", "55500"))
  flights = List
    .filled_by(20, beat => beat)
    .filter(beat => rhythm.throw_on(beat) > 0)
    .map(beat => intended_flight(rhythm, strong, beat))
  var least = Int.max_value()
  for time in 0..8_000_000 by 1000 {
    aloft = flights
      .filter(flight => flight.start <= time <= flight.landing_time())
      .map(flight => flight.position_at(time))
    for at, one in aloft {
      for other in aloft[..at] {
        least = min(least, ((one.x - other.x).pow(2) + (one.y - other.y).pow(2)).isqrt())
      }
    }
  }

  nearest = Plan(rhythm, strong).nearest_miss() else panic("the balls pass each other")
  expect nearest.distance <= least <= nearest.distance + 2000
}

test "one ball has nothing to hit" {
  expect Plan(pattern.parse("300"), strong).nearest_miss() is none
}
