import ./drawn
import ./pattern
import ./setups { Setup }

test "headroom covers the top of the ball, on the worst kick of the highest throw" {
  // A 3 peaks at 664.03 mm, and 1.2 times its kick goes 1.44 times as high.
  cascade = pattern.parse("3")
  expect headroom(cascade, Machine {}, Conditions { throw_error: 0 }) == 685
  expect headroom(cascade, Machine { ball: 1 }, Conditions { throw_error: 0 }) == 665
  expect headroom(cascade, Machine {}, Conditions { throw_error: 20 }) == 977

  // A 5 peaks at 2,320.96 mm.
  mixed = pattern.parse(each("531", "315", "153"))
  expect headroom(mixed, Machine {}, Conditions { throw_error: 0 }) == 2341
}

test "less than a micrometer is still rounded up" {
  // The ball's middle gets just past 3,526 mm.
  machine = Machine { beat: 640, dwell: 35 }
  expect headroom(pattern.parse("3"), machine, Conditions { throw_error: 0 }) == 3547
}

test "on any machine, no ball needs more than the headroom" (seed: u64) {
  setup = drawn.setup(seed)
  Setup { plan, conditions, beats, .. } = setup
  limit = headroom(plan.pattern, plan.machine, conditions) * millimeter
  var show = setup.show()
  for beat in 0..beats {
    show.run_until(plan.machine.throw_time(beat), _ => {})
    for airborne in show.world.balls.flying {
      expect airborne.flight.peak() + plan.machine.ball * millimeter / 2 <= limit
    }
  }
}

test "on any machine, the hardest kick is the hardest in the plan" (seed: u64) {
  plan = drawn.setup(seed).plan
  expect hardest_kick(plan.pattern, plan.machine) == plan.steps.map(step => step.flight.up).max()
}
