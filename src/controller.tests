import ./motor { Reading }

// A controller on the bench, with made-up signals and encoders that stand still.
type Bench { controller: Controller, plan: Plan }

fn bench(text: Str) -> Bench {
  plan = Plan(pattern.parse(text), Machine {})
  Bench { controller: Controller(plan, Conditions {}), plan }
}

fn at_home(now: Micros) -> Encoders {
  Encoders {
    now,
    left: Reading { position: -300_000, velocity: 0 },
    right: Reading { position: 300_000, velocity: 0 },
  }
}

fn Bench.wake(edit self) -> List<Order> {
  var orders = List<Order>()
  @controller.wake(at_home(@controller.next_alarm()), edit orders)
  orders
}

fn Bench.hear(edit self, signal: Signal, now: Micros) -> List<Order> {
  var orders = List<Order>()
  _ = @controller.hear(signal, at_home(now), edit orders)
  orders
}

// Plays the first beat of a cascade with a perfect throw stroke, and returns the ball's flight.
fn Bench.throw_first_ball(edit self) -> Flight {
  _ = @wake()
  _ = @hear(:cup_loaded(:left), 0)
  flight = @plan.steps[0].flight
  var orders = List<Order>()
  left = flight.release()
  @controller.wake(Encoders { ..at_home(flight.start), left }, edit orders)
  expect orders == [
    :kick(:left, flight.up),
    :slide(:left, strokes.return_stroke(left, -300_000, Machine {}.limits())),
  ]
  flight
}

test "a loaded cup makes the planned throw stroke" {
  var cascade = bench("3")
  expect cascade.wake() == [:feed(:left)]
  expect cascade.hear(:cup_loaded(:left), 0) == [:slide(:left, cascade.plan.steps[0].throw_stroke)]
}

test "a cup that hasn't reported a ball doesn't kick" {
  var cascade = bench("3")
  for _ in 0..20 { expect not cascade.wake().any(order => order is :kick(_, _)) }
}

test "a throw is believed to be perfect until the beams say otherwise" {
  var cascade = bench("3")
  intended = cascade.throw_first_ball()
  expect cascade.controller.track_due(3)?.estimate.flight == intended

  truth = Flight { ..intended, across: intended.across + 30_000 }
  for index, beam in cascade.controller.beams.map(beam => beam) {
    beam.each_crossing(truth, time => {
      if time < 600_000 { _ = cascade.hear(:beam_broken(index, time), 600_000) }
    })
  }

  track = cascade.controller.track_due(3) else panic("the ball is tracked")
  expect track.sightings == 4
  expect (track.estimate.flight.landing_point() - truth.landing_point()).abs() < 3000
}

test "a beam that no ball explains is ignored" {
  var cascade = bench("3")
  intended = cascade.throw_first_ball()
  expect cascade.hear(:beam_broken(0, 400_000), 402_000).is_empty()
  expect cascade.controller.track_due(3)?.estimate.flight == intended
}

test "a ball that never comes is forgotten after its beat" {
  var cascade = bench("3")
  _ = cascade.throw_first_ball()
  for _ in 0..5 { _ = cascade.wake() }
  expect cascade.controller.track_due(3) is not none
  _ = cascade.wake()
  expect cascade.controller.track_due(3) is none
}
