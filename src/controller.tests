import ./conditions { ThrowError }
import ./motor { Reading }

// A controller on the bench, with made-up signals and encoders that stand still.
type Bench { controller: Controller, plan: Plan }

fn bench(text: Str) -> Bench {
  plan = Plan(pattern.parse(text), Machine {})
  Bench { controller: Controller(plan, Conditions {}), plan }
}

fn at_home(now: Micros) -> Encoders {
  Encoders {
    now,
    left: Reading { position: -300_000, velocity: 0 },
    right: Reading { position: 300_000, velocity: 0 },
  }
}

fn Bench.wake(edit self) -> List<Order> {
  var orders = List<Order>()
  @controller.wake(at_home(@controller.next_alarm()), edit orders)
  orders
}

fn Bench.hear(edit self, signal: Signal, now: Micros) -> List<Order> {
  var orders = List<Order>()
  _ = @controller.hear(signal, at_home(now), edit orders)
  orders
}

// Plays the first beat of a cascade with a perfect throw stroke, and returns the ball's flight.
fn Bench.throw_first_ball(edit self) -> Flight {
  _ = @wake()
  _ = @hear(:cup_loaded(:left), 0)
  flight = @plan.steps[0].flight
  var orders = List<Order>()
  left = flight.release()
  @controller.wake(Encoders { ..at_home(flight.start), left }, edit orders)
  expect orders == [
    :kick(:left, flight.up),
    :slide(:left, strokes.return_stroke(left, -300_000, Machine {}.limits()), -300_000),
  ]
  flight
}

test "a loaded cup makes the planned throw stroke" {
  var cascade = bench("3")
  expect cascade.wake() == [:feed(:left)]
  expect cascade.hear(:cup_loaded(:left), 0)
    == [:slide(:left, cascade.plan.steps[0].throw_stroke, none)]
}

test "a cup that hasn't reported a ball doesn't kick" {
  var cascade = bench("3")
  for _ in 0..20 { expect not cascade.wake().any(order => order is :kick(_, _)) }
}

test "a throw is believed to be perfect until the beams say otherwise" {
  var cascade = bench("3")
  intended = cascade.throw_first_ball()
  expect cascade.controller.track_due(3)?.estimate.flight == intended

  truth = Flight { ..intended, across: intended.across + 30_000 }
  for index, beam in cascade.controller.beams.map(beam => beam) {
    beam.each_crossing(truth, time => {
      if time < 600_000 { _ = cascade.hear(:beam_broken(index, time), 600_000) }
    })
  }

  track = cascade.controller.track_due(3) else panic("the ball is tracked")
  expect track.sightings == 4
  expect (track.estimate.flight.landing_point() - truth.landing_point()).abs() < 3000
}

test "a beam that no ball explains is ignored" {
  var cascade = bench("3")
  intended = cascade.throw_first_ball()
  expect cascade.hear(:beam_broken(0, 400_000), 402_000).is_empty()
  expect cascade.controller.track_due(3)?.estimate.flight == intended
}

test "a ball that never comes is forgotten after its beat" {
  var cascade = bench("3")
  _ = cascade.throw_first_ball()
  for _ in 0..5 { _ = cascade.wake() }
  expect cascade.controller.track_due(3) is not none
  _ = cascade.wake()
  expect cascade.controller.track_due(3) is none
}

// Plays a cascade's first three beats with perfect strokes, which leaves three balls in the air.
fn three_balls_aloft(conditions: Conditions) -> Controller {
  plan = Plan(pattern.parse("3"), Machine {})
  var controller = Controller(plan, conditions), orders = List<Order>()
  for beat in 0..3 {
    home = at_home(controller.next_alarm())
    controller.wake(home, edit orders)
    _ = controller.hear(:cup_loaded(cup_on(beat)), home, edit orders)

    (left, right) = (plan.steps[0].flight.release(), plan.steps[1].flight.release())
    controller.wake(Encoders { now: controller.next_alarm(), left, right }, edit orders)
  }

  controller
}

test "a report is used if just one ball could explain it, and otherwise changes nothing" {
  // The worse the kicks can be, the more balls could have broken a beam.
  (throw_error, counts) = each((ThrowError(1), Set.of([0, 1])), (ThrowError(20), Set.of([1, 2, 3])))
  aloft = three_balls_aloft(Conditions { throw_error })
  var suspect_counts = Set<Int>()
  for index, beam in aloft.beams {
    for time in 800_000..1_180_000 by 1000 {
      sighting = Sighting { beam, time, timing_spread: spread(200) }
      suspects = aloft.tracks.filter(track => track.estimate.explains(sighting))
      suspect_counts.add(suspects.size)

      var controller = copy aloft, orders = List<Order>()
      credited = controller.hear(:beam_broken(index, time), at_home(1_180_000), edit orders)
      if suspects is [only] {
        expect credited == only.thrown_on
        expect controller.tracks
            .filter(track => not aloft.tracks.has(track))
            .map(track => (track.thrown_on, track.sightings))
          == [(only.thrown_on, 1)]
      } else {
        expect credited is none and orders.is_empty() and controller == aloft
      }
    }
  }

  expect suspect_counts == counts
}
