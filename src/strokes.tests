type Place = Int where -2000 <= it <= 2000  // In millimeters.
type Percent = Int where -100 <= it <= 100
type Milliseconds = Int where 0 <= it <= 4000

fn reading(place: Place, share: Percent, limits: Limits) -> Reading {
  Reading { position: place * 1000, velocity: limits.speed * share / 100 }
}

test "a return stroke from rest, worked by hand" {
  rest = Reading { position: 0, velocity: 0 }
  quick = Limits { speed: 2_000_000, acceleration: 20 }
  expect return_stroke(rest, 50_000, quick)
    == Stroke { cruise: 1_000_000, turn_after: 50_000, finish: 0 }

  slow = Limits { speed: 1_000_000, acceleration: 20 }
  expect duration(return_stroke(rest, -150_000, slow), slow) == 200_000
}

test "a return stroke stops on its target" (
  limits: Limits,
  place: Place,
  share: Percent,
  target: Place,
) {
  from = reading(place, share, limits)
  stroke = return_stroke(from, target * 1000, limits)
  end = stroke.reading_after(duration(stroke, limits), from, limits.acceleration)
  expect stroke.cruise.abs() <= limits.speed
  expect end.velocity == 0

  // The turn is timed to the microsecond, in which the fastest cup covers 20 micrometers.
  expect (end.position - target * 1000).abs() <= 100
}

test "a throw stroke reaches any release that some stroke can" (
  limits: Limits,
  shares: [Percent; 3],
  turn_ms: Milliseconds,
  time_ms: Milliseconds,
) {
  from = reading(0, shares[0], limits)
  time = time_ms * 1000
  example = Stroke {
    cruise: limits.speed * shares[1] / 100,
    turn_after: turn_ms * 1000,
    finish: limits.speed * shares[2] / 100,
  }

  release = example.reading_after(time, from, limits.acceleration)
  stroke = throw_stroke(from, release, time, limits)
  end = stroke.reading_after(time, from, limits.acceleration)
  expect stroke.cruise.abs() <= limits.speed
  expect (end.velocity - release.velocity).abs() <= limits.acceleration
  expect (end.position - release.position).abs() <= 100
}

test "a throw stroke that can't get there goes as far as it can" {
  limits = Limits { speed: 2_000_000, acceleration: 20 }
  rest = Reading { position: 0, velocity: 0 }
  stroke = throw_stroke(rest, Reading { position: 900_000, velocity: 0 }, 100_000, limits)
  expect stroke.reading_after(100_000, rest, 20) == Reading { position: 50_000, velocity: 0 }
}

test "a cup that's barely creeping is still stopped" {
  limits = Limits { speed: 10, acceleration: 2 }
  from = Reading { position: 0, velocity: 1 }
  stroke = return_stroke(from, 0, limits)
  expect stroke.reading_after(duration(stroke, limits), from, 2).velocity == 0
}
