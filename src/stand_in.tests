import random

test "a stand-in takes over with the real cup's position and speed, and forgets what came before" {
  var stand_in = StandIn(0)
  stand_in.send(-500_000, 0)
  stand_in.take_over(Reading { position: 75_000, velocity: 1_000_000 }, 100_000)

  // At 500 m/s², it takes 2 ms and 1 mm to stop.
  stand_in.send(76_000, 100_000)
  expect stand_in.position_at(101_000) == 75_750
  expect stand_in.position_at(200_000) == 76_000
}

test "a stand-in waits until it's sent somewhere, and then goes at up to 20 m/s" {
  var stand_in = StandIn(300_000)
  expect stand_in.position_at(200_000) == 300_000

  // It takes 40 ms and 400 mm to reach that speed, and the same to stop.
  stand_in.send(2_300_000, 200_000)
  expect stand_in.position_at(250_000) == 900_000
  expect stand_in.position_at(340_000) == 2_300_000
}

test "however many errands wait, each is run as of the moment that it was given" (seed: u64) {
  var rng = random.new(seed), stand_in = StandIn(0), prompt = Slide(strongest, 0), now = 0
  for _ in 0..3 * max_waiting {
    target = rng.between(-300_000, 300_000)
    stand_in.send(target, now)
    prompt.follow(strokes.return_stroke(prompt.reading_at(now), target, strongest), now)
    now += rng.below(40_000)
    expect stand_in.position_at(now) == prompt.reading_at(now).position
  }
}
