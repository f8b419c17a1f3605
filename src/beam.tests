type Height = Int where 20 <= it <= 2000
type Speed = Int where -2000 <= it <= 2000
type Kick = Int where 0 <= it <= 8000

test "a level beam is crossed on the way up and on the way down" {
  // The ball peaks at 1,226 mm after 500 ms, and falls 306 mm in 250 ms.
  var times = List<Micros>()
  Beam(919_373, 919_373, 400_000)
    .each_crossing(flight.between(0, 0, second), time => times.push(time))
  expect times.map(time => units.ms(time)) == ["250", "750"]
}

test "finds the crossings that watching every millisecond does" (
  left: Height,
  right: Height,
  across: Speed,
  up: Kick,
) {
  beam = Beam(left * 1000, right * 1000, 400_000)
  flight = Flight { start: 5000, from: -100_000, across: across * 1000, up: up * 1000 }
  var crossings = List<Micros>()
  beam.each_crossing(flight, time => crossings.push(time))
  for time in crossings {
    expect beam.clearance(flight.position_at(time)).abs() <= 20
    expect flight.position_at(time).x.abs() <= 400_000
  }

  for time in flight.start..flight.landing_time() - 1000 by 1000 {
    (before, after) = (flight.position_at(time), flight.position_at(time + 1000))
    is_between_posts = before.x.abs() < 400_000 and after.x.abs() < 400_000
    if is_between_posts and beam.clearance(before) * beam.clearance(after) < 0 {
      expect crossings.any(crossing => time - 5 <= crossing <= time + 1005)
    }
  }
}
