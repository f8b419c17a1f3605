const limits = Limits { speed: 2_000_000, acceleration: 20 }

test "a stroke, worked by hand" {
  // It takes 50 ms and 25 mm to reach 1 m/s, and the same to stop.
  var slide = Slide(limits, 0)
  slide.follow(Stroke { cruise: 1_000_000, turn_after: 150_000, finish: 0 }, 1000)
  expect slide.reading_at(51_000) == Reading { position: 25_000, velocity: 1_000_000 }
  expect slide.reading_at(151_000) == Reading { position: 125_000, velocity: 1_000_000 }
  expect slide.reading_at(151_000).stopping_point(20) == 150_000
  expect slide.reading_at(9_000_000) == Reading { position: 150_000, velocity: 0 }
}

type Speed = Int where -3000 <= it <= 3000  // In mm/s, and sometimes over the limit.

test "matches a motor that's stepped every microsecond" (orders: [(Speed, u8, Speed, u8); 3]) {
  var slide = Slide(limits, 0), now = 0, velocity = 0, doubled_distance = 0
  for (cruise, turn_ms, finish, length_ms) in orders {
    turn_after = Int(turn_ms) * 1000
    slide.follow(Stroke { cruise: cruise * 1000, turn_after, finish: finish * 1000 }, now)
    for elapsed in 0..Int(length_ms) * 1000 {
      goal = (if elapsed < turn_after { cruise } else { finish }).clamp(-2000, 2000) * 1000
      doubled_distance += velocity
      velocity += (goal - velocity).clamp(-20, 20)
      doubled_distance += velocity
      now += 1
    }

    expect slide.reading_at(now).velocity == velocity
    expect (slide.reading_at(now).position - doubled_distance / 2_000_000).abs() <= 6
  }
}
