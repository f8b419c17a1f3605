// The controller knew where this ball would land, and the right cup stopped 30 mm short.
const near_miss = Miss {
  due: 5,
  landing_point: 300_000,
  unrushed_landing: 300_000,
  cup_position: 270_000,
  strongest_position: 302_000,
  is_cup_full: false,
  cup_beat: 5,
  belief: Belief { landing_point: 302_000, sightings: 4 },
  is_mixed_up: false,
}

fn cause(miss: Miss) -> Cause { diagnose_miss(miss, Machine { width: 500 }) }

test "the motor is blamed only if the prediction was good enough to catch with" {
  expect cause(near_miss) == :slow_motor
  expect cause(Miss { ..near_miss, is_mixed_up: true }) == :slow_motor

  wrong = Miss { ..near_miss, belief: Belief { landing_point: 270_000, sightings: 2 } }
  expect cause(wrong) == :misjudged
  expect cause(Miss { ..wrong, is_mixed_up: true }) == :mixed_up
  expect cause(Miss { ..wrong, belief: Belief { landing_point: 250_000, sightings: 0 } }) == :unseen
}

test "the prediction was late unless the strongest motor would have had the whole ball over the mouth" {
  expect cause(Miss { ..near_miss, strongest_position: each(280_000, 320_000) }) == :slow_motor
  expect cause(Miss { ..near_miss, strongest_position: each(270_000, 279_999, 320_001) })
    == :late_prediction
}

test "a wrong prediction keeps its cause, wherever the strongest motor would have been" {
  wrong = Miss { ..near_miss, belief: Belief { landing_point: 270_000, sightings: 2 } }
  expect cause(Miss { ..wrong, strongest_position: each(270_000, 300_000) }) == :misjudged
}

test "a ball beyond the rail is blamed on the stroke if that was off, and otherwise on the kick" {
  wide = Miss { ..near_miss, landing_point: each(400_000, 10_000, -250_000) }
  expect cause(Miss { ..wide, unrushed_landing: wide.landing_point }) == :out_of_reach
  expect cause(wide) == :rushed_throw
}

test "a cup that got to its target isn't slow, even if rounding lost the ball" {
  // The ball is just within the cup's radius of the target, and the cup is 2 micrometers short.
  arrived = Miss { ..near_miss, landing_point: 321_999, cup_position: 301_998 }
  expect cause(arrived) == :misjudged
  expect cause(Miss { ..arrived, cup_position: 301_899 }) == :slow_motor

  // The same at the end of the rail, with a perfect prediction.
  expect cause(Miss {
    ..near_miss,
    landing_point: 393_999,
    unrushed_landing: 393_999,
    cup_position: 373_998,
    belief: Belief { landing_point: 393_999, sightings: 4 },
  }) == :out_of_reach
}

test "a cup that was busy" {
  expect cause(Miss { ..near_miss, cup_beat: 3 }) == :too_early
  expect cause(Miss { ..near_miss, cup_beat: 7, belief: none }) == :too_late
  expect cause(Miss { ..near_miss, strongest_position: none, is_cup_full: true, belief: none })
    == :cup_full
}

test "a collision is blamed on the strokes if finishing them would have avoided it" {
  column = flight.between(0, 0, 1_000_000)
  expect diagnose_collision(column, Flight { ..column, start: 400_000, from: 39_990 }, Machine {})
    == :collision
  expect diagnose_collision(column, Flight { ..column, start: 400_000, from: 40_010 }, Machine {})
    == :rushed_throw
}
