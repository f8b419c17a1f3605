// The controller knew where this ball would land, and the right cup stopped 30 mm short.
const near_miss = Miss {
  due: 5,
  landing_point: 300_000,
  aimed_at: 250_000,
  cup_position: 270_000,
  is_cup_full: false,
  cup_beat: 5,
  belief: Belief { landing_point: 302_000, sightings: 4 },
  is_mixed_up: false,
}

fn cause(miss: Miss) -> Cause { diagnose(miss, Machine { width: 500 }) }

test "the motor is blamed only if the prediction was good enough to catch with" {
  expect cause(near_miss) == :slow_motor
  expect cause(Miss { ..near_miss, is_mixed_up: true }) == :slow_motor

  wrong = Miss { ..near_miss, belief: Belief { landing_point: 270_000, sightings: 2 } }
  expect cause(wrong) == :misjudged
  expect cause(Miss { ..wrong, is_mixed_up: true }) == :mixed_up
  expect cause(Miss { ..wrong, belief: Belief { landing_point: 250_000, sightings: 0 } }) == :unseen
}

test "a ball beyond the rail is blamed on the stroke if that was off, and otherwise on the kick" {
  wide = Miss { ..near_miss, landing_point: each(400_000, 10_000, -250_000) }
  expect cause(wide) == :out_of_reach
  expect cause(Miss { ..wide, aimed_at: 300_000 }) == :rushed_throw
}

test "a cup that was busy" {
  expect cause(Miss { ..near_miss, cup_beat: 3 }) == :too_early
  expect cause(Miss { ..near_miss, cup_beat: 7, belief: none }) == :too_late
  expect cause(Miss { ..near_miss, is_cup_full: true, belief: none }) == :cup_full
}
