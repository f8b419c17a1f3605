// Why the closed form for a ramp's distance is the sum of its velocities.
part of motor

spec fn ramp_sum(velocity: Velocity, goal: Velocity, time: Int, acceleration: Acceleration) -> Int {
  if time <= 0 { return 0 }
  ramp_sum(velocity, goal, time - 1, acceleration)
    + toward(velocity, goal, acceleration * (time - 1))
    + toward(velocity, goal, acceleration * time)
}

// A ramp's distance before it's rounded, multiplied by `2 * acceleration * second`.
pub spec fn ramp_area(
  velocity: Velocity,
  goal: Velocity,
  time: Int,
  acceleration: Acceleration,
) -> Int {
  reached = toward(velocity, goal, acceleration * time)
  change = reached - velocity
  2 * acceleration * reached * time - change * change.abs()
}

// The sum is exact but for the one microsecond in which the ramp ends.
proof fn area_is_sum(velocity: Velocity, goal: Velocity, time: Int, acceleration: Acceleration) {
  require time >= 0

  spec error = ramp_area(velocity, goal, time, acceleration)
    - acceleration * ramp_sum(velocity, goal, time, acceleration)
  claim if acceleration * time <= (goal - velocity).abs() {
    error == 0
  } else {
    error.abs() <= acceleration * acceleration
  }

  if time > 0 {
    area_is_sum(velocity, goal, time - 1, acceleration)
    spec rest = (goal - velocity).abs() - acceleration * (time - 1)
    if 0 <= rest < acceleration {
      if velocity < goal {
        prove error == rest * (acceleration - rest)
      } else {
        prove error == -rest * (acceleration - rest)
      }

      prove 0 <= rest * (acceleration - rest) <= acceleration * acceleration
    } else if rest < 0 {
      prove error
        == ramp_area(velocity, goal, time - 1, acceleration)
          - acceleration * ramp_sum(velocity, goal, time - 1, acceleration)
    }
  }
}

pub proof fn distance_is_rounded_area(
  velocity: Velocity,
  goal: Velocity,
  time: Int,
  acceleration: Acceleration,
) {
  claim (
    2 * acceleration * second * ramp_distance(velocity, goal, time, acceleration)
      - ramp_area(velocity, goal, time, acceleration)
  ).abs() <= 2 * acceleration * second
}

proof fn ramp_follows_velocity(
  velocity: Velocity,
  goal: Velocity,
  time: Int,
  acceleration: Acceleration,
) {
  require time >= 0

  claim (
    2 * second * ramp_distance(velocity, goal, time, acceleration)
      - ramp_sum(velocity, goal, time, acceleration)
  ).abs() <= 2 * second + max_acceleration

  area_is_sum(velocity, goal, time, acceleration)
  distance_is_rounded_area(velocity, goal, time, acceleration)
}

proof fn sum_splits_at_turn(slide: Slide, now: Micros) {
  require now >= slide.since
  decreases now - slide.since

  spec (start, stroke, acceleration) =
    (slide.start.velocity, slide.stroke, slide.limits.acceleration)
  spec before = min(now - slide.since, stroke.turn_after)
  spec after = max(now - slide.since - stroke.turn_after, 0)
  spec at_turn = toward(start, stroke.cruise, acceleration * before)
  claim velocity_sum(slide, now)
    == ramp_sum(start, stroke.cruise, before, acceleration)
      + ramp_sum(at_turn, stroke.finish, after, acceleration)

  if now > slide.since { sum_splits_at_turn(slide, now - 1) }
}
