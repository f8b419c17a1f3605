// Why a stroke keeps to its rail. During a ramp, the place where the cup would stop if it braked
// only moves the way that the ramp's goal points. The lemmas are about the rail's high end, and a
// mirror gives the low one.
part of strokes

import ../motor { ramp_area, ramp_distance, toward }

spec fn stops_below(limit: Microns, cup: Motion, acceleration: Acceleration) -> Bool {
  scale = 2 * acceleration * second
  cup.position <= limit
    and scale * cup.position + cup.velocity * cup.velocity.abs() <= scale * limit
}

// Where the cup would stop, from where the ramp began, in the units of `ramp_area`.
spec fn reach(velocity: Velocity, goal: Velocity, time: Int, acceleration: Acceleration) -> Int {
  reached = toward(velocity, goal, acceleration * time)
  ramp_area(velocity, goal, time, acceleration) + reached * reached.abs()
}

proof fn ramp_mirrors(velocity: Velocity, goal: Velocity, time: Int, acceleration: Acceleration) {
  require time >= 0

  claim toward(-velocity, -goal, acceleration * time)
    == -toward(velocity, goal, acceleration * time)
  claim ramp_distance(-velocity, -goal, time, acceleration)
    == -ramp_distance(velocity, goal, time, acceleration)
}

proof fn reach_grows(
  velocity: Velocity,
  goal: Velocity,
  time: Int,
  end: Int,
  acceleration: Acceleration,
) {
  require goal > 0, 0 <= time <= end
  decreases end

  claim reach(velocity, goal, time, acceleration) <= reach(velocity, goal, end, acceleration)

  if time < end {
    reach_grows(velocity, goal, time, end - 1, acceleration)
    reach_grows_each_step(velocity, goal, end - 1, acceleration)
  }
}

proof fn reach_grows_each_step(
  velocity: Velocity,
  goal: Velocity,
  time: Int,
  acceleration: Acceleration,
) {
  require goal > 0, time >= 0

  claim reach(velocity, goal, time, acceleration) <= reach(velocity, goal, time + 1, acceleration)
}

// Rounding never takes a cup past where braking would have, so it can't add up over many strokes.
proof fn retreat_stays_below(
  limit: Microns,
  from: Motion,
  goal: Velocity,
  time: Int,
  acceleration: Acceleration,
) {
  require goal <= 0, time >= 0, stops_below(limit, from, acceleration)

  claim stops_below(limit, from.ramped(goal, time, acceleration), acceleration)

  spec velocity = from.velocity
  spec reached = toward(velocity, goal, acceleration * time)
  spec area = ramp_area(velocity, goal, time, acceleration)
  if velocity <= 0 {
    backward_ramp(velocity, goal, time, acceleration)
  } else {
    prove area <= velocity * velocity - reached * reached
  }
}

proof fn backward_ramp(velocity: Velocity, goal: Velocity, time: Int, acceleration: Acceleration) {
  require time >= 0, velocity <= 0, toward(velocity, goal, acceleration * time) <= 0

  claim ramp_distance(velocity, goal, time, acceleration) <= 0
}

proof fn ramp_stays_below(
  limit: Microns,
  from: Motion,
  goal: Velocity,
  time: Int,
  end: Int,
  acceleration: Acceleration,
) {
  spec (last, scale) = (from.ramped(goal, end, acceleration), 2 * acceleration * second)

  require 0 <= time <= end, stops_below(limit, from, acceleration)
  require goal <= 0
    or scale * last.position + last.velocity * last.velocity.abs() <= scale * (limit - 2)

  claim stops_below(limit, from.ramped(goal, time, acceleration), acceleration)

  if goal <= 0 {
    retreat_stays_below(limit, from, goal, time, acceleration)
  } else if toward(from.velocity, goal, acceleration * time) > 0 {
    reach_grows(from.velocity, goal, time, end, acceleration)
    motor.distance_is_rounded_area(from.velocity, goal, time, acceleration)
    motor.distance_is_rounded_area(from.velocity, goal, end, acceleration)
  }
}

proof fn ramp_keeps_to_rail(
  rail: Rail,
  from: Motion,
  goal: Velocity,
  time: Int,
  end: Int,
  acceleration: Acceleration,
) {
  require 0 <= time <= end, can_stop_on(rail, from, acceleration)
  require goal == 0
    or stops_between(
      rail.low + 2,
      rail.high - 2,
      from.ramped(goal, end, acceleration),
      acceleration,
    )

  claim can_stop_on(rail, from.ramped(goal, time, acceleration), acceleration)

  spec mirrored = Motion { position: -from.position, velocity: -from.velocity }
  ramp_mirrors(from.velocity, goal, time, acceleration)
  ramp_mirrors(from.velocity, goal, end, acceleration)
  ramp_stays_below(rail.high, from, goal, time, end, acceleration)
  ramp_stays_below(-rail.low, mirrored, -goal, time, end, acceleration)
}

// `return_stroke`'s arithmetic, for a cup that arrives moving forward.
proof fn turns_in_time(
  distance: Microns,
  velocity: Velocity,
  peak_squared: Int,
  peak: Velocity,
  cruise_time: Int,
  time: Int,
  acceleration: Acceleration,
) {
  require 0 <= peak <= 20_000_000, peak >= velocity - 1, peak * peak <= peak_squared
  require peak_squared == distance * second * acceleration + velocity * velocity / 2
  require if peak == 0 {
    cruise_time == 0 and peak_squared == 0
  } else {
    cruise_time == (peak_squared - peak * peak) / (peak * acceleration)
  }

  require time == (peak - velocity).abs().ceil_div(acceleration) + cruise_time

  claim time >= 0 and toward(velocity, peak, acceleration * time) == peak

  spec at_turn = Motion { position: 0, velocity }.ramped(peak, time, acceleration)
  claim stops_between(distance - stopping_error, distance + stopping_error, at_turn, acceleration)

  spec change = peak - velocity
  spec late = acceleration * (time - cruise_time) - change.abs()
  spec early = peak_squared - peak * peak - peak * acceleration * cruise_time
  prove cruise_time >= 0 and 0 <= early <= peak * acceleration
  prove 0 <= peak * late <= peak * acceleration <= 20 * second * acceleration

  // The cup would stop on its target, but for the rounding of the two times and of the peak.
  prove reach(velocity, peak, time, acceleration)
    == 2 * peak_squared
      - velocity * velocity
      + 2 * peak * late
      - 2 * early
      + if change < 0 { 4 * peak + 2 } else { 0 }
  motor.distance_is_rounded_area(velocity, peak, time, acceleration)
}

proof fn turns_either_way(
  from: Motion,
  target: Microns,
  forward: Int,
  stroke: Stroke,
  acceleration: Acceleration,
) {
  spec distance = forward * (target - from.position)
  spec start = Motion { position: 0, velocity: forward * from.velocity }

  require forward == 1 or forward == -1
  require stops_between(
    distance - stopping_error,
    distance + stopping_error,
    start.ramped(forward * stroke.cruise, stroke.turn_after, acceleration),
    acceleration,
  )

  spec at_turn = stroke.motion_after(stroke.turn_after, from, acceleration)
  claim stops_between(target - stopping_error, target + stopping_error, at_turn, acceleration)

  prove at_turn == from.ramped(stroke.cruise, stroke.turn_after, acceleration)
  if forward == -1 {
    ramp_mirrors(from.velocity, stroke.cruise, stroke.turn_after, acceleration)
  }
}
