// Works out the two kinds of stroke that a cup makes. Both have closed forms, so a stroke can be
// planned again whenever a sensor reports.
part proofs/strokes

import ./machine { Rail }
import ./motor { Acceleration, Limits, Motion, Reading, Stroke }
import ./units { Microns, Velocity, second }

// A stroke is timed to the microsecond, so it can end this many micrometers from its target.
pub const stopping_error = 100

// The quickest stroke that brings a cup to rest at `target`.
pub fn return_stroke(from: Reading, target: Microns, limits: Limits) -> Stroke {
  claim result.finish == 0 and result.cruise.abs() <= limits.speed
  claim if from.velocity.abs() <= limits.speed {
    at_turn = result.motion_after(result.turn_after, from.motion(), limits.acceleration)
    stops_between(target - stopping_error, target + stopping_error, at_turn, limits.acceleration)
  }

  acceleration = limits.acceleration
  braking = from.velocity * from.velocity.abs() / 2
  remaining = (target - from.position) * second * acceleration

  // From here on, forward is the way that the cup has to be moving as it arrives.
  forward = if remaining >= braking { 1 } else { -1 }
  velocity = forward * from.velocity
  peak_squared = forward * remaining + velocity * velocity / 2
  peak = min(peak_squared.isqrt(), limits.speed)
  cruise_time = if peak == 0 { 0 } else { (peak_squared - peak * peak) / (peak * acceleration) }
  turn_after = (peak - velocity).abs().ceil_div(acceleration) + cruise_time
  stroke = Stroke { cruise: forward * peak, turn_after, finish: 0 }
  proof if from.velocity.abs() <= limits.speed {
    prove velocity <= 0 or peak_squared >= velocity * velocity - 1
    prove peak >= velocity - 1
    turns_in_time(
      forward * (target - from.position),
      velocity,
      peak_squared,
      peak,
      cruise_time,
      turn_after,
      acceleration,
    )
    turns_either_way(from.motion(), target, forward, stroke, acceleration)
  }

  stroke
}

// How long a stroke takes to reach its finishing speed, if it reaches its cruising speed first.
pub fn duration(stroke: Stroke, limits: Limits) -> Size {
  stroke.turn_after + (stroke.finish - stroke.cruise).abs().ceil_div(limits.acceleration)
}

// The stroke that passes through `release` when `time` is up. If the motor can't manage that, it
// gets the velocity right first, and then the position as nearly as it can.
pub fn throw_stroke(from: Reading, release: Reading, time: Size, limits: Limits) -> Stroke {
  acceleration = limits.acceleration
  slower = min(from.velocity, release.velocity)
  faster = max(from.velocity, release.velocity)
  spread = faster - slower

  // The change of speed that's left over once the cup has got from one velocity to the other.
  slack = acceleration * time - spread
  if slack <= 0 {
    return Stroke { cruise: release.velocity, turn_after: 0, finish: release.velocity }
  }

  // The distance that's covered grows with the cruising speed: in a straight line between the two
  // velocities, and as a parabola outside them. Distances here are multiplied by the acceleration.
  wanted = (release.position - from.position) * second * acceleration
  at_slower = slower * acceleration * time + spread * spread / 2
  at_faster = at_slower + spread * slack
  ideal = if wanted > at_faster {
    faster + extra_speed(wanted - at_faster, slack)
  } else if wanted < at_slower {
    slower - extra_speed(at_slower - wanted, slack)
  } else {
    slower + (wanted - at_slower) / slack
  }

  cruise = ideal.clamp(-limits.speed, limits.speed)
  last_ramp = (release.velocity - cruise).abs().ceil_div(acceleration)
  Stroke { cruise, turn_after: time - last_ramp, finish: release.velocity }
}

// Solves `extra * (slack - extra) == distance`, or comes as close as it can.
fn extra_speed(distance: Int, slack: Velocity) -> Velocity {
  discriminant = slack * slack - 4 * distance
  if discriminant <= 0 { slack / 2 } else { (slack - discriminant.isqrt()) / 2 }
}

// Whether a cup has finished its throw stroke, apart from rounding.
pub fn is_close(actual: Reading, goal: Reading) -> Bool {
  (actual.position - goal.position).abs() <= stopping_error and actual.velocity == goal.velocity
}

// Whether a cup that can stop on its rail now still can throughout a stroke that lasts for `time`.
// Its stopping point only moves one way before the turn, and one way after, so two tests cover it.
pub fn stays_on(rail: Rail, stroke: Stroke, from: Reading, time: Size, limits: Limits) -> Bool {
  claim if result {
    is_aimed_between(
      rail.low - 1,
      rail.high + 1,
      stroke.within(limits),
      from.motion(),
      time,
      limits.acceleration,
    )
  }

  [stroke.turn_after, time].all(moment => {
    reading = stroke.within(limits).reading_after(moment, from, limits.acceleration)
    rail.has(reading.stopping_point(limits.acceleration))
  })
}

// Whether a cup that braked now would stop between two places.
pub spec fn stops_between(
  low: Microns,
  high: Microns,
  cup: Motion,
  acceleration: Acceleration,
) -> Bool {
  scale = 2 * acceleration * second
  scale * low <= scale * cup.position + cup.velocity * cup.velocity.abs() <= scale * high
}

pub spec fn can_stop_on(rail: Rail, cup: Motion, acceleration: Acceleration) -> Bool {
  rail.low <= cup.position <= rail.high and stops_between(rail.low, rail.high, cup, acceleration)
}

// Whether the cup could stop between two places at the stroke's turn, and either does or still
// could when `time` is up.
pub spec fn is_aimed_between(
  low: Microns,
  high: Microns,
  stroke: Stroke,
  from: Motion,
  time: Int,
  acceleration: Acceleration,
) -> Bool {
  at_turn = stroke.motion_after(stroke.turn_after, from, acceleration)
  at_end = stroke.motion_after(time, from, acceleration)
  stops_between(low, high, at_turn, acceleration)
    and (stroke.finish == 0 or stops_between(low, high, at_end, acceleration))
}

// The two micrometers at each end are for rounding.
pub spec fn is_aimed_inside(
  rail: Rail,
  stroke: Stroke,
  from: Motion,
  time: Int,
  acceleration: Acceleration,
) -> Bool {
  is_aimed_between(rail.low + 2, rail.high - 2, stroke, from, time, acceleration)
}

// Such a stroke is safe at every moment until its end, and not just at the two that were tested.
pub proof fn keeps_to_rail(
  rail: Rail,
  stroke: Stroke,
  from: Motion,
  time: Int,
  end: Int,
  acceleration: Acceleration,
) {
  require 0 <= time <= end, can_stop_on(rail, from, acceleration)
  require is_aimed_inside(rail, stroke, from, end, acceleration)

  claim can_stop_on(rail, stroke.motion_after(time, from, acceleration), acceleration)

  spec turn = stroke.turn_after
  ramp_keeps_to_rail(rail, from, stroke.cruise, min(time, turn), turn, acceleration)
  if time > turn {
    spec at_turn = from.ramped(stroke.cruise, turn, acceleration)
    ramp_keeps_to_rail(rail, at_turn, stroke.finish, time - turn, end - turn, acceleration)
  }
}
