// The motor that slides a cup along its rail. It's given a whole stroke at a time, and its position
// is worked out from that when it's needed, so the simulation has no time step.
part proofs/motor

import ./units { Microns, Micros, Velocity, second }

pub const max_speed = 20_000_000
pub const max_acceleration = 500

pub type TopSpeed = Int where 1 <= it <= max_speed
pub type Acceleration = Int where 1 <= it <= max_acceleration  // In m/s².

pub data Limits { speed: TopSpeed, acceleration: Acceleration }

// What a motor's encoder reports.
pub data Reading { position: Microns, velocity: Velocity }

// A motor movement: ramp to `cruise`, hold that until `turn_after` has passed since the stroke
// began, and then ramp to `finish`. Each ramp uses the motor's full acceleration.
pub data Stroke { cruise: Velocity, turn_after: Size, finish: Velocity }

pub type Slide {
  pub readonly limits: Limits,
  pub readonly since: Micros,
  pub readonly start: Reading,
  pub readonly stroke: Stroke,
}
  claim @start.velocity.abs() <= @limits.speed
  claim @stroke.cruise.abs() <= @limits.speed and @stroke.finish.abs() <= @limits.speed

pub fn Slide.new(limits: Limits, position: Microns) -> Slide {
  Slide.braking(limits, Reading { position, velocity: 0 }, 0)
}

// A motor that takes over a cup, and brings it to rest unless it's given another stroke.
pub fn Slide.braking(limits: Limits, start: Reading, now: Micros) -> Slide {
  require start.velocity.abs() <= limits.speed

  Slide { limits, since: now, start, stroke: Stroke { cruise: 0, turn_after: 0, finish: 0 } }
}

// Abandons the current stroke for a new one. Like a real drive, it tops out if it's asked for more
// speed than it has.
pub fn Slide.follow(edit self, stroke: Stroke, now: Micros) {
  // A cup never jumps, or changes speed in an instant.
  claim @reading_at(now) == (old self).reading_at(now)
  claim @limits == old @limits
  claim old @since <= now and @since == now and @start.motion() == (old self).motion_at(now)
  claim @stroke == stroke.within(@limits)

  @start = @reading_at(now)
  @since = now
  @stroke = stroke.within(@limits)
}

// The stroke that a motor really makes when it's given this one.
pub fn Stroke.within(self, limits: Limits) -> Stroke {
  top = limits.speed
  Stroke { ..self, cruise: @cruise.clamp(-top, top), finish: @finish.clamp(-top, top) }
}

pub fn Slide.reading_at(self, now: Micros) -> Reading {
  require now >= @since

  claim result.velocity.abs() <= @limits.speed
  claim result.velocity == velocity_at(self, now)
  claim result.position == @motion_at(now).position

  @stroke.reading_after(now - @since, @start, @limits.acceleration)
}

// A Reading for proofs, whose numbers have no limit.
pub spec data Motion { position: Microns, velocity: Velocity }

pub spec fn Reading.motion(self) -> Motion { Motion { position: @position, velocity: @velocity } }

pub spec fn Slide.motion_at(self, now: Micros) -> Motion {
  @stroke.motion_after(now - @since, @start.motion(), @limits.acceleration)
}

spec fn velocity_at(slide: Slide, now: Micros) -> Velocity { slide.motion_at(now).velocity }

pub spec fn Stroke.motion_after(
  self,
  time: Int,
  start: Motion,
  acceleration: Acceleration,
) -> Motion {
  opaque

  at_turn = start.ramped(@cruise, min(time, @turn_after), acceleration)
  at_turn.ramped(@finish, max(time - @turn_after, 0), acceleration)
}

pub spec fn Motion.ramped(self, goal: Velocity, time: Int, acceleration: Acceleration) -> Motion {
  Motion {
    position: @position + ramp_distance(@velocity, goal, time, acceleration),
    velocity: toward(@velocity, goal, acceleration * time),
  }
}

// This is rounded as the code rounds it.
pub spec fn ramp_distance(
  velocity: Velocity,
  goal: Velocity,
  time: Int,
  acceleration: Acceleration,
) -> Microns {
  reached = toward(velocity, goal, acceleration * time)
  change = reached - velocity
  (reached * time - change * change.abs() / (2 * acceleration)) / second
}

pub spec fn toward(velocity: Velocity, goal: Velocity, change: Int) -> Velocity {
  if velocity < goal { min(velocity + change, goal) } else { max(velocity - change, goal) }
}

pub proof fn acceleration_is_limited(slide: Slide, earlier: Micros, later: Micros) {
  require slide.since <= earlier <= later

  claim (velocity_at(slide, later) - velocity_at(slide, earlier)).abs()
    <= slide.limits.acceleration * (later - earlier)
}

// The sum of the velocities at both ends of each microsecond of the stroke so far.
spec fn velocity_sum(slide: Slide, now: Micros) -> Int {
  decreases max(now - slide.since, 0)

  if now <= slide.since { return 0 }
  velocity_sum(slide, now - 1) + velocity_at(slide, now - 1) + velocity_at(slide, now)
}

// However long a stroke lasts, the cup is within 3 micrometers of where its velocity has taken it.
pub proof fn position_follows_velocity(slide: Slide, now: Micros) {
  require now >= slide.since

  spec distance = slide.motion_at(now).position - slide.motion_at(slide.since).position
  claim (2 * second * distance - velocity_sum(slide, now)).abs() <= 2 * second * 3

  spec (start, stroke, acceleration) =
    (slide.start.velocity, slide.stroke, slide.limits.acceleration)
  spec before = min(now - slide.since, stroke.turn_after)
  spec after = max(now - slide.since - stroke.turn_after, 0)
  sum_splits_at_turn(slide, now)
  ramp_follows_velocity(start, stroke.cruise, before, acceleration)
  ramp_follows_velocity(
    toward(start, stroke.cruise, acceleration * before),
    stroke.finish,
    after,
    acceleration,
  )
}

// Where a cup that began this stroke at `start` is after some time.
pub fn Stroke.reading_after(
  self,
  time: Size,
  start: Reading,
  acceleration: Acceleration,
) -> Reading {
  claim result.motion() == @motion_after(time, start.motion(), acceleration)

  if time <= @turn_after { return ramp(start, @cruise, time, acceleration) }
  at_turn = ramp(start, @cruise, @turn_after, acceleration)
  ramp(at_turn, @finish, time - @turn_after, acceleration)
}

// Speeds up or slows down to `goal`, and holds that for whatever is left of the time.
fn ramp(start: Reading, goal: Velocity, time: Size, acceleration: Acceleration) -> Reading {
  claim result.motion() == start.motion().ramped(goal, time, acceleration)

  most = acceleration * time
  change = (goal - start.velocity).clamp(-most, most)
  velocity = start.velocity + change
  lost_to_ramp = change * change.abs() / (2 * acceleration)
  Reading { position: start.position + (velocity * time - lost_to_ramp) / second, velocity }
}

// Where the cup would come to rest if it braked now.
pub fn Reading.stopping_point(self, acceleration: Acceleration) -> Microns {
  @position + @velocity * @velocity.abs() / (2 * acceleration * second)
}
