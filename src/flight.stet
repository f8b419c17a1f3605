// A ball's path through the air, from the height of the cups' rims back down to it. A Flight may
// be a plan, the truth or an estimate.
import ./motor { Reading }
import ./units { Microns, Micros, Velocity, second }

pub const gravity = 9_806_650  // In micrometers a second, each second.

pub data Point { x: Microns, y: Microns }

pub data Flight { start: Micros, from: Microns, across: Velocity, up: Velocity }

// The flight that leaves one place at time 0, and comes down on another after `duration`.
pub fn between(from: Microns, to: Microns, duration: Micros) -> Flight {
  require duration > 0

  across = (to - from) * second / duration
  Flight { start: 0, from, across, up: gravity * duration / (2 * second) }
}

// Where a cup has to be, and how fast it has to be sliding, to start this flight.
pub fn Flight.release(self) -> Reading { Reading { position: @from, velocity: @across } }

pub fn Flight.position_at(self, time: Micros) -> Point {
  age = time - @start
  mean_climb = @up - gravity * age / (2 * second)
  Point { x: @from + @across * age / second, y: mean_climb * age / second }
}

pub fn Flight.climb_at(self, time: Micros) -> Velocity { @up - gravity * (time - @start) / second }

pub fn Flight.landing_time(self) -> Micros { @start + 2 * @up * second / gravity }

pub fn Flight.landing_point(self) -> Microns { @position_at(@landing_time()).x }

pub fn Flight.peak(self) -> Microns { @up * @up / (2 * gravity) }

// When this ball first touches one that was thrown earlier, if it does before either lands. They
// fall alike, so each sees the other move in a straight line.
pub fn Flight.first_contact(self, earlier: Flight, diameter: Microns) -> Micros? {
  other = earlier.position_at(@start)
  (x, y) = (other.x - @from, other.y)
  if x * x + y * y < diameter * diameter { return @start }

  (across, up) = (earlier.across - @across, earlier.climb_at(@start) - @up)
  approach = -(x * across + y * up)
  sideways = (x * up - y * across).abs()

  // Most pairs are ruled out here, without a square root.
  if approach <= 0 or sideways >= diameter * (across.abs() + up.abs()) { return none }
  speed = (across * across + up * up).isqrt()
  closest = sideways / speed
  if closest >= diameter { return none }
  distance = approach / speed - (diameter * diameter - closest * closest).isqrt()
  time = @start + max(distance, 0) * second / speed
  if time < min(@landing_time(), earlier.landing_time()) { time } else { none }
}
