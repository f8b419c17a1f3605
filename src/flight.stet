// A ball's path through the air, from the height of the cups' rims back down to it. A Flight may
// be a plan, the truth or an estimate.
import ./units { Microns, Micros, Velocity, second }

pub const gravity = 9_806_650  // In micrometers a second, each second.

pub data Point { x: Microns, y: Microns }

pub data Flight { start: Micros, from: Microns, across: Velocity, up: Velocity }

// The flight that leaves one place at time 0, and comes down on another after `duration`.
pub fn between(from: Microns, to: Microns, duration: Micros) -> Flight {
  require duration > 0

  across = (to - from) * second / duration
  Flight { start: 0, from, across, up: gravity * duration / (2 * second) }
}

pub fn Flight.position_at(self, time: Micros) -> Point {
  age = time - @start
  mean_climb = @up - gravity * age / (2 * second)
  Point { x: @from + @across * age / second, y: mean_climb * age / second }
}

pub fn Flight.climb_at(self, time: Micros) -> Velocity { @up - gravity * (time - @start) / second }

pub fn Flight.landing_time(self) -> Micros { @start + 2 * @up * second / gravity }

pub fn Flight.landing_point(self) -> Microns { @position_at(@landing_time()).x }

pub fn Flight.peak(self) -> Microns { @up * @up / (2 * gravity) }

test "a one-second throw, worked by hand" {
  flight = between(-100_000, 300_000, second)
  expect flight.up == 4_903_325 and flight.across == 400_000
  expect flight.peak() == 1_225_831
  expect flight.position_at(500_000) == Point { x: 100_000, y: 1_225_831 }
  expect flight.landing_time() == second and flight.landing_point() == 300_000
}
