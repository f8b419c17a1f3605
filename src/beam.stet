// A light beam between two posts, which stand just beyond the ends of the rails. A level beam says
// how high a throw is going, and a slanted one also says how far across.
import ./flight { Flight, Point, gravity }
import ./units { Microns, Micros, Velocity, second }

pub const unit_slope = 4096  // The slope of a beam that rises at 45 degrees.

pub data Beam { middle_height: Microns, slope: Int, post: Microns }

// The posts stand at `-post` and `post`.
pub fn Beam.new(left_height: Microns, right_height: Microns, post: Microns) -> Beam {
  require post > 0

  slope = (right_height - left_height) * unit_slope / (2 * post)
  Beam { middle_height: (left_height + right_height) / 2, slope, post }
}

pub fn Beam.height_at(self, x: Microns) -> Microns { @middle_height + @slope * x / unit_slope }

// How far a point is below the beam.
pub fn Beam.clearance(self, point: Point) -> Microns { @height_at(point.x) - point.y }

// How fast the clearance shrinks for a ball with this velocity.
pub fn Beam.closing_speed(self, across: Velocity, up: Velocity) -> Velocity {
  up - @slope * across / unit_slope
}

// Calls `visit` with each time at which the middle of the ball passes through the beam.
pub fn Beam.each_crossing(self, flight: Flight, visit: fn(Micros)) {
  closing = @closing_speed(flight.across, flight.up)
  discriminant = closing * closing - 2 * gravity * @height_at(flight.from)
  if closing <= 0 or discriminant <= 0 { return }
  root = discriminant.isqrt()
  for speed_lost in [closing - root, closing + root] {
    time = flight.start + speed_lost * second / gravity
    if time < flight.landing_time() and flight.position_at(time).x.abs() <= @post { visit(time) }
  }
}
