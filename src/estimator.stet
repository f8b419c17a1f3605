// Predicts where one ball will land from the times at which it breaks the beams.
//
// The cup's encoder says where and when the ball left, so only its two launch speeds are in doubt.
// A ball that meets a beam of slope s at a known age fixes one combination of them, `up - s *
// across`. That's linear, so a Kalman filter with two unknowns is exact, and its whole memory is
// the estimate and three numbers for the doubt. It's done in integers, as a small controller would.
import ./beam { Beam, unit_slope }
import ./flight { Flight }
import ./units { Microns, Micros, Velocity, second }

// A ball explains a broken beam if it was expected within this many standard deviations.
const gate = 4

// Rounding makes even a perfect sensor a little uncertain, in position and in speed.
const position_noise = 20
const speed_noise = 50

// A broken beam. `timing_spread` is the standard deviation of the sensor's clock.
pub data Sighting { beam: Beam, time: Micros, timing_spread: Micros }

pub type Estimate {
  pub readonly flight: Flight,
  across_variance: Int,
  up_variance: Int,
  covariance: Int,
}

// How a sighting differs from the estimate, as a closing speed. The slope isn't divided out until
// the end, so the first three are multiplied by `unit_slope`, and `variance` by its square.
data Residual { error: i128, with_across: i128, with_up: i128, variance: i128 }

// `spread` is the standard deviation of each launch speed.
pub fn Estimate.new(launch: Flight, spread: Velocity) -> Estimate {
  variance = spread * spread
  Estimate { flight: launch, across_variance: variance, up_variance: variance, covariance: 0 }
}

// Whether this ball could be the one that broke the beam.
pub fn Estimate.explains(self, sighting: Sighting) -> Bool {
  claim terminates
  claim never allocates

  if sighting.time <= @flight.start { return false }
  residual = @residual(sighting)
  residual.error * residual.error <= gate * gate * residual.variance
}

// This takes constant time. It has no loop, and keeps nothing of the sightings that came before.
// test/constant_time.sh checks its machine code for loops.
pub fn Estimate.update(edit self, sighting: Sighting) {
  require sighting.time > @flight.start

  claim terminates
  claim never allocates

  Residual { error, with_across, with_up, variance } = @residual(sighting)
  @flight.across += Int(with_across * error / variance)
  @flight.up += Int(with_up * error / variance)

  // Adding 1 to the variances outweighs the rounding, so no combination of the two speeds is ever
  // left with a negative one.
  @across_variance += 1 - Int(with_across * with_across / variance)
  @up_variance += 1 - Int(with_up * with_up / variance)
  @covariance -= Int(with_across * with_up / variance)
}

// The prediction that a cup is sent to. test/constant_time.sh checks its machine code too.
pub fn Estimate.landing_point(self) -> Microns {
  claim terminates
  claim never allocates

  @flight.landing_point()
}

fn Estimate.residual(self, sighting: Sighting) -> Residual {
  Sighting { beam, time, timing_spread } = sighting
  age = time - @flight.start
  error = beam.clearance(@flight.position_at(time)) * second / age
  closing = beam.closing_speed(@flight.across, @flight.climb_at(time))
  blur = (closing.abs() * timing_spread + position_noise * second) / age + speed_noise

  (slope, noise) = (i128(beam.slope), i128(blur) * unit_slope)
  with_across = i128(@covariance) * unit_slope - slope * @across_variance
  with_up = i128(@up_variance) * unit_slope - slope * @covariance
  variance = with_up * unit_slope - slope * with_across + noise * noise
  Residual { error: i128(error) * unit_slope, with_across, with_up, variance }
}
