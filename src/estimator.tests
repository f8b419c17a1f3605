const intended = flight.between(-130_000, 250_000, 705_000)
const spread = 50_000

const beams = [
  Beam(150_000, 150_000, 415_000),
  Beam(50_000, 550_000, 415_000),
  Beam(550_000, 50_000, 415_000),
]

type Error = Int where -100 <= it <= 100  // In mm/s, and up to twice the spread.
type Jitter = Int where -200 <= it <= 200

fn thrown_with(across: Error, up: Error) -> Flight {
  Flight { ..intended, across: intended.across + across * 1000, up: intended.up + up * 1000 }
}

fn sightings_of(truth: Flight, timing_spread: Micros) -> List<Sighting> {
  var sightings = List<Sighting>()
  for beam in beams {
    beam.each_crossing(truth, time => sightings.push(Sighting { beam, time, timing_spread }))
  }

  sightings.sorted_by(sighting => sighting.time)
}

test "exact sightings give the landing to a tenth of a millimeter" (across: Error, up: Error) {
  truth = thrown_with(across, up)
  var estimate = Estimate(intended, spread)
  for sighting in sightings_of(truth, 1) {
    expect estimate.explains(sighting)
    estimate.update(sighting)
  }

  expect (estimate.flight.landing_point() - truth.landing_point()).abs() <= 100
  expect (estimate.flight.landing_time() - truth.landing_time()).abs() <= 100
}

// The plain version keeps every sighting, and fits them all at once by weighted least squares, in
// floats, meters and seconds. It returns the two launch speeds.
fn best_fit(sightings: [Sighting], true_up: F64, true_across: F64) -> (F64, F64) {
  prior = 1.0 / (F64(spread) / 1e6).powi(2)
  var xx = prior, xy = 0.0, yy = prior
  var x = prior * F64(intended.across) / 1e6, y = prior * F64(intended.up) / 1e6
  for sighting in sightings {
    (slope, age) = (F64(sighting.beam.slope) / 4096.0, F64(sighting.time) / 1e6)
    height = (F64(sighting.beam.middle_height) + slope * F64(intended.from)) / 1e6
    measured = height / age + 9.80665 * age / 2.0
    closing = (true_up - 9.80665 * age - slope * true_across).abs()
    weight = 1.0 / ((closing * F64(sighting.timing_spread) / 1e6 + 20e-6) / age + 50e-6).powi(2)
    xx += weight * slope * slope
    xy -= weight * slope
    yy += weight
    x -= weight * slope * measured
    y += weight * measured
  }

  determinant = xx * yy - xy * xy
  ((x * yy - y * xy) / determinant, (y * xx - x * xy) / determinant)
}

test "agrees with a fit to all the sightings so far" (
  across: Error,
  up: Error,
  jitters: [Jitter; 6],
) {
  truth = thrown_with(across, up)
  var sightings = sightings_of(truth, 100), estimate = Estimate(intended, spread)
  for at in 0..sightings.size {
    sightings[at].time += jitters[at]
    estimate.update(sightings[at])
    (fit_across, fit_up) =
      best_fit(sightings[..at + 1], F64(truth.up) / 1e6, F64(truth.across) / 1e6)

    // The filter weighs a sighting by its own estimate of the closing speed, so it differs a
    // little.
    expect (F64(estimate.flight.across) / 1e6 - fit_across).abs() < 0.001
    expect (F64(estimate.flight.up) / 1e6 - fit_up).abs() < 0.001
  }
}

test "a ball doesn't explain a beam that was broken while it was elsewhere" {
  estimate = Estimate(intended, spread)
  expect not estimate.explains(Sighting {
    beam: beams[0],
    time: each(-5, 0, 1, 350_000),
    timing_spread: 100,
  })
}

test "the doubt stays in range after any number of sightings" {
  var estimate = Estimate(intended, 4_000_000)
  sightings = sightings_of(intended, 0)
  for count in 0..10_000 {
    estimate.update(sightings[count % 2])
    expect estimate.across_variance > 0 and estimate.up_variance > 0
    expect i128(estimate.covariance) * estimate.covariance
      <= i128(estimate.across_variance) * estimate.up_variance
  }
}

// A test may only take so many steps, and work that grew with the ball's age would use them up.
// test/constant_time.sh looks for smaller loops.
test "a ball that has been aloft for ten minutes takes no longer to update" {
  lob = flight.between(0, 0, 601 * second)
  time = 600 * second
  height = lob.position_at(time).y + 10_000
  sighting = Sighting { beam: Beam(height, height, 415_000), time, timing_spread: 1 }
  for _ in 0..20_000 {
    var estimate = Estimate(lob, spread)
    expect estimate.explains(sighting)
    estimate.update(sighting)
    expect estimate.flight.up > lob.up
  }
}
