test "a one-second throw, worked by hand" {
  flight = between(-100_000, 300_000, second)
  expect flight.up == 4_903_325 and flight.across == 400_000
  expect flight.peak() == 1_225_831
  expect flight.position_at(500_000) == Point { x: 100_000, y: 1_225_831 }
  expect flight.landing_time() == second and flight.landing_point() == 300_000
}

type Place = Int where -100 <= it <= 100  // In millimeters.
type Milliseconds = Int where 1 <= it <= 600

fn distance(a: Flight, b: Flight, time: Micros) -> Microns {
  (p, q) = (a.position_at(time), b.position_at(time))
  ((p.x - q.x).pow(2) + (p.y - q.y).pow(2)).isqrt()
}

test "finds the first contact that watching every millisecond does" (
  places: [Place; 4],
  head_start: Milliseconds,
  duration: Milliseconds,
) {
  earlier = between(places[0] * 1000, places[1] * 1000, 601_000)
  later = Flight {
    ..between(places[2] * 1000, places[3] * 1000, duration * 1000),
    start: head_start * 1000,
  }

  contact = later.first_contact(earlier, 40_000)
  for time in later.start..(contact
      else min(earlier.landing_time(), later.landing_time())) by 1000 {
    expect distance(earlier, later, time) > 39_980
  }

  // The time is rounded down, and a fast ball covers 20 micrometers in less than a microsecond.
  if contact is some(time) {
    expect min(distance(earlier, later, time), distance(earlier, later, time + 1)) < 40_020
  }
}
