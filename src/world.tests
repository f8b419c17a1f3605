import ./conditions { BeamEnds, ThrowError }

const three_beams: List<BeamEnds> = [
  BeamEnds { left: 150, right: 150 },
  BeamEnds { left: 50, right: 550 },
  BeamEnds { left: 550, right: 50 },
]

const perfect = Conditions { throw_error: 0, jitter: 0, miss: 0, beam: three_beams }
const one_second_kick = 4_903_325

// A world in which the left cup has just kicked a ball straight up.
fn after_a_kick(conditions: Conditions, seed: u64 = 1) -> World {
  var world = World(Plan(pattern.parse("2"), Machine {}), conditions, seed)
  expect world.feed(:left)
  _ = world.kick(:left, one_second_kick, 0, 0)
  world
}

fn World.play_out(edit self) -> List<(Micros, Happening)> {
  var happenings = List<(Micros, Happening)>()
  while @step(Int.max_value()) is some(next) { happenings.push(next) }
  happenings
}

test "a ball breaks each beam twice, and falls back into a cup that waits" {
  var world = after_a_kick(perfect)
  happenings = world.play_out()
  expect happenings.size == 7
  for (time, happening) in happenings[..6] {
    expect happening is :beam_broken(_, stamp, 0) and time == stamp + 2000
  }

  expect happenings[6] is (1_000_000, :caught(_, :left, 0))
}

test "a ball goes in only if all of it is over the mouth" {
  for (shift, fallen) in [(19_900, 0), (-19_900, 0), (20_100, 1), (-20_100, 1)] {
    var world = after_a_kick(perfect)
    world.slide(:left, Stroke { cruise: shift * 10, turn_after: 100_000, finish: 0 }, 0)
    _ = world.play_out()
    expect world.balls.census() == balls.Census { unfed: 1, in_cups: 1 - fallen, flying: 0, fallen }
  }
}

test "a full cup can't catch" {
  var world = after_a_kick(perfect)
  expect world.feed(:left)
  expect world.play_out().last() is some((_, :missed(_)))
}

test "in every short pattern, an empty cup catches a ball just if it ever throws" {
  strong = Machine { dwell: 40, carry: 0, speed: 20_000, accel: 500, width: 1000 }
  for length in 1..=4 {
    for number in 0..5.pow(length) {
      throws = List<pattern.Throw>.filled_by(length, place => number / 5.pow(place) % 5)
      rhythm = pattern.Pattern.new(throws) catch _ { continue }
      throwers = List
        .filled_by(2 * length, beat => beat)
        .filter(beat => throws[beat % length] > 0)
        .map(beat => pattern.cup_on(beat))
      for cup in Cup.all {
        // The ball is aloft for a second, and is aimed at this cup.
        var world = World(Plan(rhythm, strong), perfect, 1)
        across = strong.catch_point(cup) - strong.catch_point(throwers[0])
        expect world.feed(throwers[0])
        world.slide(throwers[0], Stroke { cruise: across, turn_after: 5000, finish: 0 }, 0)
        _ = world.kick(throwers[0], one_second_kick, 0, 5000)
        _ = world.play_out()
        expect world.balls.fallen.is_empty() == throwers.has(cup)
      }
    }
  }
}

test "balls that collide are dropped, and break no more beams" {
  var world = after_a_kick(Conditions { ..perfect, delay: 1000 })
  expect world.feed(:left)
  _ = world.kick(:left, one_second_kick, 2, 400_000)

  // They'd be level at 700 ms, closing at 3.9 m/s, so they touch 10 ms before.
  happenings = world.play_out()
  expect happenings[0] is (time, :collided(_, _)) and units.ms(time) == "690"
  expect happenings.size == 1 + 2 * 3
  expect world.balls.census().fallen == 2
}

test "a ball is reported by just the beams that it broke before it collided" {
  // At 690 ms the first ball is falling through 1,049.1 mm, and the second is rising 40 mm below
  // it.
  for (height, reports) in [(1008, 2), (1010, 1), (1048, 1), (1050, 2)] {
    var world = after_a_kick(Conditions {
      ..perfect,
      beam: [BeamEnds { left: height, right: height }],
      delay: 1000,
    })

    expect world.feed(:left)
    _ = world.kick(:left, one_second_kick, 2, 400_000)
    expect world.play_out().count(((_, happening)) => happening is :beam_broken(_, _, _)) == reports
  }
}

test "a collision loses just the reports of beams that hadn't yet been broken" {
  var outcomes = Set<Bool>()
  jitter = each(0, 5000)

  // The first ball falls through the beam at about 690 ms. Each later kick moves the collision on
  // by half a microsecond, from just before that to just after.
  conditions = Conditions { ..perfect, beam: [BeamEnds { left: 1049, right: 1049 }], jitter }
  var alone = after_a_kick(conditions)
  (arrival, _) = alone.play_out()[1]
  crossing = arrival - 2000 - jitter
  for kicked in 399_900..400_300 {
    var world = after_a_kick(conditions)
    expect world.feed(:left)
    _ = world.kick(:left, one_second_kick, 2, kicked)
    happenings = world.play_out()
    (collision, _) = happenings.first_where(((_, happening)) => happening is :collided(_, _))
      else panic("the balls collide")
    is_reported =
      happenings.any(((time, happening)) => time == arrival and happening is :beam_broken(_, _, 0))
    expect is_reported == (crossing <= collision)
    outcomes.add(is_reported)
  }

  expect outcomes.size == 2
}

test "a kick is off by no more than the throw error" (throw_error: ThrowError, seed: u64) {
  flight = after_a_kick(Conditions { throw_error }, seed).balls.flying[0].flight
  worst = max(flight.across.abs(), (flight.up - one_second_kick).abs())
  expect worst * 1000 <= one_second_kick * throw_error.units
}

test "errors stay within their limits, and have the spread that the controller expects" {
  var rng = random.new(1)
  errors = List.filled_by(20_000, _ => draw_error(edit rng, 12_000))
  expect errors.all(error => error.abs() <= 12_000)
  expect (errors.sum() / errors.size).abs() < 100
  deviation = (errors.sum(error => error * error) / errors.size).isqrt()
  expect (deviation - conditions.spread(12_000)).abs() < 100
}

test "beams that always miss report nothing" {
  var world = after_a_kick(Conditions { ..perfect, miss: 100 })
  expect world.play_out().size == 1
}

test "a report comes after its delay, and gives the time only to within the jitter" (seed: u64) {
  var exact = after_a_kick(perfect)
  var noisy = after_a_kick(Conditions { ..perfect, jitter: 5000, delay: 7 }, seed)
  crossings = exact.play_out()
  reports = noisy.play_out().filter(((_, happening)) => happening is :beam_broken(_, _, _))
  var errors = List<Micros>()
  for at in 0..6 {
    (_, :beam_broken(beam, crossing, _)) = crossings[at] else panic("each beam is broken twice")
    (time, :beam_broken(reported, stamp, _)) = reports[at] else panic("these are reports")
    expect reported == beam and time == crossing + 7000 + 5000
    errors.push((stamp - crossing).abs())
  }

  expect errors.all(error => error <= 5000) and errors.any(error => error > 0)
}
