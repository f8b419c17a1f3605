// Draws machines and conditions for the tests of whole shows.
import random
import ./conditions { BeamEnds, Conditions, ThrowError }
import ./machine { Machine }
import ./pattern
import ./plan { Plan }
import ./setups { Setup }

// Generated machines can seldom juggle, so these are drawn from the whole of each range until one
// can. Half of the draws are near an end of the range.
fn draw(edit rng: random.Rng, low: Int, high: Int) -> Int {
  margin = rng.below(high - low + 1) >> rng.below(12)
  match rng.below(4) {
    0 => low + margin
    1 => high - margin
    else => rng.between(low, high)
  }
}

const patterns = [
  "1", "2", "3", "4", "5", "9", "z", "40", "51", "441", "531", "423", "501", "55500", "b97531",
]

// The largest cup and carry are written out, so that a slip in `longest_carry` can't narrow them.
fn draw_plan(edit rng: random.Rng) -> Plan {
  loop {
    width = draw(edit rng, 200, 4000)
    cup = draw(edit rng, 2, min(1000, width - 4))
    machine = Machine {
      beat: draw(edit rng, 50, 2000),
      dwell: draw(edit rng, 10, 90),
      speed: draw(edit rng, 1, 20_000),
      accel: draw(edit rng, 1, 500),
      kick: draw(edit rng, 1, 50_000),
      width,
      carry: draw(edit rng, 0, (width - cup - 4) / 2),
      cup,
      ball: draw(edit rng, 1, cup - 1),
    }

    rhythm = pattern.parse(patterns[rng.below(patterns.size)])
    least = plan.least_acceleration(rhythm, machine) else continue
    accel = if rng.below(2) == 0 { least } else { max(least, machine.accel) }
    return Plan(rhythm, Machine { ..machine, accel }) catch _ { continue }
  }
}

pub fn setup(seed: u64, has_refill: Bool = false) -> Setup {
  var rng = random.new(seed)
  beam = List.filled_by(rng.below(2) * rng.below(8), _ => BeamEnds {
    left: draw(edit rng, 20, 10_000),
    right: draw(edit rng, 20, 10_000),
  })

  conditions = Conditions {
    throw_error: ThrowError.units(draw(edit rng, 0, 200) >> rng.below(5)),
    beam,
    jitter: draw(edit rng, 0, 5000),
    miss: draw(edit rng, 0, 100) >> rng.below(5),
    delay: draw(edit rng, 0, 1000) >> rng.below(8),
  }

  setup = Setup { plan: draw_plan(edit rng), conditions, beats: 60, seed }

  // A refill that outlasts the show is like any other that does.
  if has_refill {
    Setup { ..setup, refill: 1 + (rng.below(64) >> rng.below(7)) }
  } else {
    setup
  }
}
