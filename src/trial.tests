import ./drawn
import ./machine { Machine }
import ./pattern
import ./setups { Setup }

test "the ladder starts at the weakest motor, and has no rung twice" {
  expect ladder(10) == [10, 13, 15, 20, 30]
  expect ladder(1) == [1, 2, 3]
  expect ladder(400) == [400, 500]
}

test "a series adds up the shows that its seeds give one at a time" {
  plan = Plan(pattern.parse("3"), Machine { accel: 10 })
  conditions = Conditions { throw_error: 3 }
  played =
    List.filled_by(20, index => Setup { plan, conditions, beats: 50, seed: u64(7 + index) }.play())

  record = run(plan, Series { conditions, beats: 50, first_seed: 7, shows: 20 })
  expect 0 < record.clean_shows < 20
  expect record.clean_shows == played.count(each => each.drops.is_empty())
  expect record.catches == played.sum(each => each.catches.size)
  expect record.first_dropping_seed
    == played.find_where(each => each.drops.size > 0).map(index => u64(7 + index))
  for cause in Cause.all {
    expect record.drops[Int(cause)]
      == played.sum(each => each.drops.count(drop => drop.cause == cause))
  }
}

test "on any machine, stopping at the first drop gives the same verdict" (seed: u64) {
  Setup { plan, conditions, beats, .. } = drawn.setup(seed)
  series = Series { conditions, beats, first_seed: seed, shows: 4 }
  expect is_clean(plan, series) == (run(plan, series).clean_shows == 4)
}

test "one drop spoils a series, wherever it comes, and one just outside doesn't" {
  // This motor's first drop is with seed 43.
  plan = Plan(pattern.parse("3"), Machine { accel: 13 })
  conditions = Conditions { throw_error: 3 }
  for shows in 1..=17 {
    series = Series { conditions, beats: 200, first_seed: u64(43 - shows), shows }
    expect is_clean(plan, series)
    expect not is_clean(plan, Series { ..series, shows: shows + 1 })
    expect not is_clean(plan, series.next())
  }
}

test "the next series starts on the seed after the last, even past the largest" {
  series = Series { conditions: Conditions {}, beats: 200, first_seed: 7, shows: 20 }
  expect series.next() == Series { ..series, first_seed: 27 }
  expect Series { ..series, first_seed: u64.max_value() }.next().first_seed == 19
}
