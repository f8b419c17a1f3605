import ./machine { Machine }
import ./pattern

test "the ladder starts at the weakest motor, and has no rung twice" {
  expect ladder(10) == [10, 13, 15, 20, 30]
  expect ladder(1) == [1, 2, 3]
  expect ladder(400) == [400, 500]
}

test "a series adds up the shows that its seeds give one at a time" {
  plan = Plan(pattern.parse("3"), Machine { accel: 10 })
  conditions = Conditions { throw_error: 3 }
  scores = List.filled_by(20, index => {
    var show = Show(plan, conditions, 50, u64(7 + index))
    show.finish(_ => {})
    show.score
  })

  record = run(plan, Series { conditions, beats: 50, first_seed: 7, shows: 20 })
  expect 0 < record.clean_shows < 20
  expect record.clean_shows == scores.count(score => score.drops.is_empty())
  expect record.catches == scores.sum(score => score.catches)
  expect record.first_dropping_seed
    == scores.find_where(score => score.drops.size > 0).map(index => u64(7 + index))
  for cause in Cause.all {
    expect record.drops[Int(cause)]
      == scores.sum(score => score.drops.count(drop => drop.cause == cause))
  }
}
