import random
import ./conditions { BeamEnds, Conditions }
import ./drawn
import ./flight { gravity }
import ./pattern
import ./plan { plan_for }
import ./report
import ./setups { Setup }

fn plain_headroom(rhythm: Pattern, machine: Machine, conditions: Conditions) -> Int {
  kicks = List
    .filled_by(rhythm.throws.size, beat => beat)
    .filter(beat => rhythm.throw_on(beat) > 0)
    .map(beat => plan.intended_flight(rhythm, machine, beat).up)
  fastest = (kicks.max() else panic("no throws")) * (1000 + conditions.throw_error.units) / 1000
  (fastest * fastest + machine.ball * 1000 * gravity).ceil_div(2000 * gravity)
}

// Plays every show to its end, with every motor and setting, and only then chooses.
fn plain_search(search: Search) -> Findings {
  Search { pattern: rhythm, choices, ceiling, series } = search
  var counts = Counts { in_all: 0, low_enough: 0, can_be_followed: 0, with_no_collision: 0 }
  var passing = List<Machine>()
  for setting in choices.settings() {
    counts.in_all += 1
    machines = List.filled_by(choices.accel, below => choices.machine(setting, below + 1))
    if plain_headroom(rhythm, machines[0], series.conditions) > ceiling { continue }
    counts.low_enough += 1
    plans = machines.filter_map(machine => plan_for(rhythm, machine))
    strongest = plans.last() else continue
    counts.can_be_followed += 1
    if report.plan_text(strongest).contains("collide") { continue }
    counts.with_no_collision += 1
    for each in plans {
      if trial.run(each, series).clean_shows == series.shows { passing.push(each.machine) }
    }
  }

  winner = passing.min_by(
    each => (
      each.accel,
      plain_headroom(rhythm, each, series.conditions),
      each.beat,
      each.dwell,
      each.carry,
    )
  )
  Findings { counts, winner }
}

test "the search agrees with trying everything, on a usual machine" {
  (text, choices) = each(
    ("3", Choices { dwell: 75, accel: 6 }),
    ("4", Choices { beat: 420, accel: 12 }),
    ("40", Choices { carry: 100 }),
    ("423", Choices { beat: 300, speed: 4000 }),
  )
  series = Series { conditions: Conditions { throw_error: 2 }, beats: 20, first_seed: 1, shows: 3 }
  search = Search { pattern: pattern.parse(text), choices, ceiling: 2200, series }
  expect search.run().winner is not none
  expect search.run() == plain_search(search)
}

test "the search agrees with trying everything, on any machine" (seed: u64) {
  set_time_limit(120s)

  // One of the three is left open, and the motors stop a little past the weakest that's known to
  // do.
  var rng = random.new(seed)
  Setup { plan: known, conditions, .. } = drawn.setup(seed)
  Machine { beat, dwell, speed, kick, width, carry, cup, ball, .. } = known.machine
  least = least_acceleration(known.pattern, known.machine) else panic("its own motor works")
  accel = min(least + rng.below(4), 500)
  var choices = Choices { beat, dwell, speed, accel, kick, width, carry, cup, ball }
  match rng.below(3) {
    0 => choices.beat = none
    1 => choices.dwell = none
    else => choices.carry = none
  }

  series = Series { conditions, beats: 12, first_seed: seed, shows: 2 }
  search = Search { pattern: known.pattern, choices, ceiling: rng.between(200, 20_000), series }
  expect search.run() == plain_search(search)
}

test "a motor is tried even if stronger ones can't follow the plan" {
  // Here 32 works, and 33, 40 and 48 don't.
  choices = Choices { beat: 50, dwell: 38, carry: 0, speed: 8, accel: each(32, 33, 40, 48) }
  series = Series { conditions: Conditions { throw_error: 0 }, beats: 20, first_seed: 1, shows: 1 }
  search = Search { pattern: pattern.parse("2"), choices, ceiling: 200, series }
  expect search.run().winner?.accel == 32
}

test "a motor is tried even if stronger ones drop a ball" {
  beam = [BeamEnds { left: 20, right: 60 }, BeamEnds { left: 60, right: 20 }]
  conditions = Conditions { throw_error: 3, jitter: 2000, beam }
  series = Series { conditions, beats: 5, first_seed: 442, shows: 1 }
  choices = Choices { beat: 320, dwell: 70, carry: 180, accel: 30 }
  search = Search { pattern: pattern.parse("300"), choices, ceiling: 2500, series }
  expect not search.passes(Setting { beat: 320, dwell: 70, carry: 180 }, each(14..=30))
  expect search.run().winner == Machine { accel: 10 }
}

test "ties in headroom go to the shortest beat, then dwell, then carry" {
  series = Series { conditions: Conditions {}, beats: 200, first_seed: 1, shows: 1 }
  search = Search { pattern: pattern.parse("1"), choices: Choices {}, ceiling: 2500, series }
  best_first = [(800, 90, 0), (100, 10, 200), (200, 54, 100), (200, 55, 0), (200, 55, 25)]
  settings = best_first.map(((beat, dwell, carry)) => Setting { beat, dwell, carry })
  expect settings.map(setting => search.headroom(setting)) == [29, 31, 31, 31, 31]
  expect settings.reversed().sorted_by(setting => search.rank(setting)) == settings
}
