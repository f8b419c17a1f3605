import ./drops { Belief }
import ./flight
import ./pattern

fn line_for(cause: Cause, mishap: drops.Mishap) -> Text {
  airborne = Airborne { ball: 1, thrown_on: 4, flight: flight.between(0, 0, 1000) }
  line = outcome_line(
    :dropped(Drop { airborne, time: 2_250_000, cause, mishap }),
    Plan(pattern.parse("3"), Machine {}),
  )
  line.strip_prefix("   2.250 s  ball 2, the 3 on beat 5: DROPPED, ") else panic("{line}")
}

test "where causes tie in a comparison, a late prediction comes just after a slow motor" {
  series = Series { conditions: Conditions {}, beats: 200, first_seed: 1, shows: 5 }
  record = Record { drops: [1; Cause.all.size] }
  expect comparison(Plan(pattern.parse("3"), Machine {}), series, [(20, record)])
    .contains("1 cup full, 1 slow motor, 1 late prediction, 1 unseen")
}

test "each cause comes with its evidence" {
  miss = Miss {
    due: 7,
    landing_point: 340_000,
    unrushed_landing: 340_000,
    cup_position: 310_000,
    strongest_position: 335_000,
    is_cup_full: false,
    cup_beat: 7,
    belief: Belief { landing_point: 335_000, sightings: 2 },
    is_mixed_up: false,
  }

  expect line_for(:collision, :hit(0, 500_000)) == "collision. It hit ball 1 at a height of 500 mm."
  for (cause, ending) in [
    (Cause.out_of_reach, "beyond the right cup's rail"),
    (:too_early, "before the right cup had finished its last beat"),
    (:too_late, "after the right cup had given up on it"),
    (:cup_full, "while the right cup held another ball"),
    (
      :slow_motor,
      "and was expected at 335 mm after 2 sightings, but the right cup had only got to 310 mm",
    ),
    (
      :late_prediction,
      "and was expected at 335 mm after 2 sightings, but too late even for the strongest motor to get the right cup there",
    ),
    (
      :mixed_up,
      "but was expected at 335 mm after 2 sightings, at least one of them another ball's",
    ),
  ] {
    expect line_for(cause, :missed(miss)) == "{cause.label}. It came down at 340 mm, {ending}."
  }
}
