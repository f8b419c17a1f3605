// Whether the drops of whole shows get their true causes.
import ./conditions { Conditions }
import ./drawn
import ./drops { Cause }
import ./pattern
import ./plain_show { PlainShow }
import ./setups { Performance, Setup, perfect }

// How many of the balls have been thrown at least once.
pub fn balls_thrown(evidence: Evidence) -> Size { evidence.notes.count(note => note is not none) }

// Returns the show's drops, having checked them and their evidence against the plain show's diary.
pub fn checked_drops(setup: Setup) -> List<Drop> {
  Performance { show, drops: reported, .. } = setup.play()
  var plain = PlainShow(setup)
  plain.run_until(show.now)
  expect reported == plain.diary.drops and show.tray.waiting == reported[plain.put_backs.size..]
  expect show.score.drops == reported.size and show.score.last_cause == reported.last()?.cause
  for cause in Cause.all {
    expect show.score.drops_by_cause[Int(cause)] == reported.count(drop => drop.cause == cause)
  }

  reported
}

test "on any machine, each drop has the cause that a diary of the show gives" (seed: u64) {
  _ = checked_drops(drawn.setup(seed, each(false, true)))
}

test "each cause of a drop comes up, and fits the facts" {
  var seen = Set<Cause>(), seen_in_midair = Set<Cause>()

  // A ball seldom comes a whole beat early and still in reach, unless it's a high one at a quick
  // tempo.
  quick = Machine {
    beat: 50,
    speed: 20_000,
    accel: 500,
    kick: 9000,
    width: 4000,
    carry: 0,
    ball: 1,
  }

  for seed in 0..3000 {
    setup = if seed < 10 {
      Setup("z", quick, Conditions { throw_error: 10 }, u64(seed))
    } else {
      drawn.setup(u64(seed))
    }

    (machine, all_drops) = (setup.plan.machine, checked_drops(setup))
    for drop in all_drops {
      seen.add(drop.cause)
      :missed(miss) = drop.mishap else {
        seen_in_midair.add(drop.cause)
        expect all_drops.any(
          other => other.time == drop.time
            and other.mishap is :hit(ball, _)
            and ball == drop.airborne.ball
        )
        continue
      }

      radius = (machine.cup - machine.ball) * 500
      outward = cup_on(miss.due).side * miss.landing_point
      expect miss.is_cup_full or (miss.landing_point - miss.cup_position).abs() > radius
      expect match drop.cause {
        :collision => false
        :rushed_throw | :out_of_reach =>
          not machine.cup * 500 + 1000 - radius <= outward <= machine.width * 750 - 1000 + radius
        :too_early => drop.time <= machine.throw_time(miss.due - 2)
        :too_late => drop.time > machine.throw_time(miss.due)
        :cup_full => miss.is_cup_full
        :slow_motor | :late_prediction =>
          miss.belief is some(belief) and (belief.landing_point - miss.cup_position).abs() > 100
        :unseen | :mixed_up | :misjudged =>
          miss.belief is some(belief) and (belief.landing_point - miss.landing_point).abs() > radius
      }
    }
  }

  expect Cause.all.filter(cause => not seen.has(cause)) == []
  expect seen_in_midair == Set.of([Cause.collision, :rushed_throw])
}

// Otherwise a drop that's put down to a slow motor could be the controller's fault.
test "on any machine, an empty cup is heading for its ball's latest prediction" (seed: u64) {
  var show = drawn.setup(seed, each(false, true)).show()
  machine = show.plan.machine
  while not show.is_over() {
    show.run_until(show.now + machine.beat * 110, _ => {})
    for cup in Cup.all {
      // The pattern says which ball is next, so that the controller can't excuse itself.
      due = List
        .filled_by(pattern.max_throw, ahead => show.controller.beat + ahead)
        .first_where(beat => cup_on(beat) == cup and show.plan.pattern.throw_on(beat) > 0)
      track = show.controller.track_due(due else continue) else continue
      if show.world.balls.in_cup(cup) is not none { continue }
      slide = show.world.slides[Int(cup)]
      end = slide.reading_at(slide.since + strokes.duration(slide.stroke, slide.limits))
      target = machine.usable_rail(cup).nearest(track.estimate.flight.landing_point())
      expect end.velocity == 0 and (end.position - target).abs() <= 100
    }
  }
}

test "on any machine, the strongest motor is never called slow" (seed: u64) {
  has_refill = each(false, true)
  for offset in 0..10 {
    setup = drawn.setup(seed +% u64(offset), has_refill)
    machine = Machine { ..setup.plan.machine, speed: 20_000, accel: 500 }
    plan = Plan(setup.plan.pattern, machine) catch _ { continue }
    for drop in Setup { ..setup, plan }.play().drops {
      expect drop.cause != :slow_motor
      if drop.mishap is :missed(miss) and not miss.is_cup_full {
        expect miss.strongest_position == miss.cup_position
      }
    }
  }
}

fn causes(text: Str, machine: Machine, conditions: Conditions) -> Set<Cause> {
  var found = Set<Cause>()
  for seed in 0..100 {
    found.extend(Setup(text, machine, conditions, u64(seed)).play().causes())
  }

  found
}

test "a part that's missing or perfect isn't blamed" {
  // One ball has no other to hit, to be mistaken for, or to fill its cup.
  expect not causes("300", Machine {}, Conditions { throw_error: 10, jitter: 5000, miss: 50 })
    .has_any(Set.of([Cause.collision, :mixed_up, :cup_full]))

  // Beams that never report can't mislead, and a cup that's never sent anywhere isn't slow or
  // rushed.
  expect causes("3", Machine {}, Conditions { miss: 100 }) == Set.of([Cause.unseen])

  // Perfect kicks leave only the pattern to blame.
  expect causes("423", Machine {}, perfect) == Set.of([Cause.collision])
}

test "drops that a stronger motor prevents are blamed on the motor" {
  conditions = Conditions { throw_error: 3 }
  expect causes("3", Machine { accel: 20 }, conditions).is_empty()
  expect causes("3", Machine { accel: 10 }, conditions) == Set.of([Cause.rushed_throw, :slow_motor])
}

test "a blind cup that waits at its catching point isn't called slow" {
  // This show loses a ball by a micrometer.
  played = Setup("3", Machine {}, Conditions { blind: true }, 1958).play()
  expect played.causes() == [:unseen, :unseen, :unseen]
}

test "a ball that comes down on a cup that never throws is out of the other's reach" (seed: u64) {
  (text, idle) = each(("20", Cup.right), ("02", Cup.left), ("40", Cup.right), ("0400", Cup.left))
  narrow = Machine { beat: 400, carry: 0, width: 200, cup: 190, ball: 10 }
  setup = Setup(text, narrow, Conditions { throw_error: 20 }, seed, refill: each(none, some(2)))
  for caught in setup.play().catches { expect caught.cup != idle }
  for drop in checked_drops(setup) {
    if drop.mishap is :missed(miss) and idle.side * miss.landing_point >= 0 {
      expect drop.cause is :out_of_reach | :rushed_throw
    }
  }
}
