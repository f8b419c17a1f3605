// Whole shows. The causes of their drops are tested in evidence.tests, and refills in tray.tests.
import ./drawn
import ./machine { Machine }
import ./plain_show { PlainShow }
import ./setups { Performance, Setup, hasty, perfect, strong }

// Catching.

test "with no errors, every ball lands in the middle of its cup, on its beat" {
  text = each("1", "2", "3", "4", "5", "7", "40", "51", "441", "531", "330", "55500", "97531")
  Performance { show, catches, drops, .. } = Setup(text, strong, perfect).play()
  expect drops.is_empty()
  for caught in catches {
    thrown_on = caught.airborne.thrown_on
    due = thrown_on + (text.bytes[thrown_on % text.size] - '0')
    expect (caught.time - due * 320_000).abs() <= 1
    expect caught.cup == if due % 2 == 0 { :left } else { :right }
    expect caught.off_center <= 500 and caught.off_plan <= 500
  }

  expect show.score.throws
    == List.filled_by(200, beat => text.bytes[beat % text.size]).count(digit => digit != '0')
  expect show.score.catches == show.score.throws - show.world.balls.census().flying
}

// Half of the machines have the weakest motor that the plan accepts.
test "on any machine, perfect kicks are caught where they were planned to be" (seed: u64) {
  for offset in 0..10 {
    setup = drawn.setup(seed +% u64(offset))
    conditions = Conditions { ..setup.conditions, throw_error: 0 }
    played = Setup { ..setup, conditions }.play()
    for caught in played.catches { expect caught.off_plan <= 150 and caught.off_center <= 150 }

    // The plan has to have said that two balls collide, or have 0 mm to spare.
    for drop in played.drops {
      expect drop.cause == :collision
        and setup.plan.nearest_miss() is some(nearest)
        and nearest.distance <= setup.plan.machine.ball * 1000
    }
  }
}

test "the beams save a cascade that's lost without them" {
  seed = u64(each(1..6))
  sighted = Setup("3", Machine {}, Conditions { throw_error: 2 }, seed).play().show.score
  expect sighted.catches == 197 and sighted.drops == 0 and sighted.saves > 40

  blind = Setup("3", Machine {}, Conditions { throw_error: 2, blind: true }, seed).play()
  expect blind.show.score.saves == 0 and blind.causes() == [:unseen, :unseen, :unseen]
}

test "a blind cup drops a ball just when it lands outside the mouth" (seed: u64) {
  played = Setup("3", Machine {}, Conditions { blind: true }, seed).play()
  for caught in played.catches {
    expect (caught.airborne.flight.landing_point().abs() - 300_000).abs() <= 20_010
  }

  for drop in played.drops {
    expect (drop.airborne.flight.landing_point().abs() - 300_000).abs() > 19_990
  }
}

test "a cup uses the beats that have a 0 to get to its next ball" {
  // It needs more than the last beat or so for these catches.
  slow = Machine { speed: 200, carry: 20 }
  score = Setup("4000", slow, Conditions { throw_error: 2 }).play().show.score
  expect score.drops == 0 and score.catches == 49
}

// The balls and the motors.

test "on any machine, the balls add up, and the cups keep to their rails and limits" (seed: u64) {
  var show = drawn.setup(seed, each(false, true)).show(), dropped = Set<Int>(), put_back = 0
  machine = show.plan.machine
  var before = show.world.encoders(0)
  while not show.is_over() {
    show.run_until(show.now + machine.beat * 47, outcome => {
      if outcome is :dropped(drop) {
        expect not dropped.has(drop.airborne.ball)
        dropped.add(drop.airborne.ball)
      } else if outcome is :put_back(PutBack { ball, .. }) {
        expect dropped.swap_remove(ball)
        put_back += 1
      }
    })

    Census { unfed, in_cups, flying, fallen } = show.world.balls.census()
    expect unfed + in_cups + flying + fallen == show.plan.pattern.ball_count()
    expect fallen == dropped.size
    expect show.score.throws == show.score.catches + flying + fallen + put_back

    after = show.world.encoders(show.now)
    elapsed = after.now - before.now
    for cup in Cup.all {
      (was, is_now) = (before.of(cup), after.of(cup))
      expect machine.cup * 500 <= cup.side * is_now.position <= machine.width * 750
      expect (is_now.position - was.position).abs() <= machine.speed * elapsed / 1000 + 20
      expect (is_now.velocity - was.velocity).abs() <= machine.accel * elapsed
    }

    before = after
  }
}

test "every ball is thrown, whatever becomes of the others" (seed: u64) {
  text = each("51", "24", "204", "2015", "2415")
  for offset in 0..10 {
    played = Setup(text, hasty, Conditions { throw_error: 10 }, seed +% u64(offset)).play()
    var thrown = Set.of(played.catches.map(caught => caught.airborne.ball))
    thrown.extend(played.drops.map(drop => drop.airborne.ball))
    expect thrown.size == played.show.plan.pattern.ball_count()
  }
}

test "balls never pass through each other, however many are aloft" (seed: u64) {
  crowded = Machine { ..strong, beat: 150, carry: 100, speed: 20_000, accel: 500 }
  text = each("5", "7", "9", "b97531")
  var show = Setup(text, crowded, Conditions { throw_error: 1 }, seed).show()
  while not show.is_over() {
    show.run_until(show.now + 50_000, _ => {})
    flights =
      show.world.balls.flying.map(airborne => airborne.flight).sorted_by(flight => flight.start)
    for at, later in flights {
      for earlier in flights[..at] {
        expect (later.first_contact(earlier, 40_000) else Int.max_value()) >= show.now
      }
    }
  }
}

test "a ball can leave faster than the kick's limit, by no more than its error" {
  played = Setup("3", Machine { kick: 3609 }, Conditions { throw_error: 1 }).play()
  fastest = played.catches.map(caught => caught.airborne.flight.up).max() else panic("no catch")
  expect 3_609_000 < fastest <= 3_645_090
}

test "a show stops when its last ball is dropped" {
  conditions = Conditions { throw_error: 20, blind: true }
  Performance { show, drops, .. } = Setup("3", Machine {}, conditions).play()
  expect show.is_over() and show.now == drops[2].time
  expect show.tally() == Tally { held: 0, flying: 0, dropped: 3 }
}

test "a seed gives the same show, however often it's paused" (seed: u64) {
  setup = drawn.setup(seed, each(false, true))
  straight = setup.play().show
  var paused = setup.show()
  while not paused.is_over() {
    paused.run_until(paused.now + 77_777, _ => {})
  }

  expect paused.score == straight.score and paused.tray == straight.tray
}

// What the controller hears.

// If the controller had any other way to learn of a throw's error, the cups would give it away.
test "until a sensor reports, the cups move the same whatever the errors are" (
  one: u64,
  other: u64,
) {
  conditions =
    each(Conditions { throw_error: 3, miss: 100 }, Conditions { throw_error: 3, delay: 1000 })
  var first = Setup("3", Machine {}, conditions, one).show()
  var second = Setup("3", Machine {}, conditions, other).show()

  // The first ball is due at 960 ms, and can be 22 ms early.
  for time in 0..930_000 by 10_000 {
    first.run_until(time, _ => {})
    second.run_until(time, _ => {})
    expect first.world.encoders(time) == second.world.encoders(time)
  }
}

// Expects the show's controller to be, at every pause, just like one that was told nothing but the
// sensors' signals. Returns how many signals that one had after the first drop.
fn expect_only_signals(setup: Setup) -> Int {
  var show = setup.show(), plain = PlainShow(setup), after_a_drop = 0
  while not show.is_over() {
    (signals, has_dropped) = (plain.signals, not show.tray.waiting.is_empty())
    show.run_until(show.now + setup.plan.machine.beat * 310, _ => {})
    plain.run_until(show.now)
    expect show.controller == plain.controller
    expect show.world.encoders(show.now) == plain.world.encoders(show.now)
    if has_dropped { after_a_drop += plain.signals - signals }
  }

  after_a_drop
}

test "on any machine, the controller learns nothing but its sensors' signals" (seed: u64) {
  _ = expect_only_signals(drawn.setup(seed, each(false, true)))
}

test "the controller learns nothing more after a drop" {
  text = each("3", "5", "423", "531", "55500")
  conditions = each(
    Conditions { throw_error: 6 },
    Conditions { throw_error: 3, jitter: 5000, miss: 30, delay: 100 },
  )
  after_drops = List.filled_by(
    5,
    seed => expect_only_signals(Setup(text, strong, conditions, u64(seed), beats: 60)),
  )
  expect after_drops.sum() >= 50
}
