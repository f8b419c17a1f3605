import ./drawn
import ./drops { Cause }
import ./evidence { balls_thrown }
import ./machine { Machine }
import ./plain_show { PlainShow }
import ./setups { Performance, Setup, hasty, perfect, strong }

test "with no errors, every ball lands in the middle of its cup, on its beat" {
  text = each("1", "2", "3", "4", "5", "7", "40", "51", "441", "531", "330", "55500", "97531")
  Performance { show, catches, drops, .. } = Setup(text, strong, perfect).play()
  expect drops.is_empty()
  for caught in catches {
    thrown_on = caught.airborne.thrown_on
    due = thrown_on + (text.bytes[thrown_on % text.size] - '0')
    expect (caught.time - due * 320_000).abs() <= 1
    expect caught.cup == if due % 2 == 0 { :left } else { :right }
    expect caught.off_center <= 500 and caught.off_plan <= 500
  }

  expect show.score.throws
    == List.filled_by(200, beat => text.bytes[beat % text.size]).count(digit => digit != '0')
  expect show.score.catches == show.score.throws - show.world.balls.census().flying
}

test "the beams save a cascade that's lost without them" {
  seed = u64(each(1..6))
  sighted = Setup("3", Machine {}, Conditions { throw_error: 2 }, seed).play().show.score
  expect sighted.catches == 197 and sighted.drops == 0 and sighted.saves > 40

  blind = Setup("3", Machine {}, Conditions { throw_error: 2, blind: true }, seed).play()
  expect blind.show.score.saves == 0 and blind.causes() == [:unseen, :unseen, :unseen]
}

test "a blind cup that waits at its catching point isn't called slow" {
  // This show loses a ball by a micrometer.
  played = Setup("3", Machine {}, Conditions { blind: true }, 1958).play()
  expect played.causes() == [:unseen, :unseen, :unseen]
}

test "a cup uses the beats that have a 0 to get to its next ball" {
  // It needs more than the last beat or so for these catches.
  slow = Machine { speed: 200, carry: 20 }
  score = Setup("4000", slow, Conditions { throw_error: 2 }).play().show.score
  expect score.drops == 0 and score.catches == 49
}

test "a blind cup drops a ball just when it lands outside the mouth" (seed: u64) {
  played = Setup("3", Machine {}, Conditions { blind: true }, seed).play()
  for caught in played.catches {
    expect (caught.airborne.flight.landing_point().abs() - 300_000).abs() <= 20_010
  }

  for drop in played.drops {
    expect (drop.airborne.flight.landing_point().abs() - 300_000).abs() > 19_990
  }
}

// If the controller had any other way to learn of a throw's error, the cups would give it away.
test "until a sensor reports, the cups move the same whatever the errors are" (
  one: u64,
  other: u64,
) {
  conditions =
    each(Conditions { throw_error: 3, miss: 100 }, Conditions { throw_error: 3, delay: 1000 })
  var first = Setup("3", Machine {}, conditions, one).show()
  var second = Setup("3", Machine {}, conditions, other).show()

  // The first ball is due at 960 ms, and can be 22 ms early.
  for time in 0..930_000 by 10_000 {
    first.run_until(time, _ => {})
    second.run_until(time, _ => {})
    expect first.world.encoders(time) == second.world.encoders(time)
  }
}

test "a show stops when its last ball is dropped" {
  conditions = Conditions { throw_error: 20, blind: true }
  Performance { show, drops, .. } = Setup("3", Machine {}, conditions).play()
  expect show.is_over() and show.now == drops[2].time
  expect show.tally() == Tally { held: 0, flying: 0, dropped: 3 }
}

test "on any machine, the balls add up, and the cups keep to their rails and limits" (seed: u64) {
  var show = drawn.setup(seed, each(false, true)).show(), dropped = Set<Int>(), put_back = 0
  machine = show.plan.machine
  var before = show.world.encoders(0)
  while not show.is_over() {
    show.run_until(show.now + machine.beat * 47, outcome => {
      if outcome is :dropped(drop) {
        expect not dropped.has(drop.airborne.ball)
        dropped.add(drop.airborne.ball)
      } else if outcome is :put_back(PutBack { ball, .. }) {
        expect dropped.swap_remove(ball)
        put_back += 1
      }
    })

    Census { unfed, in_cups, flying, fallen } = show.world.balls.census()
    expect unfed + in_cups + flying + fallen == show.plan.pattern.ball_count()
    expect fallen == dropped.size
    expect show.score.throws == show.score.catches + flying + fallen + put_back

    after = show.world.encoders(show.now)
    elapsed = after.now - before.now
    for cup in Cup.all {
      (was, is_now) = (before.of(cup), after.of(cup))
      expect machine.cup * 500 <= cup.side * is_now.position <= machine.width * 750
      expect (is_now.position - was.position).abs() <= machine.speed * elapsed / 1000 + 20
      expect (is_now.velocity - was.velocity).abs() <= machine.accel * elapsed
    }

    before = after
  }
}

// Half of the machines have the weakest motor that the plan accepts.
test "on any machine, perfect kicks are caught where they were planned to be" (seed: u64) {
  for offset in 0..10 {
    setup = drawn.setup(seed +% u64(offset))
    conditions = Conditions { ..setup.conditions, throw_error: 0 }
    played = Setup { ..setup, conditions }.play()
    for caught in played.catches { expect caught.off_plan <= 150 and caught.off_center <= 150 }

    // The plan has to have said that two balls collide, or have 0 mm to spare.
    for drop in played.drops {
      expect drop.cause == :collision
        and setup.plan.nearest_miss() is some(nearest)
        and nearest.distance <= setup.plan.machine.ball * 1000
    }
  }
}

test "every ball is thrown, whatever becomes of the others" (seed: u64) {
  text = each("51", "24", "204", "2015", "2415")
  for offset in 0..10 {
    played = Setup(text, hasty, Conditions { throw_error: 10 }, seed +% u64(offset)).play()
    var thrown = Set.of(played.catches.map(caught => caught.airborne.ball))
    thrown.extend(played.drops.map(drop => drop.airborne.ball))
    expect thrown.size == played.show.plan.pattern.ball_count()
  }
}

// Expects the show's controller to be, at every pause, just like one that was told nothing but the
// sensors' signals. Returns how many signals that one had after the first drop.
fn expect_only_signals(setup: Setup) -> Int {
  var show = setup.show(), plain = PlainShow(setup), after_a_drop = 0
  while not show.is_over() {
    (signals, has_dropped) = (plain.signals, not show.tray.waiting.is_empty())
    show.run_until(show.now + setup.plan.machine.beat * 310, _ => {})
    plain.run_until(show.now)
    expect show.controller == plain.controller
    expect show.world.encoders(show.now) == plain.world.encoders(show.now)
    if has_dropped { after_a_drop += plain.signals - signals }
  }

  after_a_drop
}

test "on any machine, the controller learns nothing but its sensors' signals" (seed: u64) {
  _ = expect_only_signals(drawn.setup(seed, each(false, true)))
}

test "the controller learns nothing more after a drop" {
  text = each("3", "5", "423", "531", "55500")
  conditions = each(
    Conditions { throw_error: 6 },
    Conditions { throw_error: 3, jitter: 5000, miss: 30, delay: 100 },
  )
  after_drops = List.filled_by(
    5,
    seed => expect_only_signals(Setup(text, strong, conditions, u64(seed), beats: 60)),
  )
  expect after_drops.sum() >= 50
}

test "a seed gives the same show, however often it's paused" (seed: u64) {
  setup = drawn.setup(seed, each(false, true))
  straight = setup.play().show
  var paused = setup.show()
  while not paused.is_over() {
    paused.run_until(paused.now + 77_777, _ => {})
  }

  expect paused.score == straight.score and paused.tray == straight.tray
}

// Returns the show's drops, having checked them and their evidence against the plain show's diary.
fn checked_drops(setup: Setup) -> List<Drop> {
  Performance { show, drops: reported, .. } = setup.play()
  var plain = PlainShow(setup)
  plain.run_until(show.now)
  expect reported == plain.diary.drops and show.tray.waiting == reported[plain.put_backs.size..]
  expect show.score.drops == reported.size and show.score.last_cause == reported.last()?.cause
  for cause in Cause.all {
    expect show.score.drops_by_cause[Int(cause)] == reported.count(drop => drop.cause == cause)
  }

  reported
}

test "on any machine, each drop has the cause that a diary of the show gives" (seed: u64) {
  _ = checked_drops(drawn.setup(seed, each(false, true)))
}

// Otherwise a drop that's put down to a slow motor could be the controller's fault.
test "on any machine, an empty cup is heading for its ball's latest prediction" (seed: u64) {
  var show = drawn.setup(seed, each(false, true)).show()
  machine = show.plan.machine
  while not show.is_over() {
    show.run_until(show.now + machine.beat * 110, _ => {})
    for cup in Cup.all {
      // The pattern says which ball is next, so that the controller can't excuse itself.
      due = List
        .filled_by(pattern.max_throw, ahead => show.controller.beat + ahead)
        .first_where(beat => cup_on(beat) == cup and show.plan.pattern.throw_on(beat) > 0)
      track = show.controller.track_due(due else continue) else continue
      if show.world.balls.in_cup(cup) is not none { continue }
      slide = show.world.slides[Int(cup)]
      end = slide.reading_at(slide.since + strokes.duration(slide.stroke, slide.limits))
      target = machine.usable_rail(cup).nearest(track.estimate.flight.landing_point())
      expect end.velocity == 0 and (end.position - target).abs() <= 100
    }
  }
}

test "balls never pass through each other, however many are aloft" (seed: u64) {
  crowded = Machine { ..strong, beat: 150, carry: 100, speed: 20_000, accel: 500 }
  text = each("5", "7", "9", "b97531")
  var show = Setup(text, crowded, Conditions { throw_error: 1 }, seed).show()
  while not show.is_over() {
    show.run_until(show.now + 50_000, _ => {})
    flights =
      show.world.balls.flying.map(airborne => airborne.flight).sorted_by(flight => flight.start)
    for at, later in flights {
      for earlier in flights[..at] {
        expect (later.first_contact(earlier, 40_000) else Int.max_value()) >= show.now
      }
    }
  }
}

test "each cause of a drop comes up, and fits the facts" {
  var seen = Set<Cause>(), seen_in_midair = Set<Cause>()

  // A ball seldom comes a whole beat early and still in reach, unless it's a high one at a quick
  // tempo.
  quick = Machine {
    beat: 50,
    speed: 20_000,
    accel: 500,
    kick: 9000,
    width: 4000,
    carry: 0,
    ball: 1,
  }

  for seed in 0..3000 {
    setup = if seed < 10 {
      Setup("z", quick, Conditions { throw_error: 10 }, u64(seed))
    } else {
      drawn.setup(u64(seed))
    }

    (machine, all_drops) = (setup.plan.machine, checked_drops(setup))
    for drop in all_drops {
      seen.add(drop.cause)
      :missed(miss) = drop.mishap else {
        seen_in_midair.add(drop.cause)
        expect all_drops.any(
          other => other.time == drop.time
            and other.mishap is :hit(ball, _)
            and ball == drop.airborne.ball
        )
        continue
      }

      radius = (machine.cup - machine.ball) * 500
      outward = cup_on(miss.due).side * miss.landing_point
      expect miss.is_cup_full or (miss.landing_point - miss.cup_position).abs() > radius
      expect match drop.cause {
        :collision => false
        :rushed_throw | :out_of_reach =>
          not machine.cup * 500 + 1000 - radius <= outward <= machine.width * 750 - 1000 + radius
        :too_early => drop.time <= machine.throw_time(miss.due - 2)
        :too_late => drop.time > machine.throw_time(miss.due)
        :cup_full => miss.is_cup_full
        :slow_motor | :late_prediction =>
          miss.belief is some(belief) and (belief.landing_point - miss.cup_position).abs() > 100
        :unseen | :mixed_up | :misjudged =>
          miss.belief is some(belief) and (belief.landing_point - miss.landing_point).abs() > radius
      }
    }
  }

  expect Cause.all.filter(cause => not seen.has(cause)) == []
  expect seen_in_midair == Set.of([Cause.collision, :rushed_throw])
}

fn causes(text: Str, machine: Machine, conditions: Conditions) -> Set<Cause> {
  var found = Set<Cause>()
  for seed in 0..100 {
    found.extend(Setup(text, machine, conditions, u64(seed)).play().causes())
  }

  found
}

test "a part that's missing or perfect isn't blamed" {
  // One ball has no other to hit, to be mistaken for, or to fill its cup.
  expect not causes("300", Machine {}, Conditions { throw_error: 10, jitter: 5000, miss: 50 })
    .has_any(Set.of([Cause.collision, :mixed_up, :cup_full]))

  // Beams that never report can't mislead, and a cup that's never sent anywhere isn't slow or
  // rushed.
  expect causes("3", Machine {}, Conditions { miss: 100 }) == Set.of([Cause.unseen])

  // Perfect kicks leave only the pattern to blame.
  expect causes("423", Machine {}, perfect) == Set.of([Cause.collision])
}

test "a ball that comes down on a cup that never throws is out of the other's reach" (seed: u64) {
  (text, idle) = each(("20", Cup.right), ("02", Cup.left), ("40", Cup.right), ("0400", Cup.left))
  narrow = Machine { beat: 400, carry: 0, width: 200, cup: 190, ball: 10 }
  setup = Setup(text, narrow, Conditions { throw_error: 20 }, seed, refill: each(none, some(2)))
  for caught in setup.play().catches { expect caught.cup != idle }
  for drop in checked_drops(setup) {
    if drop.mishap is :missed(miss) and idle.side * miss.landing_point >= 0 {
      expect drop.cause is :out_of_reach | :rushed_throw
    }
  }
}

test "on any machine, the strongest motor is never called slow" (seed: u64) {
  has_refill = each(false, true)
  for offset in 0..10 {
    setup = drawn.setup(seed +% u64(offset), has_refill)
    machine = Machine { ..setup.plan.machine, speed: 20_000, accel: 500 }
    plan = Plan(setup.plan.pattern, machine) catch _ { continue }
    for drop in Setup { ..setup, plan }.play().drops {
      expect drop.cause != :slow_motor
      if drop.mishap is :missed(miss) and not miss.is_cup_full {
        expect miss.strongest_position == miss.cup_position
      }
    }
  }
}

test "drops that a stronger motor prevents are blamed on the motor" {
  conditions = Conditions { throw_error: 3 }
  expect causes("3", Machine { accel: 20 }, conditions).is_empty()
  expect causes("3", Machine { accel: 10 }, conditions) == Set.of([Cause.rushed_throw, :slow_motor])
}

test "a ball can leave faster than the kick's limit, by no more than its error" {
  played = Setup("3", Machine { kick: 3609 }, Conditions { throw_error: 1 }).play()
  fastest = played.catches.map(caught => caught.airborne.flight.up).max() else panic("no catch")
  expect 3_609_000 < fastest <= 3_645_090
}

// Perfect throws of this pattern collide at 1.314 s. The two balls were due on beats 5 and 7,
// counting from 0, which begin at 1.6 s and 2.24 s.
fn colliding(refill: Int) -> Setup { Setup("423", Machine {}, perfect, refill: refill) }

fn Show.put_backs_until(edit self, time: Micros) -> List<PutBack> {
  var found = List<PutBack>()
  @run_until(time, outcome => if outcome is :put_back(put_back) { found.push(put_back) })
  found
}

test "a dropped ball counts as held from the microsecond that its time is up" {
  var show = colliding(6).show()
  show.run_until(1_400_000, _ => {})
  back = show.tray.waiting[0].time + 6 * 320_000
  show.run_until(back - 1, _ => {})
  before = show.tally()
  show.run_until(back, _ => {})
  expect before.dropped == 2
  expect show.tally() == Tally { held: before.held + 2, flying: before.flying, dropped: 0 }
}

test "balls that fell together are put back in the order of their drops, and thrown" {
  var show = colliding(6).show()
  show.run_until(1_400_000, _ => {})
  expect show.tray.waiting.map(drop => drop.airborne.ball) == [2, 1]
  expect show.put_backs_until(4_160_000) == [
    PutBack { ball: 2, beat: 11, time: 3_520_000 },
    PutBack { ball: 1, beat: 13, time: 4_160_000 },
  ]
  expect show.world.balls.thrown_on(11).ball == 2 and show.world.balls.in_cup(:right) == 1
  expect show.tray.waiting.is_empty() and show.score.put_back == 2
}

test "a beat whose ball has collided isn't refilled, but the next one with no ball thrown is" {
  var show = colliding(1).show()
  expect show.put_backs_until(2_559_999).is_empty()
  expect show.put_backs_until(2_560_000) == [PutBack { ball: 2, beat: 8, time: 2_560_000 }]
}

test "with a refill, a show goes on to its last beat even if every ball is down" {
  conditions = Conditions { throw_error: 20, blind: true }
  show = Setup("3", Machine {}, conditions, refill: 100_000).play().show
  expect show.is_over() and show.now == 63_904_000
  expect show.tally() == Tally { held: 0, flying: 0, dropped: 3 }
}

// Returns how many balls were put back, having checked each, and the tally at every pause.
fn expect_plain_refills(setup: Setup) -> Int {
  var show = setup.show(), plain = PlainShow(setup), put_backs = List<PutBack>()
  while not show.is_over() {
    put_backs += show.put_backs_until(show.now + setup.plan.machine.beat * 250)
    plain.run_until(show.now)
    expect put_backs == plain.put_backs
    Census { unfed, in_cups, flying, .. } = plain.world.balls.census()
    held = unfed + in_cups + plain.feeder.returned.size
    expect show.tally() == Tally { held, flying, dropped: plain.tray.size }
  }

  expect show.controller.beat == setup.beats and show.score.put_back == put_backs.size
  put_backs.size
}

test "on any machine, balls are put back as a plain tray and feeder would do it" (seed: u64) {
  _ = expect_plain_refills(drawn.setup(seed, has_refill: true))
}

test "strays don't upset a refill, and no new ball is kept in the feeder by one" (seed: u64) {
  (text, refill) = (each("51", "24", "204", "2015", "2415"), each(1, 3))
  conditions = Conditions { throw_error: 10 }
  var put_back = 0
  for offset in 0..10 {
    setup = Setup(text, hasty, conditions, seed +% u64(offset), beats: 100, refill: refill)
    put_back += expect_plain_refills(setup)
    _ = checked_drops(setup)
    expect balls_thrown(setup.play().show.evidence) == setup.plan.pattern.ball_count()
  }

  expect put_back > 0
}

// With so many balls and such wild kicks, a stray often takes an opening beat.
fn crowded_opening(seed: u64) -> Setup {
  wild = Machine { beat: 50, carry: 0, cup: 500, ball: 20, speed: 20_000, accel: 500, kick: 9000 }
  Setup(each("f", "k", "z"), wild, Conditions { throw_error: 20 }, seed, beats: 60, refill: 1)
}

test "no ball is put back while one that missed its opening beat is waiting" (seed: u64) {
  setup = crowded_opening(seed)
  var show = setup.show(), called_for = 0
  for beat in 0..setup.beats {
    called_for += Int(setup.plan.pattern.needs_new_ball(beat))
    if show.put_backs_until(setup.plan.machine.catch_time(beat)).is_empty() { continue }
    expect balls_thrown(show.evidence) == called_for
  }
}

test "a ball that missed its opening beat is fed when a plain feeder would feed it" (seed: u64) {
  _ = expect_plain_refills(crowded_opening(seed))
}

test "on any machine, a refill changes nothing until a ball is put back" (seed: u64) {
  setup = drawn.setup(seed, has_refill: true)
  var with_tray = setup.show(), without = Setup { ..setup, refill: none }.show()
  var seen = List<Outcome>(), expected = List<Outcome>()
  with_tray.finish(outcome => seen.push(outcome))
  without.finish(outcome => expected.push(outcome))
  first = seen.find_where(outcome => outcome is :put_back(_)) else {
    expect seen == expected and with_tray.score == without.score
    expect with_tray.tray.waiting == without.tray.waiting
    return
  }

  :put_back(PutBack { time, .. }) = seen[first] else panic("that's what was found")
  expect seen[..first] == expected.filter(outcome => outcome.time() <= time)
}

fn Outcome.time(self) -> Micros {
  match self {
    :caught(caught) => caught.time
    :dropped(drop) => drop.time
    :put_back(put_back) => put_back.time
  }
}

test "on any machine, no ball is put back early, and the lines are in time order" (seed: u64) {
  setup = drawn.setup(seed, has_refill: true)
  wait = (setup.refill else panic("it has a refill")) * setup.plan.machine.beat * 1000
  var show = setup.show(), fell_at = Map<Ball, Micros>(), times = List<Micros>()
  show.finish(outcome => {
    times.push(outcome.time())
    if outcome is :dropped(drop) { fell_at[drop.airborne.ball] = drop.time }
    if outcome is :put_back(PutBack { ball, time, .. }) { expect time >= fell_at[ball] + wait }
  })

  expect times.is_sorted()
}

test "a ball that's back just as a beat begins is put back on that beat" {
  // Every beat of a 1 is free once its ball is down, and now and then that's just as one begins.
  conditions = Conditions { blind: true, throw_error: 20 }
  var show = Setup("1", strong, conditions, beats: 300_000, refill: 2).show()
  var fell_at = 0, ties = 0
  show.finish(outcome => {
    if outcome is :dropped(drop) { fell_at = drop.time }
    if outcome is :put_back(put_back) {
      expect put_back.time == (fell_at + 640_000).round_up(320_000)
      ties += Int(put_back.time == fell_at + 640_000)
    }
  })

  expect ties > 0
}
