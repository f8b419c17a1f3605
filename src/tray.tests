// The tray and the feeder, in whole shows with a refill.
import ./balls { Ball, Census }
import ./conditions { Conditions }
import ./drawn
import ./evidence { balls_thrown, checked_drops }
import ./machine { Machine }
import ./plain_show { PlainShow }
import ./score { Outcome, PutBack }
import ./setups { Setup, hasty, perfect, strong }
import ./show { Show, Tally }

// Perfect throws of this pattern collide at 1.314 s. The two balls were due on beats 5 and 7,
// counting from 0, which begin at 1.6 s and 2.24 s.
fn colliding(refill: Int) -> Setup { Setup("423", Machine {}, perfect, refill: refill) }

fn Show.put_backs_until(edit self, time: Micros) -> List<PutBack> {
  var found = List<PutBack>()
  @run_until(time, outcome => if outcome is :put_back(put_back) { found.push(put_back) })
  found
}

test "a dropped ball counts as held from the microsecond that its time is up" {
  var show = colliding(6).show()
  show.run_until(1_400_000, _ => {})
  back = show.tray.waiting[0].time + 6 * 320_000
  show.run_until(back - 1, _ => {})
  before = show.tally()
  show.run_until(back, _ => {})
  expect before.dropped == 2
  expect show.tally() == Tally { held: before.held + 2, flying: before.flying, dropped: 0 }
}

test "a ball that's back just as a beat begins is put back on that beat" {
  // Every beat of a 1 is free once its ball is down, and now and then that's just as one begins.
  conditions = Conditions { blind: true, throw_error: 20 }
  var show = Setup("1", strong, conditions, beats: 300_000, refill: 2).show()
  var fell_at = 0, ties = 0
  show.finish(outcome => {
    if outcome is :dropped(drop) { fell_at = drop.time }
    if outcome is :put_back(put_back) {
      expect put_back.time == (fell_at + 640_000).round_up(320_000)
      ties += Int(put_back.time == fell_at + 640_000)
    }
  })

  expect ties > 0
}

test "balls that fell together are put back in the order of their drops, and thrown" {
  var show = colliding(6).show()
  show.run_until(1_400_000, _ => {})
  expect show.tray.waiting.map(drop => drop.airborne.ball) == [2, 1]
  expect show.put_backs_until(4_160_000) == [
    PutBack { ball: 2, beat: 11, time: 3_520_000 },
    PutBack { ball: 1, beat: 13, time: 4_160_000 },
  ]
  expect show.world.balls.thrown_on(11).ball == 2 and show.world.balls.in_cup(:right) == 1
  expect show.tray.waiting.is_empty() and show.score.put_back == 2
}

test "a beat whose ball has collided isn't refilled, but the next one with no ball thrown is" {
  var show = colliding(1).show()
  expect show.put_backs_until(2_559_999).is_empty()
  expect show.put_backs_until(2_560_000) == [PutBack { ball: 2, beat: 8, time: 2_560_000 }]
}

test "with a refill, a show goes on to its last beat even if every ball is down" {
  conditions = Conditions { throw_error: 20, blind: true }
  show = Setup("3", Machine {}, conditions, refill: 100_000).play().show
  expect show.is_over() and show.now == 63_904_000
  expect show.tally() == Tally { held: 0, flying: 0, dropped: 3 }
}

// Returns how many balls were put back, having checked each, and the tally at every pause.
fn expect_plain_refills(setup: Setup) -> Int {
  var show = setup.show(), plain = PlainShow(setup), put_backs = List<PutBack>()
  while not show.is_over() {
    put_backs += show.put_backs_until(show.now + setup.plan.machine.beat * 250)
    plain.run_until(show.now)
    expect put_backs == plain.put_backs
    Census { unfed, in_cups, flying, .. } = plain.world.balls.census()
    held = unfed + in_cups + plain.feeder.returned.size
    expect show.tally() == Tally { held, flying, dropped: plain.tray.size }
  }

  expect show.controller.beat == setup.beats and show.score.put_back == put_backs.size
  put_backs.size
}

test "on any machine, balls are put back as a plain tray and feeder would do it" (seed: u64) {
  _ = expect_plain_refills(drawn.setup(seed, has_refill: true))
}

test "strays don't upset a refill, and no new ball is kept in the feeder by one" (seed: u64) {
  (text, refill) = (each("51", "24", "204", "2015", "2415"), each(1, 3))
  conditions = Conditions { throw_error: 10 }
  var put_back = 0
  for offset in 0..10 {
    setup = Setup(text, hasty, conditions, seed +% u64(offset), beats: 100, refill: refill)
    put_back += expect_plain_refills(setup)
    _ = checked_drops(setup)
    expect balls_thrown(setup.play().show.evidence) == setup.plan.pattern.ball_count()
  }

  expect put_back > 0
}

// With so many balls and such wild kicks, a stray often takes an opening beat.
fn crowded_opening(seed: u64) -> Setup {
  wild = Machine { beat: 50, carry: 0, cup: 500, ball: 20, speed: 20_000, accel: 500, kick: 9000 }
  Setup(each("f", "k", "z"), wild, Conditions { throw_error: 20 }, seed, beats: 60, refill: 1)
}

test "no ball is put back while one that missed its opening beat is waiting" (seed: u64) {
  setup = crowded_opening(seed)
  var show = setup.show(), called_for = 0
  for beat in 0..setup.beats {
    called_for += Int(setup.plan.pattern.needs_new_ball(beat))
    if show.put_backs_until(setup.plan.machine.catch_time(beat)).is_empty() { continue }
    expect balls_thrown(show.evidence) == called_for
  }
}

test "a ball that missed its opening beat is fed when a plain feeder would feed it" (seed: u64) {
  _ = expect_plain_refills(crowded_opening(seed))
}

fn Outcome.time(self) -> Micros {
  match self {
    :caught(caught) => caught.time
    :dropped(drop) => drop.time
    :put_back(put_back) => put_back.time
  }
}

test "on any machine, a refill changes nothing until a ball is put back" (seed: u64) {
  setup = drawn.setup(seed, has_refill: true)
  var with_tray = setup.show(), without = Setup { ..setup, refill: none }.show()
  var seen = List<Outcome>(), expected = List<Outcome>()
  with_tray.finish(outcome => seen.push(outcome))
  without.finish(outcome => expected.push(outcome))
  first = seen.find_where(outcome => outcome is :put_back(_)) else {
    expect seen == expected and with_tray.score == without.score
    expect with_tray.tray.waiting == without.tray.waiting
    return
  }

  :put_back(PutBack { time, .. }) = seen[first] else panic("that's what was found")
  expect seen[..first] == expected.filter(outcome => outcome.time() <= time)
}

test "on any machine, no ball is put back early, and the lines are in time order" (seed: u64) {
  setup = drawn.setup(seed, has_refill: true)
  wait = (setup.refill else panic("it has a refill")) * setup.plan.machine.beat * 1000
  var show = setup.show(), fell_at = Map<Ball, Micros>(), times = List<Micros>()
  show.finish(outcome => {
    times.push(outcome.time())
    if outcome is :dropped(drop) { fell_at[drop.airborne.ball] = drop.time }
    if outcome is :put_back(PutBack { ball, time, .. }) { expect time >= fell_at[ball] + wait }
  })

  expect times.is_sorted()
}
