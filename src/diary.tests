// Keeps everything that happens to each throw, and works out the cause of a drop from that and the
// table in README.md. It uses none of src/drops.stet's logic, and never asks the controller what it
// believes.
import ./balls { Airborne }
import ./conditions { spread }
import ./drawn { Setup }
import ./drops { Belief, Cause, Drop, Miss }
import ./estimator { Estimate, Sighting }
import ./flight { Flight }
import ./motor { Reading }
import ./pattern { Beat, Cup, cup_on }
import ./plan { intended_flight }
import ./units { Micros, Velocity }
import ./world { World }

// A report that the controller put down to a throw, and the throw that really broke the beam.
pub data Report { sighting: Sighting, source: Beat }

data Entry { release: Reading, kick: Velocity, flight: Flight, reports: List<Report> = [] }

pub type Diary {
  setup: Setup,
  throws: Map<Beat, Entry> = Map(),
  catch_times: Map<Beat, Micros> = Map(),  // By the beat that the cup was working on.
  pub readonly drops: List<Drop> = [],
}

pub fn Diary.new(setup: Setup) -> Diary { Diary { setup } }

pub fn Diary.add_throw(edit self, airborne: Airborne, release: Reading, kick: Velocity) {
  @throws[airborne.thrown_on] = Entry { release, kick, flight: airborne.flight }
}

pub fn Diary.add_report(edit self, credited: Beat, report: Report) {
  @throws[credited].reports.push(report)
}

pub fn Diary.add_catch(edit self, cup: Cup, time: Micros) {
  @catch_times[@cup_beat(cup, time)] = time
}

pub fn Diary.add_collision(edit self, earlier: Airborne, later: Airborne, time: Micros) {
  (one, other) = (@unrushed(earlier.thrown_on), @unrushed(later.thrown_on))
  would_collide = other.first_contact(one, @setup.plan.machine.ball * 1000) is not none
  cause: Cause = if would_collide { :collision } else { :rushed_throw }
  height = earlier.flight.position_at(time).y
  @drops.push(Drop { airborne: earlier, time, cause, mishap: :hit(later.ball, height) })
  @drops.push(Drop { airborne: later, time, cause, mishap: :hit(earlier.ball, height) })
}

pub fn Diary.add_miss(edit self, airborne: Airborne, time: Micros, world: World) {
  beat = airborne.thrown_on
  due = beat + @setup.plan.pattern.throw_on(beat)
  cup = cup_on(due)

  // A ball that's caught in this one's place is taken for it.
  was_replaced = @catch_times.get(due) is some(caught) and caught > airborne.flight.start
  is_given_up = was_replaced or @cup_beat(cup, time) > due
  miss = Miss {
    due,
    landing_point: airborne.flight.landing_point(),
    unrushed_landing: @unrushed(beat).landing_point(),
    cup_position: world.encoders(time).of(cup).position,
    is_cup_full: world.balls.in_cup(cup) is not none,
    cup_beat: @cup_beat(cup, time),
    belief: if is_given_up { none } else { @belief(beat) },
    is_mixed_up: @throws[beat].reports.any(report => report.source != beat),
  }

  @drops.push(Drop { airborne, time, cause: @cause_of(miss), mishap: :missed(miss) })
}

// A cup works on each of its beats until that beat's throw, and skips those with a 0. One that has
// only 0s is given a beat that no ball in the show is due on.
fn Diary.cup_beat(self, cup: Cup, time: Micros) -> Beat {
  var beat = Int(cup)
  while @setup.plan.machine.throw_time(beat) < time { beat += 2 }
  while @setup.plan.pattern.throw_on(beat) == 0 and beat < @setup.beats + 35 { beat += 2 }
  beat
}

fn Diary.cause_of(self, miss: Miss) -> Cause {
  (machine, side) = (@setup.plan.machine, cup_on(miss.due).side)
  (inner, outer) = (machine.cup * 500 + 1000, machine.width * 750 - 1000)
  (landing, unrushed) = (side * miss.landing_point, side * miss.unrushed_landing)
  expected = side * (miss.belief?.landing_point else 0)
  off_target = (side * miss.cup_position - expected.clamp(inner, outer)).abs()
  has_arrived = miss.belief is not none and off_target <= 100
  radius = (machine.cup - machine.ball) * 500 - if has_arrived { off_target } else { 0 }

  is_in_reach = inner - radius <= landing <= outer + radius
  if not is_in_reach and inner - radius <= unrushed <= outer + radius { return :rushed_throw }
  if not is_in_reach { return :out_of_reach }
  if miss.cup_beat != miss.due {
    return if miss.cup_beat < miss.due { :too_early } else { :too_late }
  }

  if miss.is_cup_full { return :cup_full }
  if (expected - landing).abs() <= radius { return :slow_motor }
  if miss.belief?.sightings == 0 { return :unseen }
  if miss.is_mixed_up { :mixed_up } else { :misjudged }
}

// The planned throw with the real kick's errors, if the stroke wasn't finished.
fn Diary.unrushed(self, beat: Beat) -> Flight {
  Entry { release, kick, flight, .. } = @throws[beat]
  planned = intended_flight(@setup.plan.pattern, @setup.plan.machine, beat)
  if (release.position - planned.from).abs() <= 100 and release.velocity == planned.across {
    return flight
  }

  (aim_error, strength_error) = (flight.across - release.velocity, flight.up - kick)
  Flight { ..planned, across: planned.across + aim_error, up: planned.up + strength_error }
}

// What the encoders, the kick that was ordered and the reports add up to.
fn Diary.belief(self, beat: Beat) -> Belief {
  Entry { release, kick, flight, reports } = @throws[beat]
  launch = Flight {
    start: flight.start,
    from: release.position,
    across: release.velocity,
    up: kick,
  }

  var estimate = Estimate(launch, spread(@setup.conditions.worst_kick_error(kick)))
  for report in reports { estimate.update(report.sighting) }
  Belief { landing_point: estimate.flight.landing_point(), sightings: reports.size }
}
