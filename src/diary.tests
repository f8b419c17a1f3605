// Keeps everything that happens to each throw, and works out the cause of a drop from that and the
// table in README.md. It uses none of src/drops.stet's logic, and never asks the controller what it
// believes.
import ./balls { Airborne }
import ./conditions { spread }
import ./drops { Belief, Cause, Drop, Miss }
import ./estimator { Estimate, Sighting }
import ./flight { Flight }
import ./motor { Limits, Reading }
import ./pattern { Beat, Cup, cup_on }
import ./plan { intended_flight }
import ./setups { Setup }
import ./strokes
import ./units { Microns, Micros, Velocity }
import ./world { World }

// A report that the controller put down to a throw, and the throw that really broke the beam.
pub data Report { sighting: Sighting, source: Beat }

data Entry { release: Reading, kick: Velocity, flight: Flight, reports: List<Report> = [] }

// An empty cup was sent to this place.
data Errand { cup: Cup, time: Micros, place: Microns }

pub type Diary {
  setup: Setup,
  throws: Map<Beat, Entry> = Map(),
  catch_times: Map<Beat, Micros> = Map(),  // By the beat that the cup was working on.
  errands: List<Errand> = [],              // Those since each cup's last kick.
  pub readonly drops: List<Drop> = [],
}

pub fn Diary.new(setup: Setup) -> Diary { Diary { setup } }

pub fn Diary.add_throw(edit self, airborne: Airborne, release: Reading, kick: Velocity) {
  @throws[airborne.thrown_on] = Entry { release, kick, flight: airborne.flight }
  @errands.retain(errand => errand.cup != cup_on(airborne.thrown_on))
}

// Notes that an empty cup was given a stroke while `next_throw` was the next beat to have its
// throw, and returns the place that it should have been sent to.
pub fn Diary.add_errand(edit self, cup: Cup, time: Micros, next_throw: Beat) -> Microns {
  machine = @setup.plan.machine
  due = @cup_beat(cup, machine.throw_time(next_throw))
  var place = machine.catch_point(cup)
  for beat, _ in @throws {
    if beat + @setup.plan.pattern.throw_on(beat) == due and not @was_replaced(beat, due) {
      place = machine.usable_rail(cup).nearest(@belief(beat).landing_point)
    }
  }

  @errands.push(Errand { cup, time, place })
  place
}

pub fn Diary.add_report(edit self, credited: Beat, report: Report) {
  @throws[credited].reports.push(report)
}

// A ball that's put back fills its cup as a catch does.
pub fn Diary.add_catch(edit self, cup: Cup, time: Micros) {
  @catch_times[@cup_beat(cup, time)] = time
}

pub fn Diary.add_collision(edit self, earlier: Airborne, later: Airborne, time: Micros) {
  (one, other) = (@unrushed(earlier.thrown_on), @unrushed(later.thrown_on))
  would_collide = other.first_contact(one, @setup.plan.machine.ball * 1000) is not none
  cause: Cause = if would_collide { :collision } else { :rushed_throw }
  height = earlier.flight.position_at(time).y
  @drops.push(Drop { airborne: earlier, time, cause, mishap: :hit(later.ball, height) })
  @drops.push(Drop { airborne: later, time, cause, mishap: :hit(earlier.ball, height) })
}

pub fn Diary.add_miss(edit self, airborne: Airborne, time: Micros, world: World) {
  beat = airborne.thrown_on
  due = beat + @setup.plan.pattern.throw_on(beat)
  cup = cup_on(due)
  is_given_up = @was_replaced(beat, due) or @cup_beat(cup, time) > due
  is_cup_full = world.balls.in_cup(cup) is not none
  miss = Miss {
    due,
    landing_point: airborne.flight.landing_point(),
    unrushed_landing: @unrushed(beat).landing_point(),
    cup_position: world.encoders(time).of(cup).position,
    strongest_position: if is_cup_full { none } else { @strongest_position(cup, time) },
    is_cup_full,
    cup_beat: @cup_beat(cup, time),
    belief: if is_given_up { none } else { @belief(beat) },
    is_mixed_up: @throws[beat].reports.any(report => report.source != beat),
  }

  @drops.push(Drop { airborne, time, cause: @cause_of(miss), mishap: :missed(miss) })
}

// A ball that's caught in this one's place is taken for it.
fn Diary.was_replaced(self, beat: Beat, due: Beat) -> Bool {
  @catch_times.get(due) is some(caught) and caught > @throws[beat].flight.start
}

// Where an empty cup would be if the strongest motor had run its errands. The first comes at the
// moment of the kick, unless the cup has been at rest since the show began.
fn Diary.strongest_position(self, cup: Cup, time: Micros) -> Microns {
  var reading = Reading { position: @setup.plan.machine.catch_point(cup), velocity: 0 }
  for beat, entry in @throws {
    if cup_on(beat) == cup { reading = entry.release }
  }

  errands = @errands.filter(errand => errand.cup == cup)
  for at, errand in errands {
    stroke =
      strokes.return_stroke(reading, errand.place, Limits { speed: 20_000_000, acceleration: 500 })
    end = errands.get(at + 1)?.time else time
    reading = stroke.reading_after(end - errand.time, reading, 500)
  }

  reading.position
}

// A cup works on each of its beats until that beat's throw, and skips those with a 0. One that has
// only 0s is given a beat that no ball in the show is due on.
fn Diary.cup_beat(self, cup: Cup, time: Micros) -> Beat {
  var beat = Int(cup)
  while @setup.plan.machine.throw_time(beat) < time { beat += 2 }
  while @setup.plan.pattern.throw_on(beat) == 0 and beat < @setup.beats + 35 { beat += 2 }
  beat
}

fn Diary.cause_of(self, miss: Miss) -> Cause {
  (machine, side) = (@setup.plan.machine, cup_on(miss.due).side)
  (inner, outer) = (machine.cup * 500 + 1000, machine.width * 750 - 1000)
  (landing, unrushed) = (side * miss.landing_point, side * miss.unrushed_landing)
  expected = side * (miss.belief?.landing_point else 0)
  off_target = (side * miss.cup_position - expected.clamp(inner, outer)).abs()
  has_arrived = miss.belief is not none and off_target <= 100
  radius = (machine.cup - machine.ball) * 500 - if has_arrived { off_target } else { 0 }

  is_in_reach = inner - radius <= landing <= outer + radius
  if not is_in_reach and inner - radius <= unrushed <= outer + radius { return :rushed_throw }
  if not is_in_reach { return :out_of_reach }
  if miss.cup_beat != miss.due {
    return if miss.cup_beat < miss.due { :too_early } else { :too_late }
  }

  strongest = miss.strongest_position else return :cup_full
  if (expected - landing).abs() <= radius {
    off_center = (strongest - miss.landing_point).abs()
    return if 2 * off_center + machine.ball * 1000 <= machine.cup * 1000 {
      :slow_motor
    } else {
      :late_prediction
    }
  }

  if miss.belief?.sightings == 0 { return :unseen }
  if miss.is_mixed_up { :mixed_up } else { :misjudged }
}

// The planned throw with the real kick's errors, if the stroke wasn't finished.
fn Diary.unrushed(self, beat: Beat) -> Flight {
  Entry { release, kick, flight, .. } = @throws[beat]
  planned = intended_flight(@setup.plan.pattern, @setup.plan.machine, beat)
  if (release.position - planned.from).abs() <= 100 and release.velocity == planned.across {
    return flight
  }

  (aim_error, strength_error) = (flight.across - release.velocity, flight.up - kick)
  Flight { ..planned, across: planned.across + aim_error, up: planned.up + strength_error }
}

// What the encoders, the kick that was ordered and the reports add up to.
fn Diary.belief(self, beat: Beat) -> Belief {
  Entry { release, kick, flight, reports } = @throws[beat]
  launch = Flight {
    start: flight.start,
    from: release.position,
    across: release.velocity,
    up: kick,
  }

  var estimate = Estimate(launch, spread(@setup.conditions.worst_kick_error(kick)))
  for report in reports { estimate.update(report.sighting) }
  Belief { landing_point: estimate.flight.landing_point(), sightings: reports.size }
}
