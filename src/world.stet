// The real cups, balls and beams, with their seeded errors. As each ball is thrown, all that will
// happen to it is worked out and put on an agenda, and time jumps from one event to the next.
import random
import ./balls { Airborne, Ball, Balls }
import ./beam { Beam }
import ./conditions { Conditions }
import ./flight { Flight }
import ./machine { Machine }
import ./motor { Slide, Stroke }
import ./pattern { Beat, Cup }
import ./plan { Plan }
import ./units { Microns, Micros, Velocity, millimeter }
import ./wiring { Encoders }

// What really happened. The controller is told only a part of it.
pub type Happening =
  | beam_broken(beam: Size, stamp: Micros, thrown_on: Beat)
  | caught(Airborne, Cup, off_center: Microns)
  | missed(Airborne)
  | collided(earlier: Airborne, later: Airborne)

pub spec fn balls_lost(happening: Happening) -> [Ball] {
  match happening {
    :beam_broken(_, _, _) | :caught(_, _, _) => []
    :missed(airborne) => [airborne.ball]
    :collided(earlier, later) => [earlier.ball, later.ball]
  }
}

type Event { time: Micros, thrown_on: Beat, kind: EventKind }
type EventKind = report(beam: Size, stamp: Micros) | landing | collision(other: Beat)

fn is_sooner(a: Event, b: Event) -> Bool { a.time < b.time }

pub type World {
  pub readonly balls: Balls,
  pub readonly beams: List<Beam>,
  pub readonly machine: Machine,
  conditions: Conditions,
  pub readonly slides: [Slide; 2],
  pub readonly is_covered: [Bool; 2],  // By cup. One that never throws has a cover on.
  agenda: Heap<Event>,
  // These are apart so that a seed gives the same kicks whatever the beams see.
  kick_errors: random.Rng,
  beam_errors: random.Rng,
}
  // Slide proves that it keeps to these limits.
  claim every slide in @slides {
    slide.limits.speed == @machine.speed * 1000 and slide.limits.acceleration == @machine.accel
  }
  claim every cup: Cup {
    if @is_covered[Int(cup)] { @balls.in_cup(cup) is none }
  }
  claim every method {
    @balls.total == old @balls.total and @machine == old @machine and @is_covered == old @is_covered
  }
  claim every method except [slide] { @slides == old @slides }

// Whether a cup is on its rail at every moment from the start of its stroke until `end`. The ends
// are written out, so that a slip in `Machine.rail` can't move them.
pub spec fn World.is_on_rail_until(self, cup: Cup, end: Micros) -> Bool {
  slide = @slides[Int(cup)]
  every time in slide.since..=end {
    @machine.cup * 500 <= cup.side * slide.motion_at(time).position <= @machine.width * 750
  }
}

pub fn World.new(plan: Plan, conditions: Conditions, seed: u64) -> World {
  (machine, limits) = (plan.machine, plan.machine.limits())
  World {
    balls: Balls(plan.pattern.ball_count()),
    beams: conditions.beams(plan),
    machine,
    conditions,
    slides: [Slide(limits, machine.catch_point(:left)), Slide(limits, machine.catch_point(:right))],
    is_covered: [not plan.pattern.ever_throws(:left), not plan.pattern.ever_throws(:right)],
    agenda: Heap.of([], is_sooner),
    kick_errors: random.stream(seed, 0),
    beam_errors: random.stream(seed, 1),
  }
}

pub fn World.encoders(self, now: Micros) -> Encoders {
  Encoders { now, left: @slides[0].reading_at(now), right: @slides[1].reading_at(now) }
}

pub fn World.slide(edit self, cup: Cup, stroke: Stroke, now: Micros) {
  // No cup ever leaves its rail. This covers each stroke but the last, which `Show.run_until` does.
  proved require @is_on_rail_until(cup, now)

  @slides[Int(cup)].follow(stroke, now)
}

// Returns whether a ball went into the cup.
pub fn World.feed(edit self, cup: Cup) -> Bool {
  proved require not @is_covered[Int(cup)]

  @balls.feed(cup)
}

pub fn World.put_back(edit self, cup: Cup) -> Ball {
  proved require not @is_covered[Int(cup)]

  @balls.put_back(cup)
}

pub fn World.kick(edit self, cup: Cup, kick: Velocity, beat: Beat, now: Micros) -> Airborne {
  require 0 < kick <= @machine.top_kick()

  // Whatever the seed, a ball leaves within `--throw-error` of the kick that was ordered.
  claim 1000 * (result.flight.up - kick).abs() <= kick * @conditions.throw_error.units

  release = @slides[Int(cup)].reading_at(now)
  worst = @conditions.worst_kick_error(kick)
  across = release.velocity + draw_error(edit @kick_errors, worst)
  up = kick + draw_error(edit @kick_errors, worst)
  flight = Flight { start: now, from: release.position, across, up }

  @agenda.push(Event { time: flight.landing_time(), thrown_on: beat, kind: :landing }, is_sooner)
  @schedule_reports(flight, beat)
  for other in @balls.flying {
    if flight.first_contact(other.flight, @machine.ball * millimeter) is some(time) {
      @agenda.push(Event { time, thrown_on: beat, kind: :collision(other.thrown_on) }, is_sooner)
    }
  }

  @balls.throw(cup, beat, flight)
}

fn World.schedule_reports(edit self, flight: Flight, thrown_on: Beat) {
  for index, beam in @beams {
    beam.each_crossing(flight, crossing => {
      if @beam_errors.below(100) < @conditions.miss { return }
      stamp = crossing + draw_error(edit @beam_errors, @conditions.jitter)
      time = crossing + @conditions.report_delay()
      @agenda.push(Event { time, thrown_on, kind: :report(index, stamp) }, is_sooner)
    })
  }
}

// Small errors are likelier than large ones, and none is beyond `worst`.
fn draw_error(edit rng: random.Rng, worst: Int) -> Int {
  rng.below(worst + 1) - rng.below(worst + 1)
}

// Carries out the next event, if there's one by the deadline, and returns it with its time.
pub fn World.step(edit self, deadline: Micros) -> (Micros, Happening)? {
  claim if result is some((time, _)) { time <= deadline }

  // No ball falls unless the result says so.
  claim @balls.fallen
    == old @balls.fallen + if result is some((_, happening)) { balls_lost(happening) } else { [] }

  if (try @agenda.peek()).time > deadline { return none }
  event = try @agenda.pop(is_sooner)
  happening: Happening = match event.kind {
    :report(beam, stamp) => :beam_broken(beam, stamp, event.thrown_on)
    :landing => @land(event.thrown_on, event.time)
    :collision(other) =>
      :collided(@knock_down(other, event.time), @knock_down(event.thrown_on, event.time))
  }

  (event.time, happening)
}

fn World.land(edit self, thrown_on: Beat, now: Micros) -> Happening {
  airborne = @balls.thrown_on(thrown_on)
  place = airborne.flight.landing_point()
  cup = machine.cup_below(place)
  off_center = (place - @slides[Int(cup)].reading_at(now).position).abs()
  if off_center > @machine.catch_radius()
      or @balls.in_cup(cup) is not none
      or @is_covered[Int(cup)] {
    @balls.drop(thrown_on)
    return :missed(airborne)
  }

  @balls.catch_in(cup, thrown_on)
  :caught(airborne, cup, off_center)
}

// Takes a ball out of play in midair. Reports of the beams that it has already broken still arrive.
fn World.knock_down(edit self, thrown_on: Beat, now: Micros) -> Airborne {
  last_report = now + @conditions.report_delay()
  @agenda.retain(
    event => match event.kind {
      :report(_, _) => event.thrown_on != thrown_on or event.time <= last_report
      :landing => event.thrown_on != thrown_on
      :collision(other) => event.thrown_on != thrown_on and other != thrown_on
    },
    is_sooner,
  )

  airborne = @balls.thrown_on(thrown_on)
  @balls.drop(thrown_on)
  airborne
}
