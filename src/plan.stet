// Turns a pattern into the motor movements of a performance in which nothing goes wrong, or says
// why the motors can't make them.
import ./flight { Flight, gravity }
import ./machine { Machine }
import ./motor { Acceleration, Reading, Stroke, max_acceleration }
import ./pattern { Beat, Pattern, cup_on }
import ./strokes
import ./units { Microns, Micros, Velocity, millimeter, mm }

// One beat's work, from a catch at rest until the cup is back at rest for its next one.
pub data Step { beat: Beat, flight: Flight, throw_stroke: Stroke, return_stroke: Stroke }

pub type Obstacle =
  | weak_kick(Velocity)
  | slow_slide(Velocity)
  | late_throw
  | off_the_rail
  | late_return

pub data Infeasible { beat: Beat, obstacle: Obstacle }

pub Infeasible is Shown {
  fn text(self) -> Text {
    (beat, cup) = (@beat + 1, cup_on(@beat).name)
    match @obstacle {
      :weak_kick(speed) => "the throw on beat {beat} needs --kick {speed.ceil_div(millimeter)}"
      :slow_slide(speed) => "the throw on beat {beat} needs --speed {speed.ceil_div(millimeter)}"
      :late_throw => "the {cup} cup can't finish its throw stroke in time on beat {beat}"
      :off_the_rail => "the throw on beat {beat} would run the {cup} cup off its rail"
      :late_return => "the {cup} cup can't get back in time after its throw on beat {beat}"
    }
  }
}

// A pattern, and a machine that can juggle it.
pub type Plan {
  pub readonly pattern: Pattern,
  pub readonly machine: Machine,
  pub readonly steps: List<Step>,  // One cycle's throws. A beat with a 0 has no step.
}

pub fn Plan.new(pattern: Pattern, machine: Machine) -> Plan {
  claim if succeeds { result.pattern == pattern }

  // A pattern of odd length starts on the other cup the second time around.
  cycle = pattern.throws.size * (1 + pattern.throws.size % 2)
  var steps = List<Step>()
  for beat in 0..cycle {
    if pattern.throw_on(beat) > 0 { steps.push(plan_step(pattern, machine, beat)) }
  }

  Plan { pattern, machine, steps }
}

// The flight that a beat's throw is meant to have.
pub fn intended_flight(pattern: Pattern, machine: Machine, beat: Beat) -> Flight {
  claim result.up == kick_for(pattern.throw_on(beat), machine)

  landing = beat + pattern.throw_on(beat)
  start = machine.throw_time(beat)
  from = machine.throw_point(cup_on(beat))
  to = machine.catch_point(cup_on(landing))
  Flight { ..flight.between(from, to, machine.catch_time(landing) - start), start }
}

// The kick that keeps a ball aloft for this many beats, less its time in the cup.
pub spec fn kick_for(throw: Int, machine: Machine) -> Velocity {
  gravity * (throw * machine.beat * 1000 - machine.beat * machine.dwell * 10) / 2_000_000
}

// Rounding can put even a perfect throw's catch this far from the catching point. That covers the
// errors of the throw stroke, the flight and the return stroke.
const leeway = 250

// A step has to work from either side of the catching point too. If its cup couldn't make up a
// small error, each throw would add to the last one's.
fn plan_step(pattern: Pattern, machine: Machine, beat: Beat) -> Step {
  catch_point = machine.catch_point(cup_on(beat))
  step = step_from(catch_point, pattern, machine, beat)
  for error in [-leeway, leeway] { _ = step_from(catch_point + error, pattern, machine, beat) }
  step
}

fn step_from(place: Microns, pattern: Pattern, machine: Machine, beat: Beat) -> Step {
  (cup, limits, dwell) = (cup_on(beat), machine.limits(), machine.dwell_time())
  flight = intended_flight(pattern, machine, beat)
  if flight.up > machine.top_kick() { fail Infeasible { beat, obstacle: :weak_kick(flight.up) } }
  if flight.across.abs() > limits.speed {
    fail Infeasible { beat, obstacle: :slow_slide(flight.across.abs()) }
  }

  home = Reading { position: place, velocity: 0 }
  goal = flight.release()
  throw_stroke = strokes.throw_stroke(home, goal, dwell, limits)
  release = throw_stroke.reading_after(dwell, home, limits.acceleration)
  if not strokes.is_close(release, goal) { fail Infeasible { beat, obstacle: :late_throw } }
  rail = machine.usable_rail(cup).widened(-leeway)
  if not strokes.stays_on(rail, throw_stroke, home, dwell, limits) {
    fail Infeasible { beat, obstacle: :off_the_rail }
  }

  return_stroke = strokes.return_stroke(release, home.position, limits)
  if strokes.duration(return_stroke, limits) > time_to_next_catch(pattern, machine, beat) {
    fail Infeasible { beat, obstacle: :late_return }
  }

  Step { beat, flight, throw_stroke, return_stroke }
}

fn time_to_next_catch(pattern: Pattern, machine: Machine, beat: Beat) -> Micros {
  var next = beat + 2
  while pattern.throw_on(next) == 0 { next += 2 }
  machine.catch_time(next) - machine.throw_time(beat)
}

// The weakest motor that could follow the plan, with the rest of the machine as it is. Each is
// tried in turn, since near a limit, rounding can stop a motor that's stronger than one that works.
pub fn least_acceleration(
  pattern: Pattern,
  machine: Machine,
  strongest: Acceleration = max_acceleration,
) -> Acceleration? {
  var hardest: Beat? = none
  for accel in 1..=strongest {
    candidate = Machine { ..machine, accel }
    {
      // Starting with the beat that stopped the last motor saves planning a long pattern each time.
      if hardest is some(beat) { _ = plan_step(pattern, candidate, beat) }
      _ = Plan(pattern, candidate)
      return accel
    } catch e {
      if e.obstacle is :weak_kick(_) | :slow_slide(_) { return none }
      hardest = e.beat
    }
  }

  none
}

// Two planned throws, and the least distance between their balls' middles, to the millimeter below.
pub data NearMiss { earlier: Beat, later: Beat, distance: Microns }

pub fn NearMiss.is_collision(self, machine: Machine) -> Bool {
  @distance < machine.ball * millimeter
}

// Finds the two balls that pass closest in the air. It's none if there's never more than one aloft,
// or none come within the machine's width of each other.
pub fn Plan.nearest_miss(self) -> NearMiss? {
  var nearest: NearMiss? = none
  for step in @steps {
    for later in step.beat + 1..step.beat + @pattern.throw_on(step.beat) {
      if @pattern.throw_on(later) == 0 { continue }
      flight = intended_flight(@pattern, @machine, later)
      to_beat = nearest?.distance else @machine.width * millimeter
      if flight.first_contact(step.flight, to_beat) is none { continue }
      clear = (to_beat / millimeter).partition_point(
        below => flight.first_contact(step.flight, (below + 1) * millimeter) is none
      )
      nearest = NearMiss { earlier: step.beat, later, distance: clear * millimeter }
    }
  }

  nearest
}
