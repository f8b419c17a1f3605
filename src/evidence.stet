// Notes what's needed to explain a drop as the show goes on, and hands the facts to src/drops.stet
// when a ball falls. It only watches, so it can't change a throw, a catch or a drop.
import ./balls { Airborne, Balls }
import ./controller { Controller }
import ./drops { Belief, Drop, Miss }
import ./flight { Flight }
import ./machine { Machine }
import ./motor { Reading }
import ./pattern { Beat, Cup, cup_on }
import ./plan { Plan, intended_flight }
import ./stand_in { StandIn }
import ./strokes
import ./units { Microns, Micros }
import ./wiring { Encoders }

// What's remembered about a ball's latest throw, in case it's dropped. `unrushed` is the flight
// that the same kick would have given it at the end of the planned stroke.
type ThrowNote { thrown_on: Beat, unrushed: Flight, is_mixed_up: Bool = false }

pub type Evidence {
  notes: List<ThrowNote?>,  // By ball.
  stand_ins: [StandIn; 2],  // By cup.
}

pub fn Evidence.new(plan: Plan) -> Evidence {
  Evidence {
    notes: List.filled(plan.pattern.ball_count(), none),
    stand_ins: [
      StandIn(plan.machine.catch_point(:left)),
      StandIn(plan.machine.catch_point(:right)),
    ],
  }
}

// A cup was sent to wait at this place.
pub fn Evidence.note_errand(edit self, cup: Cup, place: Microns, now: Micros) {
  @stand_ins[Int(cup)].send(place, now)
}

// `release` is the cup's own position and speed as it kicked.
pub fn Evidence.note_kick(edit self, cup: Cup, release: Reading, airborne: Airborne, plan: Plan) {
  Airborne { ball, thrown_on, flight } = airborne
  @stand_ins[Int(cup)].take_over(release, flight.start)

  planned = intended_flight(plan.pattern, plan.machine, thrown_on).release()
  @notes[ball] = ThrowNote { thrown_on, unrushed: unrushed(flight, release, planned) }
}

fn unrushed(flight: Flight, release: Reading, planned: Reading) -> Flight {
  if strokes.is_close(release, planned) { return flight }
  across = flight.across - release.velocity + planned.velocity
  Flight { ..flight, from: planned.position, across }
}

// One beat's throw broke a beam, and the controller put the report down to the `credited` one.
pub fn Evidence.note_report(edit self, thrown_on: Beat, credited: Beat?) {
  if credited is none or credited == thrown_on { return }
  for edit note in @notes {
    if edit note is some(throw) and throw.thrown_on == credited { throw.is_mixed_up = true }
  }
}

// For a ball that has just come down without being caught.
pub fn Evidence.explain_miss(
  self,
  airborne: Airborne,
  balls: Balls,
  encoders: Encoders,
  controller: Controller,
) -> Drop {
  due = airborne.thrown_on + controller.pattern.throw_on(airborne.thrown_on)
  (cup, note, now) = (cup_on(due), @note_on(airborne), encoders.now)
  is_cup_full = balls.in_cup(cup) is not none
  miss = Miss {
    due,
    landing_point: airborne.flight.landing_point(),
    unrushed_landing: note.unrushed.landing_point(),
    cup_position: encoders.of(cup).position,
    strongest_position: if is_cup_full { none } else { @stand_ins[Int(cup)].position_at(now) },
    is_cup_full,
    cup_beat: controller.next_beat(cup),
    belief: controller.track_due(due).map(track => Belief {
      landing_point: track.estimate.flight.landing_point(),
      sightings: track.sightings,
    }),
    is_mixed_up: note.is_mixed_up,
  }

  cause = drops.diagnose_miss(miss, controller.machine)
  Drop { airborne, time: now, cause, mishap: :missed(miss) }
}

// Returns the two balls' drops, in the same order.
pub fn Evidence.explain_collision(
  self,
  earlier: Airborne,
  later: Airborne,
  machine: Machine,
  now: Micros,
) -> (Drop, Drop) {
  cause = drops.diagnose_collision(@note_on(earlier).unrushed, @note_on(later).unrushed, machine)
  height = earlier.flight.position_at(now).y
  (
    Drop { airborne: earlier, time: now, cause, mishap: :hit(later.ball, height) },
    Drop { airborne: later, time: now, cause, mishap: :hit(earlier.ball, height) },
  )
}

fn Evidence.note_on(self, airborne: Airborne) -> ThrowNote {
  @notes[airborne.ball] else panic("every throw is noted")
}
