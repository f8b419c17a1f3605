// Works out why a ball was dropped, by setting the truth beside what the controller believed.
import ./balls { Airborne, Ball }
import ./flight { Flight }
import ./machine { Machine, Rail }
import ./pattern { Beat, cup_on }
import ./strokes { stopping_error }
import ./units { Microns, Micros, millimeter }

pub table Cause   | label: Str {
  collision       | "collision"
  rushed_throw    | "rushed throw"
  out_of_reach    | "out of reach"
  too_early       | "too early"
  too_late        | "too late"
  cup_full        | "cup full"
  slow_motor      | "slow motor"
  late_prediction | "late prediction"
  unseen          | "unseen"
  mixed_up        | "mixed up"
  misjudged       | "misjudged"
}

// The controller's last word on a ball.
pub data Belief { landing_point: Microns, sightings: Size }

// The facts about a ball that came down without being caught.
pub data Miss {
  due: Beat,
  landing_point: Microns,
  unrushed_landing: Microns,     // Where the same kick would have sent it after a finished stroke.
  cup_position: Microns,         // This and the next three are about the cup that it was meant for.
  strongest_position: Microns?,  // Where the strongest motor would have had it, if it was empty.
  is_cup_full: Bool,
  cup_beat: Beat,  // The beat that the cup was working toward.
  belief: Belief?,
  is_mixed_up: Bool,  // Whether another ball's sighting was put down to it.
}

pub type Mishap = hit(other: Ball, height: Microns) | missed(Miss)

pub data Drop { airborne: Airborne, time: Micros, cause: Cause, mishap: Mishap }

// When several things went wrong, this names the first that would have lost the ball by itself.
pub fn diagnose_miss(miss: Miss, machine: Machine) -> Cause {
  // The motor is never blamed, nor a prediction called late, if the cup was where it had been sent.
  claim if result is :slow_motor | :late_prediction and is_off_the_mouth(miss, machine) {
    was_on_its_way(miss, machine)
  }

  // The motor is blamed only if the strongest would have caught the ball, and lateness only if not.
  claim if result is :slow_motor { would_be_caught(miss, machine) }
  claim if result is :late_prediction { not would_be_caught(miss, machine) }

  // A motor that did just what the strongest would have done is never called slow.
  claim if miss.strongest_position == miss.cup_position and is_off_the_mouth(miss, machine) {
    result is not :slow_motor
  }

  rail = machine.usable_rail(cup_on(miss.due))
  radius = machine.catch_radius() - miss.rounding(rail)
  reach = rail.widened(radius)
  if not reach.has(miss.landing_point) {
    return if reach.has(miss.unrushed_landing) { :rushed_throw } else { :out_of_reach }
  }

  if miss.cup_beat < miss.due { return :too_early }
  if miss.cup_beat > miss.due { return :too_late }
  if miss.is_cup_full { return :cup_full }

  belief = miss.belief else panic("a ball is tracked until its beat passes or its cup is filled")
  if (belief.landing_point - miss.landing_point).abs() <= radius {
    best = miss.strongest_position else panic("the cup is empty")
    would_catch = (miss.landing_point - best).abs() <= machine.catch_radius()
    return if would_catch { :slow_motor } else { :late_prediction }
  }

  if miss.is_mixed_up { :mixed_up } else if belief.sightings == 0 { :unseen } else { :misjudged }
}

spec fn is_off_the_mouth(miss: Miss, machine: Machine) -> Bool {
  (miss.landing_point - miss.cup_position).abs() > machine.catch_radius()
}

// Whether both edges of the ball would have been inside the strongest motor's empty cup.
spec fn would_be_caught(miss: Miss, machine: Machine) -> Bool {
  middle = miss.strongest_position else return false
  not miss.is_cup_full
    and middle - machine.cup * 500 <= miss.landing_point - machine.ball * 500
    and miss.landing_point + machine.ball * 500 <= middle + machine.cup * 500
}

// Whether the cup was more than 0.1 mm from the place on its rail that's nearest to the prediction.
spec fn was_on_its_way(miss: Miss, machine: Machine) -> Bool {
  belief = miss.belief else return false
  rail = machine.usable_rail(cup_on(miss.due))
  (miss.cup_position - min(max(belief.landing_point, rail.low), rail.high)).abs() > 100
}

// How far from its target a cup was, if it had got there. No motor would have done better, so a
// ball that was lost by this little is put down to the throw or the prediction.
fn Miss.rounding(self, rail: Rail) -> Microns {
  belief = @belief else return 0
  gap = (@cup_position - rail.nearest(belief.landing_point)).abs()
  if gap <= stopping_error { gap } else { 0 }
}

// Takes the flights that two balls that collided would have had after finished throw strokes. If
// those are clear of each other, the motors are to blame.
pub fn diagnose_collision(earlier: Flight, later: Flight, machine: Machine) -> Cause {
  if later.first_contact(earlier, machine.ball * millimeter) is none {
    :rushed_throw
  } else {
    :collision
  }
}
