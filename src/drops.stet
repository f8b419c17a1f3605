// Works out why a ball was dropped, by setting the truth beside what the controller believed.
import ./balls { Airborne, Ball }
import ./flight { Flight }
import ./machine { Machine, Rail }
import ./pattern { Beat, cup_on }
import ./strokes { stopping_error }
import ./units { Microns, Micros, millimeter }

pub table Cause   | label: Str {
  collision       | "collision"
  rushed_throw    | "rushed throw"
  out_of_reach    | "out of reach"
  too_early       | "too early"
  too_late        | "too late"
  cup_full        | "cup full"
  slow_motor      | "slow motor"
  late_prediction | "late prediction"
  unseen          | "unseen"
  mixed_up        | "mixed up"
  misjudged       | "misjudged"
}

// The controller's last word on a ball.
pub data Belief { landing_point: Microns, sightings: Size }

// The facts about a ball that came down without being caught.
pub data Miss {
  due: Beat,
  landing_point: Microns,
  unrushed_landing: Microns,  // Where the same kick would have sent it after a finished stroke.
  cup_position: Microns,      // This and the next two are about the cup that it was meant for.
  is_cup_full: Bool,
  cup_beat: Beat,  // The beat that the cup was working toward.
  belief: Belief?,
  is_mixed_up: Bool,  // Whether another ball's sighting was put down to it.
}

pub type Mishap = hit(other: Ball, height: Microns) | missed(Miss)

pub data Drop { airborne: Airborne, time: Micros, cause: Cause, mishap: Mishap }

// When several things went wrong, this names the first that would have lost the ball by itself.
pub fn diagnose_miss(miss: Miss, machine: Machine) -> Cause {
  // The motor is never blamed if its cup was where it had been sent.
  claim if result is :slow_motor and is_off_the_mouth(miss, machine) {
    was_on_its_way(miss, machine)
  }

  rail = machine.usable_rail(cup_on(miss.due))
  radius = machine.catch_radius() - miss.rounding(rail)
  reach = rail.widened(radius)
  if not reach.has(miss.landing_point) {
    return if reach.has(miss.unrushed_landing) { :rushed_throw } else { :out_of_reach }
  }

  if miss.cup_beat < miss.due { return :too_early }
  if miss.cup_beat > miss.due { return :too_late }
  if miss.is_cup_full { return :cup_full }

  belief = miss.belief else panic("a ball is tracked until its beat passes or its cup is filled")
  if (belief.landing_point - miss.landing_point).abs() <= radius { return :slow_motor }
  if miss.is_mixed_up { :mixed_up } else if belief.sightings == 0 { :unseen } else { :misjudged }
}

spec fn is_off_the_mouth(miss: Miss, machine: Machine) -> Bool {
  (miss.landing_point - miss.cup_position).abs() > machine.catch_radius()
}

// Whether the cup was more than 0.1 mm from the place on its rail that's nearest to the prediction.
spec fn was_on_its_way(miss: Miss, machine: Machine) -> Bool {
  belief = miss.belief else return false
  rail = machine.usable_rail(cup_on(miss.due))
  (miss.cup_position - min(max(belief.landing_point, rail.low), rail.high)).abs() > 100
}

// How far from its target a cup was, if it had got there. No motor would have done better, so a
// ball that was lost by this little is put down to the throw or the prediction.
fn Miss.rounding(self, rail: Rail) -> Microns {
  belief = @belief else return 0
  gap = (@cup_position - rail.nearest(belief.landing_point)).abs()
  if gap <= stopping_error { gap } else { 0 }
}

// Takes the flights that two balls that collided would have had after finished throw strokes. If
// those are clear of each other, the motors are to blame.
pub fn diagnose_collision(earlier: Flight, later: Flight, machine: Machine) -> Cause {
  if later.first_contact(earlier, machine.ball * millimeter) is none {
    :rushed_throw
  } else {
    :collision
  }
}
