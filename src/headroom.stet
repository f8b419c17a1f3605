// How hard a machine has to kick, and how much room its balls need overhead.
part proofs/headroom

import ./conditions { Conditions }
import ./flight { gravity }
import ./machine { Machine }
import ./pattern { Pattern }
import ./plan { intended_flight, kick_for }
import ./units { Velocity, millimeter }

// The kick that's ordered for the pattern's highest throw.
pub fn hardest_kick(pattern: Pattern, machine: Machine) -> Velocity {
  claim every throw in pattern.throws { kick_for(throw, machine) <= result }

  highest = pattern.throws.find_max_by(throw => throw) else panic("a pattern has a throw")
  intended_flight(pattern, machine, highest).up
}

// How many millimeters above the cups' rims the top of a ball can get, after the worst of kicks.
pub fn headroom(pattern: Pattern, machine: Machine, conditions: Conditions) -> Int {
  // It's enough for every throw, however its kick goes wrong.
  claim every throw in pattern.throws {
    every up: Int {
      if throw > 0 and can_leave_at(up, kick_for(throw, machine), conditions) {
        stays_under(result, up, machine)
      }
    }
  }

  kick = hardest_kick(pattern, machine)
  fastest = kick + conditions.worst_kick_error(kick)
  prove every throw in pattern.throws {
    every up: Int {
      if throw > 0 and can_leave_at(up, kick_for(throw, machine), conditions) {
        up * up <= fastest * fastest
      }
    }
  } by {
    a_softer_kick_is_slower(up, kick_for(throw, machine), kick, conditions)
  }

  // `Flight.peak` rounds down, which could hide a ball that just touches the ceiling.
  peak = (fastest * fastest).ceil_div(2 * gravity)
  (peak + machine.ball * millimeter / 2).ceil_div(millimeter)
}

spec fn can_leave_at(up: Velocity, kick: Velocity, conditions: Conditions) -> Bool {
  1000 * (up - kick).abs() <= kick * conditions.throw_error.units
}

// Whether the top of a ball that leaves at this speed stays at or below a height in millimeters.
// Nothing is rounded.
spec fn stays_under(height: Int, up: Velocity, machine: Machine) -> Bool {
  up * up <= 2 * gravity * (height * 1000 - machine.ball * 500)
}
