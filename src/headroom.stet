// How hard a machine has to kick, and how much room its balls need overhead.
import ./conditions { Conditions }
import ./flight { gravity }
import ./machine { Machine }
import ./pattern { Pattern }
import ./plan { intended_flight }
import ./units { Velocity, millimeter }

// The kick that's ordered for the pattern's highest throw.
pub fn hardest_kick(pattern: Pattern, machine: Machine) -> Velocity {
  highest = pattern.throws.find_max_by(throw => throw) else panic("a pattern has a throw")
  intended_flight(pattern, machine, highest).up
}

// How many millimeters above the cups' rims the top of a ball can get, after the worst of kicks.
pub fn headroom(pattern: Pattern, machine: Machine, conditions: Conditions) -> Int {
  kick = hardest_kick(pattern, machine)
  fastest = kick + conditions.worst_kick_error(kick)

  // `Flight.peak` rounds down, which could hide a ball that just touches the ceiling.
  peak = (fastest * fastest).ceil_div(2 * gravity)
  (peak + machine.ball * millimeter / 2).ceil_div(millimeter)
}
