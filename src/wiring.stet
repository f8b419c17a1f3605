// All that passes between the machine and its controller.
import ./motor { Reading, Stroke }
import ./pattern { Cup }
import ./units { Microns, Micros, Velocity }

// Neither sensor can tell one ball from another, and nothing reports a drop.
pub type Signal = beam_broken(beam: Size, time: Micros) | cup_loaded(Cup)

// The two motors' encoders, which the controller can read whenever it acts.
pub data Encoders { now: Micros, left: Reading, right: Reading }

pub fn Encoders.of(self, cup: Cup) -> Reading {
  if cup is :left { @left } else { @right }
}

pub type Order =
  | slide(Cup, Stroke, target: Microns?)  // Where the cup is to stop. A throw stroke has none.
  | kick(Cup, Velocity)                   // The ball also keeps the cup's own sideways speed.
  | feed(Cup)
