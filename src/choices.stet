// A machine whose beat, dwell and carry may still be open, and the settings that `tune` tries.
import cli
import ./machine {
  BeatLength, Carry, Diameter, Dwell, KickSpeed, Machine, SlideSpeed, Width, ball_fits, carry_fits,
  longest_carry,
}
import ./motor { Acceleration }

const usual = Machine {}

// A Machine can't tell an option that's left out from one that's given its default, and a narrow
// one would be refused for a carry that nobody asked for. So this repeats the options, their names
// and the two messages of `Machine` in src/machine.stet, where the ranges, the defaults and the
// rules are. `watch_arguments` in src/report.stet spells the names too. Change all three together.
pub data Choices {
  // the length of a beat (by default, each of 200 to 800 in steps of 20)
  beat: BeatLength? = none,
  // how much of its beat a ball spends in the cup (by default, each of 30 to 90 in steps of 5)
  dwell: Dwell? = none,
  speed: SlideSpeed = usual.speed,    // the top speed of a cup along its rail
  accel: Acceleration = usual.accel,  // the strongest motor to try
  kick: KickSpeed = usual.kick,       // the fastest that a cup can kick a ball upward
  width: Width = usual.width,         // the distance between the two catching points
  // how far inward a cup carries a ball to throw it (by default, each step of 25 that fits)
  carry: Carry? = none,
  cup: Diameter = usual.cup,    // the width of a cup's mouth
  ball: Diameter = usual.ball,  // the width of a ball
}
  where ball_fits(ball, cup), "--ball has to be less than --cup",
    carry_fits(carry else 0, width, cup), "--width is too small for --carry and --cup"

pub Choices is cli.Cli {
  beat as "--beat MS",
  dwell as "--dwell PERCENT",
  speed as "--speed MM/S",
  accel as "--accel M/S2",
  kick as "--kick MM/S",
  width as "--width MM",
  carry as "--carry MM",
  cup as "--cup MM",
  ball as "--ball MM"
}

// The three things that `tune` varies. The motor isn't one of them, and is always given apart.
pub data Setting { beat: BeatLength, dwell: Dwell, carry: Carry }

pub fn Choices.settings(self) -> List<Setting> {
  var settings = List<Setting>()
  for beat in values(@beat, 200, 800, 20) {
    for dwell in values(@dwell, 30, 90, 5) {
      for carry in values(@carry, 0, longest_carry(@width, @cup), 25) {
        settings.push(Setting { beat, dwell, carry })
      }
    }
  }

  settings
}

// The user's machine, with this setting and this motor.
pub fn Choices.machine(self, setting: Setting, accel: Acceleration) -> Machine {
  Setting { beat, dwell, carry } = setting
  Choices { speed, kick, width, cup, ball, .. } = self
  Machine { beat, dwell, speed, accel, kick, width, carry, cup, ball }
}

fn values(given: Int?, low: Int, high: Int, step: Int) -> List<Int> {
  if given is some(value) { return [value] }
  List.filled_by((high - low) / step + 1, index => low + index * step)
}
