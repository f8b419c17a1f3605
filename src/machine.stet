// The machine as its builder describes it: the tempo, the motors and the dimensions. The ranges
// are far wider than any real machine needs, and keep the arithmetic inside its integers.
import cli
import ./motor { Acceleration, Limits }
import ./pattern { Beat, Cup }
import ./units { Microns, Micros, Velocity, millimeter, millisecond }

pub type BeatLength = Int where 50 <= it <= 2000
pub type Dwell = Int where 10 <= it <= 90
pub type SlideSpeed = Int where 1 <= it <= 20_000
pub type KickSpeed = Int where 1 <= it <= 50_000
pub type Width = Int where 200 <= it <= 4000
pub type Carry = Int where 0 <= it <= 2000
pub type Diameter = Int where 1 <= it <= 1000

// `tune` needs its own defaults and help for some of these options, and a record can't borrow
// another's fields, option names or messages. So `Choices` in src/choices.stet repeats them, and
// `watch_arguments` in src/report.stet spells the names again. Change all three together.
pub data Machine {
  beat: BeatLength = 320,    // the length of a beat
  dwell: Dwell = 70,         // how much of its beat a ball spends in the cup
  speed: SlideSpeed = 2000,  // the top speed of a cup along its rail
  accel: Acceleration = 20,  // the hardest that a cup can speed up or brake
  kick: KickSpeed = 8000,    // the fastest that a cup can kick a ball upward
  width: Width = 600,        // the distance between the two catching points
  carry: Carry = 180,        // how far inward a cup carries a ball to throw it
  cup: Diameter = 80,        // the width of a cup's mouth
  ball: Diameter = 40,       // the width of a ball
}
  where ball_fits(ball, cup), "--ball has to be less than --cup",
    carry_fits(carry, width, cup), "--width is too small for --carry and --cup"

pub Machine is cli.Cli {
  beat as "--beat MS",
  dwell as "--dwell PERCENT",
  speed as "--speed MM/S",
  accel as "--accel M/S2",
  kick as "--kick MM/S",
  width as "--width MM",
  carry as "--carry MM",
  cup as "--cup MM",
  ball as "--ball MM"
}

pub fn ball_fits(ball: Diameter, cup: Diameter) -> Bool { ball < cup }

pub fn carry_fits(carry: Carry, width: Width, cup: Diameter) -> Bool {
  carry <= longest_carry(width, cup)
}

// How many millimeters a cup's inner edge has to be from the machine's middle as it throws. Its
// rail ends where that edge reaches the middle. Strokes are planned 1 mm short of that (see
// `usable_rail`), and the other millimeter leaves room for the plan's leeway.
const throw_clearance = 2

// It's negative if the cups are too wide even for a carry of 0.
pub fn longest_carry(width: Width, cup: Diameter) -> Int {
  (width - cup).floor_div(2) - throw_clearance
}

// A beat begins with its catch, and its throw comes later in it.
pub fn Machine.catch_time(self, beat: Beat) -> Micros { beat * @beat * millisecond }
pub fn Machine.throw_time(self, beat: Beat) -> Micros { @catch_time(beat) + @dwell_time() }
pub fn Machine.dwell_time(self) -> Micros { @beat * millisecond * @dwell / 100 }

pub fn Machine.limits(self) -> Limits {
  Limits { speed: @speed * millimeter, acceleration: @accel }
}

pub fn Machine.top_kick(self) -> Velocity { @kick * millimeter }

pub fn Machine.catch_point(self, cup: Cup) -> Microns { cup.side * @width * millimeter / 2 }

pub fn Machine.throw_point(self, cup: Cup) -> Microns {
  @catch_point(cup) - cup.side * @carry * millimeter
}

// How far from a cup's middle a ball can land and still go in.
pub fn Machine.catch_radius(self) -> Microns { (@cup - @ball) * millimeter / 2 }

// The places that the middle of a cup can be.
pub data Rail { low: Microns, high: Microns }

// Each cup has its own side, so the two can't collide.
pub fn Machine.rail(self, cup: Cup) -> Rail {
  (inner, outer) = (@cup * millimeter / 2, @width * millimeter * 3 / 4)
  match cup {
    :left => Rail { low: -outer, high: -inner }
    :right => Rail { low: inner, high: outer }
  }
}

pub fn cup_below(place: Microns) -> Cup {
  if place < 0 { :left } else { :right }
}

// How far from the middle the posts that hold the beams are.
pub fn Machine.post(self) -> Microns { @rail(:right).high + @cup * millimeter / 2 }

// Strokes are planned a millimeter short of each end, which is far more than their rounding.
pub fn Machine.usable_rail(self, cup: Cup) -> Rail { @rail(cup).widened(-millimeter) }

pub fn Rail.widened(self, margin: Microns) -> Rail {
  Rail { low: @low - margin, high: @high + margin }
}

pub fn Rail.has(self, place: Microns) -> Bool { @low <= place <= @high }
pub fn Rail.nearest(self, place: Microns) -> Microns { place.clamp(@low, @high) }
