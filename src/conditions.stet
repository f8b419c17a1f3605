// Where the beams are, and how large the machine's errors can be. This is the sort of thing that's
// on a data sheet, so the controller may know it. The errors themselves come from the seed.
import cli
import ./beam { Beam }
import ./machine { Machine }
import ./units { Micros, Velocity, millimeter, millisecond }

pub type BeamHeight = Int where 20 <= it <= 10_000
pub type ThrowError = Decimal(1) where 0 <= it <= 20, "must be 0 to 20"
pub type Jitter = Int where 0 <= it <= 5000
pub type Percent = Int where 0 <= it <= 100
pub type Delay = Int where 0 <= it <= 1000

// A beam's height on each post, in millimeters.
pub data BeamEnds { left: BeamHeight, right: BeamHeight }

pub BeamEnds is Shown {
  fn text(self) -> Text { "{@left}:{@right}" }
}

pub BeamEnds is FromText {
  misfit = "must be two heights from 20 to 10000, as in 50:550"

  fn read(text: Str) -> BeamEnds? {
    (left, right) = text.cut(':')
    BeamEnds {
      left: try BeamHeight.of(try left.to_int()),
      right: try BeamHeight.of(try (try right).to_int()),
    }
  }
}

const usual_beams = [
  BeamEnds { left: 150, right: 150 },
  BeamEnds { left: 50, right: 550 },
  BeamEnds { left: 550, right: 50 },
]

pub data Conditions {
  throw_error: ThrowError = 3,  // the most that a kick is off, both in aim and in strength
  // a beam's height on each post, in mm (150:150, 50:550 and 550:50 by default)
  beam: List<BeamEnds> = [],
  blind: Bool = false,   // juggle with no beams
  jitter: Jitter = 200,  // the most that a beam's timing is off, in microseconds
  miss: Percent = 2,     // how often a beam fails to notice a ball
  delay: Delay = 2,      // how long a beam's report takes to arrive
} where not blind or beam.is_empty(), "--blind can't be used with --beam"

pub Conditions is cli.Cli {
  throw_error as "--throw-error PERCENT",
  beam as "--beam LEFT:RIGHT",
  jitter as "--jitter US",
  miss as "--miss PERCENT",
  delay as "--delay MS"
}

pub fn Conditions.beams(self, machine: Machine) -> List<Beam> {
  if @blind { return [] }
  ends: [BeamEnds] = if @beam.is_empty() { usual_beams } else { @beam }
  ends.map(each => Beam(each.left * millimeter, each.right * millimeter, machine.post()))
}

// The most that a kick of this speed is off, in each direction.
pub fn Conditions.worst_kick_error(self, kick: Velocity) -> Velocity {
  kick * @throw_error.units / 1000
}

// A report waits out the jitter as well, so it never names a time that's still to come.
pub fn Conditions.report_delay(self) -> Micros { @delay * millisecond + @jitter }

// An error is the sum of two even draws, so its standard deviation is the worst case over √6.
pub fn spread(worst_error: Int) -> Int { worst_error * 49 / 120 }

expect BeamEnds.read("50:550") == BeamEnds { left: 50, right: 550 }
expect BeamEnds.read(each("50", "50:", "5:550", "50:550:60")) is none
