// Where the beams are, and how large the machine's errors can be. This is the sort of thing that's
// on a data sheet, so the controller may know it. The errors themselves come from the seed.
import cli
import ./beam { Beam }
import ./machine
import ./pattern
import ./plan { Plan }
import ./units { Micros, Velocity, millimeter, millisecond }

const max_beam_height = 10_000
const skimming_height = 140

pub type BeamHeight = Int where 20 <= it <= max_beam_height
pub type ThrowError = Decimal(1) where 0 <= it <= 20, "must be 0 to 20"
pub type Jitter = Int where 0 <= it <= 5000
pub type Percent = Int where 0 <= it <= 100
pub type Delay = Int where 0 <= it <= 1000

// A beam's height on each post, in millimeters.
pub data BeamEnds { left: BeamHeight, right: BeamHeight }

pub BeamEnds is Shown {
  fn text(self) -> Text { "{@left}:{@right}" }
}

pub BeamEnds is FromText {
  misfit = "must be two heights from 20 to 10000, as in 50:550"

  fn read(text: Str) -> BeamEnds? {
    (left, right) = text.cut(':')
    BeamEnds {
      left: try BeamHeight.of(try left.to_int()),
      right: try BeamHeight.of(try (try right).to_int()),
    }
  }
}

pub data Conditions {
  // the most that a kick is off, both in aim and in strength (0 to 20)
  throw_error: ThrowError = 1,
  // a beam's height on each post, in mm (by default, four that suit the pattern)
  beam: List<BeamEnds> = [],
  blind: Bool = false,   // juggle with no beams
  jitter: Jitter = 200,  // the most that a beam's timing is off, in microseconds
  miss: Percent = 2,     // how often a beam fails to notice a ball
  delay: Delay = 2,      // how long a beam's report takes to arrive
} where not blind or beam.is_empty(), "--blind can't be used with --beam"

// `watch_arguments` in src/report.stet spells these options' names too.
pub Conditions is cli.Cli {
  throw_error as "--throw-error PERCENT",
  beam as "--beam LEFT:RIGHT",
  jitter as "--jitter US",
  miss as "--miss PERCENT",
  delay as "--delay MS"
}

pub fn Conditions.beam_ends(self, plan: Plan) -> List<BeamEnds> {
  if @blind { [] } else if @beam.is_empty() { beams_to_suit(plan) } else { @beam }
}

pub fn Conditions.beams(self, plan: Plan) -> List<Beam> {
  post = plan.machine.post()
  @beam_ends(plan).map(ends => Beam(ends.left * millimeter, ends.right * millimeter, post))
}

// Two crosses, one for the pattern's highest throw and one for its lowest. A beam low in a ball's
// path sees it too soon after the kick to tell much, and then too late for the cup to move.
fn beams_to_suit(plan: Plan) -> List<BeamEnds> {
  peaks = plan.steps.map(step => step.flight.peak() / millimeter)
  highest = peaks.max() else panic("a pattern has a throw")

  // A throw that skims across has too little time to go astray, or to be corrected.
  lowest = peaks.filter(peak => peak >= skimming_height).min() else highest
  cross(lowest, 15, 65) + cross(highest, 40, 90)
}

// Two beams that slant opposite ways, between these percentages of a throw's height.
fn cross(peak: Int, low_percent: Int, high_percent: Int) -> List<BeamEnds> {
  height = peak.clamp(skimming_height, max_beam_height)
  (low, high) = (height * low_percent / 100, height * high_percent / 100)
  [BeamEnds { left: low, right: high }, BeamEnds { left: high, right: low }]
}

// The most that a kick of this speed is off, in each direction.
pub fn Conditions.worst_kick_error(self, kick: Velocity) -> Velocity {
  kick * @throw_error.units / 1000
}

// A report waits out the jitter as well, so it never names a time that's still to come.
pub fn Conditions.report_delay(self) -> Micros { @delay * millisecond + @jitter }

// An error is the sum of two even draws, so its standard deviation is the worst case over √6.
pub fn spread(worst_error: Int) -> Int { worst_error * 49 / 120 }

expect BeamEnds.read("50:550") == BeamEnds { left: 50, right: 550 }
expect BeamEnds.read(each("50", "50:", "5:550", "50:550:60")) is none

test "the usual beams suit the pattern's lowest and highest throws" {
  // A 3 peaks at 664 mm and a 5 at 2,320 mm. The 1 skims across.
  plan = Plan(pattern.parse("531"), machine.Machine { dwell: 70, speed: 6000, accel: 200 })
  expect "{Conditions {}.beam_ends(plan)}" == "[99:431, 431:99, 928:2088, 2088:928]"
}
