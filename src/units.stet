// Everything is simulated in integers: micrometers, microseconds, and micrometers a second. In
// those units an acceleration of 1 m/s² adds exactly 1 to a velocity every microsecond.

pub type Microns = Int  // Across from the machine's middle, or up from the cups' rims.
pub type Micros = Int
pub type Velocity = Int  // Positive is to the right, or up.

pub const second = 1_000_000
pub const millisecond = 1000
pub const millimeter = 1000

pub fn mm(length: Microns) -> Text { in_thousands(length) }
pub fn ms(time: Micros) -> Text { in_thousands(time) }

pub fn seconds(time: Micros) -> Text {
  "{time / second}.{(time % second / millisecond).zero_pad(3)}"
}

pub fn fine_mm(length: Size) -> Text { "{(length + 50) / 1000}.{(length + 50) / 100 % 10}" }

fn in_thousands(amount: Int) -> Text { "{(amount + 500).floor_div(1000)}" }

expect mm(1499) == "1" and mm(-1501) == "-2" and ms(-400) == "0"
expect seconds(3_045_900) == "3.045" and fine_mm(1960) == "2.0"
