// Where a fallen ball waits until it's put back. With `--refill`, the tray rolls it back to the
// feeder. Without, it stays where it fell for the rest of the show.
import ./drops { Drop }
import ./machine { BeatLength }
import ./units { Micros, millisecond }

// How many beats' time a dropped ball takes to roll back to the feeder.
pub type Refill = Int where 1 <= it <= 100_000

pub type Tray {
  pub readonly refill: Refill?,
  pub readonly beat_length: BeatLength,
  // The drops whose balls haven't been put back, in the order that they fell. There's at most one
  // for each ball, so a long show needs no more memory.
  pub readonly waiting: List<Drop> = [],
}

pub fn Tray.new(refill: Refill?, beat_length: BeatLength) -> Tray { Tray { refill, beat_length } }

pub fn Tray.add(edit self, drop: Drop) { @waiting.push(drop) }

// The ball that fell first has been back longest.
pub fn Tray.has_a_ball_back(self, now: Micros) -> Bool {
  @waiting.first() is some(drop) and @is_back(drop, now)
}

pub fn Tray.remove_first(edit self) { _ = @waiting.remove(0) }

// The drops whose balls still count as dropped. The rest are back in the feeder.
pub fn Tray.still_down(self, now: Micros) -> List<Drop> {
  @waiting.filter(drop => not @is_back(drop, now))
}

// Whether a ball has rolled back to the feeder. That isn't an event on the world's agenda, where it
// could change the order of others that happen at one moment.
fn Tray.is_back(self, drop: Drop, now: Micros) -> Bool {
  claim result == @is_time_up(drop, now)

  @refill is some(beats) and now - drop.time >= beats * @beat_length * millisecond
}

pub spec fn Tray.is_time_up(self, drop: Drop, now: Micros) -> Bool {
  beats = @refill else return false
  drop.time + beats * @beat_length * 1000 <= now
}
