// The options that say how long a show lasts, and which errors it has.
import cli

pub type BeatCount = Int where 1 <= it <= 1_000_000_000

pub data Length {
  beats: BeatCount = 200,  // how many beats to juggle for
  seed: u64 = 1,           // chooses the errors
}

// `watch_arguments` in src/report.stet spells these options' names too.
pub Length is cli.Cli
