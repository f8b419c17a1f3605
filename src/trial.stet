// Answers "which motor is enough?" by putting several through the same series of shows.
import parallel
import ./conditions { Conditions }
import ./drops { Cause }
import ./length { BeatCount }
import ./motor { Acceleration, max_acceleration }
import ./plan { Plan }
import ./show { Show }
import ./units { second }

pub type ShowCount = Int where 1 <= it <= 1_000_000

pub data Series { conditions: Conditions, beats: BeatCount, first_seed: u64, shows: ShowCount }

// Seeds count up, and go on from 0 after the largest.
fn Series.seed(self, index: Size) -> u64 { @first_seed +% u64(index) }

// As many shows again, on the seeds that follow.
pub fn Series.next(self) -> Series { Series { ..self, first_seed: @seed(@shows) } }

pub data Record {
  clean_shows: Size = 0,
  catches: Size = 0,
  drops: [Size; Cause.all.size] = [0; Cause.all.size],  // By cause.
  first_dropping_seed: u64? = none,
}

// The weakest motor that can follow the plan, and a few steps up from it.
pub fn ladder(least: Acceleration) -> List<Acceleration> {
  var rungs = [100, 125, 150, 200, 300].map(
    percent => Acceleration(min((least * percent).ceil_div(100), max_acceleration))
  )
  rungs.dedup()
  rungs
}

pub fn run(plan: Plan, series: Series) -> Record {
  seeds = List.filled_by(series.shows, index => series.seed(index))
  var total = Record {}
  for record in parallel.map(seeds, seed => run_one(plan, series, seed)) {
    total.clean_shows += record.clean_shows
    total.catches += record.catches
    for cause, count in record.drops { total.drops[cause] += count }
    total.first_dropping_seed = total.first_dropping_seed else record.first_dropping_seed
  }

  total
}

fn run_one(plan: Plan, series: Series, seed: u64) -> Record {
  var show = Show(plan, series.conditions, series.beats, seed)
  show.finish(_ => {})
  var record = Record { catches: show.score.catches, drops: show.score.drops_by_cause }
  if show.score.drops == 0 { record.clean_shows = 1 } else { record.first_dropping_seed = seed }

  record
}

// Whether `run` would find every show clean. This stops soon after the first drop.
pub fn is_clean(plan: Plan, series: Series) -> Bool {
  // The batches double in size, since most series that have a drop have it early.
  var done = 0
  while done < series.shows {
    batch = min(done + 1, series.shows - done)
    if parallel.filled_by(batch, at => has_drop(plan, series, series.seed(done + at))).has(true) {
      return false
    }

    done += batch
  }

  true
}

fn has_drop(plan: Plan, series: Series, seed: u64) -> Bool {
  var show = Show(plan, series.conditions, series.beats, seed)
  while not show.is_over() and show.score.drops == 0 {
    show.run_until(show.now + second, _ => {})
  }

  show.score.drops > 0
}
