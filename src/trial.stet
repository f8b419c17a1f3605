// Answers "which motor is enough?" by putting several through the same series of shows.
import parallel
import ./conditions { Conditions }
import ./drops { Cause }
import ./motor { Acceleration, max_acceleration }
import ./plan { Plan }
import ./show { BeatCount, Show }

pub type ShowCount = Int where 1 <= it <= 1_000_000

pub data Series { conditions: Conditions, beats: BeatCount, first_seed: u64, shows: ShowCount }

pub data Record {
  clean_shows: Size = 0,
  catches: Size = 0,
  drops: [Size; Cause.all.size] = [0; Cause.all.size],  // By cause.
  first_dropping_seed: u64? = none,
}

// The weakest motor that can follow the plan, and a few steps up from it.
pub fn ladder(least: Acceleration) -> List<Acceleration> {
  var rungs = [100, 125, 150, 200, 300].map(
    percent => Acceleration(min((least * percent).ceil_div(100), max_acceleration))
  )
  rungs.dedup()
  rungs
}

pub fn run(plan: Plan, series: Series) -> Record {
  seeds = List.filled_by(series.shows, index => series.first_seed +% u64(index))
  var total = Record {}
  for record in parallel.map(seeds, seed => run_one(plan, series, seed)) {
    total.clean_shows += record.clean_shows
    total.catches += record.catches
    for cause, count in record.drops { total.drops[cause] += count }
    total.first_dropping_seed = total.first_dropping_seed else record.first_dropping_seed
  }

  total
}

fn run_one(plan: Plan, series: Series, seed: u64) -> Record {
  var show = Show(plan, series.conditions, series.beats, seed)
  show.finish(_ => {})
  var record = Record { catches: show.score.catches }
  for drop in show.score.drops { record.drops[Int(drop.cause)] += 1 }
  if show.score.drops.is_empty() {
    record.clean_shows = 1
  } else {
    record.first_dropping_seed = seed
  }

  record
}
