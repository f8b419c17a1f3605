// Finds the beat, dwell and carry that need the weakest motor.
import parallel
import ./choices { Choices, Setting }
import ./headroom { headroom }
import ./machine { Machine }
import ./motor { Acceleration }
import ./pattern { Pattern }
import ./plan { Plan, least_acceleration }
import ./trial { Series }

pub type Ceiling = Int where 200 <= it <= 20_000  // In millimeters above the cups' rims.

pub data Search { pattern: Pattern, choices: Choices, ceiling: Ceiling, series: Series }

// How many settings there are, and how many are left after each reason to leave one out.
pub data Counts { in_all: Size, low_enough: Size, can_be_followed: Size, with_no_collision: Size }

// The winner is the machine with the best setting, and the weakest motor that passes.
pub data Findings { counts: Counts, winner: Machine? }

// A setting, and the weakest motor that can follow its plan.
data Followed { setting: Setting, weakest: Acceleration }

pub fn Search.run(self) -> Findings {
  claim if result.winner is some(winner) {
    headroom(@pattern, winner, @series.conditions) <= @ceiling
  }

  all = @choices.settings()
  low = all.filter(setting => @headroom(setting) <= @ceiling)
  followed = parallel.map(low, setting => @follow(setting)).filter_map(each => each)
  clear = parallel.filter(followed, each => not @has_collision(each)).map(each => each.setting)
  counts = Counts {
    in_all: all.size,
    low_enough: low.size,
    can_be_followed: followed.size,
    with_no_collision: clear.size,
  }

  Findings { counts, winner: @first_to_pass(clear.sorted_by(setting => @rank(setting))) }
}

fn Search.strongest_machine(self, setting: Setting) -> Machine {
  @choices.machine(setting, @choices.accel)
}

// It's the same with every motor.
fn Search.headroom(self, setting: Setting) -> Int {
  headroom(@pattern, @strongest_machine(setting), @series.conditions)
}

// It's none if none of the motors can follow the plan.
fn Search.follow(self, setting: Setting) -> Followed? {
  weakest = try least_acceleration(@pattern, @strongest_machine(setting), @choices.accel)
  Followed { setting, weakest }
}

// The planned flights are the same with every motor that can follow them.
fn Search.has_collision(self, followed: Followed) -> Bool {
  machine = @choices.machine(followed.setting, followed.weakest)
  plan = Plan(@pattern, machine) catch _ { panic("that motor can follow the plan") }
  plan.nearest_miss() is some(nearest) and nearest.is_collision(machine)
}

// Of the settings that pass with one motor, the lowest in rank is chosen.
fn Search.rank(self, setting: Setting) -> (Int, Int, Int, Int) {
  (@headroom(setting), setting.beat, setting.dwell, setting.carry)
}

// Each motor is tried in turn with every setting, since a stronger one doesn't always do better.
fn Search.first_to_pass(self, settings: [Setting]) -> Machine? {
  // The winner is the first setting that passes with its motor.
  claim if result is some(winner) {
    winner.accel <= @choices.accel and any at, setting in settings {
      winner == @choices.machine(setting, winner.accel)
        and (if @passes(setting, winner.accel) returns has_passed { has_passed })
        and every earlier in settings[..at] {
          if @passes(earlier, winner.accel) returns has_passed { not has_passed }
        }
    }
  }

  // No weaker motor passes with any setting. If there's no winner, no motor does.
  claim every accel: Acceleration {
    every setting in settings {
      if accel <= @choices.accel and @passes(setting, accel) returns has_passed {
        if has_passed { result is some(winner) and winner.accel <= accel }
      }
    }
  }

  for accel in 1..=@choices.accel {
    if @find_passing(settings, accel) is some(at) { return @choices.machine(settings[at], accel) }
  }

  none
}

// A setting that passes plays every show, so few should be started after the one that wins.
// `parallel.find_where` may start hundreds.
const batch_size = 16

fn Search.find_passing(self, settings: [Setting], accel: Acceleration) -> Size? {
  claim if result is some(at) {
    at < settings.size and (if @passes(settings[at], accel) returns has_passed { has_passed })
  }

  claim every at in 0..(result else settings.size) {
    if @passes(settings[at], accel) returns has_passed { not has_passed }
  }

  for start in 0..settings.size by batch_size {
    batch = settings[start..].first_items(batch_size)
    if parallel.map(batch, setting => @passes(setting, accel)).find(true) is some(at) {
      return start + at
    }
  }

  none
}

fn Search.passes(self, setting: Setting, accel: Acceleration) -> Bool {
  plan = Plan(@pattern, @choices.machine(setting, accel)) catch _ { return false }
  trial.is_clean(plan, @series)
}
