// How the tests describe a whole show, and play it. src/drawn.tests draws random ones.
import ./conditions { Conditions }
import ./drops { Cause, Drop }
import ./machine { Machine }
import ./pattern
import ./plan { Plan }
import ./score { Catch, PutBack }
import ./show { Show }
import ./tray { Refill }

pub const perfect = Conditions { throw_error: 0, jitter: 0, miss: 0 }
pub const strong = Machine { dwell: 40, speed: 4000, accel: 80, kick: 14_000 }

// With so short a dwell, balls often come down after their beat's throw, and become strays.
pub const hasty = Machine { beat: 200, dwell: 10, carry: 20, speed: 20_000, accel: 500 }

pub data Setup { plan: Plan, conditions: Conditions, beats: Int, seed: u64, refill: Int? = none }

pub fn Setup.new(
  text: Str,
  machine: Machine,
  conditions: Conditions,
  seed: u64 = 1,
  beats: Int = 200,
  refill: Int? = none,
) -> Setup {
  Setup { plan: Plan(pattern.parse(text), machine), conditions, beats, seed, refill }
}

pub fn Setup.show(self) -> Show {
  Show(@plan, @conditions, @beats, @seed, @refill.map(beats => Refill(beats)))
}

// A show that's over, and all that happened in it.
pub data Performance {
  show: Show,
  catches: List<Catch>,
  drops: List<Drop>,
  put_backs: List<PutBack>,
}

pub fn Setup.play(self) -> Performance {
  var played = @show(), catches = List<Catch>(), drops = List<Drop>(), put_backs = List<PutBack>()
  played.finish(outcome => match outcome {
    :caught(caught) => catches.push(caught)
    :dropped(drop) => drops.push(drop)
    :put_back(put_back) => put_backs.push(put_back)
  })

  expect put_backs.is_empty() or @refill is not none
  Performance { show: played, catches, drops, put_backs }
}

pub fn Performance.causes(self) -> List<Cause> { @drops.map(drop => drop.cause) }
