// Works out where a cup would be if the strongest motor had taken it over. That tells a slow motor
// from a late prediction, and has no effect on the show.
import ./motor { Limits, Reading, Slide, max_acceleration, max_speed }
import ./strokes
import ./units { Microns, Micros }

const strongest = Limits { speed: max_speed, acceleration: max_acceleration }

// Few balls are dropped, so errands are only noted until someone asks how they went. But a cup may
// never kick again, so they're also run once this many are waiting.
const max_waiting = 32

data Errand { target: Microns, time: Micros }

pub type StandIn { slide: Slide, waiting: List<Errand> = [] }
  claim @waiting.size <= max_waiting

pub fn StandIn.new(position: Microns) -> StandIn { StandIn { slide: Slide(strongest, position) } }

// Starts again from the real cup's position and speed.
pub fn StandIn.take_over(edit self, real: Reading, now: Micros) {
  @slide = Slide.braking(strongest, real, now)
  @waiting.clear()
}

pub fn StandIn.send(edit self, target: Microns, now: Micros) {
  if @waiting.size == max_waiting {
    @slide = @after_errands()
    @waiting.clear()
  }

  @waiting.push(Errand { target, time: now })
}

pub fn StandIn.position_at(self, now: Micros) -> Microns {
  @after_errands().reading_at(now).position
}

fn StandIn.after_errands(self) -> Slide {
  var slide = @slide
  for Errand { target, time } in @waiting {
    slide.follow(strokes.return_stroke(slide.reading_at(time), target, strongest), time)
  }

  slide
}
