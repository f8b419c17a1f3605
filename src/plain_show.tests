// A plain second version of a show, for show.tests to compare the real one with. It's kept apart
// from src/show.stet so that one slip can't change both.
import ./conditions { spread }
import ./controller { Controller }
import ./diary { Diary, Report }
import ./drawn { Setup }
import ./estimator { Sighting }
import ./pattern { Beat }
import ./strokes
import ./units { Micros }
import ./wiring { Order, Signal }
import ./world { Happening, World }

pub type PlainShow {
  pub readonly world: World,
  pub readonly controller: Controller,
  pub readonly signals: Size = 0,  // How many the controller has had.
  pub readonly diary: Diary,
  timing_spread: Micros,
}

pub fn PlainShow.new(setup: Setup) -> PlainShow {
  PlainShow {
    world: World(setup.plan, setup.conditions, setup.seed),
    controller: Controller(setup.plan, setup.conditions),
    diary: Diary(setup),
    timing_spread: spread(setup.conditions.jitter),
  }
}

// What happens at the same moment as an alarm comes before it.
pub fn PlainShow.run_until(edit self, time: Micros) {
  while @world.balls.tally().dropped < @world.balls.total {
    (alarm, beat) = (@controller.next_alarm(), @controller.beat)
    if @world.step(min(alarm, time)) is some((now, happening)) {
      @sense(happening, now)
    } else if alarm <= time {
      var orders = List<Order>()
      @controller.wake(@world.encoders(alarm), edit orders)
      @obey(orders, beat, alarm)
    } else {
      return
    }
  }
}

// The two signals are all that the controller is told. The rest goes in the diary.
fn PlainShow.sense(edit self, happening: Happening, now: Micros) {
  match happening {
    :beam_broken(beam, time, source) => {
      sighting = Sighting { beam: @world.beams[beam], time, timing_spread: @timing_spread }
      @signal(:beam_broken(beam, time), now, Report { sighting, source })
    }
    :caught(_, cup, _) => {
      @diary.add_catch(cup, now)
      @signal(:cup_loaded(cup), now)
    }
    :missed(airborne) => @diary.add_miss(airborne, now, @world)
    :collided(earlier, later) => @diary.add_collision(earlier, later, now)
  }
}

fn PlainShow.signal(edit self, signal: Signal, now: Micros, report: Report? = none) {
  var orders = List<Order>()
  credited = @controller.hear(signal, @world.encoders(now), edit orders)
  @signals += 1
  if credited is some(beat) and report is some(heard) { @diary.add_report(beat, heard) }
  @obey(orders, @controller.beat, now)
}

fn PlainShow.obey(edit self, orders: [Order], beat: Beat, now: Micros) {
  for order in orders {
    match order {
      :slide(cup, stroke, _) => {
        if @world.balls.in_cup(cup) is none {
          place = @diary.add_errand(cup, now, @controller.beat)
          expect stroke
            == strokes.return_stroke(@world.encoders(now).of(cup), place, @world.machine.limits())
        }

        @world.slide(cup, stroke, now)
      }
      :feed(cup) => if @world.feed(cup) { @signal(:cup_loaded(cup), now) }
      :kick(cup, up) => {
        release = @world.encoders(now).of(cup)
        @diary.add_throw(@world.kick(cup, up, beat, now), release, up)
      }
    }
  }
}
