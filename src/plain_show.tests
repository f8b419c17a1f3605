// A plain second version of a show, for show.tests to compare the real one with. It's kept apart
// from src/show.stet so that one slip can't change both.
import ./controller { Controller }
import ./drawn { Setup }
import ./pattern { Beat }
import ./units { Micros }
import ./wiring { Order, Signal }
import ./world { Happening, World }

pub type PlainShow {
  pub readonly world: World,
  pub readonly controller: Controller,
  pub readonly signals: Size = 0,  // How many the controller has had.
}

pub fn PlainShow.new(setup: Setup) -> PlainShow {
  PlainShow {
    world: World(setup.plan, setup.conditions, setup.seed),
    controller: Controller(setup.plan, setup.conditions),
  }
}

// What happens at the same moment as an alarm comes before it.
pub fn PlainShow.run_until(edit self, time: Micros) {
  while @world.balls.tally().dropped < @world.balls.total {
    (alarm, beat) = (@controller.next_alarm(), @controller.beat)
    if @world.step(min(alarm, time)) is some((now, happening)) {
      @sense(happening, now)
    } else if alarm <= time {
      var orders = List<Order>()
      @controller.wake(@world.encoders(alarm), edit orders)
      @obey(orders, beat, alarm)
    } else {
      return
    }
  }
}

// This is all that the sensors can tell.
fn PlainShow.sense(edit self, happening: Happening, now: Micros) {
  match happening {
    :beam_broken(beam, stamp, _) => @signal(:beam_broken(beam, stamp), now)
    :caught(_, cup, _) => @signal(:cup_loaded(cup), now)
    :missed(_) | :collided(_, _) => {}
  }
}

fn PlainShow.signal(edit self, signal: Signal, now: Micros) {
  var orders = List<Order>()
  _ = @controller.hear(signal, @world.encoders(now), edit orders)
  @signals += 1
  @obey(orders, @controller.beat, now)
}

fn PlainShow.obey(edit self, orders: [Order], beat: Beat, now: Micros) {
  for order in orders {
    match order {
      :slide(cup, stroke) => @world.slide(cup, stroke, now)
      :feed(cup) => if @world.feed(cup) { @signal(:cup_loaded(cup), now) }
      :kick(cup, up) => _ = @world.kick(cup, up, beat, now)
    }
  }
}
