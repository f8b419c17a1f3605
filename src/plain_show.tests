// A plain second version of a show, for the tests to compare the real one with. It's kept apart
// from src/show.stet so that one slip can't change both.
import ./balls { Ball }
import ./conditions { spread }
import ./controller { Controller }
import ./diary { Diary, Report }
import ./estimator { Sighting }
import ./pattern { Beat, cup_on }
import ./plain_feeder { PlainFeeder }
import ./score { PutBack }
import ./setups { Setup }
import ./strokes
import ./units { Micros }
import ./wiring { Order, Signal }
import ./world { Happening, World }

pub type PlainShow {
  pub readonly world: World,
  pub readonly controller: Controller,
  pub readonly signals: Size = 0,  // How many the controller has had.
  pub readonly diary: Diary,
  pub readonly put_backs: List<PutBack> = [],
  pub readonly feeder: PlainFeeder,
  // The balls on their way back, and when each arrives.
  pub readonly tray: List<(Ball, Micros)> = [],
  setup: Setup,
  timing_spread: Micros,
}

pub fn PlainShow.new(setup: Setup) -> PlainShow {
  PlainShow {
    world: World(setup.plan, setup.conditions, setup.seed),
    controller: Controller(setup.plan, setup.conditions),
    diary: Diary(setup),
    feeder: PlainFeeder(setup.plan.pattern),
    setup,
    timing_spread: spread(setup.conditions.jitter),
  }
}

// What happens at the same moment as an alarm comes before it.
pub fn PlainShow.run_until(edit self, time: Micros) {
  while @setup.refill is not none or @world.balls.census().fallen < @world.balls.total {
    (alarm, beat) = (@controller.next_alarm(), @controller.beat)
    if @world.step(min(alarm, time)) is some((now, happening)) {
      @sense(happening, now)
    } else if alarm <= time {
      var orders = List<Order>()
      @controller.wake(@world.encoders(alarm), edit orders)
      if @controller.beat == beat {
        @begin(beat, orders, alarm)
      } else {
        @obey(orders, beat, alarm)
      }
    } else {
      @roll_until(time)
      return
    }
  }
}

fn PlainShow.start_rolling(edit self, ball: Ball, now: Micros) {
  if @setup.refill is some(beats) { @tray.push((ball, now + @world.machine.catch_time(beats))) }
}

fn PlainShow.roll_until(edit self, time: Micros) {
  for (ball, arrival) in @tray.sorted_by(((_, arrival)) => arrival) {
    if arrival <= time { @feeder.take_back(ball) }
  }

  @tray.retain(((_, arrival)) => arrival > time)
}

// The controller has to order a new ball just when the plain feeder would supply one.
fn PlainShow.begin(edit self, beat: Beat, orders: [Order], now: Micros) {
  @roll_until(now)
  (cup, feed) = (cup_on(beat), @feeder.begin(beat))
  expect orders.has(:feed(cup)) == (feed is some(:new_ball))
  @obey(orders, beat, now)

  some(:returned(ball)) = feed else return
  expect @world.put_back(cup) == ball
  @put_backs.push(PutBack { ball, beat, time: now })
  @diary.add_catch(cup, now)
  @signal(:cup_loaded(cup), now)
}

// The two signals are all that the controller is told. The rest goes in the diary.
fn PlainShow.sense(edit self, happening: Happening, now: Micros) {
  match happening {
    :beam_broken(beam, time, source) => {
      sighting = Sighting { beam: @world.beams[beam], time, timing_spread: @timing_spread }
      @signal(:beam_broken(beam, time), now, Report { sighting, source })
    }
    :caught(_, cup, _) => {
      @diary.add_catch(cup, now)
      @signal(:cup_loaded(cup), now)
    }
    :missed(airborne) => {
      @diary.add_miss(airborne, now, @world)
      @start_rolling(airborne.ball, now)
    }
    :collided(earlier, later) => {
      @diary.add_collision(earlier, later, now)
      for airborne in [earlier, later] { @start_rolling(airborne.ball, now) }
    }
  }
}

fn PlainShow.signal(edit self, signal: Signal, now: Micros, report: Report? = none) {
  var orders = List<Order>()
  credited = @controller.hear(signal, @world.encoders(now), edit orders)
  @signals += 1
  if signal is :cup_loaded(cup) { @feeder.hear_switch(cup) }
  if credited is some(beat) and report is some(heard) { @diary.add_report(beat, heard) }
  @obey(orders, @controller.beat, now)
}

fn PlainShow.obey(edit self, orders: [Order], beat: Beat, now: Micros) {
  for order in orders {
    match order {
      :slide(cup, stroke, _) => {
        if @world.balls.in_cup(cup) is none {
          place = @diary.add_errand(cup, now, @controller.beat)
          expect stroke
            == strokes.return_stroke(@world.encoders(now).of(cup), place, @world.machine.limits())
        }

        @world.slide(cup, stroke, now)
      }
      :feed(cup) => if @world.feed(cup) { @signal(:cup_loaded(cup), now) }
      :kick(cup, up) => {
        release = @world.encoders(now).of(cup)
        @diary.add_throw(@world.kick(cup, up, beat, now), release, up)
        @feeder.hear_throw(beat)
      }
    }
  }
}
