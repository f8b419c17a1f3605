// Joins the world to the controller, and passes what happens on to the score, the tray and the
// evidence. The controller gets only encoder readings and signals. `react` decides which signal an
// event gives, and the only others are a cup's switch as the feeder fills it.
part proofs/show

import ./balls { Airborne, Ball, Census }
import ./conditions { Conditions }
import ./controller { Controller, feeds, feeds_no_covered_cup }
import ./drops { Drop }
import ./evidence { Evidence }
import ./length { BeatCount }
import ./pattern { Beat, Cup, cup_on, never_throws }
import ./plan { Plan }
import ./score { Catch, Outcome, PutBack, Score }
import ./strokes
import ./tray { Refill, Tray }
import ./units { Microns, Micros, Velocity }
import ./wiring { Order, Signal }
import ./world { Happening, World, balls_lost }

// The balls as the user sees them counted. Those in the feeder are held, whether they're new or
// have rolled back, so a ball that has fallen is only dropped while it's still down.
pub data Tally { held: Size, flying: Size, dropped: Size }

pub type Show {
  pub readonly plan: Plan,
  pub readonly world: World,
  pub readonly controller: Controller,
  pub readonly tray: Tray,
  pub readonly score: Score = Score {},
  pub readonly now: Micros = 0,
  end: Micros,
  evidence: Evidence,
  orders: List<Order> = [],  // This is empty between events, and is kept to save allocating.
}
  // Balls proves that those held, flying and fallen add up to this total.
  claim @world.balls.total == @plan.pattern.ball_count()
  claim @world.machine == @plan.machine and @controller.machine == @plan.machine
  // A cup that never throws never holds a ball.
  claim every cup: Cup {
    if never_throws(@plan.pattern, cup) { @world.balls.in_cup(cup) is none }
  }
  claim every cup: Cup {
    @world.is_covered[Int(cup)] == never_throws(@plan.pattern, cup)
  }
  claim @controller.pattern == @plan.pattern
  claim @tray.beat_length == @plan.machine.beat
  claim every pub method {
    if lists_each_drop(old self) { lists_each_drop(self) }
  }

// Whether the tray lists just the fallen balls, in the order that they fell.
spec fn lists_each_drop(show: Show) -> Bool { listed_balls(show) == show.world.balls.fallen }

spec fn listed_balls(show: Show) -> [Ball] { show.tray.waiting.map(drop => drop.airborne.ball) }

// Whether each cup's stroke keeps it on its rail until the controller next has to steer it.
pub spec fn Show.is_under_control(self) -> Bool {
  @orders.is_empty() and @now <= @controller.alarm() and every cup: Cup { @has_safe_stroke(cup) }
}

// The show ends with its last beat's throw, or with no refill, when every ball is on the floor.
pub fn Show.new(
  plan: Plan,
  conditions: Conditions,
  beats: BeatCount,
  seed: u64,
  refill: Refill? = none,
) -> Show {
  claim result.plan == plan and lists_each_drop(result) and result.is_under_control()

  Show {
    plan,
    world: World(plan, conditions, seed),
    controller: Controller(plan, conditions),
    tray: Tray(refill, plan.machine.beat),
    end: plan.machine.throw_time(beats - 1),
    evidence: Evidence(plan),
  }
}

pub fn Show.is_over(self) -> Bool { @now == @end or @has_lost_every_ball() }

fn Show.has_lost_every_ball(self) -> Bool {
  @tray.waiting.size == @world.balls.total and @tray.refill is none
}

pub fn Show.tally(self) -> Tally {
  claim result.held + result.flying + result.dropped == @plan.pattern.ball_count()
  claim if lists_each_drop(self) {
    result.dropped == @tray.waiting.count(drop => not @tray.is_time_up(drop, @now))
  }

  Census { unfed, in_cups, flying, fallen } = @world.balls.census()
  dropped = @tray.still_down(@now).size
  rolled_back = fallen - dropped
  Tally { held: in_cups + unfed + rolled_back, flying, dropped }
}

pub fn Show.finish(edit self, observe: fn(Outcome)) {
  proved require @is_under_control()

  @run_until(@end, observe)
}

pub fn Show.run_until(edit self, time: Micros, observe: fn(Outcome)) {
  require time >= @now
  proved require @is_under_control()

  claim every cup: Cup { @world.is_on_rail_until(cup, @now) } by { has_kept_to_rail(self, cup) }
  claim @is_under_control()

  // No ball returns to play except by the method that has to wait for it.
  claim never uses balls.Balls.put_back except [Show.put_back]

  deadline = min(time, @end)
  while not @has_lost_every_ball() {
    // Time never runs past the next alarm, and the strokes are safe until then.
    invariant @is_under_control()

    alarm = @controller.next_alarm()
    if @world.step(min(alarm, deadline)) is some((moment, happening)) {
      @now = moment
      @react(happening, observe)
    } else if alarm <= deadline {
      @now = alarm
      (beat, is_beginning) = (@controller.beat, not @controller.has_beat_begun)
      prove every cup: Cup { @has_kept_safe(cup) } by { kept_safe(self, cup) }
      @controller.wake(@world.encoders(alarm), edit @orders)
      @obey(beat)

      // The alarm goes twice a beat, as it begins and for its throw. The feeder acts at the first,
      // so that a returned ball is in the cup for the whole throw stroke, as a caught one is.
      if is_beginning and @can_refill(beat) { @put_back(beat, observe) }
    } else {
      @now = deadline
      return
    }
  }
}

// Tells the controller what its sensors would, and records the rest.
fn Show.react(edit self, happening: Happening, observe: fn(Outcome)) {
  proved require @is_under_control()

  // A drop tells the controller nothing, and moves no cup.
  claim if happening is :missed(_) | :collided(_, _) {
    @controller == old @controller and @world.slides == old @world.slides
  }

  // Of anything else, it hears just what a sensor could say.
  claim before Controller.hear(_, signal, _, _) { is_sensed(happening, signal) }
  claim Controller.wake never called

  claim @is_under_control()
  claim listed_balls(self) == listed_balls(old self) + balls_lost(happening)
  claim @world.balls.fallen == old @world.balls.fallen

  prove every cup: Cup { @has_kept_safe(cup) } by { kept_safe(self, cup) }
  match happening {
    :beam_broken(beam, stamp, thrown_on) => {
      credited = @signal(:beam_broken(beam, stamp))
      @evidence.note_report(thrown_on, credited)
    }
    :caught(airborne, cup, off_center) => {
      @record_catch(airborne, cup, off_center, observe)
      _ = @signal(:cup_loaded(cup))
    }
    :missed(airborne) => {
      drop = @evidence.explain_miss(airborne, @world.balls, @world.encoders(@now), @controller)
      @record_drop(drop, observe)
    }
    :collided(earlier, later) => {
      (first, second) = @evidence.explain_collision(earlier, later, @plan.machine, @now)
      @record_drop(first, observe)
      @record_drop(second, observe)
    }
  }

  @obey(@controller.beat)
}

spec fn is_sensed(happening: Happening, signal: Signal) -> Bool {
  match happening {
    :beam_broken(beam, stamp, _) => signal == :beam_broken(beam, stamp)
    :caught(_, cup, _) => signal == :cup_loaded(cup)
    :missed(_) | :collided(_, _) => false
  }
}

// A returned ball needs the same kind of beat as a new one, and the controller has had first pick.
fn Show.can_refill(self, beat: Beat) -> Bool {
  @tray.has_a_ball_back(@now) and @controller.lacks_a_ball(beat)
}

// The feeder can't see a drop. If two shows' controllers know the same, and their feeders both have
// a ball back or both don't, they refill the same beats, wherever their other balls really are.
pub proof fn feeder_cannot_see_the_balls(one: Show, other: Show, beat: Beat) {
  require one.controller == other.controller
  require one.tray.has_a_ball_back(one.now) == other.tray.has_a_ball_back(other.now)

  claim if one.can_refill(beat) returns first and other.can_refill(beat) returns second {
    first == second
  }
}

// The feeder does this by itself, since the controller can't know of a drop.
fn Show.put_back(edit self, beat: Beat, observe: fn(Outcome)) {
  proved require @is_under_control()

  // No ball is put back before its time is up.
  proved require @tray.waiting.first() is some(drop) and @tray.is_time_up(drop, @now)

  // Nor while one that missed its opening beat is still waiting.
  proved require @controller.unfed == 0

  // Nor on a 0, so never in a covered cup.
  proved require @plan.pattern.throw_on(beat) > 0

  // That drop's ball is the one that goes into the cup, and no other leaves the list.
  claim @tray.waiting == (old @tray.waiting)[1..]
  claim @world.balls.fallen == (old @world.balls.fallen)[1..]
  claim if lists_each_drop(old self) { lists_each_drop(self) }

  // The controller hears only the cup's switch.
  claim before Controller.hear(_, signal, _, _) { signal == :cup_loaded(cup_on(beat)) }
  claim Controller.wake never called

  claim @is_under_control()

  prove every cup: Cup { @has_kept_safe(cup) } by { kept_safe(self, cup) }
  ball = @world.put_back(cup_on(beat))
  @tray.remove_first()
  @score.put_back += 1
  observe(:put_back(PutBack { ball, beat, time: @now }))
  _ = @signal(:cup_loaded(cup_on(beat)))
  @obey(beat)
}

fn Show.signal(edit self, signal: Signal) -> Beat? {
  proved require @orders_keep_to_rails()

  claim feeds(@orders) == feeds(old @orders)
  claim feeds_no_covered_cup(@orders, @plan.pattern)
    == feeds_no_covered_cup(old @orders, @plan.pattern)
  claim @orders_keep_to_rails() and (old @orders).is_prefix_of(@orders)
  claim @controller.beat == old @controller.beat
    and @controller.alarm() == (old @controller).alarm()
  claim every cup: Cup {
    @controller.is_loaded(cup) == ((old @controller).is_loaded(cup) or signal == :cup_loaded(cup))
  }

  @controller.hear(signal, @world.encoders(@now), edit @orders)
}

// Carries out the orders that the controller gave on this beat. Feeding a cup leads to more.
fn Show.obey(edit self, beat: Beat) {
  proved require @is_ready_to_obey(0)
  proved require feeds_no_covered_cup(@orders, @plan.pattern)

  claim @is_under_control()
  claim if old @orders.is_empty() {
    @controller == old @controller and @world.slides == old @world.slides
  }

  claim if not feeds(old @orders) { Controller.hear never called }
  claim if old @orders is [:feed(cup), ..] { @controller.is_loaded(cup) }
  claim @tray.waiting == old @tray.waiting and @world.balls.fallen == old @world.balls.fallen

  var at = 0
  while at < @orders.size {
    invariant at >= 0 and @is_ready_to_obey(at)
    invariant feeds_no_covered_cup(@orders, @plan.pattern)
    invariant if old @orders is [:feed(cup), ..] {
      if at == 0 { @orders == old @orders } else { @controller.is_loaded(cup) }
    }

    invariant if not feeds(old @orders) {
      @orders == old @orders and @controller == old @controller and Controller.hear never called
    }

    match @orders[at] {
      :slide(cup, stroke, target) => {
        if target is some(place) { @evidence.note_errand(cup, place, @now) }
        spec before = self
        @world.slide(cup, stroke, @now)
        proof obeyed_a_stroke(before, self, at, cup, stroke)
      }
      :feed(cup) => {
        if not @world.feed(cup) {
          panic("only an empty cup is fed, and only while there are balls")
        }

        _ = @signal(:cup_loaded(cup))
      }
      :kick(cup, up) => @kick(cup, up, beat)
    }

    at += 1
  }

  @orders.clear()
}

fn Show.kick(edit self, cup: Cup, up: Velocity, beat: Beat) {
  claim @world.slides == old @world.slides and @world.balls.fallen == old @world.balls.fallen

  release = @world.encoders(@now).of(cup)
  airborne = @world.kick(cup, up, beat, @now)
  @score.throws += 1
  @evidence.note_kick(cup, release, airborne, @plan)
}

fn Show.record_catch(
  edit self,
  airborne: Airborne,
  cup: Cup,
  off_center: Microns,
  observe: fn(Outcome),
) {
  off_plan = (airborne.flight.landing_point() - @plan.machine.catch_point(cup)).abs()
  caught = Catch { airborne, time: @now, cup, off_plan, off_center }
  @score.add_catch(caught, @plan.machine.catch_radius())
  observe(:caught(caught))
}

fn Show.record_drop(edit self, drop: Drop, observe: fn(Outcome)) {
  @tray.add(drop)
  @score.add_drop(drop.cause)
  observe(:dropped(drop))
}
