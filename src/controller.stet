// The machine's brain. It's given the plan, the data sheet, its clock and its sensors' signals, and
// it answers with orders. It never sees the world or the seed.
part proofs/controller, proofs/feeding

import ./beam { Beam }
import ./conditions { Conditions, spread }
import ./estimator { Estimate, Sighting }
import ./flight { Flight }
import ./machine { Machine }
import ./pattern { Beat, Cup, Pattern, cup_on, max_throw, never_throws }
import ./plan { Plan, intended_flight }
import ./strokes
import ./units { Microns, Micros }
import ./wiring { Encoders, Order, Signal }

// A ball that the controller believes to be in the air.
pub data Track { thrown_on: Beat, due: Beat, estimate: Estimate, sightings: Size = 0 }

// `target` is where the cup is heading to catch, and none during a throw stroke.
type CupState { is_loaded: Bool = false, target: Microns? }

pub type Controller {
  pub readonly pattern: Pattern,
  pub readonly machine: Machine,
  conditions: Conditions,
  beams: List<Beam>,
  pub readonly beat: Beat = 0,  // The beat whose throw is next.
  pub readonly has_beat_begun: Bool = false,
  // Balls that the pattern has called for, and that are still in the feeder.
  pub readonly unfed: Size = 0,
  cups: [CupState; 2],
  tracks: List<Track> = [],
}

pub fn Controller.new(plan: Plan, conditions: Conditions) -> Controller {
  machine = plan.machine
  Controller {
    pattern: plan.pattern,
    machine,
    conditions,
    beams: conditions.beams(plan),
    cups: [
      CupState { target: machine.catch_point(:left) },
      CupState { target: machine.catch_point(:right) },
    ],
  }
}

// When `wake` has to be called next: as each beat begins, and again for its throw.
pub fn Controller.next_alarm(self) -> Micros {
  claim result == @alarm()

  if @has_beat_begun { @machine.throw_time(@beat) } else { @machine.catch_time(@beat) }
}

pub fn Controller.wake(edit self, encoders: Encoders, edit orders: List<Order>) {
  require encoders.now == @next_alarm()
  proved require @is_possible(encoders) and orders.is_empty()

  claim @machine == old @machine and @keep_to_rails_from(orders, encoders)

  // A throw stroke would run on off the rail, so it's always replaced when its time is up.
  claim every cup: Cup {
    @deadline(cup) == (old self).deadline(cup) or moves(orders, cup)
  }

  claim @alarm() >= encoders.now

  claim feeds_no_covered_cup(orders, @pattern)

  // A new ball that's waiting is fed on the first beat that lacks one.
  claim if not old @has_beat_begun and @unfed > 0 {
    orders == [:feed(cup_on(old @beat))] or (orders.is_empty() and not @lacks_a_ball(old @beat))
  }

  (beat, cup) = (@beat, cup_on(@beat))
  if not @has_beat_begun {
    @has_beat_begun = true
    if @pattern.needs_new_ball(beat) { @unfed += 1 }
    if @unfed > 0 and @lacks_a_ball(beat) {
      @unfed -= 1
      orders.push(:feed(cup))
    }

    return
  }

  if @cups[Int(cup)].is_loaded and @pattern.throw_on(beat) > 0 {
    @throw(cup, encoders, edit orders)
  }

  // A ball that hasn't come by now is given up for lost.
  @forget(beat)
  @beat += 1
  @has_beat_begun = false
  @cups[Int(cup)].target = none
  for each in Cup.all { @steer(each, encoders, edit orders) }
}

// Returns the beat of the throw that a broken beam was put down to, if it was put down to one.
pub fn Controller.hear(
  edit self,
  signal: Signal,
  encoders: Encoders,
  edit orders: List<Order>,
) -> Beat? {
  proved require @is_possible(encoders) and @keep_to_rails_from(orders, encoders)

  claim feeds(orders) == feeds(old orders)
  claim feeds_no_covered_cup(orders, @pattern) == feeds_no_covered_cup(old orders, @pattern)
  claim @keep_to_rails_from(orders, encoders) and (old orders).is_prefix_of(orders)
  claim @machine == old @machine and @beat == old @beat and @alarm() == (old self).alarm()

  claim every cup: Cup {
    @is_loaded(cup) == ((old self).is_loaded(cup) or signal == :cup_loaded(cup))
  }

  // An update takes constant time, and a report costs just one. Nothing is ever fitted again.
  claim Estimate.update.calls.size <= 1

  match signal {
    :cup_loaded(cup) => {
      @cups[Int(cup)].is_loaded = true
      @forget(@next_beat(cup))
      @steer(cup, encoders, edit orders)
      none
    }
    :beam_broken(index, time) => {
      sighting = Sighting { beam: @beams[index], time, timing_spread: spread(@conditions.jitter) }
      edit track = @tracks[try @only_explanation(sighting)]
      track.estimate.update(sighting)
      track.sightings += 1
      (thrown_on, due) = (track.thrown_on, track.due)
      if due == @next_beat(cup_on(due)) { @steer(cup_on(due), encoders, edit orders) }
      thrown_on
    }
  }
}

pub fn Controller.track_due(self, beat: Beat) -> read Track? {
  @tracks.first_where(track => track.due == beat)
}

// The beat that this cup is working toward. It has nothing to do on a 0, so it looks past those, as
// far ahead as a ball can be due.
pub fn Controller.next_beat(self, cup: Cup) -> Beat {
  var beat = @next_turn(cup)
  while @pattern.throw_on(beat) == 0 and beat < @beat + max_throw { beat += 2 }
  beat
}

// The next beat that falls to this cup, even if it's a 0.
fn Controller.next_turn(self, cup: Cup) -> Beat {
  if cup_on(@beat) == cup { @beat } else { @beat + 1 }
}

// Whether the beat that's beginning has a throw and an empty cup, and no ball was thrown for it. A
// ball that was thrown is still tracked then, whatever has become of it, unless the cup is full.
pub fn Controller.lacks_a_ball(self, beat: Beat) -> Bool {
  @pattern.throw_on(beat) > 0
    and not @cups[Int(cup_on(beat))].is_loaded
    and @track_due(beat) is none
}

// A sighting that two balls could explain is ignored, since the wrong guess would spoil a track.
fn Controller.only_explanation(self, sighting: Sighting) -> Size? {
  var found: Size? = none
  for at, track in @tracks {
    if not track.estimate.explains(sighting) { continue }
    if found is not none { return none }
    found = at
  }

  found
}

fn Controller.throw(edit self, cup: Cup, encoders: Encoders, edit orders: List<Order>) {
  kick = intended_flight(@pattern, @machine, @beat).up
  orders.push(:kick(cup, kick))
  @cups[Int(cup)].is_loaded = false

  // The stroke may have fallen short, so the track starts from where the cup really is.
  release = encoders.of(cup)
  launch = Flight {
    start: encoders.now,
    from: release.position,
    across: release.velocity,
    up: kick,
  }

  estimate = Estimate(launch, spread(@conditions.worst_kick_error(kick)))
  @tracks.push(Track { thrown_on: @beat, due: @beat + @pattern.throw_on(@beat), estimate })
}

fn Controller.forget(edit self, due: Beat) {
  if @tracks.find_where(track => track.due == due) is some(at) { _ = @tracks.swap_remove(at) }
}

// Starts a cup's throw stroke if it has a ball to throw, and otherwise sends it to its next catch.
fn Controller.steer(edit self, cup: Cup, encoders: Encoders, edit orders: List<Order>) {
  proved require @is_possible(encoders)

  // It orders at most one stroke, which keeps the cup on its rail until its next throw.
  claim orders == old orders
    or (orders.last() is some(order)
      and order is :slide(moved, stroke, _)
      and moved == cup
      and orders == old orders + [order]
      and @is_safe(cup, stroke, encoders.of(cup).motion(), encoders.now))
  claim if old @cups[Int(cup)].target is none { orders.size > old orders.size }
  claim every other: Cup {
    if other != cup { @cups[Int(other)] == old @cups[Int(other)] }
  }

  (beat, from, limits) = (@next_turn(cup), encoders.of(cup), @machine.limits())
  (rail, is_loaded) = (@machine.usable_rail(cup), @cups[Int(cup)].is_loaded)
  if is_loaded and @pattern.throw_on(beat) > 0 {
    intended = intended_flight(@pattern, @machine, beat)
    time = intended.start - encoders.now
    stroke = strokes.throw_stroke(from, intended.release(), time, limits)

    // A catch in a bad place may leave no safe way to throw. Then the rail matters more than the
    // ball.
    if strokes.stays_on(rail, stroke, from, time, limits) {
      @cups[Int(cup)].target = none
      orders.push(:slide(cup, stroke, none))
      return
    }
  }

  target = if not is_loaded and @track_due(@next_beat(cup)) is some(track) {
    rail.nearest(track.estimate.landing_point())
  } else {
    @machine.catch_point(cup)
  }

  if @cups[Int(cup)].target == target { return }
  @cups[Int(cup)].target = target
  stroke = strokes.return_stroke(from, target, limits)
  proof return_is_safe(self, cup, stroke, from.motion(), encoders.now, target)
  orders.push(:slide(cup, stroke, target))
}
