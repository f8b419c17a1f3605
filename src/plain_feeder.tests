// A plain second version of the feeder. It has no world and no controller to look at, and is told
// only what a real one could know: the throws, the cups' switches, and which balls have come back.
import ./balls { Ball }
import ./pattern { Beat, Cup, Pattern, cup_on }

pub type Feed = new_ball | returned(Ball)

pub type PlainFeeder {
  pattern: Pattern,
  overdue: Size = 0,  // New balls whose opening beats have begun.
  thrown_for: Set<Beat> = Set(),
  is_loaded: [Bool; 2] = [false, false],   // By cup.
  pub readonly returned: List<Ball> = [],  // The balls that have come back, in that order.
}

pub fn PlainFeeder.new(pattern: Pattern) -> PlainFeeder { PlainFeeder { pattern } }

pub fn PlainFeeder.hear_throw(edit self, beat: Beat) {
  @thrown_for.add(beat + @pattern.throw_on(beat))
  @is_loaded[Int(cup_on(beat))] = false
}

pub fn PlainFeeder.hear_switch(edit self, cup: Cup) { @is_loaded[Int(cup)] = true }

pub fn PlainFeeder.take_back(edit self, ball: Ball) { @returned.push(ball) }

// Returns what goes into the cup as this beat begins, if anything does.
pub fn PlainFeeder.begin(edit self, beat: Beat) -> Feed? {
  if @pattern.needs_new_ball(beat) { @overdue += 1 }
  if not @is_free(beat) { return none }
  if @overdue > 0 {
    @overdue -= 1
    return :new_ball
  }

  if @returned.is_empty() { none } else { :returned(@returned.remove(0)) }
}

fn PlainFeeder.is_free(self, beat: Beat) -> Bool {
  @pattern.throw_on(beat) > 0 and not @is_loaded[Int(cup_on(beat))] and not @thrown_for.has(beat)
}
