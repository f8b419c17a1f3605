// Where every ball really is. A ball moves only through these methods.
import ./flight { Flight }
import ./pattern { Beat, Cup }

pub type Ball = Size  // Balls are numbered from 0, in the order that they leave the feeder.

// There's at most one throw on a beat, so the beat identifies it.
pub data Airborne { ball: Ball, thrown_on: Beat, flight: Flight }

// Balls that are still in the feeder count as held.
pub data Tally { held: Size, flying: Size, dropped: Size }

pub type Balls {
  pub readonly total: Size,
  fed: Size = 0,  // The balls from this one on are still in the feeder.
  left: Ball? = none,
  right: Ball? = none,
  pub readonly flying: List<Airborne> = [],
  pub readonly dropped: List<Ball> = [],  // In the order that they fell, until they're put back.
}
  claim @fed <= @total
  claim @fed == occupants(@left) + occupants(@right) + @flying.size + @dropped.size
  // Each ball that has left the feeder is in exactly one place.
  claim every ball: Ball {
    Int(@left == ball)
        + Int(@right == ball)
        + @flying.count(each => each.ball == ball)
        + @dropped.count(each => each == ball)
      == Int(ball < @fed)
  }
  claim every method { @total == old @total }

fn occupants(cup: Ball?) -> Int { Int(cup is not none) }

pub fn Balls.new(total: Size) -> Balls {
  claim result.total == total and result.flying.is_empty() and result.dropped.is_empty()

  Balls { total }
}

pub fn Balls.tally(self) -> Tally {
  claim result.held + result.flying + result.dropped == @total
  claim result.flying == @flying.size and result.dropped == @dropped.size

  held = @total - @fed + occupants(@left) + occupants(@right)
  Tally { held, flying: @flying.size, dropped: @dropped.size }
}

pub fn Balls.in_cup(self, cup: Cup) -> Ball? {
  if cup is :left { @left } else { @right }
}

// Returns false if the cup is full or the feeder is empty.
pub fn Balls.feed(edit self, cup: Cup) -> Bool {
  claim result == ((old self).in_cup(cup) is none and old @fed < @total)
  claim if result { @in_cup(cup) == old @fed }
  claim @flying == old @flying and @dropped == old @dropped

  edit place = if cup is :left { @left } else { @right }
  if place is not none or @fed == @total { return false }
  place = @fed
  @fed += 1
  true
}

pub fn Balls.throw(edit self, cup: Cup, thrown_on: Beat, flight: Flight) -> Airborne {
  claim (old self).in_cup(cup) == result.ball
  claim @flying == old @flying + [result] and @dropped == old @dropped

  edit place = if cup is :left { @left } else { @right }
  ball = place.take() else panic("only a cup that has reported a ball is told to throw")
  airborne = Airborne { ball, thrown_on, flight }
  @flying.push(airborne)
  airborne
}

pub fn Balls.catch_in(edit self, cup: Cup, thrown_on: Beat) {
  require @in_cup(cup) is none

  claim @in_cup(cup) == (old self).thrown_on(thrown_on).ball
  claim @flying.size == old @flying.size - 1 and @dropped == old @dropped

  ball = @flying.remove(@position_of(thrown_on)).ball
  if cup is :left { @left = ball } else { @right = ball }
}

pub fn Balls.drop(edit self, thrown_on: Beat) {
  claim @dropped == old @dropped + [(old self).thrown_on(thrown_on).ball]
  claim @flying.size == old @flying.size - 1

  @dropped.push(@flying.remove(@position_of(thrown_on)).ball)
}

// Moves the ball that fell first to an empty cup.
pub fn Balls.put_back(edit self, cup: Cup) -> Ball {
  require @in_cup(cup) is none, not @dropped.is_empty()

  claim @in_cup(cup) == result and old @dropped == [result] + @dropped
  claim @flying == old @flying

  ball = @dropped.remove(0)
  if cup is :left { @left = ball } else { @right = ball }
  ball
}

pub fn Balls.thrown_on(self, beat: Beat) -> Airborne { @flying[@position_of(beat)] }

fn Balls.position_of(self, beat: Beat) -> Size {
  @flying.find_where(each => each.thrown_on == beat) else panic("that throw is still in the air")
}

test "a ball goes from the feeder to a cup, the air, the other cup and the floor" {
  path = flight.between(0, 0, 1000)
  var balls = Balls(2)
  expect balls.feed(:left) and not balls.feed(:left)
  expect balls.throw(:left, 0, path).ball == 0
  expect balls.tally() == Tally { held: 1, flying: 1, dropped: 0 }

  balls.catch_in(:right, 0)
  expect balls.in_cup(:right) == 0 and balls.in_cup(:left) is none
  _ = balls.throw(:right, 1, path)
  balls.drop(1)
  expect balls.feed(:right) and not balls.feed(:left)
  expect balls.tally() == Tally { held: 1, flying: 0, dropped: 1 }
}

test "balls are put back in the order that they fell, and keep their numbers" {
  var balls = Balls(3)
  for beat in 0..2 {
    expect balls.feed(:left)
    _ = balls.throw(:left, beat, flight.between(0, 0, 1000))
  }

  balls.drop(1)
  balls.drop(0)
  expect balls.put_back(:right) == 1 and balls.in_cup(:right) == 1
  expect balls.tally() == Tally { held: 2, flying: 0, dropped: 1 }
  expect balls.put_back(:left) == 0 and balls.in_cup(:left) == 0
}
