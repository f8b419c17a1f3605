// Where every ball really is. A ball moves only through these methods.
import ./flight { Flight }
import ./pattern { Beat, Cup }

pub type Ball = Size  // Balls are numbered from 0, in the order that they leave the feeder.

// There's at most one throw on a beat, so the beat identifies it.
pub data Airborne { ball: Ball, thrown_on: Beat, flight: Flight }

// How many balls are in each place. One that has fallen stays so until it's put back in a cup,
// since only the tray knows how far it has rolled.
pub data Census { unfed: Size, in_cups: Size, flying: Size, fallen: Size }

pub type Balls {
  pub readonly total: Size,
  fed: Size = 0,  // The balls from this one on are still in the feeder.
  left: Ball? = none,
  right: Ball? = none,
  pub readonly flying: List<Airborne> = [],
  pub readonly fallen: List<Ball> = [],  // In the order that they fell, until they're put back.
}
  claim @fed <= @total
  claim @fed == occupants(@left) + occupants(@right) + @flying.size + @fallen.size
  // Each ball that has left the feeder is in exactly one place.
  claim every ball: Ball {
    Int(@left == ball)
        + Int(@right == ball)
        + @flying.count(each => each.ball == ball)
        + @fallen.count(each => each == ball)
      == Int(ball < @fed)
  }
  claim every method { @total == old @total }

fn occupants(cup: Ball?) -> Int { Int(cup is not none) }

pub fn Balls.new(total: Size) -> Balls {
  claim result.total == total and result.flying.is_empty() and result.fallen.is_empty()

  Balls { total }
}

pub fn Balls.census(self) -> Census {
  claim result.unfed + result.in_cups + result.flying + result.fallen == @total
  claim result.flying == @flying.size and result.fallen == @fallen.size

  Census {
    unfed: @total - @fed,
    in_cups: occupants(@left) + occupants(@right),
    flying: @flying.size,
    fallen: @fallen.size,
  }
}

pub fn Balls.in_cup(self, cup: Cup) -> Ball? {
  if cup is :left { @left } else { @right }
}

// Returns false if the cup is full or the feeder is empty.
pub fn Balls.feed(edit self, cup: Cup) -> Bool {
  claim result == ((old self).in_cup(cup) is none and old @fed < @total)
  claim if result { @in_cup(cup) == old @fed }
  claim @flying == old @flying and @fallen == old @fallen

  edit place = if cup is :left { @left } else { @right }
  if place is not none or @fed == @total { return false }
  place = @fed
  @fed += 1
  true
}

pub fn Balls.throw(edit self, cup: Cup, thrown_on: Beat, flight: Flight) -> Airborne {
  claim (old self).in_cup(cup) == result.ball
  claim @flying == old @flying + [result] and @fallen == old @fallen

  edit place = if cup is :left { @left } else { @right }
  ball = place.take() else panic("only a cup that has reported a ball is told to throw")
  airborne = Airborne { ball, thrown_on, flight }
  @flying.push(airborne)
  airborne
}

pub fn Balls.catch_in(edit self, cup: Cup, thrown_on: Beat) {
  require @in_cup(cup) is none

  claim @in_cup(cup) == (old self).thrown_on(thrown_on).ball
  claim @flying.size == old @flying.size - 1 and @fallen == old @fallen

  ball = @flying.remove(@position_of(thrown_on)).ball
  if cup is :left { @left = ball } else { @right = ball }
}

pub fn Balls.drop(edit self, thrown_on: Beat) {
  claim @fallen == old @fallen + [(old self).thrown_on(thrown_on).ball]
  claim @flying.size == old @flying.size - 1

  @fallen.push(@flying.remove(@position_of(thrown_on)).ball)
}

// Moves the ball that fell first to an empty cup.
pub fn Balls.put_back(edit self, cup: Cup) -> Ball {
  require @in_cup(cup) is none, not @fallen.is_empty()

  claim @in_cup(cup) == result and old @fallen == [result] + @fallen
  claim @flying == old @flying

  ball = @fallen.remove(0)
  if cup is :left { @left = ball } else { @right = ball }
  ball
}

pub fn Balls.thrown_on(self, beat: Beat) -> Airborne { @flying[@position_of(beat)] }

fn Balls.position_of(self, beat: Beat) -> Size {
  @flying.find_where(each => each.thrown_on == beat) else panic("that throw is still in the air")
}

test "a ball goes from the feeder to a cup, the air, the other cup and the floor" {
  path = flight.between(0, 0, 1000)
  var balls = Balls(2)
  expect balls.feed(:left) and not balls.feed(:left)
  expect balls.throw(:left, 0, path).ball == 0
  expect balls.census() == Census { unfed: 1, in_cups: 0, flying: 1, fallen: 0 }

  balls.catch_in(:right, 0)
  expect balls.in_cup(:right) == 0 and balls.in_cup(:left) is none
  _ = balls.throw(:right, 1, path)
  balls.drop(1)
  expect balls.feed(:right) and not balls.feed(:left)
  expect balls.census() == Census { unfed: 0, in_cups: 1, flying: 0, fallen: 1 }
}

test "balls are put back in the order that they fell, and keep their numbers" {
  var balls = Balls(3)
  for beat in 0..2 {
    expect balls.feed(:left)
    _ = balls.throw(:left, beat, flight.between(0, 0, 1000))
  }

  balls.drop(1)
  balls.drop(0)
  expect balls.put_back(:right) == 1 and balls.in_cup(:right) == 1
  expect balls.census() == Census { unfed: 1, in_cups: 1, flying: 0, fallen: 1 }
  expect balls.put_back(:left) == 0 and balls.in_cup(:left) == 0
}
