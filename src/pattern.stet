// A juggling rhythm in siteswap notation. Each character is one beat, and says how many beats
// later that beat's ball comes down. The two cups take turns, and the pattern repeats forever.
part proofs/pattern

pub const max_throw = 35  // This is written as z.

// How many beats a ball stays aloft. On a 0 the cup is empty.
pub type Throw = Int where 0 <= it <= max_throw

// Beats are counted from 0 here, and from 1 in what the user reads.
pub type Beat = Size

pub table Cup | side: Int {
  left        | -1
  right       | 1
}

pub fn cup_on(beat: Beat) -> Cup {
  if beat % 2 == 0 { :left } else { :right }
}

pub type Rejection =
  | not_a_throw(Char)
  | no_balls
  | two_in_one_cup(first: Beat, second: Beat, landing: Beat)
  | lands_on_a_rest(thrown: Beat, landing: Beat)

pub Rejection is Shown {
  fn text(self) -> Text {
    match self {
      :not_a_throw(char) => "'{char}' isn't a throw. Write 0 to 9, or a to z for 10 to 35"
      :no_balls => "the pattern has no balls in it"
      :two_in_one_cup(first, second, landing) =>
        "the balls thrown on beats {first + 1} and {second + 1} both land in the "
          + "{cup_on(landing).name} cup on beat {landing + 1}"
      :lands_on_a_rest(thrown, landing) =>
        "the ball thrown on beat {thrown + 1} lands on beat {landing + 1}, "
          + "where a 0 says that the cup is empty"
    }
  }
}

// Whether the throws all come down at different places in the repeating pattern. A 0 counts as
// coming down on its own beat, which keeps that beat free of balls.
spec fn lands_apart(throws: [Throw]) -> Bool {
  every second in 0..throws.size {
    every first in 0..second {
      (first + throws[first]) % throws.size != (second + throws[second]) % throws.size
    }
  }
}

pub type Pattern { pub readonly throws: List<Throw> }
  claim @throws.size > 0 and lands_apart(@throws)

pub fn parse(text: Str) -> Pattern {
  var throws = List<Throw>()
  for char in text.chars {
    throws.push(char.to_digit(36) else fail Rejection.not_a_throw(char))
  }

  Pattern.new(throws)
}

pub fn Pattern.new(throws: [Throw]) -> Pattern {
  claim succeeds == (throws.any(throw => throw > 0) and lands_apart(throws))
  claim if succeeds { result.throws == throws }
  claim if fails Rejection(rejection) { is_true_of(rejection, throws) }

  if not throws.any(throw => throw > 0) { fail Rejection.no_balls }
  if find_clash(throws) is some((first, second)) { fail explain_clash(throws, first, second) }
  Pattern { throws }
}

// Returns the positions of two throws that come down at the same place in the pattern.
fn find_clash(throws: [Throw]) -> (Beat, Beat)? {
  claim (result is none) == lands_apart(throws)
  claim if result is some((one, other)) { is_clash(throws, one, other) }

  var throwers = List<Beat?>.filled(throws.size, none)
  for beat, throw in throws {
    // Each slot that's taken names an earlier throw which comes down there.
    invariant every slot, thrower in throwers {
      if thrower is some(earlier) {
        earlier < beat and (earlier + throws[earlier]) % throws.size == slot
      }
    }

    landing = (beat + throw) % throws.size
    if throwers[landing] is some(earlier) { return (earlier, beat) }
    throwers[landing] = beat
  }

  none
}

spec fn is_clash(throws: [Throw], one: Int, other: Int) -> Bool {
  0 <= one < other < throws.size
    and (one + throws[one]) % throws.size == (other + throws[other]) % throws.size
}

// Whether what a rejection says would really happen to someone who juggled these throws.
spec fn is_true_of(rejection: Rejection, throws: [Throw]) -> Bool {
  match rejection {
    :not_a_throw(_) => false
    :no_balls => every throw in throws { throw == 0 }
    :two_in_one_cup(first, second, landing) => first < second < landing
      and lands_on(throws, first, landing)
      and lands_on(throws, second, landing)
    :lands_on_a_rest(thrown, landing) =>
      thrown < landing and lands_on(throws, thrown, landing) and lands_on(throws, landing, landing)
  }
}

spec fn lands_on(throws: [Throw], thrown: Int, landing: Int) -> Bool {
  throws.size > 0 and thrown + throws[thrown.floor_mod(throws.size)] == landing
}

fn explain_clash(throws: [Throw], one: Beat, other: Beat) -> Rejection {
  proved require is_clash(throws, one, other)

  claim is_true_of(result, throws)

  // The throw that comes down sooner meets the other in a later repeat.
  landing = max(one + throws[one], other + throws[other])
  first = landing - max(throws[one], throws[other])
  second = landing - min(throws[one], throws[other])
  prove (landing - throws[one]).floor_mod(throws.size) == one
  prove (landing - throws[other]).floor_mod(throws.size) == other
  if second == landing { return :lands_on_a_rest(first, landing) }
  :two_in_one_cup(first, second, landing)
}

pub fn Pattern.throw_on(self, beat: Beat) -> Throw {
  claim result == height(self, beat)

  @throws[beat % @throws.size]
}

pub spec fn height(pattern: Pattern, beat: Int) -> Int {
  pattern.throws[beat.floor_mod(pattern.throws.size)]
}

// Whether this cup has only 0s, however often the pattern repeats.
pub spec fn never_throws(pattern: Pattern, cup: Cup) -> Bool {
  every beat: Beat {
    if cup_on(beat) == cup { height(pattern, beat) == 0 }
  }
}

pub fn Pattern.ever_throws(self, cup: Cup) -> Bool {
  claim result == not never_throws(self, cup)

  // A pattern of odd length starts on the other cup the second time around.
  prove every beat: Beat { has_twin(self, beat) }
  (2 * @throws.size).any_below(beat => cup_on(beat) == cup and @throw_on(beat) > 0)
}

// However long the juggling goes on, no two balls come down on the same beat.
pub proof fn no_two_balls_land_together(pattern: Pattern, first: Beat, second: Beat) {
  require first != second

  claim first + pattern.throw_on(first) != second + pattern.throw_on(second)
}

// How many of the balls that are thrown before `until` come down on `beat` or later, if none drops.
pub spec fn aloft(pattern: Pattern, until: Int, beat: Int) -> Int {
  if until <= 0 { return 0 }
  last = until - 1
  aloft(pattern, last, beat) + Int(last + height(pattern, last) >= beat)
}

pub fn Pattern.ball_count(self) -> Size {
  // Once the pattern is under way, it has just this many balls in the air as each beat begins.
  claim every beat: Beat {
    if beat >= max_throw { result == aloft(self, beat, beat) }
  }

  prove every beat: Beat {
    if beat >= max_throw { aloft(self, beat, beat) == aloft(self, max_throw, max_throw) }
  } by {
    aloft_is_steady(self, beat)
  }

  proof average_is_aloft(self)
  @throws.sum() / @throws.size
}

// Whether this beat throws a ball that no earlier beat has thrown to it, as the first few do.
pub fn Pattern.needs_new_ball(self, beat: Beat) -> Bool {
  // A ball is fed in just when the pattern gains one.
  claim aloft(self, beat + 1, beat + 1) == aloft(self, beat, beat) + Int(result)

  proof gains_a_ball(self, beat)
  proof if beat >= max_throw { aloft_is_steady(self, beat) }

  beat < max_throw
    and @throw_on(beat) > 0
    and not beat.any_below(earlier => earlier + @throw_on(earlier) == beat)
}

// Whether a show of this many beats reaches the one that each written throw is due on.
pub spec fn lands_within(pattern: Pattern, beats: Int) -> Bool {
  every beat, throw in pattern.throws { beat + throw < beats }
}

// How many beats a show has to last for every throw that's written to come down.
pub fn Pattern.beats_to_land(self) -> Size {
  claim lands_within(self, result) and not lands_within(self, result - 1)

  var beats = 0
  for beat, throw in @throws { beats = max(beats, beat + throw + 1) }
  beats
}

pub Pattern is Shown {
  fn text(self) -> Text { @throws.map(throw => throw.to_radix(36)).join("") }
}
