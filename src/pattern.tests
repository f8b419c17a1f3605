test "well-known patterns, and how many balls they take" {
  for (text, balls) in [("3", 3), ("441", 3), ("531", 3), ("40", 2), ("97531", 5), ("b1", 6)] {
    expect parse(text).ball_count() == balls
    expect "{parse(text)}" == text
  }
}

test "each character stands for its own throw" {
  for at, char in "123456789abcdefghijklmnopqrstuvwxyz".char_list() {
    expect parse("{char}").throws == [at + 1]
  }
}

test "a rejection says what's wrong" {
  expect parse("43") fails :two_in_one_cup(0, 1, 4)
  expect parse("345432") fails :two_in_one_cup(2, 3, 7)
  expect parse("30") fails :lands_on_a_rest(0, 3)
  expect parse("3-3") fails :not_a_throw('-')
  expect parse(each("", "000")) fails :no_balls
}

test "balls from different repeats can clash" { expect parse("52") fails :two_in_one_cup(0, 3, 5) }

// Juggles for a while with a diary of landings, and no arithmetic on the pattern's length.
fn can_be_juggled(throws: [Throw]) -> Bool {
  var landings = Set<Int>()
  for beat in 0..100 {
    throw = throws[beat % throws.size]
    if throw == 0 {
      if landings.has(beat) { return false }
    } else {
      if landings.has(beat + throw) { return false }
      landings.add(beat + throw)
    }
  }

  not landings.is_empty()
}

test "every short pattern is accepted just if it can be juggled" {
  for length in 1..=4 {
    for number in 0..8.pow(length) {
      throws = List<Throw>.filled_by(length, place => number / 8.pow(place) % 8)
      pattern = Pattern.new(throws) catch _ {
        expect not can_be_juggled(throws)
        continue
      }

      expect can_be_juggled(throws)
      beats = List.filled_by(100, beat => beat)
      expect beats.count(beat => pattern.needs_new_ball(beat)) == pattern.ball_count()
    }
  }
}
