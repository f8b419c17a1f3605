// Why the average of a pattern's throws is its number of balls. The number aloft never falls, and
// repeats with the pattern, so it's steady. Each repeat adds the sum of its throws to the flying
// time that's still to come, and takes away one beat for each ball on each beat.
part of pattern

spec fn is_caught_on(pattern: Pattern, until: Int, beat: Int) -> Bool {
  any earlier in 0..until { earlier + height(pattern, earlier) == beat }
}

// The beats of flight that are left at `beat`, for all the balls that are thrown before `until`.
spec fn time_left(pattern: Pattern, until: Int, beat: Int) -> Int {
  if until <= 0 { return 0 }
  last = until - 1
  time_left(pattern, last, beat) + max(last + height(pattern, last) - beat, 0)
}

proof fn landings_differ(pattern: Pattern, first: Int, second: Int) {
  require 0 <= first < second

  claim first + height(pattern, first) != second + height(pattern, second)
}

proof fn at_most_one_lands(pattern: Pattern, until: Int, beat: Int) {
  claim aloft(pattern, until, beat)
    == aloft(pattern, until, beat + 1) + Int(is_caught_on(pattern, until, beat))

  if until > 0 {
    at_most_one_lands(pattern, until - 1, beat)
    prove every earlier in 0..until - 1 {
      earlier + height(pattern, earlier) != until - 1 + height(pattern, until - 1)
    } by {
      landings_differ(pattern, earlier, until - 1)
    }
  }
}

proof fn gains_a_ball(pattern: Pattern, beat: Int) {
  require beat >= 0

  claim aloft(pattern, beat + 1, beat + 1)
    == aloft(pattern, beat, beat)
      + Int(height(pattern, beat) > 0 and not is_caught_on(pattern, beat, beat))

  at_most_one_lands(pattern, beat, beat)
  prove every earlier in 0..beat {
    earlier + height(pattern, earlier) != beat + height(pattern, beat)
  } by {
    landings_differ(pattern, earlier, beat)
  }
}

proof fn aloft_never_falls(pattern: Pattern, earlier: Int, later: Int) {
  require 0 <= earlier <= later
  decreases later

  claim aloft(pattern, earlier, earlier) <= aloft(pattern, later, later)

  if earlier < later {
    aloft_never_falls(pattern, earlier, later - 1)
    gains_a_ball(pattern, later - 1)
  }
}

proof fn repeats(pattern: Pattern, until: Int, beat: Int) {
  require until >= 0, beat >= max_throw

  spec length = pattern.throws.size
  claim aloft(pattern, until + length, beat + length) == aloft(pattern, until, beat)
  claim time_left(pattern, until + length, beat + length) == time_left(pattern, until, beat)

  if until > 0 { repeats(pattern, until - 1, beat) }
}

proof fn aloft_is_steady(pattern: Pattern, beat: Int) {
  require beat >= max_throw

  claim aloft(pattern, beat, beat) == aloft(pattern, max_throw, max_throw)

  if beat > max_throw {
    aloft_is_steady(pattern, beat - 1)
    repeats(pattern, beat - 1, beat - 1)
    aloft_never_falls(pattern, beat, beat - 1 + pattern.throws.size)
  }
}

proof fn a_beat_passes(pattern: Pattern, until: Int, beat: Int) {
  claim time_left(pattern, until, beat)
    == time_left(pattern, until, beat + 1) + aloft(pattern, until, beat + 1)
}

proof fn beats_pass(pattern: Pattern, count: Int) {
  require 0 <= count <= pattern.throws.size

  spec start = max_throw * pattern.throws.size
  claim time_left(pattern, start + count, start + count)
      + count * aloft(pattern, max_throw, max_throw)
    == time_left(pattern, start, start) + pattern.throws[..count].sum()

  if count > 0 {
    beats_pass(pattern, count - 1)
    a_beat_passes(pattern, start + count, start + count - 1)
    aloft_is_steady(pattern, start + count)
  }
}

proof fn average_is_aloft(pattern: Pattern) {
  claim pattern.throws.sum() == pattern.throws.size * aloft(pattern, max_throw, max_throw)

  spec start = max_throw * pattern.throws.size
  beats_pass(pattern, pattern.throws.size)
  repeats(pattern, start, start)
}

// Whether a beat has the same cup and throw as its twin in the pattern's first two repeats.
spec fn has_twin(pattern: Pattern, beat: Beat) -> Bool {
  twin = beat % (2 * pattern.throws.size)
  cup_on(twin) == cup_on(beat) and height(pattern, twin) == height(pattern, beat)
}
