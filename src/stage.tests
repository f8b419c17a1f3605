import ./conditions { Conditions }
import ./machine { Machine }
import ./setups { Setup }

fn cascade(conditions: Conditions, seed: u64 = 1) -> Show {
  Setup("3", Machine {}, conditions, seed, beats: 30).show()
}

test "a cascade as its first ball comes down" {
  var show = cascade(Conditions {})
  show.run_until(800_000, _ => {})
  expect draw(show, 41, 10) == [
    `│                                       │`,
    `│·                 2°      °         ·  │`,
    `│    ·   ·   ·   ·  °°   · °°1   ·      │`,
    `│·   ·   ·   ·   ·   ·   ·   ·   ·   ·  │`,
    `│·   ·       ·   ·   ·   ·       ·   ·  │`,
    `│    ·   ·   ·           ·   ·   ·   ·  │`,
    `│·                                      │`,
    `│          \_3_/              \___/     │`,
    `│ ═════════════════   ══════════^══════ │`,
    "",
  ]
}

type Extra = Int where 0 <= it <= 40

test "even a wild show stays inside the picture" (wider: Extra, taller: Extra, seed: u64) {
  var show = cascade(Conditions { throw_error: 20 }, seed)
  while not show.is_over() {
    show.run_until(show.now + 400_000, _ => {})
    lines = draw(show, min_columns + wider, min_rows + taller)
    expect lines.size == min_rows + taller
    expect lines.all(line => line.char_count() <= min_columns + wider)
    expect lines[lines.size - 1].replace(" ", "").size == show.score.drops
  }
}

test "a ball is drawn on the floor until it's back in the feeder" {
  // Ball 2 falls at 7.043 s. It's back at 8.963 s, and isn't put back until 9.920 s.
  var show = Setup("3", Machine {}, Conditions { blind: true }, beats: 60, refill: 6).show()
  show.run_until(8_963_000, _ => {})
  expect draw(show, 41, 10)[9].trim() == "2"
  show.run_until(8_964_000, _ => {})
  expect not draw(show, 41, 10).any(line => line.contains("2"))
}
