import ./conditions { Conditions }
import ./machine { Machine }
import ./pattern
import ./plan { Plan }

fn cascade(conditions: Conditions, seed: u64 = 1) -> Show {
  Show(Plan(pattern.parse("3"), Machine {}), conditions, 30, seed)
}

test "a cascade as its first ball comes down" {
  var show = cascade(Conditions {})
  show.run_until(800_000, _ => {})
  expect draw(show, 41, 10) == [
    `│                                       │`,
    `│·                 2°      °         ·  │`,
    `│    ·   ·   ·   ·  °°   · °°1   ·      │`,
    `│·   ·   ·   ·   ·   ·   ·   ·   ·   ·  │`,
    `│·   ·       ·   ·   ·   ·       ·   ·  │`,
    `│    ·   ·   ·           ·   ·   ·   ·  │`,
    `│·                                      │`,
    `│          \_3_/              \___/     │`,
    `│ ═════════════════   ══════════^══════ │`,
    "",
  ]
}

type Extra = Int where 0 <= it <= 40

test "even a wild show stays inside the picture" (wider: Extra, taller: Extra, seed: u64) {
  var show = cascade(Conditions { throw_error: 20 }, seed)
  while not show.is_over() {
    show.run_until(show.now + 400_000, _ => {})
    lines = draw(show, min_columns + wider, min_rows + taller)
    expect lines.size == min_rows + taller
    expect lines.all(line => line.char_count() <= min_columns + wider)
    expect lines[lines.size - 1].replace(" ", "").size == show.score.drops.size
  }
}
