test "every combination of the three lists is tried, once" {
  settings = Choices {}.settings()
  expect settings.size == 31 * 13 * 11
  expect Set.of(settings).size == settings.size
  for Setting { beat, dwell, carry } in settings {
    expect 200 <= beat <= 800 and beat % 20 == 0
    expect 30 <= dwell <= 90 and dwell % 5 == 0
    expect carry <= 250 and carry % 25 == 0
  }
}

test "the carries go as far as the width and the cup allow" {
  for (width, cup, longest) in [(384, 80, 150), (383, 80, 125), (200, 196, 0), (4000, 41, 1975)] {
    expect Choices { width, cup }.settings().map(each => each.carry).max() == longest
  }
}

test "an option that's given is fixed, whatever its value" (machine: Machine) {
  Machine { beat, dwell, speed, accel, kick, width, carry, cup, ball } = machine
  choices = Choices { beat, dwell, speed, accel, kick, width, carry, cup, ball }
  expect choices.settings().map(setting => choices.machine(setting, accel)) == [machine]
  expect choices.machine(Setting { beat, dwell, carry }, 7) == Machine { ..machine, accel: 7 }
  expect Choices { ..choices, beat: none }.settings().size == 31
  expect Choices { ..choices, dwell: none }.settings().size == 13
}
