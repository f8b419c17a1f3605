test "every combination of the three lists is tried, once" {
  machines = Choices {}.machines()
  expect machines.size == 31 * 13 * 11
  expect Set.of(machines.map(each => (each.beat, each.dwell, each.carry))).size == machines.size
  for Machine { beat, dwell, carry, .. } in machines {
    expect 200 <= beat <= 800 and beat % 20 == 0
    expect 30 <= dwell <= 90 and dwell % 5 == 0
    expect carry <= 250 and carry % 25 == 0
  }
}

test "the carries go as far as the width and the cup allow" {
  for (width, cup, longest) in [(384, 80, 150), (383, 80, 125), (200, 196, 0), (4000, 41, 1975)] {
    expect Choices { width, cup }.machines().map(each => each.carry).max() == longest
  }
}

test "an option that's given is fixed, whatever its value" (machine: Machine) {
  Machine { beat, dwell, speed, accel, kick, width, carry, cup, ball } = machine
  choices = Choices { beat, dwell, speed, accel, kick, width, carry, cup, ball }
  expect choices.machines() == [machine]
  expect Choices { ..choices, beat: none }.machines().size == 31
  expect Choices { ..choices, dwell: none }.machines().size == 13
}
