// Why the highest throw's worst kick is the only one that matters for headroom.
part of headroom

proof fn a_softer_kick_is_slower(
  up: Velocity,
  soft: Velocity,
  hard: Velocity,
  conditions: Conditions,
) {
  spec fastest = hard + hard * conditions.throw_error.units / 1000
  claim if 0 <= soft <= hard and can_leave_at(up, soft, conditions) { up * up <= fastest * fastest }

  if 0 <= soft <= hard and can_leave_at(up, soft, conditions) { prove 0 <= up <= fastest }
}
