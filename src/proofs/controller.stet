// What it means for a stroke to keep its cup on the rail, and why a return stroke does. Its target
// is a millimeter inside the rail, which is more than it can overshoot.
part of controller

import ../motor { Motion, Stroke }

pub spec fn Controller.alarm(self) -> Micros {
  @beat * @machine.beat * 1000 + if @has_beat_begun { @machine.dwell_time() } else { 0 }
}

// The time by which a cup is sure to have been given another stroke.
pub spec fn Controller.deadline(self, cup: Cup) -> Micros {
  beat = if cup_on(@beat) == cup { @beat } else { @beat + 1 }
  beat * @machine.beat * 1000 + @machine.dwell_time()
}

// Whether each stroke in these orders keeps its cup on the rail until the deadline.
pub spec fn Controller.keep_to_rails(
  self,
  orders: [Order],
  left: Motion,
  right: Motion,
  now: Micros,
) -> Bool {
  every order in orders {
    if order is :slide(cup, stroke, _) {
      @is_safe(cup, stroke, if cup is :left { left } else { right }, now)
    }
  }
}

pub spec fn Controller.is_safe(self, cup: Cup, stroke: Stroke, from: Motion, now: Micros) -> Bool {
  strokes.is_aimed_inside(
    @machine.rail(cup),
    stroke.within(@machine.limits()),
    from,
    @deadline(cup) - now,
    @machine.accel,
  )
}

spec fn Controller.keep_to_rails_from(self, orders: [Order], encoders: Encoders) -> Bool {
  @keep_to_rails(orders, encoders.left.motion(), encoders.right.motion(), encoders.now)
}

// Whether the machine's motors could give these readings.
spec fn Controller.is_possible(self, encoders: Encoders) -> Bool {
  max(encoders.left.velocity.abs(), encoders.right.velocity.abs()) <= @machine.speed * 1000
}

spec fn moves(orders: [Order], cup: Cup) -> Bool {
  any order in orders { order is :slide(moved, _, _) and moved == cup }
}

proof fn return_is_safe(
  controller: Controller,
  cup: Cup,
  stroke: Stroke,
  from: Motion,
  now: Micros,
  target: Microns,
) {
  spec (machine, rail) = (controller.machine, controller.machine.rail(cup))
  spec at_turn = stroke.motion_after(stroke.turn_after, from, machine.accel)

  require stroke.finish == 0, stroke.cruise.abs() <= machine.speed * 1000
  require rail.low + 1000 <= target <= rail.high - 1000
  require strokes.stops_between(
    target - strokes.stopping_error,
    target + strokes.stopping_error,
    at_turn,
    machine.accel,
  )

  claim controller.is_safe(cup, stroke, from, now)
}
