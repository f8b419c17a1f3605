// Why no cup leaves its rail. Each stroke is safe until its cup's next throw, when the controller
// always gives it another. Between an order and its being obeyed, no time passes.
part of show

import ../motor { Stroke }

spec fn Show.has_safe_stroke(self, cup: Cup) -> Bool {
  (slide, rail, accel) = (@world.slides[Int(cup)], @plan.machine.rail(cup), @plan.machine.accel)
  time = @controller.deadline(cup) - slide.since
  strokes.can_stop_on(rail, slide.start.motion(), accel)
    and strokes.is_aimed_inside(rail, slide.stroke, slide.start.motion(), time, accel)
}

spec fn Show.has_kept_safe(self, cup: Cup) -> Bool {
  (slide, rail) = (@world.slides[Int(cup)], @plan.machine.rail(cup))
  every time in slide.since..=@now {
    strokes.can_stop_on(rail, slide.motion_at(time), @plan.machine.accel)
  }
}

spec fn Show.orders_keep_to_rails(self) -> Bool {
  @controller.keep_to_rails(
    @orders,
    @world.slides[0].motion_at(@now),
    @world.slides[1].motion_at(@now),
    @now,
  )
}

// The orders before `at` have been obeyed.
spec fn Show.is_ready_to_obey(self, at: Int) -> Bool {
  @now <= @controller.alarm() and @orders_keep_to_rails() and every cup: Cup {
    @has_kept_safe(cup)
      and (@has_safe_stroke(cup)
        or any later in at..@orders.size { @orders[later] is :slide(moved, _, _) and moved == cup })
  }
}

proof fn kept_safe(show: Show, cup: Cup) {
  require show.has_safe_stroke(cup), show.now <= show.controller.alarm()

  claim show.has_kept_safe(cup)

  spec (slide, rail, accel) =
    (show.world.slides[Int(cup)], show.plan.machine.rail(cup), show.plan.machine.accel)
  prove every time in slide.since..=show.now {
    strokes.can_stop_on(rail, slide.motion_at(time), accel)
  } by {
    strokes.keeps_to_rail(
      rail,
      slide.stroke,
      slide.start.motion(),
      time - slide.since,
      show.controller.deadline(cup) - slide.since,
      accel,
    )
  }
}

proof fn has_kept_to_rail(show: Show, cup: Cup) {
  require show.is_under_control()

  claim show.world.is_on_rail_until(cup, show.now)

  kept_safe(show, cup)
}

proof fn obeyed_a_stroke(before: Show, after: Show, at: Int, cup: Cup, stroke: Stroke) {
  spec (was, slide) = (before.world.slides[Int(cup)], after.world.slides[Int(cup)])

  require 0 <= at < before.orders.size,
    before.orders[at] is :slide(moved, ordered, _) and moved == cup and ordered == stroke,
    before.is_ready_to_obey(at)
  require identical(after, Show { ..before, world: after.world })
  require after.world.slides[1 - Int(cup)] == before.world.slides[1 - Int(cup)]
  require was.since <= before.now,
    slide.since == before.now,
    slide.start.motion() == was.motion_at(before.now)
  require slide.stroke == stroke.within(was.limits)

  claim after.is_ready_to_obey(at + 1)

  prove slide.motion_at(after.now) == slide.start.motion()
}
