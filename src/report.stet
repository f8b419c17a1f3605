// Words and tables for the person at the terminal.
import unicode
import ./motor { Limits, Stroke }
import ./pattern { cup_on }
import ./plan { Plan, least_acceleration }
import ./strokes
import ./units { mm, ms }

pub fn heading(plan: Plan) -> Text {
  balls = plan.pattern.ball_count().with_noun("ball")
  machine = plan.machine
  "Pattern {plan.pattern}: {balls}, {machine.beat} ms a beat, "
    + "slides of {machine.speed} mm/s and {machine.accel} m/s²"
}

pub fn plan_text(plan: Plan) -> Text {
  (machine, limits) = (plan.machine, plan.machine.limits())
  var rows: List<List<Text>> = [["beat", "cup", "stroke", "motor (mm/s)", "ms", "then"]]
  for step in plan.steps {
    (cup, flight) = (cup_on(step.beat), step.flight)
    throw = plan.pattern.throw_on(step.beat)
    rows.push([
      "{step.beat + 1}",
      cup.name,
      "throw {throw.to_radix(36)}",
      stroke_text(step.throw_stroke),
      ms(machine.dwell_time()),
      "kick {mm(flight.up)} mm/s at {mm(flight.from)} mm, to a height of {mm(flight.peak())} mm",
    ])

    rows.push([
      "",
      "",
      "return",
      stroke_text(step.return_stroke),
      ms(strokes.duration(step.return_stroke, limits)),
      "wait at {mm(machine.catch_point(cup))} mm",
    ])
  }

  least = least_acceleration(plan.pattern, plan.machine) else panic("the plan's own motor works")
  """
    {heading(plan)}

    {unicode.format_table(rows, [:right, :left, :left, :left, :right])}
    Positions are from the machine's middle, and to the right is positive.
    With perfect throws, {least} m/s² would be enough. Catching bad ones takes more.
    """
}

fn stroke_text(stroke: Stroke) -> Text {
  "{mm(stroke.cruise)} until {ms(stroke.turn_after)} ms, then {mm(stroke.finish)}"
}
