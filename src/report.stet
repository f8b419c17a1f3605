// Words and tables for the person at the terminal.
import unicode
import ./balls { Airborne, Ball }
import ./conditions { Conditions }
import ./drops { Cause, Drop, Miss }
import ./headroom { hardest_kick, headroom }
import ./length { Length }
import ./machine { Machine }
import ./motor { Acceleration, Stroke }
import ./pattern { cup_on }
import ./plan { Plan, least_acceleration }
import ./score { Outcome, PutBack }
import ./show { Show }
import ./strokes
import ./trial { Record, Series }
import ./tuning { Counts, Search }
import ./units { Micros, fine_mm, millimeter, mm, ms, seconds }

fn heading(plan: Plan) -> Text {
  "{heading_for_any_motor(plan)} and {plan.machine.accel} m/s²"
}

fn heading_for_any_motor(plan: Plan) -> Text {
  (balls, machine) = (plan.pattern.ball_count().with_noun("ball"), plan.machine)
  "Pattern {plan.pattern}: {balls}, {machine.beat} ms a beat, slides of {machine.speed} mm/s"
}

pub fn plan_text(plan: Plan) -> Text {
  (machine, limits) = (plan.machine, plan.machine.limits())
  var rows: List<List<Text>> = [["beat", "cup", "stroke", "motor (mm/s)", "ms", "then"]]
  for step in plan.steps {
    (cup, flight) = (cup_on(step.beat), step.flight)
    throw = plan.pattern.throw_on(step.beat)
    rows.push([
      "{step.beat + 1}",
      cup.name,
      "throw {throw.to_radix(36)}",
      stroke_text(step.throw_stroke),
      ms(machine.dwell_time()),
      "kick {mm(flight.up)} mm/s at {mm(flight.from)} mm, to a height of {mm(flight.peak())} mm",
    ])

    rows.push([
      "",
      "",
      "return",
      stroke_text(step.return_stroke),
      ms(strokes.duration(step.return_stroke, limits)),
      "wait at {mm(machine.catch_point(cup))} mm",
    ])
  }

  least = least_acceleration(plan.pattern, plan.machine) else panic("the plan's own motor works")
  """
    {heading(plan)}

    {unicode.format_table(rows, [:right, :left, :left, :left, :right])}
    Positions are from the machine's middle, and to the right is positive.
    With perfect throws, {least} m/s² would be enough. Catching bad ones takes more.{clearance_line(plan)}
    """
}

fn clearance_line(plan: Plan) -> Text {
  nearest = plan.nearest_miss() else return ""
  balls = "The balls thrown on beats {nearest.earlier + 1} and {nearest.later + 1}"
  gap = nearest.distance - plan.machine.ball * millimeter
  if nearest.is_collision(plan.machine) {
    "\n{balls} collide in the air. Try another --carry or --dwell."
  } else {
    "\n{balls} pass closest, with {mm(gap)} mm to spare."
  }
}

fn stroke_text(stroke: Stroke) -> Text {
  "{mm(stroke.cruise)} until {ms(stroke.turn_after)} ms, then {mm(stroke.finish)}"
}

pub fn show_heading(plan: Plan, conditions: Conditions) -> Text {
  "{heading(plan)}\n{conditions_text(plan, conditions)}\n"
}

fn conditions_text(plan: Plan, conditions: Conditions) -> Text {
  beams = if beams_text(plan, conditions) is some(ends) { "beams at {ends}" } else { "no beams" }
  "Kicks off by up to {conditions.throw_error}%, {beams}"
}

fn beams_text(plan: Plan, conditions: Conditions) -> Text? {
  ends = conditions.beam_ends(plan).map(each => "{each}")
  if ends.is_empty() { none } else { "{ends.join(" ")} mm" }
}

pub fn outcome_line(outcome: Outcome, plan: Plan) -> Text {
  match outcome {
    :caught(caught) =>
      "{throw_text(caught.airborne, caught.time, plan)}: caught {caught.cup.name}, "
        + "{mm(caught.off_plan)} mm off plan and {fine_mm(caught.off_center)} mm off center"
    :dropped(drop) =>
      "{throw_text(drop.airborne, drop.time, plan)}: DROPPED, {drop.cause.label}. {evidence(drop)}"
    :put_back(PutBack { ball, beat, time }) =>
      "{ball_text(ball, time)} is put back in the {cup_on(beat).name} cup on beat {beat + 1}"
  }
}

fn throw_text(airborne: Airborne, time: Micros, plan: Plan) -> Text {
  throw = plan.pattern.throw_on(airborne.thrown_on).to_radix(36)
  "{ball_text(airborne.ball, time)}, the {throw} on beat {airborne.thrown_on + 1}"
}

fn ball_text(ball: Ball, time: Micros) -> Text { "{seconds(time).pad_start(8)} s  ball {ball + 1}" }

fn evidence(drop: Drop) -> Text {
  match drop.mishap {
    :hit(other, height) => "It hit ball {other + 1} at a height of {mm(height)} mm."
    :missed(miss) =>
      "It came down at {mm(miss.landing_point)} mm, {circumstances(drop.cause, miss)}."
  }
}

fn circumstances(cause: Cause, miss: Miss) -> Text {
  cup = "the {cup_on(miss.due).name} cup"
  match cause {
    :collision => panic("a ball that collides doesn't come down")
    :rushed_throw | :out_of_reach => "beyond {cup}'s rail"
    :too_early => "before {cup} had finished its last beat"
    :too_late => "after {cup} had given up on it"
    :cup_full => "while {cup} held another ball"
    :slow_motor => "and was expected at {expectation(miss)}, but {cup} had only got to {mm(miss.cup_position)} mm"
    :late_prediction => "and was expected at {expectation(miss)}, but too late even for the strongest motor to get {cup} there"
    :unseen | :misjudged => "but was expected at {expectation(miss)}"
    :mixed_up => "but was expected at {expectation(miss)}, at least one of them another ball's"
  }
}

fn expectation(miss: Miss) -> Text {
  belief = miss.belief else panic("the ball was being tracked")
  "{mm(belief.landing_point)} mm after {belief.sightings.with_noun("sighting")}"
}

// The line below the picture.
pub fn status(show: Show) -> Text {
  latest = if show.score.last_cause is some(cause) { ", last drop: {cause.label}" } else { "" }
  "{seconds(show.now)} s, {tally_text(show)}{latest}"
}

fn tally_text(show: Show) -> Text {
  tally = show.tally()
  "{tally.held} held + {tally.flying} flying + {tally.dropped} dropped = {show.world.balls.total}"
}

pub fn summary(show: Show) -> Text {
  score = show.score
  var text = """
    Lasted    {show.controller.beat.with_noun("beat")}, {seconds(show.now)} s
    Throws    {score.throws}
    Catches   {score.catches}, and a cup that stood still would have missed {score.saves} of them

    """
  if score.catches > 0 {
    text.add("""
      Accuracy  {fine_mm(score.total_off_center / score.catches)} mm off the cup's center on average, and {fine_mm(score.worst_off_center)} mm at worst
      Reach     up to {mm(score.worst_off_plan)} mm from the planned catching point

      """)
  }

  if show.tray.refill is not none {
    text.add("Drops     {score.drops} in all, {score.put_back} put back\n")
  }

  text + "Balls     {tally_text(show)}"
}

// The records are in order, from the weakest motor to the strongest.
pub fn comparison(plan: Plan, series: Series, records: [(Acceleration, Record)]) -> Text {
  var rows: List<List<Text>> = [
    ["m/s²", "clean shows", "catches", "drops", "seed to replay", "causes"],
  ]
  for (accel, record) in records {
    causes = Cause.all
      .filter(cause => record.drops[Int(cause)] > 0)
      .sorted_by(cause => -record.drops[Int(cause)])
    rows.push([
      "{accel}",
      "{record.clean_shows}/{series.shows}",
      "{record.catches}",
      "{record.drops.sum()}",
      if record.first_dropping_seed is some(seed) { "{seed}" } else { "-" },
      causes.map(cause => "{record.drops[Int(cause)]} {cause.label}").join(", "),
    ])
  }

  verdict = if records.first_where(((_, record)) => record.clean_shows == series.shows)
      is some((accel, _)) {
    "The weakest of these motors that never dropped a ball has {accel} m/s²."
  } else {
    "All of these motors dropped balls."
  }

  """
    {heading_for_any_motor(plan)}
    {conditions_text(plan, series.conditions)}
    {series.shows.with_noun("show")} of {series.beats.with_noun("beat")} for each motor

    {unicode.format_table(rows, [:right, :right, :right, :right, :right])}
    {verdict}
    """
}

pub fn search_text(search: Search, counts: Counts) -> Text {
  Search { pattern: rhythm, choices, ceiling, series } = search
  """
    Pattern {rhythm}: {rhythm.ball_count().with_noun("ball")}, slides of {choices.speed} mm/s and up to {choices.accel} m/s²
    Kicks off by up to {series.conditions.throw_error}%, under a ceiling of {ceiling} mm
    {series.shows.with_noun("show")} of {series.beats.with_noun("beat")} for each setting and motor

    Settings  {counts.in_all} in all, {counts.low_enough} low enough, {counts.can_be_followed} that a motor can follow, {counts.with_no_collision} with no collision
    """
}

pub const no_winner_line = "Motor     none found"

pub fn winner_text(plan: Plan, conditions: Conditions) -> Text {
  machine = plan.machine
  kick = hardest_kick(plan.pattern, machine).ceil_div(millimeter)
  """
    Motor     {machine.accel} m/s²
    Setting   {machine.beat} ms a beat, dwell of {machine.dwell}%, carry of {machine.carry} mm
    Needs     {headroom(plan.pattern, machine, conditions)} mm of headroom, kicks of {kick} mm/s
    Beams     {beams_text(plan, conditions) else "none"}
    """
}

pub fn retest_line(series: Series, record: Record) -> Text {
  drop = if record.first_dropping_seed is some(seed) { ", first drop with seed {seed}" } else { "" }
  "Retest    {record.clean_shows}/{series.shows} clean from seed {series.first_seed}{drop}"
}

pub fn watch_line(plan: Plan, series: Series) -> Text {
  "Watch     juggler {watch_arguments(plan, series)}"
}

// What to type to see a series' first show. The options after --accel are in the help's order.
// std/cli only reads a command line, so this repeats the options' names from `Length`, `Conditions`
// and `Machine`, which `Choices` repeats too. The records are taken apart with no `..`, so that a
// new field in one stops the build here.
pub fn watch_arguments(plan: Plan, series: Series) -> Text {
  Machine { beat, dwell, speed, accel, kick, width, carry, cup, ball } = plan.machine
  Conditions { throw_error, beam, blind, jitter, miss, delay } = series.conditions
  [
    "watch {plan.pattern} --beat {beat} --dwell {dwell} --carry {carry} --accel {accel}",
    unless_usual("beats", series.beats, Length {}.beats),
    unless_usual("seed", series.first_seed, Length {}.seed),
    unless_usual("speed", speed, Machine {}.speed),
    unless_usual("kick", kick, Machine {}.kick),
    unless_usual("width", width, Machine {}.width),
    unless_usual("cup", cup, Machine {}.cup),
    unless_usual("ball", ball, Machine {}.ball),
    unless_usual("throw-error", throw_error, Conditions {}.throw_error),
    beam.map(ends => " --beam {ends}").join(""),
    if blind { " --blind" } else { "" },
    unless_usual("jitter", jitter, Conditions {}.jitter),
    unless_usual("miss", miss, Conditions {}.miss),
    unless_usual("delay", delay, Conditions {}.delay),
  ].join("")
}

fn unless_usual<T: Equal + Shown>(option: Str, value: T, usual: T) -> Text {
  if value == usual { "" } else { " --{option} {value}" }
}
