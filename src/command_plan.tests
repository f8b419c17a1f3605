// `juggler plan`, and the weakest motor that it names.
import random
import server/scenarios
import ./machine { Machine }
import ./main { juggler, printed }
import ./pattern { Pattern }
import ./plan { plan_for }

with scenarios

test "the plan for a three-ball cascade" {
  expect juggler("plan 3") == printed("""
    Pattern 3: 3 balls, 320 ms a beat, slides of 2000 mm/s and 20 m/s²

    beat  cup    stroke   motor (mm/s)                   ms  then
       1  left   throw 3  908 until 207 ms, then 571    224  kick 3609 mm/s at -120 mm, to a height of 664 mm
                 return   -1940 until 126 ms, then 0    223  wait at -300 mm
       2  right  throw 3  -908 until 207 ms, then -571  224  kick 3609 mm/s at 120 mm, to a height of 664 mm
                 return   1940 until 126 ms, then 0     223  wait at 300 mm

    Positions are from the machine's middle, and to the right is positive.
    With perfect throws, 10 m/s² would be enough. Catching bad ones takes more.
    The balls thrown on beats 1 and 2 pass closest, with 129 mm to spare.

    """)
}

test "a plan skips the beats that have a 0" {
  expect juggler("plan 330") == printed("""
    Pattern 330: 2 balls, 320 ms a beat, slides of 2000 mm/s and 20 m/s²

    beat  cup    stroke   motor (mm/s)                   ms  then
       1  left   throw 3  908 until 207 ms, then 571    224  kick 3609 mm/s at -120 mm, to a height of 664 mm
                 return   -1940 until 126 ms, then 0    223  wait at -300 mm
       2  right  throw 3  -908 until 207 ms, then -571  224  kick 3609 mm/s at 120 mm, to a height of 664 mm
                 return   1940 until 126 ms, then 0     223  wait at 300 mm
       4  right  throw 3  -908 until 207 ms, then -571  224  kick 3609 mm/s at 120 mm, to a height of 664 mm
                 return   1940 until 126 ms, then 0     223  wait at 300 mm
       5  left   throw 3  908 until 207 ms, then 571    224  kick 3609 mm/s at -120 mm, to a height of 664 mm
                 return   -1940 until 126 ms, then 0    223  wait at -300 mm

    Positions are from the machine's middle, and to the right is positive.
    With perfect throws, 10 m/s² would be enough. Catching bad ones takes more.
    The balls thrown on beats 1 and 2 pass closest, with 129 mm to spare.

    """)
}

test "a pattern of odd length is planned twice over, once from each cup" {
  expect juggler("plan 423") == printed("""
    Pattern 423: 3 balls, 320 ms a beat, slides of 2000 mm/s and 20 m/s²

    beat  cup    stroke   motor (mm/s)                   ms  then
       1  left   throw 4  1141 until 158 ms, then -170  224  kick 5178 mm/s at -120 mm, to a height of 1367 mm
                 return   -1901 until 87 ms, then 0     182  wait at -300 mm
       2  right  throw 2  -1390 until 133 ms, then 433  224  kick 2040 mm/s at 120 mm, to a height of 212 mm
                 return   1922 until 74 ms, then 0      171  wait at 300 mm
       3  left   throw 3  908 until 207 ms, then 571    224  kick 3609 mm/s at -120 mm, to a height of 664 mm
                 return   -1940 until 126 ms, then 0    223  wait at -300 mm
       4  right  throw 4  -1141 until 158 ms, then 170  224  kick 5178 mm/s at 120 mm, to a height of 1367 mm
                 return   1901 until 87 ms, then 0      182  wait at 300 mm
       5  left   throw 2  1390 until 133 ms, then -433  224  kick 2040 mm/s at -120 mm, to a height of 212 mm
                 return   -1922 until 74 ms, then 0     171  wait at -300 mm
       6  right  throw 3  -908 until 207 ms, then -571  224  kick 3609 mm/s at 120 mm, to a height of 664 mm
                 return   1940 until 126 ms, then 0     223  wait at 300 mm

    Positions are from the machine's middle, and to the right is positive.
    With perfect throws, 19 m/s² would be enough. Catching bad ones takes more.
    The balls thrown on beats 3 and 4 collide in the air. Try another --carry or --dwell.

    """)
}

test "a plan warns of balls that collide even when they're thrown perfectly" {
  expect juggler("plan 423").stdout.contains("collide in the air")
  expect juggler("run 423 --throw-error 0").stdout.count("DROPPED, collision") == 2
}

test "the motor that a plan calls enough for perfect throws keeps them in place" {
  // At 21 m/s², each throw stroke would end 0.7 mm short.
  options = "4 --beat 278 --ball 79"
  expect juggler("plan {options} --accel 30").stdout.contains("22 m/s² would be enough")
  expect juggler("run {options} --accel 21 --throw-error 0 --beats 1000").exit_code == 1
  expect juggler("run {options} --accel 22 --throw-error 0 --beats 1000").stdout.ends_with(
    "up to 0 mm from the planned catching point\nBalls     0 held + 4 flying + 0 dropped = 4\n"
  )
}

test "rounding can let one motor follow a plan that a stronger one can't" {
  // These slides are only just fast enough. 499 m/s² works, and 500 doesn't.
  marginal = "4 --beat 260 --dwell 45 --carry 30 --speed 259"
  expect juggler("plan {marginal} --accel 499").stdout.contains("499 m/s² would be enough")
  expect juggler("compare {marginal} --shows 1").exit_code == 0

  // Here 32 and 64 work, and 33, 40 and 48 don't.
  output = juggler("compare 2 --beat 50 --dwell 38 --carry 0 --speed 8 --accel 33 --shows 1")
  expect output.exit_code == 0
  expect output.stdout.lines()[5..7].map(line => line.words().first()) == ["32", "64"]
}

// Its slides are barely fast enough for the strongest motor, so rounding decides which others work.
fn marginal_machine(rhythm: Pattern, seed: u64) -> Machine {
  var rng = random.new(seed)
  var machine = Machine {
    beat: rng.between(50, 200),
    dwell: rng.between(40, 90),
    carry: rng.below(4),
    speed: 1,
    accel: 500,
  }

  while plan_for(rhythm, machine) is none { machine.speed += 1 }
  machine
}

test "the commands agree with trying every motor in turn" (seed: u64) {
  rhythm = pattern.parse("2")
  for offset in 0..10 {
    machine = marginal_machine(rhythm, seed +% u64(offset))
    Machine { beat, dwell, carry, speed, .. } = machine
    options = "2 --beat {beat} --dwell {dwell} --carry {carry} --speed {speed}"
    working = List
      .filled_by(500, below => below + 1)
      .filter(accel => plan_for(rhythm, Machine { ..machine, accel }) is not none)
    expect juggler("plan {options} --accel 500").stdout
      .contains("throws, {working[0]} m/s² would be enough")

    own = min(working[0] + 1, 500)
    output = juggler("compare {options} --accel {own} --shows 1 --beats 3")
    expect output.exit_code == 0
    tried = output.stdout.lines()[5..].filter_map(line => line.words().first()?.to_int())
    expect tried[0] == working[0] and tried.all(accel => working.has(accel))
    expect tried.has(own) == working.has(own)
  }
}
