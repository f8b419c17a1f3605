// These tests run the real main on a simulated computer.
import random
import extra/tui
import server/scenarios { CommandResult, run_command, start_command }
import ./drawn
import ./plan { plan_for }

with scenarios

pub fn with_tool(scene: fn()) { scenarios.run(main, autostart: false, scene) }

// Runs one command to its end.
pub fn juggler(arguments: Str) -> CommandResult {
  var result = CommandResult {}
  with_tool(() => { result = run_command(arguments) })
  result
}

// How a command ends if it succeeds, and prints just this.
pub fn printed(output: Str) -> CommandResult { CommandResult { stdout: output } }

pub fn refusal(message: Str) -> CommandResult {
  CommandResult { exit_code: 1, stderr: "juggler: {message}\n" }
}

test "a pattern that lands two balls in one cup is rejected" {
  expect juggler("plan 43")
    == refusal("the balls thrown on beats 1 and 2 both land in the left cup on beat 5")
}

test "the other patterns that can't be juggled are rejected too" {
  expect juggler("run 30")
    == refusal("the ball thrown on beat 1 lands on beat 4, where a 0 says that the cup is empty")
  expect juggler("watch 00") == refusal("the pattern has no balls in it")
  expect juggler("compare 3+3")
    == refusal("'+' isn't a throw. Write 0 to 9, or a to z for 10 to 35")
}

test "the plan for a three-ball cascade" {
  expect juggler("plan 3") == printed("""
    Pattern 3: 3 balls, 320 ms a beat, slides of 2000 mm/s and 20 m/s²

    beat  cup    stroke   motor (mm/s)                   ms  then
       1  left   throw 3  908 until 207 ms, then 571    224  kick 3609 mm/s at -120 mm, to a height of 664 mm
                 return   -1940 until 126 ms, then 0    223  wait at -300 mm
       2  right  throw 3  -908 until 207 ms, then -571  224  kick 3609 mm/s at 120 mm, to a height of 664 mm
                 return   1940 until 126 ms, then 0     223  wait at 300 mm

    Positions are from the machine's middle, and to the right is positive.
    With perfect throws, 10 m/s² would be enough. Catching bad ones takes more.
    The balls thrown on beats 1 and 2 pass closest, with 129 mm to spare.

    """)
}

test "motors that are too weak are refused, with what it would take" {
  expect juggler("plan 441") == refusal("the throw on beat 3 needs --speed 4375")
  expect juggler("plan 3 --accel 9")
    == refusal("the left cup can't finish its throw stroke in time on beat 1. It takes --accel 10")
  expect juggler("plan 3 --accel 10").exit_code == 0
}

test "a machine that can't be built is a usage error" {
  expect juggler("plan 3 {each("--beat 0", "--ball 80", "--carry 260")}").exit_code == 2
}

test "a run lists each drop with its cause, and then the score" {
  expect juggler("run 3 --blind") == printed("""
    Pattern 3: 3 balls, 320 ms a beat, slides of 2000 mm/s and 20 m/s²
    Kicks off by up to 1.0%, no beams

       7.043 s  ball 2, the 3 on beat 20: DROPPED, unseen. It came down at -321 mm, but was expected at -300 mm after 0 sightings.
      12.158 s  ball 3, the 3 on beat 36: DROPPED, unseen. It came down at -278 mm, but was expected at -300 mm after 0 sightings.
      16.319 s  ball 1, the 3 on beat 49: DROPPED, unseen. It came down at 323 mm, but was expected at 300 mm after 0 sightings.

    Lasted    51 beats, 16.319 s
    Throws    36
    Catches   33, and a cup that stood still would have missed 0 of them
    Accuracy  6.6 mm off the cup's center on average, and 16.0 mm at worst
    Reach     up to 16 mm from the planned catching point
    Balls     0 held + 0 flying + 3 dropped = 3

    """)
}

test "the log has a line for each catch, and the seed chooses the errors" {
  log = juggler("run 3 --log --beats 8").stdout
  expect log.count("caught") == 5
  expect log.contains(
    "0.961 s  ball 1, the 3 on beat 1: caught right, 6 mm off plan and 0.6 mm off center"
  )
  expect juggler("run 3 --log --beats 8 --seed 1").stdout == log
  expect juggler("run 3 --log --beats 8 --seed 2").stdout != log
}

test "balls that are still in the feeder count as held" {
  expect juggler("run 5 --beats 1").stdout.ends_with("4 held + 1 flying + 0 dropped = 5\n")
}

test "the user's own beams replace the usual ones" {
  // Level beams can't tell how far across a ball is going.
  level = juggler("run 3 --beam 200:200 --beam 400:400 --beats 2000").stdout
  expect level.contains("beams at 200:200 400:400 mm") and level.count("DROPPED, misjudged") == 3
  expect juggler(
    "run 3 {each("--beam 200", "--beam 200:200 --blind", "--throw-error 21")}"
  ).exit_code == 2
}

test "watching a show doesn't change it" {
  options = "3 --beats 12 --blind --throw-error 3"
  (_, some(ending)) = juggler("run {options}").stdout.cut_text("\n\n") else panic("no report")
  expect ending.contains("DROPPED")
  expect juggler("watch {options}").stdout.ends_with(ending)
}

test "every fallen ball is printed once, however the show is seen" {
  output = juggler("{each("run", "run --log", "watch")} 5 --blind --throw-error 3").stdout
  expect output.ends_with("0 held + 0 flying + 5 dropped = 5\n")
  drops = output.lines().filter(line => line.contains("DROPPED"))
  for ball in 1..=5 {
    expect drops.count(line => line.contains("s  ball {ball},")) == 1
  }
}

test "in a terminal, each frame replaces the last, and the show takes its real time" {
  with_tool(() => {
    start = Clock.monotonic()
    juggler = start_command("watch 3 --beats 4 --slow 2", has_terminal: true)
    expect juggler.wait_for_exit(1m) == 0
    expect 2368ms <= Clock.monotonic() - start <= 2500ms

    var pane = tui.Pane.new(80, 40, 0)
    _ = pane.push(juggler.terminal_output().bytes)
    screen = pane.frame(0).text()
    expect screen.starts_with("Pattern 3") and screen.count("\\_") == 2
    expect screen.contains("1.184 s, 0 held + 3 flying + 0 dropped = 3")
  })
}

test "a comparison names the weakest motor that never dropped, and seeds to replay" {
  output = juggler("compare 3 --throw-error 3 --shows 10 --accel 17").stdout
  rows = output.lines()[5..11].map(line => line.words().list())
  expect rows.map(row => row[0]) == ["10", "13", "15", "17", "20", "30"]
  expect output.ends_with("never dropped a ball has 13 m/s².\n")
  expect juggler("run 3 --throw-error 3 --accel 10 --seed {rows[0][4]}").stdout.contains("DROPPED")
}

test "a comparison says so if no motor helps" {
  expect juggler("compare 3 --blind --shows 3 --accel 1").stdout
    .ends_with("All of these motors dropped balls.\n")
  expect juggler("compare 441") == refusal("the throw on beat 3 needs --speed 4375")
}

test "a plan warns of balls that collide even when they're thrown perfectly" {
  expect juggler("plan 423").stdout.contains("collide in the air")
  expect juggler("run 423 --throw-error 0").stdout.count("DROPPED, collision") == 2
}

test "the motor that a plan calls enough for perfect throws keeps them in place" {
  // At 21 m/s², each throw stroke would end 0.7 mm short.
  options = "4 --beat 278 --ball 79"
  expect juggler("plan {options} --accel 30").stdout.contains("22 m/s² would be enough")
  expect juggler("run {options} --accel 21 --throw-error 0 --beats 1000").exit_code == 1
  expect juggler("run {options} --accel 22 --throw-error 0 --beats 1000").stdout.ends_with(
    "up to 0 mm from the planned catching point\nBalls     0 held + 4 flying + 0 dropped = 4\n"
  )
}

test "rounding can let one motor follow a plan that a stronger one can't" {
  // These slides are only just fast enough. 499 m/s² works, and 500 doesn't.
  marginal = "4 --beat 260 --dwell 45 --carry 30 --speed 259"
  expect juggler("plan {marginal} --accel 499").stdout.contains("499 m/s² would be enough")
  expect juggler("compare {marginal} --shows 1").exit_code == 0

  // Here 32 and 64 work, and 33, 40 and 48 don't.
  output = juggler("compare 2 --beat 50 --dwell 38 --carry 0 --speed 8 --accel 33 --shows 1")
  expect output.exit_code == 0
  expect output.stdout.lines()[5..7].map(line => line.words().first()) == ["32", "64"]
}

// Its slides are barely fast enough for the strongest motor, so rounding decides which others work.
fn marginal_machine(rhythm: Pattern, seed: u64) -> Machine {
  var rng = random.new(seed)
  var machine = Machine {
    beat: rng.between(50, 200),
    dwell: rng.between(40, 90),
    carry: rng.below(4),
    speed: 1,
    accel: 500,
  }

  while plan_for(rhythm, machine) is none { machine.speed += 1 }
  machine
}

test "the commands agree with trying every motor in turn" (seed: u64) {
  rhythm = pattern.parse("2")
  for offset in 0..10 {
    machine = marginal_machine(rhythm, seed +% u64(offset))
    Machine { beat, dwell, carry, speed, .. } = machine
    options = "2 --beat {beat} --dwell {dwell} --carry {carry} --speed {speed}"
    working = List
      .filled_by(500, below => below + 1)
      .filter(accel => plan_for(rhythm, Machine { ..machine, accel }) is not none)
    expect juggler("plan {options} --accel 500").stdout
      .contains("throws, {working[0]} m/s² would be enough")

    own = min(working[0] + 1, 500)
    output = juggler("compare {options} --accel {own} --shows 1 --beats 3")
    expect output.exit_code == 0
    tried = output.stdout.lines()[5..].filter_map(line => line.words().first()?.to_int())
    expect tried[0] == working[0] and tried.all(accel => working.has(accel))
    expect tried.has(own) == working.has(own)
  }
}

test "a ball whose turn was taken by a stray still leaves the feeder" {
  // The first ball comes down late, and is still in the cup on the beat that calls for the
  // second.
  machine = "--beat 200 --dwell 10 --carry 20 --speed 20000 --accel 500"
  output = juggler("run 2015 {machine} --throw-error 10 --seed 6").stdout
  expect output.ends_with("0 held + 0 flying + 2 dropped = 2\n")
  expect not output.contains("Lasted    200 beats")
}

test "a show is clean if no ball fell, even if one went astray" {
  // Every ball of a 4 is meant for the cup that threw it, and the left one throws on beat 3.
  machine = "--beat 200 --carry 0 --width 400 --cup 380 --ball 10 --speed 20000 --accel 500"
  options = "4 {machine} --throw-error 20 --beats 7 --seed 3"
  expect juggler("run {options} --log").stdout.contains("the 4 on beat 3: caught right")
  expect juggler("compare {options} --shows 1").stdout.contains(" 500          1/1 ")
}

test "a kick limit that just covers the plan leaves the show as it is" {
  expect juggler("run 3 --kick 3609") == printed("""
    Pattern 3: 3 balls, 320 ms a beat, slides of 2000 mm/s and 20 m/s²
    Kicks off by up to 1.0%, beams at 99:431 431:99 265:597 597:265 mm

    Lasted    200 beats, 63.904 s
    Throws    200
    Catches   197, and a cup that stood still would have missed 13 of them
    Accuracy  0.3 mm off the cup's center on average, and 1.1 mm at worst
    Reach     up to 25 mm from the planned catching point
    Balls     0 held + 3 flying + 0 dropped = 3

    """)
}

test "with the strongest motor and low beams, the predictions are late" {
  arguments = "run 3 --throw-error 3 --beam 20:60 --beam 60:20 --speed 20000 --accel 500"
  expect juggler(arguments) == printed("""
    Pattern 3: 3 balls, 320 ms a beat, slides of 20000 mm/s and 500 m/s²
    Kicks off by up to 3.0%, beams at 20:60 60:20 mm

       1.273 s  ball 2, the 3 on beat 2: DROPPED, late prediction. It came down at -252 mm, and was expected at -248 mm after 4 sightings, but too late even for the strongest motor to get the left cup there.
       2.559 s  ball 3, the 3 on beat 6: DROPPED, late prediction. It came down at -332 mm, and was expected at -338 mm after 4 sightings, but too late even for the strongest motor to get the left cup there.
       6.718 s  ball 1, the 3 on beat 19: DROPPED, late prediction. It came down at 252 mm, and was expected at 246 mm after 4 sightings, but too late even for the strongest motor to get the right cup there.

    Lasted    21 beats, 6.718 s
    Throws    10
    Catches   7, and a cup that stood still would have missed 4 of them
    Accuracy  7.6 mm off the cup's center on average, and 14.8 mm at worst
    Reach     up to 29 mm from the planned catching point
    Balls     0 held + 0 flying + 3 dropped = 3

    """)
}

test "a weaker motor is blamed for just the drops that the strongest would have saved" {
  expect juggler("run 3 --throw-error 3 --beam 20:60 --beam 60:20") == printed("""
    Pattern 3: 3 balls, 320 ms a beat, slides of 2000 mm/s and 20 m/s²
    Kicks off by up to 3.0%, beams at 20:60 60:20 mm

       0.964 s  ball 1, the 3 on beat 1: DROPPED, slow motor. It came down at 317 mm, and was expected at 325 mm after 4 sightings, but the right cup had only got to 296 mm.
       1.273 s  ball 2, the 3 on beat 2: DROPPED, late prediction. It came down at -252 mm, and was expected at -248 mm after 4 sightings, but too late even for the strongest motor to get the left cup there.
       3.519 s  ball 3, the 3 on beat 9: DROPPED, late prediction. It came down at 267 mm, and was expected at 262 mm after 4 sightings, but too late even for the strongest motor to get the right cup there.

    Lasted    11 beats, 3.519 s
    Throws    5
    Catches   2, and a cup that stood still would have missed 2 of them
    Accuracy  17.5 mm off the cup's center on average, and 18.0 mm at worst
    Reach     up to 25 mm from the planned catching point
    Balls     0 held + 0 flying + 3 dropped = 3

    """)
}

test "with higher beams, the same motor is to blame" {
  expect juggler("run 3 --throw-error 3 --beam 50:150 --beam 150:50") == printed("""
    Pattern 3: 3 balls, 320 ms a beat, slides of 2000 mm/s and 20 m/s²
    Kicks off by up to 3.0%, beams at 50:150 150:50 mm

       0.964 s  ball 1, the 3 on beat 1: DROPPED, slow motor. It came down at 317 mm, and was expected at 320 mm after 4 sightings, but the right cup had only got to 285 mm.
       1.273 s  ball 2, the 3 on beat 2: DROPPED, slow motor. It came down at -252 mm, and was expected at -251 mm after 4 sightings, but the left cup had only got to -286 mm.
       8.318 s  ball 3, the 3 on beat 24: DROPPED, slow motor. It came down at -346 mm, and was expected at -349 mm after 4 sightings, but the left cup had only got to -313 mm.

    Lasted    26 beats, 8.318 s
    Throws    10
    Catches   7, and a cup that stood still would have missed 3 of them
    Accuracy  8.3 mm off the cup's center on average, and 17.7 mm at worst
    Reach     up to 33 mm from the planned catching point
    Balls     0 held + 0 flying + 3 dropped = 3

    """)
}

test "each drop is judged from its own cup's last kick" {
  expect juggler("run 3 --throw-error 3 --beam 100:200 --beam 200:100 --beam 20:20") == printed("""
    Pattern 3: 3 balls, 320 ms a beat, slides of 2000 mm/s and 20 m/s²
    Kicks off by up to 3.0%, beams at 100:200 200:100 20:20 mm

       2.239 s  ball 2, the 3 on beat 5: DROPPED, late prediction. It came down at 267 mm, and was expected at 276 mm after 4 sightings, but too late even for the strongest motor to get the right cup there.
       9.290 s  ball 3, the 3 on beat 27: DROPPED, slow motor. It came down at 249 mm, and was expected at 251 mm after 5 sightings, but the right cup had only got to 291 mm.
      20.180 s  ball 1, the 3 on beat 61: DROPPED, slow motor. It came down at 331 mm, and was expected at 333 mm after 6 sightings, but the right cup had only got to 351 mm.

    Lasted    63 beats, 20.180 s
    Throws    32
    Catches   29, and a cup that stood still would have missed 13 of them
    Accuracy  6.3 mm off the cup's center on average, and 20.0 mm at worst
    Reach     up to 67 mm from the planned catching point
    Balls     0 held + 0 flying + 3 dropped = 3

    """)
}

test "a ball that comes back to the cup that threw it is judged the same way" {
  expect juggler("run 40 --throw-error 2 --beam 30:90 --beam 90:30 --accel 30") == printed("""
    Pattern 40: 2 balls, 320 ms a beat, slides of 2000 mm/s and 30 m/s²
    Kicks off by up to 2.0%, beams at 30:90 90:30 mm

       1.283 s  ball 1, the 4 on beat 1: DROPPED, slow motor. It came down at -281 mm, and was expected at -272 mm after 4 sightings, but the left cup had only got to -302 mm.
       1.913 s  ball 2, the 4 on beat 3: DROPPED, late prediction. It came down at -239 mm, and was expected at -234 mm after 4 sightings, but too late even for the strongest motor to get the left cup there.

    Lasted    6 beats, 1.913 s
    Throws    2
    Catches   0, and a cup that stood still would have missed 0 of them
    Balls     0 held + 0 flying + 2 dropped = 2

    """)
}

test "a comparison counts late predictions apart from slow motors" {
  arguments =
    "compare 3 --throw-error 3 --beam 20:60 --beam 60:20 --speed 20000 --accel 500 --shows 4"
  expect juggler(arguments) == printed("""
    Pattern 3: 3 balls, 320 ms a beat, slides of 20000 mm/s
    Kicks off by up to 3.0%, beams at 20:60 60:20 mm
    4 shows of 200 beats for each motor

    m/s²  clean shows  catches  drops  seed to replay  causes
      10          0/4       13     12               1  10 late prediction, 2 slow motor
      13          0/4       13     12               1  10 late prediction, 2 slow motor
      15          0/4       13     12               1  10 late prediction, 2 slow motor
      20          0/4       13     12               1  10 late prediction, 2 slow motor
      30          0/4       13     12               1  10 late prediction, 2 slow motor
     500          0/4       22     12               1  12 late prediction

    All of these motors dropped balls.

    """)
}

test "the comparison in README.md" {
  expect juggler("compare 3 --throw-error 3") == printed("""
    Pattern 3: 3 balls, 320 ms a beat, slides of 2000 mm/s
    Kicks off by up to 3.0%, beams at 99:431 431:99 265:597 597:265 mm
    100 shows of 200 beats for each motor

    m/s²  clean shows  catches  drops  seed to replay  causes
      10       36/100    15395    127               1  126 rushed throw, 1 slow motor
      13       98/100    19556      3              43  2 rushed throw, 1 slow motor
      15      100/100    19700      0               -
      20      100/100    19700      0               -
      30      100/100    19700      0               -

    The weakest of these motors that never dropped a ball has 15 m/s².

    """)
}

test "a late prediction is named under the picture, and in the list after it" {
  output = juggler("watch 3 --throw-error 3 --beam 20:60 --beam 60:20 --beats 5").stdout
  expect output.contains("last drop: late prediction\n")
  expect output.contains("ball 2, the 3 on beat 2: DROPPED, late prediction. It came down")
}

test "tuning a cascade finds a far weaker motor than the default setting needs" {
  expect juggler("tune 3") == printed("""
    Pattern 3: 3 balls, slides of 2000 mm/s and up to 20 m/s²
    Kicks off by up to 1.0%, under a ceiling of 2500 mm
    100 shows of 200 beats for each setting and motor

    Settings  4433 in all, 2871 low enough, 2292 that a motor can follow, 1765 with no collision
    Motor     3 m/s²
    Setting   540 ms a beat, dwell of 75%, carry of 125 mm
    Needs     1866 mm of headroom, kicks of 5958 mm/s
    Beams     271:1175 1175:271 723:1628 1628:723 mm
    Retest    100/100 clean from seed 101
    Watch     juggler watch 3 --beat 540 --dwell 75 --carry 125 --accel 3

    """)
}

test "a ceiling a millimeter too low rules the best setting out" {
  expect juggler("tune 3 --ceiling 1865") == printed("""
    Pattern 3: 3 balls, slides of 2000 mm/s and up to 20 m/s²
    Kicks off by up to 1.0%, under a ceiling of 1865 mm
    100 shows of 200 beats for each setting and motor

    Settings  4433 in all, 2266 low enough, 1726 that a motor can follow, 1309 with no collision
    Motor     4 m/s²
    Setting   420 ms a beat, dwell of 70%, carry of 100 mm
    Needs     1187 mm of headroom, kicks of 4737 mm/s
    Beams     171:742 742:171 457:1028 1028:457 mm
    Retest    100/100 clean from seed 101
    Watch     juggler watch 3 --beat 420 --dwell 70 --carry 100 --accel 4

    """)
}

test "a drop in the retest is reported, and doesn't change the answer" {
  expect juggler("tune 4 --shows 10") == printed("""
    Pattern 4: 4 balls, slides of 2000 mm/s and up to 20 m/s²
    Kicks off by up to 1.0%, under a ceiling of 2500 mm
    10 shows of 200 beats for each setting and motor

    Settings  4433 in all, 1628 low enough, 988 that a motor can follow, 567 with no collision
    Motor     8 m/s²
    Setting   420 ms a beat, dwell of 90%, carry of 175 mm
    Needs     2140 mm of headroom, kicks of 6385 mm/s
    Beams     311:1350 1350:311 831:1870 1870:831 mm
    Retest    9/10 clean from seed 11, first drop with seed 12
    Watch     juggler watch 4 --beat 420 --dwell 90 --carry 175 --accel 8

    """)
}

test "tune says so if nothing passes" {
  expected = """
    Pattern 441: 3 balls, slides of 2000 mm/s and up to 20 m/s²
    Kicks off by up to 1.0%, under a ceiling of 2500 mm
    100 shows of 200 beats for each setting and motor

    Settings  4433 in all, 1628 low enough, 0 that a motor can follow, 0 with no collision
    Motor     none found

    """
  expect juggler("tune 441") == CommandResult { exit_code: 1, stdout: expected }
}

test "a beat that's given is fixed even at its default, and a narrow machine has fewer carries" {
  expect juggler("tune 3 --beat 320 --width 400 --shows 20 --beats 100 --seed 7") == printed("""
    Pattern 3: 3 balls, slides of 2000 mm/s and up to 20 m/s²
    Kicks off by up to 1.0%, under a ceiling of 2500 mm
    20 shows of 100 beats for each setting and motor

    Settings  91 in all, 91 low enough, 81 that a motor can follow, 55 with no collision
    Motor     5 m/s²
    Setting   320 ms a beat, dwell of 80%, carry of 75 mm
    Needs     640 mm of headroom, kicks of 3452 mm/s
    Beams     91:394 394:91 242:546 546:242 mm
    Retest    20/20 clean from seed 27
    Watch     juggler watch 3 --beat 320 --dwell 80 --carry 75 --accel 5 --beats 100 --seed 7 --width 400

    """)
}

test "tune keeps the user's beams, and a dwell and a carry that aren't on its lists" {
  arguments =
    "tune 3 --beam 100:400 --beam 400:100 --throw-error 2 --carry 110 --dwell 72 --shows 5"
  expect juggler(arguments) == printed("""
    Pattern 3: 3 balls, slides of 2000 mm/s and up to 20 m/s²
    Kicks off by up to 2.0%, under a ceiling of 2500 mm
    5 shows of 200 beats for each setting and motor

    Settings  31 in all, 21 low enough, 21 that a motor can follow, 21 with no collision
    Motor     11 m/s²
    Setting   280 ms a beat, dwell of 72%, carry of 110 mm
    Needs     540 mm of headroom, kicks of 3131 mm/s
    Beams     100:400 400:100 mm
    Retest    5/5 clean from seed 6
    Watch     juggler watch 3 --beat 280 --dwell 72 --carry 110 --accel 11 --throw-error 2.0 --beam 100:400 --beam 400:100

    """)
}

test "tune can do without beams" {
  expect juggler("tune 3 --blind --beat 333 --throw-error 0.5 --shows 10") == printed("""
    Pattern 3: 3 balls, slides of 2000 mm/s and up to 20 m/s²
    Kicks off by up to 0.5%, under a ceiling of 2500 mm
    10 shows of 200 beats for each setting and motor

    Settings  143 in all, 143 low enough, 111 that a motor can follow, 85 with no collision
    Motor     5 m/s²
    Setting   333 ms a beat, dwell of 65%, carry of 75 mm
    Needs     779 mm of headroom, kicks of 3838 mm/s
    Beams     none
    Retest    10/10 clean from seed 11
    Watch     juggler watch 3 --beat 333 --dwell 65 --carry 75 --accel 5 --throw-error 0.5 --blind

    """)
}

test "tune refuses shows too short for every throw to come down" {
  (text, least) = each(("441", 6), ("144", 7), ("3", 4), ("33", 5), ("40", 5), ("04", 6))
  options = "{text} --beat 400 --dwell 40 --carry 150 --speed 4000 --accel 100 --throw-error 0"
  expect juggler("tune {text} --beats {least - 1}")
    == refusal("it takes --beats {least} for every throw in the pattern to come down")
  result = juggler("tune {options} --beats {least}")
  expect result.stderr == "" and result.stdout.contains("Settings  1 in all")
}

test "on any machine, the Watch line reads back as the very same show" (seed: u64, is_blind: Bool) {
  drawn.Setup { plan, conditions: seeing, beats, .. } = drawn.setup(seed)
  conditions = if is_blind { Conditions { ..seeing, beam: [], blind: true } } else { seeing }
  series = Series { conditions, beats, first_seed: seed, shows: 1 }
  line = watch_arguments(plan.pattern, plan.machine, series)
  expect cli.parse<Command>("juggler", line.words().list()) == :watch(
    "{plan.pattern}",
    Length { beats, seed },
    Pace {},
    Refills {},
    plan.machine,
    conditions,
  )
}

fn option_names(help: Str) -> List<Text> {
  help.lines().filter_map(
    line => line.words().first_where(word => word.starts_with("--")).map(word => "{word}")
  )
}

test "the Watch line has its options in the order of watch's help" {
  machine = Machine { speed: 1, kick: 1, width: 601, cup: 81, ball: 41 }
  beam = [conditions.BeamEnds { left: 20, right: 20 }]
  unusual = Conditions { throw_error: 0, jitter: 0, miss: 0, delay: 0 }
  (conditions, unused) = each(
    (Conditions { ..unusual, beam }, "--blind"),
    (Conditions { ..unusual, blind: true }, "--beam"),
  )
  series = Series { conditions, beats: 9, first_seed: 9, shows: 1 }
  line = watch_arguments(pattern.parse("3"), machine, series)
  given = line.words().filter(word => word.starts_with("--")).map(word => "{word}")
  expect given[4..] == option_names(juggler("watch --help").stdout).filter(
    name => not given[..4].has(name)
      and name != unused
      and name is not "--slow" | "--refill" | "--help"
  )
}

test "running the chosen setting by hand gives the shows that were counted" {
  output = juggler("tune 4 --shows 10").stdout
  (_, some(options)) = output.trim().cut_text("juggler watch ") else panic("no Watch line")
  dropping = List
    .filled_by(20, below => below + 1)
    .filter(seed => juggler("run {options} --seed {seed}").stdout.contains("DROPPED"))
  expect dropping == [12] and output.contains("9/10 clean from seed 11, first drop with seed 12")
}

test "tune takes compare's options, and --ceiling" {
  expect option_names(juggler("tune --help").stdout).filter(name => name != "--ceiling")
    == option_names(juggler("compare --help").stdout)
  expect juggler("tune 3 --ceiling {each(199, 20_001)}").exit_code == 2
}

test "tune refuses bad patterns and options as compare does" {
  arguments = each(
    "43 --beats 1",
    "00",
    "3 --beat 49",
    "3 --dwell 91",
    "3 --accel 501",
    "3 --ball 80",
    "3 --carry 259",
    "3 --carry 180 --width 400",
    "3 --width 200 --cup 197",
    "3 --beam 200:200 --blind",
  )
  refused = juggler("compare {arguments}")
  expect refused.exit_code != 0
  expect juggler("tune {arguments}")
    == CommandResult { ..refused, stderr: refused.stderr.replace("compare", "tune") }
}

test "with a refill, each ball that's put back is listed among the drops" {
  expect juggler("run 3 --blind --beats 60 --refill 6") == printed("""
    Pattern 3: 3 balls, 320 ms a beat, slides of 2000 mm/s and 20 m/s²
    Kicks off by up to 1.0%, no beams

       7.043 s  ball 2, the 3 on beat 20: DROPPED, unseen. It came down at -321 mm, but was expected at -300 mm after 0 sightings.
       9.920 s  ball 2 is put back in the right cup on beat 32
      11.518 s  ball 1, the 3 on beat 34: DROPPED, unseen. It came down at -278 mm, but was expected at -300 mm after 0 sightings.
      13.440 s  ball 1 is put back in the left cup on beat 43
      13.759 s  ball 2, the 3 on beat 41: DROPPED, unseen. It came down at 323 mm, but was expected at 300 mm after 0 sightings.
      15.680 s  ball 2 is put back in the right cup on beat 50
      17.596 s  ball 2, the 3 on beat 53: DROPPED, unseen. It came down at 279 mm, but was expected at 300 mm after 0 sightings.

    Lasted    60 beats, 19.104 s
    Throws    51
    Catches   45, and a cup that stood still would have missed 0 of them
    Accuracy  7.2 mm off the cup's center on average, and 16.6 mm at worst
    Reach     up to 17 mm from the planned catching point
    Drops     4 in all, 3 put back
    Balls     0 held + 2 flying + 1 dropped = 3

    """)
}

test "a ball that's back in the feeder when the show ends counts as held" {
  expect juggler("run 3 --blind --beats 31 --refill 6") == printed("""
    Pattern 3: 3 balls, 320 ms a beat, slides of 2000 mm/s and 20 m/s²
    Kicks off by up to 1.0%, no beams

       7.043 s  ball 2, the 3 on beat 20: DROPPED, unseen. It came down at -321 mm, but was expected at -300 mm after 0 sightings.

    Lasted    31 beats, 9.824 s
    Throws    28
    Catches   25, and a cup that stood still would have missed 0 of them
    Accuracy  6.7 mm off the cup's center on average, and 16.0 mm at worst
    Reach     up to 16 mm from the planned catching point
    Drops     1 in all, 0 put back
    Balls     1 held + 2 flying + 0 dropped = 3

    """)
}

test "balls that collided are put back in the order of their lines" {
  expect juggler("run 423 --throw-error 0 --beats 24 --refill 6") == printed("""
    Pattern 423: 3 balls, 320 ms a beat, slides of 2000 mm/s and 20 m/s²
    Kicks off by up to 0.0%, beams at 31:137 137:31 546:1229 1229:546 mm

       1.314 s  ball 3, the 3 on beat 3: DROPPED, collision. It hit ball 2 at a height of 631 mm.
       1.314 s  ball 2, the 4 on beat 4: DROPPED, collision. It hit ball 3 at a height of 631 mm.
       3.520 s  ball 3 is put back in the right cup on beat 12
       4.160 s  ball 2 is put back in the right cup on beat 14
       4.194 s  ball 3, the 3 on beat 12: DROPPED, collision. It hit ball 1 at a height of 631 mm.
       4.194 s  ball 1, the 4 on beat 13: DROPPED, collision. It hit ball 3 at a height of 631 mm.
       6.400 s  ball 3 is put back in the left cup on beat 21
       7.040 s  ball 1 is put back in the left cup on beat 23
       7.074 s  ball 3, the 3 on beat 21: DROPPED, collision. It hit ball 2 at a height of 631 mm.
       7.074 s  ball 2, the 4 on beat 22: DROPPED, collision. It hit ball 3 at a height of 631 mm.

    Lasted    24 beats, 7.584 s
    Throws    15
    Catches   8, and a cup that stood still would have missed 0 of them
    Accuracy  0.0 mm off the cup's center on average, and 0.0 mm at worst
    Reach     up to 0 mm from the planned catching point
    Drops     6 in all, 4 put back
    Balls     0 held + 1 flying + 2 dropped = 3

    """)
}

test "a show with a refill goes on while every ball is down" {
  arguments = "run 3 --throw-error 3 --beam 20:60 --beam 60:20 --beats 30 --refill 15"
  expect juggler(arguments) == printed("""
    Pattern 3: 3 balls, 320 ms a beat, slides of 2000 mm/s and 20 m/s²
    Kicks off by up to 3.0%, beams at 20:60 60:20 mm

       0.964 s  ball 1, the 3 on beat 1: DROPPED, slow motor. It came down at 317 mm, and was expected at 325 mm after 4 sightings, but the right cup had only got to 296 mm.
       1.273 s  ball 2, the 3 on beat 2: DROPPED, late prediction. It came down at -252 mm, and was expected at -248 mm after 4 sightings, but too late even for the strongest motor to get the left cup there.
       3.519 s  ball 3, the 3 on beat 9: DROPPED, late prediction. It came down at 267 mm, and was expected at 262 mm after 4 sightings, but too late even for the strongest motor to get the right cup there.
       6.080 s  ball 1 is put back in the right cup on beat 20
       6.400 s  ball 2 is put back in the left cup on beat 21
       8.640 s  ball 3 is put back in the right cup on beat 28
       8.958 s  ball 1, the 3 on beat 26: DROPPED, late prediction. It came down at -346 mm, and was expected at -352 mm after 4 sightings, but too late even for the strongest motor to get the left cup there.

    Lasted    30 beats, 9.504 s
    Throws    13
    Catches   7, and a cup that stood still would have missed 3 of them
    Accuracy  10.8 mm off the cup's center on average, and 18.0 mm at worst
    Reach     up to 29 mm from the planned catching point
    Drops     4 in all, 3 put back
    Balls     0 held + 2 flying + 1 dropped = 3

    """)
}

test "the log lists a ball that's put back, and no ball is put back on a 0" {
  expect juggler("run 330 --blind --throw-error 2 --beats 20 --refill 4 --log") == printed("""
    Pattern 330: 2 balls, 320 ms a beat, slides of 2000 mm/s and 20 m/s²
    Kicks off by up to 2.0%, no beams

       0.962 s  ball 1, the 3 on beat 1: caught right, 11 mm off plan and 11.3 mm off center
       1.275 s  ball 2, the 3 on beat 2: DROPPED, unseen. It came down at -268 mm, but was expected at -300 mm after 0 sightings.
       1.919 s  ball 1, the 3 on beat 4: caught left, 17 mm off plan and 17.0 mm off center
       2.875 s  ball 1, the 3 on beat 7: caught right, 11 mm off plan and 11.5 mm off center
       3.200 s  ball 2 is put back in the left cup on beat 11
       3.839 s  ball 1, the 3 on beat 10: DROPPED, unseen. It came down at -322 mm, but was expected at -300 mm after 0 sightings.
       4.163 s  ball 2, the 3 on beat 11: caught right, 0 mm off plan and 0.4 mm off center
       5.113 s  ball 2, the 3 on beat 14: caught left, 14 mm off plan and 14.1 mm off center
       5.760 s  ball 1 is put back in the left cup on beat 19
       6.067 s  ball 2, the 3 on beat 17: caught right, 19 mm off plan and 19.4 mm off center

    Lasted    20 beats, 6.304 s
    Throws    10
    Catches   6, and a cup that stood still would have missed 0 of them
    Accuracy  12.3 mm off the cup's center on average, and 19.4 mm at worst
    Reach     up to 19 mm from the planned catching point
    Drops     2 in all, 2 put back
    Balls     0 held + 2 flying + 0 dropped = 2

    """)
}

test "the day in README.md" {
  arguments = "run 3 --beat 540 --dwell 75 --carry 125 --accel 3 --beats 53000 --refill 20"
  expect juggler(arguments) == printed("""
    Pattern 3: 3 balls, 540 ms a beat, slides of 2000 mm/s and 3 m/s²
    Kicks off by up to 1.0%, beams at 271:1175 1175:271 723:1628 1628:723 mm

    6355.252 s  ball 1, the 3 on beat 11767: DROPPED, slow motor. It came down at 269 mm, and was expected at 269 mm after 6 sightings, but the right cup had only got to 299 mm.
    6366.600 s  ball 1 is put back in the left cup on beat 11791
    10021.313 s  ball 1, the 3 on beat 18556: DROPPED, slow motor. It came down at -263 mm, and was expected at -263 mm after 6 sightings, but the left cup had only got to -293 mm.
    10032.660 s  ball 1 is put back in the right cup on beat 18580
    11732.588 s  ball 2, the 3 on beat 21725: DROPPED, slow motor. It came down at 275 mm, and was expected at 274 mm after 5 sightings, but the right cup had only got to 300 mm.
    11743.920 s  ball 2 is put back in the left cup on beat 21749
    15787.970 s  ball 3, the 3 on beat 29235: DROPPED, slow motor. It came down at 295 mm, and was expected at 295 mm after 6 sightings, but the right cup had only got to 322 mm.
    15799.320 s  ball 3 is put back in the left cup on beat 29259

    Lasted    53,000 beats, 28619.865 s
    Throws    52972
    Catches   52965, and a cup that stood still would have missed 27810 of them
    Accuracy  0.2 mm off the cup's center on average, and 19.7 mm at worst
    Reach     up to 76 mm from the planned catching point
    Drops     4 in all, 4 put back
    Balls     0 held + 3 flying + 0 dropped = 3

    """)
}

test "with a refill, the score counts the drops even if there are none" {
  expect juggler("run 3 --refill 5") == printed("""
    Pattern 3: 3 balls, 320 ms a beat, slides of 2000 mm/s and 20 m/s²
    Kicks off by up to 1.0%, beams at 99:431 431:99 265:597 597:265 mm

    Lasted    200 beats, 63.904 s
    Throws    200
    Catches   197, and a cup that stood still would have missed 13 of them
    Accuracy  0.3 mm off the cup's center on average, and 1.1 mm at worst
    Reach     up to 25 mm from the planned catching point
    Drops     0 in all, 0 put back
    Balls     0 held + 3 flying + 0 dropped = 3

    """)
}

test "a refill takes 1 to 100,000 beats, and only run and watch have one" {
  arguments = each(
    "run 3 --refill 0",
    "watch 3 --refill 0",
    "run 3 --refill 100001",
    "plan 3 --refill 5",
    "compare 3 --refill 5",
    "tune 3 --refill 5",
  )
  refused = juggler(arguments)
  expect refused.exit_code == 2 and refused.stdout == "" and refused.stderr.contains("--refill")
  expect juggler("run 3 --refill 100000").exit_code == 0
}

test "watching a show with a refill doesn't change it" {
  options = "423 --throw-error 0 --beats 24 --refill 6"
  (_, some(ending)) = juggler("run {options}").stdout.cut_text("\n\n") else panic("no report")
  output = juggler("watch {options}").stdout
  expect output.ends_with(ending)

  // The third ball is in a cup when the two are back, at 3.234 s. Both are in play by 4.160 s.
  expect output.contains("\n3.225 s, 1 held + 0 flying + 2 dropped = 3, last drop: collision\n")
  expect output.contains("\n3.250 s, 3 held + 0 flying + 0 dropped = 3, last drop: collision\n")
  expect output.contains("\n4.175 s, 1 held + 2 flying + 0 dropped = 3, last drop: collision\n")
}

test "a beat stays empty if its ball has collided, since no sensor says so" {
  expect juggler("run 423 --refill 1 --beats 12 --throw-error 0 --jitter 0") == printed("""
    Pattern 423: 3 balls, 320 ms a beat, slides of 2000 mm/s and 20 m/s²
    Kicks off by up to 0.0%, beams at 31:137 137:31 546:1229 1229:546 mm

       1.314 s  ball 3, the 3 on beat 3: DROPPED, collision. It hit ball 2 at a height of 631 mm.
       1.314 s  ball 2, the 4 on beat 4: DROPPED, collision. It hit ball 3 at a height of 631 mm.
       2.560 s  ball 3 is put back in the left cup on beat 9
       2.880 s  ball 2 is put back in the right cup on beat 10
       3.234 s  ball 3, the 3 on beat 9: DROPPED, collision. It hit ball 2 at a height of 631 mm.
       3.234 s  ball 2, the 4 on beat 10: DROPPED, collision. It hit ball 3 at a height of 631 mm.

    Lasted    12 beats, 3.744 s
    Throws    9
    Catches   4, and a cup that stood still would have missed 0 of them
    Accuracy  0.0 mm off the cup's center on average, and 0.0 mm at worst
    Reach     up to 0 mm from the planned catching point
    Drops     4 in all, 2 put back
    Balls     2 held + 1 flying + 0 dropped = 3

    """)
}

test "a beat stays empty if its ball fell just before it began" {
  expect juggler("run 3 --blind --throw-error 3 --beats 16 --refill 1 --log") == printed("""
    Pattern 3: 3 balls, 320 ms a beat, slides of 2000 mm/s and 20 m/s²
    Kicks off by up to 3.0%, no beams

       0.964 s  ball 1, the 3 on beat 1: caught right, 17 mm off plan and 16.9 mm off center
       1.273 s  ball 2, the 3 on beat 2: DROPPED, unseen. It came down at -252 mm, but was expected at -300 mm after 0 sightings.
       1.599 s  ball 3, the 3 on beat 3: DROPPED, unseen. It came down at 325 mm, but was expected at 300 mm after 0 sightings.
       1.913 s  ball 1, the 3 on beat 4: DROPPED, unseen. It came down at -276 mm, but was expected at -300 mm after 0 sightings.
       2.240 s  ball 2 is put back in the right cup on beat 8
       2.560 s  ball 3 is put back in the left cup on beat 9
       2.880 s  ball 1 is put back in the right cup on beat 10
       3.199 s  ball 2, the 3 on beat 8: DROPPED, unseen. It came down at -332 mm, but was expected at -300 mm after 0 sightings.
       3.525 s  ball 3, the 3 on beat 9: caught right, 1 mm off plan and 0.6 mm off center
       3.829 s  ball 1, the 3 on beat 10: DROPPED, unseen. It came down at -279 mm, but was expected at -300 mm after 0 sightings.
       4.160 s  ball 2 is put back in the right cup on beat 14
       4.460 s  ball 3, the 3 on beat 12: caught left, 7 mm off plan and 7.0 mm off center
       4.800 s  ball 1 is put back in the right cup on beat 16

    Lasted    16 beats, 5.024 s
    Throws    11
    Catches   3, and a cup that stood still would have missed 0 of them
    Accuracy  8.2 mm off the cup's center on average, and 16.9 mm at worst
    Reach     up to 17 mm from the planned catching point
    Drops     5 in all, 5 put back
    Balls     0 held + 3 flying + 0 dropped = 3

    """)
}

test "a day's throws leave out the beats whose balls fell unseen" {
  expect juggler("run 5 --throw-error 4 --beats 53000 --refill 1").stdout
    .contains("\nThrows    37747\n")
}

test "a ball that missed its opening beat goes before one that has come back" {
  arguments = "run 9 --beat 150 --cup 200 --speed 20000 --accel 500 --throw-error 20 --seed 108 --refill 1 --beats 21 --log"
  expect juggler(arguments) == printed("""
    Pattern 9: 9 balls, 150 ms a beat, slides of 20000 mm/s and 500 m/s²
    Kicks off by up to 20.0%, beams at 285:1235 1235:285 760:1710 1710:760 mm

       1.173 s  ball 1, the 9 on beat 1: caught left, 0 mm off plan and 0.3 mm off center
       1.590 s  ball 2, the 9 on beat 2: DROPPED, out of reach. It came down at 258 mm, beyond the left cup's rail.
       1.669 s  ball 3, the 9 on beat 3: DROPPED, out of reach. It came down at 1277 mm, beyond the right cup's rail.
       1.877 s  ball 4, the 9 on beat 4: DROPPED, out of reach. It came down at -624 mm, beyond the left cup's rail.
       2.104 s  ball 5, the 9 on beat 5: DROPPED, out of reach. It came down at 1256 mm, beyond the right cup's rail.
       2.124 s  ball 6, the 9 on beat 6: caught left, 7 mm off plan and 0.1 mm off center
       2.437 s  ball 7, the 9 on beat 7: DROPPED, out of reach. It came down at 910 mm, beyond the right cup's rail.
       2.446 s  ball 1, the 9 on beat 9: DROPPED, out of reach. It came down at 608 mm, beyond the right cup's rail.
       2.484 s  ball 8, the 9 on beat 8: DROPPED, out of reach. It came down at -1119 mm, beyond the left cup's rail.
       2.850 s  ball 2 is put back in the right cup on beat 20
       3.000 s  ball 3 is put back in the left cup on beat 21

    Lasted    21 beats, 3.105 s
    Throws    13
    Catches   2, and a cup that stood still would have missed 0 of them
    Accuracy  0.2 mm off the cup's center on average, and 0.3 mm at worst
    Reach     up to 7 mm from the planned catching point
    Drops     7 in all, 2 put back
    Balls     5 held + 4 flying + 0 dropped = 9

    """)
}

test "a ball that comes down on a cup that never throws is dropped" {
  arguments = "run 20 --beat 400 --carry 0 --width 200 --cup 190 --ball 10 --throw-error 20 --log"
  expect juggler(arguments) == printed("""
    Pattern 20: 1 ball, 400 ms a beat, slides of 2000 mm/s and 20 m/s²
    Kicks off by up to 20.0%, beams at 49:215 215:49 132:297 297:132 mm

       0.819 s  ball 1, the 2 on beat 1: caught left, 50 mm off plan and 46.2 mm off center
       1.567 s  ball 1, the 2 on beat 3: DROPPED, out of reach. It came down at 38 mm, beyond the left cup's rail.

    Lasted    4 beats, 1.567 s
    Throws    2
    Catches   1, and a cup that stood still would have missed 0 of them
    Accuracy  46.2 mm off the cup's center on average, and 46.2 mm at worst
    Reach     up to 50 mm from the planned catching point
    Balls     0 held + 0 flying + 1 dropped = 1

    """)
}

test "a comparison doesn't call a show clean that lost its ball to a cup that never throws" {
  arguments = "compare 20 --beat 400 --carry 0 --width 200 --cup 190 --ball 10 --throw-error 20"
  expect juggler(arguments) == printed("""
    Pattern 20: 1 ball, 400 ms a beat, slides of 2000 mm/s
    Kicks off by up to 20.0%, beams at 49:215 215:49 132:297 297:132 mm
    100 shows of 200 beats for each motor

    m/s²  clean shows  catches  drops  seed to replay  causes
       1        0/100      221    100               1  93 out of reach, 6 rushed throw, 1 slow motor
       2        0/100      214    100               1  97 out of reach, 3 rushed throw
       3        0/100      212    100               1  98 out of reach, 2 rushed throw
      20        0/100      218    100               1  100 out of reach

    All of these motors dropped balls.

    """)
}

test "a ball that came down on a cup that never throws is put back like any other" {
  expect juggler("run 40 --throw-error 15 --seed 75 --beats 24 --refill 2 --log") == printed("""
    Pattern 40: 2 balls, 320 ms a beat, slides of 2000 mm/s and 20 m/s²
    Kicks off by up to 15.0%, beams at 204:887 887:204 546:1229 1229:546 mm

       1.253 s  ball 1, the 4 on beat 1: DROPPED, out of reach. It came down at 298 mm, beyond the left cup's rail.
       1.945 s  ball 2, the 4 on beat 3: DROPPED, out of reach. It came down at -632 mm, beyond the left cup's rail.
       2.560 s  ball 1 is put back in the left cup on beat 9
       3.200 s  ball 2 is put back in the left cup on beat 11
       3.772 s  ball 1, the 4 on beat 9: caught left, 157 mm off plan and 8.0 mm off center
       4.461 s  ball 2, the 4 on beat 11: caught left, 263 mm off plan and 3.6 mm off center
       4.907 s  ball 1, the 4 on beat 13: DROPPED, collision. It hit ball 2 at a height of 914 mm.
       4.907 s  ball 2, the 4 on beat 15: DROPPED, collision. It hit ball 1 at a height of 914 mm.
       6.400 s  ball 1 is put back in the left cup on beat 21
       7.040 s  ball 2 is put back in the left cup on beat 23

    Lasted    24 beats, 7.584 s
    Throws    8
    Catches   2, and a cup that stood still would have missed 2 of them
    Accuracy  5.8 mm off the cup's center on average, and 8.0 mm at worst
    Reach     up to 263 mm from the planned catching point
    Drops     4 in all, 4 put back
    Balls     0 held + 2 flying + 0 dropped = 2

    """)
}

test "a day doesn't lose a ball to a cup that never throws" {
  lines = juggler("run 40 --throw-error 15 --refill 20 --beats 90000").stdout
    .lines()
    .map(line => "{line}")
  for ball in 1..=2 {
    expect lines.last_items(20).any(line => line.contains("ball {ball} is put back"))
  }
}

test "compare refuses shows too short for every throw to come down" {
  arguments = each("3 --beats 1 --blind --throw-error 20", "3 --beats 3")
  expect juggler("compare {arguments}")
    == refusal("it takes --beats 4 for every throw in the pattern to come down")
}

test "compare takes shows that are just long enough" {
  expect juggler("compare 3 --beats 4 --shows 10") == printed("""
    Pattern 3: 3 balls, 320 ms a beat, slides of 2000 mm/s
    Kicks off by up to 1.0%, beams at 99:431 431:99 265:597 597:265 mm
    10 shows of 4 beats for each motor

    m/s²  clean shows  catches  drops  seed to replay  causes
      10        10/10       10      0               -
      13        10/10       10      0               -
      15        10/10       10      0               -
      20        10/10       10      0               -
      30        10/10       10      0               -

    The weakest of these motors that never dropped a ball has 10 m/s².

    """)
}

test "compare reports a bad pattern, then a short show, then a plan that no motor can follow" {
  expect juggler("compare 43 --beats 1")
    == refusal("the balls thrown on beats 1 and 2 both land in the left cup on beat 5")
  expect juggler("compare 441 --beats 5")
    == refusal("it takes --beats 6 for every throw in the pattern to come down")
  expect juggler("compare 441 --beats 6") == refusal("the throw on beat 3 needs --speed 4375")
}

test "at any length, compare refuses just what tune does, and run and watch refuse nothing" {
  text = each("1", "3", "33", "40", "04", "144", "531", "4000")
  options = "{text} --beat 400 --dwell 40 --carry 150 --speed 4000 --accel 100 --kick 10000"
  for beats in 1..=8 {
    tuned = juggler("tune {options} --beats {beats} --shows 1")
    compared = juggler("compare {options} --beats {beats} --shows 1")
    expect if tuned.stderr == "" { compared.exit_code == 0 } else { compared == tuned }
    for command in ["run", "watch"] {
      expect juggler("{command} {options} --beats {beats}").exit_code == 0
    }
  }
}

test "higher beams and no delay can't save a ball that comes down just after its cup's kick" {
  // This is README.md's example. The left cup kicks on beat 11, at 1.605 s.
  options =
    "b --beat 150 --throw-error 15 --speed 20000 --accel 500 --delay 0 --seed 161 --beats 13"
  beams = each("", " --jitter 0 --miss 0 --beam 1500:2800 --beam 2800:1500")
  expect juggler("run {options}{beams}").stdout
    .contains("1.621 s  ball 2, the b on beat 2: DROPPED, late prediction.")
}
