// `juggler run`: its lines, its score and its options.
import server/scenarios
import ./main { juggler, printed }

with scenarios

test "a run lists each drop with its cause, and then the score" {
  expect juggler("run 3 --blind") == printed("""
    Pattern 3: 3 balls, 320 ms a beat, slides of 2000 mm/s and 20 m/s²
    Kicks off by up to 1.0%, no beams

       7.043 s  ball 2, the 3 on beat 20: DROPPED, unseen. It came down at -321 mm, but was expected at -300 mm after 0 sightings.
      12.158 s  ball 3, the 3 on beat 36: DROPPED, unseen. It came down at -278 mm, but was expected at -300 mm after 0 sightings.
      16.319 s  ball 1, the 3 on beat 49: DROPPED, unseen. It came down at 323 mm, but was expected at 300 mm after 0 sightings.

    Lasted    51 beats, 16.319 s
    Throws    36
    Catches   33, and a cup that stood still would have missed 0 of them
    Accuracy  6.6 mm off the cup's center on average, and 16.0 mm at worst
    Reach     up to 16 mm from the planned catching point
    Balls     0 held + 0 flying + 3 dropped = 3

    """)
}

test "the log has a line for each catch, and the seed chooses the errors" {
  log = juggler("run 3 --log --beats 8").stdout
  expect log.count("caught") == 5
  expect log.contains(
    "0.961 s  ball 1, the 3 on beat 1: caught right, 6 mm off plan and 0.6 mm off center"
  )
  expect juggler("run 3 --log --beats 8 --seed 1").stdout == log
  expect juggler("run 3 --log --beats 8 --seed 2").stdout != log
}

test "every fallen ball is printed once, however the show is seen" {
  output = juggler("{each("run", "run --log", "watch")} 5 --blind --throw-error 3").stdout
  expect output.ends_with("0 held + 0 flying + 5 dropped = 5\n")
  drops = output.lines().filter(line => line.contains("DROPPED"))
  for ball in 1..=5 {
    expect drops.count(line => line.contains("s  ball {ball},")) == 1
  }
}

test "balls that are still in the feeder count as held" {
  expect juggler("run 5 --beats 1").stdout.ends_with("4 held + 1 flying + 0 dropped = 5\n")
}

test "a ball whose turn was taken by a stray still leaves the feeder" {
  // The first ball comes down late, and is still in the cup on the beat that calls for the
  // second.
  machine = "--beat 200 --dwell 10 --carry 20 --speed 20000 --accel 500"
  output = juggler("run 2015 {machine} --throw-error 10 --seed 6").stdout
  expect output.ends_with("0 held + 0 flying + 2 dropped = 2\n")
  expect not output.contains("Lasted    200 beats")
}

test "the user's own beams replace the usual ones" {
  // Level beams can't tell how far across a ball is going.
  level = juggler("run 3 --beam 200:200 --beam 400:400 --beats 2000").stdout
  expect level.contains("beams at 200:200 400:400 mm") and level.count("DROPPED, misjudged") == 3
  expect juggler(
    "run 3 {each("--beam 200", "--beam 200:200 --blind", "--throw-error 21")}"
  ).exit_code == 2
}

test "a kick limit that just covers the plan leaves the show as it is" {
  expect juggler("run 3 --kick 3609") == printed("""
    Pattern 3: 3 balls, 320 ms a beat, slides of 2000 mm/s and 20 m/s²
    Kicks off by up to 1.0%, beams at 99:431 431:99 265:597 597:265 mm

    Lasted    200 beats, 63.904 s
    Throws    200
    Catches   197, and a cup that stood still would have missed 13 of them
    Accuracy  0.3 mm off the cup's center on average, and 1.1 mm at worst
    Reach     up to 25 mm from the planned catching point
    Balls     0 held + 3 flying + 0 dropped = 3

    """)
}
