// `juggler run`, on patterns in which one cup never throws.
import server/scenarios
import ./main { juggler, printed }

with scenarios

test "a ball that comes down on a cup that never throws is dropped" {
  arguments = "run 20 --beat 400 --carry 0 --width 200 --cup 190 --ball 10 --throw-error 20 --log"
  expect juggler(arguments) == printed("""
    Pattern 20: 1 ball, 400 ms a beat, slides of 2000 mm/s and 20 m/s²
    Kicks off by up to 20.0%, beams at 49:215 215:49 132:297 297:132 mm

       0.819 s  ball 1, the 2 on beat 1: caught left, 50 mm off plan and 46.2 mm off center
       1.567 s  ball 1, the 2 on beat 3: DROPPED, out of reach. It came down at 38 mm, beyond the left cup's rail.

    Lasted    4 beats, 1.567 s
    Throws    2
    Catches   1, and a cup that stood still would have missed 0 of them
    Accuracy  46.2 mm off the cup's center on average, and 46.2 mm at worst
    Reach     up to 50 mm from the planned catching point
    Balls     0 held + 0 flying + 1 dropped = 1

    """)
}

test "a ball that came down on a cup that never throws is put back like any other" {
  expect juggler("run 40 --throw-error 15 --seed 75 --beats 24 --refill 2 --log") == printed("""
    Pattern 40: 2 balls, 320 ms a beat, slides of 2000 mm/s and 20 m/s²
    Kicks off by up to 15.0%, beams at 204:887 887:204 546:1229 1229:546 mm

       1.253 s  ball 1, the 4 on beat 1: DROPPED, out of reach. It came down at 298 mm, beyond the left cup's rail.
       1.945 s  ball 2, the 4 on beat 3: DROPPED, out of reach. It came down at -632 mm, beyond the left cup's rail.
       2.560 s  ball 1 is put back in the left cup on beat 9
       3.200 s  ball 2 is put back in the left cup on beat 11
       3.772 s  ball 1, the 4 on beat 9: caught left, 157 mm off plan and 8.0 mm off center
       4.461 s  ball 2, the 4 on beat 11: caught left, 263 mm off plan and 3.6 mm off center
       4.907 s  ball 1, the 4 on beat 13: DROPPED, collision. It hit ball 2 at a height of 914 mm.
       4.907 s  ball 2, the 4 on beat 15: DROPPED, collision. It hit ball 1 at a height of 914 mm.
       6.400 s  ball 1 is put back in the left cup on beat 21
       7.040 s  ball 2 is put back in the left cup on beat 23

    Lasted    24 beats, 7.584 s
    Throws    8
    Catches   2, and a cup that stood still would have missed 2 of them
    Accuracy  5.8 mm off the cup's center on average, and 8.0 mm at worst
    Reach     up to 263 mm from the planned catching point
    Drops     4 in all, 4 put back
    Balls     0 held + 2 flying + 0 dropped = 2

    """)
}

test "a day doesn't lose a ball to a cup that never throws" {
  lines = juggler("run 40 --throw-error 15 --refill 20 --beats 90000").stdout
    .lines()
    .map(line => "{line}")
  for ball in 1..=2 {
    expect lines.last_items(20).any(line => line.contains("ball {ball} is put back"))
  }
}
