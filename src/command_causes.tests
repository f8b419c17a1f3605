// How `juggler run` tells a slow motor from a late prediction.
import server/scenarios
import ./main { juggler, printed }

with scenarios

test "with the strongest motor and low beams, the predictions are late" {
  arguments = "run 3 --throw-error 3 --beam 20:60 --beam 60:20 --speed 20000 --accel 500"
  expect juggler(arguments) == printed("""
    Pattern 3: 3 balls, 320 ms a beat, slides of 20000 mm/s and 500 m/s²
    Kicks off by up to 3.0%, beams at 20:60 60:20 mm

       1.273 s  ball 2, the 3 on beat 2: DROPPED, late prediction. It came down at -252 mm, and was expected at -248 mm after 4 sightings, but too late even for the strongest motor to get the left cup there.
       2.559 s  ball 3, the 3 on beat 6: DROPPED, late prediction. It came down at -332 mm, and was expected at -338 mm after 4 sightings, but too late even for the strongest motor to get the left cup there.
       6.718 s  ball 1, the 3 on beat 19: DROPPED, late prediction. It came down at 252 mm, and was expected at 246 mm after 4 sightings, but too late even for the strongest motor to get the right cup there.

    Lasted    21 beats, 6.718 s
    Throws    10
    Catches   7, and a cup that stood still would have missed 4 of them
    Accuracy  7.6 mm off the cup's center on average, and 14.8 mm at worst
    Reach     up to 29 mm from the planned catching point
    Balls     0 held + 0 flying + 3 dropped = 3

    """)
}

test "a weaker motor is blamed for just the drops that the strongest would have saved" {
  expect juggler("run 3 --throw-error 3 --beam 20:60 --beam 60:20") == printed("""
    Pattern 3: 3 balls, 320 ms a beat, slides of 2000 mm/s and 20 m/s²
    Kicks off by up to 3.0%, beams at 20:60 60:20 mm

       0.964 s  ball 1, the 3 on beat 1: DROPPED, slow motor. It came down at 317 mm, and was expected at 325 mm after 4 sightings, but the right cup had only got to 296 mm.
       1.273 s  ball 2, the 3 on beat 2: DROPPED, late prediction. It came down at -252 mm, and was expected at -248 mm after 4 sightings, but too late even for the strongest motor to get the left cup there.
       3.519 s  ball 3, the 3 on beat 9: DROPPED, late prediction. It came down at 267 mm, and was expected at 262 mm after 4 sightings, but too late even for the strongest motor to get the right cup there.

    Lasted    11 beats, 3.519 s
    Throws    5
    Catches   2, and a cup that stood still would have missed 2 of them
    Accuracy  17.5 mm off the cup's center on average, and 18.0 mm at worst
    Reach     up to 25 mm from the planned catching point
    Balls     0 held + 0 flying + 3 dropped = 3

    """)
}

test "with higher beams, the same motor is to blame" {
  expect juggler("run 3 --throw-error 3 --beam 50:150 --beam 150:50") == printed("""
    Pattern 3: 3 balls, 320 ms a beat, slides of 2000 mm/s and 20 m/s²
    Kicks off by up to 3.0%, beams at 50:150 150:50 mm

       0.964 s  ball 1, the 3 on beat 1: DROPPED, slow motor. It came down at 317 mm, and was expected at 320 mm after 4 sightings, but the right cup had only got to 285 mm.
       1.273 s  ball 2, the 3 on beat 2: DROPPED, slow motor. It came down at -252 mm, and was expected at -251 mm after 4 sightings, but the left cup had only got to -286 mm.
       8.318 s  ball 3, the 3 on beat 24: DROPPED, slow motor. It came down at -346 mm, and was expected at -349 mm after 4 sightings, but the left cup had only got to -313 mm.

    Lasted    26 beats, 8.318 s
    Throws    10
    Catches   7, and a cup that stood still would have missed 3 of them
    Accuracy  8.3 mm off the cup's center on average, and 17.7 mm at worst
    Reach     up to 33 mm from the planned catching point
    Balls     0 held + 0 flying + 3 dropped = 3

    """)
}

test "each drop is judged from its own cup's last kick" {
  expect juggler("run 3 --throw-error 3 --beam 100:200 --beam 200:100 --beam 20:20") == printed("""
    Pattern 3: 3 balls, 320 ms a beat, slides of 2000 mm/s and 20 m/s²
    Kicks off by up to 3.0%, beams at 100:200 200:100 20:20 mm

       2.239 s  ball 2, the 3 on beat 5: DROPPED, late prediction. It came down at 267 mm, and was expected at 276 mm after 4 sightings, but too late even for the strongest motor to get the right cup there.
       9.290 s  ball 3, the 3 on beat 27: DROPPED, slow motor. It came down at 249 mm, and was expected at 251 mm after 5 sightings, but the right cup had only got to 291 mm.
      20.180 s  ball 1, the 3 on beat 61: DROPPED, slow motor. It came down at 331 mm, and was expected at 333 mm after 6 sightings, but the right cup had only got to 351 mm.

    Lasted    63 beats, 20.180 s
    Throws    32
    Catches   29, and a cup that stood still would have missed 13 of them
    Accuracy  6.3 mm off the cup's center on average, and 20.0 mm at worst
    Reach     up to 67 mm from the planned catching point
    Balls     0 held + 0 flying + 3 dropped = 3

    """)
}

test "a ball that comes back to the cup that threw it is judged the same way" {
  expect juggler("run 40 --throw-error 2 --beam 30:90 --beam 90:30 --accel 30") == printed("""
    Pattern 40: 2 balls, 320 ms a beat, slides of 2000 mm/s and 30 m/s²
    Kicks off by up to 2.0%, beams at 30:90 90:30 mm

       1.283 s  ball 1, the 4 on beat 1: DROPPED, slow motor. It came down at -281 mm, and was expected at -272 mm after 4 sightings, but the left cup had only got to -302 mm.
       1.913 s  ball 2, the 4 on beat 3: DROPPED, late prediction. It came down at -239 mm, and was expected at -234 mm after 4 sightings, but too late even for the strongest motor to get the left cup there.

    Lasted    6 beats, 1.913 s
    Throws    2
    Catches   0, and a cup that stood still would have missed 0 of them
    Balls     0 held + 0 flying + 2 dropped = 2

    """)
}

test "higher beams and no delay can't save a ball that comes down just after its cup's kick" {
  // This is README.md's example. The left cup kicks on beat 11, at 1.605 s.
  options =
    "b --beat 150 --throw-error 15 --speed 20000 --accel 500 --delay 0 --seed 161 --beats 13"
  beams = each("", " --jitter 0 --miss 0 --beam 1500:2800 --beam 2800:1500")
  expect juggler("run {options}{beams}").stdout
    .contains("1.621 s  ball 2, the b on beat 2: DROPPED, late prediction.")
}
