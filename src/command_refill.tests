// `juggler run --refill`: the tray, the feeder and the score.
import server/scenarios
import ./main { juggler, printed }

with scenarios

test "a refill takes 1 to 100,000 beats, and only run and watch have one" {
  arguments = each(
    "run 3 --refill 0",
    "watch 3 --refill 0",
    "run 3 --refill 100001",
    "plan 3 --refill 5",
    "compare 3 --refill 5",
    "tune 3 --refill 5",
  )
  refused = juggler(arguments)
  expect refused.exit_code == 2 and refused.stdout == "" and refused.stderr.contains("--refill")
  expect juggler("run 3 --refill 100000").exit_code == 0
}

test "with a refill, each ball that's put back is listed among the drops" {
  expect juggler("run 3 --blind --beats 60 --refill 6") == printed("""
    Pattern 3: 3 balls, 320 ms a beat, slides of 2000 mm/s and 20 m/s²
    Kicks off by up to 1.0%, no beams

       7.043 s  ball 2, the 3 on beat 20: DROPPED, unseen. It came down at -321 mm, but was expected at -300 mm after 0 sightings.
       9.920 s  ball 2 is put back in the right cup on beat 32
      11.518 s  ball 1, the 3 on beat 34: DROPPED, unseen. It came down at -278 mm, but was expected at -300 mm after 0 sightings.
      13.440 s  ball 1 is put back in the left cup on beat 43
      13.759 s  ball 2, the 3 on beat 41: DROPPED, unseen. It came down at 323 mm, but was expected at 300 mm after 0 sightings.
      15.680 s  ball 2 is put back in the right cup on beat 50
      17.596 s  ball 2, the 3 on beat 53: DROPPED, unseen. It came down at 279 mm, but was expected at 300 mm after 0 sightings.

    Lasted    60 beats, 19.104 s
    Throws    51
    Catches   45, and a cup that stood still would have missed 0 of them
    Accuracy  7.2 mm off the cup's center on average, and 16.6 mm at worst
    Reach     up to 17 mm from the planned catching point
    Drops     4 in all, 3 put back
    Balls     0 held + 2 flying + 1 dropped = 3

    """)
}

test "with a refill, the score counts the drops even if there are none" {
  expect juggler("run 3 --refill 5") == printed("""
    Pattern 3: 3 balls, 320 ms a beat, slides of 2000 mm/s and 20 m/s²
    Kicks off by up to 1.0%, beams at 99:431 431:99 265:597 597:265 mm

    Lasted    200 beats, 63.904 s
    Throws    200
    Catches   197, and a cup that stood still would have missed 13 of them
    Accuracy  0.3 mm off the cup's center on average, and 1.1 mm at worst
    Reach     up to 25 mm from the planned catching point
    Drops     0 in all, 0 put back
    Balls     0 held + 3 flying + 0 dropped = 3

    """)
}

test "a ball that's back in the feeder when the show ends counts as held" {
  expect juggler("run 3 --blind --beats 31 --refill 6") == printed("""
    Pattern 3: 3 balls, 320 ms a beat, slides of 2000 mm/s and 20 m/s²
    Kicks off by up to 1.0%, no beams

       7.043 s  ball 2, the 3 on beat 20: DROPPED, unseen. It came down at -321 mm, but was expected at -300 mm after 0 sightings.

    Lasted    31 beats, 9.824 s
    Throws    28
    Catches   25, and a cup that stood still would have missed 0 of them
    Accuracy  6.7 mm off the cup's center on average, and 16.0 mm at worst
    Reach     up to 16 mm from the planned catching point
    Drops     1 in all, 0 put back
    Balls     1 held + 2 flying + 0 dropped = 3

    """)
}

test "balls that collided are put back in the order of their lines" {
  expect juggler("run 423 --throw-error 0 --beats 24 --refill 6") == printed("""
    Pattern 423: 3 balls, 320 ms a beat, slides of 2000 mm/s and 20 m/s²
    Kicks off by up to 0.0%, beams at 31:137 137:31 546:1229 1229:546 mm

       1.314 s  ball 3, the 3 on beat 3: DROPPED, collision. It hit ball 2 at a height of 631 mm.
       1.314 s  ball 2, the 4 on beat 4: DROPPED, collision. It hit ball 3 at a height of 631 mm.
       3.520 s  ball 3 is put back in the right cup on beat 12
       4.160 s  ball 2 is put back in the right cup on beat 14
       4.194 s  ball 3, the 3 on beat 12: DROPPED, collision. It hit ball 1 at a height of 631 mm.
       4.194 s  ball 1, the 4 on beat 13: DROPPED, collision. It hit ball 3 at a height of 631 mm.
       6.400 s  ball 3 is put back in the left cup on beat 21
       7.040 s  ball 1 is put back in the left cup on beat 23
       7.074 s  ball 3, the 3 on beat 21: DROPPED, collision. It hit ball 2 at a height of 631 mm.
       7.074 s  ball 2, the 4 on beat 22: DROPPED, collision. It hit ball 3 at a height of 631 mm.

    Lasted    24 beats, 7.584 s
    Throws    15
    Catches   8, and a cup that stood still would have missed 0 of them
    Accuracy  0.0 mm off the cup's center on average, and 0.0 mm at worst
    Reach     up to 0 mm from the planned catching point
    Drops     6 in all, 4 put back
    Balls     0 held + 1 flying + 2 dropped = 3

    """)
}

test "a show with a refill goes on while every ball is down" {
  arguments = "run 3 --throw-error 3 --beam 20:60 --beam 60:20 --beats 30 --refill 15"
  expect juggler(arguments) == printed("""
    Pattern 3: 3 balls, 320 ms a beat, slides of 2000 mm/s and 20 m/s²
    Kicks off by up to 3.0%, beams at 20:60 60:20 mm

       0.964 s  ball 1, the 3 on beat 1: DROPPED, slow motor. It came down at 317 mm, and was expected at 325 mm after 4 sightings, but the right cup had only got to 296 mm.
       1.273 s  ball 2, the 3 on beat 2: DROPPED, late prediction. It came down at -252 mm, and was expected at -248 mm after 4 sightings, but too late even for the strongest motor to get the left cup there.
       3.519 s  ball 3, the 3 on beat 9: DROPPED, late prediction. It came down at 267 mm, and was expected at 262 mm after 4 sightings, but too late even for the strongest motor to get the right cup there.
       6.080 s  ball 1 is put back in the right cup on beat 20
       6.400 s  ball 2 is put back in the left cup on beat 21
       8.640 s  ball 3 is put back in the right cup on beat 28
       8.958 s  ball 1, the 3 on beat 26: DROPPED, late prediction. It came down at -346 mm, and was expected at -352 mm after 4 sightings, but too late even for the strongest motor to get the left cup there.

    Lasted    30 beats, 9.504 s
    Throws    13
    Catches   7, and a cup that stood still would have missed 3 of them
    Accuracy  10.8 mm off the cup's center on average, and 18.0 mm at worst
    Reach     up to 29 mm from the planned catching point
    Drops     4 in all, 3 put back
    Balls     0 held + 2 flying + 1 dropped = 3

    """)
}

test "the log lists a ball that's put back, and no ball is put back on a 0" {
  expect juggler("run 330 --blind --throw-error 2 --beats 20 --refill 4 --log") == printed("""
    Pattern 330: 2 balls, 320 ms a beat, slides of 2000 mm/s and 20 m/s²
    Kicks off by up to 2.0%, no beams

       0.962 s  ball 1, the 3 on beat 1: caught right, 11 mm off plan and 11.3 mm off center
       1.275 s  ball 2, the 3 on beat 2: DROPPED, unseen. It came down at -268 mm, but was expected at -300 mm after 0 sightings.
       1.919 s  ball 1, the 3 on beat 4: caught left, 17 mm off plan and 17.0 mm off center
       2.875 s  ball 1, the 3 on beat 7: caught right, 11 mm off plan and 11.5 mm off center
       3.200 s  ball 2 is put back in the left cup on beat 11
       3.839 s  ball 1, the 3 on beat 10: DROPPED, unseen. It came down at -322 mm, but was expected at -300 mm after 0 sightings.
       4.163 s  ball 2, the 3 on beat 11: caught right, 0 mm off plan and 0.4 mm off center
       5.113 s  ball 2, the 3 on beat 14: caught left, 14 mm off plan and 14.1 mm off center
       5.760 s  ball 1 is put back in the left cup on beat 19
       6.067 s  ball 2, the 3 on beat 17: caught right, 19 mm off plan and 19.4 mm off center

    Lasted    20 beats, 6.304 s
    Throws    10
    Catches   6, and a cup that stood still would have missed 0 of them
    Accuracy  12.3 mm off the cup's center on average, and 19.4 mm at worst
    Reach     up to 19 mm from the planned catching point
    Drops     2 in all, 2 put back
    Balls     0 held + 2 flying + 0 dropped = 2

    """)
}

test "a beat stays empty if its ball has collided, since no sensor says so" {
  expect juggler("run 423 --refill 1 --beats 12 --throw-error 0 --jitter 0") == printed("""
    Pattern 423: 3 balls, 320 ms a beat, slides of 2000 mm/s and 20 m/s²
    Kicks off by up to 0.0%, beams at 31:137 137:31 546:1229 1229:546 mm

       1.314 s  ball 3, the 3 on beat 3: DROPPED, collision. It hit ball 2 at a height of 631 mm.
       1.314 s  ball 2, the 4 on beat 4: DROPPED, collision. It hit ball 3 at a height of 631 mm.
       2.560 s  ball 3 is put back in the left cup on beat 9
       2.880 s  ball 2 is put back in the right cup on beat 10
       3.234 s  ball 3, the 3 on beat 9: DROPPED, collision. It hit ball 2 at a height of 631 mm.
       3.234 s  ball 2, the 4 on beat 10: DROPPED, collision. It hit ball 3 at a height of 631 mm.

    Lasted    12 beats, 3.744 s
    Throws    9
    Catches   4, and a cup that stood still would have missed 0 of them
    Accuracy  0.0 mm off the cup's center on average, and 0.0 mm at worst
    Reach     up to 0 mm from the planned catching point
    Drops     4 in all, 2 put back
    Balls     2 held + 1 flying + 0 dropped = 3

    """)
}

test "a beat stays empty if its ball fell just before it began" {
  expect juggler("run 3 --blind --throw-error 3 --beats 16 --refill 1 --log") == printed("""
    Pattern 3: 3 balls, 320 ms a beat, slides of 2000 mm/s and 20 m/s²
    Kicks off by up to 3.0%, no beams

       0.964 s  ball 1, the 3 on beat 1: caught right, 17 mm off plan and 16.9 mm off center
       1.273 s  ball 2, the 3 on beat 2: DROPPED, unseen. It came down at -252 mm, but was expected at -300 mm after 0 sightings.
       1.599 s  ball 3, the 3 on beat 3: DROPPED, unseen. It came down at 325 mm, but was expected at 300 mm after 0 sightings.
       1.913 s  ball 1, the 3 on beat 4: DROPPED, unseen. It came down at -276 mm, but was expected at -300 mm after 0 sightings.
       2.240 s  ball 2 is put back in the right cup on beat 8
       2.560 s  ball 3 is put back in the left cup on beat 9
       2.880 s  ball 1 is put back in the right cup on beat 10
       3.199 s  ball 2, the 3 on beat 8: DROPPED, unseen. It came down at -332 mm, but was expected at -300 mm after 0 sightings.
       3.525 s  ball 3, the 3 on beat 9: caught right, 1 mm off plan and 0.6 mm off center
       3.829 s  ball 1, the 3 on beat 10: DROPPED, unseen. It came down at -279 mm, but was expected at -300 mm after 0 sightings.
       4.160 s  ball 2 is put back in the right cup on beat 14
       4.460 s  ball 3, the 3 on beat 12: caught left, 7 mm off plan and 7.0 mm off center
       4.800 s  ball 1 is put back in the right cup on beat 16

    Lasted    16 beats, 5.024 s
    Throws    11
    Catches   3, and a cup that stood still would have missed 0 of them
    Accuracy  8.2 mm off the cup's center on average, and 16.9 mm at worst
    Reach     up to 17 mm from the planned catching point
    Drops     5 in all, 5 put back
    Balls     0 held + 3 flying + 0 dropped = 3

    """)
}

test "a ball that missed its opening beat goes before one that has come back" {
  arguments = "run 9 --beat 150 --cup 200 --speed 20000 --accel 500 --throw-error 20 --seed 108 --refill 1 --beats 21 --log"
  expect juggler(arguments) == printed("""
    Pattern 9: 9 balls, 150 ms a beat, slides of 20000 mm/s and 500 m/s²
    Kicks off by up to 20.0%, beams at 285:1235 1235:285 760:1710 1710:760 mm

       1.173 s  ball 1, the 9 on beat 1: caught left, 0 mm off plan and 0.3 mm off center
       1.590 s  ball 2, the 9 on beat 2: DROPPED, out of reach. It came down at 258 mm, beyond the left cup's rail.
       1.669 s  ball 3, the 9 on beat 3: DROPPED, out of reach. It came down at 1277 mm, beyond the right cup's rail.
       1.877 s  ball 4, the 9 on beat 4: DROPPED, out of reach. It came down at -624 mm, beyond the left cup's rail.
       2.104 s  ball 5, the 9 on beat 5: DROPPED, out of reach. It came down at 1256 mm, beyond the right cup's rail.
       2.124 s  ball 6, the 9 on beat 6: caught left, 7 mm off plan and 0.1 mm off center
       2.437 s  ball 7, the 9 on beat 7: DROPPED, out of reach. It came down at 910 mm, beyond the right cup's rail.
       2.446 s  ball 1, the 9 on beat 9: DROPPED, out of reach. It came down at 608 mm, beyond the right cup's rail.
       2.484 s  ball 8, the 9 on beat 8: DROPPED, out of reach. It came down at -1119 mm, beyond the left cup's rail.
       2.850 s  ball 2 is put back in the right cup on beat 20
       3.000 s  ball 3 is put back in the left cup on beat 21

    Lasted    21 beats, 3.105 s
    Throws    13
    Catches   2, and a cup that stood still would have missed 0 of them
    Accuracy  0.2 mm off the cup's center on average, and 0.3 mm at worst
    Reach     up to 7 mm from the planned catching point
    Drops     7 in all, 2 put back
    Balls     5 held + 4 flying + 0 dropped = 9

    """)
}

test "a day's throws leave out the beats whose balls fell unseen" {
  expect juggler("run 5 --throw-error 4 --beats 53000 --refill 1").stdout
    .contains("\nThrows    37747\n")
}

test "the day in README.md" {
  arguments = "run 3 --beat 540 --dwell 75 --carry 125 --accel 3 --beats 53000 --refill 20"
  expect juggler(arguments) == printed("""
    Pattern 3: 3 balls, 540 ms a beat, slides of 2000 mm/s and 3 m/s²
    Kicks off by up to 1.0%, beams at 271:1175 1175:271 723:1628 1628:723 mm

    6355.252 s  ball 1, the 3 on beat 11767: DROPPED, slow motor. It came down at 269 mm, and was expected at 269 mm after 6 sightings, but the right cup had only got to 299 mm.
    6366.600 s  ball 1 is put back in the left cup on beat 11791
    10021.313 s  ball 1, the 3 on beat 18556: DROPPED, slow motor. It came down at -263 mm, and was expected at -263 mm after 6 sightings, but the left cup had only got to -293 mm.
    10032.660 s  ball 1 is put back in the right cup on beat 18580
    11732.588 s  ball 2, the 3 on beat 21725: DROPPED, slow motor. It came down at 275 mm, and was expected at 274 mm after 5 sightings, but the right cup had only got to 300 mm.
    11743.920 s  ball 2 is put back in the left cup on beat 21749
    15787.970 s  ball 3, the 3 on beat 29235: DROPPED, slow motor. It came down at 295 mm, and was expected at 295 mm after 6 sightings, but the right cup had only got to 322 mm.
    15799.320 s  ball 3 is put back in the left cup on beat 29259

    Lasted    53,000 beats, 28619.865 s
    Throws    52972
    Catches   52965, and a cup that stood still would have missed 27810 of them
    Accuracy  0.2 mm off the cup's center on average, and 19.7 mm at worst
    Reach     up to 76 mm from the planned catching point
    Drops     4 in all, 4 put back
    Balls     0 held + 3 flying + 0 dropped = 3

    """)
}
