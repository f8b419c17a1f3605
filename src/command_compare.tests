// `juggler compare`. The lengths that it refuses are in command_short_shows.tests.
import server/scenarios
import ./main { juggler, printed, refusal }

with scenarios

test "the comparison in README.md" {
  expect juggler("compare 3 --throw-error 3") == printed("""
    Pattern 3: 3 balls, 320 ms a beat, slides of 2000 mm/s
    Kicks off by up to 3.0%, beams at 99:431 431:99 265:597 597:265 mm
    100 shows of 200 beats for each motor

    m/s²  clean shows  catches  drops  seed to replay  causes
      10       36/100    15395    127               1  126 rushed throw, 1 slow motor
      13       98/100    19556      3              43  2 rushed throw, 1 slow motor
      15      100/100    19700      0               -
      20      100/100    19700      0               -
      30      100/100    19700      0               -

    The weakest of these motors that never dropped a ball has 15 m/s².

    """)
}

test "a comparison names the weakest motor that never dropped, and seeds to replay" {
  output = juggler("compare 3 --throw-error 3 --shows 10 --accel 17").stdout
  rows = output.lines()[5..11].map(line => line.words().list())
  expect rows.map(row => row[0]) == ["10", "13", "15", "17", "20", "30"]
  expect output.ends_with("never dropped a ball has 13 m/s².\n")
  expect juggler("run 3 --throw-error 3 --accel 10 --seed {rows[0][4]}").stdout.contains("DROPPED")
}

test "a comparison says so if no motor helps" {
  expect juggler("compare 3 --blind --shows 3 --accel 1").stdout
    .ends_with("All of these motors dropped balls.\n")
  expect juggler("compare 441") == refusal("the throw on beat 3 needs --speed 4375")
}

test "a comparison counts late predictions apart from slow motors" {
  arguments =
    "compare 3 --throw-error 3 --beam 20:60 --beam 60:20 --speed 20000 --accel 500 --shows 4"
  expect juggler(arguments) == printed("""
    Pattern 3: 3 balls, 320 ms a beat, slides of 20000 mm/s
    Kicks off by up to 3.0%, beams at 20:60 60:20 mm
    4 shows of 200 beats for each motor

    m/s²  clean shows  catches  drops  seed to replay  causes
      10          0/4       13     12               1  10 late prediction, 2 slow motor
      13          0/4       13     12               1  10 late prediction, 2 slow motor
      15          0/4       13     12               1  10 late prediction, 2 slow motor
      20          0/4       13     12               1  10 late prediction, 2 slow motor
      30          0/4       13     12               1  10 late prediction, 2 slow motor
     500          0/4       22     12               1  12 late prediction

    All of these motors dropped balls.

    """)
}

test "a show is clean if no ball fell, even if one went astray" {
  // Every ball of a 4 is meant for the cup that threw it, and the left one throws on beat 3.
  machine = "--beat 200 --carry 0 --width 400 --cup 380 --ball 10 --speed 20000 --accel 500"
  options = "4 {machine} --throw-error 20 --beats 7 --seed 3"
  expect juggler("run {options} --log").stdout.contains("the 4 on beat 3: caught right")
  expect juggler("compare {options} --shows 1").stdout.contains(" 500          1/1 ")
}

test "a comparison doesn't call a show clean that lost its ball to a cup that never throws" {
  arguments = "compare 20 --beat 400 --carry 0 --width 200 --cup 190 --ball 10 --throw-error 20"
  expect juggler(arguments) == printed("""
    Pattern 20: 1 ball, 400 ms a beat, slides of 2000 mm/s
    Kicks off by up to 20.0%, beams at 49:215 215:49 132:297 297:132 mm
    100 shows of 200 beats for each motor

    m/s²  clean shows  catches  drops  seed to replay  causes
       1        0/100      221    100               1  93 out of reach, 6 rushed throw, 1 slow motor
       2        0/100      214    100               1  97 out of reach, 3 rushed throw
       3        0/100      212    100               1  98 out of reach, 2 rushed throw
      20        0/100      218    100               1  100 out of reach

    All of these motors dropped balls.

    """)
}

test "a comparison's seeds go on from 0 after the largest" {
  arguments = "compare 3 --throw-error 3 --accel 10 --shows 3 --seed 18446744073709551615"
  expect juggler(arguments) == printed("""
    Pattern 3: 3 balls, 320 ms a beat, slides of 2000 mm/s
    Kicks off by up to 3.0%, beams at 99:431 431:99 265:597 597:265 mm
    3 shows of 200 beats for each motor

    m/s²  clean shows  catches  drops        seed to replay  causes
      10          1/3      517      4  18446744073709551615  4 rushed throw
      13          3/3      591      0                     -
      15          3/3      591      0                     -
      20          3/3      591      0                     -
      30          3/3      591      0                     -

    The weakest of these motors that never dropped a ball has 13 m/s².

    """)
}
