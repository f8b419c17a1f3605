// `compare` and `tune` refuse a show that ends before every throw in the pattern is due.
import server/scenarios
import ./main { juggler, printed, refusal }

with scenarios

test "tune refuses shows too short for every throw to come down" {
  (text, least) = each(("441", 6), ("144", 7), ("3", 4), ("33", 5), ("40", 5), ("04", 6))
  options = "{text} --beat 400 --dwell 40 --carry 150 --speed 4000 --accel 100 --throw-error 0"
  expect juggler("tune {text} --beats {least - 1}")
    == refusal("it takes --beats {least} for every throw in the pattern to come down")
  result = juggler("tune {options} --beats {least}")
  expect result.stderr == "" and result.stdout.contains("Settings  1 in all")
}

test "compare refuses shows too short for every throw to come down" {
  arguments = each("3 --beats 1 --blind --throw-error 20", "3 --beats 3")
  expect juggler("compare {arguments}")
    == refusal("it takes --beats 4 for every throw in the pattern to come down")
}

test "compare takes shows that are just long enough" {
  expect juggler("compare 3 --beats 4 --shows 10") == printed("""
    Pattern 3: 3 balls, 320 ms a beat, slides of 2000 mm/s
    Kicks off by up to 1.0%, beams at 99:431 431:99 265:597 597:265 mm
    10 shows of 4 beats for each motor

    m/s²  clean shows  catches  drops  seed to replay  causes
      10        10/10       10      0               -
      13        10/10       10      0               -
      15        10/10       10      0               -
      20        10/10       10      0               -
      30        10/10       10      0               -

    The weakest of these motors that never dropped a ball has 10 m/s².

    """)
}

test "compare reports a bad pattern, then a short show, then a plan that no motor can follow" {
  expect juggler("compare 43 --beats 1")
    == refusal("the balls thrown on beats 1 and 2 both land in the left cup on beat 5")
  expect juggler("compare 441 --beats 5")
    == refusal("it takes --beats 6 for every throw in the pattern to come down")
  expect juggler("compare 441 --beats 6") == refusal("the throw on beat 3 needs --speed 4375")
}

test "at any length, compare refuses just what tune does, and run and watch refuse nothing" {
  text = each("1", "3", "33", "40", "04", "144", "531", "4000")
  options = "{text} --beat 400 --dwell 40 --carry 150 --speed 4000 --accel 100 --kick 10000"
  for beats in 1..=8 {
    tuned = juggler("tune {options} --beats {beats} --shows 1")
    compared = juggler("compare {options} --beats {beats} --shows 1")
    expect if tuned.stderr == "" { compared.exit_code == 0 } else { compared == tuned }
    for command in ["run", "watch"] {
      expect juggler("{command} {options} --beats {beats}").exit_code == 0
    }
  }
}
