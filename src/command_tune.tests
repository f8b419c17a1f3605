// `juggler tune`. The lengths that it refuses are in command_short_shows.tests.
import server/scenarios { CommandResult }
import ./main { juggler, option_names, printed }

with scenarios

test "tuning a cascade finds a far weaker motor than the default setting needs" {
  expect juggler("tune 3") == printed("""
    Pattern 3: 3 balls, slides of 2000 mm/s and up to 20 m/s²
    Kicks off by up to 1.0%, under a ceiling of 2500 mm
    100 shows of 200 beats for each setting and motor

    Settings  4433 in all, 2871 low enough, 2292 that a motor can follow, 1765 with no collision
    Motor     3 m/s²
    Setting   540 ms a beat, dwell of 75%, carry of 125 mm
    Needs     1866 mm of headroom, kicks of 5958 mm/s
    Beams     271:1175 1175:271 723:1628 1628:723 mm
    Retest    100/100 clean from seed 101
    Watch     juggler watch 3 --beat 540 --dwell 75 --carry 125 --accel 3

    """)
}

test "a ceiling a millimeter too low rules the best setting out" {
  expect juggler("tune 3 --ceiling 1865") == printed("""
    Pattern 3: 3 balls, slides of 2000 mm/s and up to 20 m/s²
    Kicks off by up to 1.0%, under a ceiling of 1865 mm
    100 shows of 200 beats for each setting and motor

    Settings  4433 in all, 2266 low enough, 1726 that a motor can follow, 1309 with no collision
    Motor     4 m/s²
    Setting   420 ms a beat, dwell of 70%, carry of 100 mm
    Needs     1187 mm of headroom, kicks of 4737 mm/s
    Beams     171:742 742:171 457:1028 1028:457 mm
    Retest    100/100 clean from seed 101
    Watch     juggler watch 3 --beat 420 --dwell 70 --carry 100 --accel 4

    """)
}

test "a limit on the kick costs a stronger motor, as README.md says" {
  output = juggler("tune 3 --kick 3609").stdout
  expect output.contains("\nMotor     6 m/s²\n") and output.contains("kicks of 3609 mm/s\n")
}

test "a drop in the retest is reported, and doesn't change the answer" {
  expect juggler("tune 4 --shows 10") == printed("""
    Pattern 4: 4 balls, slides of 2000 mm/s and up to 20 m/s²
    Kicks off by up to 1.0%, under a ceiling of 2500 mm
    10 shows of 200 beats for each setting and motor

    Settings  4433 in all, 1628 low enough, 988 that a motor can follow, 567 with no collision
    Motor     8 m/s²
    Setting   420 ms a beat, dwell of 90%, carry of 175 mm
    Needs     2140 mm of headroom, kicks of 6385 mm/s
    Beams     311:1350 1350:311 831:1870 1870:831 mm
    Retest    9/10 clean from seed 11, first drop with seed 12
    Watch     juggler watch 4 --beat 420 --dwell 90 --carry 175 --accel 8

    """)
}

test "running the chosen setting by hand gives the shows that were counted" {
  output = juggler("tune 4 --shows 10").stdout
  (_, some(options)) = output.trim().cut_text("juggler watch ") else panic("no Watch line")
  dropping = List
    .filled_by(20, below => below + 1)
    .filter(seed => juggler("run {options} --seed {seed}").stdout.contains("DROPPED"))
  expect dropping == [12] and output.contains("9/10 clean from seed 11, first drop with seed 12")
}

test "tune says so if nothing passes" {
  expected = """
    Pattern 441: 3 balls, slides of 2000 mm/s and up to 20 m/s²
    Kicks off by up to 1.0%, under a ceiling of 2500 mm
    100 shows of 200 beats for each setting and motor

    Settings  4433 in all, 1628 low enough, 0 that a motor can follow, 0 with no collision
    Motor     none found

    """
  expect juggler("tune 441") == CommandResult { exit_code: 1, stdout: expected }
}

test "a beat that's given is fixed even at its default, and a narrow machine has fewer carries" {
  expect juggler("tune 3 --beat 320 --width 400 --shows 20 --beats 100 --seed 7") == printed("""
    Pattern 3: 3 balls, slides of 2000 mm/s and up to 20 m/s²
    Kicks off by up to 1.0%, under a ceiling of 2500 mm
    20 shows of 100 beats for each setting and motor

    Settings  91 in all, 91 low enough, 81 that a motor can follow, 55 with no collision
    Motor     5 m/s²
    Setting   320 ms a beat, dwell of 80%, carry of 75 mm
    Needs     640 mm of headroom, kicks of 3452 mm/s
    Beams     91:394 394:91 242:546 546:242 mm
    Retest    20/20 clean from seed 27
    Watch     juggler watch 3 --beat 320 --dwell 80 --carry 75 --accel 5 --beats 100 --seed 7 --width 400

    """)
}

test "tune keeps the user's beams, and a dwell and a carry that aren't on its lists" {
  arguments =
    "tune 3 --beam 100:400 --beam 400:100 --throw-error 2 --carry 110 --dwell 72 --shows 5"
  expect juggler(arguments) == printed("""
    Pattern 3: 3 balls, slides of 2000 mm/s and up to 20 m/s²
    Kicks off by up to 2.0%, under a ceiling of 2500 mm
    5 shows of 200 beats for each setting and motor

    Settings  31 in all, 21 low enough, 21 that a motor can follow, 21 with no collision
    Motor     11 m/s²
    Setting   280 ms a beat, dwell of 72%, carry of 110 mm
    Needs     540 mm of headroom, kicks of 3131 mm/s
    Beams     100:400 400:100 mm
    Retest    5/5 clean from seed 6
    Watch     juggler watch 3 --beat 280 --dwell 72 --carry 110 --accel 11 --throw-error 2.0 --beam 100:400 --beam 400:100

    """)
}

test "tune can do without beams" {
  expect juggler("tune 3 --blind --beat 333 --throw-error 0.5 --shows 10") == printed("""
    Pattern 3: 3 balls, slides of 2000 mm/s and up to 20 m/s²
    Kicks off by up to 0.5%, under a ceiling of 2500 mm
    10 shows of 200 beats for each setting and motor

    Settings  143 in all, 143 low enough, 111 that a motor can follow, 85 with no collision
    Motor     5 m/s²
    Setting   333 ms a beat, dwell of 65%, carry of 75 mm
    Needs     779 mm of headroom, kicks of 3838 mm/s
    Beams     none
    Retest    10/10 clean from seed 11
    Watch     juggler watch 3 --beat 333 --dwell 65 --carry 75 --accel 5 --throw-error 0.5 --blind

    """)
}

test "the Watch line gives every option that isn't at its default" {
  arguments = "tune 3 --beat 540 --dwell 75 --carry 125 --shows 2 --speed 1500 --kick 7000 --width 620 --cup 90 --ball 30 --throw-error 0.5 --jitter 100 --miss 1 --delay 5 --seed 18446744073709551615 --beats 50"
  expect juggler(arguments) == printed("""
    Pattern 3: 3 balls, slides of 1500 mm/s and up to 20 m/s²
    Kicks off by up to 0.5%, under a ceiling of 2500 mm
    2 shows of 50 beats for each setting and motor

    Settings  1 in all, 1 low enough, 1 that a motor can follow, 1 with no collision
    Motor     3 m/s²
    Setting   540 ms a beat, dwell of 75%, carry of 125 mm
    Needs     1843 mm of headroom, kicks of 5958 mm/s
    Beams     271:1175 1175:271 723:1628 1628:723 mm
    Retest    2/2 clean from seed 1
    Watch     juggler watch 3 --beat 540 --dwell 75 --carry 125 --accel 3 --beats 50 --seed 18446744073709551615 --speed 1500 --kick 7000 --width 620 --cup 90 --ball 30 --throw-error 0.5 --jitter 100 --miss 1 --delay 5

    """)
}

test "tune takes compare's options, and --ceiling" {
  expect option_names(juggler("tune --help").stdout).filter(name => name != "--ceiling")
    == option_names(juggler("compare --help").stdout)
  expect juggler("tune 3 --ceiling {each(199, 20_001)}").exit_code == 2
}

test "tune refuses bad patterns and options as compare does" {
  arguments = each(
    "43 --beats 1",
    "00",
    "3 --beat 49",
    "3 --dwell 91",
    "3 --accel 501",
    "3 --ball 80",
    "3 --carry 259",
    "3 --carry 180 --width 400",
    "3 --width 200 --cup 197",
    "3 --beam 200:200 --blind",
  )
  refused = juggler("compare {arguments}")
  expect refused.exit_code != 0
  expect juggler("tune {arguments}")
    == CommandResult { ..refused, stderr: refused.stderr.replace("compare", "tune") }
}

test "tune refuses a width that's a millimeter too small for a carry of 0" {
  refused = juggler("tune 3 --width 200 --cup 197")
  expect refused.exit_code == 2 and refused.stdout == ""
  expect refused.stderr.contains("--width is too small")
}
