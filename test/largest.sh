#!/bin/sh
# Runs the built program, $PROGRAM, on a long show, a long pattern, the most balls and a wide search.
# The time limits are ten times what's needed, so they only catch work that grows as a show goes on.
set -e
. "$(dirname "$0")/expect.sh"

timeout 30 "$PROGRAM" run 3 --beats 2000000 > out
expect_text out 'Catches   1999997,'

# Nearly a million drops, and then the longest wait for each.
timeout 30 "$PROGRAM" run 3 --blind --throw-error 20 --refill 1 --beats 2000000 | tail -n 8 > out
expect_text out 'Drops     964679 in all, 964677 put back'

timeout 30 "$PROGRAM" run 3 --blind --throw-error 20 --refill 100000 --beats 2000000 > out
expect_text out 'Drops     60 in all, 57 put back'

# This is about the longest argument that Linux allows.
longest=$(head -c 130001 /dev/zero | tr '\0' z)
tower='--beat 200 --speed 20000 --accel 500 --kick 40000 --width 4000 --carry 1500 --ball 1 --cup 200'

timeout 30 "$PROGRAM" plan "$longest" $tower > out
expect_text out '260002  right  throw z'

timeout 30 "$PROGRAM" run "$longest" $tower --throw-error 0 --beats 100000 > out
expect_text out '0 held + 35 flying + 0 dropped = 35'

timeout 30 "$PROGRAM" watch "$longest" $tower --throw-error 0 --beats 50 > out
expect_text out '0 held + 35 flying + 0 dropped = 35'

timeout 30 "$PROGRAM" watch "$longest" $tower --refill 1 --beats 500 > out
expect_text out 'is put back in the'

timeout 30 "$PROGRAM" compare 3 --shows 20000 --beats 10 > out
expect_text out '20000/20000'

timeout 60 "$PROGRAM" tune "$(echo "$longest" | tr z 3)" --beat 320 --dwell 70 --beats 130004 --shows 1 > out
expect_text out '1/1 clean from seed 2'

widest='--width 4000 --cup 41 --ball 1 --ceiling 20000 --speed 20000 --accel 500 --kick 50000'

timeout 30 "$PROGRAM" tune 3 $widest --shows 10 --beats 50 > out
expect_text out '32240 in all'
