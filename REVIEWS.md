# Reviews

## 2027-01-09, at cb6366e

One small bug was found. Nothing panicked, and no ball went missing from the tally.

### Tried
- About 26,000 shows with `run --refill --log`, on patterns and machines drawn from the options' whole ranges. A separate script checked each log: time order, no ball put back early or out of turn, no beat filled that had a ball in the air, none left empty that should have been filled, and the counts of throws and balls. The shorter ones were compared with the same show without `--refill`, up to the first put-back, and with `watch`'s score.
- About 1,750 drawn `compare` tables and 350 `tune` winners, replayed with `run`. They all matched, and "kicks of" was always the least `--kick` that would do.
- README.md's sample outputs, odd patterns (empty, a space, control characters, bad UTF-8), values just past the limits, a beam given twice, and `watch` in terminals from 0 by 0 to 500 by 500.
- Large input: a pattern of 100,001 throws, 1,001 beams, a million shows (6 s), and 20 million beats with 3.8 million drops (24 s). The full billion beats weren't run, and drops' causes were read in the code but not worked out separately.

### Bugs
1. **A ball that has come back can go before one that hasn't been thrown yet.** It's rare: 23 of those 26,000 shows.

       juggler run 9 --beat 150 --cup 200 --speed 20000 --accel 500 --throw-error 20 --seed 108 --refill 1 --beats 40 --log

   A stray takes beat 9, which was ball 9's opening beat, so ball 9 is still in the feeder when beat 18 begins. That beat has an empty cup and no ball in the air for it.

   *Right answer:* ball 9 is thrown on beat 18. NOTES.md says "With `--refill`, a ball that hasn't been thrown yet goes before one that has come back, even if a stray made it miss its opening beat."

   *What it did:* it printed `2.550 s  ball 2 is put back in the right cup on beat 18`, and ball 9's first throw was on beat 19. The ticket allows this, so it's only NOTES.md's rule that's broken.

### For the owner to decide
1. **Should a ball that's stuck in a cup which never throws go back to the feeder, or at least be reported?** NOTES.md says that it's held to the end, and that such a show is clean. Without `--log`, no line says that it happened.
   - `run 20 --throw-error 20 --width 200 --carry 0 --refill 20 --beats 90000` loses its only ball that way after three of its eight hours, and throws nothing more. The score says "Lasted 90,000 beats", "1219 in all, 1219 put back" and "1 held + 0 flying + 0 dropped".
   - `run 40 --throw-error 15 --refill 20 --beats 90000`, on the usual machine, loses one of its two balls for the day after 55 seconds.
   - `compare 20 --beat 400 --carry 0 --width 200 --cup 190 --ball 10 --throw-error 20` calls 50 of 100 shows clean at 20 m/s². But all 100 together make just 268 catches, where one whole show has 99.
2. **Should `compare` refuse shows that are too short for the throws to come down, as `tune` does?** `compare 3 --beats 1 --blind --throw-error 20` makes no catch, and still names 10 m/s² as a motor that never dropped a ball. Likewise it never plays the end of a pattern that's longer than `--beats`.
3. **Can the real feeder see a drop?** This is the open question in NOTES.md. On beat 18 of the show in bug 1, the feeder fills a beat whose ball fell 0.1 s before, which no sensor reported. An exhibit that couldn't do that would leave more beats empty than the simulated day does.
