# Reviews

## 2027-01-09, at cb6366e

One small bug was found. Nothing panicked, and no ball went missing from the tally.

### Tried
- About 26,000 shows with `run --refill --log`, on patterns and machines drawn from the options' whole ranges. A separate script checked each log: time order, no ball put back early or out of turn, no beat filled that had a ball in the air, none left empty that should have been filled, and the counts of throws and balls. The shorter ones were compared with the same show without `--refill`, up to the first put-back, and with `watch`'s score.
- About 1,750 drawn `compare` tables and 350 `tune` winners, replayed with `run`. They all matched, and "kicks of" was always the least `--kick` that would do.
- README.md's sample outputs, odd patterns (empty, a space, control characters, bad UTF-8), values just past the limits, a beam given twice, and `watch` in terminals from 0 by 0 to 500 by 500.
- Large input: a pattern of 100,001 throws, 1,001 beams, a million shows (6 s), and 20 million beats with 3.8 million drops (24 s). The full billion beats weren't run, and drops' causes were read in the code but not worked out separately.

### Bugs
1. **A ball that has come back can go before one that hasn't been thrown yet.** It's rare: 23 of those 26,000 shows.

       juggler run 9 --beat 150 --cup 200 --speed 20000 --accel 500 --throw-error 20 --seed 108 --refill 1 --beats 40 --log

   A stray takes beat 9, which was ball 9's opening beat, so ball 9 is still in the feeder when beat 18 begins. That beat has an empty cup and no ball in the air for it.

   *Right answer:* ball 9 is thrown on beat 18. NOTES.md says "With `--refill`, a ball that hasn't been thrown yet goes before one that has come back, even if a stray made it miss its opening beat."

   *What it did:* it printed `2.550 s  ball 2 is put back in the right cup on beat 18`, and ball 9's first throw was on beat 19. The ticket allows this, so it's only NOTES.md's rule that's broken.

### For the owner to decide
1. **Should a ball that's stuck in a cup which never throws go back to the feeder, or at least be reported?** NOTES.md says that it's held to the end, and that such a show is clean. Without `--log`, no line says that it happened.
   - `run 20 --throw-error 20 --width 200 --carry 0 --refill 20 --beats 90000` loses its only ball that way after three of its eight hours, and throws nothing more. The score says "Lasted 90,000 beats", "1219 in all, 1219 put back" and "1 held + 0 flying + 0 dropped".
   - `run 40 --throw-error 15 --refill 20 --beats 90000`, on the usual machine, loses one of its two balls for the day after 55 seconds.
   - `compare 20 --beat 400 --carry 0 --width 200 --cup 190 --ball 10 --throw-error 20` calls 50 of 100 shows clean at 20 m/s². But all 100 together make just 268 catches, where one whole show has 99.
2. **Should `compare` refuse shows that are too short for the throws to come down, as `tune` does?** `compare 3 --beats 1 --blind --throw-error 20` makes no catch, and still names 10 m/s² as a motor that never dropped a ball. Likewise it never plays the end of a pattern that's longer than `--beats`.
3. **Can the real feeder see a drop?** This is the open question in NOTES.md. On beat 18 of the show in bug 1, the feeder fills a beat whose ball fell 0.1 s before, which no sensor reported. An exhibit that couldn't do that would leave more beats empty than the simulated day does.

## 2027-01-09, a second review, at d82a577

No new bug was found. This looked where the review above didn't. The code hasn't changed since, so that one's bug and questions still stand.

### Tried
- **Drops' causes.** A scratch copy of the program also printed each kick, stroke and beam report, and its usual output matched the real one's. From those, a floating-point script worked out every catch, collision, cause and score by itself, for about 55,000 drawn shows with 628,000 drops, of all eleven causes. It agreed, except for a few calls that were within 0.15 mm of going the other way. It took the controller's predictions as given.
- **`plan`.** About 22,000 drawn plans: each printed stroke, kick, height and nearest miss was worked out separately. Unless its balls collide, each was run for 1,000 beats with perfect throws and the motor that "would be enough". Only one dropped a ball, and it had "0 mm to spare". In about 6,000 refusals, "It takes --accel N" worked, and N − 1 didn't.
- **`tune` finds the weakest.** 150 small searches were redone by trying each setting and motor through `plan` and `run`. The counts, the 52 winners and the 98 "none found" all matched.
- **`watch`'s picture.** In about 110,000 frames, the balls on the floor matched the tally, and no ball was drawn twice.
- **The full billion beats,** at the longest beat and refill: once with drops (26 minutes), and once with a cup that never throws (4 minutes). Both scores added up.
- Oddly written numbers and patterns, an option given twice, a full disk for the output, and an interrupt during `run`, `watch`, `compare` and `tune`.

### For the owner to decide
1. **Should a drop be called a "late prediction" when the prediction was early, and the cup was busy?** The ticket's rule gives that cause, but README.md's "came too late" and its advice are then wrong. It's rare: 13 of 3,831 late predictions.

       juggler run b --beat 150 --throw-error 15 --speed 20000 --accel 500 --delay 0 --seed 161 --beats 13

   Ball 2's prediction is within 1 mm from 0.477 s on. The ball comes down early, at 1.621 s, just 16 ms after its cup has kicked another, and the line says "late prediction". The delay is already 0, and with higher beams (`--jitter 0 --miss 0 --beam 1500:2800 --beam 2800:1500`) it drops at the same moment, with the same cause.
2. **Should the kicker count in "the weakest motor"?** NOTES.md says that a kick has no limit on acceleration, so `tune` spares the slides at the kicker's expense. `tune 3` says "Motor 3 m/s²", and raises the kick from the usual 3609 to 5958 mm/s. Over a stroke of 100 mm, say, that takes 177 m/s² rather than 65. The kick's speed is printed, but someone who's pricing motors could miss what it costs.
3. **Should `tune` be able to search for a clean day?** `--beats` is the only way to ask, and it gives each tempo a different length of time. `tune 3 --beats 53000`, README.md's eight hours, names 8 m/s² at 300 ms a beat, so that winner's shows lasted only 4.4 hours. The search took 7 minutes on three cores and printed nothing meanwhile, as README.md warns, where `--beats 10000` took 5 seconds.
