# Notes

## Open questions about the spec
None.

## Rules that must always hold
1. A pattern that lands two balls in one cup on the same beat is rejected, and a pattern that can be juggled isn't.
2. The balls that are held, flying and dropped always add up to the starting number.
3. The controller knows only what its sensors have reported.
4. Updating a landing prediction takes constant time, and uses only integers.
5. No cup goes faster, or accelerates harder, than its motor allows, and none leaves its rail.
6. A cup that never throws never holds a ball.
7. The same options and seed always give the same show and the same score.
8. Every drop is reported once, with its true cause, and working that out changes no throw, catch or drop. A slow motor is blamed only if the strongest motor would have caught that ball, so a machine that has the strongest motor never gets that cause.
9. Which beats the feeder fills depends only on what the machine can know: its own throws, its cups' switches, and which balls are in the feeder. It puts no ball back before that ball's time is up, or while one that missed its opening beat is still waiting. Until it first puts one back, every throw, catch and drop is as it would be without `--refill`.
10. No weaker motor than the one that `tune` names passes with any setting that it searched.
11. Running the setting that `tune` chose by hand gives the very shows that it counted.
12. With the setting that `tune` chose, no ball can rise above the ceiling, whatever the seed.

## Other rules

### Patterns and plans
- A 2 is thrown like any other number, though a person would hold it. Patterns in which both cups throw at once, or one holds several balls, can't be written.
- A pattern's letters may be capitals.
- A pattern with no balls is rejected, and so is one that lands a ball on a 0. One whose perfect throws collide isn't, but `plan` warns of it.
- A motor can follow a plan only if it could also do so from 0.25 mm to either side of each catching point, since rounding may put a catch there.

### Balls and cups
- The balls move in one upright plane, with no air resistance, spin or bounce.
- Two flying balls that touch are both dropped. A flying ball passes through a ball that's in a cup.
- The slides follow their strokes exactly, and their encoders and the switch in each cup are perfect. The errors are in the kicks and the beams.
- A ball leaves with its cup's sideways speed. The kick adds the upward speed in an instant, so it has a top speed but no limit on acceleration.
- A kick's errors in aim and in strength are each up to `--throw-error` of its speed. Small errors are likelier than large ones.
- An empty cup that isn't covered catches a ball that comes down wholly over its mouth, and throws it on its next beat that isn't a 0. That counts as a catch even if the ball was meant for the other cup, or for another beat.
- An empty cup heads for the ball that's due on its next beat that isn't a 0. If none is thought to be coming, as after a drop, it waits at its catching point until that beat has passed.
- Each cup's rail runs from the machine's middle to three quarters of `--width` from it. The beams' posts stand just beyond.
- A cup that can't make its throw stroke without leaving its rail heads back to its catching point, and kicks on the beat anyway.
- A show ends with its last beat's throw, or without `--refill`, when every ball is dropped. Balls that are still in the air then count neither as caught nor as dropped. One that's kicked too hard can be among them even in the shortest show that `compare` and `tune` accept.

### Beams
- A beam reports the moment that a ball's middle crosses it, and can't tell where, or which ball it was. The controller ignores a report that no ball, or more than one, could explain.
- With no `--beam`, there are four: a cross for the pattern's highest throw, and one for its lowest that rises 140 mm or more.

### The feeder
- The feeder puts a new ball in the cup on each opening beat that needs one, and until then that ball counts as held. If a stray is in the cup, the new ball waits for the same kind of beat as one that has come back. An early beat that gets no new ball can have one put back. A ball goes in wherever its cup is at that moment, even if the cup is moving.
- A dropped ball's time is counted from the microsecond of its drop, though its line shows only milliseconds. One that's back just as a beat begins can be put back on that beat.

### Causes
- A cup within 0.1 mm of where it was sent has got there, so a drop isn't blamed on its motor, or on a late prediction. Likewise, a throw stroke counts as finished if, at the kick, the cup is within 0.1 mm of the plan and has its speed.
- A late prediction's line says "too late even for the strongest motor". Rarely, a weaker one catches that ball by luck, because it hadn't gone as far after an earlier, wrong prediction.

### `watch`, `compare` and `tune`
- In a pipe or a file, `watch` prints its frames one after another, without waiting.
- The line under `watch`'s picture names the last drop's cause, even after that ball is back.
- `compare` tries the weakest motor that can follow the plan, 1.25, 1.5, 2 and 3 times that, and `--accel`. It leaves out any that can't follow the plan, which near a limit may be stronger than one that can.
- Causes that tie in `compare` come in the order of README.md's table.
- After the largest seed, the seeds of `compare` and `tune` go on from 0.
- Without `--carry`, `tune` refuses a `--width` only if it's too small for a carry of 0.
- `tune`'s Watch line always gives the beat, dwell, carry and motor. It goes on with each other option of `watch` that isn't at its default, in its help's order.
