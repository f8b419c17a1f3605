# Notes

## Open questions about the spec
None.

## Rules that must always hold
1. A pattern that lands two balls in one cup on the same beat is rejected, and a pattern that can be juggled isn't.
2. The balls that are held, flying and dropped always add up to the starting number.
3. The controller knows only what its sensors have reported.
4. Updating a landing prediction takes constant time, and uses only integers.
5. No cup goes faster, or accelerates harder, than its motor allows, and none leaves its rail.
6. Every drop is reported once, with its true cause.
7. The same options and seed always give the same performance.
8. A drop is blamed on a slow motor only if the strongest motor would have caught that ball, so a machine that has the strongest motor never gets that cause.
9. Working out a drop's cause changes no throw, catch or drop.
10. No weaker motor than the one that `tune` names passes with any setting that it searched.
11. Running the setting that `tune` chose by hand gives the very shows that it counted.
12. With the setting that `tune` chose, no ball can rise above the ceiling, whatever the seed.
13. Until a ball is first put back, every throw, catch and drop is as it would be without `--refill`.
14. No ball is put back before its time is up.
15. Which beats the feeder fills depends only on what the machine can know: its own throws, its cups' switches, and which balls are in the feeder.
16. A cup that never throws never holds a ball.
17. No ball is put back while one that missed its opening beat is still waiting.

## Other rules
- A throw's number is siteswap's: a 3 lands on the third beat after its own, and is thrown again later in that beat. So it's aloft for 3 beats less the time that it spends in the cup.
- There are two cups, which take turns. Patterns in which both throw at once, or one holds several balls, can't be written.
- A beam reports only that it was broken, and when. It can't tell where, or by which ball.
- The performance is both the show and the score.
- A show is clean if no ball fell, even if one went astray. A ball that's caught by the wrong cup, or a beat late, counts as a catch.
- `--kick` limits the kick that's ordered, so a ball can leave faster by its error.
- The balls move in one upright plane, with no air resistance, spin or bounce.
- The slides follow their strokes exactly, and their encoders and the switch in each cup are perfect. The errors are in the kicks and the beams.
- A ball leaves with its cup's sideways speed. The kick adds the upward speed in an instant, so it has a top speed but no limit on acceleration.
- A kick's errors in aim and in strength are each up to `--throw-error` of its speed. Small errors are likelier than large ones.
- An empty cup that isn't covered catches a ball that comes down wholly over its mouth, even one that wasn't meant for it, and throws it on its next beat that isn't a 0.
- `watch` draws a covered cup like any other.
- An empty cup heads for the ball that's due on its next beat that isn't a 0. If none is thought to be coming, as after a drop, it waits at its catching point until that beat has passed.
- Each cup's rail runs from the machine's middle to three quarters of `--width` from it. The beams' posts stand just beyond.
- A cup that can't make its throw stroke without leaving its rail heads back to its catching point, and kicks on the beat anyway.
- A feeder puts a ball in the cup on each opening beat that needs one. If a stray is in the cup then, the ball waits for the next beat that has a throw, an empty cup and no ball thrown for it. Balls still in the feeder count as held.
- With `--refill`, an early beat that gets no new ball can have one put back, like any later beat.
- A dropped ball's time is counted from the microsecond of its drop, though its line shows only milliseconds. One that's back just as a beat begins can be put back on that beat.
- A ball is put back wherever its cup is at that moment, even if the cup is moving.
- The line under `watch`'s picture goes on naming the last drop's cause after that ball is back.
- A show ends with its last beat's throw, or without `--refill`, when every ball is dropped. Balls that are still in the air then count neither as caught nor as dropped.
- Two flying balls that touch are both dropped. A flying ball passes through a ball that's in a cup.
- A pattern whose perfect throws collide isn't rejected. `plan` warns of it.
- A 2 is thrown like any other number, though a person would hold it.
- A pattern's letters may be capitals.
- A pattern with no balls is rejected, and so is one that lands a ball on a 0.
- A beam reports the moment that a ball's middle crosses it. The controller ignores a report that no ball, or more than one, could explain.
- A cup within 0.1 mm of where it was sent has got there, so a drop isn't blamed on its motor, or on a late prediction.
- A throw stroke counts as finished if, at the kick, the cup is within 0.1 mm of the plan and has its speed.
- A motor can follow a plan only if it could also do so from 0.25 mm to either side of each catching point, since rounding may put a catch there.
- With no `--beam`, there are four: a cross for the pattern's highest throw, and one for its lowest that rises 140 mm or more.
- `compare` tries the weakest motor that can follow the plan, 1.25, 1.5, 2 and 3 times that, and `--accel`. It leaves out any that can't follow the plan, which near a limit may be stronger than one that can.
- Causes that tie in `compare` come in the order of README.md's table, so "late prediction" follows "slow motor".
- A late prediction's line says "too late even for the strongest motor". Rarely, a weaker one catches that ball by luck, because it hadn't gone as far after an earlier, wrong prediction.
- `compare` and `tune` need enough `--beats` to reach the last beat on which a throw written in the pattern is due. A ball that's kicked too hard can still be in the air when so short a show ends.
- Without `--carry`, `tune` refuses a `--width` only if it's too small for a carry of 0.
- `tune`'s Watch line always gives the beat, dwell, carry and motor. It goes on with each other option of `watch` that isn't at its default, in its help's order.
- After the largest seed, the seeds of `compare` and `tune` go on from 0.
- In a pipe or a file, `watch` prints its frames one after another, without waiting.
