# Notes

## Open questions about the spec
- **Is a throw's number exactly its time in the air?** It's read as jugglers' siteswap: a 3 lands on the third beat after its own, and is thrown again later in that beat. So it's aloft for 3 beats less the time that it spends in the cup.
- **How many cups are there?** Two, which take turns. Patterns in which both throw at once, or one holds several balls, can't be written.
- **What does a light beam report?** Only that it was broken, and when. It can't tell where, or by which ball, as a cheap one couldn't.
- **Does "the performance" mean the show or the score?** The tool gives both.

## Rules that must always hold
1. A pattern that lands two balls in one cup on the same beat is rejected, and a pattern that can be juggled isn't.
2. The balls that are held, flying and dropped always add up to the starting number.
3. The controller knows only what its sensors have reported.
4. Updating a landing prediction takes constant time, and uses only integers.
5. No cup goes faster, or accelerates harder, than its motor allows, and none leaves its rail.
6. Every drop is reported once, with its true cause.
7. The same options and seed always give the same performance.
