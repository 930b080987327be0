# Notes

## Open questions
None.

## Rules that must always hold
1. What's called highest or lowest really is, and if other points tie with it, I'm told.
2. "Doubled", "tripled", "quadrupled" and "halved" mean exactly that.
3. No rise, fall or steady spell is claimed across missing data.
4. I never read a percentage change, or a word like "doubled", from a zero or negative base.
5. What's said to rise really rose, and it's only slight or sharp by my own thresholds.
6. Each sentence comes with the positions that support it.
7. I never get more sentences than I asked for, and no fact gives way to a lesser one.
8. Within a description, two values have the same figure just if they're equal.
9. The figures beside a word like "doubled" bear it out.
10. No sentence lacks its subject or its verb.

## Other rules
- A multiple's word is only for the exact multiple. There's no "more than doubled".
- The first and last values aren't compared across missing data.
- Labels may repeat, and are used as given.
- A setback or a pause stays inside a rise or a fall if it's slight, doesn't go back past the stretch's start, and the series then goes on beyond where it was. It also has to be brief: no more points than half of the stretch so far, or a twentieth of the series, whichever is more.
- With thresholds in percent, a change from zero or below is neither slight nor sharp. Unless there's a `change_unit`, its sentence gives just the two values.
- A percentage has at most one decimal place. One that would round to 0 is "less than 0.1%", and one that would round up to 100 is "more than 99.9%".
- An amount of a `change_unit` gets more places than that unit asks for only if it would otherwise look like zero.
- If all the recorded values are equal, none is called highest or lowest.
- "Then" only joins two stretches that touch.
- A series with no values gets one sentence that says so. If it has no points either, that sentence has no positions.
- Only `describe` makes a `Change`. The other functions that an importer can call just read what they're given.
