# Notes

## Open questions
- **Should "averaged 20 in Jan" be the headline when another period holds values but has no average?** Take [10, 30] [500, missing] in one sentence. The ticket on periods says that equal averages with no one stretch over them rank first, and also that a headline mustn't pass over such values in silence. It spells that out only for overall changes and stretches, so the first rule is followed, and the headline is "The value averaged 20 in Jan." The 500 is told from the second sentence on.

## Rules that must always hold
1. What's called highest or lowest really is, and if other points tie with it, I'm told.
2. "Doubled", "tripled", "quadrupled" and "halved" mean exactly that.
3. No rise, fall or steady spell is claimed across missing data.
4. I never read a percentage change, or a word like "doubled", from a zero or negative base.
5. What's said to rise really rose, and it's only slight or sharp by my own thresholds.
6. Each sentence comes with the positions that support it.
7. I never get more sentences than I asked for, and no fact gives way to a lesser one.
8. Within a description, two values have the same figure just if they're equal.
9. The figures beside a word like "doubled" bear it out.
10. No sentence lacks its subject or its verb.
11. An average is exactly that of all the points in its period, and is never passed off as a recorded value.
12. All that I can trust of a change between values, I can trust of a change between averages. An average that's shown counts as a value in rules 8 and 9.
13. Without periods, or if no two recorded values differ, nothing is averaged, and a description is what the points alone would give.

## Other rules
- A multiple's word is only for the exact multiple. There's no "more than doubled".
- The first and last values aren't compared across missing data.
- Labels may repeat, and are used as given.
- A setback or a pause stays inside a rise or a fall if it's slight, doesn't go back past the stretch's start, and the series then goes on beyond where it was. It also has to be brief: no more points than half of the stretch so far, or a twentieth of the series, whichever is more.
- With thresholds in percent, a change from zero or below is neither slight nor sharp. Unless there's a `change_unit`, its sentence gives just the two values.
- A percentage has at most one decimal place. One that would round to 0 is "less than 0.1%", and one that would round up to 100 is "more than 99.9%".
- An amount of a `change_unit` gets more places than that unit asks for only if it would otherwise look like zero.
- If all the recorded values are equal, none is called highest or lowest.
- "Then" only joins two stretches that touch.
- A series with no values gets one sentence that says so. If it has no points either, that sentence has no positions.
- Averages are in use whenever the points name periods and two recorded values differ, even if no average is shown or no period has one. A unit with no `places` then takes them from all the recorded values, including those in a period with no average.
- A period with no average is a gap. If it holds a recorded value, there's no overall change, and no stretch ranks first.
- Between averages, a setback's length and the series' length are counted in periods.
- "Averaged 20 in Jan, Feb and Apr" names each period by itself, as ties are named. Only periods with no average are named together.
- "In each period" keeps its "in" whatever `period_preposition` is, and doesn't use `held_steady`.
- Only `describe` makes a `Change` or an `Average`. The other functions that an importer can call just read what they're given.
