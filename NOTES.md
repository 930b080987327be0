# Notes

## Open questions
None.

## Rules that must always hold
1. What's called highest or lowest really is, and if other points tie with it, I'm told.
2. "Doubled", "tripled", "quadrupled" and "halved" mean exactly that, and the figures beside the word bear it out.
3. No rise, fall or steady spell is claimed across missing data.
4. I never read a percentage change, or a word like "doubled", from a zero or negative base.
5. What's said to rise really rose, and it's only slight or sharp by my own thresholds.
6. Each sentence comes with the positions that support it.
7. I never get more sentences than I asked for, and no fact gives way to a lesser one.
8. If a series ends at least half of its range from where it began, and some stretch goes that way, I'm never told only of changes that don't.
9. Within a description, two values have the same figure just if they're equal. "1,000,000" and "1 million" count as the same figure.
10. No sentence lacks its subject or its verb.
11. An average is exactly that of all the points in its period, and is never passed off as a recorded value.
12. All that I can trust of a change between values, I can trust of a change between averages. An average that's shown counts as a value in rules 2 and 9.
13. Without periods, or if no two recorded values differ, nothing is averaged, and a description is what the points alone would give.
14. If I leave the places to the package, no average that's written in full is rounded to a single significant digit.
15. A shortened number is the true one, correctly rounded, and says "about" just if it isn't exact.
16. Shortening never changes which facts are told, their data or their positions.
17. A program that imports the package can be released.

## Other rules
- A setback or a pause stays inside a rise or a fall if it's slight, doesn't go back past the stretch's start, and the series then goes on beyond where it was. It also has to be brief: no more points than half of the stretch so far, or a twentieth of the series, whichever is more. Between averages, these lengths are counted in periods.
- "Then" only joins two stretches that touch.
- With thresholds in percent, a change from zero or below is neither slight nor sharp. Unless there's a `change_unit`, its sentence gives just the two values.
- A percentage has at most one decimal place. One that would round to 0 is "less than 0.1%", and one that would round up to 100 is "more than 99.9%".
- If all the recorded values are equal, none is called highest or lowest.
- A series with no values gets one sentence that says so. If it has no points either, that sentence has no positions.
- "Averaged 20 in Jan, Feb and Apr" names each period by itself, as ties are named. Only periods with no average are named together.
- "In each period" keeps its "in" whatever `period_preposition` is, and doesn't use `held_steady`.
- An amount of a `change_unit` gets more places than that unit sets only if it would otherwise look like zero. A shortened amount never has more than one place.
- A whole number's final zero counts as a significant digit, so an average of 9.7 can be "about 10".
- A unit takes its default places even if no average is shown or no period has one, and the values in a period with no average count toward them.
- If a number in full would read the same as a shortened one, it's the number in full that gets more places, until it differs from the other at one place. Two close shortened values never add places to the numbers in full.
- Any Unicode space at the start of a suffix, such as a no-break one, serves as the space after "million". An empty suffix gets none.
