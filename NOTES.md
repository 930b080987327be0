# Notes

## Open questions
- **May a series that grew 2.5 times be said to have "more than doubled"?** That's true, but SPEC.md asks for "exactly true". For now the word is kept for exactly twice, and anything else gets a percentage.
- **May the first and last values be compared when data is missing between them?** A reader would hear that as a trend, so for now they aren't.

## Rules that must always hold
1. What's called highest or lowest really is, and if other points tie with it, I'm told.
2. "Doubled", "tripled", "quadrupled" and "halved" mean exactly that.
3. No rise, fall or steady spell is claimed across missing data.
4. I never read a percentage change, or a word like "doubled", from a zero or negative base.
5. What's said to rise really rose, and it's only slight or sharp by my own thresholds.
6. Each sentence comes with the positions that support it.
7. I never get more sentences than I asked for, and no fact gives way to a lesser one.
