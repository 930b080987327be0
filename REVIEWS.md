# Reviews

## 2027-01-08, a second review

**One bug found: a program that adds the package can't be released.** I found no wrong description.

### The bug

**Input.** Make a program with `stet new app tool`. In it, run `stet add PATH/TO/THIS/FOLDER charts/narrate`, as README.md says. Empty src/ and test/, save README.md's first example as src/main.stet, and run `stet release`.

**The right answer.** The release is built. SPEC.md asks for "a package that other programs import", and a release is how a Stet program ships. This one has no claims of its own, and names no periods.

**What happened.** It exits with 1 and builds nothing. Among the lines that it prints:

```text
deps/charts.narrate/src/facts.stet:187: not proved: its proof doesn't get past `averaged`, and Stet can't say why.
  This may be a gap in Stet, so please report it, with the program. If it's a claim, `tested claim` can stand in.
The release wasn't built.
release: FAILED: the claim at deps/charts.narrate/src/facts.stet:187 isn't proved.
```

- It fails in the same way with `--fresh`, with `--thorough`, and in a second program that does name periods. So does the importer's `stet prove`.
- With the package as it was before periods (ecc587f), the same program is released. With the package just after them (0131b55), it isn't. All of these runs used stet 20270105-b000e3838.
- It's easy to miss. The importer's `stet build` and `stet prove deps` pass. So does `stet release` inside the package, of the package or of demo/main.stet.

### What I tried

The review below covered short series, shortening and a million points. I went through programs that install the package with `stet add`.

- 12,000 noisy series of up to 500 points, against a new model in exact fractions. It compared the data in each fact, including `percent` and `total()`, as well as the text and the positions. 3,418 told a stretch with a setback or a pause. They varied every field of `Wording`, with labels that aren't ASCII, repeated period names and up to 255 places, and none was shortened. None differed.
- Every series of up to six points from -1, 0, 1, 2 and missing, at four sentence limits. None of those 78,124 differed from the model.
- 3,000 of the noisy series in a JavaScript build, and 64 calls from concurrent tasks. The answers were the same.
- Both of README.md's examples, which print what it shows.
- About 50 cases by hand: each `Problem`, pairs of them, Unicode blanks, the largest `max_labels` and `max_sentences`, and a year of days in several shapes.
- Times for 13 shapes and settings, at 100,000 and 400,000 points. They included every sentence, every label, a period for each point, and values that decay to 1e-304. The slowest took 6.8 seconds, and none looked quadratic.

### For the owner to decide

These follow README.md and NOTES.md, but could mislead a reader. They add to the list in the review below. The worst come first, and brackets are periods.

1. **One gap can leave a rising series with only its falls told.** 100, 90, 80, 70, 110, 100, 90, 80, 120, missing, 130 "fell sharply" twice and never rose. A year of daily values that "rose sharply, by 78%" overall, but fell within each week, reads that way too once one day is missing.
2. **Averages of whole numbers are rounded to whole numbers.** With default options, [0, 1, 1, 1, 4] [0, 1, 1, 4] "rose by about 7.1% from an average of about 1 in Jan to an average of about 2 in Feb". Those are 1.4 and 1.5. As a headline, a rate of one half, [1, 0, 1, 0] [0, 1, 0, 1], "averaged about 1 in each period".
3. **A missing point can cost the whole trend of the averages.** A shop that grows every day from 100 to 464, with Sundays missing and months as periods, has no rise told at all. Giving the days to come as missing, as README.md advises, also takes the trend out of the headline: [10, 10] [20, 20] [30, 30] [40, missing] gets only its extremes.
4. **A headline can pass over data that stopped coming.** 5, 5 and then ten missing months is "The value held steady at 5 from Jan to Feb."
5. **Two sentences can say the same thing.** With room for two, 0, 4, 1 "rose from 0 in Jan to 4 in Feb. It was highest in Feb, at 4, and lowest in Jan, at 0." The last month's fall of 75% is left out.
6. **Labels that hold "to" run together.** Two missing age bands read "Data is missing for 10 to 19 to 20 to 29."

## 2027-01-08, after the ticket on large numbers

**No bug found.**

### What I tried

All of it went through a separate program that imports the package.

- 60,000 random series, compared word for word and position for position with a model in exact fractions. They had ties, gaps, periods, both signs, exact multiples, neighboring floats, and values on each side of a million, a billion and a trillion, with varied units, thresholds and sentence limits. My first model differed on 70, since it lacked the rule in NOTES.md that 999,999.6 keeps its place beside a shortened value. With that rule, none differed.
- 50,421 short series, with and without shortening. No fact or position changed.
- About 65 cases by hand: the edges of the thresholds and the scales, the new rank of equal averages, -0, 5e-324, 1.7e308, odd suffixes, repeated labels, and no data.
- A million points in five shapes, with and without weeks and shortening, with room for 4 and for 100,000 sentences. The slowest took 2.2 seconds.

### For the owner to decide

Each of these is as README.md or NOTES.md says, but could mislead or tire a reader. The worst come first. Brackets are periods.

1. **An unfinished period makes a false trend.** [40, 44, 42, 46, 41, 15, 10] and then the same five weekdays alone "rose sharply, by about 25.3%", though no day changed. Any dashboard that includes the current week will meet this, unless it gives the days to come as missing.
2. **One close pair undoes shortening for the whole paragraph.** This is the open question in NOTES.md. 8,123,456,789, 8,123,456,790 and 3,456,789 give "from 8.123456789 billion in Jan to 3.456789 million in Mar". That's longer than the numbers in full, and the ticket asks for one place.
3. **Shortening can make a tiny change sound large.** 1,249,000 and 1,251,000 "rose slightly, by about 0.2%, from about 1.2 million in Jan to about 1.3 million in Feb". The figures suggest 8%.
4. **`places` doesn't always tame computed values.** With two places, 0.1 + 0.2 - 0.3 and then 5 "rose sharply, by about 9,007,199,254,740,991,416.7%, from about 0.0000000000000001 in Jan to 5.0000000000000000 in Feb". The caller meant a base of zero, and has to round the values first to get one.
5. **A shortened value sets the places of the small ones.** [900000, 10000000 / 3] [4000000, 2000000], with `shortens` and no `places`, is "lowest on 1 Jan, at 900,000.0000000000". The value that has those ten places is never shown.
6. **The first capital can change a unit.** Without `opening_subject`, "mg of lead" opens as "Mg of lead", and "µg of lead" looks the same.
7. **A suffix that's meant to touch its number gets a space.** "/day" gives "3 million /day".

### What's called proved

The sentences of README.md on facts, periods and the choice of facts match their claims. Those on rounding could be read as promising more than is proved. In a scratch copy I made seven slips at once, and all 136 claims were still proved:

- Only billions were shortened.
- Shortened numbers started from two places.
- A shortened figure lost its decimals as it was written.
- So did a figure in full.
- The search for places was handed a wrongly rounded number.
- A fact's `percent` was a tenth of the true one.
- A negative `total()` had the wrong sign.

The committed code has none of these slips. They show which jobs rest on tests alone.
