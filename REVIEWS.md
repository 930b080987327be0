# Reviews

## 2027-01-08, after the ticket on large numbers

**No bug found.**

### What I tried

All of it went through a separate program that imports the package.

- 60,000 random series, compared word for word and position for position with a model in exact fractions. They had ties, gaps, periods, both signs, exact multiples, neighboring floats, and values on each side of a million, a billion and a trillion, with varied units, thresholds and sentence limits. My first model differed on 70, since it lacked the rule in NOTES.md that 999,999.6 keeps its place beside a shortened value. With that rule, none differed.
- 50,421 short series, with and without shortening. No fact or position changed.
- About 65 cases by hand: the edges of the thresholds and the scales, the new rank of equal averages, -0, 5e-324, 1.7e308, odd suffixes, repeated labels, and no data.
- A million points in five shapes, with and without weeks and shortening, with room for 4 and for 100,000 sentences. The slowest took 2.2 seconds.

### For the owner to decide

Each of these is as README.md or NOTES.md says, but could mislead or tire a reader. The worst come first. Brackets are periods.

1. **An unfinished period makes a false trend.** [40, 44, 42, 46, 41, 15, 10] and then the same five weekdays alone "rose sharply, by about 25.3%", though no day changed. Any dashboard that includes the current week will meet this, unless it gives the days to come as missing.
2. **One close pair undoes shortening for the whole paragraph.** This is the open question in NOTES.md. 8,123,456,789, 8,123,456,790 and 3,456,789 give "from 8.123456789 billion in Jan to 3.456789 million in Mar". That's longer than the numbers in full, and the ticket asks for one place.
3. **Shortening can make a tiny change sound large.** 1,249,000 and 1,251,000 "rose slightly, by about 0.2%, from about 1.2 million in Jan to about 1.3 million in Feb". The figures suggest 8%.
4. **`places` doesn't always tame computed values.** With two places, 0.1 + 0.2 - 0.3 and then 5 "rose sharply, by about 9,007,199,254,740,991,416.7%, from about 0.0000000000000001 in Jan to 5.0000000000000000 in Feb". The caller meant a base of zero, and has to round the values first to get one.
5. **A shortened value sets the places of the small ones.** [900000, 10000000 / 3] [4000000, 2000000], with `shortens` and no `places`, is "lowest on 1 Jan, at 900,000.0000000000". The value that has those ten places is never shown.
6. **The first capital can change a unit.** Without `opening_subject`, "mg of lead" opens as "Mg of lead", and "µg of lead" looks the same.
7. **A suffix that's meant to touch its number gets a space.** "/day" gives "3 million /day".

### What's called proved

The sentences of README.md on facts, periods and the choice of facts match their claims. Those on rounding could be read as promising more than is proved. In a scratch copy I made seven slips at once, and all 136 claims were still proved:

- Only billions were shortened.
- Shortened numbers started from two places.
- A shortened figure lost its decimals as it was written.
- So did a figure in full.
- The search for places was handed a wrongly rounded number.
- A fact's `percent` was a tenth of the true one.
- A negative `total()` had the wrong sign.

The committed code has none of these slips. They show which jobs rest on tests alone.
