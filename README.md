# narrate

A Stet package that turns a series of numbers into a short English paragraph about its rises, falls and extremes, for a chart's text alternative or a dashboard's headline. Each sentence comes with the data behind it.

Add it to your program with `stet add PATH/TO/THIS/FOLDER charts/narrate`, and then:

```stet
import charts/narrate { Options, Point, Unit, Wording }

fn main() {
  points = [
    Point { label: "January", value: 100.0 },
    Point { label: "February", value: 200.0 },
    Point { label: "March", value: none },
    Point { label: "April", value: 200.0 },
    Point { label: "May", value: 150.0 },
  ]

  options = Options {
    wording: Wording { subject: "sales", is_plural: true },
    unit: Unit { prefix: "$" },
  }

  for sentence in narrate.describe(points, options).sentences {
    Console.print("{sentence.text} {sentence.positions}")
  }
}
```

```text
Sales doubled from $100 in January to $200 in February. [0, 1]
They fell sharply, by 25%, from $200 in April to $150 in May. [3, 4]
Among the recorded values, they were highest in February and April, tied at $200, and lowest in January, at $100. [0, 1, 3]
Data is missing for March. [2]
```

`describe(…).text()` is the whole paragraph, and `max_sentences: 1` makes it a headline. `sentence.fact` has what a sentence says as data (src/facts.stet). demo/main.stet has more examples.

Give the points in order, with `value: none` for each one that's missing. Labels are only text, so a point that you leave out can't be noticed. They may repeat, and are used as given, so only a sentence's `positions` then tell those points apart.

`describe` fails with a `Problem` for a NaN or an infinity, a blank label, or thresholds that are negative or out of order. If there are none of those, it fails with `blank_wording` for a blank `subject`, `rose`, `fell` or `held_steady`, or an `opening_subject` that's given but blank, even if no sentence would use it. That names the first blank one, in this order. Last, if any point names a period, it fails with `blank_period` for the first position whose period is blank or absent.

## Periods

A noisy series is better told by its averages. Give each point a `period`, and neighbors with exactly the same name are averaged together. A period can be of any length, and a name that comes back later starts a new one.

```stet
visits = [40, 44, 42, 46, 41, 15, 10, 61, 66, 64, 70, 63, 21, 12]
points = List.filled_by(visits.size, day => Point {
  label: "{4 + day} Jan",
  value: F64(visits[day]),
  period: "the week of {4 + day / 7 * 7} Jan",
})

options = Options { wording: Wording { subject: "visits", is_plural: true, preposition: "on" } }
Console.print(narrate.describe(points, options).text())
```

```text
Visits rose sharply, by 50%, from an average of 34 in the week of 4 Jan to an average of 51 in the week of 11 Jan. They were highest on 14 Jan, at 70, and lowest on 10 Jan, at 10.
```

**A period whose points were left out is averaged as given.** A last week with only its weekdays so far is compared with full weeks, and nothing warns you. Give the rest as `value: none`. A period with any missing point has no average and is a gap, and the sentence on missing data names it.

Changes are then between averages, and the extremes are still those of single points. Equal averages may hide variation, so they read "averaged 20 in each period from Jan to Feb", and never "held steady". If no two recorded values differ, periods change nothing.

Averages have facts of their own, so they can't be mistaken for recorded values: `overall_of_averages` and `stretch_of_averages` hold an `AverageTrend`, and `equal_averages` holds a list. Each `Average` has its `period`, its `count` of points, the position where they `start`, and their exact `total()`, as text such as "16" or "-0.25". An `AverageTrend`'s `stretch` counts periods. For the points, use the sentence's `positions`, which has every point of the periods that it spans, lists or counts.

## Options

| Option | Default | What it sets |
|-|-|-|
| `max_sentences` | 4 | The most sentences to write. There are fewer if there's less to say. |
| `wording` | "the value" | `subject`, `opening_subject`, `is_plural`, the verbs `rose`, `fell` and `held_steady`, the adverbs `slightly` and `sharply`, the `preposition` before a label, the `period_preposition` before a period's name, and `max_labels`, how many ties, gaps or periods are named (3) before the rest are counted. A blank adverb or preposition is left out. |
| `thresholds` | 5% and 20% | `slight_below` and `sharp_from`. With `measure: :amount` they're in the series' units, which you'll want if it reaches zero or goes below it. |
| `unit` | bare numbers | `prefix`, `suffix`, `singular_suffix`, and the fewest decimal `places` to round to. Set `places` for computed values, which otherwise show all their digits. `shortens` writes large numbers as in "about 3.5 million". |
| `change_unit` | none | Tells changes as amounts of this unit, such as degrees or percentage points, in place of percentages and multiples. |

Write `subject` as it reads in the middle of a sentence. Where it's the first thing in one, its first character becomes a capital, unless its first word has a capital already. That keeps "pH" and "eBay", but it turns "mg of lead" into "Mg of lead", and leaves "non-EU sales" in lower case. For those, give `opening_subject`, which is used there exactly as written.

## How it chooses

The series is divided into stretches that rise, fall or hold exactly steady. A gap always ends one. A slight, brief setback doesn't, and the sentence then adds "though not at every step". The facts rank in this order:

1. The change from the first recorded value to the last, if no gap lies between them and it covers at least half of the series' range.
2. The highest and lowest values. They come last instead if they're just the two ends of that change.
3. Which data is missing.
4. The best stretch that goes the way from the first recorded value to the last, if missing data rules out an overall change and those two differ by at least half of the series' range.
5. The other stretches, and a smaller overall change, by their share of the series' range plus their share of its length, or just by length if it has no range. Of two equals, the later wins.

No sentence compares values across a gap, so a change across one only shows through a stretch that goes its way. **A change of less than half of the range can still go untold,** and so can one that no stretch goes along with.

The best are then told in reading order: the overall change, the stretches, the extremes and the gaps.

With periods, the changes are found and ranked in the same way, as if each period were one point with its average as its value. So the first and last averages and the averages' range decide the fourth rank. There are three differences:

- If a period with no average holds a recorded value, there's no overall change, and no stretch ranks first.
- If the averages are all equal and no one stretch covers them, "averaged 20 in Jan and Mar" is told first. It ranks first too, unless a period with no average holds a recorded value. Then it ranks just after the missing data.
- The extremes never come last.

A value means the decimal that it prints as, and arithmetic on it is exact, so 0.1 to 0.3 has tripled and 100 to 199.999 hasn't doubled.

## Rounding

A rounded number says "about". If the unit has `places`, every value that a description shows in full has the same number of them. That's the fewest, from the unit's own upward, at which:

- Different values get different figures.
- Nothing but zero reads as zero.
- The figures beside "doubled", "tripled", "quadrupled" or "halved" bear it out. The larger divided by the smaller, rounded to one place, is 2.0, 3.0, 4.0 or 2.0.

Only the values in the chosen sentences count, and one close pair lengthens them all.

An average that's shown counts as a value. Where averages are in use, a `unit` or `change_unit` with no `places` starts from a default, which is as many as the recorded value that has the most. The values in full then share the fewest places that will do, from that default upward.

If the `unit` has no `places`, there's one more rule: every average that's shown in full is exact, or has at least two significant digits as it's written. "1.0" has two, and "0.5" has one. So the averages of whole numbers may read "0.5", "about 0.67" or "about 23". If a `change_unit` has no `places`, each amount between averages needs the same, and gets its places by itself.

Percentages, and amounts of a `change_unit`, come from the unrounded values, so the figures beside them needn't bear them out.

## Large numbers

With `unit: Unit { prefix: "$", shortens: true }`, 3,456,789.5 is "about $3.5 million". A value or an average of a million or more, of either sign, is written in millions, billions or trillions, whichever is the largest that it reaches.

- The figure is rounded to one place, with a tie away from zero, and a final ".0" is dropped. It says "about" just if it isn't exact.
- One that rounds up to 1,000 takes the next word. There's none after trillion.
- The word comes before the suffix, with a space added if the suffix begins without one, as in "750 trillion kg". A suffix that begins with "/" gets none, as in "3 million/day". `singular_suffix` is never used after it.
- A number under a million is written in full, and `places` applies only to those. Where averages are in use, a `unit` takes its default places only from the recorded values that are under a million in size. If there are none, the default is 0.
- A `change_unit` has its own `shortens`, for its amounts, and still takes its default places from all the recorded values. Percentages are never shortened.

**One place isn't always enough.** If two different values that are shown would get the same figure, or the figures wouldn't bear out a word like "doubled", all of the description's shortened values get the fewest places that will do, less any final zeros. So you'll read "rose from 1.21 million to 1.24 million", or even "from 1 million to 1.000001 million".

Shortening only changes the text. The facts, their data and their positions stay the same.

## What's proved

These are proved of `describe`, for every input. They're about the `fact` behind each sentence, and not its `text`:

- No recorded value is above the highest or below the lowest, and each lists exactly the positions that tie for it, once each.
- No rise, fall or steady spell crosses missing data, and its direction is that of the values at its two ends.
- Every value in a stretch lies between its two ends, so a steady spell never varies. An overall change may pass over a peak or a dip. A stretch `is_unbroken` just if every step goes its way.
- An overall change runs from the first recorded value to the last. If those are equal, the series varied in between.
- There's no percentage or multiple from a zero or negative base.
- A change from a positive base is marked as doubled, tripled, quadrupled or halved just if that's exact.
- A change is slight or sharp just if your thresholds make it so.
- The positions that are called missing are exactly those that are.
- The sentence's `positions` are exactly those of the points that its fact is about, in order and once each.

These hold where the points name periods:

- Averages are in use just if two recorded values differ. Then no change is told between single points, and otherwise no average is told.
- Each period is a whole run of neighbors with the same name. It has no average just if one of its points is missing. Otherwise its average is exactly the total of all its points over their number.
- All that's claimed above of a change or a stretch holds between averages too, with periods in place of points. None crosses a missing point, and an overall change spans every recorded value.
- Averages that are listed as equal are all the averages there are, and are equal.

And these hold of the facts that are chosen:

- There are never more than you asked for, and there's at least one unless you asked for none.
- None is told twice, and no two stretches share a step.
- If there are fewer than you asked for, they cover every step between two recorded neighbors (or two neighboring averages, where those are in use), any missing data, and the extremes if any values differ.
- If a stretch that's told covers only some of the recorded values, any missing data is told too.

It's also proved that `describe` refuses exactly the input listed above, and never loops forever.

Two rules of rounding are only partly proved:

- **Different values get different figures, which bear out a word like "doubled".** Only the search for enough places is proved. It takes the fewest that pass its check of the figures, and doesn't give up on a recorded value that it's still rounding, in full or shortened. That check, the numbers that the search is given, and that it goes far enough for averages are only tested.
- **A shortened number is the true one, correctly rounded.** Only the arithmetic is proved: it rounds in millions, billions or trillions, whichever is the largest that the number reaches, with a tie away from zero. Which numbers are shortened, and to how many places, is only tested.

The proofs leave out:

- **Every word and figure that's written.** That's a sentence's `text`, with its rounded numbers and any "about". It's also the figure in a change's `percent`, and the text of an average's `total()`.
- **Reading a float as a decimal.** The proofs about multiples, thresholds, averages and rounding start from that decimal.
- **Panics.** Indexes and arithmetic that the compiler can't prove safe are checked at run time.

## What's only tested

- **The words,** including "then", units, rounding, and the figures of percentages and amounts. tests/reader.tests reads the finished sentences back and checks them against the data, for thousands of series, with varied thresholds, units, wording and sentence limits. tests/figures.tests checks the rounding of whole descriptions against a plain model, including the two significant digits of averages and of the amounts between them. tests/shortened_figures.tests has a model of shortened descriptions, and checks that shortening changes no fact or position. tests/shortening.tests has examples of them. tests/typography.tests checks spaces and full stops. tests/averages.tests checks that changes between averages read as those between values do, and the text of each `total()`. tests/periods.tests has examples of the other sentences about periods.
- **Which setbacks stay inside a stretch, when there's an overall change, a constant value or a list of equal averages to tell, the rest of the ranking, and the reading order.** tests/choice.tests compares those with a plain model of "How it chooses", at every sentence limit. tests/impression.tests checks that a series that ends far from where it began isn't told only by the stretches that go the other way.
- **Which `Problem` a refusal gives.**
- **What an importer can call.** test/importer.sh checks the list, in which only `describe` makes facts.
- **Releasing a program that adds the package.** slow/release.sh releases each example above, and checks what it prints. A program's first release proves much of the package again, which takes about two minutes. So `stet test --scripts` doesn't run that script.
- **Size.** test/large.stet describes a million points. That takes one to three seconds for everyday values. Exact arithmetic on values such as 1e-300 is slower, and took up to 17 seconds. A million points in weeks take about a second, and took up to 10 seconds for values of every magnitude. The script also writes descriptions of 100,000 sentences, which take under a second for everyday values, and took up to 5 seconds for values of every magnitude. Shortening adds up to half a second to those.
