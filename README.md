# narrate

narrate is a Stet package that turns a series of numbers into a short English paragraph about its rises, falls and extremes. You can use the paragraph as a chart's text alternative, or a single sentence as a dashboard's headline. Each sentence comes with the data behind it.

Words such as "highest" and "doubled" are used only when they're exactly true, and no trend is claimed across missing data. The facts behind the sentences are proved, while their wording is only tested. The last two sections say just where that line falls.

## Describing a series

Add the package to your program with `stet add PATH/TO/THIS/FOLDER charts/narrate`. Then pass your points to `describe`:

```stet
import charts/narrate { Options, Point, Unit, Wording }

fn main() {
  points = [
    Point { label: "January", value: 100.0 },
    Point { label: "February", value: 200.0 },
    Point { label: "March", value: none },
    Point { label: "April", value: 200.0 },
    Point { label: "May", value: 150.0 },
  ]

  options = Options {
    wording: Wording { subject: "sales", is_plural: true },
    unit: Unit { prefix: "$" },
  }

  for sentence in narrate.describe(points, options).sentences {
    Console.print("{sentence.text} {sentence.positions}")
  }
}
```

```text
Sales doubled from $100 in January to $200 in February. [0, 1]
They fell sharply, by 25%, from $200 in April to $150 in May. [3, 4]
Among the recorded values, they were highest in February and April, tied at $200, and lowest in January, at $100. [0, 1, 3]
Data is missing for March. [2]
```

`describe(…).text()` is the whole paragraph, and `max_sentences: 1` makes it a headline. A sentence's `positions` are the indexes of the points that support it, and its `fact` is what it says as data. src/facts.stet lists the kinds of fact, and demo/main.stet has more examples.

Give the points in order, with `value: none` for each one that's missing. Labels are only text, so a point that you leave out can't be noticed. They may repeat, and are used as given, so only a sentence's `positions` then tell those points apart.

A value means the decimal that it prints as, and arithmetic on it is exact, so 0.1 to 0.3 has tripled and 100 to 199.999 hasn't doubled.

**Round computed values before you pass them.** In floats, 0.1 + 0.2 - 0.3 is a tiny positive number and not zero, so a rise from it is told as an enormous percentage. A unit's `places` doesn't help, since it only changes how a value is written. To round a value to two places, pass `(value * 100.0).round() / 100.0`.

Your program's first `stet release` proves much of the package again, which takes a minute or two.

## Periods

A noisy series is better told by its averages. Give each point a `period`, and neighbors with exactly the same name are averaged together. A period can be of any length, and a name that comes back later starts a new one.

```stet
import charts/narrate { Options, Point, Wording }

fn main() {
  visits = [40, 44, 42, 46, 41, 15, 10, 61, 66, 64, 70, 63, 21, 12]
  points = List.filled_by(visits.size, day => Point {
    label: "{4 + day} Jan",
    value: F64(visits[day]),
    period: "the week of {4 + day / 7 * 7} Jan",
  })

  options = Options { wording: Wording { subject: "visits", is_plural: true, preposition: "on" } }
  Console.print(narrate.describe(points, options).text())
}
```

```text
Visits rose sharply, by 50%, from an average of 34 in the week of 4 Jan to an average of 51 in the week of 11 Jan. They were highest on 14 Jan, at 70, and lowest on 10 Jan, at 10.
```

Averages are in use whenever the points name periods and two recorded values differ. Otherwise periods change nothing. With averages in use, the changes are between averages, and the extremes are still those of single points. Equal averages may hide variation, so they read "averaged 20 in each period from Jan to Feb", and never "held steady". A period with any missing point has no average and is a gap, and the sentence on missing data names it.

**To keep the trend in a headline, leave an unfinished period out altogether.** Both ways of including one have a cost:

- If you give only its days so far, they're averaged as given. A last week with only its weekdays is then compared with full weeks, and nothing warns you.
- If you give its days to come as `value: none`, nothing false is said, but there's no overall change to tell. A headline may then give only the highest and lowest values.

Averages have facts of their own, so they can't be mistaken for recorded values: `overall_of_averages` and `stretch_of_averages` hold an `AverageTrend`, and `equal_averages` holds a list. Each `Average` has its `period`, its `count` of points, the position where they `start`, and their exact `total()`, as text such as "16" or "-0.25". An `AverageTrend`'s `stretch` counts periods. For the points, use the sentence's `positions`, which has every point of the periods that it spans, lists or counts.

## Options

| Option | Default | What it does |
|-|-|-|
| `max_sentences` | 4 | It limits the number of sentences. There are fewer if there's less to say. |
| `wording` | "the value" | It holds the `subject`, `opening_subject` and `is_plural`, the verbs `rose`, `fell` and `held_steady`, the adverbs `slightly` and `sharply`, the `preposition` before a label, and the `period_preposition` before a period's name. A blank adverb or preposition is left out. Its `max_labels`, which is 3 by default, says how many ties, gaps or periods are named before the rest are counted. |
| `thresholds` | 5% and 20% | A change is slight below `slight_below`, and sharp from `sharp_from`. With `measure: :amount` they're in the series' units, which you'll want if it reaches zero or goes below it. |
| `unit` | bare numbers | It gives each value a `prefix`, a `suffix` or `singular_suffix`, and the fewest decimal `places` to round to. With `shortens`, it writes large numbers as in "about 3.5 million". |
| `change_unit` | none | It tells changes as amounts of this unit, such as degrees or percentage points, in place of percentages and multiples. |

Write `subject` as it reads in the middle of a sentence. Where it's the first thing in one, its first character becomes a capital, unless its first word has a capital already. That keeps "pH" and "eBay", but it turns "mg of lead" into "Mg of lead", and leaves "non-EU sales" in lower case. For those, give `opening_subject`, which is used there exactly as written.

## What it refuses

`describe` fails with a `Problem` for the first of these that it finds:

1. Thresholds that are negative, out of order or not finite give `bad_thresholds`.
2. The first point that has a NaN, an infinity or a blank label gives `not_finite` or `blank_label`, with its position. Its value is checked before its label.
3. A blank `subject`, `rose`, `fell` or `held_steady`, or an `opening_subject` that's given but blank, gives `blank_wording`, even if no sentence would use it. That names the first blank one, in this order.
4. If any point names a period, the first position whose period is blank or absent gives `blank_period`.

## How it chooses

The series is divided into stretches that rise, fall or hold exactly steady. A gap always ends one. A slight, brief setback doesn't, and the sentence then adds "though not at every step". There's also an overall change, from the first recorded value to the last, unless a gap lies between them. If one stretch runs all that way, it serves as the overall change.

Where averages are in use, the changes are found and ranked as if each period were one point, with its average as its value. If a period with no average holds a recorded value, that too is missing data that rules out an overall change, even at the series' start or end.

The facts rank in this order:

1. First comes what sums up the series. That's usually the overall change, if it covers at least half of the series' range. If all the values or all the averages are equal, and no one stretch covers them, it's a sentence such as "averaged 20 in Jan and Mar".
2. The highest and lowest values come next.
3. They're followed by which data is missing.
4. Equal averages rank here, and not first, if a period with no average holds a recorded value.
5. If missing data rules out an overall change, and the first and last values differ by at least half of the range, the best stretch that goes their way comes ahead of the others.
6. The other stretches, and a smaller overall change, rank by their share of the series' range plus their share of its length, or just by length if it has no range. Of two equals, the later wins.
7. The highest and lowest values come last, and not second, if they're just the two ends of an overall change between single points.

No sentence compares values across a gap, so a change across one only shows through a stretch that goes its way. **A change of less than half of the range can still go untold,** and so can one that no stretch goes along with.

The best facts are then told in reading order: the overall change or the equal values or averages, then the stretches, the extremes and the gaps.

## Rounding

A rounded number says "about". This section is about numbers that are written in full, as all are unless their unit `shortens`.

The places of a `unit` or a `change_unit` start from one of these:

- If it sets `places`, they start there.
- If it doesn't, and averages aren't in use, nothing is rounded, and each number has all of its digits.
- If it doesn't, and averages are in use, they start from a default, which is as many as the recorded value that has the most. A `unit` that shortens counts only the values under a million in size, and its default is 0 if there are none. A `change_unit` always counts them all.

Where there's rounding, all the values and averages that a description shows have the same number of places. That's the fewest, from that start upward, at which:

- Different values get different figures.
- Nothing but zero reads as zero.
- The figures beside "doubled", "tripled", "quadrupled" or "halved" bear it out. The larger divided by the smaller, rounded to one place, is 2.0, 3.0, 4.0 or 2.0.
- Every average is exact, or has at least two significant digits as it's written, unless the `unit` sets `places`. "1.0" has two, and "0.5" has one. So the averages of whole numbers may read "0.5", "about 0.67" or "about 23".

Only the numbers in the chosen sentences count, and one close pair lengthens them all.

Each amount of a `change_unit` gets its places by itself. If that unit sets no `places`, an amount between averages is also exact or has two significant digits. Amounts and percentages come from the unrounded values, so the figures beside them needn't bear them out.

## Large numbers

With `unit: Unit { prefix: "$", shortens: true }`, 3,456,789.5 is "about $3.5 million". A value or an average of a million or more, of either sign, is written in millions, billions or trillions, whichever is the largest that it reaches.

- The figure is rounded to one place, with a tie away from zero, and a final ".0" is dropped. It says "about" just if it isn't exact.
- One that rounds up to 1,000 takes the next word. There's none after trillion.
- The word comes before the suffix, with a space added if the suffix begins without one, as in "750 trillion kg". A suffix that begins with "/" gets none, as in "3 million/day". `singular_suffix` is never used after it.
- A number under a million is written in full, as "Rounding" says, and `places` applies only to such numbers. Its true size decides, so 999,999.6 with 0 `places` is "about 1,000,000".
- A `change_unit` has its own `shortens`, for its amounts. Percentages are never shortened.

**One place isn't always enough.** If two different values that are shown would get the same figure, or the figures wouldn't bear out a word like "doubled", all of the description's shortened values get the fewest places that will do, less any final zeros. So you'll read "rose from 1.21 million to 1.24 million", or even "from 1 million to 1.000001 million".

Shortening only changes the text. The facts, their data and their positions stay the same.

## What's proved

These are proved of `describe`, for every input. They're about the `fact` behind each sentence, and not its `text`:

- No recorded value is above the highest or below the lowest, and each lists exactly the positions that tie for it, once each.
- No rise, fall or steady spell crosses missing data, and its direction is that of the values at its two ends.
- Every value in a stretch lies between its two ends, so a steady spell never varies. An overall change may pass over a peak or a dip. A stretch `is_unbroken` just if every step goes its way.
- An overall change runs from the first recorded value to the last. If those are equal, the series varied in between.
- There's no percentage or multiple from a zero or negative base.
- A change from a positive base is marked as doubled, tripled, quadrupled or halved just if that's exact.
- A change is slight or sharp just if your thresholds make it so.
- The positions that are called missing are exactly those that are.
- The sentence's `positions` are exactly those of the points that its fact is about, in order and once each.

These hold where the points name periods:

- Averages are in use just if two recorded values differ. Then no change is told between single points, and otherwise no average is told.
- Each period is a whole run of neighbors with the same name. It has no average just if one of its points is missing. Otherwise its average is exactly the total of all its points over their number.
- All that's claimed above of a change or a stretch holds between averages too, with periods in place of points. None crosses a missing point, and an overall change spans every recorded value.
- Averages that are listed as equal are all the averages there are, and are equal.

And these hold of the facts that are chosen:

- There are never more than you asked for, and there's at least one unless you asked for none.
- None is told twice, and no two stretches share a step.
- If there are fewer than you asked for, they cover every step between two recorded neighbors (or two neighboring averages, where those are in use), any missing data, and the extremes if any values differ.
- If a stretch that's told covers only some of the recorded values, any missing data is told too.

It's also proved that `describe` refuses exactly the input listed above, and never loops forever.

Two rules of rounding are only partly proved:

- **Different values get different figures, which bear out a word like "doubled".** Only the search for enough places is proved. It takes the fewest that pass its check of the figures, and doesn't give up on a recorded value that it's still rounding, in full or shortened. That check, the numbers that the search is given, and that it goes far enough for averages are only tested.
- **A shortened number is the true one, correctly rounded.** Only the arithmetic is proved: it rounds in millions, billions or trillions, whichever is the largest that the number reaches, with a tie away from zero. Which numbers are shortened, and to how many places, is only tested.

The proofs leave out:

- **Every word and figure that's written.** That's a sentence's `text`, with its rounded numbers and any "about". It's also the figure in a change's `percent`, and the text of an average's `total()`.
- **Reading a float as a decimal.** The proofs about multiples, thresholds, averages and rounding start from that decimal.
- **Panics.** Indexes and arithmetic that the compiler can't prove safe are checked at run time.

## What's only tested

- **The words and figures** are read back out of thousands of finished descriptions, and checked against the data and the options. That covers units, percentages, amounts, "then", punctuation and the text of each `total()`.
- **Rounding and shortening** are compared with plain models of the rules above, including the default places and the two significant digits of averages. Tests also check that shortening changes no fact or position.
- **The choice of facts** is compared with a plain model of "How it chooses", at every sentence limit. That covers which setbacks stay inside a stretch, when there's an overall change, a constant value or a list of equal averages to tell, the rest of the ranking, and the reading order. Another test checks that a series that ends far from where it began isn't told only by the stretches that go the other way.
- **Which `Problem` a refusal gives** is checked by examples.
- **What an importer can call** is checked against a list, in which only `describe` makes facts. The other functions just read what they're given.
- **A program that adds the package can be released.** Each example above is released as it's shown, and what it prints is checked.
- **Long series and long descriptions** are tried with a million points, and with 100,000 sentences. Everyday values take a few seconds at most, while exact arithmetic on values such as 1e-300 can take several times as long.

`stet prove` checks the proofs, and `stet test --scripts` runs the tests. The check on releasing is slower, so you run it by itself, as slow/release.sh.
