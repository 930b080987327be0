import ./src/samples { headline, monthly, paragraph }

test "each sentence comes with its positions" {
  options = Options {
    wording: Wording { subject: "sales", is_plural: true },
    unit: Unit { prefix: "$" },
  }

  described = describe(monthly([100.0, 150.0, 200.0, 160.0]), options)
  expect described.sentences.map(sentence => "{sentence.text} {sentence.positions}") == [
    "Overall, sales rose sharply, by 60%, from $100 in Jan to $160 in Apr. [0, 1, 2, 3]",
    "They doubled from $100 in Jan to $200 in Mar. [0, 1, 2]",
    "They then fell sharply, by 20%, from $200 in Mar to $160 in Apr. [2, 3]",
    "They were highest in Mar, at $200, and lowest in Jan, at $100. [0, 2]",
  ]
}

test "a paragraph has four sentences by default, with a space between them" {
  expect paragraph(monthly([1.0, 3.0, 2.0, 8.0]))
    == "Overall, the value rose sharply, by 700%, from 1 in Jan to 8 in Apr. "
      + "It tripled from 1 in Jan to 3 in Feb. "
      + "It then fell sharply, by about 33.3%, from 3 in Feb to 2 in Mar. "
      + "It then quadrupled from 2 in Mar to 8 in Apr."
}

test "a longer paragraph has every sentence" {
  described = describe(monthly([1.0, 3.0, 2.0, 8.0, 4.0, 6.0]), Options { max_sentences: 9 })
  expect described.sentences.size == 7
  expect described.sentences.all(sentence => described.text().contains(sentence.text))
}

test "a change is worded by its size" {
  expect headline(monthly([100.0, 110.0])) == "The value rose by 10% from 100 in Jan to 110 in Feb."
  expect headline(monthly([30.0, 29.0]))
    == "The value fell slightly, by about 3.3%, from 30 in Jan to 29 in Feb."
  expect headline(monthly([0.1, 0.3])) == "The value tripled from 0.1 in Jan to 0.3 in Feb."
  expect headline(monthly([1e4, 19_999.0]))
    .starts_with("The value rose sharply, by more than 99.9%, ")
  expect headline(monthly([1e4, 10_001.0]))
    .starts_with("The value rose slightly, by less than 0.1%, ")
  expect headline(monthly([7.0, 7.0, 7.0])) == "The value held steady at 7 from Jan to Mar."
}

test "a setback within a stretch is admitted" {
  expect headline(monthly([200.0, 150.0, 151.0, 100.0]))
    == "The value halved from 200 in Jan to 100 in Apr, though not at every step."
}

test "the user's thresholds say which setbacks stay within a stretch" {
  strict = Options { thresholds: Thresholds { slight_below: 0.5 } }
  expect paragraph(monthly([50.0, 100.0, 99.0, 120.0]), strict)
    .contains("It then fell by 1% from 100")

  lenient = Options { thresholds: Thresholds { slight_below: 15.0 } }
  expect headline(monthly([50.0, 100.0, 90.0, 150.0]), lenient)
    == "The value tripled from 50 in Jan to 150 in Apr, though not at every step."
}

test "'then' doesn't hide a step that was left out" {
  expect describe(monthly([1.0, 3.0, 2.0, 8.0]), Options { max_sentences: 3 }).sentences[1..]
      .map(sentence => sentence.text)
    == ["It tripled from 1 in Jan to 3 in Feb.", "It quadrupled from 2 in Mar to 8 in Apr."]
}

test "rounding doesn't make the two ends of a change look alike" {
  expect headline(monthly([3.012, 3.041]), Options { unit: Unit { places: 0 } })
    == "The value rose slightly, by about 1%, from about 3.01 in Jan to about 3.04 in Feb."
}

test "rounding doesn't make the highest and lowest values look alike" {
  expect headline(monthly([3.2, 3.4, 3.1, 3.2]), Options { unit: Unit { places: 0 } })
    == "The value was highest in Feb, at 3.4, and lowest in Mar, at 3.1."
}

const uptime = Options {
  wording: Wording { subject: "uptime" },
  unit: Unit { suffix: "%", places: 1 },
}

test "all the values in a paragraph have the same places" {
  expect paragraph(monthly([99.96, 99.99, 97.2, 99.95]), uptime)
    == "Overall, uptime fell slightly, by less than 0.1%, from 99.96% in Jan to 99.95% in Apr. "
      + "It fell slightly, by about 2.8%, from 99.99% in Feb to 97.20% in Mar. "
      + "It then rose slightly, by about 2.8%, from 97.20% in Mar to 99.95% in Apr. "
      + "It was highest in Feb, at 99.99%, and lowest in Mar, at 97.20%."
}

test "a value that isn't shown adds no places" {
  expect headline(monthly([99.96, 99.99, 97.2, 99.95]), uptime)
    == "Uptime was highest in Feb, at about 100.0%, and lowest in Mar, at 97.2%."
}

test "the figures beside a multiple bear it out" {
  expect paragraph(monthly([1.4, 2.8]), Options { unit: Unit { places: 0 } })
    == "The value doubled from 1.4 in Jan to 2.8 in Feb. "
      + "It was highest in Feb, at 2.8, and lowest in Jan, at 1.4."
  expect headline(monthly([0.6666, 0.3333]), Options { unit: Unit { places: 1 } })
    == "The value halved from about 0.67 in Jan to about 0.33 in Feb."
}

test "a multiple adds no places if its figures are near enough, or it isn't named" {
  whole = Options { unit: Unit { places: 0 } }
  expect headline(monthly([66.66, 33.33]), whole)
    == "The value halved from about 67 in Jan to about 33 in Feb."
  expect headline(monthly([1.4, 2.8]), Options { ..whole, change_unit: Unit {} })
    == "The value rose sharply, by 1.4, from about 1 in Jan to about 3 in Feb."
}

test "a series that comes back isn't called steady" {
  expect paragraph(monthly([5.0, 9.0, 5.0]))
    .starts_with("The value stood at 5 in Jan and again in Mar, but varied in between.")
}

test "a change from zero or below has no percentage, even if the unit is one" {
  rate = Options { unit: Unit { suffix: "%" } }
  expect headline(monthly([0.0, 5.0]), rate) == "The value rose from 0% in Jan to 5% in Feb."
  expect headline(monthly([-2.0, -4.0]), rate) == "The value fell from -2% in Jan to -4% in Feb."
}

test "a computed value that's nearly zero has a percentage, unless the caller rounds it" {
  value = 0.1 + 0.2 - 0.3
  options = Options { unit: Unit { places: each(none, 0, 2) } }
  expect headline(monthly([value, 5.0]), options).contains(" 9,007,199,254,740,991,416.7%,")
  expect not headline(monthly([(value * 100.0).round() / 100.0, 5.0]), options).contains("%")
}

test "ties are acknowledged, and all have their positions even when some aren't named" {
  points = monthly([9.0, 1.0, 9.0, 1.0, 9.0, 9.0, 9.0])
  sentence = describe(points, Options { max_sentences: 1 }).sentences[0]
  expect sentence.positions == [0, 1, 2, 3, 4, 5, 6]
  expect sentence.text
    == "The value was highest in Jan, Mar, May and 2 other points, tied at 9, "
      + "and lowest in Feb and Apr, tied at 1."
}

test "the user says how many ties and gaps are named" {
  values: List<F64?> = [9.0, none, 9.0, none, 9.0, none, 9.0, none, 1.0]
  terse = paragraph(monthly(values), Options { wording: Wording { max_labels: 1 } })
  expect terse.contains("highest in Jan and 3 other points, tied at 9")
  expect terse.ends_with("missing for Feb and 3 other points.")

  full = paragraph(monthly(values), Options { wording: Wording { max_labels: 4 } })
  expect full.contains("highest in Jan, Mar, May and Jul, tied at 9")
  expect full.ends_with("missing for Feb, Apr, Jun and Aug.")
}

test "nothing is said across a gap" {
  expect describe(monthly([1.0, 2.0, none, none, 3.0, 9.0])).sentences.map(each => each.text) == [
    "The value doubled from 1 in Jan to 2 in Feb.",
    "It tripled from 3 in May to 9 in Jun.",
    "Among the recorded values, it was highest in Jun, at 9, and lowest in Jan, at 1.",
    "Data is missing for Mar to Apr.",
  ]
}

test "a series that rose by half of its range across a gap has its best rise told" {
  values: List<F64?> = [100.0, 90.0, 80.0, 70.0, 110.0, 100.0, 90.0, 80.0, 120.0, none]
  fall = "fell sharply, by about 27.3%, from 110 in May to 80 in Aug."
  rise = "rose sharply, by 50%, from 80 in Aug to 120 in Sep."
  rest = "Among the recorded values, it was highest in Nov, at 130, and lowest in Apr, at 70. "
    + "Data is missing for Oct."
  expect paragraph(monthly(values + [130.0])) == "The value {fall} It then {rise} {rest}"

  three = Options { max_sentences: 3 }
  expect paragraph(monthly(values + [130.0]), three) == "The value {rise} {rest}"
  expect paragraph(monthly(values + [129.0]), three).starts_with("The value {fall} Among ")
}

test "a series with little or no data still gets a sentence" {
  expect paragraph([]) == "There is no data for the value."
  expect paragraph(monthly([none, none])) == "There is no data for the value."
  expect paragraph(monthly([4.0])) == "The value stood at 4 in Jan, the only recorded value."
  expect headline(monthly([4.0, none, 4.0]))
    == "The value stood at 4 in Jan and Mar, the only recorded values."
}

test "the user's words, units and thresholds are used" {
  options = Options {
    wording: Wording {
      subject: "the lake",
      rose: "warmed",
      fell: "cooled",
      held_steady: "stayed",
      slightly: "",
      sharply: "fast",
      preposition: "during",
    },
    thresholds: Thresholds { slight_below: 2.0, sharp_from: 8.0, measure: :amount },
    unit: Unit { suffix: "°C" },
    change_unit: Unit { suffix: " degrees", singular_suffix: " degree" },
  }

  expect headline(monthly([8.0, 16.0]), options)
    == "The lake warmed fast, by 8 degrees, from 8°C during Jan to 16°C during Feb."
  expect headline(monthly([0.0, -1.0]), options)
    == "The lake cooled by 1 degree from 0°C during Jan to -1°C during Feb."
  expect headline(monthly([4.0, 4.0]), options) == "The lake stayed at 4°C from Jan to Feb."
}

test "a singular suffix follows the figure 1, whatever its sign and even if it's rounded" {
  unit = Unit { suffix: " points", singular_suffix: " point", places: 0 }
  expect headline(monthly([-1.0, 1.2]), Options { unit })
    == "The value rose from -1 point in Jan to about 1 point in Feb."
  expect headline(monthly([-1.0, 1.2]), Options { unit: Unit { ..unit, places: 1 } })
    == "The value rose from -1.0 points in Jan to 1.2 points in Feb."
}

test "an opening subject is used exactly as written" {
  wording = Wording { subject: "mg of lead", opening_subject: "mg of lead" }
  expect paragraph(monthly([1.0, 3.5]), Options { wording })
    == "mg of lead rose sharply, by 250%, from 1 in Jan to 3.5 in Feb. "
      + "It was highest in Feb, at 3.5, and lowest in Jan, at 1."
}

test "an opening subject is only for the start of a sentence" {
  wording = Wording { subject: "non-EU sales", opening_subject: "Non-EU sales" }
  expect headline(monthly([1.0, 3.5]), Options { wording })
    == "Non-EU sales rose sharply, by 250%, from 1 in Jan to 3.5 in Feb."
  expect headline(monthly([1.0, 4.0, 3.5]), Options { wording })
    == "Overall, non-EU sales rose sharply, by 250%, from 1 in Jan to 3.5 in Mar."
}

test "an abbreviation's full stop also ends its sentence" {
  points = [Point { label: "Jan.", value: 1.0 }, Point { label: "Feb.", value: 2.0 }]
  expect paragraph(points, Options { unit: Unit { suffix: " oz." } })
    == "The value doubled from 1 oz. in Jan. to 2 oz. in Feb. "
      + "It was highest in Feb., at 2 oz., and lowest in Jan., at 1 oz."
}

test "labels that need no preposition can do without one" {
  points = [Point { label: "yesterday", value: 1.0 }, Point { label: "today", value: 2.0 }]
  expect paragraph(points, Options { wording: Wording { preposition: "" } })
    == "The value doubled from 1 yesterday to 2 today. "
      + "It was highest today, at 2, and lowest yesterday, at 1."
}

test "input that can't be described is refused" {
  not_finite = each(F64.nan(), F64.infinity(), -F64.infinity())
  expect paragraph(monthly([1.0, not_finite])) fails :not_finite(1)
  expect describe([Point { label: " ", value: 1.0 }]) fails :blank_label(0)
}

test "a refusal says what's wrong, and where" {
  expect describe([
    Point { label: "May", value: 1.0 },
    Point { label: "", value: none },
  ]) fails :blank_label(1)
  expect Problem.blank_label(1).text() == "the label at position 1 is blank"
  expect Problem.not_finite(2).text().starts_with("the value at position 2 isn't finite")
  expect Problem.bad_thresholds.text().ends_with("0 <= slight_below <= sharp_from")
}

test "bad thresholds are refused first, and then the first bad point, its value before its label" {
  blank_first = [Point { label: " ", value: 1.0 }, Point { label: "Feb", value: F64.nan() }]
  both_first = [Point { label: " ", value: F64.nan() }, Point { label: "Feb", value: 1.0 }]
  expect describe(blank_first) fails :blank_label(0)
  expect describe(both_first) fails :not_finite(0)

  thresholds = Thresholds { slight_below: -1.0 }
  expect describe(blank_first, Options { thresholds }) fails :bad_thresholds
}

test "a blank subject or verb is refused" {
  no_subject = Options { wording: Wording { subject: "" } }
  expect paragraph([], no_subject) fails :blank_wording(:subject)

  no_verbs = Options { wording: Wording { fell: " ", held_steady: "" } }
  expect paragraph(monthly([1.0, 3.5]), no_verbs) fails :blank_wording(:fell)
  expect paragraph(monthly([1.0, F64.nan()]), no_verbs) fails :not_finite(1)
  expect Problem.blank_wording(:held_steady).text() == "the wording's `held_steady` is blank"
}

test "the first blank word is named, even if no sentence would use it" {
  blank = each("", " \t\n", "\u{a0}\u{200b}")
  words = List<Text>.filled_by(5, _ => each("word", blank))
  wording = Wording {
    subject: words[0],
    rose: words[1],
    fell: words[2],
    held_steady: words[3],
    opening_subject: words[4],
  }

  options = Options { wording, max_sentences: 0 }
  match words.find(blank) {
    none => expect paragraph([], options) == ""
    some(0) => expect paragraph([], options) fails :blank_wording(:subject)
    some(1) => expect paragraph([], options) fails :blank_wording(:rose)
    some(2) => expect paragraph([], options) fails :blank_wording(:fell)
    some(3) => expect paragraph([], options) fails :blank_wording(:held_steady)
    some(_) => expect paragraph([], options) fails :blank_wording(:opening_subject)
  }
}

test "any other problem comes before a blank word" {
  options = Options { wording: Wording { subject: "" } }
  thresholds = Thresholds { slight_below: -1.0 }
  expect paragraph(monthly([1.0]), Options { ..options, thresholds }) fails :bad_thresholds
  expect paragraph(monthly([1.0, F64.infinity()]), options) fails :not_finite(1)
  expect describe([Point { label: "", value: 1.0 }], options) fails :blank_label(0)
}

test "thresholds that make no sense are refused" {
  thresholds = each(
    Thresholds { slight_below: -1.0 },
    Thresholds { slight_below: 21.0 },
    Thresholds { slight_below: F64.nan() },
    Thresholds { sharp_from: F64.infinity() },
  )

  expect paragraph(monthly([1.0]), Options { thresholds }) fails :bad_thresholds
}

test "more room only adds facts" (values: List<i8?>, room: u8) {
  points = monthly(values.map(value => value.map(whole => F64(whole))))
  limit = Int(room) % 8
  fewer = describe(points, Options { max_sentences: limit }).sentences
  more = describe(points, Options { max_sentences: limit + 1 }).sentences
  expect fewer.size == min(limit, more.size)
  expect fewer.all(kept => more.any(each => each.fact == kept.fact))
}

fn filled_in(word: Str) -> Text {
  if word.is_blank() { "word" } else { word }
}

test "any finite values can be described with any options" (values: List<F64?>, options: Options) {
  finite =
    values.map(value => if value is some(number) and number.is_finite() { value } else { none })
  thresholds = if options.thresholds.is_valid() { options.thresholds } else { Thresholds {} }
  drawn = options.wording
  words = Wording {
    ..drawn,
    subject: filled_in(drawn.subject),
    opening_subject: drawn.opening_subject.map(opening => filled_in(opening)),
    rose: filled_in(drawn.rose),
    fell: filled_in(drawn.fell),
    held_steady: filled_in(drawn.held_steady),
  }

  expect paragraph(monthly(finite), Options { ..options, thresholds, wording: words }).is_empty()
    == (options.max_sentences == 0)
}

// A sentence states each of its values once, so a figure that comes twice stands for two of them.
test "no sentence gives two values the same figure" (level: i8, offsets: List<i8?>, scale: u8) {
  step = 0.1.powi(scale % 8)
  points = monthly(offsets.map(offset => offset.map(steps => F64(level) + F64(steps) * step)))
  unit = Unit { suffix: "kg", places: each(0, 2) }
  for sentence in describe(points, Options { max_sentences: points.size + 3, unit }).sentences {
    weights = sentence.text.words().filter(word => word.contains("kg"))
    figures = weights.map(word => word.cut('k').0.to_float() else panic("a weight is a number"))
    expect figures.all(figure => figures.count(other => other == figure) == 1)
  }
}

test "the largest and smallest floats are described in full" {
  expect headline(monthly([F64.max_value(), 5e-324]))
    .contains("by more than 99.9%, from 179,769,313,")
  expect headline(monthly([-F64.max_value(), F64.max_value()]), Options { change_unit: Unit {} })
    .contains("rose by 359,538,626,972,463,140,000,")
}
