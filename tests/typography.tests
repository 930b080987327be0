// Checks the joins between the user's words and the package's, in every kind of sentence.
import narrate { Measure, Options, Point, Thresholds, Unit, Wording }
import ../src/samples { every_series }

// Describes every series of up to three points from a few values. Each gets a headline, so that any
// kind of sentence may come first, and then room for everything. With a `period`, each
// point is in a period of its own, whose name ends with that.
fn every_sentence(options: Options, label: Str, period: Text? = none) -> List<Text> {
  choices: List<F64?> = [none, 0.0, 1.0, 1.01, 2.0]
  var texts = List<Text>()
  for size in 0..=3 {
    for values in every_series(choices, size) {
      points = List.filled_by(size, at => Point {
        label,
        value: values[at],
        period: period.map(name => "part {at} of {name}"),
      })

      for room in [1, 9] {
        described = narrate.describe(points, Options { ..options, max_sentences: room })
        texts.append(described.sentences.map(sentence => sentence.text))
      }
    }
  }

  texts
}

test "each sentence ends in one full stop, whichever words are abbreviated" {
  options = Options {
    wording: Wording { subject: each("rain", "rain in the U.S.", "U.S. rain") },
    unit: Unit { suffix: each("", " ins."), singular_suffix: each(" inch", " in.") },
  }

  for text in every_sentence(options, label: each("noon", "5 p.m."), period: each(none, "Jan.")) {
    expect text.ends_with(".") and not text.contains("..")
  }
}

test "a word that's left out leaves no stray space" {
  wording = Wording {
    slightly: each("a little", "", " "),
    sharply: each("a lot", "", " "),
    preposition: each("as of", "", " "),
  }

  thresholds = Thresholds { slight_below: 0.5, sharp_from: 2.0, measure: each(Measure.all) }
  for text in every_sentence(Options { wording, thresholds }, label: "today") {
    expect text == text.words().list().join(" ")
    expect not text.contains(" ,") and not text.contains(" .")
  }
}

test "a period's preposition goes before its name alone, and leaves no space if it's blank" {
  usual = every_sentence(Options {}, label: "noon", period: "May")
  (preposition, written) = each(("during", " during part"), ("", " part"), (" ", " part"))
  options = Options { wording: Wording { period_preposition: preposition } }
  expect every_sentence(options, label: "noon", period: "May")
    == usual.map(text => text.replace(" in part", written))
}

test "an opening subject replaces a subject that begins a sentence, and nothing else" {
  wording = Wording { subject: "lead", is_plural: each(false, true) }
  opening = each("µg of lead", "Non-EU lead", " lead")
  period: Text? = each(none, "spring")
  usual = every_sentence(Options { wording }, label: "May", period)
  expected = usual.map(text => text.strip_prefix("Lead").map(rest => opening + rest) else text)
  options = Options { wording: Wording { ..wording, opening_subject: opening } }
  expect every_sentence(options, label: "May", period) == expected
}

test "the package's own first words aren't taken for a subject that's spelled like them" {
  wording = Wording { subject: "lead", opening_subject: "µg", is_plural: each(false, true) }
  subject = each("it", "they", "data", "there", "overall", "among")
  usual = every_sentence(Options { wording }, label: "May")
  expect every_sentence(Options { wording: Wording { ..wording, subject } }, label: "May")
    == usual.map(text => text.replace("lead", subject))
}

// Tells values or averages, and the amounts between them, in full and in each scale.
fn with_suffix(suffix: Str, has_periods: Bool) -> Text {
  values = [9e5, 3e6, -2e9, 4e12, 5.0, 7.0]
  points = List.filled_by(values.size, at => Point {
    label: "then",
    value: values[at],
    period: if has_periods { "part {at}" } else { none },
  })

  unit = Unit { suffix, shortens: true }
  narrate.describe(points, Options { max_sentences: 9, unit, change_unit: unit }).text()
}

// Puts the suffix in place of each "@". If it ends in a full stop, that also ends a sentence.
fn filled(text: Str, suffix: Str) -> Text {
  text.replace("@.", if suffix.ends_with(".") { "@" } else { "@." }).replace("@", suffix)
}

test "a rate or a spaced suffix joins every number alike, shortened or not" (rest: Text) {
  has_periods = each(false, true)
  joined = with_suffix(" @", has_periods).replace(" @", "@")
  suffix = each("/", " ", "\u{a0}") + rest
  expect with_suffix(suffix, has_periods) == filled(joined, suffix)
}

test "any other suffix touches a figure, and is a word apart from a scale" (rest: Text) {
  has_periods = each(false, true)
  parted = with_suffix(" @", has_periods).replace(" @", "@").replace("illion@", "illion @")
  suffix = each("k", "%", "°", "-", "\\") + rest
  expect with_suffix(suffix, has_periods) == filled(parted, suffix)
}
