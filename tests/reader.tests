// A suspicious reader, who checks the words of each sentence against the data and the options. It
// works in whole tenths, and uses only a sentence's text and positions, so it shares no logic with
// the package.
import narrate { Options, Point, Sentence, Thresholds, Unit, Wording }
import random
import ../src/samples { every_series }

// A point's label is its position, as in "#3".
data Reader {
  tenths: [Int?],
  options: Options,
  // Whether whole numbers would mislead, anywhere in the paragraph that's being read.
  needs_tenths: Bool,
}

// Reads the paragraph that the options ask for, and then one that has room for everything.
fn audit(tenths: [Int?], options: Options = Options {}) {
  _ = audited_sentences(tenths, options)
  roomy = Options { ..options, max_sentences: tenths.size + 3 }
  sentences = audited_sentences(tenths, roomy)

  // With room for everything, every step and every gap is told, and so are the extremes.
  for at in 0..tenths.size {
    if tenths[at] is none { expect sentences.any(each => each.positions.has(at)) }
    if at > 0 and tenths[at] is not none and tenths[at - 1] is not none {
      expect sentences.count(each => is_stretch(each) and each.positions[1..].has(at)) == 1
    }
  }

  varies = Set.of(tenths.filter_map(value => value)).size > 1
  expect sentences.any(each => each.text.contains("highest")) == varies
}

fn is_stretch(sentence: Sentence) -> Bool {
  sentence.text.contains(" from ") and not sentence.text.starts_with("Overall")
}

fn audited_sentences(tenths: [Int?], options: Options) -> List<Sentence> {
  points = List.filled_by(tenths.size, at => Point {
    label: "#{at}",
    value: tenths[at].map(value => F64(value) / 10.0),
  })

  sentences = narrate.describe(points, options).sentences
  reader = Reader { tenths, options, needs_tenths: would_wholes_mislead(sentences, tenths) }
  for index, sentence in sentences {
    reader.audit_sentence(sentence)
    reader.audit_subject(sentence.text, is_first: index == 0)
    touches = sentences.get(index - 1) is some(previous)
      and is_stretch(previous)
      and is_stretch(sentence)
      and previous.positions.last() == sentence.positions.first()
    expect sentence.text.contains(" then ") == touches
  }

  sentences
}

// A sentence shows the value of each recorded point that it names.
fn would_wholes_mislead(sentences: [Sentence], tenths: [Int?]) -> Bool {
  var shown: List<Int> = [0]
  for sentence in sentences {
    values = labels_in(sentence.text).filter_map(at => tenths[at])
    if belie_a_multiple(values.map(nearest_whole), sentence.text) { return true }
    shown += values
  }

  Set.of(shown.map(nearest_whole)).size < Set.of(shown).size
}

fn belie_a_multiple(figures: [Int], text: Str) -> Bool {
  [smaller, larger] = figures.sorted() else return false
  [("halved", 2), ("doubled", 2), ("tripled", 3), ("quadrupled", 4)].any(((word, times)) => {
    text.contains(word) and (smaller == 0 or nearest_whole(larger * 100 / smaller) != times * 10)
  })
}

// A pronoun can't come before the subject that it stands for.
fn Reader.audit_subject(self, text: Str, is_first: Bool) {
  spaced = " {text.lower_ascii()}"
  expect spaced.contains(@options.wording.subject) == is_first
  if not is_first and not text.contains("missing") {
    expect spaced.contains(if @options.wording.is_plural { " they " } else { " it " })
  }
}

fn Reader.audit_sentence(self, sentence: Sentence) {
  text = sentence.text
  cited = sentence.positions.map(at => Int(at))
  expect labels_in(text).all(at => cited.has(at))
  if text.contains("missing") or text.contains("no data") {
    @audit_gaps(text, cited)
  } else if text.contains("only recorded") {
    @audit_constant(text, cited)
  } else if text.contains("highest") {
    @audit_extremes(text, cited)
  } else {
    @audit_trend(text, cited)
  }
}

fn Reader.audit_gaps(self, text: Str, cited: [Int]) {
  expect cited == @positions_of(value => value is none)
  expect text.contains("no data") == (cited.size == @tenths.size)
  if text.contains("no data") { return }

  starts = cited.filter(at => not cited.has(at - 1))
  ends = cited.filter(at => not cited.has(at + 1))
  names = List.filled_by(min(starts.size, @options.wording.max_labels), gap => {
    if starts[gap] == ends[gap] { "#{ends[gap]}" } else { "#{starts[gap]} to #{ends[gap]}" }
  })

  others = cited.count(at => at > ends[names.size - 1])
  expect text == "Data is missing for {listing(names, others)}."
}

fn Reader.audit_constant(self, text: Str, cited: [Int]) {
  expect cited == @positions_of(value => value is not none)
  expect text.ends_with("values.") == (cited.size > 1)
  for value in @tenths.filter_map(each => each) {
    expect text.contains(" stood at {@value(value)} {@when(cited)}, ")
  }
}

fn Reader.audit_extremes(self, text: Str, cited: [Int]) {
  recorded = @tenths.filter_map(value => value).sorted()
  (low, high) = (recorded[0], recorded[recorded.size - 1])
  was = if @options.wording.is_plural { "were" } else { "was" }
  expect text.starts_with("Among the recorded values") == (recorded.size < @tenths.size)
  expect cited == @positions_of(value => value == high or value == low)
  (highest, lowest) = (@extreme(high), @extreme(low))
  expect text.ends_with(" {was} highest {highest}, and lowest {lowest}.")
}

fn Reader.extreme(self, level: Int) -> Text {
  holders = @positions_of(value => value == level)
  tied = if holders.size > 1 { "tied " } else { "" }
  "{@when(holders)}, {tied}at {@value(level)}"
}

fn Reader.audit_trend(self, text: Str, cited: [Int]) {
  [start, end] = labels_in(text) else panic("a trend names its two ends")
  expect start < end and cited == List.filled_by(end - start + 1, offset => start + offset)
  values = cited.filter_map(at => @tenths[at])
  expect values.size == cited.size
  from = values[0]
  to = values[end - start]
  first = @value(from)
  last = @value(to)
  if from == to {
    expect text.ends_with(
      if values.all(value => value == from) {
        " {@options.wording.held_steady} at {first} from #{start} to #{end}."
      } else {
        " stood at {first} {@when([start])} and again {@when([end])}, but varied in between."
      }
    )
    return
  }

  expect text.contains(" from {first} {@when([start])} to {last} {@when([end])}")
  @audit_change(text.cut_text(" from ").0, from, to)
  if text.starts_with("Overall") { return }
  expect values.all(value => min(from, to) <= value <= max(from, to))
  steps = List.filled_by(end - start, at => values[at + 1] - values[at])
  expect text.contains("not at every step") == steps.any(step => step.sign() != (to - from).sign())
}

// The clause stops before the two values, whose unit may be "%".
fn Reader.audit_change(self, clause: Str, from: Int, to: Int) {
  has_ratio = from > 0 and @options.change_unit is none
  var is_multiple = false
  for (word, halves) in [("halved", 1), ("doubled", 4), ("tripled", 6), ("quadrupled", 8)] {
    expect clause.contains(word) == (has_ratio and to * 2 == from * halves)
    if clause.contains(word) { is_multiple = true }
  }

  if is_multiple { return }
  amount = (to - from).abs()
  expect clause.contains(@options.wording.rose) == (to > from)
  expect clause.contains(@options.wording.fell) == (to < from)
  @audit_adverb(clause, from, amount)
  expect clause.contains("%") == has_ratio
  if has_ratio {
    audit_percent(clause, from, amount)
  } else if @options.change_unit is some(unit) {
    size = quantity(amount, unit, needs_tenths: nearest_whole(amount) == 0)
    expect clause.trim_suffix(",").ends_with(" by {size}")
  } else {
    expect not clause.contains(" by ")
  }
}

fn Reader.audit_adverb(self, clause: Str, from: Int, amount: Int) {
  thresholds = @options.thresholds

  // The change is size / base, in tenths of whatever the thresholds measure.
  (size, base) = if thresholds.measure == :amount { (amount, 1) } else { (amount * 1000, from) }
  is_slight = base > 0 and size < in_tenths(thresholds.slight_below) * base
  is_sharp = base > 0 and size >= in_tenths(thresholds.sharp_from) * base
  expect clause.contains(@options.wording.slightly) == is_slight
  expect clause.contains(@options.wording.sharply) == is_sharp
}

// Each side is a number of tenths of a percent, multiplied by the base.
fn audit_percent(text: Str, base: Int, amount: Int) {
  actual = amount * 1000
  expect text.contains("less than 0.1%") == (actual * 2 < base)
  expect text.contains("more than 99.9%") == (1999 * base <= actual * 2 < 2000 * base)
  if text.contains("less than") {
    expect actual < number_after(text, "than ") * base
  } else if text.contains("more than") {
    expect number_after(text, "than ") * base < actual < 1000 * base
  } else if text.contains("about") {
    expect 0 < (actual - number_after(text, "about ") * base).abs() * 2 <= base
  } else {
    expect actual == number_after(text, " by ") * base
  }
}

fn Reader.value(self, tenths: Int) -> Text { quantity(tenths, @options.unit, @needs_tenths) }

// How a number of tenths should read. Only a unit with zero places has to round it.
fn quantity(tenths: Int, unit: Unit, needs_tenths: Bool) -> Text {
  places: Int = match unit.places {
    none => if tenths % 10 == 0 { 0 } else { 1 }
    some(0) if needs_tenths => 1
    some(asked) => asked
  }

  size = tenths.abs()
  figure = if places == 0 {
    nearest_whole(size).with_commas()
  } else {
    "{(size / 10).with_commas()}.{size % 10}{"0".repeat(places - 1)}"
  }

  about = if places == 0 and tenths % 10 != 0 { "about " } else { "" }
  suffix = if figure == "1" and unit.singular_suffix is some(one) { one } else { unit.suffix }
  "{about}{if tenths < 0 { "-" } else { "" }}{unit.prefix}{figure}{suffix}"
}

fn nearest_whole(tenths: Int) -> Int { (tenths + 5 * tenths.sign()) / 10 }

fn in_tenths(number: F64) -> Int { (number * 10.0).round().to_int() else panic("it's small") }

fn Reader.when(self, positions: [Int]) -> Text {
  names = positions.first_items(@options.wording.max_labels).map(at => "#{at}")
  "{@options.wording.preposition} {listing(names, positions.size - names.size)}"
}

fn listing(names: [Text], others: Int) -> Text {
  if others == 1 { return "{names.join(", ")} and 1 other point" }
  if others > 1 { return "{names.join(", ")} and {others} other points" }
  last = names.size - 1
  if last == 0 { names[0] } else { "{names[..last].join(", ")} and {names[last]}" }
}

// In tenths.
fn number_after(text: Str, marker: Str) -> Int {
  rest = text.cut_text(marker).1 else panic("a word is absent")
  (Tenths.read(rest.cut('%').0.replace(",", "")) else panic("a number is absent")).units
}

type Tenths = Decimal(1)

fn labels_in(text: Str) -> List<Int> {
  text.words().filter_map(word => (try word.strip_prefix("#")).trim_chars(ascii_set(",.")).to_int())
}

fn Reader.positions_of(self, matches: fn(Int?) -> Bool) -> List<Int> {
  List.filled_by(@tenths.size, at => Int(at)).filter(at => matches(@tenths[at]))
}

// None of these words is part of another, or of the sentences' own words.
const own_wording = Wording {
  subject: "sales",
  is_plural: true,
  rose: "climbed",
  fell: "dropped",
  held_steady: "stayed",
  slightly: "gently",
  sharply: "steeply",
  preposition: "on",
}

fn drawn_options(edit rng: random.Rng) -> Options {
  places: List<u8?> = [none, 0, 0, 1, 2]
  units: List<Unit> = [
    Unit { prefix: "$" },
    Unit { suffix: "%" },
    Unit { suffix: " visits", singular_suffix: " visit" },
  ]

  wording = if rng.below(2) == 0 { own_wording } else { Wording {} }
  degrees = Unit {
    suffix: " degrees",
    singular_suffix: " degree",
    places: places[rng.below(places.size)],
  }

  Options {
    max_sentences: rng.below(10),
    wording: Wording { ..wording, max_labels: 1 + rng.below(5) },
    thresholds: drawn_thresholds(edit rng),
    unit: Unit { ..units[rng.below(units.size)], places: places[rng.below(places.size)] },
    change_unit: if rng.below(3) == 0 { degrees } else { none },
  }
}

// They're round numbers, so that changes often land exactly on them.
fn drawn_thresholds(edit rng: random.Rng) -> Thresholds {
  low = F64(rng.below(8))
  high = low + F64(rng.below(15))
  if rng.below(2) == 0 {
    return Thresholds { slight_below: low * 5.0, sharp_from: high * 5.0 }
  }

  Thresholds { slight_below: low / 10.0, sharp_from: high / 10.0, measure: :amount }
}

test "every sentence is true of every short series of awkward values" {
  choices: List<Int?> = [none, -2, 0, 1, 3, 20, 39, 40]
  var rng = random.new(1)
  for size in 0..=4 {
    for tenths in every_series(choices, size) {
      audit(tenths)
      audit(tenths, drawn_options(edit rng))
    }
  }
}

test "every sentence is true of a generated series" (values: List<i16?>, seed: u64) {
  var rng = random.new(seed)
  tenths = values.map(value => value.map(each => Int(each)))
  audit(tenths)
  audit(tenths, drawn_options(edit rng))
}

test "every sentence is true of a long, wandering series" (seed: u64, start: u8) {
  var rng = random.new(seed), level = Int(start), tenths = List<Int?>()
  for _ in 0..80 {
    level += rng.below(9) - 4
    tenths.push(if rng.below(60) == 0 { none } else { level })
  }

  audit(tenths)
  audit(tenths, drawn_options(edit rng))
}

test "every sentence is true of a series that's full of ties and gaps" (seed: u64) {
  var rng = random.new(seed)
  choices: List<Int?> = [none, 10, 14, -5]
  variety = 2 + rng.below(3)
  tenths = List.filled_by(rng.below(25), _ => choices[rng.below(variety)])
  audit(tenths, drawn_options(edit rng))
}

test "every sentence is true of a multiple that whole numbers may belie" {
  from = each(1..=60)
  audit([from, from * each(2..=4), from], Options { unit: Unit { places: 0 } })
}
