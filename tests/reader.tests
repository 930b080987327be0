// A suspicious reader, who checks the words of each sentence against the data. It works in whole
// tenths, and uses only a sentence's text and positions, so it shares no logic with the package.
import narrate { Options, Point, Sentence }
import random

// A point's label is its position, as in "#3".
fn audit(tenths: [Int?]) {
  points = List.filled_by(tenths.size, at => Point {
    label: "#{at}",
    value: tenths[at].map(value => F64(value) / 10.0),
  })

  sentences = narrate.describe(points, Options { max_sentences: tenths.size + 3 }).sentences
  for sentence in sentences { audit_sentence(sentence, tenths) }

  // With room for everything, every step and every gap is told, and so are the extremes.
  for at in 0..tenths.size {
    if tenths[at] is none { expect sentences.any(each => each.positions.has(at)) }
    if at > 0 and tenths[at] is not none and tenths[at - 1] is not none {
      expect sentences.count(each => tells_step_to(each, at)) == 1
    }
  }

  varies = Set.of(tenths.filter_map(value => value)).size > 1
  expect sentences.any(each => each.text.contains("highest")) == varies
}

fn tells_step_to(sentence: Sentence, at: Size) -> Bool {
  is_stretch = sentence.text.contains(" from ") and not sentence.text.starts_with("Overall")
  is_stretch and sentence.positions[1..].has(at)
}

fn audit_sentence(sentence: Sentence, tenths: [Int?]) {
  text = sentence.text
  cited = sentence.positions.map(at => Int(at))
  expect labels_in(text).all(at => cited.has(at))
  if text.contains("missing") or text.contains("no data") {
    expect cited == positions_of(tenths, value => value is none)
    expect text.contains("no data") == (cited.size == tenths.size)
  } else if text.contains("only recorded") {
    expect cited == positions_of(tenths, value => value is not none)
    expect cited.all(at => tenths[at] == number_after(text, " at "))
  } else if text.contains("highest") {
    audit_extremes(text, cited, tenths)
  } else {
    audit_trend(text, cited, tenths)
  }
}

fn audit_extremes(text: Str, cited: [Int], tenths: [Int?]) {
  recorded = tenths.filter_map(value => value)
  expect text.starts_with("Among the recorded values") == (recorded.size < tenths.size)
  expect cited == positions_of(tenths, value => value == recorded.max() or value == recorded.min())
  audit_extreme(text.cut_text("lowest").0, recorded.max(), tenths)
  audit_extreme(after(text, "lowest"), recorded.min(), tenths)
}

fn audit_extreme(clause: Str, extreme: Int?, tenths: [Int?]) {
  holders = positions_of(tenths, value => value == extreme)
  expect extreme == number_after(clause, " at ")
  expect clause.contains("tied") == (holders.size > 1)
  expect labels_in(clause) == holders.first_items(3)
  expect clause.contains(" {holders.size - 3} other") == (holders.size > 3)
}

fn audit_trend(text: Str, cited: [Int], tenths: [Int?]) {
  [start, end] = labels_in(text) else panic("a trend names its two ends")
  expect start < end and cited == List.filled_by(end - start + 1, offset => start + offset)
  values = cited.filter_map(at => tenths[at])
  expect values.size == cited.size
  from = values[0]
  to = values[end - start]
  if from == to {
    expect number_after(text, " at ") == from
    expect text.contains(if values.all(value => value == from) { "held steady" } else { "varied" })
    return
  }

  expect number_after(text, " from ") == from and number_after(text, " to ") == to
  audit_change(text, from, to)
  if text.starts_with("Overall") { return }
  expect values.all(value => min(from, to) <= value <= max(from, to))
  steps = List.filled_by(end - start, at => values[at + 1] - values[at])
  expect text.contains("not at every step") == steps.any(step => step.sign() != (to - from).sign())
}

fn audit_change(text: Str, from: Int, to: Int) {
  var is_multiple = false
  for (word, halves) in [("halved", 1), ("doubled", 4), ("tripled", 6), ("quadrupled", 8)] {
    expect text.contains(word) == (from > 0 and to * 2 == from * halves)
    if text.contains(word) { is_multiple = true }
  }

  if is_multiple { return }
  amount = (to - from).abs()
  expect text.contains(if to > from { "rose" } else { "fell" })
  expect text.contains("slightly") == (from > 0 and amount * 100 < from * 5)
  expect text.contains("sharply") == (from > 0 and amount * 100 >= from * 20)
  expect text.contains("%") == (from > 0)
  if from > 0 { audit_percent(text, from, amount) }
}

// Each side is a number of tenths of a percent, multiplied by the base.
fn audit_percent(text: Str, base: Int, amount: Int) {
  actual = amount * 1000
  if text.contains("less than") {
    expect actual < number_after(text, "than ") * base
  } else if text.contains("more than") {
    expect number_after(text, "than ") * base < actual < 1000 * base
  } else if text.contains("about") {
    expect 0 < (actual - number_after(text, "about ") * base).abs() * 2 <= base
  } else {
    expect actual == number_after(text, " by ") * base
  }
}

fn after(text: Str, marker: Str) -> Text { text.cut_text(marker).1 else panic("a word is absent") }

// In tenths.
fn number_after(text: Str, marker: Str) -> Int {
  figure = after(text, marker).cut(' ').0.replace(",", "").replace("%", "")
  (Tenths.read(figure.trim_suffix(".")) else panic("a number is absent")).units
}

type Tenths = Decimal(1)

fn labels_in(text: Str) -> List<Int> {
  text.words().filter_map(word => (try word.strip_prefix("#")).trim_chars(ascii_set(",.")).to_int())
}

fn positions_of(tenths: [Int?], matches: fn(Int?) -> Bool) -> List<Int> {
  List.filled_by(tenths.size, at => Int(at)).filter(at => matches(tenths[at]))
}

test "every sentence is true of every short series of awkward values" {
  choices: List<Int?> = [none, -2, 0, 1, 3, 20, 39, 40]
  for size in 0..=4 {
    for code in 0..choices.size.pow(size) {
      audit(List.filled_by(size, at => choices[code / choices.size.pow(at) % choices.size]))
    }
  }
}

test "every sentence is true of a generated series" (values: List<i16?>) {
  audit(values.map(value => value.map(tenths => Int(tenths))))
}

test "every sentence is true of a long, wandering series" (seed: u64, start: u8) {
  var rng = random.new(seed), level = Int(start), tenths = List<Int?>()
  for _ in 0..80 {
    level += rng.below(9) - 4
    tenths.push(if rng.below(60) == 0 { none } else { level })
  }

  audit(tenths)
}
