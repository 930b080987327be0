// The user's choice of words, and the grammar around them.

import unicode
import ./average { Average }
import ./series { Point }

pub type LabelCount = Int where it >= 1

pub data Wording {
  // As it's written in the middle of a sentence.
  subject: Text = "the value",
  // Used exactly as written where the subject begins a sentence. With none, `subject` is used, and
  // may be given a capital.
  opening_subject: Text? = none,
  is_plural: Bool = false,
  // Verbs in the past tense.
  rose: Text = "rose",
  fell: Text = "fell",
  held_steady: Text = "held steady",
  // Either adverb may be blank, to leave it out.
  slightly: Text = "slightly",
  sharply: Text = "sharply",
  // Goes before a label, as in "in May", "on Monday" or "at noon". For "today", leave it blank.
  preposition: Text = "in",
  // Goes before a period's name, and may be blank too.
  period_preposition: Text = "in",
  // How many ties, gaps or periods a sentence names before it counts the rest.
  max_labels: LabelCount = 3,
}

// The fields of a Wording that can't be blank.
pub type WordingField = subject | rose | fell | held_steady | opening_subject

pub fn first_blank(words: Wording) -> WordingField? {
  if words.subject.is_blank() { return :subject }
  if words.rose.is_blank() { return :rose }
  if words.fell.is_blank() { return :fell }
  if words.held_steady.is_blank() { return :held_steady }
  if words.opening_subject is some(opening) and opening.is_blank() { return :opening_subject }
  none
}

// Names the positions, as in "May, July and 2 other points".
pub fn list_points(positions: [Size], points: [Point], most: LabelCount) -> Text {
  named = positions.first_items(most)
  list_with_others(
    named.map(position => points[position].label),
    positions.size - named.size,
    "point",
  )
}

// Names each average by its period, as in "May, July and 2 other periods".
pub fn list_averages(averages: [Average], most: LabelCount) -> Text {
  named = averages.first_items(most)
  list_with_others(named.map(mean => mean.period), averages.size - named.size, "period")
}

// Neighbors are named together, as in "May and July to October".
pub fn list_runs<V>(
  positions: [Size],
  points: [Point<V>],
  most: LabelCount,
  noun: Str = "point",
) -> Text {
  var names = List<Text>(), next: Size = 0
  while next < positions.size and names.size < most {
    first = positions[next]
    next += 1
    while next < positions.size and positions[next] == positions[next - 1] + 1 { next += 1 }
    last = positions[next - 1]
    label = points[first].label
    names.push(if first == last { label } else { "{label} to {points[last].label}" })
  }

  list_with_others(names, positions.size - next, noun)
}

fn list_with_others(take names: List<Text>, others: Int, noun: Str) -> Text {
  if others > 0 {
    names.push(others.with_noun("other {noun}", "other {noun}s"))
  }

  last = names.pop() else panic("a list names at least one point")
  if names.is_empty() { last } else { "{names.join(", ")} and {last}" }
}

pub fn with_preposition(preposition: Str, names: Str) -> Text {
  if preposition.is_blank() { names } else { "{preposition} {names}" }
}

// A first word that has a capital already, such as "pH" or "iPhone", is left as it's spelled.
pub fn capitalized(phrase: Str) -> Text {
  (first_word, _) = phrase.cut(' ')
  if first_word.chars.any(letter => unicode.is_upper(letter)) { return phrase }
  initial = phrase.chars.first() else return phrase
  "{unicode.title_char(initial)}{phrase[initial.utf8_size()..]}"
}

// An abbreviation's full stop serves for the sentence too.
pub fn with_full_stop(clause: Str) -> Text {
  if clause.ends_with(".") { clause } else { "{clause}." }
}

pub spec fn has_subject_and_verbs(words: Wording) -> Bool {
  not (words.subject.is_blank()
    or (words.opening_subject is some(opening) and opening.is_blank())
    or words.rose.is_blank()
    or words.fell.is_blank()
    or words.held_steady.is_blank())
}
