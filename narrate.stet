// Turns a series of numbers into a short paragraph about its rises, falls and extremes. Each
// sentence comes with the fact that it states, and the positions that support it.
//
//     points = [Point { label: "May", value: 20.0 }, Point { label: "June", value: 40.0 }]
//     headline = narrate.describe(points, Options { max_sentences: 1 }).text()

pub module

import ./src/average
import ./src/change
import ./src/facts
import ./src/periods { are_averages_in_use, are_the_periods, periods_in }
import ./src/ranking
import ./src/sentences { Writer }
import ./src/series
import ./src/stretches
import ./src/units
import ./src/wording

// What a caller passes.
pub type Point = series.Point<F64>
pub type Unit = units.Unit
pub type Wording = wording.Wording
pub type WordingField = wording.WordingField
pub type LabelCount = wording.LabelCount
pub type Thresholds = change.Thresholds
pub type Measure = change.Measure

// The data behind a sentence.
pub type Fact = facts.Fact
pub type Trend = facts.Trend<F64>
pub type Stretch = stretches.Stretch
pub type Change = change.Change<F64>
pub type Direction = change.Direction
pub type Strength = change.Strength
pub type Multiple = change.Multiple
pub type Percent = change.Percent
pub type Precision = change.Precision
pub type Extremes = series.Extremes
pub type Level = series.Level
pub type Average = average.Average
pub type AverageTrend = facts.Trend<Average>
pub type AverageChange = change.Change<Average>

pub data Options {
  max_sentences: Size = 4,
  wording: Wording = Wording {},
  thresholds: Thresholds = Thresholds {},
  unit: Unit = Unit {},
  // If this is given, changes are told as amounts of it, and never as percentages or multiples.
  // That suits temperatures, and rates that change by percentage points.
  change_unit: Unit? = none,
}

// The positions are indexes into the points that were described, in order.
pub data Sentence { text: Text, positions: List<Size>, fact: Fact }

pub data Description { sentences: List<Sentence> }

pub type Problem =
  | not_finite(Size)
  | blank_label(Size)
  | bad_thresholds
  | blank_wording(WordingField)
  | blank_period(Size)

Problem is Shown {
  fn text(self) -> Text {
    match self {
      :not_finite(at) => "the value at position {at} isn't finite (use none for missing data)"
      :blank_label(at) => "the label at position {at} is blank"
      :bad_thresholds => "the thresholds must be finite, with 0 <= slight_below <= sharp_from"
      :blank_wording(field) => "the wording's `{field.name}` is blank"
      :blank_period(at) => "the period at position {at} is blank or absent (name all or none)"
    }
  }
}

// Describes the points in the order that they're given.
pub fn describe(points: [Point], options: Options = Options {}) -> Description fails Problem {
  claim terminates
  claim succeeds == is_describable(points, options)
  claim if succeeds { result.sentences.size <= options.max_sentences }
  claim if succeeds and options.max_sentences > 0 { not result.sentences.is_empty() }
  claim if succeeds { facts.has_no_repeats(result.told_facts()) }

  // The periods that the next claims speak of are the right ones. Each names them by `returns`,
  // since with a plain call, a program that adds the package can't be released.
  claim if succeeds and periods_in(points) returns periods {
    if are_averages_in_use(points) { are_the_periods(periods, points) } else { periods.is_empty() }
  }

  claim if succeeds
      and periods_in(points) returns periods
      and result.sentences.size < options.max_sentences {
    facts.leave_nothing_out(result.told_facts(), points, periods)
  }

  // However short it is, a paragraph doesn't dwell on part of the series and keep quiet about a
  // gap.
  claim if succeeds
      and periods_in(points) returns periods
      and result.told_facts().any(fact => ranking.is_partial(fact, points, periods)) {
    facts.tell_any_gaps(result.told_facts(), points)
  }

  claim if succeeds and periods_in(points) returns periods {
    every sentence in result.sentences {
      sentence.fact.is_true_of(points, periods)
        and sentence.fact.is_judged_by(options.thresholds)
        and sentence.fact.is_supported_by(sentence.positions, points)
    }
  }

  check_input(points, options)
  periods = periods_in(points)
  ranked = ranking.rank(facts.find(points, periods, options.thresholds), points, periods)
  chosen = ranking.fit(ranked, options.max_sentences)

  prove facts.leave_nothing_out(ranked, points, periods)
  writer = Writer(chosen, points, periods, options.wording, options.unit, options.change_unit)
  var told = List<Sentence>()
  for index, fact in chosen {
    // Each sentence keeps its chosen fact, so what's known of those facts holds of the result.
    invariant every at, sentence in told { identical(sentence.fact, chosen[at]) }

    text = writer.sentence(fact, earlier: chosen[..index])
    told.push(Sentence { text, positions: fact.positions(), fact })
  }

  prove identical(told.map(sentence => sentence.fact), chosen)
  Description { sentences: told }
}

// The sentences as one paragraph of plain text.
pub fn Description.text(self) -> Text { @sentences.map(sentence => sentence.text).join(" ") }

fn check_input(points: [Point], options: Options) fails Problem {
  claim succeeds == is_describable(points, options)

  if not options.thresholds.is_valid() { fail :bad_thresholds }
  for position, point in points {
    if point.value is some(value) and not value.is_finite() { fail :not_finite(position) }

    // A sentence couldn't say which point it meant.
    if point.label.is_blank() { fail :blank_label(position) }
  }

  if wording.first_blank(options.wording) is some(field) { fail :blank_wording(field) }
  if periods.first_blank(points) is some(position) { fail :blank_period(position) }
}

pub spec fn is_describable(points: [Point], options: Options) -> Bool {
  0.0 <= options.thresholds.slight_below <= options.thresholds.sharp_from
    and options.thresholds.sharp_from.is_finite()
    and series.all_finite(points)
    and wording.has_subject_and_verbs(options.wording)
    and periods.are_all_named_or_none(points)
    and every point in points { not point.label.is_blank() }
}

pub spec fn Description.told_facts(self) -> [Fact] { @sentences.map(sentence => sentence.fact) }
