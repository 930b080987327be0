// Puts each fact into English. Nothing here decides what's true.

import ./change { Change, Multiple, Percent, amount_of }
import ./exact { Exact }
import ./facts { Fact, Trend }
import ./series { Extremes, Level, Point }
import ./units { Unit }
import ./wording { Wording, capitalized, list_points, list_runs, with_period }

pub data Writer {
  points: [Point],
  wording: Wording,
  unit: Unit,
  change_unit: Unit?,
  // What every value in the paragraph is rounded to, which may be more than the unit asks for.
  places: Size?,
}

// What a sentence calls the series, as its first words or after others.
data Subject { opening: Text, inner: Text }

// The places for a paragraph that tells these facts.
pub fn places_for(told: [Fact], unit: Unit, change_unit: Unit?) -> Size? {
  fewest = try unit.places
  var multiples = List<(Exact, Exact)>()
  for fact in told {
    if fact is :overall(trend) | :stretch(trend)
        and multiple_told(trend.change, change_unit) is not none {
      multiples.push((Exact.of(trend.change.from), Exact.of(trend.change.to)))
    }
  }

  units.places_for(told.flat_map(values_shown), [], multiples, fewest)
}

fn multiple_told(change: Change, change_unit: Unit?) -> Multiple? {
  if change_unit is none { change.multiple } else { none }
}

fn values_shown(fact: Fact) -> List<F64> {
  match fact {
    :overall(trend) | :stretch(trend) => [trend.change.from, trend.change.to]
    :extremes(extremes) => [extremes.highest.value, extremes.lowest.value]
    :constant(level) => [level.value]
    :missing(_) | :no_data(_) => []
  }
}

// `earlier` has the facts that the paragraph has told so far.
pub fn Writer.sentence(self, fact: Fact, earlier: [Fact]) -> Text {
  subject = if earlier.is_empty() { @named_subject() } else { @pronoun() }
  with_period(match fact {
    :overall(trend) => @overall(subject, trend)
    :stretch(trend) => {
      then = if continues(trend, earlier) { " then" } else { "" }
      @stretch("{subject.opening}{then}", trend)
    }
    :extremes(extremes) => @extremes(subject, extremes)
    :constant(level) => @constant(subject.opening, level)
    :missing(positions) =>
      "Data is missing for {list_runs(positions, @points, @wording.max_labels)}"
    :no_data(_) => "There is no data for {@wording.subject}"
  })
}

fn Writer.named_subject(self) -> Subject {
  opening = @wording.opening_subject else capitalized(@wording.subject)
  Subject { opening, inner: @wording.subject }
}

fn Writer.pronoun(self) -> Subject {
  if @wording.is_plural { return Subject { opening: "They", inner: "they" } }
  Subject { opening: "It", inner: "it" }
}

// "Then" would hide a gap, or a stretch that was left out, so it only joins stretches that touch.
fn continues(trend: Trend, earlier: [Fact]) -> Bool {
  earlier.last() is some(:stretch(previous)) and previous.stretch.end == trend.stretch.start
}

fn Writer.overall(self, subject: Subject, trend: Trend) -> Text {
  if trend.change.direction != :flat { return "Overall, {subject.inner} {@movement(trend)}" }
  ends = "{@when(trend.stretch.start)} and again {@when(trend.stretch.end)}"
  "{subject.opening} stood at {@value(trend.change.from)} {ends}, but varied in between"
}

fn Writer.stretch(self, subject: Str, trend: Trend) -> Text {
  if trend.change.direction == :flat {
    span = "from {@points[trend.stretch.start].label} to {@points[trend.stretch.end].label}"
    return "{subject} {@wording.held_steady} at {@value(trend.change.from)} {span}"
  }

  caveat = if trend.stretch.is_unbroken { "" } else { ", though not at every step" }
  "{subject} {@movement(trend)}{caveat}"
}

fn Writer.movement(self, trend: Trend) -> Text {
  (from, to) = (@value(trend.change.from), @value(trend.change.to))
  span = "from {from} {@when(trend.stretch.start)} to {to} {@when(trend.stretch.end)}"
  "{@verb_phrase(trend.change)} {span}"
}

// As in "doubled", "rose by 10%" or "fell sharply, by 30%,".
fn Writer.verb_phrase(self, change: Change) -> Text {
  if multiple_told(change, @change_unit) is some(multiple) { return multiple.name }
  verb = if change.direction == :rise { @wording.rose } else { @wording.fell }
  adverb: Text = match change.strength {
    some(:slight) => @wording.slightly
    some(:sharp) => @wording.sharply
    some(:moderate) | none => ""
  }

  match @size_of(change) {
    some(size) => if adverb.is_blank() { "{verb} by {size}" } else { "{verb} {adverb}, by {size}," }
    none => if adverb.is_blank() { verb } else { "{verb} {adverb}" }
  }
}

// With no percentage, the series' own unit isn't used in its place. If that's "%", then "rose by 5%
// from 0%" would read as a percentage of zero.
fn Writer.size_of(self, change: Change) -> Text? {
  if @change_unit is some(unit) {
    return units.write_amount(amount_of(change.from, change.to), unit)
  }

  percent_text(try change.percent)
}

fn percent_text(percent: Percent) -> Text {
  match percent.precision {
    :exactly => "{percent.figure}%"
    :about => "about {percent.figure}%"
    :less_than => "less than {percent.figure}%"
    :more_than => "more than {percent.figure}%"
  }
}

fn Writer.extremes(self, subject: Subject, extremes: Extremes) -> Text {
  // A missing value could have been higher or lower.
  has_gaps = @points.any(point => point.value is none)
  start = if has_gaps { "Among the recorded values, {subject.inner}" } else { subject.opening }
  was = if @wording.is_plural { "were" } else { "was" }
  (highest, lowest) = (@extreme(extremes.highest), @extreme(extremes.lowest))
  "{start} {was} highest {highest}, and lowest {lowest}"
}

fn Writer.extreme(self, level: Level) -> Text {
  at = if level.positions.size > 1 { "tied at" } else { "at" }
  "{@when_each(level.positions)}, {at} {@value(level.value)}"
}

fn Writer.constant(self, subject: Str, level: Level) -> Text {
  noun = if level.positions.size > 1 { "values" } else { "value" }
  "{subject} stood at {@value(level.value)} {@when_each(level.positions)}, the only recorded {noun}"
}

fn Writer.value(self, value: F64) -> Text { units.write(Exact.of(value), @places, @unit) }

fn Writer.when(self, position: Size) -> Text { @when_each([position]) }

fn Writer.when_each(self, positions: [Size]) -> Text {
  labels = list_points(positions, @points, @wording.max_labels)
  if @wording.preposition.is_blank() { labels } else { "{@wording.preposition} {labels}" }
}
