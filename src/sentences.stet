// Puts each fact into English. Nothing here decides what's true.

import ./average { Average }
import ./change { Change, Direction, Percent, amount_of, multiple_told }
import ./facts { Fact, Trend }
import ./periods { Period }
import ./quantity { Quantity }
import ./rounding { Rounding }
import ./series { Extremes, Level, Point }
import ./stretches { Stretch }
import ./units { Unit }
import ./wording {
  Wording, capitalized, list_averages, list_points, list_runs, with_full_stop, with_preposition,
}

pub type Writer {
  points: [Point],
  periods: [Period],
  wording: read Wording,
  unit: read Unit,
  change_unit: Unit?,
  rounding: Rounding,
}

// What a sentence calls the series, as its first words or after others.
data Subject { opening: Text, inner: Text }

// A writer for the paragraph that tells these facts.
pub fn Writer.new(
  told: [Fact],
  points: [Point],
  periods: [Period],
  wording: Wording,
  unit: Unit,
  change_unit: Unit?,
) -> Writer {
  rounding = Rounding(told, points, periods, unit, change_unit)
  Writer { points, periods, wording, unit, change_unit, rounding }
}

// `earlier` has the facts that the paragraph has told so far.
pub fn Writer.sentence(self, fact: Fact, earlier: [Fact]) -> Text {
  subject = if earlier.is_empty() { @named_subject() } else { @pronoun() }
  with_full_stop(match fact {
    :overall(trend) => overall(subject, trend.change.direction, @predicate(trend))
    :overall_of_averages(trend) =>
      overall(subject, trend.change.direction, @predicate_of_averages(trend))
    :stretch(trend) => stretch(subject, trend.stretch, @predicate(trend), earlier)
    :stretch_of_averages(trend) =>
      stretch(subject, trend.stretch, @predicate_of_averages(trend), earlier)
    :extremes(extremes) => @extremes(subject, extremes)
    :constant(level) => @constant(subject.opening, level)
    :equal_averages(averages) => @equal_averages(subject.opening, averages)
    :missing(positions) => @missing(positions)
    :no_data(_) => "There is no data for {@wording.subject}"
  })
}

fn Writer.named_subject(self) -> Subject {
  opening = @wording.opening_subject else capitalized(@wording.subject)
  Subject { opening, inner: @wording.subject }
}

fn Writer.pronoun(self) -> Subject {
  if @wording.is_plural { return Subject { opening: "They", inner: "they" } }
  Subject { opening: "It", inner: "it" }
}

fn overall(subject: Subject, direction: Direction, predicate: Str) -> Text {
  start = if direction == :flat { subject.opening } else { "Overall, {subject.inner}" }
  "{start} {predicate}"
}

fn stretch(subject: Subject, part: Stretch, predicate: Str, earlier: [Fact]) -> Text {
  then = if continues(part, earlier) { " then" } else { "" }
  caveat = if part.is_unbroken { "" } else { ", though not at every step" }
  "{subject.opening}{then} {predicate}{caveat}"
}

// "Then" would hide a gap, or a stretch that was left out, so it only joins stretches that touch.
fn continues(part: Stretch, earlier: [Fact]) -> Bool {
  match earlier.last() {
    some(:stretch(previous)) => previous.stretch.end == part.start
    some(:stretch_of_averages(previous)) => previous.stretch.end == part.start
    else => false
  }
}

// What the series did from one end of a trend to the other.
fn Writer.predicate(self, trend: Trend) -> Text {
  (start, end) = (trend.stretch.start, trend.stretch.end)
  from = @value(trend.change.from)
  if trend.change.direction != :flat {
    to = @value(trend.change.to)
    "{@verb_phrase(trend.change)} from {from} {@when(start)} to {to} {@when(end)}"
  } else if trend.stretch.is_unbroken {
    "{@wording.held_steady} at {from} from {@points[start].label} to {@points[end].label}"
  } else {
    "stood at {from} {@when(start)} and again {@when(end)}, but varied in between"
  }
}

// Equal averages may hide variation, so they're never said to hold steady.
fn Writer.predicate_of_averages(self, trend: Trend<Average>) -> Text {
  (from, to) = (trend.change.from, trend.change.to)
  if trend.change.direction != :flat {
    span = "from an average of {@average(from)} to an average of {@average(to)}"
    "{@verb_phrase(trend.change)} {span}"
  } else if trend.stretch.is_unbroken {
    "averaged {@value(from)} in each period from {from.period} to {to.period}"
  } else {
    "averaged {@average(from)} and again {@during(to.period)}, but varied in between"
  }
}

// As in "doubled", "rose by 10%" or "fell sharply, by 30%,".
fn Writer.verb_phrase<V: Quantity>(self, change: Change<V>) -> Text {
  if multiple_told(change, @change_unit) is some(multiple) { return multiple.name }
  verb = if change.direction == :rise { @wording.rose } else { @wording.fell }
  adverb: Text = match change.strength {
    some(:slight) => @wording.slightly
    some(:sharp) => @wording.sharply
    some(:moderate) | none => ""
  }

  match @size_of(change) {
    some(size) => if adverb.is_blank() { "{verb} by {size}" } else { "{verb} {adverb}, by {size}," }
    none => if adverb.is_blank() { verb } else { "{verb} {adverb}" }
  }
}

// With no percentage, the series' own unit isn't used in its place. If that's "%", then "rose by 5%
// from 0%" would read as a percentage of zero.
fn Writer.size_of<V: Quantity>(self, change: Change<V>) -> Text? {
  if @change_unit is some(unit) {
    amount = amount_of(change.from, change.to)
    return units.write(amount, @rounding.amount_places(amount, unit), unit)
  }

  percent_text(try change.percent)
}

fn percent_text(percent: Percent) -> Text {
  match percent.precision {
    :exactly => "{percent.figure}%"
    :about => "about {percent.figure}%"
    :less_than => "less than {percent.figure}%"
    :more_than => "more than {percent.figure}%"
  }
}

fn Writer.extremes(self, subject: Subject, extremes: Extremes) -> Text {
  // A missing value could have been higher or lower.
  has_gaps = @points.any(point => point.value is none)
  start = if has_gaps { "Among the recorded values, {subject.inner}" } else { subject.opening }
  was = if @wording.is_plural { "were" } else { "was" }
  (highest, lowest) = (@extreme(extremes.highest), @extreme(extremes.lowest))
  "{start} {was} highest {highest}, and lowest {lowest}"
}

fn Writer.extreme(self, level: Level) -> Text {
  at = if level.positions.size > 1 { "tied at" } else { "at" }
  "{@when_each(level.positions)}, {at} {@value(level.value)}"
}

fn Writer.constant(self, subject: Str, level: Level) -> Text {
  noun = if level.positions.size > 1 { "values" } else { "value" }
  "{subject} stood at {@value(level.value)} {@when_each(level.positions)}, the only recorded {noun}"
}

fn Writer.equal_averages(self, subject: Str, averages: [Average]) -> Text {
  names = list_averages(averages, @wording.max_labels)
  "{subject} averaged {@value(averages[0])} {@during(names)}"
}

fn Writer.missing(self, positions: [Size]) -> Text {
  clause = "Data is missing for {list_runs(positions, @points, @wording.max_labels)}"
  if @periods.is_empty() { return clause }
  gaps = list_runs(series.missing_positions(@periods), @periods, @wording.max_labels, "period")
  "{clause}, so there is no average for {gaps}"
}

fn Writer.value(self, value: any Quantity) -> Text {
  units.write(value.exact(), @rounding.value_places, @unit)
}

// As in "20 in Jan".
fn Writer.average(self, mean: Average) -> Text { "{@value(mean)} {@during(mean.period)}" }

fn Writer.during(self, names: Str) -> Text { with_preposition(@wording.period_preposition, names) }

fn Writer.when(self, position: Size) -> Text { @when_each([position]) }

fn Writer.when_each(self, positions: [Size]) -> Text {
  with_preposition(@wording.preposition, list_points(positions, @points, @wording.max_labels))
}
