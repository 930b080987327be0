// Finds what can be said of a series.

import ./average { Average }
import ./change { Change, Thresholds }
import ./periods {
  Period, a_run_of_averages_has_no_gap, are_laid_over, averages_are_in_order, averages_omit_values,
}
import ./quantity { Quantity }
import ./series { Extremes, Level, Point, value_at }
import ./stretches { Stretch }

pub type Fact =
  // From the first recorded value to the last, when several stretches and no gaps lie between them.
  | overall(Trend)
  | stretch(Trend)
  | extremes(Extremes)
  // All the recorded values are the same, and no one stretch says so.
  | constant(Level)
  // The positions that have no value, when some others do.
  | missing(List<Size>)
  // All the positions, when none has a value.
  | no_data(List<Size>)
  // Where averages are in use, these take the place of `overall` and `stretch`. They're behind a
  // pointer, or every fact would be three times the size.
  | overall_of_averages(Frozen<Trend<Average>>)
  | stretch_of_averages(Frozen<Trend<Average>>)
  // All the averages, when they're the same and no one stretch says so.
  | equal_averages(List<Average>)

// Between averages, the stretch counts periods and not points.
pub data Trend<V: Quantity = F64> { stretch: Stretch, change: Change<V> }

// The positions that support a fact, in order.
pub fn Fact.positions(self) -> List<Size> {
  claim every points: List<Point> {
    every periods: List<Period> {
      if @is_true_of(points, periods) { @is_supported_by(result, points) }
    }
  }

  match self {
    :overall(trend) | :stretch(trend) => trend.stretch.positions()
    :extremes(extremes) => (extremes.highest.positions + extremes.lowest.positions).sorted()
    :constant(level) => level.positions
    :missing(positions) | :no_data(positions) => positions
    :overall_of_averages(trend) | :stretch_of_averages(trend) =>
      series.positions_between(trend.change.from.start, trend.change.to.end())
    :equal_averages(averages) => average.positions_in(averages)
  }
}

// `periods` is empty unless averages are in use.
pub fn find(points: [Point], periods: [Period], thresholds: Thresholds) -> List<Fact> {
  proved require series.all_finite(points), are_laid_over(periods, points)
  proved require periods.is_empty() or series.has_different_values(points)

  claim every fact in result { fact.is_true_of(points, periods) }
  claim every fact in result { fact.is_judged_by(thresholds) }
  claim not result.is_empty() and has_no_repeats(result)
  claim leave_nothing_out(result, points, periods)

  missing = series.missing_positions(points)
  extremes = series.extremes(points) else return [:no_data(missing)]
  var found = if periods.is_empty() {
    changes_of_values(points, thresholds)
  } else {
    changes_of_averages(points, periods, thresholds)
  }

  if extremes.highest.value > extremes.lowest.value {
    found.push(:extremes(extremes))
  } else if recorded_span(points) is none {
    found.push(:constant(extremes.highest))
  }

  if not missing.is_empty() { found.push(:missing(missing)) }
  found
}

fn changes_of_values(points: [Point], thresholds: Thresholds) -> List<Fact> {
  proved require series.all_finite(points)

  claim every fact in result {
    fact is :overall(_) | :stretch(_) and fact.is_judged_by(thresholds)
  }

  claim every fact in result { fact.is_true_of(points, []) }
  claim has_no_repeats(result) and tell_every_step(result, points)

  parts = stretches.divide(points, thresholds)
  var found = parts.map(part => Fact.stretch(trend_over(points, part, thresholds)))
  if recorded_span(points) is some(span) and parts.size > 1 {
    prove parts[0].is_part_of(points) and parts[1].is_part_of(points)
    proof stretches.a_span_of_two_parts_is_broken(span, parts[0], points)
    found.push(:overall(trend_over(points, span, thresholds)))
  }

  found
}

fn changes_of_averages(points: [Point], periods: [Period], thresholds: Thresholds) -> List<Fact> {
  proved require are_laid_over(periods, points)

  claim every fact in result {
    fact.is_true_of(points, periods) and fact.is_judged_by(thresholds)
  }

  claim every fact in result { fact.is_about_averages() }
  claim has_no_repeats(result) and tell_every_step_of_averages(result, periods)

  parts = stretches.divide(periods, thresholds)
  var found = parts.map(
    part => Fact.stretch_of_averages(trend_of_averages(points, periods, part, thresholds))
  )
  prove tell_every_step_of_averages(found, periods)
  if span_of_averages(points, periods) is some(span) and parts.size > 1 {
    prove parts[0].is_part_of(periods) and parts[1].is_part_of(periods)
    proof stretches.a_span_of_two_parts_is_broken(span, parts[0], periods)
    found.push(:overall_of_averages(trend_of_averages(points, periods, span, thresholds)))
  }

  if equal_averages(points, periods) is some(averages) { found.push(:equal_averages(averages)) }
  found
}

// All the averages, if they're equal and no one stretch covers them.
fn equal_averages(points: [Point], periods: [Period]) -> List<Average>? {
  proved require are_laid_over(periods, points)

  claim if result is some(averages) { are_all_and_equal(averages, periods, points) }

  if series.varies(periods) or recorded_span(periods) is not none { return none }
  averages = periods.filter_map(period => period.value)
  proof averages_are_in_order(periods, points)
  if averages.is_empty() { none } else { averages }
}

// From the first average to the last, unless that would pass over a recorded value in a period that
// has no average.
pub fn span_of_averages(points: [Point], periods: [Period]) -> Stretch? {
  claim if result is some(span) {
    is_recorded_span(span, periods)
      and not span.is_unbroken
      and spans_every_value(span, periods, points)
  }

  span = try recorded_span(periods)
  if averages_omit_values(periods, points) { none } else { span }
}

// From the first recorded value to the last, unless they're the same point or a gap parts them.
pub fn recorded_span<V: Quantity>(points: [Point<V>]) -> Stretch? {
  claim if result is some(span) { is_recorded_span(span, points) and not span.is_unbroken }

  start = try points.find_where(point => point.value is not none)
  end = try points.find_last_where(point => point.value is not none)
  if start == end or points[start..end].any(point => point.value is none) { return none }
  Stretch { start, end, is_unbroken: false }
}

fn trend_over<V: Quantity>(
  points: [Point<V>],
  stretch: Stretch,
  thresholds: Thresholds,
) -> Trend<V> {
  proved require series.all_finite(points), series.has_no_gap(points, stretch.start, stretch.end)

  claim result.stretch == stretch and result.is_measured_on(points)
  claim result.is_judged_by(thresholds)

  from = value_at(points, stretch.start)
  to = value_at(points, stretch.end)
  Trend { stretch, change: Change.between(from, to, thresholds) }
}

fn trend_of_averages(
  points: [Point],
  periods: [Period],
  stretch: Stretch,
  thresholds: Thresholds,
) -> Frozen<Trend<Average>> {
  proved require are_laid_over(periods, points)
  proved require series.has_no_gap(periods, stretch.start, stretch.end)

  claim result.stretch == stretch and result.is_measured_on(periods)
  claim result.is_judged_by(thresholds) and crosses_no_gap(result, points)

  proof a_run_of_averages_has_no_gap(periods, stretch.start, stretch.end, points)
  Frozen.of(trend_over(periods, stretch, thresholds))
}

pub spec fn Fact.is_about_averages(self) -> Bool {
  self is :overall_of_averages(_) | :stretch_of_averages(_) | :equal_averages(_)
}

pub spec fn Fact.is_true_of(self, points: [Point], periods: [Period]) -> Bool {
  opaque

  match self {
    :overall(trend) => periods.is_empty() and trend.is_overall_of(points)
    :stretch(trend) => periods.is_empty() and trend.is_part_of(points)
    :extremes(extremes) =>
      extremes.is_true_of(points) and extremes.highest.value > extremes.lowest.value
    :constant(level) => level.is_true_of(points)
      and every point in points { point.value is none or point.value == level.value }
    :missing(positions) => not positions.is_empty() and series.are_the_gaps(positions, points)
    :no_data(positions) => series.are_the_gaps(positions, points)
      and every point in points { point.value is none }
    :overall_of_averages(trend) => trend.is_overall_of(periods)
      and crosses_no_gap(trend, points)
      and spans_every_value(trend.stretch, periods, points)
    :stretch_of_averages(trend) => trend.is_part_of(periods) and crosses_no_gap(trend, points)
    :equal_averages(averages) => are_all_and_equal(averages, periods, points)
  }
}

spec fn are_all_and_equal(averages: [Average], periods: [Period], points: [Point]) -> Bool {
  not averages.is_empty()
    and identical(averages, periods.filter_map(period => period.value))
    and not series.has_different_values(periods)
    and average.are_in_order(averages)
    and every mean in averages { mean.start + mean.count <= points.size }
}

// It's never unbroken, so one that ends where it began has varied in between.
spec fn Trend.is_overall_of(self, points: [Point<V>]) -> Bool {
  @is_measured_on(points)
    and is_recorded_span(@stretch, points)
    and @stretch.is_true_of(points)
    and not @stretch.is_unbroken
}

spec fn Trend.is_part_of(self, points: [Point<V>]) -> Bool {
  @is_measured_on(points) and @stretch.is_part_of(points)
}

// No point is missing from the periods that it spans.
spec fn crosses_no_gap(trend: Trend<Average>, points: [Point]) -> Bool {
  series.has_no_gap(
    points,
    trend.change.from.start,
    trend.change.to.start + trend.change.to.count - 1,
  )
}

// Every recorded value is in one of the periods that it spans.
pub spec fn spans_every_value(span: Stretch, periods: [Period], points: [Point]) -> Bool {
  span.start < span.end < periods.size
    and periods[span.start].value is some(first)
    and periods[span.end].value is some(last)
    and every position, point in points {
      if point.value is not none { first.start <= position < last.start + last.count }
    }
}

pub spec fn is_recorded_span<V: Quantity>(span: Stretch, points: [Point<V>]) -> Bool {
  series.has_no_gap(points, span.start, span.end) and every position, point in points {
    if point.value is not none { span.start <= position <= span.end }
  }
}

// It crosses no gap, and its change is between the values at its two ends.
spec fn Trend.is_measured_on(self, points: [Point<V>]) -> Bool {
  series.has_no_gap(points, @stretch.start, @stretch.end)
    and identical(points[@stretch.start].value, some(@change.from))
    and identical(points[@stretch.end].value, some(@change.to))
    and @change.direction.leads(@change.from, @change.to)
    and @change.multiple_is_exact()
}

// It's slight or sharp just if these thresholds make it so.
pub spec fn Fact.is_judged_by(self, thresholds: Thresholds) -> Bool {
  match self {
    :overall(trend) | :stretch(trend) => trend.is_judged_by(thresholds)
    :overall_of_averages(trend) | :stretch_of_averages(trend) => trend.is_judged_by(thresholds)
    :extremes(_) | :constant(_) | :equal_averages(_) | :missing(_) | :no_data(_) => true
  }
}

spec fn Trend.is_judged_by(self, thresholds: Thresholds) -> Bool {
  change.is_earned(@change.strength, @change.from, @change.to, thresholds)
}

// The positions are those of all the points that the fact is about, each once and in order.
pub spec fn Fact.is_supported_by(self, positions: [Size], points: [Point]) -> Bool {
  series.is_ascending(positions)
    and (every position in positions {
      position < points.size and @is_about(position, points[position])
    })
    and every position, point in points {
      if @is_about(position, point) { positions.has(position) }
    }
}

spec fn Fact.is_about(self, position: Int, point: Point) -> Bool {
  match self {
    :overall(trend) | :stretch(trend) => trend.stretch.start <= position <= trend.stretch.end
    :extremes(both) => point.value == both.highest.value or point.value == both.lowest.value
    :constant(_) => point.value is not none
    :missing(_) | :no_data(_) => point.value is none
    :overall_of_averages(trend) | :stretch_of_averages(trend) =>
      trend.change.from.start <= position < trend.change.to.start + trend.change.to.count
    :equal_averages(averages) => average.have_position(averages, position)
  }
}

pub spec fn has_no_repeats(told: [Fact]) -> Bool {
  every later in 0..told.size {
    every earlier in 0..later { not told[later].repeats(told[earlier]) }
  }
}

// There's only one fact of each kind, apart from stretches that share no step.
pub spec fn Fact.repeats(self, other: Fact) -> Bool {
  match self {
    :stretch(this) => other is :stretch(that) and share_a_step(this.stretch, that.stretch)
    :stretch_of_averages(this) =>
      other is :stretch_of_averages(that) and share_a_step(this.stretch, that.stretch)
    :overall_of_averages(_) => other is :overall_of_averages(_)
    :overall(_) => other is :overall(_)
    :extremes(_) => other is :extremes(_)
    :constant(_) => other is :constant(_)
    :equal_averages(_) => other is :equal_averages(_)
    :missing(_) => other is :missing(_)
    :no_data(_) => other is :no_data(_)
  }
}

spec fn share_a_step(this: Stretch, that: Stretch) -> Bool {
  this.start < that.end and that.start < this.end
}

// The facts tell of every step, of any missing data, and of the extremes if any values differ.
pub spec fn leave_nothing_out(told: [Fact], points: [Point], periods: [Period]) -> Bool {
  (if periods.is_empty() { tell_every_step(told, points) })
    and tell_every_step_of_averages(told, periods)
    and tell_any_gaps(told, points)
    and tell_any_extremes(told, points)
}

spec fn tell_every_step_of_averages(told: [Fact], periods: [Period]) -> Bool {
  every index in 0..periods.size {
    if stretches.has_step(periods, index) {
      any fact in told {
        fact is :stretch_of_averages(trend) and trend.stretch.start <= index < trend.stretch.end
      }
    }
  }
}

spec fn tell_every_step(told: [Fact], points: [Point]) -> Bool {
  every position in 0..points.size {
    if stretches.has_step(points, position) {
      any fact in told {
        fact is :stretch(trend) and trend.stretch.start <= position < trend.stretch.end
      }
    }
  }
}

pub spec fn tell_any_gaps(told: [Fact], points: [Point]) -> Bool {
  (every point in points { point.value is not none })
    or any fact in told { fact is :missing(_) | :no_data(_) }
}

spec fn tell_any_extremes(told: [Fact], points: [Point]) -> Bool {
  not series.has_different_values(points) or any fact in told { fact is :extremes(_) }
}
