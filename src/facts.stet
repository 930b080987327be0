// Finds what can be said of a series.

import ./change { Change, Thresholds }
import ./series { Extremes, Level, Point, value_at }
import ./stretches { Stretch }

pub type Fact =
  // From the first recorded value to the last, when several stretches and no gaps lie between them.
  | overall(Trend)
  | stretch(Trend)
  | extremes(Extremes)
  // All the recorded values are the same, and no one stretch says so.
  | constant(Level)
  // The positions that have no value, when some others do.
  | missing(List<Size>)
  // All the positions, when none has a value.
  | no_data(List<Size>)

pub data Trend { stretch: Stretch, change: Change }

// The positions that support a fact, in order.
pub fn Fact.positions(self) -> List<Size> {
  claim every points: List<Point> {
    if @is_true_of(points) { @is_supported_by(result, points) }
  }

  match self {
    :overall(trend) | :stretch(trend) => trend.stretch.positions()
    :extremes(extremes) => (extremes.highest.positions + extremes.lowest.positions).sorted()
    :constant(level) => level.positions
    :missing(positions) | :no_data(positions) => positions
  }
}

pub fn find(points: [Point], thresholds: Thresholds) -> List<Fact> {
  proved require series.all_finite(points)

  claim every fact in result { fact.is_true_of(points) }
  claim every fact in result { fact.is_judged_by(thresholds) }
  claim not result.is_empty() and has_no_repeats(result)
  claim leave_nothing_out(result, points)

  missing = series.missing_positions(points)
  extremes = series.extremes(points) else return [:no_data(missing)]
  parts = stretches.divide(points, thresholds)
  whole = recorded_span(points)

  var found = parts.map(part => Fact.stretch(trend_over(points, part, thresholds)))
  prove tell_every_step(found, points)
  if whole is some(span) and parts.size > 1 {
    prove parts[0].is_part_of(points) and parts[1].is_part_of(points)
    proof stretches.a_span_of_two_parts_is_broken(span, parts[0], points)
    found.push(:overall(trend_over(points, span, thresholds)))
  }

  if extremes.highest.value > extremes.lowest.value {
    found.push(:extremes(extremes))
  } else if whole is none {
    found.push(:constant(extremes.highest))
  }

  if not missing.is_empty() { found.push(:missing(missing)) }
  found
}

// From the first recorded value to the last, unless they're the same point or a gap parts them.
pub fn recorded_span(points: [Point]) -> Stretch? {
  claim if result is some(span) { is_recorded_span(span, points) and not span.is_unbroken }

  start = try points.find_where(point => point.value is not none)
  end = try points.find_last_where(point => point.value is not none)
  if start == end or points[start..end].any(point => point.value is none) { return none }
  Stretch { start, end, is_unbroken: false }
}

fn trend_over(points: [Point], stretch: Stretch, thresholds: Thresholds) -> Trend {
  proved require series.all_finite(points), series.has_no_gap(points, stretch.start, stretch.end)

  claim result.stretch == stretch and result.is_measured_on(points)
  claim result.is_judged_by(thresholds)

  from = value_at(points, stretch.start)
  to = value_at(points, stretch.end)
  Trend { stretch, change: Change.between(from, to, thresholds) }
}

pub spec fn Fact.is_true_of(self, points: [Point]) -> Bool {
  opaque

  match self {
    // It's never unbroken, so one that ends where it began has varied in between.
    :overall(trend) => trend.is_measured_on(points)
      and is_recorded_span(trend.stretch, points)
      and trend.stretch.is_true_of(points)
      and not trend.stretch.is_unbroken
    :stretch(trend) => trend.is_measured_on(points) and trend.stretch.is_part_of(points)
    :extremes(extremes) =>
      extremes.is_true_of(points) and extremes.highest.value > extremes.lowest.value
    :constant(level) => level.is_true_of(points)
      and every point in points { point.value is none or point.value == level.value }
    :missing(positions) => not positions.is_empty() and series.are_the_gaps(positions, points)
    :no_data(positions) => series.are_the_gaps(positions, points)
      and every point in points { point.value is none }
  }
}

pub spec fn is_recorded_span(span: Stretch, points: [Point]) -> Bool {
  series.has_no_gap(points, span.start, span.end) and every position, point in points {
    if point.value is not none { span.start <= position <= span.end }
  }
}

// It crosses no gap, and its change is between the values at its two ends.
spec fn Trend.is_measured_on(self, points: [Point]) -> Bool {
  series.has_no_gap(points, @stretch.start, @stretch.end)
    and identical(points[@stretch.start].value, some(@change.from))
    and identical(points[@stretch.end].value, some(@change.to))
    and @change.multiple_is_exact()
}

// It's slight or sharp just if these thresholds make it so.
pub spec fn Fact.is_judged_by(self, thresholds: Thresholds) -> Bool {
  match self {
    :overall(trend) | :stretch(trend) => trend.is_judged_by(thresholds)
    :extremes(_) | :constant(_) | :missing(_) | :no_data(_) => true
  }
}

spec fn Trend.is_judged_by(self, thresholds: Thresholds) -> Bool {
  change.is_earned(@change.strength, @change.from, @change.to, thresholds)
}

// The positions are those of all the points that the fact is about, each once and in order.
pub spec fn Fact.is_supported_by(self, positions: [Size], points: [Point]) -> Bool {
  series.is_ascending(positions)
    and (every position in positions {
      position < points.size and @is_about(position, points[position])
    })
    and every position, point in points {
      if @is_about(position, point) { positions.has(position) }
    }
}

spec fn Fact.is_about(self, position: Int, point: Point) -> Bool {
  match self {
    :overall(trend) | :stretch(trend) => trend.stretch.start <= position <= trend.stretch.end
    :extremes(both) => point.value == both.highest.value or point.value == both.lowest.value
    :constant(_) => point.value is not none
    :missing(_) | :no_data(_) => point.value is none
  }
}

pub spec fn has_no_repeats(told: [Fact]) -> Bool {
  every later in 0..told.size {
    every earlier in 0..later { not told[later].repeats(told[earlier]) }
  }
}

// There's only one fact of each kind, apart from stretches that share no step.
pub spec fn Fact.repeats(self, other: Fact) -> Bool {
  match self {
    :stretch(this) => other is :stretch(that)
      and this.stretch.start < that.stretch.end
      and that.stretch.start < this.stretch.end
    :overall(_) => other is :overall(_)
    :extremes(_) => other is :extremes(_)
    :constant(_) => other is :constant(_)
    :missing(_) => other is :missing(_)
    :no_data(_) => other is :no_data(_)
  }
}

// The facts tell of every step, of any missing data, and of the extremes if any values differ.
pub spec fn leave_nothing_out(told: [Fact], points: [Point]) -> Bool {
  tell_every_step(told, points) and tell_any_gaps(told, points) and tell_any_extremes(told, points)
}

spec fn tell_every_step(told: [Fact], points: [Point]) -> Bool {
  every position in 0..points.size {
    if stretches.has_step(points, position) {
      any fact in told {
        fact is :stretch(trend) and trend.stretch.start <= position < trend.stretch.end
      }
    }
  }
}

pub spec fn tell_any_gaps(told: [Fact], points: [Point]) -> Bool {
  (every point in points { point.value is not none })
    or any fact in told { fact is :missing(_) | :no_data(_) }
}

spec fn tell_any_extremes(told: [Fact], points: [Point]) -> Bool {
  varies = any first in points {
    any second in points {
      first.value is some(low) and second.value is some(high) and low < high
    }
  }

  not varies or any fact in told { fact is :extremes(_) }
}
