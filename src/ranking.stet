// Decides which facts matter most, and the order in which the chosen ones are told.

import ./change { Direction, amount_of, direction_of }
import ./exact { Exact }
import ./facts { Fact, Trend }
import ./periods { Period, averages_omit_values }
import ./quantity { Quantity }
import ./series { Point }
import ./stretches { Stretch }

// From the most important to the least.
type Tier =
  // What sums up the series: a change from its first value to its last that covers at least half of
  // its range, a constant value, equal averages that omit no value, or that there's no data.
  | summary
  | extremes
  | missing_data
  // Equal averages, when a period with no average holds a recorded value.
  | averages_that_omit_values
  // The one that `find_leading_stretch` chooses.
  | leading_stretch
  // Any other stretch, or a smaller overall change.
  | other_changes
  // Extremes that are just the first and last values, which the change between those names already.
  | repeated_extremes

// The box that a chart of the series would fill, or a chart of its averages if they're in use.
data Frame {
  width: Int,
  height: Exact,
  // What a change from the first value to the last would span. It's none if missing data rules that
  // change out, or if there aren't two values.
  overall_span: Stretch?,
  // The way from the first value to the last, if they're at least half of the height apart.
  drift: Direction?,
  charts_averages: Bool = false,
  // Whether a period with no average holds a recorded value.
  omits_values: Bool = false,
}

// Within a tier, the fact with the greater share of the frame wins, and then the one that starts
// later. Only a change has either.
data Weight { share: Exact = Exact.whole(0), start: Size = 0 }

// Sorts the facts of a series, best first.
pub fn rank(found: [Fact], points: [Point], periods: [Period]) -> List<Fact> {
  claim is_permutation(result, found)
  claim if facts.has_no_repeats(found) { facts.has_no_repeats(result) }
  claim every later in 0..result.size {
    every earlier in 0..later {
      not (result[later] is :missing(_) and is_partial(result[earlier], points, periods))
    }
  }

  frame = Frame.around(points, periods)
  weights = found.map(fact => weight_of(fact, frame))
  leader = find_leading_stretch(found, weights, frame)
  tiers = List.filled_by(found.size, index => tier_of(found[index], frame, leads: leader == index))
  prove every index, fact in found {
    if is_partial(fact, points, periods) { tiers[index] is :leading_stretch | :other_changes }
  }

  order_of(tiers, weights).map(index => found[index])
}

// With no overall change to tell, the stretches alone might all point the wrong way. This then
// returns the index of the best one that goes the way of the series.
fn find_leading_stretch(found: [Fact], weights: [Weight], frame: Frame) -> Size? {
  claim if result is some(best) {
    best < found.size and frame.drift is some(way) and direction_of_stretch(found[best]) == way
  }

  if frame.overall_span is not none { return none }
  way = try frame.drift
  var best: Size? = none
  for index, fact in found {
    if direction_of_stretch(fact) != way { continue }
    if best is not some(other) or weights[index].outweighs(weights[other]) { best = index }
  }

  best
}

fn direction_of_stretch(fact: Fact) -> Direction? {
  match fact {
    :stretch(trend) => trend.change.direction
    :stretch_of_averages(trend) => trend.change.direction
    else => none
  }
}

// Returns the indexes of the facts that have these tiers and weights, best first.
fn order_of(tiers: [Tier], weights: [Weight]) -> List<Int> {
  claim is_permutation(result, range_list(0, tiers.size))
  claim every index in result { 0 <= index < tiers.size }
  claim result.sorted((a, b) => Int(tiers[a]) < Int(tiers[b]))

  var order = List.filled_by(tiers.size, index => Int(index))
  order.sort_with((a, b) => weights[a].outweighs(weights[b]))

  // This sort is stable. It's separate so that the proof of the tiers' order needn't show that
  // every two weights, which may be of any size, can be compared.
  order.sort_by_int(index => Int(tiers[index]))
  order
}

// Takes the best of the ranked facts, and puts them in the order that they're read.
pub fn fit(ranked: [Fact], room: Size) -> List<Fact> {
  claim is_permutation(result, ranked[..min(room, ranked.size)])
  claim if facts.has_no_repeats(ranked) { facts.has_no_repeats(result) }

  ranked.first_items(room).sorted_by(reading_order)
}

fn reading_order(fact: Fact) -> (Int, Int) {
  match fact {
    :overall(_) | :overall_of_averages(_) | :constant(_) | :equal_averages(_) | :no_data(_) =>
      (0, 0)
    :stretch(trend) => (1, trend.stretch.start)
    :stretch_of_averages(trend) => (1, trend.stretch.start)
    :extremes(_) => (2, 0)
    :missing(_) => (3, 0)
  }
}

fn tier_of(fact: Fact, frame: Frame, leads: Bool) -> Tier {
  claim if fact is :missing(_) { result == :missing_data }
  claim if fact is :stretch_of_averages(trend) {
    is_tier_of_stretch(result, trend.stretch, frame, leads)
  }

  claim if fact is :stretch(trend) { is_tier_of_stretch(result, trend.stretch, frame, leads) }

  match fact {
    :overall(trend) | :stretch(trend) => tier_of_change(trend.stretch, frame, leads)
    :overall_of_averages(trend) | :stretch_of_averages(trend) =>
      tier_of_change(trend.stretch, frame, leads)
    :extremes(_) => {
      is_repeated = not frame.charts_averages
        and frame.overall_span is some(span)
        and fact.positions() == [span.start, span.end]
      if is_repeated { :repeated_extremes } else { :extremes }
    }
    :equal_averages(_) => if frame.omits_values { :averages_that_omit_values } else { :summary }
    :constant(_) | :no_data(_) => :summary
    :missing(_) => :missing_data
  }
}

fn tier_of_change(stretch: Stretch, frame: Frame, leads: Bool) -> Tier {
  is_whole = frame.overall_span is some(span) and stretch.steps() == span.steps()
  if is_whole and frame.drift is not none { return :summary }
  if leads { :leading_stretch } else { :other_changes }
}

fn weight_of(fact: Fact, frame: Frame) -> Weight {
  match fact {
    :overall(trend) | :stretch(trend) => weight_of_trend(trend, frame)
    :overall_of_averages(trend) | :stretch_of_averages(trend) => weight_of_trend(trend, frame)
    :extremes(_) | :equal_averages(_) | :constant(_) | :no_data(_) | :missing(_) => Weight {}
  }
}

fn weight_of_trend<V: Quantity>(trend: Trend<V>, frame: Frame) -> Weight {
  width = trend.stretch.steps()
  height = amount_of(trend.change.from, trend.change.to)

  // Its share of the frame's height plus its share of the width, over their common denominator.
  // If the frame has no height, that would be zero for every trend, so the width alone decides.
  share = if frame.height.is_zero() {
    Exact.whole(width)
  } else {
    height.times_int(frame.width).plus(frame.height.times_int(width))
  }

  Weight { share, start: trend.stretch.start }
}

fn Frame.around(points: [Point], periods: [Period]) -> Frame {
  claim if result.overall_span is some(span) {
    if periods.is_empty() {
      facts.is_recorded_span(span, points)
    } else {
      facts.is_recorded_span(span, periods) and facts.spans_every_value(span, periods, points)
    }
  }

  if periods.is_empty() { return Frame.of(points, facts.recorded_span(points)) }
  Frame {
    ..Frame.of(periods, facts.span_of_averages(points, periods)),
    charts_averages: true,
    omits_values: averages_omit_values(periods, points),
  }
}

fn Frame.of<V: Quantity>(charted: [Point<V>], overall_span: Stretch?) -> Frame {
  height = range_of(charted)
  Frame { width: charted.size - 1, height, overall_span, drift: drift_of(charted, height) }
}

fn range_of<V: Quantity>(points: [Point<V>]) -> Exact {
  series.bounds(points).map(((lowest, highest)) => amount_of(lowest, highest)) else Exact.whole(0)
}

// A series that soared and fell back isn't summed up by the small change between its ends.
fn drift_of<V: Quantity>(points: [Point<V>], range: Exact) -> Direction? {
  first = try (try points.first_where(point => point.value is not none)).value
  last = try (try points.last_where(point => point.value is not none)).value
  if amount_of(first, last).times_int(2).is_below(range) { return none }
  direction_of(first, last)
}

fn Weight.outweighs(self, other: Weight) -> Bool {
  by_share = @share.compare(other.share)
  by_share > 0 or (by_share == 0 and @start > other.start)
}

// Whether it's a stretch that leaves out some of the recorded values.
pub spec fn is_partial(fact: Fact, points: [Point], periods: [Period]) -> Bool {
  if periods.is_empty() {
    fact is :stretch(trend)
      and series.has_no_gap(points, trend.stretch.start, trend.stretch.end)
      and not facts.is_recorded_span(trend.stretch, points)
  } else {
    fact is :stretch_of_averages(trend)
      and series.has_no_gap(periods, trend.stretch.start, trend.stretch.end)
      and not facts.spans_every_value(trend.stretch, periods, points)
  }
}

// A stretch only ranks above the other changes if it leads, or spans the whole series.
spec fn is_tier_of_stretch(tier: Tier, stretch: Stretch, frame: Frame, leads: Bool) -> Bool {
  tier == :other_changes
    or (tier == :leading_stretch and leads)
    or (frame.overall_span is some(span) and stretch.steps() == span.steps())
}
