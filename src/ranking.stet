// Decides which facts matter most, and the order in which the chosen ones are told.

import ./change { Direction, amount_of, direction_of }
import ./exact { Exact }
import ./facts { Fact, Trend }
import ./periods { Period }
import ./quantity { Quantity }
import ./series { Point }
import ./stretches { Stretch }

// From the most important to the least.
type Tier = headline | extremes | caveat | partial_summary | leading_stretch | detail | repetition

// The box that a chart of the series would fill, or a chart of its averages if they're in use.
data Frame {
  width: Int,
  height: Exact,
  // What a change from the first value to the last would span. It's none if missing data rules that
  // change out, or if there aren't two values.
  overall_span: Stretch?,
  // The way from the first value to the last, if they're at least half of the height apart.
  drift: Direction?,
  charts_averages: Bool = false,
  // Whether a period with no average holds a recorded value.
  omits_values: Bool = false,
}

// Within a tier, the heavier fact wins, and then the one that starts later.
data Standing { tier: Tier, weight: Exact = Exact.whole(0), start: Size = 0 }

// Sorts the facts of a series, best first.
pub fn rank(found: [Fact], points: [Point], averaged: [Period]) -> List<Fact> {
  claim result.size == found.size
  claim every fact in result {
    any given in found { identical(fact, given) }
  }

  claim is_permutation(result, found)
  claim if facts.has_no_repeats(found) { facts.has_no_repeats(result) }
  claim every later in 0..result.size {
    every earlier in 0..later {
      not (result[later] is :missing(_) and is_partial(result[earlier], points, averaged))
    }
  }

  frame = Frame.around(points, averaged)
  var standings = found.map(fact => standing_of(fact, frame))

  // With no overall change to tell, the stretches alone might all point the wrong way.
  if frame.overall_span is none
      and frame.drift is some(way)
      and best_going(way, found, standings) is some(best) {
    standings[best].tier = :leading_stretch
  }

  prove every index, fact in found {
    if is_partial(fact, points, averaged) { standings[index].tier is :leading_stretch | :detail }
  }

  order_of(standings).map(index => found[index])
}

// The index of the best stretch that goes that way.
fn best_going(way: Direction, found: [Fact], standings: [Standing]) -> Size? {
  claim if result is some(best) {
    best < found.size and direction_of_stretch(found[best]) == way
  }

  var best: Size? = none
  for index, fact in found {
    if direction_of_stretch(fact) != way { continue }
    if best is not some(other) or standings[index].outweighs(standings[other]) { best = index }
  }

  best
}

fn direction_of_stretch(fact: Fact) -> Direction? {
  match fact {
    :stretch(trend) => trend.change.direction
    :stretch_of_averages(trend) => trend.change.direction
    else => none
  }
}

// Returns the indexes of the standings, best first.
fn order_of(standings: [Standing]) -> List<Int> {
  claim is_permutation(result, range_list(0, standings.size))
  claim every index in result { 0 <= index < standings.size }
  claim result.sorted((a, b) => Int(standings[a].tier) < Int(standings[b].tier))

  var order = List.filled_by(standings.size, index => Int(index))
  order.sort_with((a, b) => standings[a].outweighs(standings[b]))

  // This sort is stable. It's separate so that the proof of the tiers' order needn't show that
  // every two weights, which may be of any size, can be compared.
  order.sort_by_int(index => Int(standings[index].tier))
  order
}

// Takes the best of the ranked facts, and puts them in the order that they're read.
pub fn fit(ranked: [Fact], room: Size) -> List<Fact> {
  claim result.size == min(room, ranked.size)
  claim every fact in result {
    any given in ranked { identical(fact, given) }
  }

  claim is_permutation(result, ranked[..min(room, ranked.size)])
  claim if facts.has_no_repeats(ranked) { facts.has_no_repeats(result) }

  ranked.first_items(room).sorted_by(reading_order)
}

fn reading_order(fact: Fact) -> (Int, Int) {
  match fact {
    :overall(_) | :overall_of_averages(_) | :constant(_) | :equal_averages(_) | :no_data(_) =>
      (0, 0)
    :stretch(trend) => (1, trend.stretch.start)
    :stretch_of_averages(trend) => (1, trend.stretch.start)
    :extremes(_) => (2, 0)
    :missing(_) => (3, 0)
  }
}

fn standing_of(fact: Fact, frame: Frame) -> Standing {
  claim if fact is :missing(_) { result.tier == :caveat }
  claim if fact is :stretch_of_averages(trend) and result.tier != :detail {
    frame.overall_span is some(span) and trend.stretch.steps() == span.steps()
  }

  claim if fact is :stretch(trend) and result.tier != :detail {
    frame.overall_span is some(span) and trend.stretch.steps() == span.steps()
  }

  match fact {
    :overall(trend) | :stretch(trend) => standing_of_trend(trend, frame)
    :overall_of_averages(trend) | :stretch_of_averages(trend) => standing_of_trend(trend, frame)
    :extremes(_) => {
      // The trend over the whole series names its two ends already, unless it names averages.
      is_told = not frame.charts_averages
        and frame.overall_span is some(span)
        and fact.positions() == [span.start, span.end]
      Standing { tier: if is_told { :repetition } else { :extremes } }
    }
    :equal_averages(_) => Standing {
      tier: if frame.omits_values { :partial_summary } else { :headline },
    }
    :constant(_) | :no_data(_) => Standing { tier: :headline }
    :missing(_) => Standing { tier: :caveat }
  }
}

fn standing_of_trend<V: Quantity>(trend: Trend<V>, frame: Frame) -> Standing {
  width = trend.stretch.steps()
  height = amount_of(trend.change.from, trend.change.to)

  is_whole = frame.overall_span is some(span) and width == span.steps()
  is_headline = is_whole and frame.drift is not none

  // Its share of the frame's height plus its share of the width, over their common denominator.
  // If the frame has no height, that would be zero for every trend, so the width alone decides.
  weight = if frame.height.is_zero() {
    Exact.whole(width)
  } else {
    height.times_int(frame.width).plus(frame.height.times_int(width))
  }

  Standing {
    tier: if is_headline { :headline } else { :detail },
    weight,
    start: trend.stretch.start,
  }
}

fn Frame.around(points: [Point], averaged: [Period]) -> Frame {
  claim if result.overall_span is some(span) {
    if averaged.is_empty() {
      facts.is_recorded_span(span, points)
    } else {
      facts.is_recorded_span(span, averaged) and facts.spans_every_value(span, averaged, points)
    }
  }

  if averaged.is_empty() { return Frame.of(points, facts.recorded_span(points)) }
  Frame {
    ..Frame.of(averaged, facts.averaged_span(points, averaged)),
    charts_averages: true,
    omits_values: periods.averages_omit_values(averaged, points),
  }
}

fn Frame.of<V: Quantity>(charted: [Point<V>], overall_span: Stretch?) -> Frame {
  height = range_of(charted)
  Frame { width: charted.size - 1, height, overall_span, drift: drift_of(charted, height) }
}

fn range_of<V: Quantity>(points: [Point<V>]) -> Exact {
  series.bounds(points).map(((lowest, highest)) => amount_of(lowest, highest)) else Exact.whole(0)
}

// A series that soared and fell back isn't summed up by the small change between its ends.
fn drift_of<V: Quantity>(points: [Point<V>], range: Exact) -> Direction? {
  first = try (try points.first_where(point => point.value is not none)).value
  last = try (try points.last_where(point => point.value is not none)).value
  if amount_of(first, last).times_int(2).is_below(range) { return none }
  direction_of(first, last)
}

fn Standing.outweighs(self, other: Standing) -> Bool {
  by_weight = @weight.compare(other.weight)
  by_weight > 0 or (by_weight == 0 and @start > other.start)
}

// Whether it's a stretch that leaves out some of the recorded values.
pub spec fn is_partial(fact: Fact, points: [Point], averaged: [Period]) -> Bool {
  if averaged.is_empty() {
    fact is :stretch(trend)
      and series.has_no_gap(points, trend.stretch.start, trend.stretch.end)
      and not facts.is_recorded_span(trend.stretch, points)
  } else {
    fact is :stretch_of_averages(trend)
      and series.has_no_gap(averaged, trend.stretch.start, trend.stretch.end)
      and not facts.spans_every_value(trend.stretch, averaged, points)
  }
}
