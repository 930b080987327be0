// A slow, plain model of which facts are chosen, written from "How it chooses" in README.md and the
// rule on setbacks in NOTES.md. It works in whole numbers, and shares no logic with the package.
import narrate { Measure, Options, Point, Sentence, Thresholds }
import random
import ../src/samples { every_series }

// In the order that they're read.
type Kind = overall | constant | no_data | stretch | extremes | missing

data Told { kind: Kind, positions: List<Int> }

// The ranks under "How it chooses", best first.
type Rank =
  | summary
  | extremes
  | missing_data
  | averages_that_omit_values
  | stretch_that_goes_the_way
  | other_changes
  | repeated_extremes

// Within a rank, the greater score wins, and then the later start. A rise's sign is 1, and a fall's
// is -1.
data Candidate { told: Told, rank: Rank, score: Int = 0, start: Int = 0, sign: Int = 0 }

data Model {
  values: List<Int?>,
  slight_below: Int,
  measure: Measure,
  // The positions in each period, if there are any. None has more than four, so an average is a
  // whole number of twelfths.
  periods: List<List<Int>> = [],
}

fn Model.value(self, at: Int) -> Int { @values[at] else panic("the value is recorded") }

fn Model.is_recorded(self, at: Int) -> Bool { at < @values.size and @values[at] is not none }

fn Model.candidates(self) -> List<Candidate> {
  all = span(0, @values.size - 1)
  recorded = all.filter(at => @is_recorded(at))
  missing = all.filter(at => not @is_recorded(at))
  if recorded.is_empty() { return [candidate(:no_data, all, rank: :summary)] }

  levels = recorded.map(at => @value(at)).sorted()
  (low, high) = (levels[0], levels[levels.size - 1])
  (first, last) = (recorded[0], recorded[recorded.size - 1])
  is_whole = recorded == span(first, last)
  parts = @stretches()

  var found = parts.map(((start, end)) => @trend(:stretch, start, end, high - low))
  if is_whole and parts.size > 1 { found.push(@trend(:overall, first, last, high - low)) }
  if not missing.is_empty() {
    found.push(candidate(:missing, missing, rank: :missing_data))
  }

  if low < high {
    holders = recorded.filter(at => @value(at) == low or @value(at) == high)
    is_repetition = is_whole and holders == [first, last]
    rank: Rank = if is_repetition { :repeated_extremes } else { :extremes }
    found.push(candidate(:extremes, holders, rank))
  } else if not is_whole or parts.is_empty() {
    found.push(candidate(:constant, recorded, rank: :summary))
  }

  if not is_whole { @favor_the_way_of_the_ends(edit found) }
  found
}

// This is for when missing data rules out an overall change.
fn Model.favor_the_way_of_the_ends(self, edit found: List<Candidate>) {
  levels = @values.filter_map(value => value)
  change = (levels.last() else return) - levels[0]
  if levels.any(high => levels.any(low => change.abs() * 2 < high - low)) { return }
  best = found
      .filter(each => each.told.kind == :stretch and each.sign == change.sign())
      .sorted_by(each => (each.score, each.start))
      .last()
    else return
  for edit each in found {
    if each == best { each.rank = :stretch_that_goes_the_way }
  }
}

// The changes are those of a second model, whose values are the averages. The extremes and the
// missing data are still those of the points.
fn Model.candidates_with_periods(self) -> List<Candidate> {
  of_points = @candidates()
  if @periods.is_empty() or not of_points.any(each => each.told.kind == :extremes) {
    return of_points
  }

  twelfths = Model {
    values: @periods.map(period => {
      if period.all(at => @is_recorded(at)) {
        some(period.sum(at => @value(at)) * 12 / period.size)
      } else {
        none
      }
    }),
    slight_below: @slight_below * if @measure == :amount { 12 } else { 1 },
    measure: @measure,
  }

  omits_values = @periods.any(period => 0 < period.count(at => @is_recorded(at)) < period.size)
  var found = List<Candidate>()
  for each in twelfths.candidates() {
    kind = each.told.kind
    if kind is :extremes | :missing | :no_data or (kind == :overall and omits_values) { continue }
    told = Told { kind, positions: each.told.positions.flat_map(index => @periods[index]) }
    rank: Rank = match kind {
      :constant if omits_values => :averages_that_omit_values
      :stretch if omits_values => :other_changes
      else => each.rank
    }

    found.push(Candidate { ..each, told, rank })
  }

  if omits_values { twelfths.favor_the_way_of_the_ends(edit found) }
  for each in of_points {
    if each.told.kind == :extremes { found.push(Candidate { ..each, rank: :extremes }) }
    if each.told.kind == :missing { found.push(each) }
  }

  found
}

fn Model.trend(self, kind: Kind, start: Int, end: Int, range: Int) -> Candidate {
  height = (@value(end) - @value(start)).abs()
  is_whole = end - start + 1 == @values.count(value => value is not none)
  Candidate {
    told: Told { kind, positions: span(start, end) },
    rank: if is_whole and height * 2 >= range { :summary } else { :other_changes },
    // This is height / range + steps / all steps, with the fractions cleared.
    score: height * (@values.size - 1) + (end - start) * max(range, 1),
    start,
    sign: (@value(end) - @value(start)).sign(),
  }
}

fn Model.stretches(self) -> List<(Int, Int)> {
  var found = List<(Int, Int)>(), end = 0
  for start in 0..@values.size {
    if start < end or not (@is_recorded(start) and @is_recorded(start + 1)) { continue }
    end = start + 1
    while @next_end(start, end) is some(later) { end = later }
    found.push((start, end))
  }

  found
}

// The next position that a stretch runs on to, or none if it's over.
fn Model.next_end(self, start: Int, end: Int) -> Int? {
  sign = (@value(end) - @value(start)).sign()
  if sign == 0 {
    return if @is_recorded(end + 1) and @value(end + 1) == @value(end) { end + 1 } else { none }
  }

  for at in end + 1..@values.size {
    value = try @values[at]
    if value * sign > @value(end) * sign { return at }
    is_brief = (at - end) * 2 <= end - start + 1 or (at - end) * 20 <= @values.size
    is_past_start = value * sign < @value(start) * sign
    if not is_brief or is_past_start or not @is_slight(@value(end), value) { return none }
  }

  none
}

// A pause counts as slight, whatever the thresholds are.
fn Model.is_slight(self, from: Int, to: Int) -> Bool {
  amount = (to - from).abs()
  amount == 0 or match @measure {
    :amount => amount < @slight_below
    :percent => from > 0 and amount * 100 < from * @slight_below
  }
}

fn candidate(kind: Kind, positions: [Int], rank: Rank) -> Candidate {
  Candidate { told: Told { kind, positions }, rank }
}

fn span(first: Int, last: Int) -> List<Int> {
  List.filled_by(last - first + 1, offset => first + offset)
}

fn told_by(sentence: Sentence) -> Told {
  kind: Kind = match sentence.fact {
    :overall(_) | :overall_of_averages(_) => :overall
    :constant(_) | :equal_averages(_) => :constant
    :no_data(_) => :no_data
    :stretch(_) | :stretch_of_averages(_) => :stretch
    :extremes(_) => :extremes
    :missing(_) => :missing
  }

  Told { kind, positions: sentence.positions.map(at => Int(at)) }
}

// Tries every limit, from no sentences to more than there are facts.
fn compare_with(model: Model) {
  var points =
    model.values.map(value => Point { label: "then", value: value.map(whole => F64(whole)) })
  for index, period in model.periods {
    for at in period {
      points[at].period = if index % 2 == 0 { "day" } else { "night" }
    }
  }

  thresholds = Thresholds {
    slight_below: F64(model.slight_below),
    sharp_from: 300.0,
    measure: model.measure,
  }

  candidates = model.candidates_with_periods()
  ranked = candidates.sorted_by(each => (Int(each.rank), -each.score, -each.start))
  for room in 0..=ranked.size + 1 {
    best = ranked.first_items(room).sorted_by(each => (Int(each.told.kind), each.start))
    described = narrate.describe(points, Options { max_sentences: room, thresholds })
    expect described.sentences.map(told_by) == best.map(each => each.told)
  }
}

test "the model's facts are chosen for every short series" {
  choices: List<Int?> = [none, 0, 2, 3, 4]
  for size in 0..=5 {
    for values in every_series(choices, size) {
      compare_with(Model { values, slight_below: 2, measure: :amount })
    }
  }
}

test "the model's facts are chosen for a wandering series" (seed: u64, measure: Measure) {
  var rng = random.new(seed), values = List<Int?>()
  var level = rng.below(60) - 10
  drift = rng.below(3) - 1
  for _ in 0..rng.below(70) {
    level += drift + rng.below(7) - 3
    values.push(if rng.below(50) == 0 { none } else { level })
  }

  compare_with(Model { values, slight_below: rng.below(12), measure })
}

test "the model's facts are chosen for every short series, in every set of periods" {
  choices: List<Int?> = [none, 0, 2, 4]
  size = each(1..=4)
  for values in every_series(choices, size) {
    // Each bit says whether a point starts a new period.
    for breaks in 0..1 << (size - 1) {
      var periods: List<List<Int>> = [[0]]
      for at in 1..size {
        if ((breaks >> (at - 1)) & 1) == 1 { periods.push([]) }
        periods[periods.size - 1].push(at)
      }

      compare_with(Model { values, slight_below: 2, measure: :amount, periods })
    }
  }
}

test "the model's facts are chosen where equal averages compete with steady spells" {
  values: List<Int?> = [0, 4, 2, each(none, 2, 9), none, 2, 2, each(none, 9), none]
  periods: List<List<Int>> = [[0, 1], [2], [3, 4], [5], [6], [7, 8]]
  compare_with(Model { values, slight_below: 2, measure: :amount, periods })
}

// Gaps are likelier at the two ends, where they don't rule out an overall change by themselves.
test "the model's facts are chosen for a noisy series in periods" (seed: u64, measure: Measure) {
  var rng = random.new(seed), values = List<Int?>(), periods = List<List<Int>>()
  var level = rng.below(60) - 10
  (drift, count) = (rng.below(3) - 1, rng.below(50))
  for index in 0..count {
    level += drift + rng.below(5) - 2
    periods.push(span(values.size, values.size + rng.below(4)))
    odds = if index == 0 or index == count - 1 { 4 } else { 150 }
    for _ in periods[index] {
      values.push(if rng.below(odds) == 0 { none } else { level + rng.below(5) - 2 })
    }
  }

  compare_with(Model { values, slight_below: rng.below(12), measure, periods })
}

// Its longest stretches often go against its two ends, and gaps are common.
test "the model's facts are chosen for a sawtooth with gaps" (seed: u64, has_periods: Bool) {
  var rng = random.new(seed)
  for _ in 0..10 {
    var values = List<Int?>(), periods = List<List<Int>>(), level = 0
    sign = rng.below(2) * 2 - 1
    for _ in 0..rng.below(16) {
      level += sign * if rng.below(4) == 0 { 2 + rng.below(4) } else { -rng.below(2) }
      period = span(values.size, values.size + if has_periods { rng.below(3) } else { 0 })
      if has_periods { periods.push(period) }
      for _ in period {
        values.push(if rng.below(12) == 0 { none } else { level + rng.below(2) })
      }
    }

    compare_with(Model { values, slight_below: 1, measure: :amount, periods })
  }
}
