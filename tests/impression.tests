// Checks what the chosen sentences suggest together, whatever rule chose them.
import narrate { Direction, Options, Point }
import random

// The way that each rise, fall or steady spell in a description goes.
fn directions_told(points: [Point], room: Size) -> List<Direction> {
  narrate.describe(points, Options { max_sentences: room }).sentences.filter_map(sentence => {
    match sentence.fact {
      :overall(trend) | :stretch(trend) => some(trend.change.direction)
      :overall_of_averages(trend) | :stretch_of_averages(trend) => some(trend.change.direction)
      else => none
    }
  })
}

// The levels are the recorded values, or the averages if there are periods.
fn audit(points: [Point], levels: [Int]) {
  change = (levels.last() else return) - levels[0]
  sorted = levels.sorted()
  if change == 0 or change.abs() * 2 < sorted[sorted.size - 1] - sorted[0] { return }
  way: Direction = if change > 0 { :rise } else { :fall }
  if not directions_told(points, room: 99).has(way) { return }
  for room in 1..=6 {
    told = directions_told(points, room)
    expect told.is_empty() or told.has(way)
  }
}

// It drifts one way and jumps the other, so its longest stretches often go against its ends. A
// period's two points average its level, and any point may be missing.
test "a series that ends far from where it began never has only the other way told" (
  seed: u64,
  has_periods: Bool,
) {
  var rng = random.new(seed)
  for _ in 0..20 {
    var points = List<Point>(), levels = List<Int>(), level = rng.below(200) - 50
    sign = rng.below(2) * 2 - 1
    for index in 0..rng.below(20) {
      level += sign * if rng.below(4) == 0 { 20 + rng.below(30) } else { -rng.below(12) }
      around: List<Int> = if has_periods { [level - 1, level + 1] } else { [level] }
      values: List<F64?> = around.map(value => if rng.below(12) == 0 { none } else { F64(value) })
      period: Text? = if has_periods { "period {index}" } else { none }
      points.append(values.map(value => Point { label: "then", value, period }))
      if not values.has(none) { levels.push(level) }
    }

    audit(points, levels)
  }
}
