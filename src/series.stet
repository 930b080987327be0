// A series of labeled values, and what can be read straight off it: its extremes and its gaps.

import ./quantity { Quantity }

pub data Point<V = F64> {
  label: Text,
  // None is missing data.
  value: V?,
  // Such as "March". Neighbors that name the same period are averaged together.
  period: Text? = none,
}

// A value, and every position that has it, in order.
pub data Level { value: F64, positions: List<Size> }

pub data Extremes { highest: Level, lowest: Level }

pub fn value_at<V>(points: [Point<V>], position: Size) -> read V {
  points[position].value else panic("only a recorded value is asked for")
}

pub fn missing_positions<V>(points: [Point<V>]) -> List<Size> {
  claim are_the_gaps(result, points)

  positions_where(points, point => point.value is none)
}

// From `start` up to `end`, which isn't included.
pub fn positions_between(start: Size, end: Int) -> List<Size> {
  claim is_ascending(result)
  claim every position in result { start <= position < end }
  claim every position in start..end { result.has(position) }

  List.filled_by(end - start, offset => Size(start + offset))
}

// Whether any two recorded values differ.
pub fn varies<V: Quantity>(points: [Point<V>]) -> Bool {
  claim if all_finite(points) { result == has_different_values(points) }

  bounds(points) is some((lowest, highest)) and lowest.is_below(highest)
}

// The lowest and the highest value, or none if no value was recorded.
pub fn bounds<V: Quantity>(points: [Point<V>]) -> (V, V)? {
  claim (result is none) == points.all(point => point.value is none)
  claim if result is some((low, high)) {
    (any each in points { identical(each.value, some(low)) })
      and (any each in points { identical(each.value, some(high)) })
  }

  claim if all_finite(points) and result is some((low, high)) { lie_between(points, low, high) }

  first = try points.first_where(point => point.value is not none)
  var highest = try first.value, lowest = highest
  for point in points {
    value = point.value else continue
    if highest.is_below(value) { highest = value }
    if value.is_below(lowest) { lowest = value }
  }

  (lowest, highest)
}

// Returns none if no value was recorded.
pub fn extremes(points: [Point]) -> Extremes? {
  claim (result is none) == points.all(point => point.value is none)
  claim if all_finite(points) and result is some(found) { found.is_true_of(points) }

  (lowest, highest) = try bounds(points)
  Extremes { highest: level_of(points, highest), lowest: level_of(points, lowest) }
}

fn level_of(points: [Point], value: F64) -> Level {
  Level { value, positions: positions_where(points, point => point.value == value) }
}

fn positions_where<V>(points: [Point<V>], matches: fn(Point<V>) -> Bool) -> List<Size> {
  claim is_ascending(result)
  claim every position in result { position < points.size and matches(points[position]) }
  claim every position, point in points {
    if matches(point) { result.has(position) }
  }

  var positions = List<Size>()
  for position, point in points {
    if matches(point) { positions.push(position) }
  }

  positions
}

pub spec fn all_finite<V: Quantity>(points: [Point<V>]) -> Bool {
  every point in points {
    if point.value is some(value) { value.is_finite() }
  }
}

pub spec fn has_different_values<V: Quantity>(points: [Point<V>]) -> Bool {
  any first in points {
    any second in points {
      first.value is some(low) and second.value is some(high) and low.is_less_than(high)
    }
  }
}

// Whether there's a value at both positions, and at each one between them.
pub spec fn has_no_gap<V: Quantity>(points: [Point<V>], start: Int, end: Int) -> Bool {
  0 <= start < end < points.size
    and every position in start..end + 1 { points[position].value is not none }
}

// No position is listed twice, which would read as a tie.
pub spec fn is_ascending(positions: [Size]) -> Bool {
  every later in 0..positions.size {
    every earlier in 0..later { positions[earlier] < positions[later] }
  }
}

pub spec fn are_the_gaps<V>(positions: [Size], points: [Point<V>]) -> Bool {
  is_ascending(positions)
    and (every position in positions { position < points.size and points[position].value is none })
    and every position, point in points {
      if point.value is none { positions.has(position) }
    }
}

// Some point has the value, and the positions are those of all the points that do.
pub spec fn Level.is_true_of(self, points: [Point]) -> Bool {
  not @positions.is_empty()
    and is_ascending(@positions)
    and (every position in @positions {
      position < points.size and points[position].value == @value
    })
    and every position, point in points {
      if point.value == @value { @positions.has(position) }
    }
}

pub spec fn Extremes.is_true_of(self, points: [Point]) -> Bool {
  @highest.is_true_of(points)
    and @lowest.is_true_of(points)
    and lie_between(points, @lowest.value, @highest.value)
}

spec fn lie_between<V: Quantity>(points: [Point<V>], low: V, high: V) -> Bool {
  every point in points {
    if point.value is some(value) { not value.is_less_than(low) and not high.is_less_than(value) }
  }
}
