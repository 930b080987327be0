// A series of labeled values, and what can be read straight off it: its extremes and its gaps.

// A value of none is missing data.
pub data Point { label: Text, value: F64? }

// A value, and every position that has it, in order.
pub data Level { value: F64, positions: List<Size> }

pub data Extremes { highest: Level, lowest: Level }

pub fn value_at(points: [Point], position: Size) -> F64 {
  points[position].value else panic("only a recorded value is asked for")
}

pub fn missing_positions(points: [Point]) -> List<Size> {
  positions_where(points, point => point.value is none)
}

// Returns none if no value was recorded.
pub fn extremes(points: [Point]) -> Extremes? {
  first = try points.first_where(point => point.value is not none)
  var highest = try first.value, lowest = highest
  for point in points {
    value = point.value else continue
    if value > highest { highest = value }
    if value < lowest { lowest = value }
  }

  Extremes { highest: level_of(points, highest), lowest: level_of(points, lowest) }
}

fn level_of(points: [Point], value: F64) -> Level {
  Level { value, positions: positions_where(points, point => point.value == value) }
}

fn positions_where(points: [Point], matches: fn(Point) -> Bool) -> List<Size> {
  var positions = List<Size>()
  for position, point in points {
    if matches(point) { positions.push(position) }
  }

  positions
}
