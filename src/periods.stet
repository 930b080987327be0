// Groups a series' points into the periods that they name.

import ./average { Average }
import ./series { Point }

// The first position whose period is blank or absent, unless no point names one.
pub fn first_blank(points: [Point]) -> Size? {
  if points.all(point => point.period is none) { return none }
  points.find_where(point => point.period is not some(name) or name.is_blank())
}

// A period, as one point that has its name for a label and its average for a value.
pub type Period = Point<Average>

// Returns no periods if the points name none, or if no two recorded values differ.
pub fn averaged(points: [Point]) -> List<Period> {
  if points.all(point => point.period is none) or not series.varies(points) { return [] }
  starts = starts_in(points)
  List.filled_by(starts.size, index => {
    (start, end) = (starts[index], starts.get(index + 1) else points.size)
    name = points[start].period else panic("every point names a period")
    Period { label: name, value: Average.of(points, start, end, name) }
  })
}

fn starts_in(points: [Point]) -> List<Size> {
  var starts = List<Size>()
  for position, point in points {
    if position == 0 or point.period != points[position - 1].period { starts.push(position) }
  }

  starts
}

pub spec fn are_all_named_or_none(points: [Point]) -> Bool {
  (every point in points { point.period is none })
    or every point in points { point.period is some(name) and not name.is_blank() }
}
