// Groups a series' points into the periods that they name.

import ./series { Point }

// The first position whose period is blank or absent, unless no point names one.
pub fn first_blank(points: [Point]) -> Size? {
  if points.all(point => point.period is none) { return none }
  points.find_where(point => point.period is not some(name) or name.is_blank())
}

pub spec fn are_all_named_or_none(points: [Point]) -> Bool {
  (every point in points { point.period is none })
    or every point in points { point.period is some(name) and not name.is_blank() }
}
