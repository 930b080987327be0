// Groups a series' points into the periods that they name.

import ./average { Average }
import ./series { Point }

// The first position whose period is blank or absent, unless no point names one.
pub fn first_blank(points: [Point]) -> Size? {
  if points.all(point => point.period is none) { return none }
  points.find_where(point => point.period is not some(name) or name.is_blank())
}

// A period, as one point that has its name for a label and its average, if any, for a value.
pub type Period = Point<Average>

// Returns no periods if the points name none, or if no two recorded values differ.
pub fn periods_in(points: [Point]) -> List<Period> {
  claim if series.all_finite(points) { result.is_empty() != are_averages_in_use(points) }
  claim result.is_empty() or are_the_periods(result, points)
  claim are_laid_over(result, points)

  if points.all(point => point.period is none) or not series.varies(points) { return [] }
  starts = starts_in(points)
  List.filled_by(starts.size, index => {
    (start, end) = (starts[index], starts.get(index + 1) else points.size)
    name = points[start].period else panic("every point names a period")
    Period { label: name, value: Average.of(points, start, end, name) }
  })
}

// Whether a period with no average holds a recorded value.
pub fn averages_omit_values(periods: [Period], points: [Point]) -> Bool {
  claim if not result {
    every position, point in points {
      if point.value is not none { is_in_an_average(position, periods) }
    }
  }

  claim if not result { follow_each_other(periods) }

  var covered = 0  // The position after the latest average.
  for index, period in periods {
    invariant every earlier in periods[..index] {
      if earlier.value is some(mean) { mean.start + mean.count <= covered }
    }

    mean = period.value else continue
    if points[covered..mean.start].any(point => point.value is not none) { return true }
    covered = mean.end()
  }

  points[covered..].any(point => point.value is not none)
}

fn starts_in(points: [Point]) -> List<Size> {
  claim result == period_starts(points)
  claim series.is_ascending(result)

  var starts = List<Size>()
  for position, point in points {
    if position == 0 or point.period != points[position - 1].period { starts.push(position) }
  }

  starts
}

pub spec fn are_all_named_or_none(points: [Point]) -> Bool {
  (every point in points { point.period is none })
    or every point in points { point.period is some(name) and not name.is_blank() }
}

pub spec fn are_averages_in_use(points: [Point]) -> Bool {
  (any point in points { point.period is not none }) and series.has_different_values(points)
}

// There's one for each run of neighbors that name the same period. It has no average if one of them
// is missing, and otherwise the average of just those points.
pub spec fn are_the_periods(periods: [Period], points: [Point]) -> Bool {
  starts = period_starts(points)
  periods.size == starts.size and every index, period in periods {
    end = if index + 1 < starts.size { starts[index + 1] } else { points.size }
    is_period_of(period, starts[index], end, points)
  }
}

spec fn period_starts(points: [Point]) -> [Int] {
  range_list(0, points.size).filter(position => is_period_start(points, position))
}

spec fn is_period_start(points: [Point], position: Int) -> Bool {
  position == 0
    or (0 < position < points.size and points[position - 1].period != points[position].period)
}

spec fn is_period_of(period: Period, start: Int, end: Int, points: [Point]) -> Bool {
  0 <= start < end <= points.size and points[start].period == period.label and match period.value {
    some(mean) => mean.period == period.label
      and mean.start == start
      and mean.count == end - start
      and mean.is_true_of(points)
    none => any position in start..end { points[position].value is none }
  }
}

pub spec fn is_in_an_average(position: Int, periods: [Period]) -> Bool {
  any period in periods {
    period.value is some(mean) and mean.start <= position < mean.start + mean.count
  }
}

pub spec fn follow_each_other(periods: [Period]) -> Bool {
  every later, period in periods {
    every earlier in 0..later {
      if periods[earlier].value is some(before) and period.value is some(mean) {
        before.start + before.count <= mean.start
      }
    }
  }
}

// The averages are of recorded points, in order, and neighbors leave no point between them.
pub spec fn are_laid_over(periods: [Period], points: [Point]) -> Bool {
  every index, period in periods {
    if period.value is some(mean) {
      mean.start + mean.count <= points.size
        and (every position in mean.start..mean.start + mean.count {
          points[position].value is not none
        })
        and every earlier in 0..index {
          if periods[earlier].value is some(before) {
            before.start + before.count <= mean.start
              and if earlier + 1 == index { before.start + before.count == mean.start }
          }
        }
    }
  }
}

pub proof fn a_run_of_averages_has_no_gap(
  periods: [Period],
  first: Int,
  last: Int,
  points: [Point],
) {
  require are_laid_over(periods, points), series.has_no_gap(periods, first, last)
  decreases last - first

  claim periods[first].value is some(from)
    and periods[last].value is some(to)
    and series.has_no_gap(points, from.start, to.start + to.count - 1)

  if first + 1 < last {
    a_run_of_averages_has_no_gap(periods, first, last - 1, points)
  }
}

pub proof fn averages_are_in_order(periods: [Period], points: [Point]) {
  require are_laid_over(periods, points)

  claim average.are_in_order(periods.filter_map(period => period.value))

  if periods.is_empty() { return }
  earlier = periods[..periods.size - 1]
  averages_are_in_order(earlier, points)
  if periods[periods.size - 1].value is some(last) {
    prove every mean in earlier.filter_map(period => period.value) {
      mean.start + mean.count <= last.start
    }
  }
}
