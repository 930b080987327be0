// Divides a series into stretches that rise, fall or hold steady.

import ./change { Direction, Thresholds, direction_of, strength_of }
import ./quantity { Quantity }
import ./series { Point, all_finite, has_no_gap, value_at }

// A setback is brief if it's no longer than half of the stretch so far, or a twentieth of the
// series. Without the second, a dense and noisy trend would never get started.
const brief_spells_per_series = 20

// Both positions are included, so a stretch starts where the one before it ends, or after a gap.
pub data Stretch {
  start: Size,
  end: Size,
  // False if it paused or slightly reversed on the way.
  is_unbroken: Bool,
}

// Where the series next goes beyond some point's value, and where it goes furthest back first.
data Advance { position: Size, worst: Size }

pub fn Stretch.steps(self) -> Int { @end - @start }

pub fn Stretch.positions(self) -> List<Size> { series.positions_between(@start, @end + 1) }

// Every step from one recorded value to the next belongs to one stretch. No stretch crosses a gap.
pub fn divide<V: Quantity>(points: [Point<V>], thresholds: Thresholds) -> List<Stretch> {
  proved require all_finite(points)

  claim every stretch in result { stretch.is_part_of(points) }
  claim are_in_order(result)
  claim cover_steps_before(result, points.size, points)

  upward = advances(points, :rise)
  downward = advances(points, :fall)
  var found = List<Stretch>(), start: Size = 0
  while start + 1 < points.size {
    invariant every stretch in found { stretch.is_part_of(points) and stretch.end <= start }

    direction = direction_at(points, start, start + 1) else {
      start += 1
      continue
    }

    stretch = match direction {
      :rise => moving_from(points, start, upward, thresholds)
      :fall => moving_from(points, start, downward, thresholds)
      :flat => steady_from(points, start)
    }

    found.push(stretch)
    start = stretch.end
  }

  found
}

// Returns none if either value is missing.
fn direction_at<V: Quantity>(points: [Point<V>], from: Size, to: Size) -> Direction? {
  direction_of(try points[from].value, try points[to].value)
}

fn steady_from<V: Quantity>(points: [Point<V>], start: Size) -> Stretch {
  proved require all_finite(points), takes_step(points, start, :flat)

  claim result.start == start and result.is_part_of(points)

  var end: Size = start + 1
  while end + 1 < points.size and direction_at(points, start, end + 1) == :flat { end += 1 }
  Stretch { start, end, is_unbroken: true }
}

// A rise or fall runs on past any setback that's minor, so that noise doesn't cut it into pieces.
fn moving_from<V: Quantity>(
  points: [Point<V>],
  start: Size,
  onward: [Advance?],
  thresholds: Thresholds,
) -> Stretch {
  spec direction = direction_between(points, start, start + 1)

  proved require all_finite(points), direction != :flat, takes_step(points, start, direction)
  proved require are_advances_from(onward, 0, direction, points)

  claim result.start == start and result.is_part_of(points)

  var stretch = Stretch { start, end: start + 1, is_unbroken: true }
  while onward[stretch.end] is some(advance) {
    invariant stretch.start == start and has_no_gap(points, start, stretch.end)
    invariant goes(points, start, stretch.end, direction)
    invariant stretch.is_unbroken == stretch.always_goes(direction, points)
    invariant stretch.stays_between_ends(points)

    if advance.position != stretch.end + 1 {
      if not is_minor_setback(points, stretch, advance, thresholds) { break }
      stretch.is_unbroken = false
    }

    stretch.end = advance.position
  }

  stretch
}

// Judges the points between the end of a stretch and its next advance.
fn is_minor_setback<V: Quantity>(
  points: [Point<V>],
  stretch: Stretch,
  advance: Advance,
  thresholds: Thresholds,
) -> Bool {
  origin = value_at(points, stretch.start)
  furthest = value_at(points, stretch.end)
  worst = value_at(points, advance.worst)
  length = advance.position - stretch.end - 1

  is_brief = length <= max((stretch.steps() + 1) / 2, points.size / brief_spells_per_series)
  is_within = direction_of(worst, origin) != direction_of(origin, furthest)
  is_brief
    and is_within
    and (direction_of(furthest, worst) == :flat
      or strength_of(furthest, worst, thresholds) == :slight)
}

// Finds each point's advance in one direction, or none if a gap or the end comes first. Each search
// leaps along the advances that are already known, so together they take linear time.
fn advances<V: Quantity>(points: [Point<V>], direction: Direction) -> List<Advance?> {
  proved require all_finite(points), direction != :flat

  claim are_advances_from(result, 0, direction, points)

  var found = List<Advance?>.filled(points.size, none)
  for position in reverse 0..points.size {
    found[position] = advance_from(points, position, direction, found)
  }

  found
}

fn advance_from<V: Quantity>(
  points: [Point<V>],
  start: Size,
  direction: Direction,
  later: [Advance?],
) -> Advance? {
  proved require all_finite(points), direction != :flat, start < points.size
  proved require are_advances_from(later, start + 1, direction, points)

  claim is_advance(result, start, direction, points)

  if points[start].value is none or start + 1 == points.size { return none }
  var advance = Advance { position: start + 1, worst: start }
  while (try direction_at(points, start, advance.position)) != direction {
    invariant start < advance.position < points.size

    // Nothing that was leapt over is missing, beyond the start's value or worse than the worst.
    invariant advance.passes_setback(start, direction, points)

    leap = try later[advance.position]
    advance.position = leap.position
    if direction_at(points, leap.worst, advance.worst) == direction { advance.worst = leap.worst }
  }

  advance
}

// It crosses no gap, and it's unbroken just if each step goes the way that its ends do.
pub spec fn Stretch.is_true_of<V: Quantity>(self, points: [Point<V>]) -> Bool {
  has_no_gap(points, @start, @end)
    and @is_unbroken == @always_goes(direction_between(points, @start, @end), points)
}

// Unlike an overall change, a part hides no peak or dip beyond its ends. It sets off the way that
// it goes, and doesn't stop while the series carries straight on.
pub spec fn Stretch.is_part_of<V: Quantity>(self, points: [Point<V>]) -> Bool {
  opaque

  direction = direction_between(points, @start, @end)
  @is_true_of(points)
    and @stays_between_ends(points)
    and takes_step(points, @start, direction)
    and not takes_step(points, @end, direction)
}

pub proof fn a_span_of_two_parts_is_broken<V: Quantity>(
  span: Stretch,
  first: Stretch,
  points: [Point<V>],
) {
  require has_no_gap(points, span.start, span.end), not span.is_unbroken
  require first.is_part_of(points), span.start <= first.start, first.end < span.end

  claim span.is_true_of(points)
}

// If the two ends are equal, then so is everything between them.
spec fn Stretch.stays_between_ends<V: Quantity>(self, points: [Point<V>]) -> Bool {
  every position in @start..@end {
    (not is_lower(points, position, @start) and not is_lower(points, @end, position))
      or (not is_lower(points, position, @end) and not is_lower(points, @start, position))
  }
}

spec fn Stretch.always_goes<V: Quantity>(self, direction: Direction, points: [Point<V>]) -> Bool {
  every position in @start..@end { takes_step(points, position, direction) }
}

// Whether the series goes that way from this position to the next.
spec fn takes_step<V: Quantity>(points: [Point<V>], position: Int, direction: Direction) -> Bool {
  goes(points, position, position + 1, direction)
}

// Whether both positions have values, and it's that way from one to the other.
spec fn goes<V: Quantity>(points: [Point<V>], from: Int, to: Int, direction: Direction) -> Bool {
  0 <= from < points.size
    and 0 <= to < points.size
    and points[from].value is some(first)
    and points[to].value is some(last)
    and direction.leads(first, last)
}

spec fn is_lower<V: Quantity>(points: [Point<V>], position: Int, other: Int) -> Bool {
  goes(points, position, other, :rise)
}

pub spec fn has_step<V: Quantity>(points: [Point<V>], position: Int) -> Bool {
  0 <= position < points.size - 1
    and points[position].value is not none
    and points[position + 1].value is not none
}

spec fn direction_between<V: Quantity>(points: [Point<V>], start: Int, end: Int) -> Direction {
  if is_lower(points, start, end) {
    :rise
  } else if is_lower(points, end, start) {
    :fall
  } else {
    :flat
  }
}

pub spec fn are_in_order(parts: [Stretch]) -> Bool {
  every later in 0..parts.size {
    every earlier in 0..later { parts[earlier].end <= parts[later].start }
  }
}

pub spec fn cover_steps_before<V: Quantity>(
  parts: [Stretch],
  end: Int,
  points: [Point<V>],
) -> Bool {
  every position in 0..end {
    if has_step(points, position) {
      any part in parts { part.start <= position < part.end }
    }
  }
}

spec fn are_advances_from<V: Quantity>(
  onward: [Advance?],
  first: Int,
  direction: Direction,
  points: [Point<V>],
) -> Bool {
  onward.size == points.size and every start, next in onward {
    if start >= first { is_advance(next, start, direction, points) }
  }
}

spec fn is_advance<V: Quantity>(
  next: Advance?,
  start: Int,
  direction: Direction,
  points: [Point<V>],
) -> Bool {
  advance = next else return not takes_step(points, start, direction)
  has_no_gap(points, start, advance.position)
    and goes(points, start, advance.position, direction)
    and advance.passes_setback(start, direction, points)
}

// Each point on the way has a value, which is no further on than the start, and no worse than
// worst.
spec fn Advance.passes_setback<V: Quantity>(
  self,
  start: Int,
  direction: Direction,
  points: [Point<V>],
) -> Bool {
  0 <= start
    and @position <= points.size
    and start <= @worst < @position
    and every position in start..@position {
      points[position].value is not none
        and not goes(points, start, position, direction)
        and not goes(points, position, @worst, direction)
    }
}
