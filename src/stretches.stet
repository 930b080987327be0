// Divides a series into stretches that rise, fall or hold steady.

import ./change { Direction, Thresholds, direction_of, strength_of }
import ./series { Point, has_no_gap, value_at }

// A setback is brief if it's no longer than half of the stretch so far, or a twentieth of the
// series. Without the second, a dense and noisy trend would never get started.
const brief_spells_per_series = 20

// Both positions are included, so a stretch starts where the one before it ends, or after a gap.
pub data Stretch {
  start: Size,
  end: Size,
  // False if it paused or slightly reversed on the way.
  is_unbroken: Bool,
}

// Where the series next goes beyond some point's value, and the furthest that it goes back first.
data Advance { position: Size, worst: F64 }

pub fn Stretch.steps(self) -> Int { @end - @start }

pub fn Stretch.positions(self) -> List<Size> {
  List.filled_by(@steps() + 1, offset => Size(@start + offset))
}

// Every step from one recorded value to the next belongs to one stretch. No stretch crosses a gap.
pub fn divide(points: [Point], thresholds: Thresholds) -> List<Stretch> {
  claim every stretch in result { has_no_gap(points, stretch.start, stretch.end) }

  upward = advances(points, :rise)
  downward = advances(points, :fall)
  var found = List<Stretch>(), start: Size = 0
  while start + 1 < points.size {
    if points[start].value is none or points[start + 1].value is none {
      start += 1
      continue
    }

    stretch = match direction_of(value_at(points, start), value_at(points, start + 1)) {
      :rise => moving_from(points, start, upward, thresholds)
      :fall => moving_from(points, start, downward, thresholds)
      :flat => steady_from(points, start)
    }

    found.push(stretch)
    start = stretch.end
  }

  found
}

fn steady_from(points: [Point], start: Size) -> Stretch {
  proved require has_no_gap(points, start, start + 1)

  claim has_no_gap(points, result.start, result.end)

  var end: Size = start + 1
  while end + 1 < points.size and points[end + 1].value == points[start].value { end += 1 }
  Stretch { start, end, is_unbroken: true }
}

// A rise or fall runs on past any setback that's minor, so that noise doesn't cut it into pieces.
fn moving_from(
  points: [Point],
  start: Size,
  onward: [Advance?],
  thresholds: Thresholds,
) -> Stretch {
  proved require has_no_gap(points, start, start + 1), leap_no_gap(onward, points)

  claim has_no_gap(points, result.start, result.end)

  var stretch = Stretch { start, end: start + 1, is_unbroken: true }
  while onward[stretch.end] is some(advance) {
    if advance.position != stretch.end + 1 {
      if not is_minor_setback(points, stretch, advance, thresholds) { break }
      stretch.is_unbroken = false
    }

    stretch.end = advance.position
  }

  stretch
}

// Judges the points between the end of a stretch and its next advance.
fn is_minor_setback(
  points: [Point],
  stretch: Stretch,
  advance: Advance,
  thresholds: Thresholds,
) -> Bool {
  origin = value_at(points, stretch.start)
  furthest = value_at(points, stretch.end)
  worst = advance.worst
  length = advance.position - stretch.end - 1

  is_brief = length <= max((stretch.steps() + 1) / 2, points.size / brief_spells_per_series)
  is_within = origin <= worst <= furthest or furthest <= worst <= origin
  is_brief
    and is_within
    and (worst == furthest or strength_of(furthest, worst, thresholds) == :slight)
}

// Finds each point's advance in one direction, or none if a gap or the end comes first. Each search
// leaps along the advances that are already known, so together they take linear time.
fn advances(points: [Point], direction: Direction) -> List<Advance?> {
  claim leap_no_gap(result, points)

  var found = List<Advance?>.filled(points.size, none)
  for position in reverse 0..points.size {
    found[position] = advance_from(points, position, direction, found)
  }

  found
}

fn advance_from(points: [Point], start: Size, direction: Direction, later: [Advance?]) -> Advance? {
  proved require start < points.size, leap_no_gap(later, points)

  claim if result is some(found) { has_no_gap(points, start, found.position) }

  value = try points[start].value
  if start + 1 == points.size { return none }
  var advance = Advance { position: start + 1, worst: value }
  while direction_of(value, try points[advance.position].value) != direction {
    leap = try later[advance.position]
    advance.position = leap.position
    if direction_of(leap.worst, advance.worst) == direction { advance.worst = leap.worst }
  }

  advance
}

spec fn leap_no_gap(onward: [Advance?], points: [Point]) -> Bool {
  every start, next in onward {
    if next is some(advance) { has_no_gap(points, start, advance.position) }
  }
}
