// Divides a series into stretches that rise, fall or hold steady.

import ./change { Direction, Thresholds, direction_of, strength_of }
import ./series { Point, value_at }

// Both positions are included, so a stretch starts where the one before it ends, or after a gap.
pub data Stretch {
  start: Size,
  end: Size,
  // False if it paused or slightly reversed on the way.
  is_unbroken: Bool,
}

pub fn Stretch.steps(self) -> Int { @end - @start }

pub fn Stretch.positions(self) -> List<Size> {
  List.filled_by(@steps() + 1, offset => Size(@start + offset))
}

// Every step from one recorded value to the next belongs to one stretch. No stretch crosses a gap.
pub fn divide(points: [Point], thresholds: Thresholds) -> List<Stretch> {
  var found = List<Stretch>(), start: Size = 0
  while start + 1 < points.size {
    if points[start].value is none or points[start + 1].value is none {
      start += 1
      continue
    }

    stretch = stretch_from(points, start, thresholds)
    found.push(stretch)
    start = stretch.end
  }

  found
}

// The first step sets the direction. The stretch then runs to each value that goes further that
// way, past any setback that's minor, so that noise doesn't cut a trend into pieces.
fn stretch_from(points: [Point], start: Size, thresholds: Thresholds) -> Stretch {
  direction = direction_of(value_at(points, start), value_at(points, start + 1))
  var stretch = Stretch { start, end: start + 1, is_unbroken: true }
  for position in start + 2..points.size {
    value = points[position].value else break
    if direction_of(value_at(points, stretch.end), value) == direction {
      if position != stretch.end + 1 { stretch.is_unbroken = false }
      stretch.end = position
    } else if direction == :flat or not is_minor_setback(points, stretch, position, thresholds) {
      break
    }
  }

  stretch
}

// Whether a rise or fall may still resume after the value at `position`, which didn't extend it.
fn is_minor_setback(
  points: [Point],
  stretch: Stretch,
  position: Size,
  thresholds: Thresholds,
) -> Bool {
  origin = value_at(points, stretch.start)
  furthest = value_at(points, stretch.end)
  value = value_at(points, position)

  // This also keeps the division linear, since it limits what's read ahead and then read again.
  is_brief = 2 * (position - stretch.end) <= stretch.end - stretch.start + 1
  is_within = origin <= value <= furthest or furthest <= value <= origin
  is_brief
    and is_within
    and (value == furthest or strength_of(furthest, value, thresholds) == :slight)
}
