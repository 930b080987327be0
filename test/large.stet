// Describes a million points in some costly shapes. Quadratic work would take hours.
import narrate { Point }

const size = 1_000_000

fn check(name: Str, expected: Str, value_at: fn(Int) -> F64?) {
  points = List.filled_by(size, at => Point { label: "#{at}", value: value_at(at) })
  started = Clock.monotonic()
  text = narrate.describe(points).text()
  Console.print("{name} took {Clock.monotonic() - started}: {text}")
  if not text.contains(expected) { panic("the description above lacks what was expected") }
}

fn main() {
  check("a stretch for each step", "499,997 other points, tied at 2,", at => F64(1 + at % 2))
  check("a wobble that never advances", "rose slightly, by 1%,", at => F64(100 + at % 2))
  check(
    "a noisy climb",
    "to 1,001,019 in #999999, though not at every step",
    at => F64(1000 + at + at % 2 * 20),
  )
  check(
    "a gap at every other point",
    "missing for #1, #3, #5 and 499,997 other points",
    at => if at % 2 == 0 { F64(at) } else { none },
  )
}
