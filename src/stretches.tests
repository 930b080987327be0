import ./samples { monthly }

// A broken stretch is written with a tilde.
fn outline(values: [F64?], thresholds: Thresholds = Thresholds {}) -> Text {
  divide(monthly(values), thresholds)
    .map(stretch => "{stretch.start}{if stretch.is_unbroken { "-" } else { "~" }}{stretch.end}")
    .join(" ")
}

test "a series is divided where it turns" {
  expect outline([1.0, 2.0, 3.0, 1.0, 1.0, 1.0, 4.0]) == "0-2 2-3 3-5 5-6"
}

test "a gap ends a stretch, and a lone value is in none" {
  expect outline([1.0, 2.0, none, 3.0, none, 4.0, 5.0]) == "0-1 5-6"
  expect outline([50.0, 100.0, 99.0, none, 120.0]) == "0-1 1-2"
  expect outline([1.0]) == "" and outline([]) == ""
}

test "a slight, brief setback or pause doesn't end a trend that resumes" {
  expect outline([50.0, 100.0, each(99.0, 100.0), 120.0]) == "0~3"
  expect outline([120.0, 100.0, each(101.0, 100.0), 50.0]) == "0~3"
}

test "a setback ends a trend if it's large or long, undoes it, or isn't overcome" {
  expect outline([50.0, 100.0, 95.0, 120.0]) == "0-1 1-2 2-3"
  expect outline([50.0, 100.0, 100.0, 100.0, 120.0]) == "0-1 1-3 3-4"
  expect outline([99.0, 100.0, 98.0, 120.0]) == "0-1 1-2 2-3"
  expect outline([50.0, 100.0, 99.0, 100.0]) == "0-1 1-2 2-3"
}

test "a setback can last for a twentieth of the series, and no longer" {
  paused: List<F64?> = [50.0, 100.0, 100.0, 100.0, 120.0]
  expect outline(paused + List<F64?>.filled(35, none)) == "0~4"
  expect outline(paused + List<F64?>.filled(34, none)) == "0-1 1-3 3-4"
}

test "the user's thresholds say which setbacks are slight" {
  expect outline([50.0, 100.0, 99.0, 120.0], Thresholds { slight_below: 0.0 }) == "0-1 1-2 2-3"
  expect outline([-50.0, -10.0, -11.0, 0.0], Thresholds { measure: :amount }) == "0~3"
}

test "a steady stretch holds nothing but equal values" {
  expect outline([100.0, 100.0, 100.1, 100.0]) == "0-1 1-2 2-3"
}

test "a long, noisy climb is one stretch, though it starts with a setback" {
  climb = List<F64?>.filled_by(202, at => F64(1000 + at + if at % 5 == 1 { 20 } else { 0 }))
  expect outline(climb) == "0~201"
}

test "leaping finds the same advances as a plain search" (drawn: List<u8>, is_rise: Bool) {
  values = drawn.map(byte => if byte % 16 == 15 { none } else { some(F64(byte % 6)) })
  sign = if is_rise { 1.0 } else { -1.0 }
  plain = List.filled_by(values.size, start => plain_advance(values, start, sign))
  expect advances(monthly(values), if is_rise { :rise } else { :fall }) == plain
}

fn plain_advance(values: [F64?], start: Int, sign: F64) -> Advance? {
  origin = try values[start]
  var worst = start
  for position in start + 1..values.size {
    value = try values[position]
    if value * sign > origin * sign { return Advance { position, worst } }
    if value * sign < (try values[worst]) * sign { worst = position }
  }

  none
}
