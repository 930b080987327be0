// Writes a number with its unit.

import ./exact { Exact }
import ./scales

pub data Unit {
  prefix: Text = "",
  // With any space before it, as in " visits".
  suffix: Text = "",
  // Replaces the suffix after the number 1, as in " visit".
  singular_suffix: Text? = none,
  // The fewest decimal places to round to. With none, a number has all of its digits, unless
  // averages are in use. Then it's as many as the recorded value that has the most, or enough that
  // a rounded average has two significant digits.
  places: u8? = none,
  // Writes a million or more as in "about 3.5 million". `places` is then only for smaller numbers,
  // and the values take their default from just those.
  shortens: Bool = false,
}

// What numbers are rounded to. With no places, one that's written in full has all of its digits.
pub data Places { in_full: Size?, shortened: Size }

// Only a decimal can do without places.
pub fn write(number: Exact, places: Places, unit: Unit) -> Text {
  if unit.shortens and scales.is_large(number) {
    return write_shortened(number, places.shortened, unit)
  }

  shown = number.rounded(places.in_full else number.places)
  figure = if places.in_full is none {
    shown.unsigned_text().without_trailing_zeros()
  } else {
    shown.unsigned_text()
  }

  suffix = if figure == "1" { unit.singular_suffix else unit.suffix } else { unit.suffix }
  "{before_figure(number, shown, unit)}{figure}{suffix}"
}

fn write_shortened(number: Exact, places: Size, unit: Unit) -> Text {
  shown = scales.shortened(number, places)
  needs_space = unit.suffix.chars.first() is some(first) and not first.is_space() and first != '/'
  space = if needs_space { " " } else { "" }

  // The word goes by the rounded number, so 999.96 million is "about 1 billion".
  "{before_figure(number, shown, unit)}{scales.unsigned_text(shown)}{space}{unit.suffix}"
}

// As in "about -$". Only a number that had to be rounded says "about".
fn before_figure(number: Exact, shown: Exact, unit: Unit) -> Text {
  hedge = if shown.equals(number) { "" } else { "about " }
  sign = if shown.digits.negative { "-" } else { "" }
  "{hedge}{sign}{unit.prefix}"
}
