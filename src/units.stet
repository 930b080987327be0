// Writes a number with its unit.

import ./exact { Exact }
import ./scales

pub data Unit {
  prefix: Text = "",
  // With any space before it, as in " visits".
  suffix: Text = "",
  // Replaces the suffix after the number 1, as in " visit".
  singular_suffix: Text? = none,
  // The fewest decimal places to round to. With none, a number has all of its digits, unless
  // averages are in use. Then it's as many as the recorded value that has the most, or enough that
  // a rounded average has two significant digits.
  places: u8? = none,
  // Writes a million or more as in "about 3.5 million". `places` is then only for smaller numbers,
  // and the values take their default from just those.
  shortens: Bool = false,
}

// As in "1,234,567" and "1.2 million".
pub type Form = in_full | shortened

// What the numbers of each form are rounded to.
pub data Places {
  // With none, a number in full has all of its digits, which only a decimal can have.
  in_full: Size? = none,
  // With none, no number is shortened.
  shortened: Size? = none,
}

pub fn Places.form_of(self, number: Exact) -> Form {
  if @shortened is not none and scales.is_large(number) { :shortened } else { :in_full }
}

// The number that a reader sees.
pub fn Places.shown(self, number: Exact) -> Exact {
  if @shortened is some(places) and @form_of(number) == :shortened {
    return scales.shortened(number, places)
  }

  if @in_full is some(places) { number.rounded(places) } else { number }
}

pub fn write(number: Exact, places: Places, unit: Unit) -> Text {
  match places.form_of(number) {
    :in_full => write_in_full(number, places, unit)
    :shortened => write_shortened(number, places, unit)
  }
}

fn write_in_full(number: Exact, places: Places, unit: Unit) -> Text {
  shown = places.shown(number)
  figure = if places.in_full is none {
    shown.unsigned_text().without_trailing_zeros()
  } else {
    shown.unsigned_text()
  }

  suffix = if figure == "1" { unit.singular_suffix else unit.suffix } else { unit.suffix }
  "{before_figure(number, shown, unit)}{figure}{suffix}"
}

fn write_shortened(number: Exact, places: Places, unit: Unit) -> Text {
  shown = places.shown(number)
  needs_space = unit.suffix.chars.first() is some(first) and not first.is_space() and first != '/'
  space = if needs_space { " " } else { "" }

  // The word goes by the rounded number, so 999.96 million is "about 1 billion".
  "{before_figure(number, shown, unit)}{scales.unsigned_text(shown)}{space}{unit.suffix}"
}

// As in "about -$". Only a number that had to be rounded says "about".
fn before_figure(number: Exact, shown: Exact, unit: Unit) -> Text {
  hedge = if shown.equals(number) { "" } else { "about " }
  sign = if shown.digits.negative { "-" } else { "" }
  "{hedge}{sign}{unit.prefix}"
}
