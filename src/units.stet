// Writes a number with its unit.

import ./exact { Exact }

pub data Unit {
  prefix: Text = "",
  // With any space before it, as in " visits".
  suffix: Text = "",
  // Replaces the suffix after the number 1, as in " visit".
  singular_suffix: Text? = none,
  // The decimal places to round to. With none, a number has all of its digits.
  places: u8? = none,
}

// A number that had to be rounded begins with "about".
pub fn write(number: Exact, unit: Unit) -> Text {
  write_to(number, places_for(number, number, unit), unit)
}

// Writes two numbers for one sentence, with enough places to tell them apart.
pub fn write_pair(first: Exact, second: Exact, unit: Unit) -> (Text, Text) {
  places = places_for(first, second, unit)
  (write_to(first, places, unit), write_to(second, places, unit))
}

// Adds to the unit's places where a sentence would otherwise rise "from 3 to 3" or double "from 0".
fn places_for(first: Exact, second: Exact, unit: Unit) -> Size? {
  fewest: Size = try unit.places
  all: Size = max(fewest, max(first.places, second.places))
  zero = Exact.whole(0)
  for places in fewest..all {
    is_clear = not (blurs(first, second, places)
      or blurs(first, zero, places)
      or blurs(second, zero, places))
    if is_clear { return places }
  }

  all
}

fn blurs(a: Exact, b: Exact, places: Size) -> Bool {
  not a.equals(b) and a.rounded(places).equals(b.rounded(places))
}

fn write_to(number: Exact, places: Size?, unit: Unit) -> Text {
  shown = number.rounded(places else number.places)
  figure = if places is none {
    shown.unsigned_text().without_trailing_zeros()
  } else {
    shown.unsigned_text()
  }

  hedge = if shown.equals(number) { "" } else { "about " }
  sign = if shown.digits.negative { "-" } else { "" }
  suffix = if figure == "1" { unit.singular_suffix else unit.suffix } else { unit.suffix }
  "{hedge}{sign}{unit.prefix}{figure}{suffix}"
}
