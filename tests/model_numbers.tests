// The arithmetic that both models of rounding work in. It shares no logic with the package.
//
// A number is a whole count of twelfths of a billionth. No model's period has more than four
// points, so twelfths hold any average exactly. And no figure needs a last place under a billionth,
// which is what the 15 places of two close trillions come to in a figure of millions.
import narrate { Average, Sentence }

pub const one: i128 = 12_000_000_000

// Reads a decimal such as "-1234.5".
pub fn of_text(text: Str) -> i128 {
  digits = text.replace(".", "").to_int() else panic("it's a number")
  digits * last_place(places_in(text))
}

pub fn of_value(value: F64) -> i128 { of_text("{value}") }

fn of_average(mean: Average) -> i128 { of_text(mean.total()) / mean.count }

pub fn places_in(text: Str) -> Int { (text.cut('.').1 else "").size }

// What a 1 in the last place of a figure is worth, if the figure counts in that scale.
pub fn last_place(places: Int, scale: i128 = one) -> i128 {
  require scale % (12 * 10.pow(places)) == 0

  scale / 10.pow(places)
}

// A tie goes away from zero.
pub fn rounded(number: i128, places: Int, scale: i128 = one) -> i128 {
  step = last_place(places, scale)
  (number + step / 2 * number.sign()) / step * step
}

// Whether it would be rounded to fewer than two significant digits, if it were written in full.
pub fn is_coarse(number: i128, places: Int) -> Bool {
  shown = rounded(number, places)
  shown != number and shown.abs() < 10 * last_place(places)
}

// How many times the smaller end the larger is said to be, by a word such as "doubled".
pub fn times_in(text: Str) -> Int? {
  for (word, times) in [("halved", 2), ("doubled", 2), ("tripled", 3), ("quadrupled", 4)] {
    if text.contains(word) { return times }
  }

  none
}

// A quotient rounds to 2.0 if it's at least 1.95, and under 2.05.
pub fn divides_to(times: Int, larger: i128, smaller: i128) -> Bool {
  (times * 100 - 5) * smaller <= larger * 100 < (times * 100 + 5) * smaller
}

// The values and averages that a sentence shows, in order.
pub fn values_behind(sentence: Sentence) -> List<i128> {
  var values: List<i128> = match sentence.fact {
    :overall(trend) | :stretch(trend) => [of_value(trend.change.from), of_value(trend.change.to)]
    :overall_of_averages(trend) | :stretch_of_averages(trend) => [
      of_average(trend.change.from),
      of_average(trend.change.to),
    ]
    :extremes(both) => [of_value(both.highest.value), of_value(both.lowest.value)]
    :constant(level) => [of_value(level.value)]
    :equal_averages(averages) => averages.map(of_average)
    :missing(_) | :no_data(_) => []
  }

  values.dedup()
  values
}
