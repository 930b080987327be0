// Describes series in millions, billions and trillions.
import narrate { Options, Unit, Wording }
import ../src/samples { daily, headline, monthly, paragraph }

const bare = Unit { shortens: true }
const dollars = Unit { prefix: "$", shortens: true }
const usual = Options { unit: bare }
const wholes = Options { unit: Unit { ..bare, places: 0 } }
const on_days = Options { ..usual, wording: Wording { preposition: "on" } }

fn alone(value: F64, unit: Unit = bare) -> Text {
  headline(monthly([value]), Options { unit })
    .trim_prefix("The value stood at ")
    .trim_suffix(" in Jan, the only recorded value.")
}

test "large values are shortened in every sentence" {
  expect paragraph(monthly([1_234_567.89, 2_345_678.12, 3_456_789.5]), Options { unit: dollars })
    == "The value rose sharply, by about 180%, "
      + "from about $1.2 million in Jan to about $3.5 million in Mar. "
      + "It was highest in Mar, at about $3.5 million, and lowest in Jan, at about $1.2 million."
}

test "a number under a million is written in full, and only it has the unit's places" {
  visits = Unit { suffix: " visits", singular_suffix: " visit", places: 0, shortens: true }
  expect headline(monthly([849_999.6, 1e6]), Options { unit: visits })
    == "The value rose by about 17.6% from about 850,000 visits in Jan to 1 million visits in Feb."
  expect alone(999_999.6, visits) == "about 1,000,000 visits"
  expect headline(monthly([5.0, 2e6]), Options { unit: Unit { ..dollars, places: 2 } })
    .ends_with(" from $5.00 in Jan to $2 million in Feb.")
}

test "a tie rounds away from zero, and a figure that reaches 1,000 takes the next word" {
  expect headline(monthly([-2_450_000.0, 999_960_000.0]), Options { unit: dollars })
    == "The value rose from about -$2.5 million in Jan to about $1 billion in Feb."
  expect [2_449_999.99, 999_949_999.0, -999_950_000.0, 9.9995e11].map(value => alone(value))
    == ["about 2.4 million", "about 999.9 million", "about -1 billion", "about 1 trillion"]
}

test "there's no word after trillion" {
  unit = Unit { suffix: "kg", shortens: true }
  expect headline(monthly([7.5e14, 1.5e15]), Options { unit })
    == "The value doubled from 750 trillion kg in Jan to 1,500 trillion kg in Feb."

  expect alone(9.9996e14) == "about 1,000 trillion"
  expect alone(1e300) == "1{",000".repeat(96)} trillion"
}

test "any space will do before a suffix" {
  expect alone(2e6, Unit { suffix: "\u{a0}kg", shortens: true }) == "2 million\u{a0}kg"
}

test "a suffix that begins with a slash stays on its number" {
  expect headline(monthly([9e5, 3e6]), Options { unit: Unit { suffix: "/day", shortens: true } })
    == "The value rose sharply, by about 233.3%, from 900,000/day in Jan to 3 million/day in Feb."
}

test "a percentage is never shortened" {
  expect headline(monthly([100.0, 5e6]), usual)
    == "The value rose sharply, by 4,999,900%, from 100 in Jan to 5 million in Feb."
}

test "a change's unit decides for its own amounts" {
  (in_full, cents) = (Unit { prefix: "$" }, Unit { ..dollars, places: 2 })
  both_short = Options { unit: dollars, change_unit: dollars }
  points = monthly([2e6, 5.25e6])
  ends = "from $2 million in Jan to about $5.3 million in Feb."
  expect headline(points, both_short) == "The value rose sharply, by about $3.3 million, {ends}"
  expect headline(points, Options { unit: dollars, change_unit: in_full })
    == "The value rose sharply, by $3,250,000, {ends}"
  expect headline(points, Options { unit: in_full, change_unit: cents })
    == "The value rose sharply, by about $3.3 million, from $2,000,000 in Jan to $5,250,000 in Feb."
  expect headline(monthly([2e6, 2.5e6]), both_short).contains(" by $500,000, ")
}

test "averages are shortened too" {
  expect paragraph(daily([[9e5, 1.5e6], [4e6, 2e6, 4e6]]), on_days)
    == "The value rose sharply, by about 177.8%, "
      + "from an average of 1.2 million in Jan to an average of about 3.3 million in Feb. "
      + "It was highest on 1 Feb and 3 Feb, tied at 4 million, and lowest on 1 Jan, at 900,000."
}

test "a shortened value's decimals add no places to the values in full" {
  expect paragraph(daily([[9e5, 1e7 / 3.0], [4e6, 2e6]]), on_days)
    == "The value rose sharply, by about 41.7%, "
      + "from an average of about 2.1 million in Jan to an average of 3 million in Feb. "
      + "It was highest on 1 Feb, at 4 million, and lowest on 1 Jan, at 900,000."

  // A value's size decides, whatever its sign.
  expect paragraph(daily([[5.0], [each(1e6, -1e6) * 1.00000025]]), on_days)
    .contains(" an average of 5 in Jan ")
  expect paragraph(daily([[5.0], [each(1.0, -1.0) * 999_999.75]]), on_days)
    .contains(" an average of 5.00 in Jan ")

  // No recorded value is under a million, though the average is.
  expect paragraph(daily([[-2e6, 2_000_100.25]]), on_days)
    .starts_with("The value averaged about 50 in Jan.")
}

test "a change's unit takes its places from values of any size" {
  options = Options { ..on_days, change_unit: each(bare, Unit {}) }
  expect paragraph(daily([[2e6], [2_000_100.25, 2_000_100.75]]), options)
    .starts_with("The value rose slightly, by 100.50, from an average of 2 million in Jan ")
}

test "the values and the amounts of one description each have their own default places" {
  options = Options { ..on_days, change_unit: Unit {} }
  expect paragraph(daily([[0.0, 1.0, 1.0], [2_000_000.25, 4e6]]), options)
    == "The value rose sharply, by about 2,999,999.46, "
      + "from an average of about 0.67 in Jan to an average of about 3 million in Feb. "
      + "It was highest on 2 Feb, at 4 million, and lowest on 1 Jan, at 0.00."
}

test "shortened values get more places if two would otherwise read alike" {
  expect headline(monthly([1_210_000.0, 1_243_000.0]), usual)
    .ends_with(" from 1.21 million in Jan to about 1.24 million in Feb.")
  expect headline(monthly([-1e6, -1_000_001.0]), usual)
    .ends_with(" from -1 million in Jan to -1.000001 million in Feb.")
  expect headline(monthly([999_960_000.0, 1.04e9]), usual)
    .ends_with(" from 999.96 million in Jan to 1.04 billion in Feb.")
  expect headline(monthly([1e12, 1e12 + 0.25]), usual)
    .ends_with(" from 1 trillion in Jan to about 1.0000000000003 trillion in Feb.")
  expect paragraph(daily([[2e6, 2e6, 2.1e6]]), on_days)
    .starts_with("The value averaged about 2.03 million in ")
}

test "one close pair lengthens all the shortened values, but only if it's shown" {
  values: List<F64?> = [1_240_000.0, 1_210_000.0, 5_678_000_000.0]
  expect headline(monthly(values), usual)
    .ends_with(" from about 1.2 million in Jan to about 5.7 billion in Mar.")
  expect paragraph(monthly(values), usual)
    .contains(" from 1.24 million in Jan to about 5.68 billion in Mar.")
}

test "a close pair of shortened values lengthens no number in full, and no amount" {
  expect paragraph(monthly([5.0, 2_000_000.2, 2_000_000.1]), wholes)
    .contains(" from 5 in Jan to 2.0000001 million in Mar.")

  options = Options { unit: bare, change_unit: bare }
  expect paragraph(monthly([0.0, 1_240_000.0, 1_210_000.0]), options)
    .contains(" by about 1.2 million from 0 in Jan to 1.21 million in Mar.")
}

test "a number just under a million doesn't read the same as one that's shortened" {
  expect headline(monthly([999_999.6, 1e6]), wholes)
    .ends_with(" from 999,999.6 in Jan to 1 million in Feb.")
  expect headline(monthly([-1_040_000.0, -999_999.6]), wholes)
    .ends_with(" from about -1 million in Jan to -999,999.6 in Feb.")
  expect headline(monthly([999_999.6, 1_050_000.0]), wholes)
    .ends_with(" from about 1,000,000 in Jan to about 1.1 million in Feb.")
}

test "a negative number in full is told from a shortened figure that has its one place" {
  expect headline(monthly([-1_400_000.0, -999_999.6]), wholes)
    == "The value rose from -1.4 million in Jan to about -1,000,000 in Feb."
}

test "shortened figures bear out a multiple" {
  expect headline(monthly([1_240_000.0, 2_480_000.0]), usual)
    == "The value doubled from 1.24 million in Jan to 2.48 million in Feb."
  expect headline(monthly([1_040_000.0, 520_000.0]), usual)
    == "The value halved from 1.04 million in Jan to 520,000 in Feb."
  expect headline(monthly([5_240_000.0, 10_480_000.0]), usual)
    == "The value doubled from about 5.2 million in Jan to about 10.5 million in Feb."

  // 1.3 million would do beside 666,666.6, but not beside its figure.
  expect headline(monthly([666_666.6, 1_333_333.2]), wholes)
    == "The value doubled from about 666,667 in Jan to about 1.33 million in Feb."

  // With 1.3 million, the ratio would be under 1.95 however many places the other end had.
  expect paragraph(daily([[2e6, 0.0, 0.0], [4e6, 0.0, 0.0]]), on_days)
    .contains(" of about 666,667 in Jan to an average of about 1.33 million in Feb.")
}

test "a shortened end of a multiple is checked against the other end's own places" {
  expect headline(monthly([666_666.6, 1_333_333.2]), Options { unit: Unit { ..bare, places: 1 } })
    == "The value doubled from 666,666.6 in Jan to about 1.3 million in Feb."
}
