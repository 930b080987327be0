// Describes four charts: as a text alternative, as a headline, by the averages of its weeks, and
// with the evidence shown.
import narrate { Options, Point, Thresholds, Unit, Wording }

fn labeled(labels: Str, values: [F64?]) -> List<Point> {
  names = labels.words().list()
  List.filled_by(values.size, at => Point { label: names[at], value: values[at] })
}

fn sales_alt_text() -> Text {
  points = labeled("January February March April May June July August September", [
    1200.0, 1500.0, 1480.0, 1900.0, 2400.0, 2100.0, 1750.0, 1900.0, 2050.0,
  ])

  options = Options {
    max_sentences: 5,
    wording: Wording { subject: "sales", is_plural: true },
    unit: Unit { prefix: "$" },
  }

  narrate.describe(points, options).text()
}

// A percentage of a temperature means nothing, so changes are judged and told in degrees.
fn weather_headline() -> Text {
  points = labeled("midnight 4:00 8:00 noon 16:00", [-2.0, -4.5, 0.0, 6.5, 8.0])
  options = Options {
    max_sentences: 1,
    wording: Wording { subject: "the air", rose: "warmed", fell: "cooled", preposition: "at" },
    thresholds: Thresholds { slight_below: 2.0, sharp_from: 8.0, measure: :amount },
    unit: Unit { suffix: "°C" },
    change_unit: Unit { suffix: " degrees", singular_suffix: " degree" },
  }

  narrate.describe(points, options).text()
}

// Each week ends on a quiet Sunday, so the first and last days alone would show a fall.
fn visits_by_week() -> Text {
  visits = [40, 44, 42, 46, 41, 15, 10, 61, 66, 64, 70, 63, 21, 12]
  points = List.filled_by(visits.size, day => Point {
    label: "{4 + day} Jan",
    value: F64(visits[day]),
    period: "the week of {4 + day / 7 * 7} Jan",
  })

  options = Options { wording: Wording { subject: "visits", is_plural: true, preposition: "on" } }
  narrate.describe(points, options).text()
}

fn print_traffic_with_evidence() {
  points = labeled("Monday Tuesday Wednesday Thursday Friday Saturday Sunday", [
    0.0,
    45.0,
    80.0,
    none,
    80.0,
    78.0,
    77.0,
  ])
  options = Options {
    wording: Wording { subject: "traffic", preposition: "on" },
    unit: Unit { suffix: " visits", singular_suffix: " visit" },
  }

  for sentence in narrate.describe(points, options).sentences {
    Console.print("{sentence.text} {sentence.positions}")
  }
}

fn main() {
  Console.print("{sales_alt_text()}\n")
  Console.print("{weather_headline()}\n")
  Console.print("{visits_by_week()}\n")
  print_traffic_with_evidence()
}
