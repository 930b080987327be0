// Helpers for the other tests.
import ../narrate { Options }
import ./facts { Fact }
import ./series { Point }

const months: List<Text> = [
  "Jan", "Feb", "Mar", "Apr", "May", "Jun", "Jul", "Aug", "Sep", "Oct", "Nov", "Dec",
]

pub fn monthly(values: [F64?]) -> List<Point> {
  List.filled_by(values.size, at => Point { label: months[at % 12], value: values[at] })
}

// Each list is a month, whose points are labeled "1 Jan", "2 Jan" and so on.
pub fn daily(periods: [List<F64?>]) -> List<Point> {
  var points = List<Point>()
  for index, values in periods {
    month = months[index % 12]
    for day, value in values {
      points.push(Point { label: "{day + 1} {month}", value, period: month })
    }
  }

  points
}

// Every list of that size whose items are among the choices.
pub fn every_series<T: Copy + Owned>(choices: [T], size: Size) -> List<List<T>> {
  var all: List<List<T>> = [[]]
  for _ in 0..size {
    all = choices.flat_map(last => all.map(earlier => earlier + [last]))
  }

  all
}

expect every_series([1, 2], size: 2) == [[1, 1], [2, 1], [1, 2], [2, 2]]
expect every_series([1, 2], size: 0) == [[]]

pub fn paragraph(points: [Point], options: Options = Options {}) -> Text {
  narrate.describe(points, options).text()
}

pub fn headline(points: [Point], options: Options = Options {}) -> Text {
  paragraph(points, Options { ..options, max_sentences: 1 })
}

// Writes each fact's kind and positions.
pub fn outline(found: [Fact]) -> Text {
  found.map(fact => "{kind_of(fact)} {fact.positions()}").join("; ")
}

fn kind_of(fact: Fact) -> Text {
  match fact {
    :overall(_) => "overall"
    :stretch(_) => "stretch"
    :extremes(_) => "extremes"
    :constant(_) => "constant"
    :missing(_) => "missing"
    :no_data(_) => "no_data"
    :overall_of_averages(_) => "overall_of_averages"
    :stretch_of_averages(_) => "stretch_of_averages"
    :equal_averages(_) => "equal_averages"
  }
}
