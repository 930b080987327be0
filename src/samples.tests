// Series for the other tests to use.
import ./series { Point }

const months: List<Text> = [
  "Jan", "Feb", "Mar", "Apr", "May", "Jun", "Jul", "Aug", "Sep", "Oct", "Nov", "Dec",
]

pub fn monthly(values: [F64?]) -> List<Point> {
  List.filled_by(values.size, at => Point { label: months[at % 12], value: values[at] })
}
