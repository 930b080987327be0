import ./samples { monthly }

fn year() -> List<Point> { monthly(List<F64?>.filled(12, none)) }

expect list_points([4], year(), 3) == "May"
expect list_points([0, 1, 4], year(), 3) == "Jan, Feb and May"
expect list_points([0, 1, 4], year(), 2) == "Jan, Feb and 1 other point"
expect list_runs([0, 2, 3, 4], year(), 3) == "Jan and Mar to May"
expect list_runs([0, 1, 3, 5, 6], year(), 1) == "Jan to Feb and 3 other points"
expect with_full_stop(capitalized("émigrés rose")) == "Émigrés rose."
expect with_full_stop(capitalized("pH rose")) == "pH rose."
