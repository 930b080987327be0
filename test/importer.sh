#!/bin/sh
# Checks what a program that imports the package can and can't do.
set -eu

mkdir -p tmp
folder=$(mktemp -d tmp/importer_XXXXXX)
trap 'rm -r "$folder"' EXIT

# Compiles a program whose main is the one line given.
compile() {
  printf 'import narrate\n\nfn main() {\n  %s\n}\n' "$1" > "$folder/main.stet"
  stet check "$folder/main.stet" > "$folder/report" 2>&1
}

give_up() {
  echo "$1"
  cat "$folder/report"
  exit 1
}

expect_accepted() {
  compile "$1" || give_up "This should compile: $1"
}

expect_refused() {
  if compile "$1"; then give_up "This shouldn't compile: $1"; fi
  grep -q "$2" "$folder/report" || give_up "This was refused for another reason: $1"
}

with_trend='if narrate.describe([]).sentences[0].fact is :stretch(trend)'
expect_accepted "$with_trend { Console.print(trend.change.direction.name) }"
expect_refused '_ = narrate.Change.between(F64.nan(), 1.0, narrate.Thresholds {})' \
  'between.*internal'
expect_refused "$with_trend { _ = narrate.Change { ..trend.change, to: 0.0 } }" private-field

with_average='if narrate.describe([]).sentences[0].fact is :stretch_of_averages(trend)'
expect_accepted "$with_average { Console.print(trend.change.from.total()) }"
expect_refused "$with_average { _ = narrate.Average { ..trend.change.to, count: 1 } }" private-field
expect_refused '_ = narrate.Average.of([], 0, 1, "May")' 'of.*internal'

# A type's alias exports its pub methods too, so it's easy to offer one by mistake. Of these, only
# describe makes facts. The rest just read what they're given.
offered=$(stet doc narrate.stet --quiet | sed -n 's/^pub fn \([A-Za-z0-9_.]*\).*/\1/p')
echo "$offered" | LC_ALL=C sort > "$folder/offered"
diff - "$folder/offered" <<END
Average.total
Description.text
Fact.positions
Stretch.positions
Stretch.steps
Thresholds.is_valid
describe
END
