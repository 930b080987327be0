#!/bin/sh
# Checks what a program that imports the package can and can't do.
set -eu

mkdir -p tmp
folder=$(mktemp -d tmp/importer_XXXXXX)
trap 'rm -r "$folder"' EXIT

# Compiles a program whose main is the one line given.
compile() {
  printf 'import narrate\n\nfn main() {\n  %s\n}\n' "$1" > "$folder/main.stet"
  stet check "$folder/main.stet" > "$folder/report" 2>&1
}

give_up() {
  echo "$1"
  cat "$folder/report"
  exit 1
}

expect_accepted() {
  compile "$1" || give_up "This should compile: $1"
}

expect_refused() {
  if compile "$1"; then give_up "This shouldn't compile: $1"; fi
  grep -q "$2" "$folder/report" || give_up "This was refused for another reason: $1"
}

with_trend='if narrate.describe([]).sentences[0].fact is :stretch(trend)'
expect_accepted "$with_trend { Console.print(trend.change.direction.name) }"
expect_refused '_ = narrate.Change.between(F64.nan(), 1.0, narrate.Thresholds {})' \
  'between.*internal'
