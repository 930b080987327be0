#!/bin/sh
# Releases programs that add the package, as README.md says to. Run it from the package's top. With
# nothing cached it takes about two minutes, as a program's release proves much of the package
# again.
set -eu

package=$PWD
folder=$(mktemp -d)
trap 'rm -rf "$folder"' EXIT

# Prints the README's Nth block of that language.
block() {
  awk -v fence="\`\`\`$1" -v n="$2" '/^```/ { on = 0 } on; $0 == fence { on = ++seen == n }' \
    "$package/README.md"
}

release_and_run() {
  stet release -o out/app
  out/app > "$folder/printed"
}

cd "$folder"
stet new app tool empty > /dev/null
cd app
stet add "$package" charts/narrate

# Each of the README's examples prints what it shows.
for n in $(seq "$(grep -c '^```stet$' "$package/README.md")"); do
  block stet "$n" > src/main.stet
  release_and_run
  block text "$n" | diff - "$folder/printed"
done

# Nothing is known of this program's input, and it has a claim that rests on the package's.
cat > src/main.stet <<'END'
import charts/narrate { Description, Options, Point }

fn at_most(room: Size, points: [Point], options: Options) -> Description {
  claim if succeeds { result.sentences.size <= room }

  narrate.describe(points, Options { ..options, max_sentences: room })
}

fn main() {
  points = Env.args().map(arg => Point { label: "then", value: arg.to_float() })
  Console.print(at_most(1, points, Options {}).text())
}
END
release_and_run
echo "There is no data for the value." | diff - "$folder/printed"
echo "Every program was released."
