#!/bin/sh
# Releases a new program that adds the package, as README.md says to. Run it from the package's
# top. With nothing cached it takes a minute and a half, as the program's release proves much of the
# package again.
set -eu

package=$PWD
folder=$(mktemp -d)
trap 'rm -rf "$folder"' EXIT

# Prints the README's Nth block of that language.
block() {
  awk -v fence="\`\`\`$1" -v n="$2" '/^```/ { on = 0 } on; $0 == fence { on = ++seen == n }' \
    "$package/README.md"
}

cd "$folder"
stet new app tool empty > /dev/null
cd app
stet add "$package" charts/narrate

block stet 1 > src/main.stet
stet release -o out/app
out/app > "$folder/printed"
block text 1 | diff - "$folder/printed"
